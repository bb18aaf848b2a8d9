// Reads the reports' text back, as the engineer would. The claims stop short of their layout.
import vectors { vec3 }
import ./balance { Block }
import ./bolts { Kilonewtons }
import ./compass { Vector }
import ./faces_report
import ./samples {
  NamedBlock, bedded_site, blocks_on, extreme_site, narrow_site, random_site, round_site,
}
import ./site { Bench, Capacity, Site, Target }
import ./survey
import ./sweep { count_weak }
import ./water { no_pull }
import ./wedges_report

// Names the joint sets J0, J1 and so on.
pub fn numbered(take drawn: Site) -> Site {
  var quarry = drawn
  for at, edit set in quarry.joint_sets { set.name = "J{at}" }
  quarry
}

// Returns a report without the site's heading, the first bench's heading or the last newline.
pub fn below_headings(report: Str) -> Text { report.lines()[4..].join("\n") }

pub fn tables(quarry: Site, shows_forces: Bool = false) -> Text {
  below_headings(wedges_report.render(quarry, shows_forces))
}

// Returns the other cells of the first row that starts with that label or that block's name.
pub fn row_of(text: Str, label: Str) -> List<Text> {
  line = text.lines().filter_map(each => each.strip_prefix("  {label}  ")).first()
    else panic("no row for {label}")
  line.split_text("  ").filter(cell => not cell.is_blank()).map(cell => "{cell.trim()}")
}

// Returns the end of a report of `wedges` from its table of bolts on, or nothing if it has none.
pub fn bolting_table(text: Str) -> Text { text.cut_text("\n  Bolting ").1 else "" }

// Returns the names in the table of a report of `pattern` that has one bench.
pub fn listed_blocks(text: Str) -> List<Text> {
  (text.cut_text("  Verdict\n").1 else "").lines().map(line => "{line[2..].cut_text("  ").0}")
}

pub fn number(text: Str?) -> F64 { text?.to_float() else panic("not a number") }

// Reads the bolts' pull from the printed direction, count and tension, as the engineer would.
pub fn printed_pull(row: [Text]) -> Vector {
  (bearing, angle) = row[1].cut('/')
  (trend, plunge) = (number(bearing).to_radians(), number(angle).to_radians())
  vec3(plunge.cos() * trend.sin(), plunge.cos() * trend.cos(), -plunge.sin())
    .scale(number(row[3]) * number(row[4]))
}

fn kilonewtons(text: Str) -> Kilonewtons { Kilonewtons.read(text) else panic("not a force") }

fn expect_row_adds_up(row: [Text], capacity: Capacity) {
  (force, tension) = (kilonewtons(row[2]), kilonewtons(row[4]))
  count = row[3].to_int() else panic("not a count")
  expect tension <= Kilonewtons(capacity) and tension * count >= force
  expect Kilonewtons(capacity) * (count - 1) < force
}

// A slab rests on one plane, and only friction stops it from moving any way along that.
fn slab_safety(slab: Block, pull: Vector) -> F64 {
  load = slab.load() + pull
  normal = -load.dot(slab.first.inward)
  max(normal, 0.0) * slab.first.grip / (load + slab.first.inward.scale(normal)).length()
}

fn expect_row_holds(row: [Text], block: Block, target: Target) {
  (pull, wettest) = (printed_pull(row), sweep.wettest_for(block, target))
  for wet in [block, block.with_water_scaled(wettest)] {
    safety = if wet.is_slab {
      slab_safety(wet, pull)
    } else {
      wet.solve(wet.load() + pull).safety_factor()
    }

    expect safety >= target - 1e-9
  }

  expect sweep.least_safety(block, pull, wettest) >= target - 1e-8
}

fn expect_row_is_of(row: [Text], bolting: bolts.Bolting) {
  pull = printed_pull(row)
  expect row[0] == bolting.surface.name
  expect pull.dot(bolting.aim.direction) >= pull.length() * (1.0 - 1e-12)
  expect number(row[2]).is_near(bolting.force + 0.05, 0.05 + 1e-14 * (10.0 + bolting.force))
}

pub fn expect_bolting_table(take drawn: Site) {
  quarry = numbered(drawn)
  (target, capacity) = (quarry.target_safety_factor, quarry.bolt_capacity_kn)
  text = bolting_table(wedges_report.render(quarry, false))
  for NamedBlock { name, block, .. } in blocks_on(quarry) {
    is_weak = sweep.least_safety(block) < target - 1e-9
    if water.weakest(block).balance.sliding is :lifted {
      expect sweep.is_to_be_drained(block, target)
    }

    expect text.count("\n  {name}  ") == if is_weak { 1 } else { 0 }
    if not is_weak { continue }
    row = row_of(text, name)
    expect row.any(cell => cell.starts_with("drain it")) == sweep.is_to_be_drained(block, target)
    if bolts.design(block, target, capacity) is some(bolting) {
      expect_row_adds_up(row, capacity)
      expect_row_holds(row, block, target)
      expect_row_is_of(row, bolting)
    } else {
      expect row[..5].all(cell => cell == "-") and row.join(" ").ends_with("no bolts are advised")
    }
  }
}

test "each block below the target has one row of bolts, which add up and hold it as printed" (
  seed: u32,
  target: Target,
  capacity: Capacity,
) {
  for drawn in [random_site(seed, 8), round_site(seed), narrow_site(seed, 4)] {
    expect_bolting_table(drawn)
    expect_bolting_table(Site { ..drawn, target_safety_factor: target, bolt_capacity_kn: capacity })
  }
}

test "printed bolts add up and hold on extreme sites, whose forces can be tiny or vast" {
  set_time_limit(240s)
  for seed in 0..2_000 {
    expect_bolting_table(extreme_site(u32(seed))) catch bolts.Uncountable(_) {}
  }
}

test "printed bolts add up and hold on extreme sites whose bolts are tiny or vast too" {
  set_time_limit(240s)
  for seed in 0..2_000 {
    quarry = Site { ..extreme_site(u32(seed)), bolt_capacity_kn: [1, 7, 50_000][seed % 3] }
    expect_bolting_table(quarry) catch bolts.Uncountable(_) {}
  }
}

// The row ends with the safety factor, rounded down, and the verdict at the site's own target.
fn expect_verdict(row: [Text], safety: F64, target: Target) {
  verdict = if safety >= target - 1e-9 {
    "ok"
  } else if safety >= 1.0 - 1e-9 {
    "below target"
  } else {
    "FAILS"
  }

  expect row[row.size - 1] == verdict
  expect number(row[row.size - 2]).is_near(safety - 0.005, 0.005 + 1e-8 * (1.0 + safety))
}

test "each pair and slab has one row, with its least safety factor and its verdict" (
  seed: u32,
  target: Target,
) {
  drawn = each(random_site(seed, 12), narrow_site(seed, 12))
  quarry = Site { ..numbered(drawn), target_safety_factor: target }
  text = wedges_report.render(quarry, false).cut_text("\n  Bolting ").0
  for pair in survey.pairs(quarry, quarry.benches[0]) {
    name = "J{pair.first} + J{pair.second}"
    expect text.count("\n  {name}  ") == 1
    row = row_of(text, name)
    match pair.class {
      :free(free) => expect_verdict(row, sweep.least_safety(free.block), target)
      :no_wedge(reason) =>
        expect row[0].contains(reason.name.replace("open_", "open-").replace("_", " "))
    }
  }

  slabs = survey.slabs(quarry, quarry.benches[0])
  expect text.count(" + ") == 66 and text.count(" slab  ") == slabs.size
  for slab in slabs {
    expect_verdict(row_of(text, "J{slab.joint} slab"), sweep.least_safety(slab.block), target)
  }
}

fn degrees_in(text: Str) -> F64? { text.cut_text("°").0.to_float() }

// Reads ranges such as "059° to 106°, 333°", and leaves `margin` off both ends of each.
fn is_in_ranges(ranges: Str, bearing: F64, margin: F64 = 0.0) -> Bool {
  if ranges is "all" | "none" { return ranges == "all" }
  ranges.split(',').any(range => {
    (from, to) = range.trim().cut_text(" to ")
    first = degrees_in(from) else panic("not a bearing")
    last = degrees_in(to else from) else panic("not a bearing")
    margin <= (bearing - first).floor_mod(360.0) <= (last - first).floor_mod(360.0) - margin
  })
}

fn expect_worst(quarry: Site, face: Bench, name: Str, printed: Str) {
  blocks = blocks_on(Site { ..quarry, benches: [face] }).map(each => {
    balance = sweep.weakest(each.block, no_pull, 1.0)
    is_ok = balance.safety_factor() >= quarry.target_safety_factor - 1e-9
    (each.name.replace(", per metre", ""), balance.rounded_safety_factor(), is_ok)
  })

  worst = blocks
    .min_by(((_, safety, is_ok)) => (safety, is_ok))
    .map(((each, safety, _)) => "{each} {safety.to_fixed(2)}")
  expect "{name} {printed}" == (worst else "- -")
}

fn expect_steepest(quarry: Site, face: Bench, printed: Str) {
  slopes = [face.slope] + List.filled_by(90, at => F64(90 - at)).filter(each => each < face.slope)
  expect degrees_in(printed)
    == slopes.first_where(slope => count_weak(quarry, Bench { ..face, slope }) == 0)
}

test "the directions and slopes that are printed as needing no bolts need none" (
  seed: u32,
  target: Target,
) {
  quarry = Site { ..numbered(random_site(seed, 4)), target_safety_factor: target }
  (face, text) = (quarry.benches[0], faces_report.render(quarry))
  ranges = row_of(text, "Directions with no bolts:")[0]
  for degrees in 0..360 {
    turned = Bench { ..face, dip_direction: F64(degrees) }
    weak = count_weak(quarry, turned)
    expect is_in_ranges(ranges, F64(degrees)) == (weak == 0)
    if degrees % 15 != 0 { continue }
    [worst, safety, count, slope] = row_of(text, degrees.zero_pad(3)) else panic("not four cells")
    expect_worst(quarry, turned, worst, safety)
    expect count.to_int() == weak
    expect_steepest(quarry, turned, slope)
  }

  if count_weak(quarry, face) > 0 { expect not is_in_ranges(ranges, face.dip_direction) }
  expect_steepest(quarry, face, row_of(text, "Steepest slope with no bolts:")[0])

  best = row_of(text, "Best direction:")[0]
  weak =
    count_weak(quarry, Bench { ..face, dip_direction: degrees_in(best) else face.dip_direction })
  expect best.contains(": {weak} below target")
    or (weak == 0 and best.trim_suffix(", with no margin").ends_with("nothing can slide"))
  expect weak == 0 or ranges == "none"
}

// Returns the least turn to a whole degree with that margin, and of two, the lower.
fn nearest_in(ranges: Str, from: F64, margin: F64) -> F64? {
  List
    .filled_by(360, degrees => F64(degrees))
    .filter(bearing => is_in_ranges(ranges, bearing, margin))
    .min_by(bearing => (min((bearing - from).abs(), 360.0 - (bearing - from).abs()), bearing))
}

test "a bench is turned 2° inside a printed range, or is said to have no margin" {
  set_time_limit(120s)
  var narrow = 0
  for seed in 0..600 {
    quarry = random_site(u32(seed), 3 + seed % 5)
    (face, text) = (quarry.benches[0], faces_report.render(quarry))
    ranges = row_of(text, "Directions with no bolts:")[0]
    best = row_of(text, "Best direction:")[0]
    is_warned = best.ends_with(", with no margin")
    if count_weak(quarry, face) == 0 {
      expect best.starts_with("as cut") and not is_warned
    } else if ranges == "none" {
      expect not is_warned
    } else if nearest_in(ranges, face.dip_direction, margin: 2.0) is some(bearing) {
      expect degrees_in(best) == bearing and not is_warned
    } else {
      expect degrees_in(best) == nearest_in(ranges, face.dip_direction, margin: 0.0) and is_warned
      narrow += 1
    }
  }

  expect narrow > 0
}

// This sweeps in sevenths of a degree, and knows nothing of where a wedge is likely to be weak.
test "no direction inside a printed range needs bolts, even between whole degrees" {
  set_time_limit(120s)
  seed = u32(each(0..150))
  quarries = [
    random_site(seed, 4),
    Site { ..random_site(seed, 4), target_safety_factor: 4.0 },
    Site { ..round_site(seed), target_safety_factor: 1.0 },
    Site { ..narrow_site(seed, 2), target_safety_factor: 1.0 },
    bedded_site(seed),
  ]
  for quarry in quarries {
    ranges = row_of(faces_report.render(quarry), "Directions with no bolts:")[0]
    for step in 0..2520 {
      face = Bench { ..quarry.benches[0], dip_direction: F64(step) / 7.0 }
      if is_in_ranges(ranges, face.dip_direction) { expect count_weak(quarry, face) == 0 }
    }
  }
}
