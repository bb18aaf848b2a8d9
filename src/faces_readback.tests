// Reads the report of `faces` back on drawn sites, and checks its advice against the slow sweep.
import ./faces_report
import ./readback { row_of }
import ./samples { bedded_site, blocks_on, narrow_site, numbered, random_site, round_site }
import ./site { Bench, Site, Target }
import ./sweep { count_weak }
import ./water { no_pull }

fn degrees_in(text: Str) -> F64? { text.cut_text("°").0.to_float() }

// Reads ranges such as "059° to 106°, 333°", and leaves `margin` off both ends of each.
fn is_in_ranges(ranges: Str, bearing: F64, margin: F64 = 0.0) -> Bool {
  if ranges is "all" | "none" { return ranges == "all" }
  ranges.split(',').any(range => {
    (from, to) = range.trim().cut_text(" to ")
    first = degrees_in(from) else panic("not a bearing")
    last = degrees_in(to else from) else panic("not a bearing")
    margin <= (bearing - first).floor_mod(360.0) <= (last - first).floor_mod(360.0) - margin
  })
}

fn expect_worst(quarry: Site, face: Bench, name: Str, printed: Str) {
  blocks = blocks_on(Site { ..quarry, benches: [face] }).map(each => {
    balance = sweep.weakest(each.block, no_pull, 1.0)
    is_ok = balance.safety_factor() >= quarry.target_safety_factor - 1e-9
    (each.name.replace(", per metre", ""), balance.rounded_safety_factor(), is_ok)
  })

  worst = blocks
    .min_by(((_, safety, is_ok)) => (safety, is_ok))
    .map(((each, safety, _)) => "{each} {safety.to_fixed(2)}")
  expect "{name} {printed}" == (worst else "- -")
}

fn expect_steepest(quarry: Site, face: Bench, printed: Str) {
  slopes = [face.slope] + List.filled_by(90, at => F64(90 - at)).filter(each => each < face.slope)
  expect degrees_in(printed)
    == slopes.first_where(slope => count_weak(quarry, Bench { ..face, slope }) == 0)
}

test "the directions and slopes that are printed as needing no bolts need none" (
  seed: u32,
  target: Target,
) {
  quarry = Site { ..numbered(random_site(seed, 4)), target_safety_factor: target }
  (face, text) = (quarry.benches[0], faces_report.render(quarry))
  ranges = row_of(text, "Directions with no bolts:")[0]
  for degrees in 0..360 {
    turned = Bench { ..face, dip_direction: F64(degrees) }
    weak = count_weak(quarry, turned)
    expect is_in_ranges(ranges, F64(degrees)) == (weak == 0)
    if degrees % 15 != 0 { continue }
    [worst, safety, count, slope] = row_of(text, degrees.zero_pad(3)) else panic("not four cells")
    expect_worst(quarry, turned, worst, safety)
    expect count.to_int() == weak
    expect_steepest(quarry, turned, slope)
  }

  if count_weak(quarry, face) > 0 { expect not is_in_ranges(ranges, face.dip_direction) }
  expect_steepest(quarry, face, row_of(text, "Steepest slope with no bolts:")[0])

  best = row_of(text, "Best direction:")[0]
  weak =
    count_weak(quarry, Bench { ..face, dip_direction: degrees_in(best) else face.dip_direction })
  expect best.contains(": {weak} below target")
    or (weak == 0 and best.trim_suffix(", with no margin").ends_with("nothing can slide"))
  expect weak == 0 or ranges == "none"
}

// Returns the least turn to a whole degree with that margin, and of two, the lower.
fn nearest_in(ranges: Str, from: F64, margin: F64) -> F64? {
  List
    .filled_by(360, degrees => F64(degrees))
    .filter(bearing => is_in_ranges(ranges, bearing, margin))
    .min_by(bearing => (min((bearing - from).abs(), 360.0 - (bearing - from).abs()), bearing))
}

test "a bench is turned 2° inside a printed range, or is said to have no margin" {
  set_time_limit(120s)
  var narrow = 0
  for seed in 0..600 {
    quarry = random_site(u32(seed), 3 + seed % 5)
    (face, text) = (quarry.benches[0], faces_report.render(quarry))
    ranges = row_of(text, "Directions with no bolts:")[0]
    best = row_of(text, "Best direction:")[0]
    is_warned = best.ends_with(", with no margin")
    if count_weak(quarry, face) == 0 {
      expect best.starts_with("as cut") and not is_warned
    } else if ranges == "none" {
      expect not is_warned
    } else if nearest_in(ranges, face.dip_direction, margin: 2.0) is some(bearing) {
      expect degrees_in(best) == bearing and not is_warned
    } else {
      expect degrees_in(best) == nearest_in(ranges, face.dip_direction, margin: 0.0) and is_warned
      narrow += 1
    }
  }

  expect narrow > 0
}

// This sweeps in sevenths of a degree, and knows nothing of where a wedge is likely to be weak.
test "no direction inside a printed range needs bolts, even between whole degrees" {
  set_time_limit(120s)
  seed = u32(each(0..150))
  quarries = [
    random_site(seed, 4),
    Site { ..random_site(seed, 4), target_safety_factor: 4.0 },
    Site { ..round_site(seed), target_safety_factor: 1.0 },
    Site { ..narrow_site(seed, 2), target_safety_factor: 1.0 },
    bedded_site(seed),
  ]
  for quarry in quarries {
    ranges = row_of(faces_report.render(quarry), "Directions with no bolts:")[0]
    for step in 0..2520 {
      face = Bench { ..quarry.benches[0], dip_direction: F64(step) / 7.0 }
      if is_in_ranges(ranges, face.dip_direction) { expect count_weak(quarry, face) == 0 }
    }
  }
}
