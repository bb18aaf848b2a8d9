// Reads a pattern back from the report, and drills it into each block. The geometry
// here comes straight from the planes, and shares nothing with the program's grids and outlines.
import ./balance { Block }
import ./compass { Vector, WholeLine }
import ./pattern_report
import ./readback { listed_blocks, number, row_of }
import ./samples {
  NamedBlock, blocks_on, extreme_site, narrow_site, numbered, random_site, round_site,
  with_random_rig,
}
import ./site { Bench, Site }
import ./sweep

// Only a block that's given per metre has a `floor`, which is that joint's upward normal.
// `unbolted` is its least safety factor, and `wettest` is the most water that it has to be held at.
pub data Body { name: Text, block: Block, floor: Vector?, unbolted: F64, wettest: F64 }

pub fn Body.new(found: NamedBlock, quarry: Site) -> Body {
  (block, facing) = (found.block, quarry.benches[0].dip_direction)
  floor = found.joints
    .map(at => quarry.joint_sets[at])
    .first_where(
      set => block.is_slab or compass.turn(facing, set.dip_direction).abs() < 0.010_000_001
    )
    .map(set => compass.normal(set.dip, set.dip_direction))
  wettest = sweep.wettest_for(block, quarry.target_safety_factor)
  Body { name: found.name, block, floor, unbolted: sweep.least_safety(block), wettest }
}

// Returns the point in each row that's straight up the face from the toe.
pub fn row_points(face: Bench, spacing: F64) -> List<Vector> {
  up = compass.normal(face.slope - 90.0, face.dip_direction)
  top = face.height_m / up.z - spacing / 2.0
  var points = List<Vector>()
  while top - spacing * F64(points.size) > 1e-9 {
    points.push(up.scale(top - spacing * F64(points.size)))
  }

  points
}

pub fn along(face: Bench) -> Vector { compass.normal(90.0, face.dip_direction + 90.0) }

// Returns how far along a row from its point a wedge starts and ends.
pub fn Body.ends(self, row: Vector, face: Bench) -> (F64, F64) {
  (first, second) = (@block.first.inward, @block.second.inward)
  one = -row.dot(first) / along(face).dot(first)
  other = -row.dot(second) / along(face).dot(second)
  (min(one, other), max(one, other))
}

pub fn Body.to_first_joint(self, start: Vector, direction: Vector) -> F64 {
  if @floor is some(floor) { return to_plane(floor, start, direction) }
  min(
    to_plane(@block.first.inward, start, direction),
    to_plane(@block.second.inward, start, direction),
  )
}

fn to_plane(inward: Vector, start: Vector, direction: Vector) -> F64 {
  rate = -direction.dot(inward)
  if rate > 0.0 { start.dot(inward) / rate } else { F64.infinity() }
}

pub data Layout { spacing: F64, line: WholeLine, length: F64 }

pub fn printed_layout(text: Str) -> Layout? {
  pattern = row_of(text, "Pattern:")[0]
  words = pattern.words().list()
  if words[0] == "none" { return none }
  (trend, plunge) = words[4].trim_suffix(",").cut('/')
  line = WholeLine { trend: whole(trend), plunge: whole(plunge) }
  Layout {
    spacing: number(words[0]),
    line,
    length: number(row_of(text, "Bolts:")[0].words().first()),
  }
}

fn whole(text: Str?) -> Int { text?.to_int() else panic("not a whole number") }

pub data Drilled { count: F64, longest: F64 }

// Returns a row's bolts in the block, with the grid moved along by part of a spacing. A vast wedge
// has billions, which get longer and then shorter along the row, so the longest is bisected for.
pub fn Body.drill(
  self,
  row: Vector,
  face: Bench,
  spacing: F64,
  shift: F64,
  direction: Vector,
) -> Drilled {
  if @floor is not none {
    return Drilled { count: 1.0 / spacing, longest: @to_first_joint(row, direction) }
  }

  (from, to) = @ends(row, face)
  step = along(face).scale(spacing)
  var low = (from / spacing - shift).ceil(), high = (to / spacing - shift).floor()
  count = high - low + 1.0
  if count == 0.0 { return Drilled { count, longest: 0.0 } }
  while low < high {
    middle = ((low + high) / 2.0).floor()
    head = row + step.scale(middle + shift)
    is_rising = @to_first_joint(head, direction) < @to_first_joint(head + step, direction)
    if is_rising { low = middle + 1.0 } else { high = middle }
  }

  Drilled { count, longest: @to_first_joint(row + step.scale(low + shift), direction) }
}

fn expect_held_wherever_it_sits(body: Body, row: [Text], layout: Layout, quarry: Site) {
  (face, direction) = (quarry.benches[0], layout.line.direction())
  points = row_points(face, layout.spacing)
  for shift in [0.0013, 0.2017, 0.4513, 0.5507, 0.8011] {
    drilled = points.map(point => body.drill(point, face, layout.spacing, shift, direction))
    count = drilled.sum(each => each.count)
    pull = direction.scale(count * F64(quarry.bolt_capacity_kn))
    expect sweep.least_safety(body.block, pull, body.wettest) >= quarry.target_safety_factor - 1e-8
    if row[2] == "ok without bolts" { continue }
    expect count >= number(row[0]) * (1.0 - 1e-9)
    expect drilled.all(each => layout.length - each.longest >= quarry.rig.anchor_m - 1e-8)
  }
}

fn expect_safety_text(text: Str, exact: F64) {
  if exact > 10.0 + 1e-9 {
    expect text == ">10"
  } else {
    expect exact - 0.01 < number(text) <= exact + 1e-8
  }
}

fn expect_row(body: Body, row: [Text], layout: Layout?, quarry: Site) {
  [_, _, verdict] = row else panic("not three cells")
  remark = if body.wettest > 1.0 { ", drain it" } else { "" }
  is_ok = body.unbolted >= quarry.target_safety_factor - 1e-9
  if not is_ok and verdict == "held{remark}" and layout is some(drilled) {
    rows = F64(row_points(quarry.benches[0], drilled.spacing).size)
    fewest = if body.floor is none { number(row[0]) } else { rows / drilled.spacing }
    expect fewest - 0.01 + 1e-9 < number(row[0])
    pull = fewest * F64(quarry.bolt_capacity_kn)
    expect_safety_text(row[1], sweep.least_safety(body.block, drilled.line.direction().scale(pull)))
  } else {
    expect row[0] == "-"
    expect verdict == if is_ok { "ok without bolts" } else { "NOT HELD{remark}" }
    expect_safety_text(row[1], body.unbolted)
  }

  if not verdict.starts_with("NOT HELD") and layout is some(drilled) {
    expect_held_wherever_it_sits(body, row, drilled, quarry)
  }
}

fn expect_counts(text: Str, layout: Layout, face: Bench) {
  rows = F64(row_points(face, layout.spacing).size)
  count = rows * (100.0 / layout.spacing).ceil()
  expect row_of(text, "Rows:") == ["{rows}"]
  expect row_of(text, "Per 100 m:")
    == ["{count} bolts, and {(count * layout.length).to_fixed(1)} m of drilling"]
}

fn expect_pattern_works(take drawn: Site, rounds_spacing: Bool) {
  quarry = numbered(drawn)
  text = pattern_report.render(quarry, rounds_spacing)
  layout = printed_layout(text)
  if layout is some(drilled) {
    expect quarry.rig.min_plunge <= drilled.line.plunge <= quarry.rig.max_plunge
    expect drilled.length <= quarry.rig.max_length_m
    expect_counts(text, drilled, quarry.benches[0])
  }

  bodies = blocks_on(quarry).map(found => Body(found, quarry))
  expect listed_blocks(text) == bodies.map(body => body.name)
  for body in bodies { expect_row(body, row_of(text, body.name), layout, quarry) }
}

test "a printed pattern holds and anchors what it says, wherever a block sits" (seed: u32) {
  for drawn in [random_site(seed, 6), round_site(seed)] {
    expect_pattern_works(with_random_rig(drawn, seed), rounds_spacing: false)
  }
}

test "a pattern holds and anchors what it says on extreme sites, whose blocks can be tiny or vast" {
  set_time_limit(120s)
  seed = u32(each(0..300))
  expect_pattern_works(with_random_rig(extreme_site(seed), seed), rounds_spacing: false)
}

test "a rounded pattern holds and anchors what it says, wherever a block sits" (seed: u32) {
  for drawn in [random_site(seed, 6), round_site(seed)] {
    expect_pattern_works(with_random_rig(drawn, seed), rounds_spacing: true)
  }
}

test "a rounded pattern holds and anchors what it says on extreme sites" {
  set_time_limit(120s)
  seed = u32(each(0..300))
  expect_pattern_works(with_random_rig(extreme_site(seed), seed), rounds_spacing: true)
}

test "a pattern holds narrow wedges as they dry, rounded or not" {
  set_time_limit(120s)
  seed = u32(each(0..300))
  expect_pattern_works(with_random_rig(narrow_site(seed, 4), seed), rounds_spacing: seed % 2 == 0)
}

fn names_and_verdicts(text: Str) -> List<(Text, Text)> {
  listed_blocks(text).map(name => (name, row_of(text, name)[2]))
}

test "every block has the same verdict with --round as without it" {
  set_time_limit(120s)
  seed = u32(each(0..500))
  drawn = numbered(random_site(seed, 4))
  for quarry in [drawn, with_random_rig(drawn, seed)] {
    expect names_and_verdicts(pattern_report.render(quarry, rounds_spacing: true))
      == names_and_verdicts(pattern_report.render(quarry))
  }
}
