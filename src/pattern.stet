// Defines a pattern of bolts for a whole face, which ones are allowed, and when one holds a block.
// This module's other parts choose a pattern, round it, and give its verdict on each block.
part pattern_choice, pattern_rounding, pattern_verdict

import ./balance { Balance }
import ./bolts
import ./compass { Aim, Angle }
import ./free_block { FreeBlock }
import ./grid { BoltCount, Grid, Metres, Spacing, hair }
import ./outline { Outline }
import ./pull_check { Span }
import ./site { Bench, Rig, Site }
import ./survey { ListedBlock, Source }
import ./water { Allowance }

// A block, with what's needed to try patterns on it. Its outline, and whether water can lift it,
// are the same for every pattern, so they're worked out once.
pub type PatternBlock {
  pub readonly source: Source,
  pub readonly free: FreeBlock,
  outline: Outline,
  can_be_lifted: Bool,
}
  claim @can_be_lifted == water.can_lift(@free.block)

pub fn PatternBlock.new(listed: ListedBlock, bench: Bench) -> PatternBlock {
  ListedBlock { source, free } = listed
  outline = match source {
    :wedge(_, _, shape) => Outline.of_wedge(shape, bench)
    :slab(_) => Outline.of_slab(free.block, bench)
  }

  PatternBlock { source, free, outline, can_be_lifted: water.can_lift(free.block) }
}

fn PatternBlock.is_ok(self, site: Site) -> Bool { @free.is_ok(site.target_safety_factor) }

pub fn PatternBlock.allowance(self, site: Site) -> Allowance {
  water.allowance(@is_ok(site), @can_be_lifted)
}

// `half_metres` is each bolt's length.
pub data Pattern { grid: Grid, aim: Aim, half_metres: Int }

pub fn Pattern.length(self) -> Metres { Metres.units(5 * @half_metres) }

pub fn Pattern.drilling_per_100_m(self) -> Metres { @length() * @grid.bolts_per_100_m() }

pub type Plan = drill(Pattern) | none_needed | none_will_do

// The numbers in these rules are written out so that a change to the code's can't change them too.
spec fn Pattern.is_allowed(self, rig: Rig, bench: Bench) -> Bool {
  is_allowed_grid(@grid, bench)
    and is_allowed_aim(@aim, rig, bench)
    and can_drill(@half_metres, rig)
}

spec fn is_allowed_grid(grid: Grid, bench: Bench) -> Bool {
  1.0 <= grid.spacing <= 4.0 and identical(grid, Grid(bench, grid.spacing))
}

spec fn is_allowed_aim(aim: Aim, rig: Rig, bench: Bench) -> Bool {
  aim.line.trend == (compass.whole_bearing(bench.dip_direction) + 180) % 360
    and rig.min_plunge <= aim.line.plunge <= rig.max_plunge
    and bolts.can_enter(compass.normal(bench.slope, bench.dip_direction), aim.direction)
}

spec fn can_drill(half_metres: Int, rig: Rig) -> Bool {
  0 <= half_metres <= 200 and F64(half_metres) <= 2.0 * rig.max_length_m
}

// A pattern holds a block if it both anchors it and brings it to the target.
spec fn Pattern.holds(self, block: PatternBlock, site: Site) -> Bool {
  opaque
  is_anchored(block, @grid, @aim, @half_metres, site)
    and spec_meets_with_any_count(block, @grid.bolts_in(block.outline.width), @aim, site)
}

spec fn is_anchored(
  block: PatternBlock,
  grid: Grid,
  aim: Aim,
  half_metres: Int,
  site: Site,
) -> Bool {
  block.is_ok(site)
    or 2.0 * (block.outline.reach(grid, aim.direction) + site.rig.anchor_m - 1e-9)
      <= F64(half_metres)
}

// What `meets_with_any_count` has to work out, with the rule's own numbers.
spec fn spec_meets_with_any_count(
  block: PatternBlock,
  count: BoltCount,
  aim: Aim,
  site: Site,
) -> Bool {
  opaque
  (fewest, most) = count.fewest_and_most()
  (capacity, target) = (F64(site.bolt_capacity_kn), site.target_safety_factor)
  pulls = Span {
    low: if block.is_ok(site) { 0.0 } else { fewest * capacity },
    high: most * capacity,
  }

  wettest = if not block.is_ok(site) and water.can_lift(block.free.block) { 1.25 } else { 1.0 }
  pull_check.meets_over_span_and_shares(wettest, block.free.block, aim.direction, pulls, target)
}

// Returns the shortest bolts that would anchor the block, or none if the rig can't drill so far.
fn half_metres_needed(block: PatternBlock, grid: Grid, aim: Aim, site: Site) -> Int? {
  claim if result is some(least) { can_drill(least, site.rig) }
  claim every length in 0..=200 {
    if can_drill(length, site.rig) {
      is_anchored(block, grid, aim, length, site) == (result is some(least) and least <= length)
    }
  }

  if block.is_ok(site) { return 0 }
  exact = 2.0 * (block.outline.reach(grid, aim.direction) + site.rig.anchor_m - hair)
  needed = try whole_half_metres(exact)
  if F64(needed) <= 2.0 * site.rig.max_length_m { needed } else { none }
}

// Rounds up, without `ceil`, which the prover can't follow. It only returns none past any rig's
// reach.
fn whole_half_metres(exact: F64) -> Int? {
  claim if result is some(least) { 0 <= least <= 201 }
  claim every length in 0..=200 {
    (exact <= F64(length)) == (result is some(least) and least <= length)
  }

  // On a face that's too short for one row, the top row would be below the toe.
  if exact <= 0.0 { return 0 }
  below = try exact.floor().to_int(0, 200)
  if F64(below) < exact { below + 1 } else { below }
}

// Returns whether the block meets the target at every pull from its fewest bolts to its most, and
// at every share of its water. A block that's already ok can't count on its bolts, since they may
// not reach a joint.
fn meets_with_any_count(block: PatternBlock, count: BoltCount, aim: Aim, site: Site) -> Bool {
  claim result == spec_meets_with_any_count(block, count, aim, site)

  var pulls = pulls_of(count, site)
  if block.is_ok(site) { pulls.low = 0.0 }
  wettest = block.allowance(site).wettest_share
  pull_check.meets_over_span_and_shares(
    wettest, block.free.block, aim.direction, pulls, site.target_safety_factor,
  )
}

fn pulls_of(count: BoltCount, site: Site) -> Span {
  (fewest, most) = count.fewest_and_most()
  Span { low: fewest * F64(site.bolt_capacity_kn), high: most * F64(site.bolt_capacity_kn) }
}
