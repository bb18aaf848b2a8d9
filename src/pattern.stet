// Chooses one pattern of bolts for a whole face, by trying every spacing and plunge.
import ./balance { Balance }
import ./bolts
import ./compass { Aim, Angle }
import ./free_block { FreeBlock }
import ./grid { Grid, Metres, BoltCount, Spacing, hair }
import ./outline { Outline }
import ./pull_check { Span }
import ./site { Bench, Rig, Site }
import ./survey { ListedBlock, Source }
import ./water { Allowance }

// A block, with what's needed to try patterns on it. Its outline, and whether water can lift it,
// are the same for every pattern, so they're worked out once.
pub type PatternBlock {
  pub readonly source: Source,
  pub readonly free: FreeBlock,
  outline: Outline,
  can_be_lifted: Bool,
}
  claim @can_be_lifted == water.can_lift(@free.block)

pub fn PatternBlock.new(listed: ListedBlock, bench: Bench) -> PatternBlock {
  ListedBlock { source, free } = listed
  outline = match source {
    :wedge(_, _, shape) => Outline.of_wedge(shape, bench)
    :slab(_) => Outline.of_slab(free.block, bench)
  }

  PatternBlock { source, free, outline, can_be_lifted: water.can_lift(free.block) }
}

fn PatternBlock.is_ok(self, site: Site) -> Bool { @free.is_ok(site.target_safety_factor) }

pub fn PatternBlock.allowance(self, site: Site) -> Allowance {
  water.allowance(@is_ok(site), @can_be_lifted)
}

// `half_metres` is each bolt's length.
pub data Pattern { grid: Grid, aim: Aim, half_metres: Int }

pub fn Pattern.length(self) -> Metres { Metres.units(5 * @half_metres) }

pub fn Pattern.drilling_per_100_m(self) -> Metres { @length() * @grid.bolts_per_100_m() }

// The least drilling is best, then the wider spacing, and then the lower plunge.
fn Pattern.rank(self) -> (Int, Int, Int) {
  (@drilling_per_100_m().units, -@grid.spacing.units, @aim.line.plunge)
}

// The numbers in these rules are written out so that a change to the code's can't change them too.
spec fn Pattern.is_allowed(self, rig: Rig, bench: Bench) -> Bool {
  is_allowed_grid(@grid, bench)
    and is_allowed_aim(@aim, rig, bench)
    and can_drill(@half_metres, rig)
}

spec fn is_allowed_grid(grid: Grid, bench: Bench) -> Bool {
  1.0 <= grid.spacing <= 4.0 and identical(grid, Grid(bench, grid.spacing))
}

spec fn is_allowed_aim(aim: Aim, rig: Rig, bench: Bench) -> Bool {
  aim.line.trend == (compass.whole_bearing(bench.dip_direction) + 180) % 360
    and rig.min_plunge <= aim.line.plunge <= rig.max_plunge
    and bolts.can_enter(compass.normal(bench.slope, bench.dip_direction), aim.direction)
}

spec fn can_drill(half_metres: Int, rig: Rig) -> Bool {
  0 <= half_metres <= 200 and F64(half_metres) <= 2.0 * rig.max_length_m
}

// A pattern holds a block if it both anchors it and brings it to the target.
spec fn Pattern.holds(self, block: PatternBlock, site: Site) -> Bool {
  opaque
  is_anchored(block, @grid, @aim, @half_metres, site)
    and spec_meets_with_any_count(block, @grid.bolts_in(block.outline.width), @aim, site)
}

spec fn is_anchored(
  block: PatternBlock,
  grid: Grid,
  aim: Aim,
  half_metres: Int,
  site: Site,
) -> Bool {
  block.is_ok(site)
    or 2.0 * (block.outline.reach(grid, aim.direction) + site.rig.anchor_m - 1e-9)
      <= F64(half_metres)
}

// What `meets_with_any_count` has to work out, with the rule's own numbers.
spec fn spec_meets_with_any_count(
  block: PatternBlock,
  count: BoltCount,
  aim: Aim,
  site: Site,
) -> Bool {
  opaque
  (fewest, most) = count.fewest_and_most()
  (capacity, target) = (F64(site.bolt_capacity_kn), site.target_safety_factor)
  pulls = Span {
    low: if block.is_ok(site) { 0.0 } else { fewest * capacity },
    high: most * capacity,
  }

  wettest = if not block.is_ok(site) and water.can_lift(block.free.block) { 1.25 } else { 1.0 }
  pull_check.meets_over_span_and_shares(wettest, block.free.block, aim.direction, pulls, target)
}

spec fn Pattern.holds_all(self, blocks: [PatternBlock], site: Site) -> Bool {
  can_drill(@half_metres, site.rig) and every block in blocks { @holds(block, site) }
}

spec fn can_be_held(block: PatternBlock, site: Site, bench: Bench) -> Bool {
  opaque
  any alone: Pattern {
    alone.is_allowed(site.rig, bench) and alone.holds(block, site)
  }
}

spec fn Pattern.will_do(self, blocks: [PatternBlock], site: Site, bench: Bench) -> Bool {
  @is_allowed(site.rig, bench) and every block in blocks {
    if block.is_ok(site) or can_be_held(block, site, bench) { @holds(block, site) }
  }
}

spec fn Pattern.is_no_worse(self, other: Pattern) -> Bool {
  (@half_metres_drilled(), other.grid.spacing.units, @aim.line.plunge)
    <= (other.half_metres_drilled(), @grid.spacing.units, other.aim.line.plunge)
}

spec fn Pattern.half_metres_drilled(self) -> Int { @grid.bolts_per_100_m() * @half_metres }

spec fn Pattern.is_among(self, grids: [Grid], aims: [Aim]) -> Bool {
  (any grid in grids { identical(@grid, grid) }) and (any aim in aims { identical(@aim, aim) })
}

pub type Plan = drill(Pattern) | none_needed | none_will_do

pub fn choose(blocks: [PatternBlock], site: Site, bench: Bench) -> Plan {
  claim (result is :none_needed) == every block in blocks { block.is_ok(site) }

  // No pattern that would do is better than the one that's chosen.
  claim if result is :drill(chosen) { chosen.will_do(blocks, site, bench) }
  claim if result is :drill(chosen) {
    every other: Pattern {
      if other.will_do(blocks, site, bench) { chosen.is_no_worse(other) }
    }
  }

  // It gives up only if every weak block was left out, or no one pattern holds the rest.
  claim if result is :none_will_do {
    (every block in blocks { block.is_ok(site) or not can_be_held(block, site, bench) })
      or every other: Pattern { not other.will_do(blocks, site, bench) }
  }

  // Nothing is drilled unless it holds a block that needs it.
  claim if result is :drill(chosen) {
    any block in blocks { not block.is_ok(site) and chosen.holds(block, site) }
  }

  if blocks.all(block => block.is_ok(site)) { return :none_needed }
  (grids, aims) = (allowed_grids(bench), allowed_aims(site.rig, bench))
  prove every other: Pattern {
    other.is_allowed(site.rig, bench)
      == (other.is_among(grids, aims) and can_drill(other.half_metres, site.rig))
  }

  kept = blocks.filter(block => block.is_ok(site) or is_held_alone(block, grids, aims, site))
  prove every block in kept { block.is_ok(site) or can_be_held(block, site, bench) }
  prove every block in kept {
    any each in blocks { identical(each, block) }
  }

  prove every block in blocks {
    if block.is_ok(site) or can_be_held(block, site, bench) {
      any each in kept { identical(each, block) }
    }
  }

  prove every other: Pattern {
    other.will_do(blocks, site, bench)
      == (other.is_among(grids, aims) and other.holds_all(kept, site))
  }

  if kept.all(block => block.is_ok(site)) { return :none_will_do }
  :drill(cheapest(kept, grids, aims, site) else return :none_will_do)
}

fn allowed_grids(bench: Bench) -> List<Grid> {
  claim every grid in result { is_allowed_grid(grid, bench) }
  claim every other: Grid {
    if is_allowed_grid(other, bench) {
      any grid in result { identical(other, grid) }
    }
  }

  List.filled_by(31, step => Grid(bench, Metres.units(10 + step)))
}

fn allowed_aims(rig: Rig, bench: Bench) -> List<Aim> {
  claim every aim in result { is_allowed_aim(aim, rig, bench) }
  claim every other: Aim {
    if is_allowed_aim(other, rig, bench) {
      any aim in result { identical(other, aim) }
    }
  }

  trend = Angle((compass.whole_bearing(bench.dip_direction) + 180) % 360)
  face = compass.normal(bench.slope, bench.dip_direction)
  List.filled_by(91, plunge => Aim(trend, Angle(plunge))).filter(aim => {
    rig.min_plunge <= aim.line.plunge <= rig.max_plunge and bolts.can_enter(face, aim.direction)
  })
}

fn is_held_alone(block: PatternBlock, grids: [Grid], aims: [Aim], site: Site) -> Bool {
  claim result == any alone: Pattern {
    alone.is_among(grids, aims)
      and can_drill(alone.half_metres, site.rig)
      and alone.holds(block, site)
  }

  grids.any(grid => {
    count = grid.bolts_in(block.outline.width)
    aims.any(aim => {
      half_metres_needed(block, grid, aim, site) is not none
        and meets_with_any_count(block, count, aim, site)
    })
  })
}

fn cheapest(blocks: [PatternBlock], grids: [Grid], aims: [Aim], site: Site) -> Pattern? {
  claim if result is some(best) { best.holds_all(blocks, site) and best.is_among(grids, aims) }

  claim every other: Pattern {
    if other.is_among(grids, aims) and other.holds_all(blocks, site) {
      result is some(best) and best.is_no_worse(other)
    }
  }

  grids.filter_map(grid => cheapest_on(grid, blocks, aims, site)).min_by(pattern => pattern.rank())
}

fn cheapest_on(grid: Grid, blocks: [PatternBlock], aims: [Aim], site: Site) -> Pattern? {
  claim if result is some(best) {
    best.holds_all(blocks, site)
      and identical(best.grid, grid)
      and any aim in aims { identical(best.aim, aim) }
  }

  claim every other: Pattern {
    if identical(other.grid, grid)
        and (any aim in aims { identical(other.aim, aim) })
        and other.holds_all(blocks, site) {
      result is some(best) and best.is_no_worse(other)
    }
  }

  // Counting a block's bolts takes a pass over the rows, so it's done once for all the plunges.
  counts = blocks.map(block => grid.bolts_in(block.outline.width))

  // Trying every pull and every share of the water is slow, so this stops at the first that holds.
  anchored = aims.filter_map(aim => shortest(grid, aim, blocks, site))
  prove every other: Pattern {
    if identical(other.grid, grid)
        and (any aim in aims { identical(other.aim, aim) })
        and other.holds_all(blocks, site) {
      any each in anchored {
        identical(each.grid, grid)
          and identical(each.aim, other.aim)
          and each.half_metres <= other.half_metres
      }
    }
  }

  cheapest_that_meets(anchored, blocks, counts, site)
}

fn cheapest_that_meets(
  patterns: [Pattern],
  blocks: [PatternBlock],
  counts: [BoltCount],
  site: Site,
) -> Pattern? {
  require counts.size == blocks.size

  claim if result is some(best) {
    (any each in patterns { identical(best, each) })
      and spec_all_meet_with_any_count(blocks, counts, best.aim, site)
  }

  claim every other in patterns {
    if spec_all_meet_with_any_count(blocks, counts, other.aim, site) {
      result is some(best) and best.is_no_worse(other)
    }
  }

  sorted = patterns.sorted_by(each => each.rank())
  sorted.first_where(each => all_meet_with_any_count(blocks, counts, each.aim, site))
}

spec fn spec_all_meet_with_any_count(
  blocks: [PatternBlock],
  counts: [BoltCount],
  aim: Aim,
  site: Site,
) -> Bool {
  counts.size == blocks.size
    and every at, block in blocks { spec_meets_with_any_count(block, counts[at], aim, site) }
}

fn all_meet_with_any_count(
  blocks: [PatternBlock],
  counts: [BoltCount],
  aim: Aim,
  site: Site,
) -> Bool {
  require counts.size == blocks.size

  claim result == spec_all_meet_with_any_count(blocks, counts, aim, site)

  for at, block in blocks {
    if not meets_with_any_count(block, counts[at], aim, site) { return false }
  }

  true
}

spec fn anchors_all(
  blocks: [PatternBlock],
  grid: Grid,
  aim: Aim,
  half_metres: Int,
  site: Site,
) -> Bool {
  can_drill(half_metres, site.rig)
    and every block in blocks { is_anchored(block, grid, aim, half_metres, site) }
}

// Returns none if no length that the rig can drill would anchor every block.
fn shortest(grid: Grid, aim: Aim, blocks: [PatternBlock], site: Site) -> Pattern? {
  claim if result is some(best) {
    anchors_all(blocks, grid, aim, best.half_metres, site)
      and identical(best.grid, grid)
      and identical(best.aim, aim)
  }

  claim every length: Int {
    if anchors_all(blocks, grid, aim, length, site) {
      result is some(best) and best.half_metres <= length
    }
  }

  var half_metres = 0
  for block in blocks {
    half_metres = max(half_metres, try half_metres_needed(block, grid, aim, site))
  }

  Pattern { grid, aim, half_metres }
}

// Returns none if the rig can't drill so far.
fn half_metres_needed(block: PatternBlock, grid: Grid, aim: Aim, site: Site) -> Int? {
  claim if result is some(least) { can_drill(least, site.rig) }
  claim every length in 0..=200 {
    if can_drill(length, site.rig) {
      is_anchored(block, grid, aim, length, site) == (result is some(least) and least <= length)
    }
  }

  if block.is_ok(site) { return 0 }
  exact = 2.0 * (block.outline.reach(grid, aim.direction) + site.rig.anchor_m - hair)
  needed = try whole_half_metres(exact)
  if F64(needed) <= 2.0 * site.rig.max_length_m { needed } else { none }
}

// Rounds up, without `ceil`, which the prover can't follow. It only returns none past any rig's
// reach.
fn whole_half_metres(exact: F64) -> Int? {
  claim if result is some(least) { 0 <= least <= 201 }
  claim every length in 0..=200 {
    (exact <= F64(length)) == (result is some(least) and least <= length)
  }

  // On a face that's too short for one row, the top row would be below the toe.
  if exact <= 0.0 { return 0 }
  below = try exact.floor().to_int(0, 200)
  if F64(below) < exact { below + 1 } else { below }
}

// Returns whether the block meets the target at every pull from its fewest bolts to its most, and
// at every share of its water. A block that's already ok can't count on its bolts, since they may
// not reach a joint.
fn meets_with_any_count(block: PatternBlock, count: BoltCount, aim: Aim, site: Site) -> Bool {
  claim result == spec_meets_with_any_count(block, count, aim, site)

  var pulls = pulls_of(count, site)
  if block.is_ok(site) { pulls.low = 0.0 }
  wettest = block.allowance(site).wettest_share
  pull_check.meets_over_span_and_shares(
    wettest, block.free.block, aim.direction, pulls, site.target_safety_factor,
  )
}

fn pulls_of(count: BoltCount, site: Site) -> Span {
  (fewest, most) = count.fewest_and_most()
  Span { low: fewest * F64(site.bolt_capacity_kn), high: most * F64(site.bolt_capacity_kn) }
}

// Rounding down to `spacing` would lose a block. `first` is the position of the first such block.
pub data Loss { spacing: Spacing, first: Int }

// If there's a `loss`, the plan is left as it was.
pub data Rounding { plan: Plan, loss: Loss? }

pub fn Plan.rounded(self, blocks: [PatternBlock], site: Site, bench: Bench) -> Rounding {
  // Rounding never loses a block.
  claim every block in blocks {
    if @verdict(block, site) is not :not_held { result.plan.verdict(block, site) is not :not_held }
  }

  claim if self is :drill(chosen) and result.loss is none {
    result.plan is :drill(drilled) and identical(drilled, chosen.rounded(blocks, site, bench))
  } else {
    identical(result.plan, self)
  }

  // A pattern is only left as it was for a block that rounding would lose, and the first is named.
  claim if self is not :drill(_) { result.loss is none }
  claim if self is :drill(chosen) and result.loss is some(loss) {
    closer = chosen.rounded(blocks, site, bench)
    loss.spacing == closer.grid.spacing
      and 0 <= loss.first < blocks.size
      and every at in 0..=loss.first {
        @loses(:drill(closer), blocks[at], site) == (at == loss.first)
      }
  }

  :drill(chosen) = self else return Rounding { plan: self, loss: none }
  closer = chosen.rounded(blocks, site, bench)
  if blocks.find_where(block => @loses(:drill(closer), block, site)) is some(first) {
    return Rounding { plan: self, loss: Loss { spacing: closer.grid.spacing, first } }
  }

  Rounding { plan: :drill(closer), loss: none }
}

fn Plan.loses(self, other: Plan, block: PatternBlock, site: Site) -> Bool {
  @verdict(block, site) is not :not_held and other.verdict(block, site) is :not_held
}

// Rounds the spacing down to a multiple of 0.5 m. That raises the top row, which may then need
// longer bolts. A block is lost if the rig can't drill those, or if the extra pull weakens it.
fn Pattern.rounded(self, blocks: [PatternBlock], site: Site, bench: Bench) -> Pattern {
  claim result.grid.spacing.units % 5 == 0
  claim @grid.spacing.units - 5 < result.grid.spacing.units <= @grid.spacing.units
  claim identical(result.grid, Grid(bench, result.grid.spacing)) and identical(result.aim, @aim)
  claim if @is_allowed(site.rig, bench) { result.is_allowed(site.rig, bench) }

  // No block is lost for want of a length that the rig could drill.
  claim every block in blocks {
    every length in 0..=200 {
      if can_drill(@half_metres, site.rig)
          and can_drill(length, site.rig)
          and Pattern { ..result, half_metres: length }.holds(block, site) {
        result.holds(block, site)
      }
    }
  }

  // The bolts are never shortened, and only lengthened as far as a block that they hold needs.
  claim result.half_metres >= @half_metres
  claim if 0 <= @half_metres < result.half_metres {
    any block in blocks {
      result.holds(block, site)
        and not Pattern { ..result, half_metres: result.half_metres - 1 }.holds(block, site)
    }
  }

  grid = Grid(bench, Metres.units(@grid.spacing.units / 5 * 5))
  lengths = blocks.filter_map(block => half_metres_to_hold(block, grid, @aim, site))
  Pattern { grid, aim: @aim, half_metres: max(@half_metres, lengths.max() else 0) }
}

// Returns none if no length that the rig can drill would hold the block.
fn half_metres_to_hold(block: PatternBlock, grid: Grid, aim: Aim, site: Site) -> Int? {
  claim if result is some(least) { can_drill(least, site.rig) }
  claim every length in 0..=200 {
    if can_drill(length, site.rig) {
      Pattern { grid, aim, half_metres: length }.holds(block, site)
        == (result is some(least) and least <= length)
    }
  }

  if not meets_with_any_count(block, grid.bolts_in(block.outline.width), aim, site) { return none }
  half_metres_needed(block, grid, aim, site)
}

// A held block's balance is with its fewest bolts, at its weakest share of the site's water.
pub type Verdict = held(BoltCount, Balance) | ok_without_bolts | not_held

pub fn Plan.verdict(self, block: PatternBlock, site: Site) -> Verdict {
  claim if self is not :drill(_) { (result is :ok_without_bolts) == block.is_ok(site) }
  claim if result is :ok_without_bolts { block.is_ok(site) }
  claim if result is :held(_, _) { self is :drill(_) }
  claim if self is :drill(chosen) and can_drill(chosen.half_metres, site.rig) {
    (result is :held(_, _)) == (not block.is_ok(site) and chosen.holds(block, site))
      and (result is :ok_without_bolts) == (block.is_ok(site) and chosen.holds(block, site))
  }

  // No block is called held beside a safety factor that's below the target.
  claim if result is :held(_, bolted) { bolted.meets(site.target_safety_factor) }

  // Any block that's said to meet the target under a pattern does so as it dries, and a weak one
  // that water can lift does so with up to 25% more.
  claim if self is :drill(chosen) and result is not :not_held {
    chosen.meets_with_fewest_and_most(block, 1.0, site)
      and if result is :held(_, _) and water.can_lift(block.free.block) {
        chosen.meets_with_fewest_and_most(block, 1.25, site)
      }
  }

  :drill(Pattern { grid, aim, half_metres }) = self else {
    return if block.is_ok(site) { :ok_without_bolts } else { :not_held }
  }

  count = grid.bolts_in(block.outline.width)
  needed = half_metres_needed(block, grid, aim, site) else return :not_held
  if needed > half_metres or not meets_with_any_count(block, count, aim, site) { return :not_held }
  if block.is_ok(site) { return :ok_without_bolts }
  pull = aim.direction.scale(pulls_of(count, site).low)
  :held(count, water.weakest(block.free.block, pull).balance)
}

// The block meets the target with its most bolts, and with its fewest, or with none if it's already
// ok.
spec fn Pattern.meets_with_fewest_and_most(
  self,
  block: PatternBlock,
  wettest: F64,
  site: Site,
) -> Bool {
  (fewest, most) = @grid.bolts_in(block.outline.width).fewest_and_most()
  (capacity, target) = (F64(site.bolt_capacity_kn), site.target_safety_factor)
  least = if block.is_ok(site) { 0.0 } else { fewest * capacity }
  water.meets_at_critical_shares(wettest, block.free.block, @aim.direction.scale(least), target)
    and water.meets_at_critical_shares(
      wettest,
      block.free.block,
      @aim.direction.scale(most * capacity),
      target,
    )
}

// The plan that's chosen loses no block that's already ok.
pub proof fn ok_blocks_stay_ok(blocks: [PatternBlock], site: Site, bench: Bench) {
  claim every block in blocks {
    if choose(blocks, site, bench) returns plan {
      if plan.verdict(block, site) returns given {
        (given is :ok_without_bolts) == block.is_ok(site)
      }
    }
  }
}
