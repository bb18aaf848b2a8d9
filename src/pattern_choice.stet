// Chooses one pattern of bolts for a whole face, by trying every spacing and plunge.
part of pattern

// The least drilling is best, then the wider spacing, and then the lower plunge.
fn Pattern.rank(self) -> (Int, Int, Int) {
  (@drilling_per_100_m().units, -@grid.spacing.units, @aim.line.plunge)
}

spec fn Pattern.holds_all(self, blocks: [PatternBlock], site: Site) -> Bool {
  can_drill(@half_metres, site.rig) and every block in blocks { @holds(block, site) }
}

spec fn can_be_held(block: PatternBlock, site: Site, bench: Bench) -> Bool {
  opaque
  any alone: Pattern {
    alone.is_allowed(site.rig, bench) and alone.holds(block, site)
  }
}

spec fn Pattern.will_do(self, blocks: [PatternBlock], site: Site, bench: Bench) -> Bool {
  @is_allowed(site.rig, bench) and every block in blocks {
    if block.is_ok(site) or can_be_held(block, site, bench) { @holds(block, site) }
  }
}

spec fn Pattern.is_no_worse(self, other: Pattern) -> Bool {
  (@half_metres_drilled(), other.grid.spacing.units, @aim.line.plunge)
    <= (other.half_metres_drilled(), @grid.spacing.units, other.aim.line.plunge)
}

spec fn Pattern.half_metres_drilled(self) -> Int { @grid.bolts_per_100_m() * @half_metres }

spec fn Pattern.is_among(self, grids: [Grid], aims: [Aim]) -> Bool {
  (any grid in grids { identical(@grid, grid) }) and (any aim in aims { identical(@aim, aim) })
}

pub fn choose(blocks: [PatternBlock], site: Site, bench: Bench) -> Plan {
  claim (result is :none_needed) == every block in blocks { block.is_ok(site) }

  // No pattern that would do is better than the one that's chosen.
  claim if result is :drill(chosen) { chosen.will_do(blocks, site, bench) }
  claim if result is :drill(chosen) {
    every other: Pattern {
      if other.will_do(blocks, site, bench) { chosen.is_no_worse(other) }
    }
  }

  // It gives up only if every weak block was left out, or no one pattern holds the rest.
  claim if result is :none_will_do {
    (every block in blocks { block.is_ok(site) or not can_be_held(block, site, bench) })
      or every other: Pattern { not other.will_do(blocks, site, bench) }
  }

  // Nothing is drilled unless it holds a block that needs it.
  claim if result is :drill(chosen) {
    any block in blocks { not block.is_ok(site) and chosen.holds(block, site) }
  }

  if blocks.all(block => block.is_ok(site)) { return :none_needed }
  (grids, aims) = (allowed_grids(bench), allowed_aims(site.rig, bench))
  prove every other: Pattern {
    other.is_allowed(site.rig, bench)
      == (other.is_among(grids, aims) and can_drill(other.half_metres, site.rig))
  }

  kept = blocks.filter(block => block.is_ok(site) or is_held_alone(block, grids, aims, site))
  prove every block in kept { block.is_ok(site) or can_be_held(block, site, bench) }
  prove every block in kept {
    any each in blocks { identical(each, block) }
  }

  prove every block in blocks {
    if block.is_ok(site) or can_be_held(block, site, bench) {
      any each in kept { identical(each, block) }
    }
  }

  prove every other: Pattern {
    other.will_do(blocks, site, bench)
      == (other.is_among(grids, aims) and other.holds_all(kept, site))
  }

  if kept.all(block => block.is_ok(site)) { return :none_will_do }
  :drill(cheapest(kept, grids, aims, site) else return :none_will_do)
}

fn allowed_grids(bench: Bench) -> List<Grid> {
  claim every grid in result { is_allowed_grid(grid, bench) }
  claim every other: Grid {
    if is_allowed_grid(other, bench) {
      any grid in result { identical(other, grid) }
    }
  }

  List.filled_by(31, step => Grid(bench, Metres.units(10 + step)))
}

fn allowed_aims(rig: Rig, bench: Bench) -> List<Aim> {
  claim every aim in result { is_allowed_aim(aim, rig, bench) }
  claim every other: Aim {
    if is_allowed_aim(other, rig, bench) {
      any aim in result { identical(other, aim) }
    }
  }

  trend = Angle((compass.whole_bearing(bench.dip_direction) + 180) % 360)
  face = compass.normal(bench.slope, bench.dip_direction)
  List.filled_by(91, plunge => Aim(trend, Angle(plunge))).filter(aim => {
    rig.min_plunge <= aim.line.plunge <= rig.max_plunge and bolts.can_enter(face, aim.direction)
  })
}

fn is_held_alone(block: PatternBlock, grids: [Grid], aims: [Aim], site: Site) -> Bool {
  claim result == any alone: Pattern {
    alone.is_among(grids, aims)
      and can_drill(alone.half_metres, site.rig)
      and alone.holds(block, site)
  }

  grids.any(grid => {
    count = grid.bolts_in(block.outline.width)
    aims.any(aim => {
      half_metres_needed(block, grid, aim, site) is not none
        and meets_with_any_count(block, count, aim, site)
    })
  })
}

fn cheapest(blocks: [PatternBlock], grids: [Grid], aims: [Aim], site: Site) -> Pattern? {
  claim if result is some(best) { best.holds_all(blocks, site) and best.is_among(grids, aims) }

  claim every other: Pattern {
    if other.is_among(grids, aims) and other.holds_all(blocks, site) {
      result is some(best) and best.is_no_worse(other)
    }
  }

  grids.filter_map(grid => cheapest_on(grid, blocks, aims, site)).min_by(pattern => pattern.rank())
}

fn cheapest_on(grid: Grid, blocks: [PatternBlock], aims: [Aim], site: Site) -> Pattern? {
  claim if result is some(best) {
    best.holds_all(blocks, site)
      and identical(best.grid, grid)
      and any aim in aims { identical(best.aim, aim) }
  }

  claim every other: Pattern {
    if identical(other.grid, grid)
        and (any aim in aims { identical(other.aim, aim) })
        and other.holds_all(blocks, site) {
      result is some(best) and best.is_no_worse(other)
    }
  }

  // Counting a block's bolts takes a pass over the rows, so it's done once for all the plunges.
  counts = blocks.map(block => grid.bolts_in(block.outline.width))

  // Trying every pull and every share of the water is slow, so this stops at the first that holds.
  anchored = aims.filter_map(aim => shortest(grid, aim, blocks, site))
  prove every other: Pattern {
    if identical(other.grid, grid)
        and (any aim in aims { identical(other.aim, aim) })
        and other.holds_all(blocks, site) {
      any each in anchored {
        identical(each.grid, grid)
          and identical(each.aim, other.aim)
          and each.half_metres <= other.half_metres
      }
    }
  }

  cheapest_that_meets(anchored, blocks, counts, site)
}

fn cheapest_that_meets(
  patterns: [Pattern],
  blocks: [PatternBlock],
  counts: [BoltCount],
  site: Site,
) -> Pattern? {
  require counts.size == blocks.size

  claim if result is some(best) {
    (any each in patterns { identical(best, each) })
      and spec_all_meet_with_any_count(blocks, counts, best.aim, site)
  }

  claim every other in patterns {
    if spec_all_meet_with_any_count(blocks, counts, other.aim, site) {
      result is some(best) and best.is_no_worse(other)
    }
  }

  sorted = patterns.sorted_by(each => each.rank())
  sorted.first_where(each => all_meet_with_any_count(blocks, counts, each.aim, site))
}

spec fn spec_all_meet_with_any_count(
  blocks: [PatternBlock],
  counts: [BoltCount],
  aim: Aim,
  site: Site,
) -> Bool {
  counts.size == blocks.size
    and every at, block in blocks { spec_meets_with_any_count(block, counts[at], aim, site) }
}

fn all_meet_with_any_count(
  blocks: [PatternBlock],
  counts: [BoltCount],
  aim: Aim,
  site: Site,
) -> Bool {
  require counts.size == blocks.size

  claim result == spec_all_meet_with_any_count(blocks, counts, aim, site)

  for at, block in blocks {
    if not meets_with_any_count(block, counts[at], aim, site) { return false }
  }

  true
}

spec fn anchors_all(
  blocks: [PatternBlock],
  grid: Grid,
  aim: Aim,
  half_metres: Int,
  site: Site,
) -> Bool {
  can_drill(half_metres, site.rig)
    and every block in blocks { is_anchored(block, grid, aim, half_metres, site) }
}

// Returns none if no length that the rig can drill would anchor every block.
fn shortest(grid: Grid, aim: Aim, blocks: [PatternBlock], site: Site) -> Pattern? {
  claim if result is some(best) {
    anchors_all(blocks, grid, aim, best.half_metres, site)
      and identical(best.grid, grid)
      and identical(best.aim, aim)
  }

  claim every length: Int {
    if anchors_all(blocks, grid, aim, length, site) {
      result is some(best) and best.half_metres <= length
    }
  }

  var half_metres = 0
  for block in blocks {
    half_metres = max(half_metres, try half_metres_needed(block, grid, aim, site))
  }

  Pattern { grid, aim, half_metres }
}
