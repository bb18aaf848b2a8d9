// Rounds a pattern's spacing down for `--round`, unless that would lose a block.
part of pattern

// Rounding down to `spacing` would lose a block. `first` is the position of the first such block.
pub data Loss { spacing: Spacing, first: Int }

// If there's a `loss`, the plan is left as it was.
pub data Rounding { plan: Plan, loss: Loss? }

pub fn Plan.rounded(self, blocks: [PatternBlock], site: Site, bench: Bench) -> Rounding {
  // Rounding never loses a block.
  claim every block in blocks {
    if @verdict(block, site) is not :not_held { result.plan.verdict(block, site) is not :not_held }
  }

  claim if self is :drill(chosen) and result.loss is none {
    result.plan is :drill(drilled) and identical(drilled, chosen.rounded(blocks, site, bench))
  } else {
    identical(result.plan, self)
  }

  // A pattern is only left as it was for a block that rounding would lose, and the first is named.
  claim if self is not :drill(_) { result.loss is none }
  claim if self is :drill(chosen) and result.loss is some(loss) {
    closer = chosen.rounded(blocks, site, bench)
    loss.spacing == closer.grid.spacing
      and 0 <= loss.first < blocks.size
      and every at in 0..=loss.first {
        @loses(:drill(closer), blocks[at], site) == (at == loss.first)
      }
  }

  :drill(chosen) = self else return Rounding { plan: self, loss: none }
  closer = chosen.rounded(blocks, site, bench)
  if blocks.find_where(block => @loses(:drill(closer), block, site)) is some(first) {
    return Rounding { plan: self, loss: Loss { spacing: closer.grid.spacing, first } }
  }

  Rounding { plan: :drill(closer), loss: none }
}

fn Plan.loses(self, other: Plan, block: PatternBlock, site: Site) -> Bool {
  @verdict(block, site) is not :not_held and other.verdict(block, site) is :not_held
}

// Rounds the spacing down to a multiple of 0.5 m. That raises the top row, which may then need
// longer bolts. A block is lost if the rig can't drill those, or if the extra pull weakens it.
fn Pattern.rounded(self, blocks: [PatternBlock], site: Site, bench: Bench) -> Pattern {
  claim result.grid.spacing.units % 5 == 0
  claim @grid.spacing.units - 5 < result.grid.spacing.units <= @grid.spacing.units
  claim identical(result.grid, Grid(bench, result.grid.spacing)) and identical(result.aim, @aim)
  claim if @is_allowed(site.rig, bench) { result.is_allowed(site.rig, bench) }

  // No block is lost for want of a length that the rig could drill.
  claim every block in blocks {
    every length in 0..=200 {
      if can_drill(@half_metres, site.rig)
          and can_drill(length, site.rig)
          and Pattern { ..result, half_metres: length }.holds(block, site) {
        result.holds(block, site)
      }
    }
  }

  // The bolts are never shortened, and only lengthened as far as a block that they hold needs.
  claim result.half_metres >= @half_metres
  claim if 0 <= @half_metres < result.half_metres {
    any block in blocks {
      result.holds(block, site)
        and not Pattern { ..result, half_metres: result.half_metres - 1 }.holds(block, site)
    }
  }

  grid = Grid(bench, Metres.units(@grid.spacing.units / 5 * 5))
  lengths = blocks.filter_map(block => half_metres_to_hold(block, grid, @aim, site))
  Pattern { grid, aim: @aim, half_metres: max(@half_metres, lengths.max() else 0) }
}

// Returns none if no length that the rig can drill would hold the block.
fn half_metres_to_hold(block: PatternBlock, grid: Grid, aim: Aim, site: Site) -> Int? {
  claim if result is some(least) { can_drill(least, site.rig) }
  claim every length in 0..=200 {
    if can_drill(length, site.rig) {
      Pattern { grid, aim, half_metres: length }.holds(block, site)
        == (result is some(least) and least <= length)
    }
  }

  if not meets_with_any_count(block, grid.bolts_in(block.outline.width), aim, site) { return none }
  half_metres_needed(block, grid, aim, site)
}
