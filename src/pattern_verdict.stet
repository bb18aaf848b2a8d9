// Says what a plan does for each block on its face.
part of pattern

// A held block's balance is with its fewest bolts, at its weakest share of the site's water.
pub type Verdict = held(BoltCount, Balance) | ok_without_bolts | not_held

pub fn Plan.verdict(self, block: PatternBlock, site: Site) -> Verdict {
  claim if self is not :drill(_) { (result is :ok_without_bolts) == block.is_ok(site) }
  claim if result is :ok_without_bolts { block.is_ok(site) }
  claim if result is :held(_, _) { self is :drill(_) }
  claim if self is :drill(chosen) and can_drill(chosen.half_metres, site.rig) {
    (result is :held(_, _)) == (not block.is_ok(site) and chosen.holds(block, site))
      and (result is :ok_without_bolts) == (block.is_ok(site) and chosen.holds(block, site))
  }

  // No block is called held beside a safety factor that's below the target.
  claim if result is :held(_, bolted) { bolted.meets(site.target_safety_factor) }

  // Any block that's said to meet the target under a pattern does so as it dries, and a weak one
  // that water can lift does so with up to 25% more.
  claim if self is :drill(chosen) and result is not :not_held {
    chosen.meets_with_fewest_and_most(block, 1.0, site)
      and if result is :held(_, _) and water.can_lift(block.free.block) {
        chosen.meets_with_fewest_and_most(block, 1.25, site)
      }
  }

  :drill(Pattern { grid, aim, half_metres }) = self else {
    return if block.is_ok(site) { :ok_without_bolts } else { :not_held }
  }

  count = grid.bolts_in(block.outline.width)
  needed = half_metres_needed(block, grid, aim, site) else return :not_held
  if needed > half_metres or not meets_with_any_count(block, count, aim, site) { return :not_held }
  if block.is_ok(site) { return :ok_without_bolts }
  pull = aim.direction.scale(pulls_of(count, site).low)
  :held(count, water.weakest(block.free.block, pull).balance)
}

// The block meets the target with its most bolts, and with its fewest, or with none if it's already
// ok.
spec fn Pattern.meets_with_fewest_and_most(
  self,
  block: PatternBlock,
  wettest: F64,
  site: Site,
) -> Bool {
  (fewest, most) = @grid.bolts_in(block.outline.width).fewest_and_most()
  (capacity, target) = (F64(site.bolt_capacity_kn), site.target_safety_factor)
  least = if block.is_ok(site) { 0.0 } else { fewest * capacity }
  water.meets_at_critical_shares(wettest, block.free.block, @aim.direction.scale(least), target)
    and water.meets_at_critical_shares(
      wettest,
      block.free.block,
      @aim.direction.scale(most * capacity),
      target,
    )
}

// The plan that's chosen loses no block that's already ok.
pub proof fn ok_blocks_stay_ok(blocks: [PatternBlock], site: Site, bench: Bench) {
  claim every block in blocks {
    if choose(blocks, site, bench) returns plan {
      if plan.verdict(block, site) returns given {
        (given is :ok_without_bolts) == block.is_ok(site)
      }
    }
  }
}
