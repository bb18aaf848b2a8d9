// Checks whether given pulls bring a block to its target, by trying them on its force balance.
import ./balance { Balance, Block }
import ./compass { Vector }
import ./site { Target }
import ./water

// The forces from `low` to `high`.
pub data Span { low: F64, high: F64 }

// On a joint with next to no friction, the driving force that's left can be so small beside the
// pull that a float's own rounding would decide. So the pull has to hold whichever way that leans.
pub fn meets_at_force(block: Block, direction: Vector, force: F64, target: Target) -> Bool {
  claim if result {
    block.solve(block.load() + direction.scale(force)).meets(target)
  }

  bolted = block.solve(block.load() + direction.scale(force))
  at_worst = Balance { ..bolted, driving: bolted.driving + 1e-14 * force }
  bolted.meets(target) and at_worst.meets(target)
}

// Returns whether every force in the span holds the block. While the same joints press on it, the
// forces that hold are all in one piece. So it's enough to try the span's ends, and each force at
// which a joint could take hold or let go.
pub fn meets_over_span(block: Block, direction: Vector, span: Span, target: Target) -> Bool {
  claim if result {
    block.solve(block.load() + direction.scale(span.low)).meets(target)
      and block.solve(block.load() + direction.scale(span.high)).meets(target)
  }

  if not [span.low, span.high].all(force => meets_at_force(block, direction, force, target)) {
    return false
  }

  block.turning_points(block.load(), direction).all(force => {
    not (span.low < force < span.high) or meets_at_force(block, direction, force, target)
  })
}

// Returns whether every force in the span holds the block at every share of its water up to
// `wettest`. Those forces and shares make a rectangle, and it's enough to try its edges. The ways
// of sliding only meet inside it where the block is lifted, and then it's lifted on an edge too.
pub fn meets_over_span_and_shares(
  wettest: F64,
  block: Block,
  direction: Vector,
  span: Span,
  target: Target,
) -> Bool {
  claim if result and 1.0 <= wettest {
    (gentlest, hardest) = (direction.scale(span.low), direction.scale(span.high))
    water.meets_at_critical_shares(1.0, block, gentlest, target)
      and water.meets_at_critical_shares(1.0, block, hardest, target)
      and water.meets_at_critical_shares(wettest, block, gentlest, target)
      and water.meets_at_critical_shares(wettest, block, hardest, target)
  }

  if not meets_over_span_at_share(1.0, block, direction, span, target) { return false }
  if block.is_dry() { return true }
  (wettest == 1.0 or meets_over_span_at_share(wettest, block, direction, span, target))
    and meets_over_span_at_share(0.0, block, direction, span, target)
    and meets_at_turning_shares(wettest, block, direction, span.low, target)
    and meets_at_turning_shares(wettest, block, direction, span.high, target)
}

fn meets_over_span_at_share(
  share: F64,
  block: Block,
  direction: Vector,
  span: Span,
  target: Target,
) -> Bool {
  claim if result {
    water.meets_at_share(share, block, direction.scale(span.low), target)
      and water.meets_at_share(share, block, direction.scale(span.high), target)
  }

  meets_over_span(block.with_water_scaled(share), direction, span, target)
}

fn meets_at_turning_shares(
  wettest: F64,
  block: Block,
  direction: Vector,
  force: F64,
  target: Target,
) -> Bool {
  claim every share in block.turning_shares(direction.scale(force)) {
    if result and 0.0 < share < wettest {
      water.meets_at_share(share, block, direction.scale(force), target)
    }
  }

  block.turning_shares(direction.scale(force)).all(share => {
    not (0.0 < share < wettest)
      or meets_at_force(block.with_water_scaled(share), direction, force, target)
  })
}
