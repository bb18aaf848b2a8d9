import vectors { vec3 }
import ./balance { Support }
import ./compass { WholeLine }
import ./samples { bench, block_of, joint, narrow_blocks, random_blocks }
import ./sweep

fn expect_span_as_sampled(block: Block, direction: Vector, span: Span, target: Target) {
  if not meets_over_span(block, direction, span, target) { return }
  for step in 0..=40 {
    force = span.low + (span.high - span.low) * F64(step) / 40.0
    bolted = block.solve(block.load() + direction.scale(force))
    expect bolted.resisting() / target - bolted.driving >= -1e-8 * span.high
  }
}

// This wedge is at 1.75 without bolts, but about 300 kN drags it onto its smoother joint, at 1.29.
test "a span doesn't hold just because both of its ends do" {
  block = block_of(joint(65.0, 140.0, 55.0), joint(65.0, 155.0, 20.0, 20.0), bench(90.0, 180.0))
    else panic("no wedge")
  direction = WholeLine { trend: 0, plunge: 20 }.direction()
  expect meets_over_span(block, direction, Span { low: 0.0, high: 100.0 }, 1.5)
  expect meets_over_span(block, direction, Span { low: 500.0, high: 6000.0 }, 1.5)
  expect not meets_over_span(block, direction, Span { low: 100.0, high: 500.0 }, 1.5)
}

// Such wedges are too rare to be drawn at random.
test "no gap is missed in a wedge that's lost and then held again, whichever joint is first" {
  (one, other, slope, plunge) = each(
    (joint(65.0, 165.0, 20.0, 20.0), joint(65.0, 145.0, 55.0, 20.0), 70.0, 40),
    (joint(60.0, 205.0, 60.0), joint(60.0, 185.0, 40.0, 20.0), 70.0, 40),
    (joint(50.0, 195.0, 10.0, 20.0), joint(45.0, 240.0, 55.0), 60.0, 40),
    (joint(65.0, 15.0, 60.0), joint(75.0, 185.0, 60.0, 20.0), 60.0, 0),
  )
  direction = WholeLine { trend: 0, plunge }.direction()
  for (first, second) in [(one, other), (other, one)] {
    block = block_of(first, second, bench(slope, 180.0)) else panic("no wedge")
    expect meets_at_force(block, direction, 0.0, 1.5)
      and meets_at_force(block, direction, 6000.0, 1.5)
    expect not meets_over_span(block, direction, Span { low: 0.0, high: 6000.0 }, 1.5)
  }
}

test "the force balance agrees with every span that's said to hold" (seed: u32, target: Target) {
  for block in random_blocks(seed) {
    for trend in 0..360 by 45 {
      for plunge in 0..=90 by 30 {
        direction = WholeLine { trend, plunge }.direction()
        for low in [0.0, block.weight] {
          expect_span_as_sampled(block, direction, Span { low, high: 5.0 * block.weight }, target)
        }
      }
    }
  }
}

// This wet sliver is pulled from one side of its slot to the other, and floats on the way.
test "a span doesn't hold if the block is lifted partway through it" {
  sliver = Block {
    first: Support {
      inward: vec3(1.0, 0.1, 0.0).normalize_or_zero(),
      grip: 1.0,
      water_force: 10.0,
    },
    second: Support {
      inward: vec3(-1.0, 0.1, 0.0).normalize_or_zero(),
      grip: 1.0,
      water_force: 20.0,
    },
    is_slab: false,
    downhill: vec3(0.0, 0.0, -1.0),
    face: vec3(0.0, 1.0, 0.0),
    weight: 1.0,
  }

  east = vec3(1.0, 0.0, 0.0)
  expect meets_at_force(sliver, east, 0.0, 1.5) and meets_at_force(sliver, east, 20.0, 1.5)
  expect not meets_over_span(sliver, east, Span { low: 0.0, high: 20.0 }, 1.5)
}

test "a sweep agrees with every span that's said to hold at every share" (
  seed: u32,
  target: Target,
) {
  for block in random_blocks(seed) + narrow_blocks(seed) {
    for trend in 0..360 by 45 {
      for low in [0.0, 0.5, 1.0, 2.0] {
        direction = WholeLine { trend, plunge: 20 }.direction()
        span = Span { low: low * block.weight, high: (low + 1.0) * block.weight }
        if not meets_over_span_and_shares(1.25, block, direction, span, target) { continue }
        for step in 0..=10 {
          pull = direction.scale(span.low + block.weight * F64(step) / 10.0)
          expect sweep.least_safety(block, pull, 1.25) >= target - 1e-8
        }
      }
    }
  }
}
