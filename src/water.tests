import ./compass { WholeLine }
import ./samples {
  bench, block_of, blocks_on, extreme_site, is_close, joint, narrow_blocks, random_blocks,
  random_site, round_site,
}
import ./sweep

// The smooth joint's water makes no difference, but for rounding, while the wedge is on both.
test "the wettest of equal shares is the weakest, whichever way the quarry is turned" {
  turn = F64(each(0..=130))
  (smooth, rough) = (joint(50.0, 140.0 + turn, 0.0, water: 5.0), joint(50.0, 220.0 + turn))
  block = block_of(smooth, rough, bench(70.0, 180.0 + turn)) else panic("no wedge")
  expect weakest(block).share == 1.0 and weakest(block).balance.sliding == :on_both
}

test "a wedge with no friction is weakest with all of its water" {
  (first, second) = (joint(45.0, 225.0, 0.0, water: 30.0), joint(50.0, 275.0, 0.0))
  block = block_of(first, second, bench(80.0, 180.0, 15.0)) else panic("no wedge")
  expect weakest(block).share == 1.0 and can_lift(block)
}

fn expect_as_swept(block: Block, pull: Vector) {
  found = weakest(block, pull)
  least = found.balance.safety_factor()
  expect is_close(least, sweep.least_safety(block, pull))

  // The balance ignores a joint's first trace of force, so a trace more water can look the same.
  for more in [0.001, 0.01, 0.1, 0.3, 0.6] {
    wetter = min(found.share + more, 1.0)
    if wetter - found.share > 0.0005 {
      expect sweep.sample(block, pull, wetter).balance.safety_factor() > least
    }
  }
}

test "a sweep finds no weaker share, and none as weak that's wetter" (seed: u32) {
  for block in random_blocks(seed) + narrow_blocks(seed) {
    expect_as_swept(block, no_pull)
    for trend in 7..360 by 45 {
      expect_as_swept(block, WholeLine { trend, plunge: 20 }.direction().scale(block.weight))
    }
  }
}

// So `wedges` never has to give a slab's share.
test "water only ever weakens a slab" (seed: u32) {
  for quarry in [random_site(seed, 8), round_site(seed), extreme_site(seed)] {
    for found in blocks_on(quarry).filter(each => each.block.is_slab) {
      slab = found.block
      expect weakest(slab) == Case { share: 1.0, balance: slab.solve(slab.load()) }
    }
  }
}
