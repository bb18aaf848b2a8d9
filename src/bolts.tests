import vectors { vec3 }
import ./samples { bench, block_of, is_close, joint, random_blocks }
import ./site { Bench, JointSet }
import ./survey

fn bolted(first: JointSet, second: JointSet, face: Bench, target: Target) -> (Block, Bolting) {
  block = block_of(first, second, face) else panic("no wedge")
  (block, design(block, target, 100) else panic("no bolts"))
}

// The textbook's best bolt leaves the sliding line at the reduced friction angle φ, and pulls with
// W sin(ψ - φ), where ψ is that line's plunge.
test "a wedge on one plane gets the textbook's bolt" {
  (block, bolting) = bolted(joint(45.0, 185.0), joint(75.0, 120.0), bench(80.0, 180.0), 1.5)
  angle = 45.0.to_radians() - (30.0.to_radians().tan() / 1.5).atan()
  expect is_close(bolting.force, block.weight * angle.sin())
  expect is_close(compass.line(bolting.direction).trend, 5.0)
  expect is_close(compass.line(bolting.direction).plunge, -angle.to_degrees())
}

// This wedge weighs 1800 kN, plunges at 45° and has a safety factor of √½.
test "a symmetric wedge is bolted straight back into the face" {
  dip = 2.0.sqrt().atan().to_degrees()
  (_, bolting) = bolted(joint(dip, 45.0), joint(dip, 135.0), bench(90.0, 90.0, 6.0), 1.0)
  expect is_close(bolting.force, 1800.0 * (45.0.to_radians() - 0.5.sqrt().atan()).sin())
  expect is_close(compass.line(bolting.direction).trend, 270.0)
  expect bolting.count == 4 and bolting.surface == :face  // 304.3 kN is just over three bolts.
}

test "a wedge that water throws out needs its whole load pulled back" {
  (first, second) = (joint(30.0, 140.0, water: 500.0), joint(30.0, 220.0, water: 500.0))
  (block, bolting) = bolted(first, second, bench(70.0, 180.0), 1.5)
  expect is_close(bolting.force, block.load().length())
}

test "bolts cross a joint even if neither has any friction" {
  (first, second) = (joint(50.0, 140.0, friction: 0.0), joint(50.0, 220.0, friction: 0.0))
  (block, bolting) = bolted(first, second, bench(70.0, 180.0), 1.5)
  expect_sound(block, bolting, 1.5)
  lean = min(bolting.direction.dot(block.first.inward), bolting.direction.dot(block.second.inward))
  expect is_close(-lean, 5.0.to_radians().sin())
}

// Hanging this wedge straight up takes barely more force than pulling it up its joints.
test "bolts cross a joint under a steep wedge with no friction" {
  (first, second) = (joint(82.1, 45.0, friction: 0.0), joint(90.0, 135.0, friction: 0.0))
  (block, bolting) = bolted(first, second, bench(90.0, 50.0), 1.5)
  expect_sound(block, bolting, 1.5)
  for other in random_blocks(each(4077, 6532, 9342)) {
    if design(other, 1.5, 100) is some(found) { expect_sound(other, found, 1.5) }
  }
}

// The least pull of all would rise at 44°, which is steeper than this face.
test "a direction that can't be drilled is passed over" {
  (first, second) = (joint(36.7, 133.0, 33.7, water: 17.8), joint(15.0, 79.5, 49.5))
  (block, bolting) = bolted(first, second, bench(43.0, 135.0), 1.5)
  expect_sound(block, bolting, 1.5)
  expect not holding_directions(block, 0.99 * bolting.force).is_empty()
}

expect whole_bolts(0.001, 250) == 1 and whole_bolts(500.0, 250) == 2
expect whole_bolts(500.001, 250) == 3
expect whole_bolts(1e16, 250) fails Uncountable {}

expect tenths_up(0.001) == 0.1 and tenths_up(500.0) == 500.0 and tenths_up(500.001) == 500.1
expect tenths_up(4_000_000_000_000_003.0) == 4_000_000_000_000_003.0

fn is_safe(block: Block, pull: Vector, target: F64, slack: F64) -> Bool {
  balance = block.solve(block.load() + pull)
  balance.resisting() + slack >= target * balance.driving
}

fn expect_sound(block: Block, bolting: Bolting, target: F64) {
  pull = bolting.direction.scale(bolting.force)
  expect is_safe(block, pull, target, slack: 1e-6 * block.load().length())
  expect pull.dot(if bolting.surface is :face { block.face } else { vec3(0.0, 0.0, 1.0) }) < 0.0
  expect pull.dot(block.first.inward) < 0.0 or pull.dot(block.second.inward) < 0.0
}

test "the bolts hold the wedge, and run from an open surface through a joint" (
  seed: u32,
  target: Target,
) {
  for block in random_blocks(seed) {
    if design(block, target, 100) is some(bolting) { expect_sound(block, bolting, target) }
  }
}

// Tries 2,000 directions, spread evenly over the sphere, and returns those in which the force
// holds.
fn holding_directions(block: Block, force: F64) -> List<Vector> {
  directions = List.filled_by(2000, at => {
    compass.normal((1.0 - (F64(at) + 0.5) / 1000.0).acos().to_degrees(), F64(at) * 137.50776)
  })

  directions.filter(direction => is_safe(block, direction.scale(force), 1.5, slack: 0.0))
}

test "no direction holds a wedge with 1% less force, unless some such can't be drilled" {
  for block in random_blocks(u32(each(0..300))) {
    bolting = design(block, 1.5, 100) else continue
    better = holding_directions(block, 0.99 * bolting.force)
    expect better.is_empty() or better.any(direction => drilled_from(block, direction) is none)
  }
}

test "extreme sites get finite safety factors and sound bolts" {
  for seed in 0..20_000 {
    quarry = samples.extreme_site(u32(seed))
    (face, target) = (quarry.benches[0], quarry.target_safety_factor)
    wedges = survey.pairs(quarry, face).filter_map(pair => {
      if pair.class is :free(free) { free.block } else { none }
    })

    for block in wedges + survey.slabs(quarry, face).map(slab => slab.block) {
      expect block.weight > 0.0 and block.solve(block.load()).safety_factor().is_finite()
      bolting = design(block, target, 100) catch _ {
        expect block.load().length() > 1e15
        continue
      }

      if bolting is some(found) { expect_sound(block, found, target) }
    }
  }
}
