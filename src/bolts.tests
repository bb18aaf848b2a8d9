import vectors { vec3 }
import ./samples { NamedBlock, bench, block_of, blocks_on, is_close, joint, random_blocks }
import ./site { Bench, JointSet }
import ./slab

fn bolted(first: JointSet, second: JointSet, face: Bench, target: Target) -> (Block, Bolting) {
  block = block_of(first, second, face) else panic("no wedge")
  (block, design(FreeBlock(block), target, 100) else panic("no bolts"))
}

// The textbook's best bolt leaves the sliding line at the reduced friction angle φ, and pulls with
// W sin(ψ - φ), where ψ is that line's plunge. One that's δ from it needs that over cos δ.
test "a wedge on one plane gets the textbook's bolt, to the nearest degree" {
  (block, bolting) = bolted(joint(45.0, 185.0), joint(75.0, 120.0), bench(80.0, 180.0), 1.5)
  angle = 45.0.to_radians() - (30.0.to_radians().tan() / 1.5).atan()  // 23.95°
  expect bolting.aim.line == WholeLine { trend: 5, plunge: -24 }
  expect is_close(bolting.force, block.weight * angle.sin() / (24.0.to_radians() - angle).cos())
}

// This wedge weighs 1800 kN, plunges at 45° and has a safety factor of √½.
test "a symmetric wedge is bolted straight back into the face" {
  dip = 2.0.sqrt().atan().to_degrees()
  (_, bolting) = bolted(joint(dip, 45.0), joint(dip, 135.0), bench(90.0, 90.0, 6.0), 1.0)
  angle = 45.0.to_radians() - 0.5.sqrt().atan()  // 9.74°
  expect bolting.aim.line == WholeLine { trend: 270, plunge: -10 }
  expect is_close(bolting.force, 1800.0 * angle.sin() / (10.0.to_radians() - angle).cos())
  expect bolting.count == 4 and bolting.surface == :face  // 304.3 kN is just over three bolts.
}

// The load isn't along a whole degree, so a little more has to press the wedge onto its joints.
test "a wedge that water throws out needs its whole load pulled back" {
  (first, second) = (joint(30.0, 140.0, water: 500.0), joint(30.0, 220.0, water: 500.0))
  (block, bolting) = bolted(first, second, bench(70.0, 180.0), 1.5)
  load = block.with_water_scaled(1.25).load()
  expect load.length() <= bolting.force <= 1.02 * load.length()
  expect bolting.aim.line == compass.whole_line(-load)
}

test "a wedge gets no bolts if neither joint has any friction" {
  wedges = [
    block_of(joint(50.0, 140.0, 0.0), joint(50.0, 220.0, 0.0), bench(70.0, 180.0)),
    block_of(joint(82.1, 45.0, 0.0), joint(90.0, 135.0, 0.0), bench(90.0, 50.0)),
  ]
  for block in wedges {
    expect advise(FreeBlock(block else panic("no wedge")), 1.5, 100) == :no_bolts
  }
}

// Hanging this wedge straight up takes barely more force than pulling it up its joints.
test "bolts cross a joint under a steep wedge with next to no friction" {
  (first, second) = (joint(82.1, 45.0, friction: 0.1), joint(90.0, 135.0, friction: 0.1))
  (block, bolting) = bolted(first, second, bench(90.0, 50.0), 1.5)
  expect_sound(block, bolting, 1.5)
  for other in random_blocks(each(4077, 6532, 9342)) {
    if design(FreeBlock(other), 1.5, 100) is some(found) { expect_sound(other, found, 1.5) }
  }
}

fn slab_bolts(floor: JointSet, face: Bench) -> (Surface, Int, Int) {
  block = slab.block(floor, face, 25.0) else panic("no slab")
  bolting = design(FreeBlock(block), 1.0, 100) else panic("no bolts")
  (bolting.surface, bolting.aim.line.trend, bolting.aim.line.plunge)
}

// A pull straight up the joint, along 000/-30, would need the least force.
test "a slab's bolts cross its own joint" {
  expect slab_bolts(joint(30.0, each(179.9, 180.0, 180.1), 0.4), bench(90.0, 180.0))
    == (:face, 0, -29)
}

test "bolts may enter at exactly 15°, whichever way the face looks" {
  trend = each(0..360)
  facing = F64((trend + 180) % 360)
  expect slab_bolts(joint(67.0, facing, 5.0), bench(70.0, facing)) == (:face, trend, -55)
}

test "bolts are drilled from the face if they can be, and otherwise from the top" {
  block = slab.block(joint(30.0, 180.0), bench(90.0, 180.0), 25.0) else panic("no slab")
  expect drilled_from(block, WholeLine { trend: 0, plunge: 75 }.direction()) == :face
  expect drilled_from(block, WholeLine { trend: 0, plunge: 76 }.direction()) == :top
  expect drilled_from(block, WholeLine { trend: 90, plunge: 15 }.direction()) == :top
  expect drilled_from(block, WholeLine { trend: 90, plunge: 14 }.direction()) is none
}

// The best direction is midway between two trends, and between two plunges.
test "a tie goes to the lowest trend, and then the lowest plunge" {
  trend = each(0..360)
  facing = F64((trend + 180) % 360) + 0.5
  expect slab_bolts(joint(50.0, facing, 30.5), bench(70.0, facing))
    == (:face, if trend == 359 { 0 } else { trend }, -20)
}

// The slab weighs 1250 kN, and needs that times sin(45° - 15°).
test "a force that five bolts just carry doesn't get a sixth, whichever way the face looks" {
  facing = F64(5 * each(0..72))
  block = slab.block(joint(45.0, facing, 15.0), bench(90.0, facing), 25.0) else panic("no slab")
  some(:bolt(given)) = advise(FreeBlock(block), 1.0, 125) else panic("no bolts")
  expect given.force == 625.0 and given.count == 5
}

// The least pull of all would rise at 44°, which is steeper than this face.
test "a direction that can't be drilled is passed over" {
  (first, second) = (joint(36.7, 133.0, 33.7, water: 17.8), joint(15.0, 79.5, 49.5))
  (block, bolting) = bolted(first, second, bench(43.0, 135.0), 1.5)
  expect_sound(block, bolting, 1.5)
  expect not holding_directions(block, 0.99 * bolting.force).is_empty()
}

expect whole_bolts(0.001, 250) == 1 and whole_bolts(500.0, 250) == 2
expect whole_bolts(500.001, 250) == 3
expect whole_bolts(1e16, 250) is none and whole_bolts(0.0, 250) is none

expect tenths_up(0.001) == 0.1 and tenths_up(500.0) == 500.0 and tenths_up(500.001) == 500.1
expect tenths_up(4_000_000_000_000_003.0) == 4_000_000_000_000_003.0

fn is_safe(block: Block, pull: Vector, target: F64, slack: F64) -> Bool {
  balance = block.solve(block.load() + pull)
  balance.resisting() + slack >= target * balance.driving
}

fn expect_sound(block: Block, bolting: Bolting, target: F64) {
  pull = bolting.printed().pull()
  expect is_safe(block, pull, target, slack: 1e-6 * block.load().length())
  outward = if bolting.surface is :face { block.face } else { vec3(0.0, 0.0, 1.0) }
  expect -pull.dot(outward) >= pull.length() * (15.0 - 1e-9).to_radians().sin()
  expect pull.dot(block.first.inward) < 0.0
    or (not block.is_slab and pull.dot(block.second.inward) < 0.0)
}

test "the bolts hold the wedge, and run from an open surface through a joint" (
  seed: u32,
  target: Target,
) {
  for block in random_blocks(seed) {
    if design(FreeBlock(block), target, 100) is some(bolting) {
      expect_sound(block, bolting, target)
    }
  }
}

// Tries 2,000 directions, spread evenly over the sphere, and returns those in which the force
// holds.
fn holding_directions(block: Block, force: F64) -> List<Vector> {
  directions = List.filled_by(2000, at => {
    compass.normal((1.0 - (F64(at) + 0.5) / 1000.0).acos().to_degrees(), F64(at) * 137.50776)
  })

  directions.filter(direction => is_safe(block, direction.scale(force), 1.5, slack: 0.0))
}

test "extreme sites get finite safety factors" {
  for seed in 0..20_000 {
    for NamedBlock { block, .. } in blocks_on(samples.extreme_site(u32(seed))) {
      expect block.weight > 0.0 and block.solve(block.load()).safety_factor().is_finite()
    }
  }
}

test "extreme sites get sound bolts" (seed: u32) {
  quarry = samples.extreme_site(seed)
  for NamedBlock { block, .. } in blocks_on(quarry) {
    bolting = design(FreeBlock(block), quarry.target_safety_factor, 100) catch _ {
      expect block.load().length() > 1e15
      continue
    }

    if bolting is some(found) { expect_sound(block, found, quarry.target_safety_factor) }
  }
}

// The claims say that any bolts are sound, but not that there are any.
test "every drawn block that's below the target gets bolts, if its joints have 5° of friction" (
  seed: u32,
) {
  for block in random_blocks(seed) {
    grip = if block.is_slab { block.first.grip } else { min(block.first.grip, block.second.grip) }
    if grip >= 5.0.to_radians().tan() {
      expect advise(FreeBlock(block), 1.5, 100) is not some(:no_bolts | :drain_only)
    }
  }
}

// The claims say that bolts are advised whenever they pass the check, but not that any ever do.
test "over nine in ten lifted blocks on drawn sites are advised bolts" {
  set_time_limit(120s)
  var lifted = 0, bolted = 0
  for seed in 0..4_000 {
    for block in random_blocks(u32(seed)) {
      if block.solve(block.load()).sliding is not :lifted { continue }
      lifted += 1
      if advise(FreeBlock(block), 1.5, 100) is some(:drain_and_bolt(_)) { bolted += 1 }
    }
  }

  expect lifted > 1_000 and 10 * bolted > 9 * lifted
}
