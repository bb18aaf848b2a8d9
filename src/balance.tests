import ./compass
import ./samples { bench, block_of, is_close, joint, random_blocks }

fn solved(first: JointSet, second: JointSet, face: F64 = 180.0) -> Balance {
  block = block_of(first, second, bench(90.0, face, 6.0)) else panic("no wedge")
  block.solve(block.load())
}

fn tan(degrees: F64) -> F64 { degrees.to_radians().tan() }

// The example for the friction-only charts in Hoek and Bray's Rock Slope Engineering, where the
// charts are read as 1.5 tan 35° + 0.7 tan 20° = 1.30.
test "the textbook's wedge has the textbook's safety factor" {
  balance = solved(joint(40.0, 165.0, 35.0), joint(70.0, 285.0, 20.0), face: 200.0)
  expect balance.sliding == :on_both
  expect balance.safety_factor().is_near(1.30, 0.05)
}

// This wedge of 72 m3 weighs 1800 kN. Its line plunges at 45°, and each side is 18√3 m2.
test "a symmetric wedge has the forces that are found by hand, dry, wet and lifted" {
  dip = 2.0.sqrt().atan().to_degrees()
  dry = solved(joint(dip, 135.0), joint(dip, 225.0))
  expect is_close(dry.driving, 1800.0 / 2.0.sqrt())
  expect is_close(dry.first.normal, 450.0 * 3.0.sqrt())
  expect is_close(dry.safety_factor(), 0.5.sqrt())

  wet = solved(joint(dip, 135.0, water: 10.0), joint(dip, 225.0, water: 10.0))
  expect is_close(wet.second.normal, 270.0 * 3.0.sqrt())
  expect is_close(wet.safety_factor(), 0.6 * 0.5.sqrt())

  lifted = solved(joint(dip, 135.0, water: 26.0), joint(dip, 225.0, water: 26.0))
  expect lifted.sliding == :lifted and lifted.safety_factor() == 0.0
}

// The floor dips toward 185°, between the face's 180° and the line's 192°, which is Hocking's test.
test "a wedge that leaves one joint gets nothing from that joint's friction" {
  (floor, wall) = (joint(40.0, 185.0), joint(70.0, 120.0, friction: each(0.0, 30.0, 89.0)))
  expect solved(floor, wall).sliding == :on_first
  expect solved(wall, floor).sliding == :on_second
  expect is_close(solved(floor, wall).safety_factor(), tan(30.0) / tan(40.0))
  expect is_close(solved(wall, floor).safety_factor(), tan(30.0) / tan(40.0))
}

test "a wedge that only brushes a vertical joint slides on one plane, and meets an exact target" {
  bearing = F64(each(20..=340))
  balance = solved(
    joint(35.0, bearing, friction: 35.0),
    joint(90.0, (bearing + 90.0).floor_mod(360.0)),
    face: bearing + 15.0,
  )
  expect balance.sliding == :on_first
  expect balance.meets(1.0) and not balance.meets(1.0001)
}

// These are the laws of contact, and only one answer obeys them all. What's left of the load after
// the joints push back moves the block into neither joint, and away from none that's pushing.
fn expect_laws_of_contact(block: Block, load: Vector) {
  balance = block.solve(load)
  noise = 1e-7 * load.length()
  left = load
    + block.first.inward.scale(balance.first.normal)
    + block.second.inward.scale(balance.second.normal)
  expect left.length().is_near(balance.driving, noise)
  contacts = [(block.first, balance.first), (block.second, balance.second)]
  for (support, reaction) in contacts[..if block.is_slab { 1 } else { 2 }] {
    expect left.dot(support.inward) >= -noise
    if reaction.normal > 0.0 { expect left.dot(support.inward) <= noise }
    expect reaction.friction == reaction.normal * support.grip
  }
}

test "the forces balance, and no joint pulls or is run into" (seed: u32) {
  for block in random_blocks(seed) {
    expect_laws_of_contact(block, block.load())
    balance = block.solve(block.load())
    expect balance.safety_factor().is_finite()

    // Weight and water push a slab neither way along the face.
    if block.is_slab {
      expect block.load().dot(block.second.inward).abs() <= 1e-7 * block.load().length()
    }
  }
}

// Bolts can pull a block uphill or sideways, which its weight and water never do.
test "the forces balance whichever way a block is pulled" (seed: u32) {
  for block in random_blocks(seed) {
    for dip in 0..=180 by 30 {
      for bearing in 0..360 by 45 {
        pull = compass.normal(F64(dip), F64(bearing)).scale(2.0 * block.weight)
        expect_laws_of_contact(block, block.load() + pull)
      }
    }
  }
}
