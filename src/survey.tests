import ./samples { is_close, random_site }

fn expect_same(a: Class, b: Class) {
  match (a, b) {
    (:free(one), :free(other)) => {
      expect is_close(one.balance.safety_factor(), other.balance.safety_factor())
      expect is_close(one.shape.volume, other.shape.volume)
    }
    else => expect a == b
  }
}

test "six joint sets make fifteen pairs" (seed: u32) {
  quarry = random_site(seed, 6)
  expect pairs(quarry, quarry.benches[0]).size == 15
}

test "the order of the joint sets doesn't matter" (seed: u32) {
  quarry = random_site(seed, 6)
  (joints, face) = (quarry.joint_sets, quarry.benches[0])
  for pair in pairs(quarry, face) {
    expect_same(pair.class, classify(joints[pair.second], joints[pair.first], quarry, face))
  }
}

test "turning the whole quarry changes nothing" (seed: u32, degrees: u8) {
  quarry = random_site(seed, 6)
  var turned = copy quarry
  for edit joint in turned.joint_sets {
    joint.dip_direction = (joint.dip_direction + F64(degrees)).floor_mod(360.0)
  }

  edit face = turned.benches[0]
  face.dip_direction = (face.dip_direction + F64(degrees)).floor_mod(360.0)

  after = pairs(turned, turned.benches[0])
  for at, pair in pairs(quarry, quarry.benches[0]) { expect_same(pair.class, after[at].class) }
}

test "an open-ended pair is always analysed as a slab" (seed: u32) {
  quarry = random_site(seed, 6)
  face = Bench { ..quarry.benches[0], dip_direction: quarry.joint_sets[0].dip_direction }
  found = slabs(quarry, face)
  for pair in pairs(quarry, face) {
    if pair.class is :no_wedge(:open_ended) {
      expect found.any(each => each.joint == pair.first or each.joint == pair.second)
    }
  }
}

// The "short solution" in Hoek and Bray's Rock Slope Engineering, with the book's letters and no
// cohesion. It builds no solid, and shares no code with the program.
fn short_solution(one: JointSet, two: JointSet, face: Bench, rock_weight: F64) -> F64 {
  (dip1, dip2, slope) = (one.dip.to_radians(), two.dip.to_radians(), face.slope.to_radians())
  turn1 = (one.dip_direction - two.dip_direction).to_radians()
  turn4 = (face.dip_direction - two.dip_direction).to_radians()
  (ax, ay, az) = (dip1.sin() * turn1.sin(), dip1.sin() * turn1.cos(), dip1.cos())
  (fx, fy, fz) = (slope.sin() * turn4.sin(), slope.sin() * turn4.cos(), slope.cos())
  (b_y, bz) = (dip2.sin(), dip2.cos())
  (u1, u2) = (one.water_pressure_kpa, two.water_pressure_kpa)
  (tan1, tan2) = (one.friction_angle.to_radians().tan(), two.friction_angle.to_radians().tan())

  gz = fx * ay - fy * ax
  q = b_y * (fz * ax - fx * az) + bz * gz
  r = ay * b_y + az * bz
  k = 1.0 - r * r
  l = rock_weight * face.height_m * q / (3.0 * gz)
  p = -b_y * fx / gz

  n1 = (l / k * (az - r * bz) - p * u1) * p.sign()
  n2 = l / k * (bz - r * az) - u2
  m1 = (l * az - r * u2 - p * u1) * p.sign()
  m2 = l * bz - r * p * u1 - u2
  if n1 > 0.0 and n2 > 0.0 {
    (n1 * tan1 + n2 * tan2) * k.sqrt() / (l * ax * b_y).abs()
  } else if n2 <= 0.0 and m1 > 0.0 {
    m1 * tan1 / (l * l * (1.0 - az * az) + k * u2 * u2 + 2.0 * (r * az - bz) * l * u2).sqrt()
  } else if n1 <= 0.0 and m2 > 0.0 {
    m2 * tan2 / (l * l * b_y * b_y + k * p * p * u1 * u1 + 2.0 * (r * bz - az) * p * l * u1).sqrt()
  } else {
    0.0
  }
}

test "every safety factor is the textbook's, wet or dry" (seed: u32) {
  quarry = random_site(seed, 8)
  (joints, face) = (quarry.joint_sets, quarry.benches[0])
  for pair in pairs(quarry, face) {
    :free(free) = pair.class else continue
    expected = short_solution(joints[pair.first], joints[pair.second], face, 25.0)
    expect is_close(free.balance.safety_factor(), expected)
  }
}
