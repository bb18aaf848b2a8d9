import ./balance { Sliding }
import ./bolts
import ./samples { is_close, random_site, round_site, turned }

fn expect_same(a: Class, b: Class) {
  match (a, b) {
    (:free(one_shape, one), :free(other_shape, other)) => {
      expect is_close(one.weakest.balance.safety_factor(), other.weakest.balance.safety_factor())
      expect is_close(one_shape.volume, other_shape.volume)
    }
    else => expect a == b
  }
}

test "six joint sets make fifteen pairs" (seed: u32) {
  quarry = random_site(seed, 6)
  expect pairs(quarry, quarry.benches[0]).size == 15
}

test "the order of the joint sets doesn't matter" (seed: u32) {
  quarry = random_site(seed, 6)
  (joints, face) = (quarry.joint_sets, quarry.benches[0])
  for pair in pairs(quarry, face) {
    expect_same(pair.class, classify(joints[pair.second], joints[pair.first], quarry, face))
  }
}

fn expect_same_when_turned(quarry: Site, degrees: F64) {
  other = turned(quarry, degrees)
  after = pairs(other, other.benches[0])
  for at, pair in pairs(quarry, quarry.benches[0]) {
    expect_same(pair.class, after[at].class)
    if (pair.class, after[at].class) is (:free(_, one), :free(_, two)) {
      expect one.weakest.balance.sliding == two.weakest.balance.sliding
        and is_close(one.weakest.share, two.weakest.share)
    }
  }

  expect slabs(quarry, quarry.benches[0])
      .map(each => (each.joint, each.free.weakest.balance.sliding))
    == slabs(other, other.benches[0]).map(each => (each.joint, each.free.weakest.balance.sliding))
}

test "turning the whole quarry changes nothing" (seed: u32, tenths: u16) {
  expect_same_when_turned(random_site(seed, 6), F64(tenths) / 10.0)
  expect_same_when_turned(round_site(seed), F64(tenths) / 10.0)
}

test "an open-ended pair is always analysed as a slab" (seed: u32) {
  quarry = random_site(seed, 6)
  face = Bench { ..quarry.benches[0], dip_direction: quarry.joint_sets[0].dip_direction }
  found = slabs(quarry, face)
  for pair in pairs(quarry, face) {
    if pair.class is :no_wedge(:open_ended) {
      expect found.any(each => each.joint == pair.first or each.joint == pair.second)
    }
  }
}

// Returns a dry site whose face runs exactly along its first joint.
fn dry_site_along_a_joint(seed: u32) -> Site {
  var quarry = random_site(seed, 12)
  for edit set in quarry.joint_sets { set.water_pressure_kpa = 0.0 }
  quarry.benches[0].dip_direction = quarry.joint_sets[0].dip_direction
  quarry
}

// Returns the wedges that the first joint and another cut once the face is a hair to either side.
fn wedges_beside(quarry: Site, other: Int) -> List<FreeBlock> {
  (joints, face) = (quarry.joint_sets, quarry.benches[0])
  [-0.02, 0.02].filter_map(turn => {
    beside = Bench { ..face, dip_direction: (face.dip_direction + turn).floor_mod(360.0) }
    if classify(joints[0], joints[other], quarry, beside) is :free(_, free) { free } else { none }
  })
}

// A dry wedge's safety factor doesn't depend on its size, so it's the same when it has no far end.
test "a face along a joint reports something as weak as each wedge that's a hair away" (seed: u32) {
  quarry = dry_site_along_a_joint(seed)
  found = slabs(quarry, quarry.benches[0])
  for pair in pairs(quarry, quarry.benches[0]).filter(each => each.first == 0) {
    var reported = found
      .filter(each => each.joint == 0 or each.joint == pair.second)
      .map(each => each.free.weakest.balance.safety_factor())
    match pair.class {
      :free(_, free) => reported.push(free.weakest.balance.safety_factor())
      :no_wedge(:open_ended) => {}
      :no_wedge(_) => continue
    }

    for beside in wedges_beside(quarry, pair.second) {
      expect reported.any(
        safety => safety <= beside.weakest.balance.safety_factor() * (1.0 + 1e-6) + 1e-9
      )
    }
  }
}

test "a pair that's left to its slab is held by that slab's bolts, tonne for tonne" {
  set_time_limit(120s)
  for seed in 0..3_000 {
    quarry = dry_site_along_a_joint(u32(seed))
    own = slabs(quarry, quarry.benches[0]).first_where(each => each.joint == 0) else continue
    bolting = bolts.design(own.free, 1.5, 100) else continue
    for pair in pairs(quarry, quarry.benches[0]).filter(each => each.first == 0) {
      if pair.class is not :no_wedge(:open_ended) { continue }
      for beside in wedges_beside(quarry, pair.second) {
        block = beside.block
        pull = bolting.aim.direction.scale(bolting.force * block.weight / own.free.block.weight)
        expect block.solve(block.load() + pull).safety_factor() >= 1.5 - 1e-6
      }
    }
  }
}

// The tests below compare cosines, and so share no code with the program's angles. This allows for
// rounding at a limit.
const hair = 1e-12

fn cos(degrees: F64) -> F64 { degrees.to_radians().cos() }

test "a face's slabs are the flatter joints that dip within 20° of it" (seed: u32) {
  for quarry in [random_site(seed, 20), round_site(seed)] {
    face = quarry.benches[0]
    var expected = List<Int>()
    for at, set in quarry.joint_sets {
      is_in_line = cos(set.dip_direction - face.dip_direction) >= cos(20.0) - hair
      if is_in_line and 0.0 < set.dip < face.slope { expected.push(at) }
    }

    expect slabs(quarry, face).map(each => each.joint) == expected
  }
}

test "a pair is nearly parallel just when the spherical law of cosines says so" (seed: u32) {
  quarry = Site { ..random_site(seed, 12), parallel_below: each(1.0, 5.0, 15.0, 30.0) }
  for pair in pairs(quarry, quarry.benches[0]) {
    (a, b) = (quarry.joint_sets[pair.first], quarry.joint_sets[pair.second])
    cosine = cos(a.dip) * cos(b.dip)
      + cos(90.0 - a.dip) * cos(90.0 - b.dip) * cos(a.dip_direction - b.dip_direction)
    expect (pair.class is :no_wedge(:nearly_parallel))
      == (cosine.abs() > cos(quarry.parallel_below) + hair)
  }
}

// The formulas below find the pressure on a joint, and one under this many kPa is really 0.
const touch = 1e-9

// The "short solution" in Hoek and Bray's Rock Slope Engineering, with the book's letters and no
// cohesion. It builds no solid, and shares no code with the program.
fn short_solution(one: JointSet, two: JointSet, face: Bench, rock_weight: F64) -> (Sliding, F64) {
  (dip1, dip2, slope) = (one.dip.to_radians(), two.dip.to_radians(), face.slope.to_radians())
  turn1 = (one.dip_direction - two.dip_direction).to_radians()
  turn4 = (face.dip_direction - two.dip_direction).to_radians()
  (ax, ay, az) = (dip1.sin() * turn1.sin(), dip1.sin() * turn1.cos(), dip1.cos())
  (fx, fy, fz) = (slope.sin() * turn4.sin(), slope.sin() * turn4.cos(), slope.cos())
  (b_y, bz) = (dip2.sin(), dip2.cos())
  (u1, u2) = (one.water_pressure_kpa, two.water_pressure_kpa)
  (tan1, tan2) = (one.friction_angle.to_radians().tan(), two.friction_angle.to_radians().tan())

  gz = fx * ay - fy * ax
  q = b_y * (fz * ax - fx * az) + bz * gz
  r = ay * b_y + az * bz
  k = 1.0 - r * r
  l = rock_weight * face.height_m * q / (3.0 * gz)
  p = -b_y * fx / gz

  n1 = (l / k * (az - r * bz) - p * u1) * p.sign()
  n2 = l / k * (bz - r * az) - u2
  m1 = (l * az - r * u2 - p * u1) * p.sign()
  m2 = l * bz - r * p * u1 - u2
  if n1 > touch and n2 > touch {
    (:on_both, (n1 * tan1 + n2 * tan2) * k.sqrt() / (l * ax * b_y).abs())
  } else if n2 <= touch and m1 > touch {
    shear = l * l * (1.0 - az * az) + k * u2 * u2 + 2.0 * (r * az - bz) * l * u2
    (:on_first, m1 * tan1 / shear.sqrt())
  } else if n1 <= touch and m2 > touch {
    shear = l * l * b_y * b_y + k * p * p * u1 * u1 + 2.0 * (r * bz - az) * p * l * u1
    (:on_second, m2 * tan2 / shear.sqrt())
  } else {
    (:lifted, 0.0)
  }
}

fn drained_to(share: F64, set: JointSet) -> JointSet {
  JointSet { ..set, water_pressure_kpa: share * set.water_pressure_kpa }
}

test "every wedge has the textbook's safety factor and way of sliding, wet or dry" (seed: u32) {
  for quarry in [random_site(seed, 8), round_site(seed)] {
    (joints, face) = (quarry.joint_sets, quarry.benches[0])
    for pair in pairs(quarry, face) {
      :free(shape, free) = pair.class else continue
      if shape.width is none { continue }  // The book's wedge has to close.
      (sliding, safety) = short_solution(joints[pair.first], joints[pair.second], face, 25.0)
      wet = free.block.solve(free.block.load())
      expect wet.sliding == sliding
      expect is_close(wet.safety_factor(), safety)

      // The book agrees at the wedge's weakest share too.
      (one, two) = (
        drained_to(free.weakest.share, joints[pair.first]),
        drained_to(free.weakest.share, joints[pair.second]),
      )
      expect is_close(free.weakest.balance.safety_factor(), short_solution(one, two, face, 25.0).1)
    }
  }
}

test "a slab slides just when its weight presses harder than its water" (seed: u32) {
  for quarry in [random_site(seed, 8), round_site(seed)] {
    face = quarry.benches[0]
    for found in slabs(quarry, face) {
      set = quarry.joint_sets[found.joint]
      (dip, slope) = (set.dip.to_radians(), face.slope.to_radians())
      rock = 25.0 * face.height_m / 2.0 * (1.0 / dip.tan() - 1.0 / slope.tan()) * dip.sin()
      presses = rock * dip.cos() - set.water_pressure_kpa > touch
      expect found.free.weakest.balance.sliding == if presses { Sliding.on_first } else { :lifted }
    }
  }
}

// The smooth joint passes through the floor's own line of dip, so rounding picks the side it leans.
test "a smooth joint that a slab only brushes makes no wedge, whichever way the quarry is turned" {
  slanted = samples.joint(2.0.sqrt().atan().to_degrees(), 225.0, friction: 10.0)
  floor = samples.joint(45.0, 180.0, water: each(0.0, 200.0))
  quarry = turned(
    samples.quarry_of([floor, slanted], samples.bench(80.0, 180.0), rock: 25.0, bolts: 100),
    F64(each(0..360)),
  )
  expect pairs(quarry, quarry.benches[0])[0].class is :no_wedge(:open_ended)
}
