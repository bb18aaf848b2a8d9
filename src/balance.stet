// Solves the forces on a rigid block that rests on two joints, which can push it but can't pull it.
import vectors { vec3 }
import ./compass { Vector }
import ./site { JointSet, Target }
import ./wedge { Side, Wedge }

// `grip` is the tangent of the joint's friction angle.
pub data Support { inward: Vector, grip: F64, water_force: F64 }

pub data Block {
  first: Support,
  second: Support,
  // A slab has one joint, so `second` only stands in for another, and never presses.
  is_slab: Bool,
  downhill: Vector,
  face: Vector,
  weight: F64,
}

pub type Sliding = on_both | on_first | on_second | lifted

// How hard a joint presses on the block, and the most friction that it can give.
pub data Reaction { normal: F64, friction: F64 }

// `driving` is the part of the load that only friction can resist.
pub data Balance { sliding: Sliding, first: Reaction, second: Reaction, driving: F64 }

// A force under this fraction of the load is only rounding.
const force_noise_fraction = 1e-9

// Rounding can leave a safety factor this far under its exact value.
const safety_factor_allowance = 1e-9

const no_contact = Reaction { normal: 0.0, friction: 0.0 }

pub fn Block.of_wedge(shape: Wedge, first: JointSet, second: JointSet, rock_weight: F64) -> Block {
  claim result.first.is_made_of(shape.first, first)
  claim result.second.is_made_of(shape.second, second)
  claim identical(result.weight, shape.volume * rock_weight) and not result.is_slab
  claim identical(result.downhill, shape.downhill) and identical(result.face, shape.face)

  Block {
    first: Support.new(shape.first, first),
    second: Support.new(shape.second, second),
    is_slab: false,
    downhill: shape.downhill,
    face: shape.face,
    weight: shape.volume * rock_weight,
  }
}

pub fn Support.new(side: Side, joint: JointSet) -> Support {
  Support {
    inward: side.inward,
    grip: joint.friction_angle.to_radians().tan(),
    water_force: joint.water_pressure_kpa * side.area,
  }
}

// The support has that joint set's own friction angle, and its water over that side.
pub spec fn Support.is_made_of(self, side: Side, joint: JointSet) -> Bool {
  identical(@inward, side.inward)
    and identical(@grip, joint.friction_angle.to_radians().tan())
    and identical(@water_force, joint.water_pressure_kpa * side.area)
}

pub fn Block.with_water_scaled(self, factor: F64) -> Block {
  claim identical(result.first.water_force, @first.water_force * factor)
  claim identical(result.second.water_force, @second.water_force * factor)

  // Nothing else changes.
  claim identical(self, Block {
    ..result,
    first: Support { ..result.first, water_force: @first.water_force },
    second: Support { ..result.second, water_force: @second.water_force },
  })

  Block {
    ..self,
    first: Support { ..@first, water_force: @first.water_force * factor },
    second: Support { ..@second, water_force: @second.water_force * factor },
  }
}

pub fn Block.is_dry(self) -> Bool { @first.water_force == 0.0 and @second.water_force == 0.0 }

pub fn Block.water_push(self) -> Vector {
  @first.inward.scale(@first.water_force) + @second.inward.scale(@second.water_force)
}

// Returns the sum of the block's weight and the water's push.
pub fn Block.load(self) -> Vector {
  vec3(0.0, 0.0, -@weight)
    + @first.inward.scale(@first.water_force)
    + @second.inward.scale(@second.water_force)
}

pub fn Block.solve(self, load: Vector) -> Balance {
  // No joint pulls, and only one that presses on the block has any friction.
  claim result.first.normal > 0.0 or result.first == no_contact
  claim result.second.normal > 0.0 or result.second == no_contact

  // A joint's friction is its own normal force times its own grip.
  claim if result.first.normal > 0.0 {
    identical(result.first.friction, result.first.normal * @first.grip)
  }

  claim if result.second.normal > 0.0 {
    identical(result.second.friction, result.second.normal * @second.grip)
  }

  // A block that no joint presses on never passes.
  claim if result.sliding is :lifted {
    every target: Target { not result.meets(target) }
  }

  // The block is said to slide on just the joints that press on it.
  claim (result.first.normal > 0.0) == (result.sliding is :on_both | :on_first)
  claim (result.second.normal > 0.0) == (result.sliding is :on_both | :on_second)

  // Nothing but its own joint holds a slab, whichever way it's pulled.
  claim if @is_slab { result.second == no_contact }

  // What each joint would carry if the other weren't there, and if both kept hold of the block.
  first_alone = -load.dot(@first.inward)
  second_alone = -load.dot(@second.inward)
  cosine = @first.inward.dot(@second.inward)
  first_with_both = (first_alone - cosine * second_alone) / (1.0 - cosine * cosine)
  second_with_both = (second_alone - cosine * first_alone) / (1.0 - cosine * cosine)

  noise = force_noise_fraction * load.length()
  keeps_first = presses(first_with_both, noise)
  keeps_second = not @is_slab and presses(second_with_both, noise)
  if keeps_first and keeps_second {
    Balance {
      sliding: :on_both,
      first: @first.pressing(first_with_both),
      second: @second.pressing(second_with_both),
      driving: load.dot(@downhill).abs(),
    }
  } else if presses(first_alone, noise) and not keeps_second {
    Balance {
      sliding: :on_first,
      first: @first.pressing(first_alone),
      second: no_contact,
      driving: @first.shear(load).length(),
    }
  } else if not @is_slab and presses(second_alone, noise) and not keeps_first {
    Balance {
      sliding: :on_second,
      first: no_contact,
      second: @second.pressing(second_alone),
      driving: @second.shear(load).length(),
    }
  } else {
    Balance { sliding: :lifted, first: no_contact, second: no_contact, driving: load.length() }
  }
}

// Returns each multiple of `change` that, added to the load, could make a joint take hold or let
// go. Between two of those the block slides one way, and is weakest at one end. Some may be
// infinite or NaN, if the change makes no difference to a joint.
pub fn Block.turning_points(self, load: Vector, change: Vector) -> [F64; 4] {
  (first, second) = (load.dot(@first.inward), load.dot(@second.inward))
  (first_rate, second_rate) = (change.dot(@first.inward), change.dot(@second.inward))
  cosine = @first.inward.dot(@second.inward)
  [
    -first / first_rate,
    -second / second_rate,
    (cosine * second - first) / (first_rate - cosine * second_rate),
    (cosine * first - second) / (second_rate - cosine * first_rate),
  ]
}

// Returns the turning points of a bolted block, as shares of its water.
pub fn Block.turning_shares(self, pull: Vector) -> [F64; 4] {
  @turning_points(pull - vec3(0.0, 0.0, @weight), @water_push())
}

// A force that should be exactly 0 comes out a hair to either side, depending on the bearing.
fn presses(normal: F64, noise: F64) -> Bool { normal > 0.0 and normal > noise }

fn Support.pressing(self, normal: F64) -> Reaction { Reaction { normal, friction: normal * @grip } }

// Returns the part of the load that lies in the joint's plane.
pub fn Support.shear(self, load: Vector) -> Vector { load - @inward.scale(load.dot(@inward)) }

pub fn Balance.resisting(self) -> F64 { @first.friction + @second.friction }

// Without bolts this is finite, since some of a block's weight always drives it downhill.
pub fn Balance.safety_factor(self) -> F64 {
  // Only the two joints' friction counts.
  claim identical(result, (@first.friction + @second.friction) / @driving)

  @resisting() / @driving
}

// Rounding mustn't fail a block that's exactly at the target.
pub fn Balance.meets(self, target: F64) -> Bool {
  claim if @safety_factor() >= target { result }
  claim if result and 1.0 <= target <= 10.0 { @safety_factor() >= target - 1e-8 }

  @safety_factor() >= target - safety_factor_allowance
}

// Rounds down to hundredths, so that a block that's just under its target never seems to meet it.
pub fn Balance.rounded_safety_factor(self) -> F64 {
  claim if 0.0 <= @safety_factor() <= 1000.0 {
    @safety_factor() - 0.01 <= result <= @safety_factor() + 1e-8
  }

  ((@safety_factor() + safety_factor_allowance) * 100.0).floor() / 100.0
}
