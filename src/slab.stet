// A joint that dips straight out of a face frees a slab, with no second joint to close it off. That
// isn't a wedge, but a face that avoids every wedge this way would be no safer for it.
import vectors { vec3 }
import ./balance { Block, Support }
import ./compass
import ./site { Bench, JointSet }
import ./wedge { Side }

// The textbook's limit, in degrees, on how far a joint can turn from the face and still slide
// alone.
const max_turn = 20.0

// Rounding would swamp the weight or the drive of a slab whose angles are finer than this.
const least_angle = 1e-6

// The joint is flatter than the face, and dips within 20° of its direction. The numbers are written
// out so that a change to the code's limits can't change this too.
pub spec fn frees_slab(joint: JointSet, bench: Bench) -> Bool {
  1e-6 < joint.dip < bench.slope - 1e-6
    and compass.turn(bench.dip_direction, joint.dip_direction).abs() <= 20.0 + 1e-6
}

// Returns one metre of the slab, as if the face ran exactly along the joint.
pub fn block(joint: JointSet, bench: Bench, rock_weight: F64) -> Block? {
  claim (result is not none) == frees_slab(joint, bench)
  claim if result is some(slab) {
    slab.is_slab and identical(slab.first.grip, joint.friction_angle.to_radians().tan())
  }

  // Its bolts are drilled from the real face.
  claim if result is some(slab) {
    identical(slab.face, compass.normal(bench.slope, bench.dip_direction))
  }

  turn = compass.turn(bench.dip_direction, joint.dip_direction).abs()
  if turn > max_turn + least_angle { return none }
  if not (least_angle < joint.dip < bench.slope - least_angle) { return none }

  (dip, height) = (joint.dip.to_radians(), bench.height_m)
  depth = wedge.depth_of_floor(joint, bench)
  floor = Side { inward: compass.normal(joint.dip, joint.dip_direction), area: height / dip.sin() }
  ahead = compass.normal(90.0, joint.dip_direction)
  Block {
    first: Support.new(floor, joint),
    // A smooth, dry cut across the face stands in for the second joint, and carries no force.
    second: Support { inward: vec3(ahead.y, -ahead.x, 0.0), grip: 0.0, water_force: 0.0 },
    is_slab: true,
    downhill: vec3(ahead.x * dip.cos(), ahead.y * dip.cos(), -dip.sin()),
    face: compass.normal(bench.slope, bench.dip_direction),
    weight: rock_weight * height * depth / 2.0,
  }
}
