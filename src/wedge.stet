// Builds the largest wedge that two joints can cut from a bench. It's a tetrahedron between the
// joints, the face and the bench's top, and its lowest corner is at the toe, which is the origin.
import ./compass { Vector }
import ./site { Bench, JointSet, Separation }

// Directions within 0.01° count as the same. No compass reads so finely, and it keeps rounding from
// deciding whether a wedge exists. The hair more does that for a pair that's exactly at the limit.
const resolution = 0.01 + 1e-9

// Where a block touches a joint. `inward` is the unit normal that points into the block.
pub data Side { inward: Vector, area: F64 }

// An open-ended wedge has no width, and its volume and areas are for one metre of the face.
pub data Wedge {
  first: Side,
  second: Side,
  downhill: Vector,  // the unit vector along the line where the joints meet
  face: Vector,      // the face's outward unit normal
  volume: F64,
  width: F64?,  // along the crest
  depth: F64,   // behind the crest
}

// Returns the joint that runs along the face if the wedge is open-ended. Its other has no area.
pub fn Wedge.floor(self) -> Side? {
  if @width is not none { return none }
  if @first.area > 0.0 { @first } else { @second }
}

pub type NoWedge =
  | nearly_parallel
  | level_line  // The joints meet in a level line, which never reaches the top.
  | locked_in   // Their line doesn't run down and out of the face.
  | open_ended  // One joint runs along the face, and the block is no weaker than its slab.

pub type Shape = freed(Wedge) | no_wedge(NoWedge)

// Rounding mustn't dismiss a pair that's exactly at the limit.
pub fn are_nearly_parallel(first: JointSet, second: JointSet, parallel_below: Separation) -> Bool {
  compass.angle_between_planes(normal_of(first), normal_of(second)) < parallel_below - 1e-9
}

fn normal_of(joint: JointSet) -> Vector { compass.normal(joint.dip, joint.dip_direction) }

// Returns the unit vector down the line where the joints meet. They mustn't be parallel.
pub fn meeting_line(first: JointSet, second: JointSet) -> Vector {
  meeting = normal_of(first).cross(normal_of(second))
  meeting.scale(-F64.copysign(1.0, meeting.z) / meeting.length())
}

pub fn build(first: JointSet, second: JointSet, bench: Bench, parallel_below: Separation) -> Shape {
  claim (result is :no_wedge(:nearly_parallel))
    == are_nearly_parallel(first, second, parallel_below)
  claim if result is :freed(wedge) {
    identical(wedge.face, compass.normal(bench.slope, bench.dip_direction))
  }

  if are_nearly_parallel(first, second, parallel_below) { return :no_wedge(:nearly_parallel) }

  downhill = meeting_line(first, second)
  face = compass.normal(bench.slope, bench.dip_direction)
  least_sine = resolution.to_radians().sin()
  if -downhill.z < least_sine { return :no_wedge(:level_line) }
  if downhill.dot(face) < least_sine { return :no_wedge(:locked_in) }
  if runs_along(first, bench) or runs_along(second, bench) {
    return open_ended(first, second, bench, downhill).map(wedge => Shape.freed(wedge))
      else :no_wedge(:open_ended)
  }

  back = at_height(downhill, bench.height_m)
  first_end = at_height(normal_of(first).cross(face), bench.height_m)
  second_end = at_height(normal_of(second).cross(face), bench.height_m)
  width = (first_end - second_end).length()
  depth = -back.dot(face) / bench.slope.to_radians().sin()
  :freed(Wedge {
    first: side(first, back, first_end, opposite: second_end),
    second: side(second, back, second_end, opposite: first_end),
    downhill,
    face,
    volume: width * depth * bench.height_m / 6.0,
    width,
    depth,
  })
}

// A joint that runs along the face is the floor of a block with no far end. If the block slides
// against the other joint, and that's smoother than the floor, it can be weaker than the floor's
// slab. Otherwise this returns none.
fn open_ended(first: JointSet, second: JointSet, bench: Bench, downhill: Vector) -> Wedge? {
  is_first_floor = runs_along(first, bench)
  (floor, end) = if is_first_floor { (first, second) } else { (second, first) }
  if runs_along(end, bench) or end.friction_angle >= floor.friction_angle { return none }

  // A joint that's in line with the floor's dip is only brushed, whichever way rounding leans.
  lean = normal_of(end).dot(compass.normal(90.0 + floor.dip, floor.dip_direction))
  if lean.abs() < 1e-9 { return none }

  floor_side = Side {
    inward: normal_of(floor),
    area: bench.height_m / floor.dip.to_radians().sin(),
  }

  end_side = Side { inward: normal_of(end).scale(-F64.copysign(1.0, lean)), area: 0.0 }
  depth = depth_of_floor(floor, bench)
  Wedge {
    first: if is_first_floor { floor_side } else { end_side },
    second: if is_first_floor { end_side } else { floor_side },
    downhill,
    face: compass.normal(bench.slope, bench.dip_direction),
    volume: depth * bench.height_m / 2.0,
    width: none,
    depth,
  }
}

// Returns how far behind the crest a joint that runs along the face reaches the top.
pub fn depth_of_floor(joint: JointSet, bench: Bench) -> F64 {
  (dip, slope) = (joint.dip.to_radians(), bench.slope.to_radians())
  bench.height_m * (slope - dip).sin() / (dip.sin() * slope.sin())
}

pub fn runs_along(joint: JointSet, bench: Bench) -> Bool {
  compass.turn(bench.dip_direction, joint.dip_direction).abs() < resolution
}

// Returns the point where a line through the toe reaches that height.
fn at_height(direction: Vector, height: F64) -> Vector { direction.scale(height / direction.z) }

// A joint may overhang the wedge, so the corner that's opposite says which way is inward.
fn side(joint: JointSet, back: Vector, end: Vector, opposite: Vector) -> Side {
  normal = normal_of(joint)
  Side {
    inward: if normal.dot(opposite) > 0.0 { normal } else { normal.scale(-1.0) },
    area: back.cross(end).length() / 2.0,
  }
}
