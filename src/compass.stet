// Converts between a geologist's angles and vectors whose x is east, y is north and z is up.
import vectors { Vec3, vec3 }

pub type Vector = Vec3<F64>

// A line's compass bearing, and its angle below the horizontal, which is negative if it rises.
pub data Line { trend: F64, plunge: F64 }

// A line in whole degrees, as a geologist writes it and a driller sets it out.
pub data WholeLine { trend: Int, plunge: Int }

// Returns the plane's upward unit normal, which leans toward its dip direction.
pub fn normal(dip: F64, dip_direction: F64) -> Vector {
  tilt = dip.to_radians()
  bearing = dip_direction.to_radians()
  vec3(tilt.sin() * bearing.sin(), tilt.sin() * bearing.cos(), tilt.cos())
}

pub fn line(direction: Vector) -> Line {
  Line {
    trend: direction.x.atan2(direction.y).to_degrees().floor_mod(360.0),
    plunge: (-direction.z).atan2(direction.x.hypot(direction.y)).to_degrees(),
  }
}

pub fn whole_line(direction: Vector) -> WholeLine {
  claim result.plunge == line(direction).plunge.round().to_int()
  claim result.trend == whole_bearing(line(direction).trend)

  exact = line(direction)
  plunge = exact.plunge.round().to_int() else panic("a plunge is finite")
  WholeLine { trend: whole_bearing(exact.trend), plunge }
}

// Returns 0 to 359 degrees.
pub fn whole_bearing(bearing: F64) -> Int {
  claim if 0.0 <= bearing < 359.5 { F64(result) == bearing.round() }
  claim if 359.5 <= bearing <= 360.0 { result == 0 }

  degrees = bearing.round().to_int() else panic("a bearing is finite")
  degrees % 360
}

// Returns the unit vector along the line.
pub fn WholeLine.direction(self) -> Vector { unit_vector(Angle(@trend), Angle(@plunge)) }

fn unit_vector(trend: Angle, plunge: Angle) -> Vector {
  vec3(plunge.cosine * trend.sine, plunge.cosine * trend.cosine, -plunge.sine)
}

// Whole degrees, whose sine and cosine are worked out once for all the lines that use them.
pub type Angle { degrees: Int, sine: F64, cosine: F64 }
  claim identical(@sine, F64(@degrees).to_radians().sin())
  claim identical(@cosine, F64(@degrees).to_radians().cos())

pub fn Angle.new(degrees: Int) -> Angle {
  radians = F64(degrees).to_radians()
  Angle { degrees, sine: radians.sin(), cosine: radians.cos() }
}

// A whole line, and the unit vector along it.
pub type Aim { pub readonly line: WholeLine, pub readonly direction: Vector }
  claim identical(@direction, @line.direction())

pub fn Aim.new(trend: Angle, plunge: Angle) -> Aim {
  Aim {
    line: WholeLine { trend: trend.degrees, plunge: plunge.degrees },
    direction: unit_vector(trend, plunge),
  }
}

// Returns 0 to 90 degrees. Steep planes are close even if they dip in opposite directions.
pub fn angle_between_planes(first: Vector, second: Vector) -> F64 {
  first.cross(second).length().atan2(first.dot(second).abs()).to_degrees()
}

// Returns the shorter turn from one bearing to another, which is positive if it's clockwise.
pub fn turn(from: F64, to: F64) -> F64 {
  claim if 0.0 <= from <= 360.0 and 0.0 <= to <= 360.0 { -180.0 <= result <= 180.0 }

  // The prover can't follow the rounding in `floor_mod`.
  tested claim if 0.0 <= from <= 360.0 and 0.0 <= to <= 360.0 {
    (from + result - to).abs() <= 1e-9 or ((from + result - to).abs() - 360.0).abs() <= 1e-9
  }

  180.0 - (from - to + 180.0).floor_mod(360.0)
}

expect normal(90.0, 90.0).x == 1.0 and normal(0.0, 90.0).z == 1.0
expect line(vec3(-1.0, 0.0, -1.0)) == Line { trend: 270.0, plunge: 45.0 }
expect whole_line(normal(77.4, 359.6)) == WholeLine { trend: 0, plunge: -13 }
expect WholeLine { trend: 270, plunge: 30 }.direction().z.is_near(-0.5, 1e-9)
expect WholeLine { trend: 270, plunge: 60 }.direction().x.is_near(-0.5, 1e-9)
expect angle_between_planes(normal(89.0, 10.0), normal(88.0, 190.0)).is_near(3.0, 1e-9)
expect turn(350.0, 10.0) == 20.0 and turn(10.0, 350.0) == -20.0 and turn(0.0, 360.0) == 0.0
