import vectors { vec3 }
import ./samples { bench, is_close, joint, random_site }

fn shape(first: JointSet, second: JointSet) -> Shape {
  build(first, second, bench(70.0, 180.0), 5.0)
}

// The joints are the planes z = y + x and z = y - x, so the corners at a height of 6 are
// (6, 0), (-6, 0) and (0, 6).
test "a symmetric wedge in a vertical face has the size that's found by hand" {
  dip = 2.0.sqrt().atan().to_degrees()
  :freed(wedge) =
    build(joint(dip, 135.0), joint(dip, 225.0), bench(90.0, 180.0, 6.0), 5.0) else panic("no wedge")
  expect is_close(wedge.width else 0.0, 12.0)
    and is_close(wedge.depth, 6.0)
    and is_close(wedge.volume, 72.0)
  expect is_close(wedge.first.area, 18.0 * 3.0.sqrt())
  expect is_close(compass.line(wedge.downhill).trend, 180.0)
  expect is_close(compass.line(wedge.downhill).plunge, 45.0)
}

test "a joint that overhangs the wedge has a normal that points down" {
  :freed(wedge) = shape(joint(40.0, 170.0), joint(70.0, 120.0)) else panic("no wedge")
  expect wedge.first.inward.z > 0.0 and wedge.second.inward.z < 0.0
}

test "planes less than the limit apart are nearly parallel, and those at the limit aren't" {
  expect shape(joint(50.0, 150.0), joint(each(50.0, 54.9), 150.0)) is :no_wedge(:nearly_parallel)
  expect shape(joint(89.0, 150.0), joint(88.0, 331.0)) is :no_wedge(:nearly_parallel)
  expect shape(joint(2.0, 150.0), joint(2.0, 270.0)) is :no_wedge(:nearly_parallel)
  expect shape(joint(50.0, 359.0), joint(50.0, 1.0)) is :no_wedge(:nearly_parallel)
  dip = F64(each(0..=85))
  expect not are_nearly_parallel(joint(dip, 150.0), joint(dip + 5.0, 150.0), 5.0)
}

test "a pair whose line is level, locked in or open-ended makes no wedge" {
  expect shape(joint(0.0, 0.0), joint(60.0, 150.0)) is :no_wedge(:level_line)
  expect shape(joint(30.0, 150.0), joint(60.0, 330.0)) is :no_wedge(:level_line)
  expect shape(joint(50.0, 40.0), joint(50.0, 320.0)) is :no_wedge(:locked_in)
  expect shape(joint(85.0, 140.0), joint(85.0, 220.0)) is :no_wedge(:locked_in)
  expect shape(joint(70.0, 180.0), joint(60.0, 250.0)) is :no_wedge(:locked_in)
  expect shape(joint(40.0, 180.0), joint(80.0, 250.0)) is :no_wedge(:open_ended)
}

test "a pair that's exactly 0.01° from having no wedge has none, whichever way it looks" {
  facing = 45.0 + 0.7 * F64(each(0..300))
  (face, dip) = (bench(45.01, facing), 2.0.sqrt().atan().to_degrees())
  wall = joint(90.0, facing + 90.0)
  expect build(joint(0.01, facing + 10.0), joint(90.0, facing + 100.0), face, 5.0)
    is :no_wedge(:level_line)
  expect build(joint(dip, facing - 45.0), joint(dip, facing + 45.0), face, 5.0)
    is :no_wedge(:locked_in)
  expect build(joint(30.0, facing + 0.01), wall, face, 5.0) is :no_wedge(:open_ended)
}

// Markland's test, by the textbook's trigonometry and with no vectors. It returns the plunge of the
// joints' line, and how much steeper than that the face is along the line's trend.
fn markland(a: JointSet, b: JointSet, face: Bench) -> (F64, F64) {
  (tan_a, from_a) = (a.dip.to_radians().tan(), a.dip_direction.to_radians())
  (tan_b, from_b) = (b.dip.to_radians().tan(), b.dip_direction.to_radians())
  var trend =
    (tan_a * from_a.cos() - tan_b * from_b.cos()).atan2(tan_b * from_b.sin() - tan_a * from_a.sin())
  var plunge = if tan_a < tan_b {
    (tan_a * (from_a - trend).cos()).atan()
  } else {
    (tan_b * (from_b - trend).cos()).atan()
  }

  if plunge < 0.0 {
    plunge = -plunge
    trend += 180.0.to_radians()
  }

  apparent =
    (face.slope.to_radians().tan() * (face.dip_direction.to_radians() - trend).cos()).atan()
  (plunge.to_degrees(), (apparent - plunge).to_degrees())
}

test "a wedge is freed just when Markland's test says so" (seed: u32) {
  quarry = random_site(seed, 8)
  face = quarry.benches[0]

  // The formulas take tangents, so they can't describe a vertical plane.
  if face.slope == 90.0 { return }
  for at, a in quarry.joint_sets {
    for b in quarry.joint_sets[..at] {
      if min(a.dip, b.dip) == 90.0 or are_nearly_parallel(a, b, 5.0) { continue }
      (plunge, margin) = markland(a, b, face)
      is_freed = build(a, b, face, 5.0) is :freed(_) | :no_wedge(:open_ended)
      if plunge > 0.02 and margin > 1.0 { expect is_freed }
      if plunge < 0.001 or margin < 0.001 { expect not is_freed }
    }
  }
}

// The area vectors of any closed solid add up to nothing, which ties the sides to the volume.
test "a wedge's four sides close around its volume" (seed: u32) {
  quarry = random_site(seed, 8)
  face = quarry.benches[0]
  for at, a in quarry.joint_sets {
    for b in quarry.joint_sets[..at] {
      :freed(wedge) = build(a, b, face, 5.0) else continue
      width = wedge.width else continue
      face_area = width * face.height_m / face.slope.to_radians().sin() / 2.0
      top_area = 3.0 * wedge.volume / face.height_m
      free =
        compass.normal(face.slope, face.dip_direction).scale(face_area) + vec3(0.0, 0.0, top_area)
      held =
        wedge.first.inward.scale(wedge.first.area) + wedge.second.inward.scale(wedge.second.area)
      expect wedge.volume > 0.0
      expect (free - held).length() <= 1e-6 * (wedge.first.area + wedge.second.area)
    }
  }
}

// The face decides where bolts can be drilled from.
test "an open-ended wedge has its bench's face" {
  :freed(wedge) =
    shape(joint(40.0, each(180.0, 180.005)), joint(80.0, 250.0, 10.0)) else panic("no wedge")
  expect wedge.width is none
  expect is_close(compass.line(wedge.face).trend, 180.0)
  expect is_close(compass.line(wedge.face).plunge, -20.0)
}

test "two joints that both run along the face are left to their slabs" {
  expect shape(joint(40.0, 179.99), joint(46.0, 180.01, 10.0)) is :no_wedge(:open_ended)
}
