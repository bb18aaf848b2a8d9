import ./compass { WholeLine }
import ./samples { bench, is_close, joint }
import ./site { JointSet }
import ./slab

// The face is vertical and looks south, and its top row is 9 m above the toe.
const face = bench(90.0, 180.0, 10.0)

fn reach_at(plunge: Int, outline: Outline) -> F64 {
  outline.reach(Grid(face, 2.0), WholeLine { trend: 0, plunge }.direction())
}

fn wedge_of(first: JointSet, second: JointSet) -> Outline {
  :freed(shape) = wedge.build(first, second, face, 5.0) else panic("no wedge")
  Outline.of_wedge(shape, face)
}

fn slab_on(floor: JointSet) -> Outline {
  Outline.of_slab(slab.block(floor, face, 25.0) else panic("no slab"), face)
}

test "a slab's longest bolt runs from the top row to its floor" {
  expect is_close(reach_at(0, slab_on(joint(45.0, 180.0))), 9.0)
  expect is_close(reach_at(45, slab_on(joint(45.0, 180.0))), 9.0 / 2.0.sqrt())
}

test "a floor that's turned from the face is farther away" {
  expect is_close(reach_at(0, slab_on(joint(45.0, 200.0))), 9.0 / 20.0.to_radians().cos())
}

// These joints meet in a line that rises 1 m for every 2 m into the rock.
test "a wedge's longest bolt runs to the line where its joints meet" {
  outline = wedge_of(joint(45.0, 120.0), joint(45.0, 240.0))
  expect is_close(reach_at(0, outline), 18.0)
  expect is_close(reach_at(45, outline), 6.0 * 2.0.sqrt())
}

// The vertical joint leans away behind the face, so a bolt that starts beside it never meets it.
test "a joint that the bolts head away from doesn't shorten them" {
  expect is_close(reach_at(0, wedge_of(joint(45.0, 120.0), joint(90.0, 100.0))), 18.0)
}

test "an open-ended wedge's bolts run to its floor, whichever joint that is" {
  (floor, end) = (joint(45.0, 180.0), joint(60.0, 240.0, friction: 10.0))
  for outline in [wedge_of(floor, end), wedge_of(end, floor)] {
    expect outline.width is none and is_close(reach_at(0, outline), 9.0)
  }
}
