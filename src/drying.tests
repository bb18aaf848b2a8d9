// The owner's sites whose blocks are weakest with less than all of their water.
import ./readback { bolt_row, tables }
import ./samples { bench, joint, named, quarry_of }
import ./site { Site }

fn pressed_wedge() -> Site {
  joints = [named("J1", joint(40.0, 230.0, 40.0, water: 30.0)), named("J2", joint(50.0, 205.0))]
  quarry_of(joints, bench(80.0, 180.0, 12.0))
}

// 62.7 kN along 355/-23 would hold it wet, and leave it at 0.76 when it's dry.
test "a wedge's bolts don't rely on its water" {
  expect bolt_row(tables(pressed_wedge()), "J1 + J2").join(" ") == "face 025/-29 110.6 1 110.6"
}
