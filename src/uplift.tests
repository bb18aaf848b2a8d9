// What the report prints for wedges and slabs that water lifts, or nearly lifts.
import ./report
import ./samples { bench, joint, site_with, turned }
import ./site { Bench, JointSet, Site }

fn named(name: Str, take set: JointSet) -> JointSet { JointSet { ..set, name } }

fn quarry_of(joint_sets: [JointSet], only: Bench, target: F64 = 1.5) -> Site {
  Site {
    rock_weight_kn_m3: 26.0,
    bolt_capacity_kn: 250,
    target_safety_factor: target,
    joint_sets,
    benches: [only],
  }
}

// The slab's weight presses on each metre of J1 with 200 kN, and 25 kPa pushes back with 346 kN.
fn slab_quarry(facing: F64, water: F64, friction: F64 = 35.0) -> Site {
  joints = [
    named("J1", joint(60.0, facing, friction, water)),
    named("Bedding", joint(10.0, (facing + 180.0).floor_mod(360.0))),
  ]
  quarry_of(joints, bench(70.0, facing, 12.0))
}

test "a lifted slab is said to be lifted whichever way it looks" {
  text = report.wedges(slab_quarry(F64(each(0..360)), water: 25.0), false)
  expect text.contains("J1 slab  lifted by water") and text.contains("drain it")
}

// The vertical joint is square to the wet one, so neither weight nor water pushes on it.
test "a lifted wedge isn't said to slide on a wall that it only brushes" {
  joints = [joint(45.0, 0.0, water: 200.0), joint(90.0, 90.0)]
  quarry = turned(site_with(joints, bench(80.0, 30.0)), F64(each(0..360)))
  expect report.wedges(quarry, false).contains("45/0 + 90/90  lifted by water")
}

// The slab's weight presses on its joint with 62.5 kPa.
test "a slab that water just floats is lifted, and slides with any less" {
  facing = F64(each(0..360))
  for (water, expected) in [(62.5, "lifted by water"), (62.499, "slides on J1")] {
    joints = [named("J1", joint(45.0, facing, water: water)), joint(0.0, 0.0)]
    text = report.wedges(site_with(joints, bench(90.0, facing)), false)
    expect text.contains("J1 slab  {expected}")
  }
}
