import ./readback { below_headings }
import ./samples { bench, joint, quarry_of }
import ./site { JointSet }

// The wedge slides on its floor, so its safety factor is tan(friction) / tan 45°.
fn report_with_friction(friction: F64) -> Text {
  render(
    quarry_of(
      [joint(45.0, 185.0, friction), joint(75.0, 120.0)],
      bench(80.0, 160.0),
      rock: 25.0,
      bolts: 100,
    ),
    false,
  )
}

test "a safety factor is rounded down, and agrees with its verdict" {
  expect report_with_friction(44.99).contains("slides on 45/185")
  expect report_with_friction(44.99).contains("0.99  FAILS")
  expect report_with_friction(45.0).contains("1.00  below target")
  expect report_with_friction(56.3).contains("1.49  below target")
  expect report_with_friction(56.31).contains("1.50  ok")
}

// The slab weighs 1250 kN a metre, and its bolts pull with 1250 sin(45° - atan(tan 30° / 1.5)).
test "a joint that runs along the face is reported and bolted as a slab" {
  quarry =
    quarry_of([joint(45.0, 180.0), joint(80.0, 250.0)], bench(90.0, 180.0), rock: 25.0, bolts: 100)
  expect below_headings(render(quarry, false)) == """
      Pair             Result                    Trend/plunge  Width m  Depth m  Volume m3  Safety  Verdict
      45/180 + 80/250  open-ended: see its slab

      Slab         Result            Trend/plunge  Safety  Verdict
      45/180 slab  slides on 45/180  180/45          0.57  FAILS

      Bolting                 Drill from  Trend/plunge  Force kN  Bolts  Tension each kN
      45/180 slab, per metre  face        000/-24          507.4      6             84.6
    """
}

test "a wedge that water lifts is named so, with a warning beside its bolts" {
  joints = [joint(50.0, 140.0, water: 200.0), joint(50.0, 220.0, water: 200.0)]
  text = render(quarry_of(joints, bench(70.0, 180.0), rock: 25.0, bolts: 100), false)
  expect text.contains("lifted by water") and text.contains("0.00  FAILS")
  expect text.contains("drain it: bolted for 25% more water")
}

fn rows_of(quarry: Site) -> List<Text> {
  render(quarry, true).lines().map(line => line.words().list().join(" "))
}

// Each metre weighs 1250 kN and has 125√2 kN of water under it. The line plunges at asin(1 / √3),
// so 721.7 kN drives it. The floor carries 1250 / √2 / 0.75 kN less the water, and the wall half as
// much as a dry floor would.
test "an open-ended wedge is reported for each metre, with the forces that are found by hand" {
  floor = JointSet { ..joint(45.0, 180.0, friction: 45.0, water: 12.5), name: "F" }
  wall = JointSet { ..joint(90.0, each(45.0, 135.0, 225.0, 315.0), 0.0, water: 50.0), name: "W" }
  rows = rows_of(quarry_of([floor, wall], bench(90.0, 180.0), rock: 25.0, bolts: 100))
  expect rows.any(
    row => row.starts_with("F + W slides on both")
      and row.ends_with("/35 open 10.0 - 1.38 below target")
  )
  expect rows.has("F + W, per metre 1250.0 176.8 0.0 1001.7 589.3 721.7 1001.7")
  expect rows_of(quarry_of([wall, floor], bench(90.0, 180.0), rock: 25.0, bolts: 100))
    .has("W + F, per metre 1250.0 0.0 176.8 589.3 1001.7 721.7 1001.7")
}

test share_text {
  1.0           => ""
  0.996         => " at 100% pressure"
  0.394         => " at 39% pressure"
  0.625 - 1e-15 => " at 63% pressure"
  0.0           => " at 0% pressure"
}
