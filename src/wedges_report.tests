// What `wedges` prints for particular sites. wedges_readback.tests has the tests on drawn sites.
import ./readback { below_headings, bolting_table, number, printed_pull, row_of }
import ./samples { bench, joint, named, pressed_wedge_site, quarry_of, turned }
import ./site { JointSet }
import ./wedges_readback { expect_bolting_table }

fn tables(quarry: Site, shows_forces: Bool = false) -> Text {
  below_headings(render(quarry, shows_forces))
}

// Returns the cells of that block's row of bolts.
fn bolts_for(name: Str, quarry: Site) -> List<Text> { row_of(bolting_table(tables(quarry)), name) }

// The slab's weight presses on each metre of J1 with 200 kN, and 25 kPa pushes back with 346 kN.
fn slab_quarry(facing: F64, water: F64, friction: F64 = 35.0) -> Site {
  joints = [
    named("J1", joint(60.0, facing, friction, water)),
    named("Bedding", joint(10.0, (facing + 180.0).floor_mod(360.0))),
  ]
  quarry_of(joints, bench(70.0, facing, 12.0), rock: 26.0, bolts: 250)
}

// Results, safety factors and forces

// The wedge slides on its floor, so its safety factor is tan(friction) / tan 45°.
fn report_with_friction(friction: F64) -> Text {
  render(
    quarry_of(
      [joint(45.0, 185.0, friction), joint(75.0, 120.0)],
      bench(80.0, 160.0),
      rock: 25.0,
      bolts: 100,
    ),
    false,
  )
}

test "a safety factor is rounded down, and agrees with its verdict" {
  expect report_with_friction(44.99).contains("slides on 45/185")
  expect report_with_friction(44.99).contains("0.99  FAILS")
  expect report_with_friction(45.0).contains("1.00  below target")
  expect report_with_friction(56.3).contains("1.49  below target")
  expect report_with_friction(56.31).contains("1.50  ok")
}

// The slab weighs 1250 kN a metre, and its bolts pull with 1250 sin(45° - atan(tan 30° / 1.5)).
test "a joint that runs along the face is reported and bolted as a slab" {
  quarry =
    quarry_of([joint(45.0, 180.0), joint(80.0, 250.0)], bench(90.0, 180.0), rock: 25.0, bolts: 100)
  expect below_headings(render(quarry, false)) == """
      Pair             Result                    Trend/plunge  Width m  Depth m  Volume m3  Safety  Verdict
      45/180 + 80/250  open-ended: see its slab

      Slab         Result            Trend/plunge  Safety  Verdict
      45/180 slab  slides on 45/180  180/45          0.57  FAILS

      Bolting                 Drill from  Trend/plunge  Force kN  Bolts  Tension each kN
      45/180 slab, per metre  face        000/-24          507.4      6             84.6
    """
}

fn rows_of(quarry: Site) -> List<Text> {
  render(quarry, true).lines().map(line => line.words().list().join(" "))
}

// Each metre weighs 1250 kN and has 125√2 kN of water under it. The line plunges at asin(1 / √3),
// so 721.7 kN drives it. The floor carries 1250 / √2 / 0.75 kN less the water, and the wall half as
// much as a dry floor would.
test "an open-ended wedge is reported for each metre, with the forces that are found by hand" {
  floor = JointSet { ..joint(45.0, 180.0, friction: 45.0, water: 12.5), name: "F" }
  wall = JointSet { ..joint(90.0, each(45.0, 135.0, 225.0, 315.0), 0.0, water: 50.0), name: "W" }
  rows = rows_of(quarry_of([floor, wall], bench(90.0, 180.0), rock: 25.0, bolts: 100))
  expect rows.any(
    row => row.starts_with("F + W slides on both")
      and row.ends_with("/35 open 10.0 - 1.38 below target")
  )
  expect rows.has("F + W, per metre 1250.0 176.8 0.0 1001.7 589.3 721.7 1001.7")
  expect rows_of(quarry_of([wall, floor], bench(90.0, 180.0), rock: 25.0, bolts: 100))
    .has("W + F, per metre 1250.0 0.0 176.8 589.3 1001.7 721.7 1001.7")
}

test "a lifted slab is said to be lifted whichever way it looks" {
  text = render(slab_quarry(F64(each(0..360)), water: 25.0), false)
  expect text.contains("J1 slab  lifted by water") and text.contains("drain it")
}

// The vertical joint is square to the wet one, so neither weight nor water pushes on it.
test "a lifted wedge isn't said to slide on a wall that it only brushes" {
  joints = [joint(45.0, 0.0, water: 200.0), joint(90.0, 90.0)]
  quarry = turned(quarry_of(joints, bench(80.0, 30.0), rock: 25.0, bolts: 100), F64(each(0..360)))
  expect render(quarry, false).contains("45/0 + 90/90  lifted by water")
}

// The slab's weight presses on its joint with 62.5 kPa.
test "a slab that water just floats is lifted, and slides with any less" {
  facing = F64(each(0..360))
  for (water, expected) in [(62.5, "lifted by water"), (62.499, "slides on J1")] {
    joints = [named("J1", joint(45.0, facing, water: water)), joint(0.0, 0.0)]
    text = render(quarry_of(joints, bench(90.0, facing), rock: 25.0, bolts: 100), false)
    expect text.contains("J1 slab  {expected}")
  }
}

test "the forces on a lifted slab are those at the site's own pressure" {
  expect tables(slab_quarry(180.0, water: 25.0), shows_forces: true) == """
      Pair          Result                Trend/plunge  Width m  Depth m  Volume m3  Safety  Verdict
      J1 + Bedding  no wedge: level line

      Slab     Result           Trend/plunge  Safety  Verdict
      J1 slab  lifted by water  180/60          0.00  FAILS

      Forces, kN          Weight  Water 1  Water 2  Normal 1  Normal 2  Driving  Friction
      J1 slab, per metre   399.4    346.4      0.0       0.0       0.0    375.7       0.0

      Bolting             Drill from  Trend/plunge  Force kN  Bolts  Tension each kN
      J1 slab, per metre  face        000/-25          418.5      2            209.3  drain it: bolted for 25% more water
    """
}

test "each wedge and its forces are reported at its weakest share of the water" {
  expect tables(pressed_wedge_site([named("J3", joint(50.0, 275.0))]), shows_forces: true) == """
      Pair     Result                           Trend/plunge  Width m  Depth m  Volume m3  Safety  Verdict
      J1 + J2  slides on J2 at 0% pressure      218/45            6.2      9.3      142.5    0.83  FAILS
      J1 + J3  lifted by water at 66% pressure  239/44            5.7      5.2       74.8    0.00  FAILS
      J2 + J3  slides on J2                     235/42           11.9      6.8      200.6    0.68  FAILS

      Forces, kN  Weight  Water 1  Water 2  Normal 1  Normal 2  Driving  Friction
      J1 + J2     3705.6      0.0      0.0       0.0    2620.3   2620.3    2198.7
      J1 + J3     1943.5   1556.3      0.0       0.0       0.0   1386.3       0.0
      J2 + J3     5215.9    696.9      0.0    2991.3       0.0   3688.2    2510.0

      Bolting  Drill from  Trend/plunge  Force kN  Bolts  Tension each kN
      J1 + J2  face        329/-10          626.8      3            209.0
      J1 + J3  face        010/-37         1274.3      6            212.4  drain it: bolted for 25% more water
      J2 + J3  face        031/-16         1758.5      8            219.9
    """
}

test "every pair has a row, whether or not it forms a wedge, and only weak blocks are bolted" {
  joints = [
    named("J1", joint(48.0, 140.0, 40.0)),
    named("J2", joint(65.0, 245.0, 42.0)),
    named("J3", joint(70.0, 252.0, 34.0)),
    named("J4", joint(12.0, 20.0, 28.0)),
    named("J5", joint(40.0, 180.0, 33.0)),
  ]
  quarry = quarry_of(joints, bench(70.0, 180.0, 12.0), rock: 26.0, bolts: 250)
  expect tables(Site { ..quarry, parallel_below: 10.0 }) == """
      Pair     Result                     Trend/plunge  Width m  Depth m  Volume m3  Safety  Verdict
      J1 + J2  slides on both             179/41           15.7      9.5      298.9    1.29  below target
      J1 + J3  slides on both             180/40           14.8      9.7      288.0    1.26  below target
      J1 + J4  no wedge: locked in
      J1 + J5  open-ended: see its slab
      J2 + J3  no wedge: nearly parallel
      J2 + J4  no wedge: locked in
      J2 + J5  open-ended: see its slab
      J3 + J4  no wedge: locked in
      J3 + J5  open-ended: see its slab
      J4 + J5  slides on both             094/3            open      9.9          -   10.28  ok

      Slab     Result        Trend/plunge  Safety  Verdict
      J5 slab  slides on J5  180/40          0.77  FAILS

      Bolting             Drill from  Trend/plunge  Force kN  Bolts  Tension each kN
      J1 + J2             face        009/-4           545.5      3            181.9
      J1 + J3             face        007/-5           623.2      3            207.8
      J5 slab, per metre  face        000/-17          442.5      2            221.3
    """
}

test "an open-ended wedge's forces have no water from the joint at its end" {
  joints = [
    named("J1", joint(28.0, 180.0, 40.0, water: 10.0)),
    named("J2", joint(25.0, 215.0, 15.0, water: 20.0)),
  ]
  quarry = quarry_of(joints, bench(70.0, 180.0, 12.0), rock: 26.0, bolts: 250)
  expect tables(quarry, shows_forces: true) == """
      Pair     Result          Trend/plunge  Width m  Depth m  Volume m3  Safety  Verdict
      J1 + J2  slides on both  209/25           open     18.2          -    0.59  FAILS

      Slab     Result        Trend/plunge  Safety  Verdict
      J1 slab  slides on J1  180/28          1.41  below target

      Forces, kN          Weight  Water 1  Water 2  Normal 1  Normal 2  Driving  Friction
      J1 + J2, per metre  2839.4    255.6      0.0     148.3    2184.5   1195.0     709.8
      J1 slab, per metre  2839.4    255.6      0.0    2251.4       0.0   1333.0    1889.2

      Bolting             Drill from  Trend/plunge  Force kN  Bolts  Tension each kN
      J1 + J2, per metre  face        335/-7           411.0      2            205.5
      J1 slab, per metre  face        000/1             64.3      1             64.3
    """
}

test share_text {
  1.0           => ""
  0.996         => " at 100% pressure"
  0.394         => " at 39% pressure"
  0.625 - 1e-15 => " at 63% pressure"
  0.0           => " at 0% pressure"
}

// Bolts

test "a wedge on a smooth joint gets bolts that hold it as they're printed" {
  joints = [named("J1", joint(67.0, 70.0, 5.0)), named("J2", joint(75.0, 158.0, water: 20.0))]
  expect tables(quarry_of(joints, bench(74.0, 150.0, 22.0), rock: 26.0, bolts: 250)) == """
      Pair     Result        Trend/plunge  Width m  Depth m  Volume m3  Safety  Verdict
      J1 + J2  slides on J1  101/64            5.8      0.8       17.2    0.00  FAILS

      Bolting  Drill from  Trend/plunge  Force kN  Bolts  Tension each kN
      J1 + J2  face        336/0           1582.4      7            226.1  drain it: bolted for 25% more water
    """
}

// Three bolts would hold it with all of its water, and leave it at 0.23 with 40% of that.
test "a wedge whose best direction can't be drilled gets the best one that can" {
  joints = [named("J1", joint(56.0, 97.0, 34.0)), named("J2", joint(47.0, 63.0, 31.0, water: 50.0))]
  quarry = quarry_of(joints, bench(65.0, 61.0, 8.0), rock: 26.0, bolts: 100, target: 1.0)
  expect tables(quarry) == """
      Pair     Result                        Trend/plunge  Width m  Depth m  Volume m3  Safety  Verdict
      J1 + J2  slides on J1 at 39% pressure  052/46          102.9      3.8      517.8    0.18  FAILS

      Slab     Result           Trend/plunge  Safety  Verdict
      J2 slab  lifted by water  063/47          0.00  FAILS

      Bolting             Drill from  Trend/plunge  Force kN  Bolts  Tension each kN
      J1 + J2             face        178/-18         4548.2     46             98.9
      J2 slab, per metre  face        243/9            506.5      6             84.5  drain it: bolted for 25% more water
    """
}

// 62.7 kN along 355/-23 would hold it wet, and leave it at 0.76 when it's dry.
test "a wedge's bolts don't rely on its water" {
  joints = [named("J1", joint(40.0, 230.0, 40.0, water: 30.0)), named("J2", joint(50.0, 205.0))]
  expect tables(quarry_of(joints, bench(80.0, 180.0, 12.0), rock: 26.0, bolts: 250)) == """
      Pair     Result                       Trend/plunge  Width m  Depth m  Volume m3  Safety  Verdict
      J1 + J2  slides on J2 at 0% pressure  256/37            2.4      1.8        8.8    0.48  FAILS

      Bolting  Drill from  Trend/plunge  Force kN  Bolts  Tension each kN
      J1 + J2  face        025/-29          110.6      1            110.6
    """
}

test "an open-ended wedge is bolted for each metre" {
  joints = [named("J1", joint(28.0, 180.0, 40.0)), named("J2", joint(25.0, 215.0, 15.0))]
  row = bolts_for(
    "J1 + J2, per metre",
    quarry_of(joints, bench(70.0, 180.0, 12.0), rock: 26.0, bolts: 250),
  )
  expect row.join(" ") == "face 335/-7 329.6 2 164.8"
}

test "bolts that can't enter the face are drilled from the top" {
  joints = [
    named("J1", joint(79.0, 332.0, 32.0, water: 10.0)),
    named("J2", joint(71.0, 305.0, 34.0, water: 30.0)),
    named("J3", joint(88.0, 153.0, 23.0, water: 10.0)),
  ]
  quarry = quarry_of(joints, bench(76.0, 302.0, 8.0), rock: 22.0, bolts: 100, target: 1.0)
  expect tables(quarry) == """
      Pair     Result                        Trend/plunge  Width m  Depth m  Volume m3  Safety  Verdict
      J1 + J2  slides on J1 at 13% pressure  269/67           14.9      0.9       17.1    0.30  FAILS
      J1 + J3  slides on both                243/4             3.5     51.9      243.4   49.91  ok
      J2 + J3  slides on J3 at 24% pressure  240/51           18.4      1.1       26.0    0.49  FAILS

      Slab     Result           Trend/plunge  Safety  Verdict
      J2 slab  lifted by water  305/71          0.00  FAILS

      Bolting             Drill from  Trend/plunge  Force kN  Bolts  Tension each kN
      J1 + J2             face        054/-19          148.5      2             74.3
      J2 + J3             top         040/16           293.0      3             97.7
      J2 slab, per metre  face        125/7            302.7      4             75.7  drain it: bolted for 25% more water
    """
}

// Returns the row of bolts for J1's slab.
fn slab_row(floor: JointSet, facing: F64, target: F64) -> Text {
  quarry = quarry_of(
    [named("J1", floor), joint(0.0, 0.0)],
    bench(70.0, facing, 12.0),
    rock: 26.0,
    bolts: 250,
    target: target,
  )
  bolts_for("J1 slab, per metre", quarry).join(" ")
}

test "a slab's bolts enter the bench's real face at 15° or more" {
  expect slab_row(joint(67.0, 180.0, 16.0), 180.0, 1.5) == "face 000/-55 94.2 1 94.2"
  expect slab_row(joint(67.0, 180.0, 16.0), 198.0, 1.5) == "face 000/-53 94.3 1 94.3"
}

test "a slab with no friction is advised no bolts" {
  expect slab_row(joint(60.0, 150.0, 0.0), 150.0, 1.0) == "- - - - - no bolts are advised"
}

test "of two plunges that need the same force, -20 is printed and not -19" {
  expect slab_row(joint(50.0, 330.0, 30.5), 330.0, 1.0) == "face 150/-20 297.0 2 148.5"
}

// Bolts along 290° drag the slab along the face to one side or the other, and it has little
// friction for that. So it needs more force than one that faces 110° exactly.
test "a slab's bolts allow for pulling it sideways, to either side" {
  quarry = Site {
    ..slab_quarry(each(109.6, 110.4), water: 25.0, friction: 5.0),
    target_safety_factor: 3.0,
  }

  expect_bolting_table(quarry)
  row = bolts_for("J1 slab, per metre", quarry)
  expect row[..5].join(" ") == "face 290/-14 496.2 2 248.1"
}

// Blocks that are to be drained

test "a wedge that water lifts is named so, with a warning beside its bolts" {
  joints = [joint(50.0, 140.0, water: 200.0), joint(50.0, 220.0, water: 200.0)]
  text = render(quarry_of(joints, bench(70.0, 180.0), rock: 25.0, bolts: 100), false)
  expect text.contains("lifted by water") and text.contains("0.00  FAILS")
  expect text.contains("drain it: bolted for 25% more water")
}

fn wet_wedge_quarry() -> Site {
  joints = [
    named("J1", joint(70.0, 140.0, 32.0, water: 30.0)),
    named("J2", joint(72.0, 225.0, 30.0, water: 30.0)),
  ]
  quarry_of(joints, bench(75.0, 180.0, 12.0), rock: 26.0, bolts: 250)
}

test "a lifted wedge is held by its bolts as they're printed" {
  quarry = wet_wedge_quarry()
  :free(_, free) = survey.pairs(quarry, quarry.benches[0])[0].class else panic("no wedge")
  pull = printed_pull(bolts_for("J1 + J2", quarry))
  expect free.block.solve(free.block.load() + pull).safety_factor() >= 1.5
}

test "a lifted wedge is bolted for 25% more water" {
  expect tables(wet_wedge_quarry()) == """
      Pair     Result           Trend/plunge  Width m  Depth m  Volume m3  Safety  Verdict
      J1 + J2  lifted by water  179/65            5.3      2.4       25.3    0.00  FAILS

      Bolting  Drill from  Trend/plunge  Force kN  Bolts  Tension each kN
      J1 + J2  face        359/-4          1200.7      5            240.2  drain it: bolted for 25% more water
    """
}

test "a lifted slab is bolted for 25% more water" {
  expect tables(slab_quarry(110.0, water: 25.0)) == """
      Pair          Result                Trend/plunge  Width m  Depth m  Volume m3  Safety  Verdict
      J1 + Bedding  no wedge: level line

      Slab     Result           Trend/plunge  Safety  Verdict
      J1 slab  lifted by water  110/60          0.00  FAILS

      Bolting             Drill from  Trend/plunge  Force kN  Bolts  Tension each kN
      J1 slab, per metre  face        290/-25          418.5      2            209.3  drain it: bolted for 25% more water
    """
}

test "a slab that 25% more water would lift is bolted for that" {
  expect tables(slab_quarry(110.0, water: 14.0)) == """
      Pair          Result                Trend/plunge  Width m  Depth m  Volume m3  Safety  Verdict
      J1 + Bedding  no wedge: level line

      Slab     Result        Trend/plunge  Safety  Verdict
      J1 slab  slides on J1  110/60          0.01  FAILS

      Bolting             Drill from  Trend/plunge  Force kN  Bolts  Tension each kN
      J1 slab, per metre  face        290/-35          331.6      2            165.8  drain it: bolted for 25% more water
    """
}

// Ten bolts would hold it at 30 kPa, and leave it at 0.83 at 33 kPa.
test "a wedge that 25% more water would lift is bolted for that" {
  joints = [
    named("J1", joint(70.0, 215.0, 35.0, water: 30.0)),
    named("J2", joint(25.0, 140.0, 25.0, water: 30.0)),
  ]
  expect tables(quarry_of(joints, bench(60.0, 180.0, 8.0), rock: 26.0, bolts: 250)) == """
      Pair     Result        Trend/plunge  Width m  Depth m  Volume m3  Safety  Verdict
      J1 + J2  slides on J2  135/25           19.7      7.5      196.8    0.10  FAILS

      Bolting  Drill from  Trend/plunge  Force kN  Bolts  Tension each kN
      J1 + J2  face        357/-2          2971.9     12            247.7  drain it: bolted for 25% more water
    """
}

test "only the blocks that water can lift are bolted for more water" {
  joints = [
    named("J1", joint(62.0, 171.0, 35.0, water: 30.0)),
    named("J2", joint(55.0, 250.0, 30.0, water: 5.0)),
    named("J3", joint(45.0, 120.0, 33.0)),
  ]
  quarry = quarry_of(joints, bench(70.0, 180.0, 15.0), rock: 26.0, bolts: 250, target: 1.3)
  expect tables(quarry) == """
      Pair     Result                          Trend/plunge  Width m  Depth m  Volume m3  Safety  Verdict
      J1 + J2  slides on J2                    220/51           25.7      3.8      247.3    0.08  FAILS
      J1 + J3  lifted by water at 9% pressure  113/45            2.3      0.4        2.4    0.00  FAILS
      J2 + J3  slides on both                  180/26           23.4     24.8     1449.1    1.68  ok

      Slab     Result           Trend/plunge  Safety  Verdict
      J1 slab  lifted by water  171/62          0.00  FAILS

      Bolting             Drill from  Trend/plunge  Force kN  Bolts  Tension each kN
      J1 + J2             face        018/-10         5505.2     23            239.4
      J1 + J3             face        044/-25          268.1      2            134.1  drain it: bolted for 25% more water
      J1 slab, per metre  face        351/-18          596.6      3            198.9  drain it: bolted for 25% more water
    """
}

test "a lifted wedge is bolted for both pressures, if the best for more water wouldn't hold it" {
  joints = [
    named("J1", joint(24.0, 159.0, 32.0)),
    named("J2", joint(36.0, 123.0, 24.0, water: 30.0)),
  ]
  quarry = quarry_of(joints, bench(66.0, 112.0, 15.0), rock: 26.0, bolts: 250, target: 1.0)
  expect tables(quarry) == """
      Pair     Result           Trend/plunge  Width m  Depth m  Volume m3  Safety  Verdict
      J1 + J2  lifted by water  177/23           34.0      8.1      686.3    0.00  FAILS

      Slab     Result        Trend/plunge  Safety  Verdict
      J2 slab  slides on J2  123/36          0.39  FAILS

      Bolting             Drill from  Trend/plunge  Force kN  Bolts  Tension each kN
      J1 + J2             face        289/-35        10281.6     42            244.8  drain it: bolted for 25% more water
      J2 slab, per metre  face        303/-12          877.7      4            219.5
    """
}

test "a lifted slab with no friction gets no bolts" {
  expect tables(slab_quarry(150.0, water: 25.0, friction: 0.0)) == """
      Pair          Result                Trend/plunge  Width m  Depth m  Volume m3  Safety  Verdict
      J1 + Bedding  no wedge: level line

      Slab     Result           Trend/plunge  Safety  Verdict
      J1 slab  lifted by water  150/60          0.00  FAILS

      Bolting             Drill from  Trend/plunge  Force kN  Bolts  Tension each kN
      J1 slab, per metre  -           -                    -      -                -  drain it: no bolts are advised
    """
}

// A quarter more water in the floor would jam this wedge under its rough roof, with no bolts.
test "a lifted wedge is bolted even if more water would hold it" {
  joints = [
    named("Roof", joint(20.0, 100.0, friction: 89.0)),
    named("Floor", joint(15.0, 170.0, water: 70.0)),
  ]
  row = bolts_for("Roof + Floor", quarry_of(joints, bench(90.0, 180.0), rock: 25.0, bolts: 100))
  expect row.join(" ") == "face 058/-6 26354.1 264 99.9 drain it: bolted for 25% more water"
}

// A pull at θ to a slab's joint needs (W sin(ψ - φ) + U sin φ) / cos(θ - φ), where φ is the reduced
// friction angle. It mustn't drag the slab uphill either. That sets a least force if it's inside
// the friction cone, and otherwise a greatest, which rounding up can pass.
test "a lifted slab's bolts have the force that's found by hand for 25% more water" {
  water = F64(each(15..=80))
  (dip, angle) = (60.0.to_radians(), (35.0.to_radians().tan() / 1.5).atan())
  weight = 26.0 * 12.0 * 12.0 / 2.0 * (1.0 / dip.tan() - 1.0 / 70.0.to_radians().tan())
  uplift = 1.25 * water * 12.0 / dip.sin()
  (down, away) = (weight * dip.sin(), uplift - weight * dip.cos())
  forces = List.filled_by(89, at => F64(at + 1).to_radians()).filter_map(lean => {
    stops_slide = (weight * (dip - angle).sin() + uplift * angle.sin()) / (lean - angle).cos()
    uphill_limit = (away * angle.tan() - down) / (lean.sin() * angle.tan() - lean.cos())
    if lean.tan() * angle.tan() > 1.0 { return max(stops_slide, uphill_limit) }

    count = (stops_slide / 250.0).ceil()
    printed = count * (10.0 * stops_slide / count).ceil() / 10.0
    if printed <= uphill_limit { stops_slide } else { none }
  })

  row = bolts_for("J1 slab, per metre", slab_quarry(110.0, water))
  expect number(row[2]).is_near((forces.min() else panic("no force")) + 0.05, 0.05)
}

test "a sliver that a little water lifts is to be drained, though more water would press it on" {
  joints = [
    named("J1", joint(61.0, 345.0, 34.0, water: 30.0)),
    named("J2", joint(59.0, 311.0, 42.0, water: 30.0)),
  ]
  quarry = quarry_of(joints, bench(63.0, 349.0, 15.0), rock: 27.5, bolts: 150)
  expect tables(quarry) == """
      Pair     Result                          Trend/plunge  Width m  Depth m  Volume m3  Safety  Verdict
      J1 + J2  lifted by water at 6% pressure  320/59            5.0      0.4        4.9    0.00  FAILS

      Slab     Result           Trend/plunge  Safety  Verdict
      J1 slab  lifted by water  345/61          0.00  FAILS

      Bolting             Drill from  Trend/plunge  Force kN  Bolts  Tension each kN
      J1 + J2             face        221/-29          104.1      1            104.1  drain it: bolted for 25% more water
      J1 slab, per metre  face        165/17           594.3      4            148.6  drain it: bolted for 25% more water
    """
}

// The slab's weight presses on its joint with 103 kPa.
test "a block that meets the target isn't to be drained, even if more water would lift it" {
  quarry = quarry_of(
    [named("J1", joint(20.0, 180.0, 80.0, water: 90.0))],
    bench(90.0, 180.0, 9.0),
    rock: 26.0,
    bolts: 250,
  )
  expect not tables(quarry).contains("drain") and tables(quarry).ends_with("  ok")
}
