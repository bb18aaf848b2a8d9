// The owner's sites whose blocks are weakest with less than all of their water.
import ./faces_report
import ./pattern_report
import ./readback { below_headings, tables }
import ./samples { bench, joint, named, quarry_of }
import ./site { JointSet, Site }

// 62.7 kN along 355/-23 would hold it wet, and leave it at 0.76 when it's dry.
test "a wedge's bolts don't rely on its water" {
  joints = [named("J1", joint(40.0, 230.0, 40.0, water: 30.0)), named("J2", joint(50.0, 205.0))]
  expect tables(quarry_of(joints, bench(80.0, 180.0, 12.0), rock: 26.0, bolts: 250)) == """
      Pair     Result                       Trend/plunge  Width m  Depth m  Volume m3  Safety  Verdict
      J1 + J2  slides on J2 at 0% pressure  256/37            2.4      1.8        8.8    0.48  FAILS

      Bolting  Drill from  Trend/plunge  Force kN  Bolts  Tension each kN
      J1 + J2  face        025/-29          110.6      1            110.6
    """
}

// The water in J1 presses the first wedge onto J2, and brings it up to 1.74.
fn pressed_wedge(others: [JointSet]) -> Site {
  joints = [
    named("J1", joint(45.0, 225.0, 40.0, water: 30.0)),
    named("J2", joint(45.0, 211.0, 40.0, water: 5.0)),
  ]
  quarry_of(copy joints[..] + others, bench(80.0, 180.0, 15.0), rock: 26.0, bolts: 250)
}

test "each wedge and its forces are reported at its weakest share of the water" {
  expect tables(pressed_wedge([named("J3", joint(50.0, 275.0))]), shows_forces: true) == """
      Pair     Result                           Trend/plunge  Width m  Depth m  Volume m3  Safety  Verdict
      J1 + J2  slides on J2 at 0% pressure      218/45            6.2      9.3      142.5    0.83  FAILS
      J1 + J3  lifted by water at 66% pressure  239/44            5.7      5.2       74.8    0.00  FAILS
      J2 + J3  slides on J2                     235/42           11.9      6.8      200.6    0.68  FAILS

      Forces, kN  Weight  Water 1  Water 2  Normal 1  Normal 2  Driving  Friction
      J1 + J2     3705.6      0.0      0.0       0.0    2620.3   2620.3    2198.7
      J1 + J3     1943.5   1556.3      0.0       0.0       0.0   1386.3       0.0
      J2 + J3     5215.9    696.9      0.0    2991.3       0.0   3688.2    2510.0

      Bolting  Drill from  Trend/plunge  Force kN  Bolts  Tension each kN
      J1 + J2  face        329/-10          626.8      3            209.0
      J1 + J3  face        010/-37         1274.3      6            212.4  drain it: bolted for 25% more water
      J2 + J3  face        031/-16         1758.5      8            219.9
    """
}

test "a wedge that only stands while it's wet gets a pattern" {
  expect below_headings(pattern_report.render(pressed_wedge([]))) == """
      Pattern:    2.7 m square, along 000/21
      Rows:       6
      Bolts:      4.5 m long, at 250 kN each
      Per 100 m:  228 bolts, and 1026.0 m of drilling

      Block    Fewest bolts  Safety  Verdict
      J1 + J2             4    1.67  held
    """
}

// With all of its water, the wedge is at the target at 207° and at 208°, but not at 207.5°.
test "a direction isn't called safe because water holds its wedge" {
  joints = [
    named("J1", joint(60.0, 230.0, 37.0)),
    named("J2", joint(58.0, 212.0, 43.0, water: 1.0)),
  ]
  text = faces_report.render(quarry_of(joints, bench(58.0, 180.0, 28.0), rock: 26.0, bolts: 250))
  expect below_headings(text).lines()[..4].join("\n") == """
      As cut:                        nothing can slide
      Directions with no bolts:      212° to 202°
      Best direction:                as cut: nothing can slide
      Steepest slope with no bolts:  58°, if the face isn't turned
    """
  expect text.contains("\n  210     J1 + J2    0.13             1                  57°\n")
  expect text.count("     -             -             0                  58°\n") == 23
}

test "a sliver that a little water lifts is to be drained, though more water would press it on" {
  joints = [
    named("J1", joint(61.0, 345.0, 34.0, water: 30.0)),
    named("J2", joint(59.0, 311.0, 42.0, water: 30.0)),
  ]
  quarry = quarry_of(joints, bench(63.0, 349.0, 15.0), rock: 27.5, bolts: 150)
  expect tables(quarry) == """
      Pair     Result                          Trend/plunge  Width m  Depth m  Volume m3  Safety  Verdict
      J1 + J2  lifted by water at 6% pressure  320/59            5.0      0.4        4.9    0.00  FAILS

      Slab     Result           Trend/plunge  Safety  Verdict
      J1 slab  lifted by water  345/61          0.00  FAILS

      Bolting             Drill from  Trend/plunge  Force kN  Bolts  Tension each kN
      J1 + J2             face        221/-29          104.1      1            104.1  drain it: bolted for 25% more water
      J1 slab, per metre  face        165/17           594.3      4            148.6  drain it: bolted for 25% more water
    """
}

// The slab's weight presses on its joint with 103 kPa.
test "a block that meets the target isn't to be drained, even if more water would lift it" {
  quarry = quarry_of(
    [named("J1", joint(20.0, 180.0, 80.0, water: 90.0))],
    bench(90.0, 180.0, 9.0),
    rock: 26.0,
    bolts: 250,
  )
  expect not tables(quarry).contains("drain") and tables(quarry).ends_with("  ok")
  expect pattern_report.render(quarry).ends_with("  ok without bolts\n")
}
