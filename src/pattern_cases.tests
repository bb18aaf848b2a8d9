// The patterns that the owner expects for particular sites.
import ./pattern_report
import ./readback { below_headings }
import ./samples { bench, joint, named, quarry_of }
import ./site { Bench, JointSet, Rig, Site }

// Returns the report from its pattern on.
fn pattern_for(
  joints: [JointSet],
  face: Bench,
  capacity: Int,
  target: F64 = 1.5,
  rig: Rig = Rig {},
) -> Text {
  quarry = Site { ..quarry_of(joints, face, rock: 26.0, bolts: capacity, target: target), rig }
  below_headings(pattern_report.render(quarry))
}

test "a slab that a short rig can't anchor is left out" {
  joints = [
    named("J1", joint(48.0, 140.0, 32.0, water: 5.0)),
    named("J2", joint(65.0, 245.0, 30.0, water: 5.0)),
    named("J3", joint(68.0, 248.0, 34.0)),
    named("Bedding", joint(12.0, 20.0, 28.0)),
  ]
  rig = Rig { min_plunge: 20, max_length_m: 8.0, anchor_m: 1.5 }
  expect pattern_for(joints, bench(70.0, 180.0, 12.0), 250, rig: rig) == """
      Pattern:    2.9 m square, along 000/20
      Rows:       4
      Bolts:      8.0 m long, at 250 kN each
      Per 100 m:  140 bolts, and 1120.0 m of drilling

      Block    Fewest bolts  Safety  Verdict
      J1 + J2            10    1.50  held
      J1 + J3            10    1.72  held
    """
  expect pattern_for(joints, bench(75.0, 125.0, 15.0), 250, rig: rig) == """
      Pattern:    2.3 m square, along 305/20
      Rows:       7
      Bolts:      6.5 m long, at 250 kN each
      Per 100 m:  308 bolts, and 2002.0 m of drilling

      Block               Fewest bolts  Safety  Verdict
      J1 + J2                       36    1.65  held
      J1 + J3                       37    1.66  held
      J1 + Bedding                   -    3.37  ok without bolts
      J1 slab, per metre             -    0.51  NOT HELD
    """
}

test "a face with nothing below the target needs no pattern" {
  joints = [named("J1", joint(50.0, 90.0, 39.0)), named("J2", joint(5.0, 270.0, 35.0))]
  expect pattern_for(joints, bench(90.0, 90.0, 9.0), 200) == """
      Pattern:    2.0 m square, along 270/10
      Rows:       4
      Bolts:      8.0 m long, at 200 kN each
      Per 100 m:  200 bolts, and 1600.0 m of drilling

      Block               Fewest bolts  Safety  Verdict
      J1 slab, per metre          2.00    1.55  held
    """
  expect pattern_for(joints, bench(70.0, 270.5, 9.0), 200) == """
      Pattern:  none is needed

      Block               Fewest bolts  Safety  Verdict
      J2 slab, per metre             -    8.00  ok without bolts
    """
  expect pattern_for(joints, bench(70.0, 180.0, 9.0), 200) == """
      Pattern:  none is needed
    """
}

test "a wedge that's too narrow for any grid is left out" {
  joints = [
    named("J1", joint(44.0, 196.0, 33.0)),
    named("J2", joint(72.0, 95.0, 38.0)),
    named("J3", joint(84.0, 223.0, 31.0)),
  ]
  expect pattern_for(joints, bench(70.0, 179.5, 12.0), 250) == """
      Pattern:    2.3 m square, along 000/19
      Rows:       6
      Bolts:      8.5 m long, at 250 kN each
      Per 100 m:  264 bolts, and 2244.0 m of drilling

      Block               Fewest bolts  Safety  Verdict
      J1 + J2                       36    2.68  held
      J1 + J3                        -    2.89  ok without bolts
      J2 + J3                        -    0.72  NOT HELD
      J1 slab, per metre          2.60    1.54  held
    """
}

test "lifted blocks are held with more water, and are to be drained" {
  joints = [
    named("J1", joint(61.0, 182.0, 22.0, water: 10.0)),
    named("J2", joint(52.0, 63.0, 33.0, water: 30.0)),
  ]
  expect pattern_for(joints, bench(64.0, 53.0, 15.0), 150, target: 1.2) == """
      Pattern:    1.7 m square, along 233/10
      Rows:       10
      Bolts:      6.0 m long, at 150 kN each
      Per 100 m:  590 bolts, and 3540.0 m of drilling

      Block               Fewest bolts  Safety  Verdict
      J1 + J2                       22    3.64  held, drain it
      J2 slab, per metre          5.88    1.52  held, drain it
    """
}

test "an open-ended wedge is held for each metre" {
  joints = [
    named("J1", joint(70.0, 277.0, 27.0)),
    named("J2", joint(51.0, 190.0, 37.0)),
    named("J3", joint(65.0, 153.0, 31.0)),
    named("J4", joint(67.0, 243.0, 32.0)),
  ]
  rig = Rig { min_plunge: 30, max_plunge: 40, max_length_m: 9.2, anchor_m: 0.5 }
  expect pattern_for(joints, bench(75.0, 153.0, 8.0), 100, target: 1.2, rig: rig) == """
      Pattern:    1.7 m square, along 333/30
      Rows:       5
      Bolts:      3.0 m long, at 100 kN each
      Per 100 m:  295 bolts, and 885.0 m of drilling

      Block               Fewest bolts  Safety  Verdict
      J1 + J2                        2    1.94  held
      J1 + J3, per metre          2.94    2.01  held
      J2 + J4                        4    2.26  held
      J3 slab, per metre          2.94    1.24  held
    """
}

test "no one pattern may do for a face" {
  joints = [
    named("J1", joint(37.0, 184.0, 22.0)),
    named("J2", joint(21.0, 205.0, 34.0)),
    named("J3", joint(60.0, 42.0, 37.0)),
  ]
  expect pattern_for(joints, bench(81.0, 193.0, 15.0), 500, target: 2.0) == """
      Pattern:  none will do

      Block               Fewest bolts  Safety  Verdict
      J1 + J2                        -    1.75  NOT HELD
      J1 + J3                        -    0.53  NOT HELD
      J2 + J3                        -    9.27  ok without bolts
      J1 slab, per metre             -    0.53  NOT HELD
      J2 slab, per metre             -    1.75  NOT HELD
    """
}

// A grid of 1.9 m would hold it at 30 kPa, and leave it at 0.13 with 25% more.
test "a wedge that's nearly lifted is held with more water, and is to be drained" {
  joints = [
    named("J1", joint(45.0, 80.0, 30.0, water: 30.0)),
    named("J2", joint(40.0, 150.0, 35.0, water: 30.0)),
  ]
  expect pattern_for(joints, bench(60.0, 180.0, 10.0), 250) == """
      Pattern:    1.6 m square, along 000/22
      Rows:       7
      Bolts:      3.0 m long, at 250 kN each
      Per 100 m:  441 bolts, and 1323.0 m of drilling

      Block    Fewest bolts  Safety  Verdict
      J1 + J2             3     >10  held, drain it
    """
}

test "a wedge that only stands while it's wet gets a pattern" {
  expect below_headings(pattern_report.render(samples.pressed_wedge_site([]))) == """
      Pattern:    2.7 m square, along 000/21
      Rows:       6
      Bolts:      4.5 m long, at 250 kN each
      Per 100 m:  228 bolts, and 1026.0 m of drilling

      Block    Fewest bolts  Safety  Verdict
      J1 + J2             4    1.67  held
    """
}

// The slab's weight presses on its joint with 103 kPa.
test "a block that meets the target isn't to be drained, even if more water would lift it" {
  quarry = quarry_of(
    [named("J1", joint(20.0, 180.0, 80.0, water: 90.0))],
    bench(90.0, 180.0, 9.0),
    rock: 26.0,
    bolts: 250,
  )
  expect pattern_report.render(quarry).ends_with("  ok without bolts\n")
}
