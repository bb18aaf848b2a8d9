// The rows of bolts that the owner expects for particular sites.
import ./readback { bolting_table, row_of, tables }
import ./samples { bench, joint, named, quarry_of }
import ./site { JointSet, Site }

test "a wedge on a smooth joint gets bolts that hold it as they're printed" {
  joints = [named("J1", joint(67.0, 70.0, 5.0)), named("J2", joint(75.0, 158.0, water: 20.0))]
  expect tables(quarry_of(joints, bench(74.0, 150.0, 22.0), rock: 26.0, bolts: 250)) == """
      Pair     Result        Trend/plunge  Width m  Depth m  Volume m3  Safety  Verdict
      J1 + J2  slides on J1  101/64            5.8      0.8       17.2    0.00  FAILS

      Bolting  Drill from  Trend/plunge  Force kN  Bolts  Tension each kN
      J1 + J2  face        336/0           1582.4      7            226.1  drain it: bolted for 25% more water
    """
}

// Three bolts would hold it with all of its water, and leave it at 0.23 with 40% of that.
test "a wedge whose best direction can't be drilled gets the best one that can" {
  joints = [named("J1", joint(56.0, 97.0, 34.0)), named("J2", joint(47.0, 63.0, 31.0, water: 50.0))]
  quarry = quarry_of(joints, bench(65.0, 61.0, 8.0), rock: 26.0, bolts: 100, target: 1.0)
  expect tables(quarry) == """
      Pair     Result                        Trend/plunge  Width m  Depth m  Volume m3  Safety  Verdict
      J1 + J2  slides on J1 at 39% pressure  052/46          102.9      3.8      517.8    0.18  FAILS

      Slab     Result           Trend/plunge  Safety  Verdict
      J2 slab  lifted by water  063/47          0.00  FAILS

      Bolting             Drill from  Trend/plunge  Force kN  Bolts  Tension each kN
      J1 + J2             face        178/-18         4548.2     46             98.9
      J2 slab, per metre  face        243/9            506.5      6             84.5  drain it: bolted for 25% more water
    """
}

// Returns the row of bolts for J1's slab.
fn slab_row(floor: JointSet, facing: F64, target: F64) -> Text {
  quarry = quarry_of(
    [named("J1", floor), joint(0.0, 0.0)],
    bench(70.0, facing, 12.0),
    rock: 26.0,
    bolts: 250,
    target: target,
  )
  row_of(bolting_table(tables(quarry)), "J1 slab, per metre").join(" ")
}

test "a slab's bolts enter the bench's real face at 15° or more" {
  expect slab_row(joint(67.0, 180.0, 16.0), 180.0, 1.5) == "face 000/-55 94.2 1 94.2"
  expect slab_row(joint(67.0, 180.0, 16.0), 198.0, 1.5) == "face 000/-53 94.3 1 94.3"
}

test "a slab with no friction is advised no bolts" {
  expect slab_row(joint(60.0, 150.0, 0.0), 150.0, 1.0) == "- - - - - no bolts are advised"
}

test "a plunge of -20 comes before -19" {
  expect slab_row(joint(50.0, 330.0, 30.5), 330.0, 1.0) == "face 150/-20 297.0 2 148.5"
}

test "an open-ended wedge is bolted for each metre" {
  joints = [named("J1", joint(28.0, 180.0, 40.0)), named("J2", joint(25.0, 215.0, 15.0))]
  row = row_of(
    bolting_table(tables(quarry_of(joints, bench(70.0, 180.0, 12.0), rock: 26.0, bolts: 250))),
    "J1 + J2, per metre",
  )
  expect row.join(" ") == "face 335/-7 329.6 2 164.8"
}
