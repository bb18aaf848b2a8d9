// The rows of bolts that the owner expects for particular sites.
import ./readback { tables }
import ./samples { bench, joint, named, quarry_of }

// Along 335/-3, with 0.1 kN less in each, its bolts would leave it at 0.57.
test "a wedge on a smooth joint gets bolts that hold it as they're printed" {
  joints = [named("J1", joint(67.0, 70.0, 5.0)), named("J2", joint(75.0, 158.0, water: 20.0))]
  expect tables(quarry_of(joints, bench(74.0, 150.0, 22.0))) == """
      Pair     Result        Trend/plunge  Width m  Depth m  Volume m3  Safety  Verdict
      J1 + J2  slides on J1  101/64            5.8      0.8       17.2    0.00  FAILS

      Bolting  Drill from  Trend/plunge  Force kN  Bolts  Tension each kN
      J1 + J2  face        336/-4          1268.8      6            211.5
    """
}
