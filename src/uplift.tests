// What the report prints for wedges and slabs that water lifts, or nearly lifts.
import ./bolts
import ./readback { bolting_table, number, printed_pull, row_of, tables }
import ./samples { bench, joint, named, quarry_of, turned }
import ./site { Site }
import ./survey
import ./wedges_readback { expect_bolting_table }
import ./wedges_report

// The slab's weight presses on each metre of J1 with 200 kN, and 25 kPa pushes back with 346 kN.
fn slab_quarry(facing: F64, water: F64, friction: F64 = 35.0) -> Site {
  joints = [
    named("J1", joint(60.0, facing, friction, water)),
    named("Bedding", joint(10.0, (facing + 180.0).floor_mod(360.0))),
  ]
  quarry_of(joints, bench(70.0, facing, 12.0), rock: 26.0, bolts: 250)
}

test "a lifted slab is said to be lifted whichever way it looks" {
  text = wedges_report.render(slab_quarry(F64(each(0..360)), water: 25.0), false)
  expect text.contains("J1 slab  lifted by water") and text.contains("drain it")
}

// The vertical joint is square to the wet one, so neither weight nor water pushes on it.
test "a lifted wedge isn't said to slide on a wall that it only brushes" {
  joints = [joint(45.0, 0.0, water: 200.0), joint(90.0, 90.0)]
  quarry = turned(quarry_of(joints, bench(80.0, 30.0), rock: 25.0, bolts: 100), F64(each(0..360)))
  expect wedges_report.render(quarry, false).contains("45/0 + 90/90  lifted by water")
}

// The slab's weight presses on its joint with 62.5 kPa.
test "a slab that water just floats is lifted, and slides with any less" {
  facing = F64(each(0..360))
  for (water, expected) in [(62.5, "lifted by water"), (62.499, "slides on J1")] {
    joints = [named("J1", joint(45.0, facing, water: water)), joint(0.0, 0.0)]
    text =
      wedges_report.render(quarry_of(joints, bench(90.0, facing), rock: 25.0, bolts: 100), false)
    expect text.contains("J1 slab  {expected}")
  }
}

fn wet_wedge_quarry() -> Site {
  joints = [
    named("J1", joint(70.0, 140.0, 32.0, water: 30.0)),
    named("J2", joint(72.0, 225.0, 30.0, water: 30.0)),
  ]
  quarry_of(joints, bench(75.0, 180.0, 12.0), rock: 26.0, bolts: 250)
}

test "a lifted wedge is held by its bolts as they're printed" {
  quarry = wet_wedge_quarry()
  :free(free) = survey.pairs(quarry, quarry.benches[0])[0].class else panic("no wedge")
  pull = printed_pull(row_of(bolting_table(wedges_report.render(quarry, false)), "J1 + J2"))
  expect free.block.solve(free.block.load() + pull).safety_factor() >= 1.5
}

test "a lifted wedge is bolted for 25% more water" {
  expect tables(wet_wedge_quarry()) == """
      Pair     Result           Trend/plunge  Width m  Depth m  Volume m3  Safety  Verdict
      J1 + J2  lifted by water  179/65            5.3      2.4       25.3    0.00  FAILS

      Bolting  Drill from  Trend/plunge  Force kN  Bolts  Tension each kN
      J1 + J2  face        359/-4          1200.7      5            240.2  drain it: bolted for 25% more water
    """
}

test "a lifted slab is bolted for 25% more water" {
  expect tables(slab_quarry(110.0, water: 25.0)) == """
      Pair          Result                Trend/plunge  Width m  Depth m  Volume m3  Safety  Verdict
      J1 + Bedding  no wedge: level line

      Slab     Result           Trend/plunge  Safety  Verdict
      J1 slab  lifted by water  110/60          0.00  FAILS

      Bolting             Drill from  Trend/plunge  Force kN  Bolts  Tension each kN
      J1 slab, per metre  face        290/-25          418.5      2            209.3  drain it: bolted for 25% more water
    """
}

test "the forces on a lifted slab are those at the site's own pressure" {
  expect tables(slab_quarry(180.0, water: 25.0), shows_forces: true) == """
      Pair          Result                Trend/plunge  Width m  Depth m  Volume m3  Safety  Verdict
      J1 + Bedding  no wedge: level line

      Slab     Result           Trend/plunge  Safety  Verdict
      J1 slab  lifted by water  180/60          0.00  FAILS

      Forces, kN          Weight  Water 1  Water 2  Normal 1  Normal 2  Driving  Friction
      J1 slab, per metre   399.4    346.4      0.0       0.0       0.0    375.7       0.0

      Bolting             Drill from  Trend/plunge  Force kN  Bolts  Tension each kN
      J1 slab, per metre  face        000/-25          418.5      2            209.3  drain it: bolted for 25% more water
    """
}

test "a slab that 25% more water would lift is bolted for that" {
  expect tables(slab_quarry(110.0, water: 14.0)) == """
      Pair          Result                Trend/plunge  Width m  Depth m  Volume m3  Safety  Verdict
      J1 + Bedding  no wedge: level line

      Slab     Result        Trend/plunge  Safety  Verdict
      J1 slab  slides on J1  110/60          0.01  FAILS

      Bolting             Drill from  Trend/plunge  Force kN  Bolts  Tension each kN
      J1 slab, per metre  face        290/-35          331.6      2            165.8  drain it: bolted for 25% more water
    """
}

// Ten bolts would hold it at 30 kPa, and leave it at 0.83 at 33 kPa.
test "so is a wedge" {
  joints = [
    named("J1", joint(70.0, 215.0, 35.0, water: 30.0)),
    named("J2", joint(25.0, 140.0, 25.0, water: 30.0)),
  ]
  expect tables(quarry_of(joints, bench(60.0, 180.0, 8.0), rock: 26.0, bolts: 250)) == """
      Pair     Result        Trend/plunge  Width m  Depth m  Volume m3  Safety  Verdict
      J1 + J2  slides on J2  135/25           19.7      7.5      196.8    0.10  FAILS

      Bolting  Drill from  Trend/plunge  Force kN  Bolts  Tension each kN
      J1 + J2  face        357/-2          2971.9     12            247.7  drain it: bolted for 25% more water
    """
}

test "only the blocks that water can lift are bolted for more water" {
  joints = [
    named("J1", joint(62.0, 171.0, 35.0, water: 30.0)),
    named("J2", joint(55.0, 250.0, 30.0, water: 5.0)),
    named("J3", joint(45.0, 120.0, 33.0)),
  ]
  quarry = quarry_of(joints, bench(70.0, 180.0, 15.0), rock: 26.0, bolts: 250, target: 1.3)
  expect tables(quarry) == """
      Pair     Result                          Trend/plunge  Width m  Depth m  Volume m3  Safety  Verdict
      J1 + J2  slides on J2                    220/51           25.7      3.8      247.3    0.08  FAILS
      J1 + J3  lifted by water at 9% pressure  113/45            2.3      0.4        2.4    0.00  FAILS
      J2 + J3  slides on both                  180/26           23.4     24.8     1449.1    1.68  ok

      Slab     Result           Trend/plunge  Safety  Verdict
      J1 slab  lifted by water  171/62          0.00  FAILS

      Bolting             Drill from  Trend/plunge  Force kN  Bolts  Tension each kN
      J1 + J2             face        018/-10         5505.2     23            239.4
      J1 + J3             face        044/-25          268.1      2            134.1  drain it: bolted for 25% more water
      J1 slab, per metre  face        351/-18          596.6      3            198.9  drain it: bolted for 25% more water
    """
}

test "a lifted wedge is bolted for both pressures, if the best for more water wouldn't hold it" {
  joints = [
    named("J1", joint(24.0, 159.0, 32.0)),
    named("J2", joint(36.0, 123.0, 24.0, water: 30.0)),
  ]
  quarry = quarry_of(joints, bench(66.0, 112.0, 15.0), rock: 26.0, bolts: 250, target: 1.0)
  expect tables(quarry) == """
      Pair     Result           Trend/plunge  Width m  Depth m  Volume m3  Safety  Verdict
      J1 + J2  lifted by water  177/23           34.0      8.1      686.3    0.00  FAILS

      Slab     Result        Trend/plunge  Safety  Verdict
      J2 slab  slides on J2  123/36          0.39  FAILS

      Bolting             Drill from  Trend/plunge  Force kN  Bolts  Tension each kN
      J1 + J2             face        289/-35        10281.6     42            244.8  drain it: bolted for 25% more water
      J2 slab, per metre  face        303/-12          877.7      4            219.5
    """
}

test "a lifted slab with no friction gets no bolts" {
  expect tables(slab_quarry(150.0, water: 25.0, friction: 0.0)) == """
      Pair          Result                Trend/plunge  Width m  Depth m  Volume m3  Safety  Verdict
      J1 + Bedding  no wedge: level line

      Slab     Result           Trend/plunge  Safety  Verdict
      J1 slab  lifted by water  150/60          0.00  FAILS

      Bolting             Drill from  Trend/plunge  Force kN  Bolts  Tension each kN
      J1 slab, per metre  -           -                    -      -                -  drain it: no bolts are advised
    """
}

// Bolts along 290° drag the slab along the face to one side or the other, and it has little
// friction for that. So it needs more force than one that faces 110° exactly.
test "a slab's bolts allow for pulling it sideways, to either side" {
  quarry = Site {
    ..slab_quarry(each(109.6, 110.4), water: 25.0, friction: 5.0),
    target_safety_factor: 3.0,
  }

  expect_bolting_table(quarry)
  row = row_of(bolting_table(wedges_report.render(quarry, false)), "J1 slab, per metre")
  expect row[..5].join(" ") == "face 290/-14 496.2 2 248.1"
}

// A quarter more water in the floor would jam this wedge under its rough roof, with no bolts.
test "a lifted wedge is bolted even if more water would hold it" {
  joints = [
    named("Roof", joint(20.0, 100.0, friction: 89.0)),
    named("Floor", joint(15.0, 170.0, water: 70.0)),
  ]
  row = row_of(
    bolting_table(
      wedges_report.render(quarry_of(joints, bench(90.0, 180.0), rock: 25.0, bolts: 100), false)
    ),
    "Roof + Floor",
  )
  expect row.join(" ") == "face 058/-6 26354.1 264 99.9 drain it: bolted for 25% more water"
}

// The claims say that bolts are advised whenever they pass the check, but not that any ever do.
test "over nine in ten lifted blocks on drawn sites are advised bolts" {
  set_time_limit(120s)
  var lifted = 0, bolted = 0
  for seed in 0..4_000 {
    for block in samples.random_blocks(u32(seed)) {
      if block.solve(block.load()).sliding is not :lifted { continue }
      lifted += 1
      if bolts.advise(block, 1.5, 100) is some(:drain_and_bolt(_)) { bolted += 1 }
    }
  }

  expect lifted > 1_000 and 10 * bolted > 9 * lifted
}

// A pull at θ to a slab's joint needs (W sin(ψ - φ) + U sin φ) / cos(θ - φ), where φ is the reduced
// friction angle. It mustn't drag the slab uphill either. That sets a least force if it's inside
// the friction cone, and otherwise a greatest, which rounding up can pass.
test "a lifted slab's bolts have the force that's found by hand for 25% more water" {
  water = F64(each(15..=80))
  (dip, angle) = (60.0.to_radians(), (35.0.to_radians().tan() / 1.5).atan())
  weight = 26.0 * 12.0 * 12.0 / 2.0 * (1.0 / dip.tan() - 1.0 / 70.0.to_radians().tan())
  uplift = 1.25 * water * 12.0 / dip.sin()
  (down, away) = (weight * dip.sin(), uplift - weight * dip.cos())
  forces = List.filled_by(89, at => F64(at + 1).to_radians()).filter_map(lean => {
    stops_slide = (weight * (dip - angle).sin() + uplift * angle.sin()) / (lean - angle).cos()
    uphill_limit = (away * angle.tan() - down) / (lean.sin() * angle.tan() - lean.cos())
    if lean.tan() * angle.tan() > 1.0 { return max(stops_slide, uphill_limit) }

    count = (stops_slide / 250.0).ceil()
    printed = count * (10.0 * stops_slide / count).ceil() / 10.0
    if printed <= uphill_limit { stops_slide } else { none }
  })

  row = row_of(
    bolting_table(wedges_report.render(slab_quarry(110.0, water), false)),
    "J1 slab, per metre",
  )
  expect number(row[2]).is_near((forces.min() else panic("no force")) + 0.05, 0.05)
}
