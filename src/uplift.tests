// What the report prints for wedges and slabs that water lifts, or nearly lifts.
import vectors { vec3 }
import ./balance { Block }
import ./compass { Vector }
import ./report
import ./samples { bench, joint, random_site, round_site, site_with, turned }
import ./site { Bench, Capacity, JointSet, Site, Target }
import ./survey

fn named(name: Str, take set: JointSet) -> JointSet { JointSet { ..set, name } }

fn quarry_of(joint_sets: [JointSet], only: Bench, target: F64 = 1.5) -> Site {
  Site {
    rock_weight_kn_m3: 26.0,
    bolt_capacity_kn: 250,
    target_safety_factor: target,
    joint_sets,
    benches: [only],
  }
}

// The slab's weight presses on each metre of J1 with 200 kN, and 25 kPa pushes back with 346 kN.
fn slab_quarry(facing: F64, water: F64, friction: F64 = 35.0) -> Site {
  joints = [
    named("J1", joint(60.0, facing, friction, water)),
    named("Bedding", joint(10.0, (facing + 180.0).floor_mod(360.0))),
  ]
  quarry_of(joints, bench(70.0, facing, 12.0))
}

test "a lifted slab is said to be lifted whichever way it looks" {
  text = report.wedges(slab_quarry(F64(each(0..360)), water: 25.0), false)
  expect text.contains("J1 slab  lifted by water") and text.contains("drain it")
}

// The vertical joint is square to the wet one, so neither weight nor water pushes on it.
test "a lifted wedge isn't said to slide on a wall that it only brushes" {
  joints = [joint(45.0, 0.0, water: 200.0), joint(90.0, 90.0)]
  quarry = turned(site_with(joints, bench(80.0, 30.0)), F64(each(0..360)))
  expect report.wedges(quarry, false).contains("45/0 + 90/90  lifted by water")
}

// The slab's weight presses on its joint with 62.5 kPa.
test "a slab that water just floats is lifted, and slides with any less" {
  facing = F64(each(0..360))
  for (water, expected) in [(62.5, "lifted by water"), (62.499, "slides on J1")] {
    joints = [named("J1", joint(45.0, facing, water: water)), joint(0.0, 0.0)]
    text = report.wedges(site_with(joints, bench(90.0, facing)), false)
    expect text.contains("J1 slab  {expected}")
  }
}

// Returns the words after the block's name in the bolting table.
fn bolt_row(text: Str, name: Str) -> List<Text> {
  (_, some(bolting)) = text.cut_text("\n  Bolting ") else panic("no bolting table")
  row = bolting.lines().filter_map(line => line.strip_prefix("  {name}  ")).first()
  (row else panic("no row for {name}")).words().map(word => "{word}")
}

fn number(text: Str?) -> F64 { text?.to_float() else panic("not a number") }

// Reads the bolts' pull from the printed direction, count and tension, as the engineer would.
fn printed_pull(row: [Text]) -> Vector {
  (bearing, angle) = row[1].cut('/')
  (trend, plunge) = (number(bearing).to_radians(), number(angle).to_radians())
  vec3(plunge.cos() * trend.sin(), plunge.cos() * trend.cos(), -plunge.sin())
    .scale(number(row[3]) * number(row[4]))
}

fn wet_wedge_quarry() -> Site {
  joints = [
    named("J1", joint(70.0, 140.0, 32.0, water: 30.0)),
    named("J2", joint(72.0, 225.0, 30.0, water: 30.0)),
  ]
  quarry_of(joints, bench(75.0, 180.0, 12.0))
}

test "a lifted wedge is held by its bolts as they're printed" {
  quarry = wet_wedge_quarry()
  :free(free) = survey.pairs(quarry, quarry.benches[0])[0].class else panic("no wedge")
  pull = printed_pull(bolt_row(report.wedges(quarry, false), "J1 + J2"))
  expect free.block.solve(free.block.load() + pull).safety_factor() >= 1.5
}

// A slab rests on one plane, and only friction stops it from moving any way along that.
fn slab_safety(slab: Block, pull: Vector) -> F64 {
  load = slab.load() + pull
  normal = -load.dot(slab.first.inward)
  max(normal, 0.0) * slab.first.grip / (load + slab.first.inward.scale(normal)).length()
}

// Every lifted block has a row, which says to drain it. Any bolts there have to hold it.
fn expect_printed_bolts_hold(take drawn: Site) {
  var quarry = drawn
  for at, edit set in quarry.joint_sets { set.name = "J{at}" }
  (face, least) = (quarry.benches[0], quarry.target_safety_factor - 1e-9)
  text = report.wedges(quarry, false)
  for pair in survey.pairs(quarry, face) {
    :free(free) = pair.class else continue
    if free.balance.sliding is not :lifted { continue }
    row = bolt_row(text, "J{pair.first} + J{pair.second}")
    expect row[5] == "drain"
    if row[0] == "-" { continue }
    expect free.block.solve(free.block.load() + printed_pull(row)).safety_factor() >= least
  }

  for slab in survey.slabs(quarry, face) {
    if slab.balance.sliding is not :lifted { continue }
    row = bolt_row(text, "J{slab.joint} slab, per metre")
    expect row[5] == "drain"
    if row[0] != "-" { expect slab_safety(slab.block, printed_pull(row)) >= least }
  }
}

test "any bolts that are printed for a lifted wedge or slab hold it" (
  seed: u32,
  target: Target,
  capacity: Capacity,
) {
  for drawn in [random_site(seed, 8), round_site(seed)] {
    expect_printed_bolts_hold(drawn)
    expect_printed_bolts_hold(Site {
      ..drawn,
      target_safety_factor: target,
      bolt_capacity_kn: capacity,
    })
  }
}
