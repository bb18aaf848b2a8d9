// Joints, benches and sites for the other tests.
import random
import ./balance { Block }
import ./site { Bench, JointSet, Rig, Site }
import ./survey
import ./wedge

pub fn joint(dip: F64, dip_direction: F64, friction: F64 = 30.0, water: F64 = 0.0) -> JointSet {
  JointSet {
    name: "{dip}/{dip_direction}",
    dip,
    dip_direction,
    friction_angle: friction,
    water_pressure_kpa: water,
  }
}

pub fn bench(slope: F64, dip_direction: F64, height: F64 = 10.0) -> Bench {
  Bench { name: "Bench", height_m: height, slope, dip_direction }
}

pub fn named(name: Str, take set: JointSet) -> JointSet { JointSet { ..set, name } }

// `rock` is in kN/m3, and `bolts` is each one's capacity in kN. The owner's examples mostly have 26
// and 250, and sites that are worked out by hand have the rounder 25 and 100.
pub fn quarry_of(
  joint_sets: [JointSet],
  only: Bench,
  rock: F64,
  bolts: Int,
  target: F64 = 1.5,
) -> Site {
  Site {
    rock_weight_kn_m3: rock,
    bolt_capacity_kn: bolts,
    target_safety_factor: target,
    joint_sets,
    benches: [only],
  }
}

// A third of the numbers are multiples of `round`, which makes ties and right angles common.
fn draw(edit rng: random.Rng, low: Int, high: Int, round: Int) -> F64 {
  if rng.below(3) == 0 {
    return F64(low + round * rng.below((high - low) / round + 1))
  }

  F64(low) + F64(high - low) * rng.float()
}

// Returns a site with one bench. Half of its joints are wet.
pub fn random_site(seed: u32, joint_count: Size) -> Site {
  var rng = random.new(seed), joints = List<JointSet>()
  for _ in 0..joint_count {
    dip = draw(edit rng, 0, 90, 15)
    dip_direction = draw(edit rng, 0, 360, 45)
    friction = draw(edit rng, 0, 60, 15)
    water = if rng.chance(0.5) { draw(edit rng, 0, 60, 10) } else { 0.0 }
    joints.push(joint(dip, dip_direction, friction, water))
  }

  slope = draw(edit rng, 30, 90, 15)
  dip_direction = draw(edit rng, 0, 360, 45)
  quarry_of(joints, bench(slope, dip_direction, draw(edit rng, 5, 30, 5)), rock: 25.0, bolts: 100)
}

// Returns a site whose joints dip much the same way, with very different water. So its wedges are
// narrow, and the water in one joint often presses them onto the other.
pub fn narrow_site(seed: u32, joint_count: Size) -> Site {
  var rng = random.new(seed), joints = List<JointSet>()
  for _ in 0..joint_count {
    dip = draw(edit rng, 30, 65, 5)
    dip_direction = draw(edit rng, 195, 240, 5)
    friction = draw(edit rng, 25, 60, 5)
    water = pick(edit rng, [0.0, 1.0, 5.0, 50.0]) * rng.float()
    joints.push(joint(dip, dip_direction, friction, water))
  }

  quarry_of(
    joints,
    bench(draw(edit rng, 55, 90, 5), 180.0, draw(edit rng, 5, 30, 5)),
    rock: 25.0,
    bolts: 100,
  )
}

// Returns a site of two gentle, rough, wet joints that dip toward whole degrees at most 2° apart.
// So a face can run along each in turn, and the wedge between them changes quickly.
pub fn bedded_site(seed: u32) -> Site {
  var rng = random.new(seed), joints = List<JointSet>()
  for dip in [draw(edit rng, 5, 15, 5), draw(edit rng, 20, 30, 5)] {
    dip_direction = pick(edit rng, [359.0, 0.0, 1.0])
    water = draw(edit rng, 0, 1000, 100) / dip
    joints.push(joint(dip, dip_direction, pick(edit rng, [55.0, 55.0, 65.0]), water))
  }

  quarry_of(joints, bench(draw(edit rng, 50, 90, 10), 90.0), rock: 25.0, bolts: 100)
}

// Returns a site of round numbers, whose joints are often vertical, square to each other, or just
// wet enough to float a block. So many of its forces are exactly 0, but for rounding.
pub fn round_site(seed: u32) -> Site {
  var rng = random.new(seed), joints = List<JointSet>()
  for _ in 0..8 {
    dip = pick(edit rng, [30.0, 45.0, 60.0, 90.0])
    water = pick(edit rng, [0.0, 0.0, 31.25, 62.5, 93.75, 200.0])
    joints.push(joint(dip, 45.0 * F64(rng.below(8)), water: water))
  }

  quarry_of(
    joints,
    bench(pick(edit rng, [60.0, 90.0]), 15.0 * F64(rng.below(24))),
    rock: 25.0,
    bolts: 100,
  )
}

// Names the joint sets J0, J1 and so on.
pub fn numbered(take drawn: Site) -> Site {
  var quarry = drawn
  for at, edit set in quarry.joint_sets { set.name = "J{at}" }
  quarry
}

// Returns the whole quarry, turned clockwise.
pub fn turned(take quarry: Site, degrees: F64) -> Site {
  var after = quarry
  for edit set in after.joint_sets {
    set.dip_direction = (set.dip_direction + degrees).floor_mod(360.0)
  }

  for edit face in after.benches {
    face.dip_direction = (face.dip_direction + degrees).floor_mod(360.0)
  }

  after
}

pub fn is_close(a: F64, b: F64) -> Bool { (a - b).abs() <= 1e-6 * (1.0 + b.abs()) }

// Returns the wedge's block, in rock of 25 kN/m3.
pub fn block_of(first: JointSet, second: JointSet, face: Bench) -> Block? {
  :freed(shape) = wedge.build(first, second, face, 5.0) else return none
  Block.of_wedge(shape, first, second, 25.0)
}

// A wedge or a slab, under its name in a table of bolts. `joints` has its joint sets' positions.
pub data NamedBlock { name: Text, block: Block, joints: List<Int> }

// Returns the wedges and then the slabs on the site's first bench. The reports are checked against
// this list, so it doesn't use their own.
pub fn blocks_on(quarry: Site) -> List<NamedBlock> {
  (sets, face) = (quarry.joint_sets, quarry.benches[0])
  var found = List<NamedBlock>()
  for pair in survey.pairs(quarry, face) {
    :free(shape, free) = pair.class else continue
    suffix = if shape.width is none { ", per metre" } else { "" }
    name = "{sets[pair.first].name} + {sets[pair.second].name}{suffix}"
    found.push(NamedBlock { name, block: free.block, joints: [pair.first, pair.second] })
  }

  for slab in survey.slabs(quarry, face) {
    name = "{sets[slab.joint].name} slab, per metre"
    found.push(NamedBlock { name, block: slab.free.block, joints: [slab.joint] })
  }

  found
}

pub fn random_blocks(seed: u32) -> List<Block> {
  blocks_on(random_site(seed, 8)).map(each => each.block)
}

pub fn narrow_blocks(seed: u32) -> List<Block> {
  blocks_on(narrow_site(seed, 4)).map(each => each.block)
}

fn pick(edit rng: random.Rng, choices: [F64]) -> F64 {
  rng.choice(choices) else panic("no choices")
}

// Returns a site whose numbers are at the ends of their ranges, or a hair from a degenerate wedge.
pub fn extreme_site(seed: u32) -> Site {
  var rng = random.new(seed), joints = List<JointSet>()
  slope = pick(edit rng, [1.0, 45.0, 89.99, 90.0])
  for _ in 0..6 {
    hair = pick(edit rng, [0.0, 2e-6, 0.0101, 0.02, 0.5, 1.0])
    dip = pick(edit rng, [hair, slope - hair, 30.0, 90.0 - hair])
    dip_direction = pick(edit rng, [hair, 360.0 - hair, 90.0 + hair, 180.0 + hair, 300.0])
    friction = pick(edit rng, [0.0, 1e-7, 1e-3, 30.0, 89.0])
    joints.push(joint(dip, dip_direction, friction, pick(edit rng, [0.0, 0.0, 1e-6, 10.0, 1e4])))
  }

  Site {
    ..quarry_of(
      joints,
      bench(slope, 0.0, pick(edit rng, [0.1, 10.0, 1000.0])),
      rock: 25.0,
      bolts: 100,
    ),
    target_safety_factor: pick(edit rng, [1.0, 1.5, 10.0]),
    parallel_below: 1.0,
  }
}

// Returns the site with another rig and other bolts.
pub fn with_random_rig(take quarry: Site, seed: u32) -> Site {
  var rng = random.new(~seed)
  min_plunge = rng.below(41)
  rig = Rig {
    min_plunge,
    max_plunge: min_plunge + rng.below(91 - min_plunge),
    max_length_m: pick(edit rng, [6.2, 15.0, 30.0, 100.0]),
    anchor_m: pick(edit rng, [0.5, 1.3, 2.0]),
  }

  Site { ..quarry, rig, bolt_capacity_kn: [100, 250, 1000, 50_000][rng.below(4)] }
}

// Returns a site of J1, J2 and `others`. The water in J1 presses its wedge onto J2, and brings it
// up to 1.74.
pub fn pressed_wedge_site(others: [JointSet]) -> Site {
  joints = [
    named("J1", joint(45.0, 225.0, 40.0, water: 30.0)),
    named("J2", joint(45.0, 211.0, 40.0, water: 5.0)),
  ]
  quarry_of(copy joints[..] + others, bench(80.0, 180.0, 15.0), rock: 26.0, bolts: 250)
}
