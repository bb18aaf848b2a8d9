import ./balance { Block }
import ./samples { bench, joint, quarry_of }
import ./site { JointSet }
import ./slab
import ./wedge

fn plunges(rig: Rig, wall: Bench) -> (Int?, Int?) {
  all = allowed_aims(rig, wall).map(aim => aim.line.plunge)
  (all.first(), all.last())
}

test "the trend is opposite the bench's direction, to the nearest degree, halves up" {
  (facing, trend) =
    each((0.0, 180), (360.0, 180), (179.49, 359), (179.5, 0), (270.5, 91), (359.5, 180))
  expect allowed_aims(Rig {}, bench(70.0, facing))[0].line.trend == trend
}

test "a plunge is within the rig's limits, and enters the face at 15° or more as it's printed" {
  widest = Rig { min_plunge: 0, max_plunge: 90 }
  expect plunges(Rig {}, bench(70.0, 0.0)) == (10, 45)
  expect plunges(widest, bench(90.0, 77.0)) == (0, 75)
  expect plunges(widest, bench(90.0, 77.5)) == (0, 74)
  expect plunges(widest, bench(10.0, 77.0)) == (5, 90)
}

const face = bench(90.0, 180.0, 10.0)

fn slab_on(floor: JointSet) -> PatternBlock {
  block = slab.block(floor, face, 25.0) else panic("no slab")
  PatternBlock(ListedBlock { source: :slab(0), free: FreeBlock(block) }, face)
}

fn site_for(rig: Rig) -> Site { Site { ..quarry_of([], face, rock: 25.0, bolts: 1000), rig } }

// The slab weighs 722 kN, and bolts square to its floor need 625 × 1.5 / tan 45° - 361 = 577 kN.
// Two rows give 500 kN at most. With three, 3.9 m apart, the top one is 4.025 m from the floor.
test "a slab gets the pattern that's worked out by hand" {
  steep = slab_on(joint(60.0, 180.0, 45.0))
  (anchor_m, length) = each((1.975, "6.0"), (1.976, "6.5"))
  site = site_for(Rig { min_plunge: 30, max_plunge: 30, anchor_m })
  :drill(pattern) = choose([steep], site, face) else panic("no pattern")
  expect pattern.grid.spacing == 3.9 and pattern.grid.rows == 3
  expect pattern.length().text() == length
}

test "a bolt can be as long as the rig's limit, and no longer" {
  steep = slab_on(joint(60.0, 180.0, 45.0))
  rig = Rig { min_plunge: 30, max_plunge: 30 }
  expect choose([steep], site_for(Rig { ..rig, max_length_m: 6.5 }), face) is :drill(_)
  expect choose([steep], site_for(Rig { ..rig, max_length_m: 6.49 }), face) is :none_will_do
}

test "a block that no pattern would hold is left out" {
  (rough, smooth) = (slab_on(joint(60.0, 180.0, 45.0)), slab_on(joint(50.0, 180.0, 0.0)))
  site = site_for(Rig {})
  plan = choose([smooth, rough], site, face)
  expect plan == choose([rough], site, face)
  expect plan.verdict(rough, site) is :held(_, _) and plan.verdict(smooth, site) is :not_held
  expect choose([smooth], site, face) is :none_will_do
}

test "a rig that can't enter the face only matters if something needs bolts" {
  site = site_for(Rig { min_plunge: 80, max_plunge: 90 })
  expect choose([], site, face) is :none_needed
  expect choose([slab_on(joint(10.0, 180.0))], site, face) is :none_needed
  expect choose([slab_on(joint(60.0, 180.0))], site, face) is :none_will_do
}

test "a block that's already ok needs no length" {
  (steep, flat) = (slab_on(joint(60.0, 180.0, 45.0)), slab_on(joint(5.0, 180.0)))
  site = site_for(Rig { max_length_m: 7.0 })
  plan = choose([steep, flat], site, face)
  expect plan is :drill(_) and plan == choose([steep], site, face)
  expect plan.verdict(flat, site) is :ok_without_bolts
}

// The wedge is ok with no pull or with a whole bolt's, but 200 kN takes it down to 1.18.
test "a pattern won't do if a block that's ok would be lost while its bolts are tensioned" {
  (rough, smooth) = (joint(60.0, 40.0, 70.0, water: 25.0), joint(85.0, 10.0, 40.0, water: 15.0))
  :freed(shape) = wedge.build(rough, smooth, face, 5.0) else panic("no wedge")
  free = FreeBlock(Block.of_wedge(shape, rough, smooth, 25.0))
  sound = PatternBlock(ListedBlock { source: :wedge(0, 1, shape), free }, face)
  weak = slab_on(joint(60.0, 180.0, 45.0))
  site = site_for(Rig { min_plunge: 0, max_plunge: 0 })
  expect choose([weak], site, face) is :drill(_)
  expect choose([sound], site, face) is :none_needed
  expect choose([weak, sound], site, face) is :none_will_do
  expect choose([weak], site, face).verdict(sound, site) is :not_held
}
