import ./compass { WholeLine }
import ./samples { bench, block_of, is_close, joint, narrow_blocks, random_blocks }
import ./slab
import ./sweep

// Each metre weighs 1250 kN.
fn dry_slab(friction: F64) -> Block {
  slab.block(joint(45.0, 180.0, friction), bench(90.0, 180.0), 25.0) else panic("no slab")
}

fn force_at(plunge: Int, block: Block, limit: F64 = 1e9) -> F64? {
  least_force([Region.new(block, 1.0)], WholeLine { trend: 0, plunge }.direction(), limit)
}

fn sin(degrees: Int) -> F64 { F64(degrees).to_radians().sin() }

// A bolt at θ to a joint that dips at ψ needs W sin(ψ - φ) / cos(θ - φ). At a plunge of 15°, the
// pull runs exactly along the friction cone.
test "a slab needs the textbook's force at every plunge" {
  plunge = each(-44..75)
  force = force_at(plunge, dry_slab(30.0)) else panic("no force")
  expect is_close(force, 1250.0 * sin(15) / sin(75 - plunge))
}

test "no force holds a slab if it's pulled too far downhill, or has no friction" {
  expect force_at(each(75..=90), dry_slab(30.0)) is none
  expect force_at(each(-45, 0, 45), dry_slab(0.0)) is none
}

// 1250 sin 15° is 323.52.
test "a force over the limit isn't given" {
  expect force_at(-15, dry_slab(30.0), limit: 323.6) is not none
  expect force_at(-15, dry_slab(30.0), limit: 323.5) is none
}

// The water cancels this slab's weight, and throws it straight out with 1250 kN.
test "a pull through the very tip of the cone is found" {
  thrown = slab.block(joint(45.0, 180.0, 60.0, water: 125.0), bench(90.0, 180.0), 25.0)
  expect is_close(force_at(0, thrown else panic("no slab")) else panic("no force"), 1250.0)
}

// Returns the least friction that any of the cases has to spare, which is negative if it's short.
fn spare(cases: [Block], pull: Vector, target: Target) -> F64 {
  balances = cases.map(block => block.solve(block.load() + pull))
  balances.map(each => each.resisting() / target - each.driving).min() else panic("no cases")
}

fn expect_least(cases: [Block], direction: Vector, target: Target) {
  limit = 10.0 * cases[0].load().length()
  found = least_force(cases.map(block => Region.new(block, target)), direction, limit)
  if found is some(force) {
    expect spare(cases, direction.scale(force), target) >= -1e-8 * limit
    if force == 0.0 { return }
  }

  for step in 0..=20 {
    less = (found else limit) * 0.9999 * F64(step) / 20.0
    expect spare(cases, direction.scale(less), target) <= 1e-12 * limit
  }
}

test "the force balance agrees that the least force holds, and that no less does" (
  seed: u32,
  target: Target,
) {
  for block in random_blocks(seed) {
    for trend in 0..360 by 45 {
      for plunge in -90..=90 by 15 {
        direction = WholeLine { trend, plunge }.direction()
        expect_least([block], direction, target)
        expect_least([block, block.with_water_scaled(1.25)], direction, target)
      }
    }
  }
}

fn expect_least_up_to(wettest: F64, block: Block, direction: Vector, target: Target) {
  limit = 10.0 * block.load().length()
  found = least_force(regions_up_to(wettest, block, target), direction, limit)
  if found is some(force) {
    // With no friction, the safety factor there is 0 over next to 0.
    for each in sweep.samples_of(block, direction.scale(force), wettest) {
      expect each.balance.resisting() / target - each.balance.driving >= -1e-8 * limit
    }

    if force == 0.0 { return }
  }

  for step in 0..=10 {
    less = (found else limit) * 0.9999 * F64(step) / 10.0
    expect not sweep.reaches(block, direction.scale(less), wettest, target + 1e-6)
  }
}

test "a sweep agrees that the least force holds at every share, and that no less does" (
  seed: u32,
  target: Target,
) {
  for block in random_blocks(seed) + narrow_blocks(seed) {
    for trend in 7..360 by 45 {
      for plunge in -80..90 by 20 {
        expect_least_up_to(1.25, block, WholeLine { trend, plunge }.direction(), target)
      }
    }
  }
}

// Some force along this line has both joints let go at once, before the wedge lands on its roof.
test "no force is given that floats a wedge for just one share of its water" {
  for block in random_blocks(11) {
    expect_least_up_to(1.25, block, WholeLine { trend: 7, plunge: -80 }.direction(), 1.0)
  }
}

// The wall carries nothing, but for rounding, whether the wedge is wet or dry.
test "a dry wall that's only brushed changes no force, whichever way the quarry is turned" {
  trend = each(0..360)
  facing = F64((trend + 180) % 360)
  (floor, wall) = (joint(45.0, facing, water: 10.0), joint(90.0, (facing + 90.0).floor_mod(360.0)))
  block =
    block_of(floor, wall, bench(80.0, (facing + 30.0).floor_mod(360.0))) else panic("no wedge")
  direction = WholeLine { trend, plunge: -20 }.direction()
  force = least_force(regions_up_to(1.0, block, 1.5), direction, 1e9) else panic("no force")
  expect is_close(sweep.least_safety(block, direction.scale(force)), 1.5)
}
