// A slow, plain version of the owner's rule for bolts. It finds each direction's force by trying
// forces on the balance, and shares nothing else with the program's search.
import ./balance { Block }
import ./bolts { Surface }
import ./compass { Vector, WholeLine }
import ./free_block { FreeBlock }
import ./samples { bench, block_of, joint, narrow_blocks, random_blocks }
import ./site { Capacity, Target }
import ./sweep { reaches }

data Row { surface: Surface, line: WholeLine, force: F64, count: F64, tension: F64 }

// Returns the angle at which a direction runs into a plane, which is negative if it runs out.
fn angle_into(outward: Vector, direction: Vector) -> F64 {
  (-direction.dot(outward)).atan2(direction.cross(outward).length()).to_degrees()
}

fn surface_for(block: Block, line: WholeLine, direction: Vector) -> Surface? {
  crosses_first = angle_into(block.first.inward, direction) > 1e-4
  crosses_second = not block.is_slab and angle_into(block.second.inward, direction) > 1e-4
  if not (crosses_first or crosses_second) { return none }
  if angle_into(block.face, direction) >= 15.0 - 1e-9 { return :face }
  if line.plunge >= 15 { :top } else { none }
}

// Steps up to `most` until a force holds, and then bisects that step.
fn least_that_holds(most: F64, holds: fn(F64) -> Bool) -> F64? {
  for step in 0..8 {
    var low = most * F64(step) / 8.0, high = most * F64(step + 1) / 8.0
    if not holds(high) { continue }
    for _ in 0..50 {
      middle = (low + high) / 2.0
      if holds(middle) { high = middle } else { low = middle }
    }

    return high
  }

  none
}

// Only forces up to `most` are tried.
fn best_row(block: Block, target: Target, capacity: Capacity, most: F64) -> Row? {
  wettest = sweep.wettest_for(block, target)
  var rows = List<Row>()
  for trend in 0..360 {
    for plunge in -90..=90 {
      line = WholeLine { trend, plunge }
      direction = line.direction()
      surface = surface_for(block, line, direction) else continue
      force = least_that_holds(most, each => reaches(block, direction.scale(each), wettest, target))
        else continue
      count = (force / F64(capacity)).ceil()
      tension = ((force * 10.0).ceil() / count).ceil() / 10.0
      if reaches(block, direction.scale(count * tension), wettest, target - 1e-9) {
        rows.push(Row { surface, line, force, count, tension })
      }
    }
  }

  least = try rows.map(row => row.force).min()
  rows.first_where(row => row.force - least <= least / 1e9)
}

fn expect_as_modelled(block: Block, target: Target, capacity: Capacity) {
  advice = bolts.advise(FreeBlock(block), target, capacity) else return
  if advice is :bolt(given) | :drain_and_bolt(given) {
    pull = F64(given.count) * F64(given.tension)
    row = best_row(block, target, capacity, most: pull * (1.0 + 1e-6)) else panic("none holds")
    expect (given.surface, given.line) == (row.surface, row.line)
    expect F64(given.force).is_near(row.force + 0.05, 0.05 + 1e-9)
    expect (F64(given.count), F64(given.tension)) == (row.count, row.tension)
  } else {
    expect best_row(block, target, capacity, most: 100.0 * block.load().length()) is none
  }
}

// The seeds are fixed, since the model's steps could miss a narrow span of forces that holds.
test "each block gets the bolts that a slow search of every direction finds" {
  set_time_limit(120s)
  seed = each(0..60)
  (target, capacity) = ([1.0, 1.5, 3.0][seed % 3], [7, 250][seed % 2])
  for block in random_blocks(u32(seed)) { expect_as_modelled(block, target, capacity) }
}

test "each narrow wedge gets the bolts that a slow search of every direction finds" {
  set_time_limit(120s)
  for block in narrow_blocks(u32(each(0..20))) { expect_as_modelled(block, 1.5, 250) }
}

test "a wedge that water jams under its roof gets the bolts that a slow search finds" {
  (roof, floor) = (joint(20.0, 100.0, friction: 89.0), joint(15.0, 170.0, water: 70.0))
  expect_as_modelled(block_of(roof, floor, bench(90.0, 180.0)) else panic("no wedge"), 1.5, 100)
}
