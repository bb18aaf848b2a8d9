// A slow, plain way to follow a block as it dries. It steps through the shares of its water, and
// homes in on each change in how it slides. It shares only the force balance with the program.
import ./balance { Balance, Block }
import ./compass { Vector }
import ./samples
import ./site { Bench, Site }
import ./water { no_pull }

pub data Sample { share: F64, balance: Balance }

pub fn sample(block: Block, pull: Vector, share: F64) -> Sample {
  Sample { share, balance: block.solve(block.with_water_scaled(share).load() + pull) }
}

// Returns the balance at many shares, from dry to `wettest`.
pub fn samples_of(block: Block, pull: Vector, wettest: F64) -> List<Sample> {
  if block.first.water_force + block.second.water_force == 0.0 {
    return [sample(block, pull, wettest)]
  }

  var found: List<Sample> = [sample(block, pull, 0.0)]
  for step in 1..=10 {
    (from, to) = (found[found.size - 1], sample(block, pull, wettest * F64(step) / 10.0))
    add_changes(edit found, block, pull, from, to)
    found.push(to)
  }

  found
}

// Just as a joint lets go, the balance ignores its last trace of force, which a rough joint makes
// worth a part in 10^7. So this doesn't keep the side where a block has left both joints for one.
fn add_changes(edit found: List<Sample>, block: Block, pull: Vector, from: Sample, to: Sample) {
  if from.balance.sliding == to.balance.sliding { return }
  if to.share - from.share <= 1e-15 * to.share {
    found.push(from)
    if from.balance.sliding is not :on_both or to.balance.sliding is :lifted { found.push(to) }
    return
  }

  middle = sample(block, pull, (from.share + to.share) / 2.0)
  add_changes(edit found, block, pull, from, middle)
  add_changes(edit found, block, pull, middle, to)
}

pub fn weakest(block: Block, pull: Vector, wettest: F64) -> Balance {
  samples_of(block, pull, wettest).map(each => each.balance).min_by(each => each.safety_factor())
    else panic("no samples")
}

pub fn least_safety(block: Block, pull: Vector = no_pull, wettest: F64 = 1.0) -> F64 {
  weakest(block, pull, wettest).safety_factor()
}

// This tries the wettest first, which turns down most pulls at once.
pub fn reaches(block: Block, pull: Vector, wettest: F64, safety: F64) -> Bool {
  sample(block, pull, wettest).balance.safety_factor() >= safety
    and least_safety(block, pull, wettest) >= safety
}

// The block is below the target, and some share of its water up to 125% lifts it.
pub fn is_to_be_drained(block: Block, target: F64) -> Bool {
  least_safety(block) < target - 1e-9
    and samples_of(block, no_pull, 1.25).any(each => each.balance.sliding is :lifted)
}

// Returns the most water that the block's bolts have to hold it at.
pub fn wettest_for(block: Block, target: F64) -> F64 {
  if is_to_be_drained(block, target) { 1.25 } else { 1.0 }
}

// Counts the blocks below the target on that face, with none of the code behind `faces`.
pub fn count_weak(quarry: Site, face: Bench) -> Int {
  samples.blocks_on(Site { ..quarry, benches: [face] }).count(each => {
    not reaches(each.block, no_pull, 1.0, quarry.target_safety_factor - 1e-9)
  })
}
