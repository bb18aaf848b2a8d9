// Follows a block as its water falls or rises. Each joint has the same share of the site's
// pressure.
import vectors { vec3 }
import ./balance { Balance, Block }
import ./compass { Vector }

pub const no_pull = vec3(0.0, 0.0, 0.0)

// The target only divides friction, which leaves no margin against uplift. So a block that this
// much more water could lift is bolted for that.
pub const extra_percent = 25

pub const extra_share = 1.0 + F64(extra_percent) / 100.0

pub fn balance_at(share: F64, block: Block, pull: Vector = no_pull) -> Balance {
  block.solve(block.with_water_scaled(share).load() + pull)
}

// Returns the shares up to `wettest` at which the block could be at its weakest.
fn shares_to_try(wettest: F64, block: Block, pull: Vector) -> List<F64> {
  var shares = block.turning_shares(pull).filter(share => 0.0 < share < wettest)
  shares.extend([0.0, 1.0, wettest])
  shares
}

// A block's balance at a share of its water.
pub data Case { share: F64, balance: Balance }

// Safety factors are equal if one is no more than this many times the other.
const tie_ratio = 1.0 + 1e-9

// Returns the share from 0 to 1 with the least safety factor, or the wettest of equals.
pub fn weakest(block: Block, pull: Vector = no_pull) -> Case {
  claim 0.0 <= result.share <= 1.0
  claim identical(result.balance, balance_at(result.share, block, pull))

  cases = shares_to_try(1.0, block, pull)
    .map(share => Case { share, balance: balance_at(share, block, pull) })
  least = cases.map(case => case.balance.safety_factor()).min() else panic("a share was tried")
  ties = cases.filter(case => not (case.balance.safety_factor() > least * tie_ratio))
  ties.max_by(case => case.share) else panic("the least is among its ties")
}

// Returns whether any share up to `extra_share` lifts the block.
pub fn can_lift(block: Block) -> Bool {
  claim if any share in [0.0, 1.0, 1.25] { balance_at(share, block).sliding is :lifted } { result }

  shares_to_try(extra_share, block, no_pull)
    .any(share => balance_at(share, block).sliding is :lifted)
}
