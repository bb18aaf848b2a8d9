// Follows a block as its water falls or rises. Each joint has the same share of the site's
// pressure.
import vectors { vec3 }
import ./balance { Balance, Block }
import ./compass { Vector }
import ./site { Target }

pub const no_pull = vec3(0.0, 0.0, 0.0)

// The target only divides friction, which leaves no margin against uplift. So a block that this
// much more water could lift is bolted for that.
pub const extra_percent = 25

const extra_share = 1.0 + F64(extra_percent) / 100.0

pub fn balance_at(share: F64, block: Block, pull: Vector = no_pull) -> Balance {
  block.solve(block.with_water_scaled(share).load() + pull)
}

// The block could be at its weakest at that share: with the site's own pressures, with none, at
// `wettest`, or where a joint could take hold or let go. That it's no weaker anywhere else is only
// tested. A block with no water is the same at every share.
pub spec fn is_critical(share: F64, wettest: F64, block: Block, pull: Vector) -> Bool {
  identical(share, 1.0)
    or (not block.is_dry()
      and (identical(share, 0.0)
        or identical(share, wettest)
        or (0.0 < share < wettest
          and any each in block.turning_shares(pull) { identical(each, share) })))
}

pub spec fn meets_at_critical_shares(
  wettest: F64,
  block: Block,
  pull: Vector,
  target: F64,
) -> Bool {
  opaque
  every share: F64 {
    if is_critical(share, wettest, block, pull) { meets_at_share(share, block, pull, target) }
  }
}

pub spec fn meets_at_share(share: F64, block: Block, pull: Vector, target: F64) -> Bool {
  opaque
  balance_at(share, block, pull).meets(target)
}

fn critical_shares(wettest: F64, block: Block, pull: Vector) -> List<F64> {
  claim every share in result { is_critical(share, wettest, block, pull) }
  claim every share: F64 {
    if is_critical(share, wettest, block, pull) {
      any each in result { identical(each, share) }
    }
  }

  if block.is_dry() { return [1.0] }
  var shares = block.turning_shares(pull).filter(share => 0.0 < share < wettest)
  shares.extend([0.0, 1.0])
  if wettest != 1.0 { shares.push(wettest) }
  shares
}

// A block's balance at a share of its water.
pub data Case { share: F64, balance: Balance }

// Safety factors are equal if one is no more than this many times the other.
const tie_ratio = 1.0 + 1e-9

// Returns the share from 0 to 1 with the least safety factor, or the wettest of equals.
pub fn weakest(block: Block, pull: Vector = no_pull) -> Case {
  claim 0.0 <= result.share <= 1.0 and is_critical(result.share, 1.0, block, pull)
  claim identical(result.balance, balance_at(result.share, block, pull))
  claim every share: F64 {
    if is_critical(share, 1.0, block, pull) {
      is_no_stronger(result.balance, balance_at(share, block, pull))
    }
  }

  // A block that's said to meet its target isn't below it at any of those shares, but for rounding.
  claim every share: F64, target: Target {
    if result.balance.meets(target) and is_critical(share, 1.0, block, pull) {
      not (balance_at(share, block, pull).safety_factor() < target - 1e-7)
    }
  } by {
    tie_is_slight(
      result.balance.safety_factor(),
      balance_at(share, block, pull).safety_factor(),
      target,
    )
  }

  // `faces` asks this of every block in every direction, so a dry one skips the lists.
  if block.is_dry() {
    return Case { share: 1.0, balance: balance_at(1.0, block, pull) }
  }

  cases = critical_shares(1.0, block, pull)
    .map(share => Case { share, balance: balance_at(share, block, pull) })
  weakest_of(cases)
}

fn weakest_of(cases: [Case]) -> Case {
  require not cases.is_empty()

  claim any case in cases { identical(result, case) }
  claim every case in cases { is_no_stronger(result.balance, case.balance) }

  least = cases.min_by(case => case.balance.safety_factor()) else panic("there are cases")
  limit = least.balance.safety_factor() * tie_ratio
  var found = least
  for case in cases {
    if case.share > found.share and case.balance.safety_factor() <= limit { found = case }
  }

  found
}

spec fn is_no_stronger(one: Balance, other: Balance) -> Bool {
  not (one.safety_factor() > other.safety_factor())
    or one.safety_factor() <= other.safety_factor() * 1.000_000_001
}

proof fn tie_is_slight(given: F64, other: F64, target: Target) {
  claim if given >= target - 1e-8 and (not (given > other) or given <= other * 1.000_000_001) {
    not (other < target - 1e-7)
  }

  cases 0.0 <= other <= 10.0
}

// Returns whether any share up to `extra_share` lifts the block.
pub fn can_lift(block: Block) -> Bool {
  claim result == any share: F64 {
    is_critical(share, 1.25, block, no_pull) and balance_at(share, block).sliding is :lifted
  }

  critical_shares(extra_share, block, no_pull)
    .any(share => balance_at(share, block).sliding is :lifted)
}

// How much water a block's bolts have to allow for, as the greatest share that they hold it at.
pub table Allowance | wettest_share: F64 {
  site_pressures    | 1.0
  to_be_drained     | extra_share
}

// This is the one rule for single blocks' bolts and for patterns. `is_ok` says that the block meets
// its target without bolts, and `can_be_lifted` is what `can_lift` says of it.
pub fn allowance(is_ok: Bool, can_be_lifted: Bool) -> Allowance {
  claim (result is :to_be_drained) == (not is_ok and can_be_lifted)
  claim result.wettest_share == if not is_ok and can_be_lifted { 1.25 } else { 1.0 }

  if not is_ok and can_be_lifted { :to_be_drained } else { :site_pressures }
}
