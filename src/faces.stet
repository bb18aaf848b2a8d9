// Searches for a direction or a slope at which a bench avoids its worst wedges.
import ./balance { Balance }
import ./compass
import ./site { Bench, Site, Slope }
import ./survey { Pair, Slab }

pub type Source = pair(Pair) | slab(Slab)

// A wedge or a slab that a face frees.
pub data Hazard { source: Source, balance: Balance }

// `worst` is none if the face frees nothing.
pub data Outlook { face: Bench, worst: Hazard?, below_target: Int }

pub fn Outlook.is_safe(self) -> Bool { @below_target == 0 }

// Every wedge and slab on the face meets the target without bolts.
spec fn stands(site: Site, face: Bench) -> Bool {
  all_meet(survey.pairs(site, face), survey.slabs(site, face), site.target_safety_factor)
}

spec fn all_meet(pairs: [Pair], slabs: [Slab], target: F64) -> Bool {
  (every pair in pairs {
    if pair.class is :free(free) { free.balance.meets(target) }
  }) and (every slab in slabs { slab.balance.meets(target) })
}

pub fn outlook(site: Site, face: Bench) -> Outlook {
  claim result.is_safe() == stands(site, face)

  pairs = survey.pairs(site, face)
  slabs = survey.slabs(site, face)
  Outlook {
    face,
    worst: weakest(pairs, slabs),
    below_target: count_below(pairs, slabs, site.target_safety_factor),
  }
}

fn count_below(pairs: [Pair], slabs: [Slab], target: F64) -> Int {
  claim (result == 0) == all_meet(pairs, slabs, target)

  pairs.count(pair => pair.class is :free(free) and not free.balance.meets(target))
    + slabs.count(slab => not slab.balance.meets(target))
}

fn weakest(pairs: [Pair], slabs: [Slab]) -> Hazard? {
  hazards = pairs.filter_map(pair => wedge_hazard(pair))
    + slabs.map(slab => Hazard { source: :slab(slab), balance: slab.balance })
  hazards.min_by(hazard => hazard.balance.rounded_safety_factor())
}

fn wedge_hazard(pair: Pair) -> Hazard? {
  :free(free) = pair.class else return none
  Hazard { source: :pair(pair), balance: free.balance }
}

// Returns the bench's outlook toward each whole degree, starting from north.
pub fn scan(site: Site, bench: Bench) -> List<Outlook> {
  List.filled_by(360, degrees => outlook(site, Bench { ..bench, dip_direction: F64(degrees) }))
}

// Returns the safe direction that's the least turn away. If none is safe, it returns the one whose
// worst block is strongest, and then the one with the fewest blocks below the target.
pub fn best_direction(as_cut: Outlook, others: [Outlook]) -> Outlook {
  var best = as_cut
  for other in others {
    if rank(other, as_cut.face) < rank(best, as_cut.face) { best = other }
  }

  best
}

fn rank(choice: Outlook, as_cut: Bench) -> (Bool, F64, Int, F64) {
  turn = compass.turn(as_cut.dip_direction, choice.face.dip_direction).abs()
  if choice.is_safe() { return (false, 0.0, 0, turn) }
  worst = choice.worst else panic("a face that isn't safe frees something")
  (true, -worst.balance.rounded_safety_factor(), choice.below_target, turn)
}

// Tries the bench's own slope, and then each whole degree below it. It can't bisect, since a
// flatter face cuts thinner wedges, which water may lift.
pub fn steepest_safe_slope(site: Site, bench: Bench) -> Slope? {
  claim if result is some(slope) {
    slope <= bench.slope and stands(site, Bench { ..bench, slope })
  }

  // A bench that stands as it's cut isn't flattened.
  claim if stands(site, bench) { result is some(slope) and slope == bench.slope }

  // No whole degree that's steeper would do, and none at all would if there's no answer.
  claim every degrees in 1..=90 {
    if (result else 0.0) < F64(degrees) <= bench.slope {
      not stands(site, Bench { ..bench, slope: F64(degrees) })
    }
  }

  if outlook(site, bench).is_safe() { return bench.slope }
  for degrees in reverse 1..90 {
    invariant every steeper in degrees..90 {
      if F64(steeper) < bench.slope { not stands(site, Bench { ..bench, slope: F64(steeper) }) }
    }

    slope = F64(degrees)
    if slope < bench.slope and outlook(site, Bench { ..bench, slope }).is_safe() { return slope }
  }

  none
}

// A run of positions, which passes through 0 if `last` is less than `first`.
pub data Arc { first: Int, last: Int }

// Returns the runs of true in a list whose end joins its start.
pub fn arcs(flags: [Bool]) -> List<Arc> {
  var found = List<Arc>()
  for at, flag in flags {
    if not flag { continue }
    if at > 0 and flags[at - 1] {
      found[found.size - 1].last = at
    } else {
      found.push(Arc { first: at, last: at })
    }
  }

  if found.size > 1 and flags[0] and flags[flags.size - 1] {
    start = found.remove(0)
    found[found.size - 1].last = start.last
  }

  found
}
