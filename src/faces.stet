// Searches for a direction or a slope at which a bench avoids its worst wedges.
import ./balance { Balance }
import ./compass
import ./gaps
import ./site { Bearing, Bench, Site, Slope, Target }
import ./survey { ListedBlock, Pair, Slab }

// `worst` is none if the face frees nothing.
pub data Outlook { face: Bench, worst: ListedBlock?, below_target: Int }

pub fn Outlook.is_safe(self) -> Bool { @below_target == 0 }

// Every wedge and slab on the face meets the target without bolts.
spec fn needs_no_bolts(site: Site, face: Bench) -> Bool {
  opaque
  all_are_ok(survey.pairs(site, face), survey.slabs(site, face), site.target_safety_factor)
}

spec fn all_are_ok(pairs: [Pair], slabs: [Slab], target: F64) -> Bool {
  (every pair in pairs {
    if pair.class is :free(_, free) { free.weakest.balance.meets(target) }
  }) and (every slab in slabs { slab.free.weakest.balance.meets(target) })
}

pub fn outlook(site: Site, face: Bench) -> Outlook {
  claim result.is_safe() == needs_no_bolts(site, face)
  claim identical(result.face, face)

  // The report says that nothing can slide if there's no worst block.
  claim if result.worst is none { result.is_safe() }

  // No wedge or slab on the face prints as weaker than the worst.
  claim if result.worst is some(worst) {
    none_is_weaker(survey.pairs(site, face), survey.slabs(site, face), worst.free.weakest.balance)
  }

  // On a face that needs bolts, the block that's named as the worst is one that needs them.
  claim if result.worst is some(worst) {
    worst.free.weakest.balance.meets(site.target_safety_factor) == result.is_safe()
  }

  pairs = survey.pairs(site, face)
  slabs = survey.slabs(site, face)
  Outlook {
    face,
    worst: weakest(pairs, slabs, site.target_safety_factor),
    below_target: count_below(pairs, slabs, site.target_safety_factor),
  }
}

fn count_below(pairs: [Pair], slabs: [Slab], target: Target) -> Int {
  claim (result == 0) == all_are_ok(pairs, slabs, target)

  pairs.count(pair => pair.class is :free(_, free) and not free.is_ok(target))
    + slabs.count(slab => not slab.free.is_ok(target))
}

fn weakest(pairs: [Pair], slabs: [Slab], target: Target) -> ListedBlock? {
  claim (result is none)
    == (slabs.is_empty() and every pair in pairs { pair.class is :no_wedge(_) })
  claim if result is some(worst) { none_is_weaker(pairs, slabs, worst.free.weakest.balance) }
  claim if result is some(worst) {
    worst.free.weakest.balance.meets(target) == all_are_ok(pairs, slabs, target)
  }

  var blocks = survey.blocks(pairs, slabs)

  prove (every each in blocks { each.free.is_ok(target) }) == all_are_ok(pairs, slabs, target)
  prove every a: Balance, b: Balance {
    if a.meets(target) and not b.meets(target) { not is_weaker(a, b) }
  } by {
    rounding_keeps_order(a, b, target)
  }

  // Two blocks can print the same, and be on either side of a target such as 1.333.
  if blocks.any(each => not each.free.is_ok(target)) {
    blocks.retain(each => not each.free.is_ok(target))
  }

  blocks.min_by(each => each.free.weakest.balance.rounded_safety_factor())
}

spec fn none_is_weaker(pairs: [Pair], slabs: [Slab], worst: Balance) -> Bool {
  (every pair in pairs {
    if pair.class is :free(_, free) { not is_weaker(free.weakest.balance, worst) }
  }) and (every slab in slabs { not is_weaker(slab.free.weakest.balance, worst) })
}

// Blocks are compared by their safety factors as they're printed.
spec fn is_weaker(one: Balance, other: Balance) -> Bool {
  one.rounded_safety_factor() < other.rounded_safety_factor()
}

// A block that meets a target never prints as weaker than one that doesn't.
proof fn rounding_keeps_order(strong: Balance, weak: Balance, target: F64) {
  claim if strong.meets(target) and not weak.meets(target) { not is_weaker(strong, weak) }
}

type Degree = Int where 0 <= it < 360

// A bench is turned this many degrees inside both ends of a safe range, if it can be.
const margin = 2

// What turning a bench would do.
pub data Directions {
  as_cut: Outlook,
  best: Outlook,
  has_no_margin: Bool,  // The best is a turn into a safe range that's too narrow for the margin.
  safe: List<Arc>,
  outlooks: List<Outlook>,  // each whole degree, starting from north
  weak: List<Bearing>,      // other directions that were found to need bolts
}

spec fn facing(bench: Bench, degrees: Degree) -> Bench {
  Bench { ..bench, dip_direction: F64(degrees) }
}

// How far the bench has to turn to become that face.
spec fn turn_to(face: Bench, bench: Bench) -> F64 {
  compass.turn(bench.dip_direction, face.dip_direction).abs()
}

pub fn directions(site: Site, bench: Bench) -> Directions {
  claim identical(result.as_cut, outlook(site, bench))
  claim result.outlooks.size == 360
  claim every degrees in 0..360 {
    identical(result.outlooks[degrees], outlook(site, facing(bench, degrees)))
  }

  // The safe ranges have every whole degree that needs no bolts, and no other.
  claim every degrees in 0..360 {
    is_covered(degrees, result.safe) == needs_no_bolts(site, facing(bench, degrees))
  }

  // No range runs through the bench's own direction if it needs bolts as it's cut.
  claim if not needs_no_bolts(site, bench) {
    every arc in result.safe { not arc.runs_through(bench.dip_direction) }
  }

  // Nor does one run through what a search finds between any two degrees that need none.
  claim every degrees in 0..360 {
    if hidden_after(degrees, site, bench, result.outlooks) is some(bearing) {
      every arc in result.safe { not arc.runs_through(bearing) }
    }
  }

  // The best direction is this bench's own or a whole degree, and is reported as it really is.
  claim identical(result.best.face, bench)
    or any degrees in 0..360 { identical(result.best.face, facing(bench, degrees)) }
  claim identical(result.best, outlook(site, result.best.face))
  claim result.best.is_safe() == needs_no_bolts(site, result.best.face)

  // A bench that needs no bolts isn't turned.
  claim if needs_no_bolts(site, bench) { identical(result.best.face, bench) }

  // Any other is turned to a direction that needs none, if there is one.
  claim every degrees in 0..360 {
    if needs_no_bolts(site, facing(bench, degrees)) { needs_no_bolts(site, result.best.face) }
  }

  // That's said to have no margin just when no degree is 2° inside a safe range.
  claim result.has_no_margin
    == (not needs_no_bolts(site, bench)
      and needs_no_bolts(site, result.best.face)
      and every degrees in 0..360 { not is_well_inside(degrees, result.safe) })

  // Otherwise it's the least turn to such a degree, and nothing 1° or 2° either way needs bolts.
  claim if not needs_no_bolts(site, bench)
      and needs_no_bolts(site, result.best.face)
      and not result.has_no_margin {
    any degrees in 0..360 {
      identical(result.best.face, facing(bench, degrees))
        and is_nearest_well_inside(degrees, result.safe, bench)
        and every off in -2..=2 {
          needs_no_bolts(site, facing(bench, (degrees + off).floor_mod(360)))
        }
    }
  }

  // With no margin, it's the least turn that needs no bolts.
  claim every degrees in 0..360 {
    if result.has_no_margin and needs_no_bolts(site, facing(bench, degrees)) {
      turn_to(result.best.face, bench) <= turn_to(facing(bench, degrees), bench)
    }
  }

  // If every direction needs bolts, none has a worst block that's stronger than the best one's.
  claim is_no_worse(result.best, result.as_cut, bench)
  claim every degrees in 0..360 {
    if not needs_no_bolts(site, result.best.face) {
      is_no_worse(result.best, outlook(site, facing(bench, degrees)), bench)
    }
  }

  as_cut = outlook(site, bench)
  outlooks = scan(site, bench)
  var weak = weak_between_degrees(site, bench, outlooks)
  if not as_cut.is_safe() { weak.push(bench.dip_direction) }
  safe = safe_ranges(outlooks, weak)
  if not as_cut.is_safe() and nearest_with_margin(safe, bench) is some(nearest) {
    proof margin_is_covered(nearest, safe)
    return Directions {
      as_cut,
      best: outlooks[nearest],
      has_no_margin: false,
      safe,
      outlooks,
      weak,
    }
  }

  best = best_without_margin(as_cut, outlooks)
  has_no_margin = best.is_safe() and not as_cut.is_safe()
  Directions { as_cut, best, has_no_margin, safe, outlooks, weak }
}

// Returns none if every range is too narrow.
fn nearest_with_margin(safe: [Arc], bench: Bench) -> Degree? {
  require safe.all(arc => 0 <= arc.first < 360 and 0 <= arc.last < 360)

  claim if result is some(nearest) { is_nearest_well_inside(nearest, safe, bench) }
  claim if result is none {
    every degrees in 0..360 { not is_well_inside(degrees, safe) }
  }

  List
    .filled_by(360, degrees => degrees)
    .filter(degrees => safe.any(arc => arc.has_margin_at(degrees)))
    .min_by(degrees => compass.turn(bench.dip_direction, F64(degrees)).abs())
}

// Some range has the degree, and not as one of its first two or its last two. The numbers are
// written out so that a change to the code's margin can't change this too.
spec fn is_well_inside(degrees: Degree, safe: [Arc]) -> Bool {
  any arc in safe {
    arc.covers(degrees)
      and degrees != arc.first
      and degrees != (arc.first + 1) % 360
      and (degrees + 1) % 360 != arc.last
      and degrees != arc.last
  }
}

proof fn margin_is_covered(degrees: Degree, safe: [Arc]) {
  require is_well_inside(degrees, safe)
  require every arc in safe { 0 <= arc.first < 360 and 0 <= arc.last < 360 }

  claim every off in -2..=2 { is_covered((degrees + off).floor_mod(360), safe) }
}

// Equal turns go to the lower bearing.
spec fn is_nearest_well_inside(degrees: Degree, safe: [Arc], bench: Bench) -> Bool {
  is_well_inside(degrees, safe) and every other in 0..360 {
    if is_well_inside(other, safe) {
      (turn_to(facing(bench, degrees), bench), degrees)
        <= (turn_to(facing(bench, other), bench), other)
    }
  }
}

// Returns a direction that needs bolts between each two whole degrees that don't, if there is one.
fn weak_between_degrees(site: Site, bench: Bench, outlooks: [Outlook]) -> List<Bearing> {
  require outlooks.size == 360

  claim every degrees in 0..360 {
    if hidden_after(degrees, site, bench, outlooks) is some(bearing) { result.has(bearing) }
  }

  var weak = List<Bearing>()
  for degrees, here in outlooks {
    if not (here.is_safe() and outlooks[(degrees + 1) % 360].is_safe()) { continue }
    if gaps.find_weak(site, bench, F64(degrees), F64(degrees + 1)) is some(bearing) {
      weak.push(bearing)
    }
  }

  weak
}

spec fn hidden_after(degrees: Degree, site: Site, bench: Bench, outlooks: [Outlook]) -> Bearing? {
  if outlooks.size == 360
      and outlooks[degrees].is_safe()
      and outlooks[(degrees + 1) % 360].is_safe() {
    gaps.find_weak(site, bench, F64(degrees), F64(degrees + 1))
  } else {
    none
  }
}

// A range ends beside each weak direction, even if the degrees on both sides need no bolts.
fn safe_ranges(outlooks: [Outlook], weak: [Bearing]) -> List<Arc> {
  require outlooks.size == 360

  claim every degrees, each in outlooks { is_covered(degrees, result) == each.is_safe() }
  claim every arc in result { 0 <= arc.first < 360 and 0 <= arc.last < 360 }
  claim every bearing in weak {
    every arc in result { not arc.runs_through(bearing) }
  }

  arcs(outlooks.map(each => each.is_safe()), weak.map(bearing => degree_before(bearing)))
}

fn degree_before(bearing: Bearing) -> Degree {
  claim every degrees in 0..360 {
    (if F64(degrees) < bearing { degrees <= result })
      and (if bearing < F64(degrees) { result < degrees })
  }

  bearing.floor().to_int_clamped(0, 359)
}

fn scan(site: Site, bench: Bench) -> List<Outlook> {
  claim result.size == 360
  claim every degrees in 0..360 {
    identical(result[degrees], outlook(site, facing(bench, degrees)))
  }

  List.filled_by(360, degrees => outlook(site, Bench { ..bench, dip_direction: F64(degrees) }))
}

// Returns the safe direction that's the least turn away. If none is safe, it returns the one whose
// worst block is strongest, and then the one with the fewest blocks below the target.
fn best_without_margin(as_cut: Outlook, others: [Outlook]) -> Outlook {
  claim identical(result, as_cut) or any other in others { identical(result, other) }
  claim if as_cut.is_safe() { identical(result, as_cut) }
  claim if not as_cut.is_safe() {
    every other in others { is_no_worse(result, other, as_cut.face) }
  }

  claim is_no_worse(result, as_cut, as_cut.face)

  if as_cut.is_safe() { return as_cut }
  var best = as_cut
  for other in others {
    if rank(other, as_cut.face) < rank(best, as_cut.face) { best = other }
  }

  best
}

spec fn is_no_worse(chosen: Outlook, other: Outlook, bench: Bench) -> Bool {
  if other.is_safe() {
    chosen.is_safe() and turn_to(chosen.face, bench) <= turn_to(other.face, bench)
  } else if not chosen.is_safe() and (chosen.worst, other.worst) is (some(ours), some(theirs)) {
    not is_weaker(ours.free.weakest.balance, theirs.free.weakest.balance)
  } else {
    true
  }
}

fn rank(choice: Outlook, as_cut: Bench) -> (Bool, F64, Int, F64) {
  turn = compass.turn(as_cut.dip_direction, choice.face.dip_direction).abs()
  if choice.is_safe() { return (false, 0.0, 0, turn) }
  worst = choice.worst else panic("a face that isn't safe frees something")
  (true, -worst.free.weakest.balance.rounded_safety_factor(), choice.below_target, turn)
}

// Tries the bench's own slope, and then each whole degree below it. It can't bisect, since a
// flatter face cuts thinner wedges, which water may lift.
pub fn steepest_safe_slope(site: Site, bench: Bench) -> Slope? {
  claim if result is some(slope) {
    slope <= bench.slope and needs_no_bolts(site, Bench { ..bench, slope })
  }

  // A bench that needs no bolts as it's cut isn't flattened.
  claim if needs_no_bolts(site, bench) { result is some(slope) and slope == bench.slope }

  // No whole degree that's steeper would do, and none at all would if there's no answer.
  claim every degrees in 1..=90 {
    if (result else 0.0) < F64(degrees) <= bench.slope {
      not needs_no_bolts(site, Bench { ..bench, slope: F64(degrees) })
    }
  }

  if outlook(site, bench).is_safe() { return bench.slope }
  for degrees in reverse 1..90 {
    slope = F64(degrees)
    if slope < bench.slope and outlook(site, Bench { ..bench, slope }).is_safe() { return slope }
  }

  none
}

// A run of positions, which passes through 0 if `last` is less than `first`.
pub data Arc { first: Int, last: Int }

spec fn Arc.covers(self, at: Int) -> Bool {
  if @first <= @last { @first <= at <= @last } else { at >= @first or at <= @last }
}

fn Arc.has_margin_at(self, degrees: Int) -> Bool {
  margin <= (degrees - @first).floor_mod(360) <= (@last - @first).floor_mod(360) - margin
}

spec fn Arc.runs_through(self, bearing: F64) -> Bool {
  (first, last) = (F64(@first), F64(@last))
  if @first <= @last { first < bearing < last } else { bearing > first or bearing < last }
}

spec fn Arc.goes_past(self, breaks: [Int]) -> Bool {
  any gap in breaks { @covers(gap) and gap != @last }
}

spec fn is_covered(at: Int, found: [Arc]) -> Bool {
  any arc in found { arc.covers(at) }
}

// Returns the runs of true in a list whose end joins its start.
fn arcs(flags: [Bool], breaks_after: [Int] = []) -> List<Arc> {
  require breaks_after.all(gap => 0 <= gap < flags.size)

  claim every at, flag in flags { is_covered(at, result) == flag }
  claim every arc in result { 0 <= arc.first < flags.size and 0 <= arc.last < flags.size }
  claim every arc in result { not arc.goes_past(breaks_after) }

  found = straight_runs(flags, breaks_after)
  if breaks_after.has(flags.size - 1) { return found }
  if found.size < 2 or found[0].first > 0 or found[found.size - 1].last < flags.size - 1 {
    return found
  }

  joined = Arc { first: found[found.size - 1].first, last: found[0].last }
  copy found[1..found.size - 1] + [joined]
}

fn straight_runs(flags: [Bool], breaks_after: [Int]) -> List<Arc> {
  claim are_runs_of(result, flags, flags.size)
  claim every arc in result { not arc.goes_past(breaks_after) }

  var found = List<Arc>()
  for at, flag in flags {
    // The runs so far cover the flags that have been seen.
    invariant are_runs_of(found, flags, at)

    if not flag { continue }
    if found.last() is some(run) and run.last == at - 1 and not breaks_after.has(run.last) {
      found[found.size - 1].last = at
    } else {
      found.push(Arc { first: at, last: at })
    }
  }

  found
}

// The runs are in order, and cover just the true flags before `end`.
spec fn are_runs_of(found: [Arc], flags: [Bool], end: Int) -> Bool {
  0 <= end <= flags.size
    and (every arc in found { 0 <= arc.first <= arc.last < end })
    and (every i in 0..found.size {
      every j in i + 1..found.size { found[i].last < found[j].first }
    })
    and (every at in 0..end { is_covered(at, found) == flags[at] })
}
