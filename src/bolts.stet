// Finds the least pull from tensioned bolts that brings a block up to its target.
//
// Every whole-degree direction that can be drilled proposes its least force. That's rounded for
// printing, and the force balance decides whether the rounded bolts really hold.
import ./balance { Block }
import ./compass { Aim, Angle, Vector, WholeLine }
import ./free_block { FreeBlock }
import ./holding { Region }
import ./pull_check { Span }
import ./site { Capacity, Target }
import ./water { Allowance }

// `aim` runs from the bolts' heads into the rock, and `force` is their total, before it's rounded.
pub data Bolting { aim: Aim, surface: Surface, force: F64, count: Int }

// Printed forces are exact, so they multiply out just as they do by hand.
pub type Kilonewtons = Decimal(1)

// The numbers that the engineer is given. Both forces are rounded up to 0.1 kN.
pub data Printed {
  surface: Surface,
  line: WholeLine,
  force: Kilonewtons,
  count: Int,
  tension: Kilonewtons,
}

// What to do about a block that's below its target.
pub type Advice =
  | bolt(Printed)
  | no_bolts                 // None that can be drilled would hold the block.
  | drain_and_bolt(Printed)  // Water can lift the block, and these bolts allow for more of it.
  | drain_only               // Water can lift the block, and no such bolts would hold it.

// Where the bolts are drilled from.
pub type Surface = face | top

// The force is too large for its bolts to be counted exactly.
pub data Uncountable {}

const max_force = 1 << 52

// A drill skids at under 15° to the rock. Rounding mustn't dismiss one that's at exactly that.
const least_entry_sine = 15.0.to_radians().sin() - 1e-12

// Forces tie if one is no more than this many times the other.
const tie_ratio = 1.0 + 1e-9

// Returns none if the block needs nothing.
pub fn advise(free: FreeBlock, target: Target, capacity: Capacity) -> Advice? {
  // Any block's bolts hold it at the target as it dries, when they're put in exactly as printed.
  claim if succeeds and result is some(:bolt(given) | :drain_and_bolt(given)) {
    water.meets_at_critical_shares(1.0, free.block, given.pull(), target)
  }

  // If it's to be drained, they hold it with up to 25% more water, too.
  claim if succeeds and result is some(:drain_and_bolt(given)) {
    water.meets_at_critical_shares(1.25, free.block, given.pull(), target)
  }

  // All bolts add up, and can be put in, as they're printed.
  claim if succeeds and result is some(:bolt(given) | :drain_and_bolt(given)) {
    given.adds_up(capacity) and can_be_installed(free.block, given.surface, given.line)
  }

  // A block gets advice just when it's below the target, and is then to be drained just when
  // water can lift it.
  claim if succeeds {
    (result is none) == water.weakest(free.block).balance.meets(target)
  }

  claim if succeeds and result is some(advice) {
    (advice is :drain_and_bolt(_) | :drain_only) == water.can_lift(free.block)
  }

  // It gets the bolts that were designed for it, if any were, and is refused only if its design is.
  claim if design(free, target, capacity) returns designed {
    succeeds and match result {
      some(:bolt(given) | :drain_and_bolt(given)) =>
        designed is some(bolting) and given.is_rounded_from(bolting)
      else => designed is none
    }
  }

  if free.is_ok(target) { return none }
  match (design(free, target, capacity), allowance_for(free, target)) {
    (some(bolting), :site_pressures) => :bolt(bolting.printed())
    (some(bolting), :to_be_drained) => :drain_and_bolt(bolting.printed())
    (none, :site_pressures) => :no_bolts
    (none, :to_be_drained) => :drain_only
  }
}

// The bolts enter the face, or failing that the top, at 15° or more, and head through a real joint.
// The sine is written out so that a change to the code's limit can't change this too.
spec fn can_be_installed(block: Block, surface: Surface, line: WholeLine) -> Bool {
  opaque
  direction = line.direction()
  (into_face, into_top) = (-direction.dot(block.face), -direction.z)
  enters = match surface {
    :face => into_face >= 0.258_819_045_1
    :top => into_top >= 0.258_819_045_1 and not (into_face >= 0.258_819_045_102)
  }

  enters
    and (direction.dot(block.first.inward) < 0.0
      or (not block.is_slab and direction.dot(block.second.inward) < 0.0))
}

// No bolt is overloaded, together they carry the force, and there's no spare bolt or tension.
spec fn Printed.adds_up(self, capacity: Capacity) -> Bool {
  (force, tension, limit) = (@force.units, @tension.units, 10 * capacity)
  @count >= 1
    and 0 < tension <= limit
    and @count * tension >= force
    and @count * (tension - 1) < force
    and (@count - 1) * limit < force
}

// The force is rounded up to the next 0.1 kN, and nothing else changes.
spec fn Printed.is_rounded_from(self, bolting: Bolting) -> Bool {
  @surface == bolting.surface
    and @line == bolting.aim.line
    and @count == bolting.count
    and is_rounded_up(@force, bolting.force)
}

// This allows for a float's own rounding, which is under a part in 10^14.
spec fn is_rounded_up(printed: Kilonewtons, exact: F64) -> Bool {
  tenths = F64(printed.units)
  exact * 10.0 * (1.0 - 1e-14) <= tenths <= (exact * 10.0 + 1.0) * (1.0 + 1e-14)
}

// Returns none if the block needs no bolts, or if no direction's bolts hold it.
pub fn design(free: FreeBlock, target: Target, capacity: Capacity) -> Bolting? {
  claim if water.weakest(free.block).balance.meets(target) { succeeds and result is none }
  claim if succeeds and result is some(bolting) { bolting.is_sound(free.block, target, capacity) }
  claim if fails {
    any share in [0.0, if water.can_lift(free.block) { 1.25 } else { 1.0 }] {
      water.balance_at(share, free.block).driving > 1e15
    }
  }

  if free.is_ok(target) { return none }
  (block, wettest) = (free.block, allowance_for(free, target).wettest_share)
  best = cheapest(shortlist(wettest, block, target, capacity))
  is_vast = [0.0, wettest].any(share => water.balance_at(share, block).driving > F64(max_force))
  if best is none and is_vast { fail Uncountable {} }
  best
}

fn allowance_for(free: FreeBlock, target: Target) -> Allowance {
  water.allowance(free.is_ok(target), water.can_lift(free.block))
}

spec fn Bolting.is_sound(self, block: Block, target: Target, capacity: Capacity) -> Bool {
  @is_counted(capacity)
    and can_be_installed(block, @surface, @aim.line)
    and water.meets_at_critical_shares(1.0, block, @printed().pull(), target)
    and if water.can_lift(block) {
      water.meets_at_critical_shares(1.25, block, @printed().pull(), target)
    }
}

// Returns bolts that hold the block as they're printed, among them all that tie for the least
// force.
fn shortlist(wettest: F64, block: Block, target: Target, capacity: Capacity) -> List<Bolting> {
  proved require wettest == if water.can_lift(block) { 1.25 } else { 1.0 }

  claim every bolting in result { bolting.is_sound(block, target, capacity) }

  regions = holding.regions_up_to(wettest, block, target)
  plunges = List.filled_by(181, at => Angle(at - 90))
  var found = List<Bolting>(), limit = F64(max_force)
  for step in 0..360 {
    invariant every bolting in found { bolting.is_sound(block, target, capacity) }

    // Steps of 137° reach every trend, and soon come near the best, which makes the rest quicker.
    trend = Angle(step * 137 % 360)
    for plunge in plunges {
      bolting = propose(block, regions, Aim(trend, plunge), capacity, limit) else continue
      if not bolting.meets_as_printed(wettest, block, target) { continue }
      found.push(bolting)
      limit = min(limit, bolting.force * tie_ratio)
    }
  }

  found
}

// Returns none if the direction can't be used, or needs more force than `limit`.
fn propose(block: Block, regions: [Region], aim: Aim, capacity: Capacity, limit: F64) -> Bolting? {
  claim if result is some(bolting) { bolting.is_counted(capacity) }
  claim if result is some(bolting) { can_be_installed(block, bolting.surface, bolting.aim.line) }

  surface = try drilled_from(block, aim.direction)
  if not crosses_a_joint(block, aim.direction) { return none }
  least = try holding.least_force(regions, aim.direction, limit)

  // A round force can come out a hair over, depending on the bearing, and that mustn't add a bolt.
  force = least * (1.0 - 1e-13)
  Bolting { aim, surface, force, count: try whole_bolts(force, capacity) }
}

fn cheapest(choices: [Bolting]) -> Bolting? {
  proved require every choice in choices { 0.0 < choice.force }

  claim (result is none) == choices.is_empty()
  claim if result is some(best) {
    any choice in choices { identical(choice, best) }
  }

  // It's within a part in a billion of the least force. Of those, it has the lowest trend, and then
  // the lowest plunge.
  claim if result is some(best) and choices.map(choice => choice.force).min() is some(lowest) {
    best.force <= lowest * 1.000_000_001 and every other in choices {
      if other.force <= lowest * 1.000_000_001 {
        (best.aim.line.trend, best.aim.line.plunge) <= (other.aim.line.trend, other.aim.line.plunge)
      }
    }
  }

  least = try choices.map(choice => choice.force).min()
  ties = choices.filter(choice => choice.force <= least * tie_ratio)
  ties.min_by(choice => (choice.aim.line.trend, choice.aim.line.plunge))
}

fn Bolting.meets_as_printed(self, wettest: F64, block: Block, target: Target) -> Bool {
  claim if result and 1.0 <= wettest <= 1.25 {
    water.meets_at_critical_shares(1.0, block, @printed().pull(), target)
      and water.meets_at_critical_shares(wettest, block, @printed().pull(), target)
  }

  total = F64(@count) * F64(@printed().tension)
  pull_check.meets_over_span_and_shares(
    wettest,
    block,
    @aim.direction,
    Span { low: total, high: total },
    target,
  )
}

// The count is the least that carries the force, once that's rounded up to a whole kilonewton.
spec fn Bolting.is_counted(self, capacity: Capacity) -> Bool {
  @force.ceil().to_int() is some(whole)
    and (@count - 1) * capacity < whole <= @count * capacity
    and 0.0 < @force <= F64(@count * capacity)
}

fn Bolting.printed(self) -> Printed {
  claim result.is_rounded_from(self)
  claim every capacity: Capacity {
    if @is_counted(capacity) { result.adds_up(capacity) }
  }

  force = tenths_up(@force)
  Printed {
    surface: @surface,
    line: @aim.line,
    force,
    count: @count,
    tension: force.div(@count, :up),
  }
}

fn Printed.pull(self) -> Vector { @line.direction().scale(F64(@count) * F64(@tension)) }

fn tenths_up(force: F64) -> Kilonewtons {
  require force > 0.0

  claim force.ceil().to_int() is some(whole) and 10 * whole - 9 <= result.units <= 10 * whole
  claim is_rounded_up(result, force)

  // Ten times a vast force is rounded, and mustn't reach a kilonewton that has no bolt.
  whole = force.ceil().to_int(0, max_force) else panic("its bolts were counted")
  tenths = (force * 10.0).ceil().to_int() else panic("its bolts were counted")
  prove force <= F64(whole)
  Kilonewtons.units(tenths.clamp(10 * whole - 9, 10 * whole))
}

// Returns none if a drill in that direction would skid, or would have to start inside the rock.
fn drilled_from(block: Block, direction: Vector) -> Surface? {
  if can_enter(block.face, direction) { return :face }
  if -direction.z >= least_entry_sine { :top } else { none }
}

// `face` is the face's outward unit normal.
pub fn can_enter(face: Vector, direction: Vector) -> Bool {
  claim if result { -direction.dot(face) >= 0.258_819_045_1 }
  claim if -direction.dot(face) >= 0.258_819_045_102 { result }

  -direction.dot(face) >= least_entry_sine
}

// A bolt that runs along a joint never reaches the rock behind it, whichever way rounding leans.
fn crosses_a_joint(block: Block, direction: Vector) -> Bool {
  direction.dot(block.first.inward) < -1e-6
    or (not block.is_slab and direction.dot(block.second.inward) < -1e-6)
}

// Returns none if there's no force, or too much to count its bolts.
fn whole_bolts(force: F64, capacity: Capacity) -> Int? {
  // There are enough bolts, and one fewer wouldn't be.
  claim if result is some(count) { F64(count * capacity) >= force }
  claim if result is some(count) { F64((count - 1) * capacity) < force.ceil() }
  claim if 0.0 < force <= 1e15 { result is not none }

  if force <= 0.0 { return none }

  // A capacity is a whole number, so rounding the force up first never adds a bolt.
  kilonewtons = try force.ceil().to_int(0, max_force)
  kilonewtons.ceil_div(capacity)
}
