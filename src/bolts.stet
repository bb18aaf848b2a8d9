// Finds the least pull from tensioned bolts that brings a block up to its target.
//
// A load is safe if it lies in the friction cone of the joint that it slides on, or in the pyramid
// that joins the two cones, with each friction reduced by the target. So the best pull is the
// shortest step from the block's load to that region. Each of the region's surfaces and edges
// proposes its nearest point, and the force balance decides which of them really hold.
import ./balance { Block, Support }
import ./compass { Vector, WholeLine }
import ./site { Capacity, Target }

// `direction` is a unit vector from the bolts' heads into the rock, and `force` is their total.
pub data Bolting { direction: Vector, surface: Surface, force: F64, count: Int }

// Printed forces are exact, so they multiply out just as they do by hand.
pub type Kilonewtons = Decimal(1)

// The numbers that the engineer is given. Both forces are rounded up to 0.1 kN.
pub data Printed {
  surface: Surface,
  line: WholeLine,
  force: Kilonewtons,
  count: Int,
  tension: Kilonewtons,
}

// What to do about a block that's below its target.
pub type Advice =
  | bolt(Printed)
  | drain_and_bolt(Printed)  // Water lifts the block, and these bolts allow for more of it.
  | drain_only               // Water lifts the block, and such bolts wouldn't hold it.

// Where the bolts are drilled from.
pub type Surface = face | top

// The force is too large for its bolts to be counted exactly.
pub data Uncountable {}

const max_force = 1 << 52
const frictionless_lean = 5.0  // degrees

// The target only divides friction, which leaves no margin against uplift. So a lifted block is
// bolted for this much more water than it has.
pub const extra_water_percent = 25

// Returns none if the block needs nothing.
pub fn advise(block: Block, target: Target, capacity: Capacity) -> Advice? {
  // Any block's bolts hold it at the target when they're put in exactly as printed.
  claim if succeeds and result is some(:bolt(given) | :drain_and_bolt(given)) {
    block.solve(block.load() + given.pull()).meets(target)
  }

  // A lifted block gets the bolts that were designed for 25% more water, whenever those do hold it.
  claim if is_lifted(block)
      and design(block.with_water_scaled(1.25), target, capacity) returns designed {
    succeeds
      and if designed is some(bolting)
          and block.solve(block.load() + bolting.printed().pull()).meets(target) {
            result is some(:drain_and_bolt(given)) and given.is_rounded_from(bolting)
          } else {
            result is some(:drain_only)
          }
  }

  // Any other block is refused only if its design is.
  claim if not is_lifted(block) and design(block, target, capacity) returns _ { succeeds }

  // Every lifted block is to be drained, and any other is bolted just when it's below the target.
  claim if succeeds {
    (result is some(:drain_and_bolt(_) | :drain_only)) == is_lifted(block)
  }

  claim if succeeds and not is_lifted(block) {
    (result is none) == block.solve(block.load()).meets(target)
  }

  // All bolts, lifted or not, add up as they're printed.
  claim if succeeds and result is some(:bolt(given) | :drain_and_bolt(given)) {
    given.adds_up(capacity)
  }

  // A block that isn't lifted gets the bolts that were designed for it.
  claim if succeeds and result is some(:bolt(given)) {
    design(block, target, capacity) is some(bolting) and given.is_rounded_from(bolting)
  }

  if not is_lifted(block) {
    return :bolt((try design(block, target, capacity)).printed())
  }

  // More water can jam a wedge under a joint that overhangs it, and then no bolts are designed.
  wetter = block.with_water_scaled(1.0 + F64(extra_water_percent) / 100.0)
  given = (design(wetter, target, capacity) else return :drain_only).printed()
  holds_as_printed = block.solve(block.load() + given.pull()).meets(target)
  if holds_as_printed { :drain_and_bolt(given) } else { :drain_only }
}

// No bolt is overloaded, together they carry the force, and there's no spare bolt or tension.
spec fn Printed.adds_up(self, capacity: Capacity) -> Bool {
  (force, tension, limit) = (@force.units, @tension.units, 10 * capacity)
  @count >= 1
    and 0 < tension <= limit
    and @count * tension >= force
    and @count * (tension - 1) < force
    and (@count - 1) * limit < force
}

// The force is rounded up to the next 0.1 kN, and the direction to the nearest degree.
spec fn Printed.is_rounded_from(self, bolting: Bolting) -> Bool {
  @surface == bolting.surface
    and @line == compass.whole_line(bolting.direction)
    and @count == bolting.count
    and is_rounded_up(@force, bolting.force)
}

// This allows for a float's own rounding, which is under a part in 10^14.
spec fn is_rounded_up(printed: Kilonewtons, exact: F64) -> Bool {
  tenths = F64(printed.units)
  exact * 10.0 * (1.0 - 1e-14) <= tenths <= (exact * 10.0 + 1.0) * (1.0 + 1e-14)
}

fn is_lifted(block: Block) -> Bool { block.solve(block.load()).sliding is :lifted }

// Returns none if the block needs no bolts.
pub fn design(block: Block, target: Target, capacity: Capacity) -> Bolting? {
  claim if succeeds { (result is none) == block.solve(block.load()).meets(target) }
  claim if succeeds and result is some(bolting) { F64(bolting.count * capacity) >= bolting.force }
  claim if succeeds and result is some(bolting) {
    F64((bolting.count - 1) * capacity) < bolting.force.ceil()
  }

  claim if succeeds and result is some(bolting) { bolting.is_counted(capacity) }

  // The force and the direction are those of the pull that passed the checks.
  claim if succeeds and result is some(bolting) {
    pull = least_pull(block, target)
    identical(bolting.force, pull.length())
      and identical(bolting.direction, pull.scale(1.0 / pull.length()))
      and bolting.surface == drilled_from(block, pull)
  }

  claim if fails { not (0.0 <= least_pull(block, target).length() <= 1e15) }

  if block.solve(block.load()).meets(target) { return none }
  pull = least_pull(block, target)
  force = pull.length()
  Bolting {
    direction: pull.scale(1.0 / force),
    surface: drilled_from(block, pull) else panic("only a pull that can be drilled is chosen"),
    force,
    count: whole_bolts(force, capacity),
  }
}

// The count is the least that carries the force, once that's rounded up to a whole kilonewton.
spec fn Bolting.is_counted(self, capacity: Capacity) -> Bool {
  @force.ceil().to_int() is some(whole) and (@count - 1) * capacity < whole <= @count * capacity
}

fn Bolting.printed(self) -> Printed {
  claim result.is_rounded_from(self)
  claim every capacity: Capacity {
    if @is_counted(capacity) { result.adds_up(capacity) }
  }

  force = tenths_up(@force)
  Printed {
    surface: @surface,
    line: compass.whole_line(@direction),
    force,
    count: @count,
    tension: force.div(@count, :up),
  }
}

fn Printed.pull(self) -> Vector { @line.direction().scale(F64(@count) * F64(@tension)) }

fn tenths_up(force: F64) -> Kilonewtons {
  require force > 0.0

  claim force.ceil().to_int() is some(whole) and 10 * whole - 9 <= result.units <= 10 * whole
  claim is_rounded_up(result, force)

  // Ten times a vast force is rounded, and mustn't reach a kilonewton that has no bolt.
  whole = force.ceil().to_int(0, max_force) else panic("its bolts were counted")
  tenths = (force * 10.0).ceil().to_int() else panic("its bolts were counted")
  prove force <= F64(whole)
  Kilonewtons.units(tenths.clamp(10 * whole - 9, 10 * whole))
}

// Returns none if a bolt in that direction would have to start inside the rock.
fn drilled_from(block: Block, direction: Vector) -> Surface? {
  if direction.dot(block.face) < 0.0 { :face } else if direction.z < 0.0 { :top } else { none }
}

fn whole_bolts(force: F64, capacity: Capacity) -> Int {
  // There are enough bolts, and one fewer wouldn't be.
  claim if succeeds { F64(result * capacity) >= force }
  claim if succeeds { F64((result - 1) * capacity) < force.ceil() }
  claim if 0.0 <= force <= 1e15 { succeeds }

  // A capacity is a whole number, so rounding the force up first never adds a bolt.
  kilonewtons = force.ceil().to_int(0, max_force) else fail Uncountable {}
  kilonewtons.ceil_div(capacity)
}

fn least_pull(block: Block, target: Target) -> Vector {
  claim holds(block, result, target) and can_be_installed(block, result)

  load = block.load()
  first_edge = limit(block.first, block.downhill, target)
  second_edge = limit(block.second, block.downhill, target)
  proposals = [
    nearest_on_cone(load, block.first, target),
    nearest_on_cone(load, block.second, target),
    nearest_on_ray(load, first_edge),
    nearest_on_ray(load, second_edge),
    nearest_on_plane(load, first_edge.cross(second_edge)),
    nearest_on_plane(load, block.first.inward.cross(block.downhill)),
    nearest_on_plane(load, block.second.inward.cross(block.downhill)),
  ]

  // The step to the pyramid's nearest point leads away from neither joint, so it can be drilled.
  steps = proposals.map(safe_load => safe_load - load).sorted_by(step => step.length())
  pulls = steps.map(step => anchored(block, step))
  pulls.first_where(pull => holds(block, pull, target) and can_be_installed(block, pull))
    else panic("the pyramid's nearest point is always usable")
}

fn can_be_installed(block: Block, pull: Vector) -> Bool {
  drilled_from(block, pull) is not none and crosses_a_joint(block, pull)
}

fn crosses_a_joint(block: Block, pull: Vector) -> Bool {
  min(pull.dot(block.first.inward), pull.dot(block.second.inward)) < -1e-6 * pull.length()
}

// With no friction at all, the best pull runs along the joints, and its bolts would never reach the
// rock behind them. So it leans into the joint that looks out of the face, which keeps it
// drillable.
fn anchored(block: Block, pull: Vector) -> Vector {
  if crosses_a_joint(block, pull) { return pull }
  (first, second) = (block.first.inward, block.second.inward)
  inward = if first.dot(block.face) >= second.dot(block.face) { first } else { second }
  pull - inward.scale(pull.length() * frictionless_lean.to_radians().tan())
}

// A proposal lies right on the limit, so this allows for rounding.
fn holds(block: Block, pull: Vector, target: Target) -> Bool {
  bolted = block.solve(block.load() + pull)
  bolted.driving <= bolted.resisting() / target + 1e-8 * block.load().length()
}

// Returns a load that's just at the target as it pushes along the joint toward `heading`.
fn limit(support: Support, heading: Vector, target: Target) -> Vector {
  heading.scale(support.grip / target) - support.inward
}

fn nearest_on_cone(load: Vector, support: Support, target: Target) -> Vector {
  heading = support.shear(load).normalize() else panic("a block's weight drives it downhill")
  nearest_on_ray(load, limit(support, heading, target))
}

fn nearest_on_ray(point: Vector, ray: Vector) -> Vector {
  ray.scale(max(point.dot(ray), 0.0) / ray.length_squared())
}

fn nearest_on_plane(point: Vector, normal: Vector) -> Vector {
  point - normal.scale(point.dot(normal) / normal.length_squared())
}
