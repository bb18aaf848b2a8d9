// Finds how hard a block has to be pulled, in a given direction, to meet its target.
//
// A load is safe if it lies in the friction cone of the joint that it slides on, or in the pyramid
// that joins the two cones, with each friction reduced by the target. Each of those pieces is
// convex, so it takes in one span of forces. But together they aren't, so a harder pull can lose a
// block that a gentler one held, and the least force can't be found by bisecting. For the same
// reason, a block that's held when it's dry and when it's wet can be lost in between.
import ./balance { Block, Support }
import ./compass { Vector }
import ./pull_check { Span }
import ./site { Target }

// The pulls that bring a block to its target.
pub type Region { pieces: List<Piece> }

// The pulls that are beyond all of its walls, and inside its cone if it has one.
data Piece { walls: List<Wall>, cone: Cone? }

// A pull is beyond the wall if its part along `normal` is at least `distance`.
data Wall { normal: Vector, distance: F64 }

// A pull is inside the cone if a joint with that grip could hold it and `load` alone. `axis` is the
// unit normal that points into the joint.
data Cone { axis: Vector, grip: F64, load: Vector }

// Returns regions that a pull is in all of just when it holds the block at every share of its water
// up to `wettest`. The farthest comes first, since it rules out the most directions.
pub fn regions_up_to(wettest: F64, block: Block, target: Target) -> List<Region> {
  (dry, wet) = (block.with_water_scaled(0.0), block.with_water_scaled(wettest))
  if block.is_dry() { return [Region.new(wet, target)] }
  var regions: List<Region> = [Region.new(wet, target), Region.new(dry, target)]
  if not block.is_slab { regions.push(Region.partly_wet(dry.load(), wet, target)) }
  regions.sorted_by(region => -region.least_reach())
}

// No weaker pull gets past the farthest wall of any piece.
fn Region.least_reach(self) -> F64 {
  @pieces.map(piece => piece.walls[0].reach()).min() else panic("a region has pieces")
}

// Returns the least pull that gets beyond the wall, which is negative if none is needed.
fn Wall.reach(self) -> F64 {
  if @distance == 0.0 { 0.0 } else { @distance / @normal.length() }
}

// Of the pulls that hold a wedge both dry and wet, this has those that hold it in between. Rising
// water only lessens what two joints carry together. So the wedge stays on both, stays on one, or
// leaves one for the other. To get from one alone to the other alone, it would have to float.
fn Region.partly_wet(dry_load: Vector, wet: Block, target: Target) -> Region {
  Region {
    pieces: [
      Piece.stays_on_one(wet.first, wet.second, dry_load, wet),
      Piece.leaves_one(wet.first, wet.second, dry_load, wet, target),
      Piece.stays_on_one(wet.second, wet.first, dry_load, wet),
      Piece.leaves_one(wet.second, wet.first, dry_load, wet, target),
      Piece.stays_on_both(dry_load, wet),
    ],
  }
}

// Each joint's dry normal force is at least its water's push, so neither ever lets go. A wedge that
// slides one way throughout is weakest at one end, so this needn't check its friction.
fn Piece.stays_on_both(dry_load: Vector, wet: Block) -> Piece {
  walls = [(wet.first, wet.second), (wet.second, wet.first)].map(((joint, other)) => {
    joint_gauge = gauge(-joint.inward, -other.inward)
    Wall { normal: joint_gauge, distance: joint.water_force - dry_load.dot(joint_gauge) }
  })

  Piece.of_walls(walls, none)
}

// The wedge is already off `freed` when it's dry, and presses on `kept` both dry and wet. It slides
// one way throughout, so this needn't check its friction either.
fn Piece.stays_on_one(kept: Support, freed: Support, dry_load: Vector, wet: Block) -> Piece {
  presses_on_kept = -kept.inward
  is_off_freed = -gauge(-freed.inward, -kept.inward)
  when_dry = walls_of(dry_load, [presses_on_kept, is_off_freed])
  Piece.of_walls(when_dry + walls_of(wet.load(), [presses_on_kept]), none)
}

// The water lifts the wedge off `freed` partway, and it ends up on `kept` alone. It can be weakest
// just as it leaves, so `kept` has to hold it then, against sliding either down or up the joints'
// line.
//
// Say that the dry normal forces are K and F, and the water's pushes are k and f. Then `freed` lets
// go at a share of F / f, which leaves K - k F / f on `kept`. Every force below is multiplied by f,
// which keeps its sign and saves dividing by a dry joint's 0.
fn Piece.leaves_one(
  kept: Support,
  freed: Support,
  dry_load: Vector,
  wet: Block,
  target: Target,
) -> Piece {
  kept_gauge = gauge(-kept.inward, -freed.inward)
  freed_gauge = gauge(-freed.inward, -kept.inward)

  // Each of these measures a force at that share, as its dot product with the dry load.
  normal = kept_gauge.scale(freed.water_force) - freed_gauge.scale(kept.water_force)
  friction = normal.scale(kept.grip / target)
  driving = wet.downhill.scale(freed.water_force)

  as_it_leaves = walls_of(dry_load, [normal, friction - driving, friction + driving])
  presses_on_kept = -kept.inward
  Piece.of_walls(as_it_leaves + walls_of(wet.load(), [presses_on_kept]), none)
}

fn Region.new(block: Block, target: Target) -> Region {
  load = block.load()
  first = Cone.new(block.first, load, target)
  if block.is_slab {
    return Region { pieces: [Piece.new(load, first.bounds(), first)] }
  }

  second = Cone.new(block.second, load, target)

  // If both joints carry a load, its parts along these are their normal forces and their friction.
  (first_gauge, second_gauge) = (gauge(first.axis, second.axis), gauge(second.axis, first.axis))
  friction = first_gauge.scale(first.grip) + second_gauge.scale(second.grip)
  pyramid = [first_gauge, second_gauge, friction - block.downhill, friction + block.downhill]
  Region {
    pieces: [
      Piece.new(load, pyramid, none),
      Piece.new(load, first.bounds() + [-second_gauge], first),
      Piece.new(load, second.bounds() + [-first_gauge], second),
    ],
  }
}

// Returns the vector that measures a joint's normal force, as its dot product with a load that both
// joints carry. `axis` is that joint's, and `other` is the other joint's.
fn gauge(axis: Vector, other: Vector) -> Vector {
  cosine = axis.dot(other)
  (axis - other.scale(cosine)).scale(1.0 / (1.0 - cosine * cosine))
}

fn Piece.new(load: Vector, normals: [Vector], cone: Cone?) -> Piece {
  Piece.of_walls(walls_of(load, normals), cone)
}

// The farthest wall comes first, since it rules out the most directions.
fn Piece.of_walls(walls: [Wall], cone: Cone?) -> Piece {
  Piece { walls: walls.sorted_by(wall => -wall.reach()), cone }
}

// A pull is beyond these if, added to the load, it has no part against any of the normals.
fn walls_of(load: Vector, normals: [Vector]) -> List<Wall> {
  normals.map(normal => Wall { normal, distance: -load.dot(normal) })
}

fn Cone.new(support: Support, load: Vector, target: Target) -> Cone {
  Cone { axis: -support.inward, grip: support.grip / target, load }
}

// Returns the normals of two walls that the whole cone is beyond. The first cuts off its mirror
// image. The second touches it on the load's side, and is only there for speed.
fn Cone.bounds(self) -> List<Vector> {
  heading = (@load - @axis.scale(@load.dot(@axis))).normalize_or_zero()
  [@axis, @axis.scale(@grip) - heading]
}

// Returns the least force along a unit vector that's in every region, if that's at most `limit`.
pub fn least_force(regions: [Region], direction: Vector, limit: F64) -> F64? {
  least_in(regions, direction, Span { low: 0.0, high: limit })
}

fn least_in(regions: [Region], direction: Vector, span: Span) -> F64? {
  region = regions.first() else return span.low
  var least: F64? = none
  for piece in region.pieces {
    inside = piece.clip(direction, span) else continue
    force = least_in(regions[1..], direction, inside) else continue
    least = min(force, least else force)
  }

  least
}

// Each `clip` returns the part of the span whose pulls in that direction are inside.
fn Piece.clip(self, direction: Vector, span: Span) -> Span? {
  var left = span
  for wall in @walls { left = try wall.clip(direction, left) }
  if @cone is some(cone) { cone.clip(direction, left) } else { left }
}

fn Wall.clip(self, direction: Vector, span: Span) -> Span? {
  rate = direction.dot(@normal)
  match (span.low * rate >= @distance, span.high * rate >= @distance) {
    (false, false) => none
    (false, true) => Span { ..span, low: @distance / rate }
    (true, false) => Span { ..span, high: @distance / rate }
    (true, true) => span
  }
}

fn Cone.clip(self, direction: Vector, span: Span) -> Span? {
  // At a force f, the friction squared less the shear squared is a f² + 2 b f + c.
  (a, b, c) = (@product(direction, direction), @product(@load, direction), @product(@load, @load))

  // This is b² - a c, in a form that keeps its digits near the cone's tip.
  across = @load.cross(direction)
  discriminant =
    @grip * @grip * across.cross(@axis).length_squared() - across.dot(@axis) * across.dot(@axis)
  if a <= 0.0 and discriminant <= 0.0 { return none }

  // Nothing cancels in these forms of the two roots, even if the direction runs along the cone.
  root = max(discriminant, 0.0).sqrt()
  enters = if b > 0.0 { -c / (b + root) } else { (root - b) / a }
  leaves = if b > 0.0 { -(b + root) / a } else { c / (root - b) }

  // A line that's closer to the axis than the cone's sides are only crosses them once.
  is_inward = direction.dot(@axis) > 0.0
  low = if a < 0.0 or is_inward { max(span.low, enters) } else { span.low }
  high = if a < 0.0 or not is_inward { min(span.high, leaves) } else { span.high }
  if low <= high { Span { low, high } } else { none }
}

fn Cone.product(self, one: Vector, other: Vector) -> F64 {
  @grip * @grip * one.dot(@axis) * other.dot(@axis) - one.cross(@axis).dot(other.cross(@axis))
}
