// Finds how far a grid's bolts have to run to get out of a block.
import vectors { vec3 }
import ./balance { Block }
import ./compass { Vector }
import ./grid { Grid }
import ./site { Bench }
import ./wedge { Wedge }

// A block's size at the crest, from where it narrows evenly to the toe. One that's given per metre
// has no width, and its only exit is its floor.
pub type Outline { pub readonly width: F64?, exits: List<Exit> }

// A joint that bolts can leave by. `thickness` is how far from it the block's crest gets.
data Exit { inward: Vector, thickness: F64 }

pub fn Outline.of_wedge(shape: Wedge, bench: Bench) -> Outline {
  if shape.floor() is some(floor) { return Outline.of_floor(floor.inward, bench) }

  // A tetrahedron's volume is a third of any side's area times its height above that side.
  exits = [shape.first, shape.second].map(side => Exit {
    inward: side.inward,
    thickness: 3.0 * shape.volume / side.area,
  })

  Outline { width: shape.width, exits }
}

pub fn Outline.of_slab(slab: Block, bench: Bench) -> Outline {
  Outline.of_floor(slab.first.inward, bench)
}

// The floor passes through the toe straight down the face from each bolt.
fn Outline.of_floor(inward: Vector, bench: Bench) -> Outline {
  setback = bench.height_m / bench.slope.to_radians().tan()
  crest = vec3(0.0, 0.0, bench.height_m) - compass.normal(90.0, bench.dip_direction).scale(setback)
  Outline { width: none, exits: [Exit { inward, thickness: crest.dot(inward) }] }
}

// Returns the farthest that any of the grid's bolts runs before it meets a joint. That one is in
// the top row. If it heads for both joints, it's the one that meets both at once.
pub fn Outline.reach(self, grid: Grid, direction: Vector) -> F64 {
  grid.level_of(0) / @exits.sum(exit => max(-direction.dot(exit.inward), 0.0) / exit.thickness)
}
