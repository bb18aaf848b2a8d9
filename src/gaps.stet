// Searches between two close face directions for a wedge that's below the target.
//
// Turning a face changes how much water a wedge has for its weight, and near where it's first freed
// that can go from harmless to lifting it within a degree. Take the wedge's load for its weight in
// three cases: dry, which is the same in both directions, and with all of its water in each of
// them. These are the corners of a triangle, and every load between the two directions is inside
// it, at every share of the water. So it's enough that the wedge meets the target on the edges.
//
// Two edges are the wedge drying in each direction, which its safety factors there already cover.
// The third joins the two wet corners. If the wedge slides the same way at both, that edge is safe
// too, since the safe loads for one way of sliding are convex. So this homes in on each direction
// where a pair's behaviour changes. Slabs need no search, since each is the same over 40°.
import ./balance { Sliding }
import ./compass { Vector }
import ./site { Bearing, Bench, JointSet, Site }
import ./survey { Class }
import ./wedge { NoWedge }

const finest_turn = 1e-6  // degrees

pub fn find_weak(site: Site, bench: Bench, from: Bearing, to: Bearing) -> Bearing? {
  for at, first in site.joint_sets {
    for second in site.joint_sets[at + 1..] {
      if wedge.are_nearly_parallel(first, second, site.parallel_below) { continue }
      trend = compass.line(wedge.meeting_line(first, second)).trend
      search = Search { site, bench, first, second, trend }
      if search.weak_between(from, to) is some(bearing) { return bearing }
    }
  }

  none
}

// One pair of joint sets on one bench. `trend` is that of the line where they meet.
type Search {
  site: read Site,
  bench: read Bench,
  first: read JointSet,
  second: read JointSet,
  trend: F64,
}

fn Search.class_at(self, dip_direction: Bearing) -> Class {
  survey.classify(@first, @second, @site, Bench { ..@bench, dip_direction })
}

fn Search.weak_between(self, from: Bearing, to: Bearing) -> Bearing? {
  // A line that's nearly as steep as the face is only freed close to its own trend.
  passes_trend = from < @trend < to
  if not passes_trend and (to - from < finest_turn or @are_alike(from, to)) { return none }

  middle = if passes_trend { @trend } else { (from + to) / 2.0 }
  if @class_at(middle) is :free(_, free) and not free.is_ok(@site.target_safety_factor) {
    return middle
  }

  @weak_between(from, middle) else @weak_between(middle, to)
}

// What a pair does on one face. Nothing is missed between two faces on which it does the same.
type Behaviour =
  | wedge(WedgeBehaviour)
  // Which joint is the floor matters, since a face that turns from along one joint to along the
  // other closes a wedge on the way.
  | left_to_slab(is_first_floor: Bool)
  | no_wedge(NoWedge)

// Every field is there to be compared. The normals say which side of each joint the wedge lies on.
// `sliding_when_wet` is with all of its water, since it has to vouch for the edge between the
// triangle's wet corners. How it slides where it's weakest says nothing about that edge: on both
// faces, that may be the same dry corner.
data WedgeBehaviour {
  first_inward: Vector,
  second_inward: Vector,
  is_open_ended: Bool,
  sliding_when_wet: Sliding,
}

fn Search.behaviour_at(self, dip_direction: Bearing) -> Behaviour {
  match @class_at(dip_direction) {
    :free(shape, free) => :wedge(WedgeBehaviour {
      first_inward: shape.first.inward,
      second_inward: shape.second.inward,
      is_open_ended: shape.width is none,
      sliding_when_wet: free.block.solve(free.block.load()).sliding,
    })
    :no_wedge(:open_ended) =>
      :left_to_slab(wedge.runs_along(@first, Bench { ..@bench, dip_direction }))
    :no_wedge(reason) => :no_wedge(reason)
  }
}

fn Search.are_alike(self, from: Bearing, to: Bearing) -> Bool {
  @behaviour_at(from) == @behaviour_at(to)
}
