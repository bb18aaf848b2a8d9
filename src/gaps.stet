// Searches between two close face directions for a wedge that's below the target.
//
// Turning a face changes how much water a wedge has for its weight, and near where it's first freed
// that can go from harmless to lifting it within a degree. Between two directions, a wedge's water
// for its weight is some blend of theirs, or a share of such a blend. So if it meets the target at
// every share in both, and slides the same way in both with all of its water, it meets the target
// in between. This homes in on each direction where a pair's behaviour changes. Slabs need no
// search, since each is the same over 40°.
import ./balance { Sliding }
import ./compass { Vector }
import ./free_block { FreeBlock }
import ./site { Bearing, Bench, JointSet, Site }
import ./survey { Class }
import ./wedge { Wedge }

const finest_turn = 1e-6  // degrees

pub fn find_weak(site: Site, bench: Bench, from: Bearing, to: Bearing) -> Bearing? {
  for at, first in site.joint_sets {
    for second in site.joint_sets[at + 1..] {
      if wedge.are_nearly_parallel(first, second, site.parallel_below) { continue }
      trend = compass.line(wedge.meeting_line(first, second)).trend
      search = Search { site, bench, first, second, trend }
      if search.weak_between(from, to) is some(bearing) { return bearing }
    }
  }

  none
}

// One pair of joint sets on one bench. `trend` is that of the line where they meet.
type Search {
  site: read Site,
  bench: read Bench,
  first: read JointSet,
  second: read JointSet,
  trend: F64,
}

fn Search.class_at(self, dip_direction: Bearing) -> Class {
  survey.classify(@first, @second, @site, Bench { ..@bench, dip_direction })
}

fn Search.weak_between(self, from: Bearing, to: Bearing) -> Bearing? {
  // A line that's nearly as steep as the face is only freed close to its own trend.
  passes_trend = from < @trend < to
  if not passes_trend and (to - from < finest_turn or @are_alike(from, to)) { return none }

  middle = if passes_trend { @trend } else { (from + to) / 2.0 }
  if @class_at(middle) is :free(_, free) and not free.is_ok(@site.target_safety_factor) {
    return middle
  }

  @weak_between(from, middle) else @weak_between(middle, to)
}

// Two wedges are alike if they lie on the same sides of their joints, and slide the same way with
// all of their water. How they slide where they're weakest wouldn't do.
fn Search.are_alike(self, from: Bearing, to: Bearing) -> Bool {
  match (@class_at(from), @class_at(to)) {
    (:free(shape, free), :free(other_shape, other)) =>
      behaviour(shape, free) == behaviour(other_shape, other)
    // A face that turns from along one joint to along the other closes a wedge on the way.
    (:no_wedge(:open_ended), :no_wedge(:open_ended)) => wedge.runs_along(@first, Bench {
      ..@bench,
      dip_direction: from,
    }) == wedge.runs_along(@first, Bench { ..@bench, dip_direction: to })
    (one, other) => one == other
  }
}

fn behaviour(shape: Wedge, free: FreeBlock) -> (Vector, Vector, Bool, Sliding) {
  wet = free.block.solve(free.block.load())
  (shape.first.inward, shape.second.inward, shape.width is none, wet.sliding)
}
