import ./samples { bench, joint, quarry_of, random_site }
import ./sweep { count_weak }

// The joints' line plunges at 45° toward 180°, and their wedge's safety factor is 0.71.
fn one_wedge(slope: F64, facing: F64) -> Site {
  dip = 2.0.sqrt().atan().to_degrees()
  quarry_of([joint(dip, 135.0), joint(dip, 225.0)], bench(slope, facing), rock: 25.0, bolts: 100)
}

// A 60° face frees that line within acos(1 / tan 60°) = 54.7° of its trend. Each joint's slab adds
// the directions out to 20° beyond that joint's own.
test "the safe directions are those that free neither the wedge nor a slab" {
  quarry = one_wedge(60.0, 170.0)
  outlooks = scan(quarry, quarry.benches[0])
  expect arcs(outlooks.map(each => each.is_safe())) == [Arc { first: 246, last: 114 }]
  expect arcs(outlooks.map(each => each.worst?.source is some(:wedge(_, _, _)))).first()?.first
    == 126
  expect best_without_margin(outlook(quarry, quarry.benches[0]), outlooks).face.dip_direction
    == 114.0
}

test "a face that's already safe is left as it is" {
  quarry = one_wedge(60.5, 10.5)
  face = quarry.benches[0]
  expect best_without_margin(outlook(quarry, face), scan(quarry, face)).face == face
  expect steepest_safe_slope(quarry, face) == 60.5
}

test "a face is safe once it's as flat as the wedge's line" {
  quarry = one_wedge(each(45.5, 90.0), 180.0)
  expect steepest_safe_slope(quarry, quarry.benches[0]) == 45.0
}

test "if no direction is safe, the one with the strongest worst block is chosen" {
  joints = List.filled_by(8, at => joint(50.0, 45.0 * F64(at), if at <= 4 { 40.0 } else { 20.0 }))
  quarry = quarry_of(joints, bench(55.0, 260.0), rock: 25.0, bolts: 100)
  outlooks = scan(quarry, quarry.benches[0])
  expect not outlooks.any(each => each.is_safe())

  // Midway between two rough joints there's no slab, which would have tan 40° / tan 50° = 0.70.
  // Their wedge plunges at 47.75°, and has tan 40° / tan 47.75° / 0.956 = 0.797.
  best = best_without_margin(outlooks[260], outlooks)
  expect best.worst?.free.weakest.balance.rounded_safety_factor() == 0.79
  expect best.face.dip_direction == 159.0
}

test "margin aside, what's recommended needs no bolts, and no smaller change would do" {
  quarry = random_site(u32(each(0..100)), 4)
  face = quarry.benches[0]
  best = best_without_margin(outlook(quarry, face), scan(quarry, face))
  expect best.is_safe() == (count_weak(quarry, best.face) == 0)
  best_turn = compass.turn(face.dip_direction, best.face.dip_direction).abs()
  for degrees in 0..360 {
    if count_weak(quarry, Bench { ..face, dip_direction: F64(degrees) }) == 0 {
      expect best.is_safe() and best_turn <= compass.turn(face.dip_direction, F64(degrees)).abs()
    }
  }

  steepest = steepest_safe_slope(quarry, face)
  if steepest is some(slope) { expect count_weak(quarry, Bench { ..face, slope }) == 0 }
  for degrees in 1..=90 {
    slope = F64(degrees)
    if (steepest else 0.0) < slope <= face.slope {
      expect count_weak(quarry, Bench { ..face, slope }) > 0
    }
  }
}

test "the arcs cover each true flag once, and no false one" (flags: List<Bool>) {
  for at, flag in flags {
    covering = arcs(flags).count(arc => {
      if arc.first <= arc.last {
        arc.first <= at <= arc.last
      } else {
        at >= arc.first or at <= arc.last
      }
    })

    expect covering == if flag { 1 } else { 0 }
  }
}

// Even a face of 1° frees this smooth joint's slab.
test "there may be no slope that's safe" {
  quarry = quarry_of(
    [joint(0.5, 180.0, friction: 0.0), joint(90.0, 0.0)],
    bench(60.0, 180.0),
    rock: 25.0,
    bolts: 100,
  )
  expect steepest_safe_slope(quarry, quarry.benches[0]) is none
}

test "the slopes at both ends of the search are tried" {
  dip = F64(each(1, 89))
  quarry = quarry_of(
    [joint(dip, 180.0, friction: 0.0), joint(0.0, 0.0)],
    bench(90.0, 180.0),
    rock: 25.0,
    bolts: 100,
  )
  expect steepest_safe_slope(quarry, quarry.benches[0]) == dip
}

// The claims leave out how ties are broken.
test "among unsafe directions that print the same, fewer weak blocks win, and then less turn" {
  water = each(0.0, 200.0)
  joints = List.filled_by(9, at => joint(50.0, 40.0 * F64(at), water: water))
  quarry = quarry_of(joints, bench(70.0, 100.0), rock: 25.0, bolts: 100)
  found = directions(quarry, quarry.benches[0])
  safety = found.best.worst?.free.weakest.balance.rounded_safety_factor()
  ties = found.outlooks.filter(
    each => each.worst?.free.weakest.balance.rounded_safety_factor() == safety
  )
  expect not found.best.is_safe() and ties.size > 1
  best_turn = compass.turn(100.0, found.best.face.dip_direction).abs()
  for tie in ties {
    expect (found.best.below_target, best_turn)
      <= (tie.below_target, compass.turn(100.0, tie.face.dip_direction).abs())
  }
}

// The claims would let a range end at every degree.
test "a range only ends where a direction in the next degree needs bolts" (seed: u32) {
  quarry = random_site(seed, 4)
  face = quarry.benches[0]
  found = directions(quarry, face)
  if found.weak.is_empty() and found.safe == [Arc { first: 0, last: 359 }] { return }
  for arc in found.safe {
    (last, next) = (F64(arc.last), F64(arc.last + 1))
    beyond = [next] + found.weak.filter(bearing => last < bearing < next)
    expect beyond.any(dip_direction => count_weak(quarry, Bench { ..face, dip_direction }) > 0)
  }
}

fn nearest(from: F64, first: Int, last: Int) -> Degree? {
  nearest_with_margin([Arc { first, last }], bench(70.0, from))
}

test nearest {
  140.0, 150, 156 => 152
  160.0, 150, 156 => 154
  140.0, 150, 154 => 152
  140.0, 150, 153 => none
  140.0, 150, 150 => none
  10.0, 358, 2    => 0
  10.0, 359, 2    => none
  0.0, 10, 350    => 12
  360.0, 10, 350  => 12
  359.5, 0, 359   => 2
  96.5, 97, 96    => 94
}
