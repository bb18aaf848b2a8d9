# Notes

## Open questions
- **What safety factor is enough?** The spec gives none. It's 1.5 unless the site file says otherwise.
- **How near is "nearly parallel"?** Less than 5° between the planes, unless the site file says otherwise.
- **What does one water pressure mean?** It's taken as the average over a joint set's whole side of a
  wedge, on every bench. So a thin wedge in wet joints is lifted off them, and has a safety factor of 0.
- **Do joints have cohesion?** The spec lists only friction, so they have none, which errs on the safe side.
- **Should bolts have a margin of their own?** They're tensioned, and the target divides only friction,
  as in the textbook. So a wedge that's lifted, or nearly so, has no margin against more water beyond
  what's in the bolts' working load. The report warns beside the bolts of a lifted one.
- **Do slabs belong here?** The spec speaks only of wedges. But a joint along the face closes no wedge, and
  a face shouldn't look safe for that, so slabs are reported and count against a face direction.

## Rules that must always hold
1. Every pair of joint sets is classified exactly once for each face.
2. A nearly parallel pair is marked as forming no wedge.
3. A plane that would be in tension contributes no friction.
4. The forces on a wedge balance, so its safety factor is the one that I'd get by hand.
5. The bolts that I'm told to put in hold the wedge at my target. Their count is rounded up to whole bolts.
6. A face that I'm told needs no bolts has nothing on it below my target.
7. A mistake in my site file is refused, and never turned into a safety factor.

## Other rules
- A pair that's exactly at the limit for nearly parallel is analysed.
- A line within 0.01° of level is level, one within 0.01° of the face is locked in, and a joint within
  0.01° of the face's direction runs along it.
- A slab is analysed as if the face ran exactly along its joint.
- If the bolt direction with the least force can't be drilled from the face or the top, the next best
  candidate is given. That's about 1 wedge in 1,000, and it may not be the least that could be drilled.
- Where there's no friction at all, bolts lean 5° into a joint, so that they reach the rock behind it.
- Bolt forces are printed rounded up to 0.1 kN, and directions to the nearest degree.
- If a wedge needs over 2^52 kN of bolts, `wedges` refuses the site.
- Among directions that need bolts and whose worst safety factors print the same, the best has the
  fewest wedges and slabs below the target, and then the least turn.
