# Notes

## Open questions
None.

## Rules that must always hold
1. Every pair of joint sets is classified exactly once for each face.
2. A nearly parallel pair is marked as forming no wedge.
3. A plane that would be in tension contributes no friction.
4. The forces on a wedge balance, so its safety factor is the one that I'd get by hand.
5. The bolts that I'm told to put in hold the wedge at my target. Their count is rounded up to whole bolts.
   For a block that isn't lifted, that's before their direction is rounded.
6. A face that I'm told needs no bolts has nothing on it below my target.
7. A mistake in my site file is refused, and never turned into a safety factor.
8. Any bolts that I'm given for a lifted wedge or slab hold it at my target when I put them in exactly
   as printed.
9. A wedge or slab is said to slide on a joint only if it really presses on that joint, and turning the
   whole quarry never changes whether it's said to slide or to be lifted.

## Other rules
- Two names are the same if they differ only in spaces at their ends, or in how an accent was typed.
- A pair that's exactly at the limit for nearly parallel is analysed.
- A line within 0.01° of level is level, one within 0.01° of the face is locked in, and a joint within
  0.01° of the face's direction runs along it. Exactly 0.01° counts as within.
- A force under a billionth of a block's load isn't pressing, so a block that water just floats is lifted.
- A slab is analysed as if the face ran exactly along its joint. Nothing holds it at its ends, so any
  sideways pull from its printed bolts has to be resisted by friction.
- An open-ended wedge is its floor's slab, resting against the other joint as one rigid block. It's so
  long that the water in that other joint doesn't count.
- A lifted wedge that would need no bolts with 25% more water, which can jam it under an overhanging
  joint, is advised none.
- If the bolt direction with the least force can't be drilled from the face or the top, the next best
  candidate is given. That's about 1 wedge in 1,000, and it may not be the least that could be drilled.
- Where there's no friction at all, bolts lean 5° into a joint, so that they reach the rock behind it.
- Bolt forces are printed rounded up to 0.1 kN, and directions to the nearest degree.
- If a wedge needs over 2^52 kN of bolts, with the extra water if it's lifted, `wedges` refuses the site.
- Of blocks whose safety factors print the same, the worst is the first that's listed, and one that's
  below the target comes before one that isn't.
- Among directions that need bolts and whose worst safety factors print the same, the best has the
  fewest wedges and slabs below the target, and then the least turn.
