# Notes

## Open questions
The examples have rock of 26 kN/m3, bolts of 250 kN and a target of 1.5.
1. **Should the bolts of a block that isn't lifted be checked as they're printed, too?** As you asked,
   they're designed before their direction is rounded. With 15° of friction or more that costs little:
   1 in 20 falls short, and by about 0.02 at most, apart from chips that need only 0.1 kN. On smooth
   joints it can leave a block failing: 1 in 1,000 with a joint of 5°, and 1 in 4 with one of 0°. Take a
   22 m bench that slopes 74° toward 150°, a dry joint at 67°/070° with 5°, and one at 75°/158° with 30°
   and 20 kPa. Its 6 bolts at 211.4 kN along 335/-3 leave it at **0.57**. The alternative is to work out
   the force for a whole-degree direction, which would change many printed forces a little.
2. **At how shallow an angle to the rock can a bolt be drilled?** Any angle is allowed now, and if the
   best direction can't be drilled, the next of a few candidates is given. That holds the block, but on
   about 1 in 2,000 it takes more force than it need, and up to 6 times as much. Take a 15 m bench that
   slopes 68° toward 255°, a dry joint at 76°/200° with 45°, and one at 63°/227° with 26° and 26 kPa. It
   gets 264.8 kN, and 101 kN along 144/-24 would do. The true least grazes the rock, so a search for it
   needs your limit.
3. **Should the best direction keep a margin?** It has none, and can even be a lone degree where the
   face runs exactly along a wet joint, since a slab has more weight for its water than the wedges to
   either side. Take a 13 m bench that slopes 62° toward 207°, a joint at 21°/129° with 26° and 15 kPa,
   and one at 16°/187° with 30° and 30 kPa. Its best direction is 187° at 1.55, and 0.02° either way has
   1.32. The alternative is to ask that a degree or more on each side be safe too.
4. **Should every slab be tried against smoother joints?** That's only done where its joint runs exactly
   along the face. Anywhere else within 20°, the pair gives just the wedge that it closes, as in the
   textbook. Trying them all would find more blocks below the target.

## Rules that must always hold
1. Every pair of joint sets is classified exactly once for each face.
2. A nearly parallel pair is marked as forming no wedge.
3. A plane that would be in tension contributes no friction.
4. The forces on a wedge balance, so its safety factor is the one that I'd get by hand.
5. The bolts that I'm told to put in hold the wedge at my target. Their count is rounded up to whole bolts.
   For a block that isn't lifted, that's before their direction is rounded.
6. A face that I'm told needs no bolts has nothing on it below my target.
7. A mistake in my site file is refused, and never turned into a safety factor.
8. Any bolts that I'm given for a lifted wedge or slab hold it at my target when I put them in exactly
   as printed.
9. A wedge or slab is said to slide on a joint only if it really presses on that joint, and turning the
   whole quarry never changes whether it's said to slide or to be lifted.

## Other rules
- Two names are the same if they differ only in spaces at their ends, or in how an accent was typed.
- A pair that's exactly at the limit for nearly parallel is analysed.
- A line within 0.01° of level is level, one within 0.01° of the face is locked in, and a joint within
  0.01° of the face's direction runs along it. Exactly 0.01° counts as within.
- A force under a billionth of a block's load isn't pressing, so a block that water just floats is lifted.
- A slab is analysed as if the face ran exactly along its joint. Nothing holds it at its ends, so any
  sideways pull from its printed bolts has to be resisted by friction.
- An open-ended wedge is its floor's slab, resting against the other joint as one rigid block. It's so
  long that the water in that other joint doesn't count.
- A lifted wedge that would need no bolts with 25% more water, which can jam it under an overhanging
  joint, is advised none.
- If the bolt direction with the least force can't be drilled from the face or the top, the next best
  candidate is given, as in question 2.
- Where there's no friction at all, bolts lean 5° into a joint, so that they reach the rock behind it.
- Bolt forces are printed rounded up to 0.1 kN, and directions to the nearest degree.
- If a wedge needs over 2^52 kN of bolts, with the extra water if it's lifted, `wedges` refuses the site.
- Of blocks whose safety factors print the same, the worst is the first that's listed, and one that's
  below the target comes before one that isn't.
- Among directions that need bolts and whose worst safety factors print the same, the best has the
  fewest wedges and slabs below the target, and then the least turn.
