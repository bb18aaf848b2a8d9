# Notes

## Open questions
None.

## Rules that must always hold
1. Every pair of joint sets is classified exactly once for each face, and a nearly parallel pair is marked
   as forming no wedge.
2. The forces on a wedge balance, so its safety factor is the one that I'd get by hand. A plane that would
   be in tension contributes no friction.
3. A wedge or slab is said to slide on a joint only if it really presses on that joint, and turning the
   whole quarry never changes whether it's said to slide or to be lifted.
4. A block that I'm told meets my target, bolted or not, does so all the way from dry to my site's
   pressures, or to 125% of them if it's to be drained. That covers:
   - any block's bolts in `wedges`, when I put them in exactly as printed;
   - everything on a face that I'm told needs no bolts;
   - a block that's called `held` or `ok without bolts`, under the printed pattern, wherever it sits along
     the face. Every other block there is marked `NOT HELD`.
5. A block's count of bolts in `wedges` is rounded up to whole bolts.
6. As printed, bolts enter the named surface at 15° or more, and cross a joint.
7. If I'm turned to a direction that needs no bolts, it's at least 2° inside a safe range, or I'm told
   that it has no margin.
8. A pattern is within my rig's limits, and every bolt in a `held` block has its full anchor beyond the
   joint.
9. `--round` never widens my spacing or loses a block, and the counts in a report are for the grid that
   it prints.
10. A mistake in my site file is refused, and never turned into a safety factor.

## Other rules
### The site and its blocks
- Two names are the same if they differ only in spaces at their ends, or in how an accent was typed.
- A pair that's exactly at the limit for nearly parallel is analysed.
- A line within 0.01° of level is level, one within 0.01° of the face is locked in, and a joint within
  0.01° of the face's direction runs along it. Exactly 0.01° counts as within.
- A slab is analysed as if the face ran exactly along its joint, but is drilled from the real face.
  Nothing holds it at its ends, so any sideways pull from its bolts has to be resisted by friction.
- A slab is only tried against a smoother joint where its own joint runs exactly along the face. It then
  rests against that joint as one rigid, open-ended wedge, which is so long that the water in the smoother
  joint doesn't count.
- A force under a billionth of a block's load isn't pressing, so a block that water just floats is lifted.
- Two shares of the water are equally weak if their safety factors are within a part in a billion.

### `wedges`
- A share's percentage rounds halves up, so one that's just under 100% prints as `at 100% pressure`.
- A bolt crosses a joint if it heads out of the block through it, by over a millionth of a radian. A
  slab's bolts have to cross its own joint. There's no least crossing angle, by the owner's choice.
- The pull that's checked as printed is the count times the tension, with no allowance for extra tension,
  by the owner's choice. It has to hold whichever way a float's own rounding leans, which only matters
  with next to no friction.
- A direction that needs over 2^52 kN is passed over, since its bolts can't be counted. If none remains
  for a wedge that's driven by more than that, at any share that it's bolted for, `wedges` refuses
  the site. No other command refuses a wedge for its size.

### `faces`
- Of blocks whose safety factors print the same, the worst is the first that's listed, and one that's
  below the target comes before one that isn't.
- Among directions that need bolts and whose worst safety factors print the same, the best has the
  fewest wedges and slabs below the target, and then the least turn.

### `pattern`
- "Every pull" from a block's fewest bolts to its most includes the pulls between whole bolts.
- A pattern's 15° entry, its pull and its lengths are worked out along its printed, rounded trend.
- Lengths within a billionth of a metre are equal. So a row that's exactly at the toe isn't drilled, a
  wedge that's exactly three spacings wide gets three bolts, and an exact anchor is enough.
- `>10` goes by the safety factor before it's rounded, so 10.004 prints as `>10`, and 10 as `10.00`.
