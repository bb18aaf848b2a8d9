# Reviews

## 2027-01-08, of 5b23dc2
**No bug was found.**

### What was tried
- **Drawn sites, against a separate model** that was written for this review: 31,000 for `wedges`
  (safety factors, and bolts as printed), 27,000 for `pattern` with and without `--round` (verdicts,
  anchors and counts), 640 for the choice of pattern, and 3,000 for `faces` (slopes, and ranges between
  whole degrees too). They differed once, where the model tried too few pulls and the program was right.
- **21,000 sites at the ends of every range,** through all three commands. None panicked or printed
  `NaN` or `inf`. `wedges` refused 43 for a wedge's size, as NOTES.md allows.
- **Odd files:** cut short, doubled, nested, linked, in other encodings, with repeated fields, nulls and
  odd names, and a report piped back in. Also wrong command lines, and a full disk.
- **Bolts for lifted blocks, once they're drained** as advised. All 3,500 still held.
- **The 30 given cases, and speed.** Both scripts in slow/ pass. `faces` has no time limit, and takes 0.3 s
  for 6 joint sets on 30 benches, but 21 s for 40.

### For the owner to decide
These follow your rules, but could mislead, worst first. Unless stated, rock is 26 kN/m3, bolts are
250 kN and the target is 1.5. A joint is given as dip/direction, friction and water.

1. **A wedge can be `ok` only because it's wet.** A 15 m bench slopes 80° toward 180°. J1 is 45/225, 40°,
   30 kPa, and J2 is 45/210, 40°, 5 kPa. The 160 m3 wedge is `ok` at 1.64, since the water in J1 presses it
   onto J2, and `pattern` says `none is needed`. With no water, it `FAILS` at 0.83. Of 7,136 drawn blocks
   that were `ok`, 40 were below the target when dry. Should a block have to hold when it's dry too?
2. **`--round` can order more drilling, and hold nothing.** A 15 m bench slopes 85° toward 180°. J1 is
   25/185, 30°, 20 kPa, and J2 is 70/125, 40°, 10 kPa. At 2.2 m, the wedge is `held` by 4830 m of drilling.
   At 2.0 m, it's 6000 m and every block is `NOT HELD`, with no word that rounding is the cause. This is
   the open question in NOTES.md.
3. **A `NOT HELD` block can show a safety factor that meets the target.** The target is 1.2, and bolts are
   500 kN. A 6 m bench slopes 68° toward 010°. J1 is 68/038, 31°, dry, J2 is 76/293, 28°, 10 kPa, and J3 is
   26/060, 21°, 5 kPa. With `--round`, J2 + J3 is `1.20  NOT HELD`. That figure is without bolts, and it's
   the bolts that take it below the target. Should the row give the bolted figure?
4. **In wet rock, a face exactly along a joint can be safe at that one bearing.** A 10 m bench slopes 60°
   toward 180°. J1 is 20/180, 40°, 30 kPa, and J2 is 55/100, 35°, 10 kPa. It's at 1.54, and `none is needed`.
   At 179° it's at 1.18, and at 181° at 1.15, though those wedges are 1.2 km wide. The only hint is a lone
   `180°` among the safe ranges in `faces`. You chose to leave such blocks as they are. Should `wedges` and
   `pattern` warn of it?
5. **In wet rock, a smaller wedge is weaker than the full-height one that's checked.** A 12 m bench slopes
   70° toward 180°. J1 is 45/125 and J2 is 45/235, each with 40° and 5 kPa. It's at 1.64, and `none is
   needed`. At the same pressure, a 4 m wedge of that pair is below the target. README.md only warns that
   smaller blocks can fall between bolts. Is that enough?
6. **A slab disappears at 21° from the face.** A 12 m bench slopes 70°. J1 is 50/200 and J2 is 60/000, each
   dry with 30°. Toward 220°, the J1 slab `FAILS` at 0.48. Toward 221°, it isn't listed, and the worst block
   is at 3.97. The best direction keeps 2° from that edge, but a bench as it's cut gets no warning.

## 2027-01-08, of ed90efb
**No bug was found.** This review looked where the one above didn't.

### What was tried
- **The least force, and `--forces`,** against a new model on 8,000 drawn sites. A search of every
  direction beat none of 10,637 sets of bolts, and found none for the 508 blocks that were advised none.
  All 18,008 rows of forces balance, and all 819 open-ended wedges' bolts cross their floor.
- **The same quarry, entered another way:** 4,000 sites turned, mirrored, with their joint sets in reverse
  order, with 360° for 0°, and with vertical joints facing the other way. No safety factor, force, count,
  spacing or safe range changed.
- **Following the advice, on 12,000 sites.** Each steepest slope is safe, and so is every twentieth of a
  degree within 2° of a best direction that has its margin. Bolts were also tried with more water and with
  none. Every lifted block that `pattern` holds is still held once it's drained.
- **The gap that README.md names between whole degrees,** on millions of wet pairs. See case 4.
- **Running it:** a slow pipe in and out, closed streams, a file replaced during a run, odd paths, odd ways
  to write a number, and names in other scripts. One core, repeated runs and each bench alone all give the
  same report.
- **Speed,** on 28 sites of the two promised sizes, built to be slow. None took over 1.5 s on four cores.

### For the owner to decide
These are worst first, with the same defaults and notation as above. A safety factor with bolts at another
pressure, or on another block, is from the review's model.

1. **Bolts can rely on the water being there.** A 12 m bench slopes 80° toward 180°. J1 is 40/230, 40°,
   30 kPa, and J2 is 50/205, 30°, dry. `wedges` gives one bolt of 62.7 kN along 355/-23, with no remark.
   When J1 dries out, the bolted wedge is at 0.76. Of 12,219 drawn sets of bolts, 47 were below the target
   when dry, and 11 were below 1. A `held` wedge in `pattern` fell as low as 1.24. This is the first case
   above, but for blocks that have been bolted. Should bolts have to hold when it's dry too?
2. **A block that's nearly lifted has no margin for water.** An 8 m bench slopes 60° toward 180°. J1 is
   70/215, 35°, and J2 is 25/140, 25°, each with 30 kPa. The 197 m3 wedge gets 10 bolts of 243.5 kN along
   352/-4, and no `drain it`. At 33 kPa, they leave it at 0.83. With 10% more water, 77 of those 12,219 sets
   were below 1. `pattern` is the same: on a 10 m bench of that slope and direction, with 45/080, 30° and
   40/150, 35° at 30 kPa, a wedge that's `>10  held` is at 0.13 with 25% more. You chose the extra 25% for
   lifted blocks alone. Should it also cover a block that the extra water would lift?
3. **The steepest slope has no margin,** though the best direction has 2°. A 10 m bench slopes 85° toward
   180°. J1 is 75/210, 35°, 30 kPa, and J2 is 25/140, 25°, dry. `faces` advises 37°, and at 38° a 1 m3 wedge
   is lifted. Of 6,647 advised slopes, 1,901 had a block below 1 at just 0.1° steeper, though a block
   that's only just freed is thin. Should the slope have a margin too?
4. **A safe range can hide a slight dip, which breaks the letter of rule 6 in NOTES.md.** A 28 m bench
   slopes 58° toward 180°. J1 is 60/230, 37°, dry, and J2 is 58/212, 43°, 1 kPa. `faces` says `Directions
   with no bolts: all`, but toward 207.5° `wedges` finds a 0.2 m3 wedge `below target`, at 1.48. It isn't
   counted as a bug, since README.md warns of it and the deepest such dip that was found is under 0.03.
   Should rule 6 allow for it?
5. **An open-ended wedge and its slab get different bolts for the same floor, and neither set may hold
   both.** A 12 m bench slopes 70° toward 180°. J1 is 60/180, 40°, and J2 is 45/205, 25°, both dry. The
   slab's bolts leave the wedge at 1.40, and the wedge's leave the slab at 1.15. That was so on 12 of 690
   such faces. Should README.md say to use `pattern` there?
