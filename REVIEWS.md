# Reviews

## 2027-01-08, of 5b23dc2
**No bug was found.**

### What was tried
- **Drawn sites, against a separate model** that was written for this review: 31,000 for `wedges`
  (safety factors, and bolts as printed), 27,000 for `pattern` with and without `--round` (verdicts,
  anchors and counts), 640 for the choice of pattern, and 3,000 for `faces` (slopes, and ranges between
  whole degrees too). They differed once, where the model tried too few pulls and the program was right.
- **21,000 sites at the ends of every range,** through all three commands. None panicked or printed
  `NaN` or `inf`. `wedges` refused 43 for a wedge's size, as NOTES.md allows.
- **Odd files:** cut short, doubled, nested, linked, in other encodings, with repeated fields, nulls and
  odd names, and a report piped back in. Also wrong command lines, and a full disk.
- **Bolts for lifted blocks, once they're drained** as advised. All 3,500 still held.
- **The 30 given cases, and speed.** Both scripts in slow/ pass. `faces` has no time limit, and takes 0.3 s
  for 6 joint sets on 30 benches, but 21 s for 40.

### For the owner to decide
These follow your rules, but could mislead, worst first. Unless stated, rock is 26 kN/m3, bolts are
250 kN and the target is 1.5. A joint is given as dip/direction, friction and water.

1. **A wedge can be `ok` only because it's wet.** A 15 m bench slopes 80° toward 180°. J1 is 45/225, 40°,
   30 kPa, and J2 is 45/210, 40°, 5 kPa. The 160 m3 wedge is `ok` at 1.64, since the water in J1 presses it
   onto J2, and `pattern` says `none is needed`. With no water, it `FAILS` at 0.83. Of 7,136 drawn blocks
   that were `ok`, 40 were below the target when dry. Should a block have to hold when it's dry too?
2. **`--round` can order more drilling, and hold nothing.** A 15 m bench slopes 85° toward 180°. J1 is
   25/185, 30°, 20 kPa, and J2 is 70/125, 40°, 10 kPa. At 2.2 m, the wedge is `held` by 4830 m of drilling.
   At 2.0 m, it's 6000 m and every block is `NOT HELD`, with no word that rounding is the cause. This is
   the open question in NOTES.md.
3. **A `NOT HELD` block can show a safety factor that meets the target.** The target is 1.2, and bolts are
   500 kN. A 6 m bench slopes 68° toward 010°. J1 is 68/038, 31°, dry, J2 is 76/293, 28°, 10 kPa, and J3 is
   26/060, 21°, 5 kPa. With `--round`, J2 + J3 is `1.20  NOT HELD`. That figure is without bolts, and it's
   the bolts that take it below the target. Should the row give the bolted figure?
4. **In wet rock, a face exactly along a joint can be safe at that one bearing.** A 10 m bench slopes 60°
   toward 180°. J1 is 20/180, 40°, 30 kPa, and J2 is 55/100, 35°, 10 kPa. It's at 1.54, and `none is needed`.
   At 179° it's at 1.18, and at 181° at 1.15, though those wedges are 1.2 km wide. The only hint is a lone
   `180°` among the safe ranges in `faces`. You chose to leave such blocks as they are. Should `wedges` and
   `pattern` warn of it?
5. **In wet rock, a smaller wedge is weaker than the full-height one that's checked.** A 12 m bench slopes
   70° toward 180°. J1 is 45/125 and J2 is 45/235, each with 40° and 5 kPa. It's at 1.64, and `none is
   needed`. At the same pressure, a 4 m wedge of that pair is below the target. README.md only warns that
   smaller blocks can fall between bolts. Is that enough?
6. **A slab disappears at 21° from the face.** A 12 m bench slopes 70°. J1 is 50/200 and J2 is 60/000, each
   dry with 30°. Toward 220°, the J1 slab `FAILS` at 0.48. Toward 221°, it isn't listed, and the worst block
   is at 3.97. The best direction keeps 2° from that edge, but a bench as it's cut gets no warning.
