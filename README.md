# Quarry Wedge Bolting

Finds which pairs of rock joints release sliding wedges from a quarry face, and the bolts, face
direction or slope that hold them. It uses Hoek and Bray's limit equilibrium method, with friction
and water pressure. It doesn't cover cohesion, tension cracks, toppling or blast loads.

    stet build                                          # writes tmp/main
    tmp/main wedges examples/limestone.json             # safety factors and bolts
    tmp/main wedges examples/limestone.json --forces    # and each force balance
    tmp/main faces examples/limestone.json              # directions and slopes that need no bolts
    tmp/main pattern examples/limestone.json            # one pattern of bolts for each bench
    tmp/main pattern examples/limestone.json --round    # with spacings that a tape can mark out

Give `-` for a file to read standard input. The exit code is 0 for any report, safe or not, 1 for a
site that's refused, 2 for a wrong command line or a file that can't be read, and 3 if the report
couldn't all be written.

## The site file
Start from [examples/limestone.json](examples/limestone.json). Angles are in degrees, and directions
run clockwise from north. Only the fields with a default can be left out.

| Field | Meaning | Range |
|-|-|-|
| `rock_weight_kn_m3` | the rock's unit weight | 5 to 100 |
| `bolt_capacity_kn` | one bolt's working load, as a whole number | 1 to 50000 |
| `target_safety_factor` | 1.5 by default | 1 to 10 |
| `parallel_below` | planes closer than this are nearly parallel, 5 by default | 1 to 30 |
| `rig` | the limits for `pattern`, with these defaults | |
| … `min_plunge`, `max_plunge` | whole degrees below level, 10 and 45 by default | 0 to 90, in order |
| … `max_length_m` | the longest bolt, 15 by default | 1 to 100 |
| … `anchor_m` | the length needed beyond a joint, 2 by default | 0.5 to 20 |
| `joint_sets` | two or more, each with its own `name` | |
| … `dip`, `dip_direction` | the joints' orientation | 0 to 90, 0 to 360 |
| … `friction_angle` | | 0 to 89 |
| … `water_pressure_kpa` | the average over a wedge's side, on every bench | 0 to 10000 |
| `benches` | one or more, each with its own `name` | |
| … `height_m`, `slope` | | 0.1 to 1000, 1 to 90 |
| … `dip_direction` | the way that the face looks, out into the pit | 0 to 360 |

## Water can fall
A block can have any share of the site's pressures, from 0% to 100%, with the same share on each joint.
In every command, its safety factor is its least at any share. That isn't always at 100%, since the water
in one joint can press a narrow wedge onto the other.

A block below the target is **to be drained** if any share up to 125% lifts it. Bolts and patterns have to
hold at every share up to 100%, or up to 125% for such a block.

**A joint that drains alone can leave a narrow wedge weaker still.** That isn't checked, so if one joint
could drain before the other, also run the site with less water in that joint.

## Reading `wedges`
    North wall: 12 m high, sloping 70° toward 180°

      Pair          Result                     Trend/plunge  Width m  Depth m  Volume m3  Safety  Verdict
      J1 + J2       slides on both             179/41           15.7      9.5      298.9    0.80  FAILS
      J1 + J3       slides on both             179/41           15.1      9.4      284.6    0.90  FAILS
      J1 + Bedding  no wedge: locked in
      J2 + J3       no wedge: nearly parallel
      J2 + Bedding  no wedge: locked in
      J3 + Bedding  no wedge: locked in

      Bolting  Drill from  Trend/plunge  Force kN  Bolts  Tension each kN
      J1 + J2  face        004/-13         2083.3      9            231.5
      J1 + J3  face        008/-11         1639.5      7            234.3

- **A wedge** is the largest that the pair can cut, from the toe to a level bench top. Its trend and
  plunge are those of the line where its joints meet. Its width is along the crest and its depth is
  behind it. Neither is limited, so compare them with the real bench.
- **No wedge** forms if the joints are nearly parallel, meet in a level line, or are locked in, which
  means that their line doesn't run down and out of the face.
- **A slab** slides on one joint that's flatter than the face and dips within 20° of its direction.
  It's listed too, with forces and bolts for each metre of face. Slabs count against a face in
  `faces`, as wedges do.
- **A pair is open-ended** if one of its joints runs exactly along the face, so that its block has no
  far end. That joint's slab stands for it, unless the block slides against the other joint and that
  has less friction. Then it's a wedge whose width is `open`, with forces and bolts for each metre.
- **The result** and `--forces` describe the block's weakest share of the water, or the wettest of equals.
  Under 100%, the result ends like `at 39% pressure`. A block that's `lifted by water` presses on no joint.
- **The verdict** is `FAILS` under 1, and `ok` at the target. Safety factors are rounded down.
- **Bolts** hold that one wedge or slab at the target, from dry to wet, with their trend, plunge, count and
  tension exactly as printed. A negative plunge is upward. They enter the bench's face, or failing that its
  top, at 15° or more, and cross a joint. Only `pattern` designs a length and spacing. Don't add tension or
  bolts without checking, since on a few blocks a harder pull is weaker.
- **Their direction** is the whole-degree one that needs the least force, of those whose bolts still
  hold once they're rounded up. Forces within a part in a billion tie, and then the lowest trend wins,
  and then the lowest plunge. If no direction will do, as when there's no friction, the row has `-` in
  each column, and `no bolts are advised`.
- **A block that's to be drained** has bolts that hold it from dry to 125% of the site's pressures. They're
  marked `drain it: bolted for 25% more water`, or if there are none, `drain it: no bolts are advised`.
  No safety factor counts that extra water.

## Reading `faces`
    North wall: 12 m high, sloping 70° toward 180°

      As cut:                        2 below target, and the worst is J1 + J2 at 0.80
      Directions with no bolts:      059° to 106°, 269° to 332°, 334° to 056°
      Best direction:                104°, 76° anticlockwise: 0 below target, and the worst is J1 + Bedding at 3.40
      Steepest slope with no bolts:  40°, if the face isn't turned

A table for every 15° follows. Each whole degree is tried, and ranges run clockwise.

A bench that needs no bolts is left as it's cut. For any other, the best direction is the least turn to
a whole degree that's at least 2° inside both ends of a range, and equal turns go to the lower bearing.
If no range is that wide, it's the least turn that needs no bolts, and its line ends `with no margin`.
If there's no range at all, it's the direction whose worst wedge or slab is strongest.

A narrow gap, like 333° here, is where the face only just frees a wedge that's too light for its water
pressure. For the same reason, a slope that's flatter than a safe one isn't always safe in wet rock.

A gap can be too narrow to have a whole degree in it, so the directions between them are searched too.
In `010° to 096°, 097° to 120°`, something between 96° and 97° needs bolts.

## Reading `pattern`
    West wall: 15 m high, sloping 75° toward 125°

      Pattern:    1.8 m square, along 305/13
      Rows:       9
      Bolts:      10.0 m long, at 250 kN each
      Per 100 m:  504 bolts, and 5040.0 m of drilling

      Block               Fewest bolts  Safety  Verdict
      J1 + J2                       60    4.84  held
      J1 + J3                       61    4.88  held
      J1 + Bedding                   -    3.37  ok without bolts
      J1 slab, per metre          5.00    1.60  held

**Only full-height blocks are checked, so smaller ones can fall between bolts.**

- **A pattern** is a square grid, spaced 1.0 to 4.0 m. Measured down the slope, its first row is half a
  spacing below the crest, and its last is above the toe. Its trend is opposite the bench's direction.
  Its plunge is within the rig's limits, and enters the face at 15° or more. Its bolts share one length,
  a multiple of 0.5 m, and are tensioned to capacity.
- **A wedge's fewest bolts** are its width at each row over the spacing, rounded down. Each row can give
  it one more. A block per metre gets rows over spacing, which is printed rounded down.
- **`held`** means that it meets the target at every pull from its fewest bolts to its most, and that
  each bolt runs `anchor_m` past the first joint that it meets, or past the floor of a block per metre.
  That's at every share of the water, and its safety factor is the least with its fewest bolts, up to
  100%. A block that's to be drained is marked `drain it`, and is only `held` if it also is up to 125%.
- **`ok without bolts`** also stays at the target from no pull up to its most bolts.
- **`NOT HELD`** is any other block, and its safety factor is without bolts. Under a pattern, it's a weak
  block that was left out, since no pattern would hold it even alone.
  **The pattern can weaken such a block,** so once the face is bolted, its safety factor may be lower
  than the one that's printed.
- **The choice** is the least drilling that holds all the others, then the wider spacing, and then the
  lower plunge. It's `none is needed` if nothing is below the target, and `none will do` if every weak
  block was left out, or no one pattern holds the rest. A higher or lower `max_length_m` may then give a
  pattern for some of the blocks, since it changes which are left out.

### With `--round`
    North wall: 12 m high, sloping 70° toward 180°

      Pattern:    2.5 m square, along 000/18, rounded down from 2.9 m
      Rows:       5
      Bolts:      9.0 m long, at 250 kN each
      Per 100 m:  200 bolts, and 1800.0 m of drilling

The pattern is chosen as above, and its spacing is then rounded down to a multiple of 0.5 m. Its trend
and plunge stay. Every count, safety factor and verdict is for the rounded grid. A bench with no
pattern, or whose spacing is already such a multiple, prints as it does without `--round`.

- **The bolts can get longer,** since the top row is nearer the crest, where blocks are thicker. Here
  they were 8.5 m. They're never shortened.
- **Rounding never loses a block** that's `held` or `ok without bolts`. It would if the block's bolts had
  to be longer than `max_length_m`, or if the extra bolts could pull it below the target. That bench is
  then printed as without `--round`, and its pattern's line names the first such block, as in
  `, not rounded: 2.0 m would lose J1 + J2`.

## What's proved, and what's tested
The proofs are about every run that gives an answer. Most rest on three jobs that are only tested:
the geometry (each angle, turn, direction and size), working out a block's forces, and putting each result
in its place in a report.

The proofs about water cover a block's *critical shares*: 0%, 100%, 125% where that applies, and each
share between at which the program finds that a joint could take hold or let go. Finding those, and that
a block is no weaker at any other share, are only tested.

Proved of the wedges and slabs:
- A face's list of pairs has every pair of joint sets exactly once, and nothing else. Each wedge that
  the geometry frees is kept, with its own joints' friction and water.
- A pair is marked nearly parallel just when the program finds its planes closer than `parallel_below`.
- A face's list of slabs has, exactly once, every joint set that's flatter than the face and within 20°
  of its direction, and no other. Dips within a millionth of a degree of level or of the slope are left
  out.
- No joint pulls on a block. One that presses gives its own normal force times the tangent of its own
  friction angle, and any other gives nothing. The safety factor is just that friction over the driving
  force, and a lifted block never meets a target. Finding which joints press is only tested.
- A wedge's safety factor is the one at a critical share, and is the least of them to a part in a billion.
  That it's the wettest of equals is only tested. A slab's is the one at 100%, and it's only tested that
  no share is weaker.
- A block meets the target if its safety factor reaches it, and never if that's over 10^-8 short. Its
  verdict is `ok` just then. Such a wedge is never over 10^-7 short at any critical share.

Proved of the bolts in `wedges`:
- A block gets bolts, or is said to be advised none, just when it's below the target. It's then marked
  to be drained just when a critical share up to 125% lifts it.
- As printed, no tension is over one bolt's capacity, and the count times the tension covers the force.
  One bolt fewer wouldn't cover it, even at full capacity, and nor would 0.1 kN less in each.
- Whenever the search picks bolts, the block is given their direction and count, and their force rounded
  up to 0.1 kN (give or take a part in 10^14). That it picks the best is only tested.

Proved of `faces`:
- A face counts as needing no bolts just when every one of those wedges and slabs meets the target.
- The safe ranges have every whole degree that needs no bolts, and no other. None runs through the
  bench's own direction if that needs bolts, or through one that the search between whole degrees
  found. That search is only tested.
- A bench that needs no bolts is left as it's cut. Otherwise the best direction is the least turn to a
  whole degree that's 2° inside both ends of a safe range, and the lower bearing of two. The two whole
  degrees on each side of it need no bolts either.
- It's marked as having no margin just when there are safe ranges but no such degree, and is then the
  least turn that needs no bolts.
- If every degree needs bolts, none has a stronger worst block than the best direction. How ties are
  broken, here and with no margin, is only tested.
- No block's safety factor prints lower than the worst one's, and on a face that needs bolts the worst is
  below the target. That it's named with its own safety factor, and how many are below the target, are
  only tested.
- The steepest slope needs no bolts. It's the bench's own if that will do, and otherwise no steeper
  whole degree up to the bench's own would do. It's `none` only if none of those would.

Proved of `pattern`, for the blocks that it's given. Here a pattern "holds" a block if the block passes
the program's own check, which is described after the list.
- A pattern's spacing, trend, plunge, entry into the face and length are all allowed.
- Before rounding, it holds every block that's already ok, and every other that some allowed pattern
  would hold alone. No allowed pattern that does so has less drilling, or wins a tie with it.
- A block is `ok without bolts` just when it meets the target unbolted and any printed pattern holds it.
  Before rounding, that's every block that's already ok.
- A weak block is `held` just when the pattern holds it, rounded or not. The safety factor that it's then
  given meets the target.
- It's `none is needed` just when every block is ok. It's `none will do` only if every weak block was left
  out, or no one pattern holds the rest.
- Rounding gives the widest multiple of 0.5 m that's no wider than the chosen spacing, lays the grid out
  again at that spacing, and keeps the trend and plunge. It leaves either `none` as it is.
- Rounding never loses a block. A pattern is left unrounded just when the rounded grid would lose one at
  every length that the rig can drill, and the first such block is the one that's picked out. The bolts
  are never shortened, and only lengthened as far as a block that they hold needs.

A block that passes the check is proved to meet the target with its most bolts, and with its fewest, or
with none if it's already ok. That's at each critical share up to 100%, or 125% if it's to be drained. A
weak block's longest bolt has its anchor, to a billionth of a metre. These parts are only tested:
- That the block also meets the target at every pull and share in between.
- That the check turns down no block that's really held. The least drilling, `none will do` and
  `NOT HELD` all depend on that.
- Counting the rows and a block's bolts, and finding its longest bolt.

Proved of the site file: one that's accepted has two or more joint sets and a bench, no two joint sets
or benches share a name, and the rig's plunges are in order.

Checked on every run:
- The site's numbers are in range.
- In `wedges`, any block's bolts hold it at the target exactly as printed, at each critical share up to
  100%, or 125% if it's to be drained.
- As printed, they enter the named surface at 15° or more, and cross a joint.

It's proved that `wedges` advises no bolts that haven't passed those checks. They use the program's own
force balance and geometry, and its way of turning a trend and plunge into a direction.

Only tested:
- The geometry and the safety factors, against hand calculations, the laws of contact, Markland's test
  and Hoek and Bray's closed-form solution on random sites.
- That safety factors, `drain it`, bolts and patterns are right at every share of the water, against a slow
  sweep of the shares on random sites, among them ones with narrow wedges.
- That the bolts have the least force, and that none are advised only if no direction will do, against
  hand calculations and a slow search of every direction.
- That 3,000 blocks are bolted in under 5 seconds. To time that, run slow/speed.sh after `stet build`.
- That a printed pattern lists each block once, and holds and anchors it wherever it sits, by drilling
  the grid into it at five positions on random and extreme sites, with and without `--round`. The choice
  and its rounding are also compared with a slow search.
- That the printed rows, bolts and drilling are those of the printed grid, that only `--round` rounds it,
  and that a bench that isn't rounded prints as it does without `--round`, but for naming the block.
- That 40 joint sets on 30 benches get their patterns in under 5 seconds, by slow/pattern_speed.sh.
- That an open-ended pair always has its slab, and that in dry rock what's reported for it is as weak
  as the wedges that the face would free if it were turned a hair either way. **In wet rock, those wedges
  can be weaker,** so also try a face that runs exactly along a joint at 1° to each side.
- That nothing inside a safe range needs bolts between whole degrees, against a sweep in sevenths of a
  degree, and that a range only ends where something does. The search could miss a gap that's under a
  millionth of a degree wide.
- That other mistakes in a site file are refused.
- That the reports put each result in its place. Their verdicts, safety factors, bolts, ranges and
  slopes are read back from the text on random sites.
