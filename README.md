# Quarry Wedge Bolting

This command is for a quarry's engineer. Rock breaks along natural planes called joints, and two joints
can free a wedge that slides out of a face. You describe your joints and benches in a small file. The
command finds each wedge and slab that can slide, gives its safety factor, and tells you which bolts,
face direction or slope would hold it. It uses Hoek and Bray's limit equilibrium method, with friction
and water pressure.

Read [the limits](#limits-that-could-mislead-you) before you rely on a report.

## Running it
Build the program, and then run its main job, `wedges`, on the example site:

    stet build
    tmp/main wedges examples/limestone.json

It prints this report:

    Target safety factor 1.5, rock of 26 kN/m3, bolts of 250 kN

    North wall: 12 m high, sloping 70° toward 180°

      Pair          Result                     Trend/plunge  Width m  Depth m  Volume m3  Safety  Verdict
      J1 + J2       slides on both             179/41           15.7      9.5      298.9    0.80  FAILS
      J1 + J3       slides on both             179/41           15.1      9.4      284.6    0.90  FAILS
      J1 + Bedding  no wedge: locked in
      J2 + J3       no wedge: nearly parallel
      J2 + Bedding  no wedge: locked in
      J3 + Bedding  no wedge: locked in

      Bolting  Drill from  Trend/plunge  Force kN  Bolts  Tension each kN
      J1 + J2  face        004/-13         2083.3      9            231.5
      J1 + J3  face        008/-11         1639.5      7            234.3

    West wall: 15 m high, sloping 75° toward 125°

      Pair          Result                     Trend/plunge  Width m  Depth m  Volume m3  Safety  Verdict
      J1 + J2       slides on J1               179/41           26.8      6.2      416.2    0.46  FAILS
      J1 + J3       slides on J1               179/41           27.3      6.2      426.7    0.47  FAILS
      J1 + Bedding  slides on both             059/9           111.3     32.1     8943.1    3.37  ok
      J2 + J3       no wedge: nearly parallel
      J2 + Bedding  no wedge: locked in
      J3 + Bedding  no wedge: locked in

      Slab     Result        Trend/plunge  Safety  Verdict
      J1 slab  slides on J1  140/48          0.51  FAILS

      Bolting             Drill from  Trend/plunge  Force kN  Bolts  Tension each kN
      J1 + J2             face        318/-25         5226.2     21            248.9
      J1 + J3             face        320/-25         5224.3     21            248.8
      J1 slab, per metre  face        320/-25          831.9      4            208.0

On the north wall, the wedge between J1 and J2 has a safety factor of 0.80, so it would slide. Nine bolts
bring it up to the target of 1.5, if they're drilled toward 004°, rise at 13° and carry 231.5 kN each.

These are all of the commands:

| Command | What it gives you |
|-|-|
| `tmp/main wedges SITE` | It gives each wedge's and slab's safety factor and bolts. Add `--forces` to see each force balance. |
| `tmp/main faces SITE` | It finds the directions and slopes at which each bench needs no bolts. |
| `tmp/main pattern SITE` | It designs one pattern of bolts for each bench. Add `--round` for spacings that a tape can mark out. |

Give `-` in place of the file to read standard input. The exit code is 0 for any report, safe or not, 1 for
a site that's refused, 2 for a wrong command line or a file that can't be read, and 3 if the report
couldn't all be written.

## Limits that could mislead you
In every command:
- **Cohesion, tension cracks, toppling and blast loads aren't covered.**
- **A joint that drains alone can leave a narrow wedge weaker still.** The program lowers the water in
  both joints together. If one could drain before the other, also run the site with less water in that one.
- **Only full-height blocks are checked.** At the same water pressure, a smaller wedge can be weaker than
  the one that's reported. A small block can also fall between a pattern's bolts.
- **A wedge's width and depth aren't limited,** so compare them with the real bench.
- **In wet rock, a face exactly along a joint can be safe at that bearing alone.** Also try such a face
  at 1° to each side.
- **A slab isn't listed if its joint dips over 20° from the face's direction, however weak it is.** A
  bench that's just outside that angle gets no warning.

In `wedges`:
- **An open-ended wedge's bolts may not hold its slab, and the slab's may not hold the wedge.** Each row
  of bolts is for that one block, so use `pattern` on such a face.
- **More bolts or more tension can be weaker,** on a few blocks. Don't add either without checking.

In `faces`:
- **The steepest slope has no margin.** A face that's a fraction of a degree steeper can fail.
- **In wet rock, a slope that's flatter than a safe one isn't always safe,** since it cuts thinner wedges,
  which water can lift.
- **A safe range could hide a gap that's under a millionth of a degree wide.**

In `pattern`:
- **A pattern can weaken a block that's `NOT HELD`.** That block's safety factor is printed without bolts,
  and may be lower once the face is bolted.

## The site file
Start from [examples/limestone.json](examples/limestone.json). Angles are in degrees, and directions
run clockwise from north. Only the fields with a default can be left out.

| Field | Meaning | Range |
|-|-|-|
| `rock_weight_kn_m3` | the rock's unit weight | 5 to 100 |
| `bolt_capacity_kn` | one bolt's working load, as a whole number | 1 to 50000 |
| `target_safety_factor` | 1.5 by default | 1 to 10 |
| `parallel_below` | planes closer than this are nearly parallel, 5 by default | 1 to 30 |
| `rig` | the limits for `pattern`, with these defaults | |
| … `min_plunge`, `max_plunge` | whole degrees below level, 10 and 45 by default | 0 to 90, in order |
| … `max_length_m` | the longest bolt, 15 by default | 1 to 100 |
| … `anchor_m` | the length needed beyond a joint, 2 by default | 0.5 to 20 |
| `joint_sets` | two or more, each with its own `name` | |
| … `dip`, `dip_direction` | the joints' orientation | 0 to 90, 0 to 360 |
| … `friction_angle` | the joints' angle of friction | 0 to 89 |
| … `water_pressure_kpa` | the average over a wedge's side, on every bench | 0 to 10000 |
| `benches` | one or more, each with its own `name` | |
| … `height_m`, `slope` | the face's height, and its angle from level | 0.1 to 1000, 1 to 90 |
| … `dip_direction` | the way that the face looks, out into the pit | 0 to 360 |

## Water can fall
A *block* is a wedge or a slab. It can have any share of the site's pressures, from 0% to 100%, with the same
share on each joint. In every command, its safety factor is its least at any share. That isn't always at
100%, since the water in one joint can press a narrow wedge onto the other.

A block below the target is **to be drained** if any share up to 125% lifts it. Bolts and patterns have to
hold at every share up to 100%, or up to 125% for such a block.

## Reading `wedges`
The example above shows this report.

- **A wedge** is the largest that the pair can cut, from the toe to a level bench top. Its trend and
  plunge are those of the line where its joints meet. Its width is along the crest and its depth is
  behind it.
- **No wedge** forms if the joints are nearly parallel, meet in a level line, or are locked in, which
  means that their line doesn't run down and out of the face.
- **A slab** slides on one joint that's flatter than the face and dips within 20° of its direction.
  A dip within a millionth of a degree of level or of the slope is left out. A slab's forces and bolts
  are for each metre of face. Slabs count against a face in `faces`, as wedges do.
- **A pair is open-ended** if one of its joints runs exactly along the face, so that its block has no
  far end. That joint's slab stands for it, unless the block slides against the other joint and that
  has less friction. Then it's a wedge whose width is `open`, with forces and bolts for each metre.
- **The result** and `--forces` describe the block's weakest share of the water, or the wettest of equals.
  Under 100%, the result ends like `at 39% pressure`. A block that's `lifted by water` presses on no joint.
- **The verdict** is `FAILS` under 1, and `ok` at the target. Safety factors are rounded down, after allowing
  a billionth for the computer's own rounding.
- **Bolts** hold that one wedge or slab at the target, from dry to wet, with their trend, plunge, count and
  tension exactly as printed. A negative plunge is upward. They enter the bench's face, or failing that its
  top, at 15° or more, and cross a joint. Only `pattern` designs a length and spacing.
- **Their count** is the fewest that carry the force within their capacity. The force and each bolt's
  tension are rounded up to 0.1 kN.
- **Their direction** is the whole-degree one that needs the least force, of those whose bolts still
  hold once they're rounded up. Forces within a part in a billion tie, and then the lowest trend wins,
  and then the lowest plunge. If no direction will do, as when there's no friction, the row has `-` in
  each column, and `no bolts are advised`.
- **A block that's to be drained** has bolts that hold it from dry to 125% of the site's pressures. They're
  marked `drain it: bolted for 25% more water`, or if there are none, `drain it: no bolts are advised`.
  No safety factor counts that extra water.

## Reading `faces`
    North wall: 12 m high, sloping 70° toward 180°

      As cut:                        2 below target, and the worst is J1 + J2 at 0.80
      Directions with no bolts:      059° to 106°, 269° to 332°, 334° to 056°
      Best direction:                104°, 76° anticlockwise: 0 below target, and the worst is J1 + Bedding at 3.40
      Steepest slope with no bolts:  40°, if the face isn't turned

A table for every 15° follows. Each whole degree is tried, and ranges run clockwise.

A bench that needs no bolts is left as it's cut. For any other, the best direction is the least turn to
a whole degree that's at least 2° inside both ends of a range, and equal turns go to the lower bearing.
If no range is that wide, it's the least turn that needs no bolts, and its line ends `with no margin`.
If there's no range at all, it's the direction whose worst wedge or slab is strongest.

A narrow gap, like 333° here, is where the face only just frees a wedge that's too light for its water
pressure. A gap can be too narrow to have a whole degree in it, so the directions between them are searched
too. In `010° to 096°, 097° to 120°`, something between 96° and 97° needs bolts.

The steepest slope is the bench's own if that needs no bolts. Otherwise it's the steepest whole degree below
that which needs none, or `none` if there's no such slope.

## Reading `pattern`
    West wall: 15 m high, sloping 75° toward 125°

      Pattern:    1.8 m square, along 305/13
      Rows:       9
      Bolts:      10.0 m long, at 250 kN each
      Per 100 m:  504 bolts, and 5040.0 m of drilling

      Block               Fewest bolts  Safety  Verdict
      J1 + J2                       60    4.84  held
      J1 + J3                       61    4.88  held
      J1 + Bedding                   -    3.37  ok without bolts
      J1 slab, per metre          5.00    1.60  held

- **A pattern** is a square grid, spaced 1.0 to 4.0 m. Measured down the slope, its first row is half a
  spacing below the crest, and its last is above the toe. Its trend is opposite the bench's direction.
  Its plunge is within the rig's limits, and enters the face at 15° or more. Its bolts share one length,
  a multiple of 0.5 m, and are tensioned to capacity.
- **A wedge's fewest bolts** are its width at each row over the spacing, rounded down. Each row can give
  it one more. A block per metre gets rows over spacing, which is printed rounded down.
- **`held`** means that it meets the target at every pull from its fewest bolts to its most, and that
  each bolt runs `anchor_m` past the first joint that it meets, or past the floor of a block per metre.
  That's at every share of the water, and its safety factor is the least with its fewest bolts, up to
  100%. A block that's to be drained is marked `drain it`, and is only `held` if it also is up to 125%.
- **`ok without bolts`** also stays at the target from no pull up to its most bolts.
- **`NOT HELD`** is any other block, and its safety factor is without bolts. Under a pattern, it's a weak
  block that was left out, since no pattern would hold it even alone.
- **The choice** is the least drilling that holds all the others, then the wider spacing, and then the
  lower plunge. It's `none is needed` if nothing is below the target, and `none will do` if every weak
  block was left out, or no one pattern holds the rest. A higher or lower `max_length_m` may then give a
  pattern for some of the blocks, since it changes which are left out.

### With `--round`
    North wall: 12 m high, sloping 70° toward 180°

      Pattern:    2.5 m square, along 000/18, rounded down from 2.9 m
      Rows:       5
      Bolts:      9.0 m long, at 250 kN each
      Per 100 m:  200 bolts, and 1800.0 m of drilling

The pattern is chosen as above, and its spacing is then rounded down to a multiple of 0.5 m. Its trend
and plunge stay. Every count, safety factor and verdict is for the rounded grid. A bench with no
pattern, or whose spacing is already such a multiple, prints as it does without `--round`.

- **The bolts can get longer,** since the top row is nearer the crest, where blocks are thicker. Here
  they were 8.5 m. They're never shortened.
- **Rounding never loses a block** that's `held` or `ok without bolts`. It would if the block's bolts had
  to be longer than `max_length_m`, or if the extra bolts could pull it below the target. That bench is
  then printed as without `--round`, and its pattern's line names the first such block, as in
  `, not rounded: 2.0 m would lose J1 + J2`.

## What's proved, and what's only tested
A *proof* covers every site that gets a report, and a *test* covers only the sites that it tried. The
proofs show that the program draws the right conclusions from the angles, sizes and forces that it works
out. **These four jobs are only tested, and the proofs rest on them:**

- **The geometry** is tested against hand calculations and Markland's test.
- **The forces on a block,** and which joints it presses on, are tested against the laws of contact and
  Hoek and Bray's closed-form solution.
- **Finding where a block could be weakest** is tested against a slow sweep from dry to wet. The proofs
  about water cover only these *critical shares*: 0%, 100%, 125% where that applies, and each share at
  which the program finds that a joint could take hold or let go.
- **Printing each result in its place** is tested by reading the reports back on random sites.

### Wedges and slabs
It's proved that every pair of joint sets is classified exactly once for each face, and is marked nearly
parallel just when the program finds it closer than `parallel_below`. No wedge or slab that the geometry
frees is dropped. A joint never pulls on a block, and gives friction only while it presses. A block's safety
factor is its least at any critical share, to a part in a billion. It's `ok` if that reaches the target, and
never if it's over 10^-8 short. It's only tested that the share shown is the wettest of equals, that an
open-ended pair always has its slab, and that in dry rock such a pair is reported as weak as the wedges that
the face would free if it were turned a hair.

### Bolts in `wedges`
It's proved that a block gets bolts, or is said to be advised none, just when it's below the target, and is
then marked to be drained just when a critical share up to 125% lifts it. The printed count and tension
cover the force, with no bolt overloaded and none to spare.

Every run checks that the bolts, exactly as printed, hold the block at each critical share, enter the rock
at 15° or more and cross a joint. It's proved that no bolts are advised without passing that check. That
they have the least force, and that none are advised only if no direction will do, are only tested,
against a slow search of every direction.

### Directions and slopes in `faces`
It's proved that a face counts as needing no bolts just when all of its wedges and slabs are `ok`, and that
the safe ranges have exactly the whole degrees that need none. The best direction and the steepest slope are
proved to be chosen by the rules above. No block prints as weaker than the worst one.

The search between whole degrees is only tested, against a sweep in sevenths of a degree. So are the number
of blocks below the target, the worst block's name, and how ties are broken when no direction has the margin.

### Patterns
Every run checks each block against the pattern. It's proved that under a pattern, a block is only called
`held` or `ok without bolts` if it meets the target at each critical share, both with its most bolts and with
its fewest, or with none if it's already ok. A `held` block's longest bolt is proved to have its anchor.

It's proved that a pattern is within the rig's limits. Going by that check, it's also proved that no allowed
pattern holds the same blocks with less drilling than the unrounded one, that `none will do` is only said for
the two reasons above, and that `--round` never widens a spacing or loses a block.

Three things are only tested, by drilling the printed grid into each block and by a slow search:
- The rows and each block's bolts are counted rightly, and its longest bolt is found.
- A block also meets the target at every pull between its fewest bolts and its most.
- The check turns down no block that's really held. The least drilling, `none will do` and `NOT HELD` all
  depend on that.

### The site file, and speed
It's proved that a site that's accepted has two or more joint sets and a bench, no two joint sets or benches
with the same name, and its rig's plunges in order. Every run checks that its numbers are in range. That
other mistakes are refused is only tested.

After `stet build`, slow/speed.sh tests that 3,000 blocks are bolted in under 5 seconds, and
slow/pattern_speed.sh tests that 40 joint sets on 30 benches get their patterns in that time.

## Working on the code
Run `stet prove --thorough` and `stet test --thorough --scripts` before a change lands.
`stet prove --list-claims` prints exactly what's proved, and [NOTES.md](NOTES.md) has the rules that a change
has to keep. Each module in src/ begins by saying what it does, and they fit together like this:

| Job | Modules |
|-|-|
| Reading the site | `main`, `site` |
| Building blocks | `compass`, `wedge`, `slab`, `survey` |
| Balancing a block, dry or wet | `balance`, `water`, `free_block`, `pull_check` |
| Bolting one block | `bolts`, `holding` |
| Turning or flattening a face | `faces`, `gaps` |
| Bolting a whole face | `pattern` and its three parts, `grid`, `outline` |
| Wording the reports | `wedges_report`, `faces_report`, `pattern_report`, `wording` |

In the code's names, a *share* is always a share of the water. A block *meets* its target, and the rest of
such a name says at which shares and pulls. It *is ok* if it does so without bolts, and a pattern *holds* it
if its bolts are anchored too.

A module's tests are in the .tests file of the same name, so a row that `wedges` should print for some site
goes in wedges_report.tests. Reports on random sites are checked in the three files that end in
_readback.tests. The slow models are sweep.tests, bolts_model.tests and pattern_model.tests, and the shared
helpers are in samples.tests and readback.tests. Keep the models and the `spec` functions apart from the code
that they check, even where they look like copies of it.
