# Quarry Wedge Bolting

Finds which pairs of rock joints release sliding wedges from a quarry face, and the bolts, face
direction or slope that hold them. It uses Hoek and Bray's limit equilibrium method, with friction
and water pressure. It doesn't cover cohesion, tension cracks, toppling or blast loads.

    stet build                                          # writes tmp/main
    tmp/main wedges examples/limestone.json             # safety factors and bolts
    tmp/main wedges examples/limestone.json --forces    # and each force balance
    tmp/main faces examples/limestone.json              # directions and slopes that need no bolts

Give `-` for a file to read standard input. The exit code is 0 for any report, safe or not, 1 for a
site that's refused, and 2 for a wrong command line or a file that can't be read.

## The site file
Start from [examples/limestone.json](examples/limestone.json). Angles are in degrees, and directions
run clockwise from north. Only the fields with a default can be left out.

| Field | Meaning | Range |
|-|-|-|
| `rock_weight_kn_m3` | the rock's unit weight | 5 to 100 |
| `bolt_capacity_kn` | one bolt's working load, as a whole number | 1 to 50000 |
| `target_safety_factor` | 1.5 by default | 1 to 10 |
| `parallel_below` | planes closer than this are nearly parallel, 5 by default | 1 to 30 |
| `joint_sets` | two or more, each with its own `name` | |
| … `dip`, `dip_direction` | the joints' orientation | 0 to 90, 0 to 360 |
| … `friction_angle` | | 0 to 89 |
| … `water_pressure_kpa` | the average over a wedge's side, on every bench | 0 to 10000 |
| `benches` | one or more, each with its own `name` | |
| … `height_m`, `slope` | | 0.1 to 1000, 1 to 90 |
| … `dip_direction` | the way that the face looks, out into the pit | 0 to 360 |

## Reading `wedges`
    North wall: 12 m high, sloping 70° toward 180°

      Pair          Result                     Trend/plunge  Width m  Depth m  Volume m3  Safety  Verdict
      J1 + J2       slides on both             179/41           15.7      9.5      298.9    0.80  FAILS
      J1 + J3       slides on both             179/41           15.1      9.4      284.6    0.90  FAILS
      J1 + Bedding  no wedge: locked in
      J2 + J3       no wedge: nearly parallel
      J2 + Bedding  no wedge: locked in
      J3 + Bedding  no wedge: locked in

      Bolting  Drill from  Trend/plunge  Force kN  Bolts  Tension each kN
      J1 + J2  face        004/-13         2083.2      9            231.5
      J1 + J3  face        008/-11         1639.5      7            234.3

- **A wedge** is the largest that the pair can cut, from the toe to a level bench top. Its trend and
  plunge are those of the line where its joints meet. Its width is along the crest and its depth is
  behind it. Neither is limited, so compare them with the real bench.
- **No wedge** forms if the joints are nearly parallel, meet in a level line, or are locked in, which
  means that their line doesn't run down and out of the face.
- **A slab** slides on one joint that's flatter than the face and dips within 20° of its direction.
  It's listed too, with forces and bolts for each metre of face. A pair is *open-ended* if one of its
  joints runs exactly along the face, and that joint's slab stands for it. Slabs count against a
  face in `faces`, as wedges do.
- **The verdict** is `FAILS` under 1, and `ok` at the target. Safety factors are rounded down.
- **Bolts** point the way that needs the least force to bring that one wedge or slab to the target, and
  a negative plunge is upward. Their length and spacing aren't designed. For a block that isn't
  lifted, they're designed before their direction is rounded to whole degrees, so as printed they can
  fall short of the target.
- **A block that's `lifted by water`** presses on no joint, and should be drained. Its bolts are
  designed for 1.25 times the water pressure on each of its joints, and marked
  `drain it: bolted for 25% more water`. They're given only if they bring it to the target at the site
  file's own pressures, with the trend, plunge, count and tension exactly as printed. Otherwise its
  row has `-` in each column, and `drain it: no bolts are advised`. Everything else, in both commands,
  uses the site file's own pressures.

## Reading `faces`
    North wall: 12 m high, sloping 70° toward 180°

      As cut:                        2 below target, and the worst is J1 + J2 at 0.80
      Directions with no bolts:      059° to 106°, 269° to 332°, 334° to 056°
      Best direction:                106°, 74° anticlockwise: 0 below target, and the worst is J1 + Bedding at 3.40
      Steepest slope with no bolts:  40°, if the face isn't turned

A table for every 15° follows. Each whole degree is tried, and ranges run clockwise. The best direction
is the least turn that needs no bolts, or else the one whose worst wedge or slab is strongest. The
least turn is at the very edge of a safe range, so allow for scatter in the joints. A narrow gap, like
333° here, is where the face only just frees a sliver that's too light for its water pressure. For the
same reason, a slope that's flatter than a safe one isn't always safe in wet rock.

## What's proved, and what's tested
Proved, for every run that gives an answer:
- A face's list of pairs has every pair of joint sets exactly once, and nothing else.
- A pair is marked nearly parallel just when the angle test says so. That test is only tested.
- No joint pulls on a wedge, and only a joint that presses on it gives friction. That the right joints
  are found to press, whichever way the quarry is turned, is only tested.
- Every block that's found to be lifted is marked to be drained. Any other gets bolts just when it's
  below the target.
- A design's count of bolts is the least whole number that carries its force. The force itself, the
  25% more water and the comparison with the target are only tested.
- A face counts as needing no bolts just when every wedge and slab that's found on it meets the
  target, and that holds of the steepest slope that's advised. Finding them is only tested.

Checked on every run:
- The site's numbers are in range.
- Each bolt force, before it's rounded for printing, holds its block at the target with the water that
  it's designed for, starts from the face or the top, and crosses a joint.
- A lifted block's bolts, once they're rounded, hold it at the target with the site's own water. It's
  proved that none are advised without passing that check. That the report prints those same numbers
  is only tested, by reading them back on random sites.

Only tested: the geometry and the safety factors, against hand calculations, Markland's test and Hoek
and Bray's closed-form solution on random sites; that no bolt direction needs less force, against a
search of 2,000 directions; the choice of face direction; and the printed reports.
