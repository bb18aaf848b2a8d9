// What `pattern` prints for particular sites. pattern_readback.tests has the tests on drawn sites.
import ./readback { below_headings, row_of }
import ./samples { bench, joint, named, pressed_wedge_site, quarry_of }
import ./site { JointSet, Rig }

fn tables(quarry: Site) -> Text { below_headings(render(quarry)) }

test "a slab that a short rig can't anchor is left out" {
  joints = [
    named("J1", joint(48.0, 140.0, 32.0, water: 5.0)),
    named("J2", joint(65.0, 245.0, 30.0, water: 5.0)),
    named("J3", joint(68.0, 248.0, 34.0)),
    named("Bedding", joint(12.0, 20.0, 28.0)),
  ]
  rig = Rig { min_plunge: 20, max_length_m: 8.0, anchor_m: 1.5 }
  north = Site { ..quarry_of(joints, bench(70.0, 180.0, 12.0), rock: 26.0, bolts: 250), rig }
  expect tables(north) == """
      Pattern:    2.9 m square, along 000/20
      Rows:       4
      Bolts:      8.0 m long, at 250 kN each
      Per 100 m:  140 bolts, and 1120.0 m of drilling

      Block    Fewest bolts  Safety  Verdict
      J1 + J2            10    1.50  held
      J1 + J3            10    1.72  held
    """
  expect tables(Site { ..north, benches: [bench(75.0, 125.0, 15.0)] }) == """
      Pattern:    2.3 m square, along 305/20
      Rows:       7
      Bolts:      6.5 m long, at 250 kN each
      Per 100 m:  308 bolts, and 2002.0 m of drilling

      Block               Fewest bolts  Safety  Verdict
      J1 + J2                       36    1.65  held
      J1 + J3                       37    1.66  held
      J1 + Bedding                   -    3.37  ok without bolts
      J1 slab, per metre             -    0.51  NOT HELD
    """
}

test "a face with nothing below the target needs no pattern" {
  joints = [named("J1", joint(50.0, 90.0, 39.0)), named("J2", joint(5.0, 270.0, 35.0))]
  expect tables(quarry_of(joints, bench(90.0, 90.0, 9.0), rock: 26.0, bolts: 200)) == """
      Pattern:    2.0 m square, along 270/10
      Rows:       4
      Bolts:      8.0 m long, at 200 kN each
      Per 100 m:  200 bolts, and 1600.0 m of drilling

      Block               Fewest bolts  Safety  Verdict
      J1 slab, per metre          2.00    1.55  held
    """
  expect tables(quarry_of(joints, bench(70.0, 270.5, 9.0), rock: 26.0, bolts: 200)) == """
      Pattern:  none is needed

      Block               Fewest bolts  Safety  Verdict
      J2 slab, per metre             -    8.00  ok without bolts
    """
  expect tables(quarry_of(joints, bench(70.0, 180.0, 9.0), rock: 26.0, bolts: 200)) == """
      Pattern:  none is needed
    """
}

test "a wedge that's too narrow for any grid is left out" {
  joints = [
    named("J1", joint(44.0, 196.0, 33.0)),
    named("J2", joint(72.0, 95.0, 38.0)),
    named("J3", joint(84.0, 223.0, 31.0)),
  ]
  expect tables(quarry_of(joints, bench(70.0, 179.5, 12.0), rock: 26.0, bolts: 250)) == """
      Pattern:    2.3 m square, along 000/19
      Rows:       6
      Bolts:      8.5 m long, at 250 kN each
      Per 100 m:  264 bolts, and 2244.0 m of drilling

      Block               Fewest bolts  Safety  Verdict
      J1 + J2                       36    2.68  held
      J1 + J3                        -    2.89  ok without bolts
      J2 + J3                        -    0.72  NOT HELD
      J1 slab, per metre          2.60    1.54  held
    """
}

test "lifted blocks are held with more water, and are to be drained" {
  joints = [
    named("J1", joint(61.0, 182.0, 22.0, water: 10.0)),
    named("J2", joint(52.0, 63.0, 33.0, water: 30.0)),
  ]
  quarry = quarry_of(joints, bench(64.0, 53.0, 15.0), rock: 26.0, bolts: 150, target: 1.2)
  expect tables(quarry) == """
      Pattern:    1.7 m square, along 233/10
      Rows:       10
      Bolts:      6.0 m long, at 150 kN each
      Per 100 m:  590 bolts, and 3540.0 m of drilling

      Block               Fewest bolts  Safety  Verdict
      J1 + J2                       22    3.64  held, drain it
      J2 slab, per metre          5.88    1.52  held, drain it
    """
}

test "a block that's left out of a pattern is still marked to be drained" {
  joints = [
    named("J1", joint(64.0, 174.0, 29.0, water: 30.0)),
    named("J2", joint(53.0, 204.0, 28.0, water: 5.0)),
  ]
  quarry = quarry_of(joints, bench(77.0, 190.0, 8.0), rock: 22.0, bolts: 100)
  expect tables(quarry) == """
      Pattern:    1.4 m square, along 010/13
      Rows:       6
      Bolts:      5.5 m long, at 100 kN each
      Per 100 m:  432 bolts, and 2376.0 m of drilling

      Block               Fewest bolts  Safety  Verdict
      J1 + J2                       51    7.55  held, drain it
      J1 slab, per metre             -    0.00  NOT HELD, drain it
      J2 slab, per metre          4.28    1.81  held
    """
}

test "an open-ended wedge is held for each metre" {
  joints = [
    named("J1", joint(70.0, 277.0, 27.0)),
    named("J2", joint(51.0, 190.0, 37.0)),
    named("J3", joint(65.0, 153.0, 31.0)),
    named("J4", joint(67.0, 243.0, 32.0)),
  ]
  rig = Rig { min_plunge: 30, max_plunge: 40, max_length_m: 9.2, anchor_m: 0.5 }
  quarry = quarry_of(joints, bench(75.0, 153.0, 8.0), rock: 26.0, bolts: 100, target: 1.2)
  expect tables(Site { ..quarry, rig }) == """
      Pattern:    1.7 m square, along 333/30
      Rows:       5
      Bolts:      3.0 m long, at 100 kN each
      Per 100 m:  295 bolts, and 885.0 m of drilling

      Block               Fewest bolts  Safety  Verdict
      J1 + J2                        2    1.94  held
      J1 + J3, per metre          2.94    2.01  held
      J2 + J4                        4    2.26  held
      J3 slab, per metre          2.94    1.24  held
    """
}

test "no one pattern may do for a face" {
  joints = [
    named("J1", joint(37.0, 184.0, 22.0)),
    named("J2", joint(21.0, 205.0, 34.0)),
    named("J3", joint(60.0, 42.0, 37.0)),
  ]
  quarry = quarry_of(joints, bench(81.0, 193.0, 15.0), rock: 26.0, bolts: 500, target: 2.0)
  expect tables(quarry) == """
      Pattern:  none will do

      Block               Fewest bolts  Safety  Verdict
      J1 + J2                        -    1.75  NOT HELD
      J1 + J3                        -    0.53  NOT HELD
      J2 + J3                        -    9.27  ok without bolts
      J1 slab, per metre             -    0.53  NOT HELD
      J2 slab, per metre             -    1.75  NOT HELD
    """
}

// A grid of 1.9 m would hold it at 30 kPa, and leave it at 0.13 with 25% more.
test "a wedge that's nearly lifted is held with more water, and is to be drained" {
  joints = [
    named("J1", joint(45.0, 80.0, 30.0, water: 30.0)),
    named("J2", joint(40.0, 150.0, 35.0, water: 30.0)),
  ]
  expect tables(quarry_of(joints, bench(60.0, 180.0, 10.0), rock: 26.0, bolts: 250)) == """
      Pattern:    1.6 m square, along 000/22
      Rows:       7
      Bolts:      3.0 m long, at 250 kN each
      Per 100 m:  441 bolts, and 1323.0 m of drilling

      Block    Fewest bolts  Safety  Verdict
      J1 + J2             3     >10  held, drain it
    """
}

test "a wedge that only stands while it's wet gets a pattern" {
  expect tables(pressed_wedge_site([])) == """
      Pattern:    2.7 m square, along 000/21
      Rows:       6
      Bolts:      4.5 m long, at 250 kN each
      Per 100 m:  228 bolts, and 1026.0 m of drilling

      Block    Fewest bolts  Safety  Verdict
      J1 + J2             4    1.67  held
    """
}

// The slab's weight presses on its joint with 103 kPa.
test "a block that meets the target isn't to be drained, even if more water would lift it" {
  quarry = quarry_of(
    [named("J1", joint(20.0, 180.0, 80.0, water: 90.0))],
    bench(90.0, 180.0, 9.0),
    rock: 26.0,
    bolts: 250,
  )
  expect render(quarry).ends_with("  ok without bolts\n")
}

test "a pattern's safety factor prints as >10 just when it's above 10" {
  (driving, text) =
    each((1.0001, "9.99"), (1.0, "10.00"), (1.0 - 1e-15, "10.00"), (0.9999, ">10"), (0.0, ">10"))
  half = balance.Reaction { normal: 5.0, friction: 5.0 }
  expect capped_safety_text(Balance { sliding: :on_both, first: half, second: half, driving })
    == text
}

// With --round

fn rounded(quarry: Site) -> Text { below_headings(render(quarry, rounds_spacing: true)) }

test "--round changes nothing if the spacing is already a multiple, or there's no pattern" {
  sound = [joint(50.0, 90.0, 39.0), joint(5.0, 270.0, 35.0)]
  hopeless = [joint(37.0, 184.0, 22.0), joint(21.0, 205.0, 34.0), joint(60.0, 42.0, 37.0)]
  (joints, face, capacity, target, says) = each(
    (sound[..], bench(90.0, 90.0, 9.0), 200, 1.5, "2.0 m square, along 270/10\n"),
    (sound[..], bench(70.0, 270.5, 9.0), 200, 1.5, "none is needed"),
    (sound[..], bench(70.0, 180.0, 9.0), 200, 1.5, "none is needed"),
    (hopeless[..], bench(81.0, 193.0, 15.0), 500, 2.0, "none will do"),
  )
  quarry = quarry_of(joints, face, rock: 26.0, bolts: capacity, target: target)
  text = render(quarry, rounds_spacing: true)
  expect text == render(quarry) and text.contains(says)
}

test "lifted blocks are held on the rounded grid, down to the closest spacing" {
  joints = [
    named("J1", joint(61.0, 182.0, 22.0, water: 10.0)),
    named("J2", joint(52.0, 63.0, 33.0, water: 30.0)),
  ]
  quarry = quarry_of(joints, bench(64.0, 53.0, 15.0), rock: 26.0, bolts: 150, target: 1.2)
  expect rounded(quarry) == """
      Pattern:    1.5 m square, along 233/10, rounded down from 1.7 m
      Rows:       11
      Bolts:      6.0 m long, at 150 kN each
      Per 100 m:  737 bolts, and 4422.0 m of drilling

      Block               Fewest bolts  Safety  Verdict
      J1 + J2                       29    3.33  held, drain it
      J2 slab, per metre          7.33    2.34  held, drain it
    """
  expect rounded(Site { ..quarry, bolt_capacity_kn: 110 }) == """
      Pattern:    1.0 m square, along 233/10, rounded down from 1.4 m
      Rows:       17
      Bolts:      6.0 m long, at 110 kN each
      Per 100 m:  1700 bolts, and 10200.0 m of drilling

      Block               Fewest bolts  Safety  Verdict
      J1 + J2                       70    3.13  held, drain it
      J2 slab, per metre         17.00    2.79  held, drain it
    """
}

test "an open-ended wedge gets the rounded grid's bolts for each metre" {
  joints = [
    named("J1", joint(70.0, 277.0, 27.0)),
    named("J2", joint(51.0, 190.0, 37.0)),
    named("J3", joint(65.0, 153.0, 31.0)),
    named("J4", joint(67.0, 243.0, 32.0)),
  ]
  rig = Rig { min_plunge: 30, max_plunge: 40, max_length_m: 9.2, anchor_m: 0.5 }
  quarry = Site {
    ..quarry_of(joints, bench(75.0, 153.0, 8.0), rock: 26.0, bolts: 100, target: 1.2),
    rig,
  }

  expect rounded(quarry) == """
      Pattern:    1.5 m square, along 333/30, rounded down from 1.7 m
      Rows:       6
      Bolts:      3.0 m long, at 100 kN each
      Per 100 m:  402 bolts, and 1206.0 m of drilling

      Block               Fewest bolts  Safety  Verdict
      J1 + J2                        3    2.56  held
      J1 + J3, per metre          4.00    2.36  held
      J2 + J4                        6    3.14  held
      J3 slab, per metre          4.00    1.52  held
    """
}

// The bolts are square to the floor. The top row is 4.025 m from it at 3.9 m, and 4.125 m at 3.5 m.
test "the higher top row gets longer bolts, and isn't drilled if the rig can't reach so far" {
  rounded_down = "3.5 m square, along 000/30, rounded down from 3.9 m"
  kept = "3.9 m square, along 000/30, not rounded: 3.5 m would lose J1 slab, per metre"
  (anchor_m, max_length_m, length, pattern) = each(
    (1.875, 6.5, "6.0", rounded_down),
    (1.876, 6.5, "6.5", rounded_down),
    (1.876, 6.49, "6.0", kept),
  )
  quarry = Site {
    ..quarry_of(
      [named("J1", joint(60.0, 180.0, 45.0))],
      bench(90.0, 180.0, 10.0),
      rock: 25.0,
      bolts: 1000,
    ),
    rig: Rig { min_plunge: 30, max_plunge: 30, max_length_m, anchor_m },
  }

  text = rounded(quarry)
  expect text.starts_with("  Pattern:    {pattern}\n")
  expect row_of(text, "Bolts:")[0].starts_with("{length} m long")
  expect row_of(text, "J1 slab, per metre")[2..] == ["held"]
}

test "a bench isn't rounded if the closer grid could pull a held block too hard" {
  joints = [
    named("J1", joint(80.0, 26.0, 20.0, water: 5.0)),
    named("J2", joint(47.0, 149.0, 33.0, water: 10.0)),
  ]
  quarry = quarry_of(joints, bench(55.0, 71.0, 6.0), rock: 26.0, bolts: 150)
  expect rounded(quarry).contains(" m would lose J1 + J2\n")
  expect row_of(rounded(quarry), "J1 + J2")[2..] == ["held, drain it"]
}

test "a bench isn't rounded if that would lose a slab that only just meets the target" {
  joints = [
    named("J1", joint(60.0, 35.0, 27.0, water: 5.0)),
    named("J2", joint(30.0, 213.0, 33.0, water: 10.0)),
  ]
  quarry = quarry_of(joints, bench(69.0, 19.0, 15.0), rock: 26.0, bolts: 500, target: 2.0)
  expect rounded(quarry) == """
      Pattern:    1.8 m square, along 199/19, not rounded: 1.5 m would lose J1 slab, per metre
      Rows:       9
      Bolts:      5.0 m long, at 500 kN each
      Per 100 m:  504 bolts, and 2520.0 m of drilling

      Block               Fewest bolts  Safety  Verdict
      J1 slab, per metre          5.00    2.00  held
    """
}

test "a bench isn't rounded if the closer grid could weaken a block that's ok without bolts" {
  joints = [
    named("J1", joint(68.0, 38.0, 31.0)),
    named("J2", joint(76.0, 293.0, 28.0, water: 10.0)),
    named("J3", joint(26.0, 60.0, 21.0, water: 5.0)),
  ]
  quarry = quarry_of(joints, bench(68.0, 10.0, 6.0), rock: 26.0, bolts: 500, target: 1.2)
  expect rounded(quarry) == """
      Pattern:    1.4 m square, along 190/30, not rounded: 1.0 m would lose J2 + J3
      Rows:       5
      Bolts:      3.0 m long, at 500 kN each
      Per 100 m:  360 bolts, and 1080.0 m of drilling

      Block    Fewest bolts  Safety  Verdict
      J1 + J2             1    8.95  held
      J2 + J3             -    1.20  ok without bolts
    """
}

test "a bench isn't rounded if that would lose a block, though the next bench is" {
  joints = [
    named("J1", joint(25.0, 185.0, 30.0, water: 20.0)),
    named("J2", joint(70.0, 125.0, 40.0, water: 10.0)),
  ]
  (north, top) = (bench(85.0, 180.0, 15.0), bench(85.0, 180.0, 7.0))
  expect rounded(Site { ..quarry_of(joints, north, rock: 26.0, bolts: 250), benches: [north, top] })
    == """
        Pattern:    2.2 m square, along 000/42, not rounded: 2.0 m would lose J1 + J2
        Rows:       7
        Bolts:      15.0 m long, at 250 kN each
        Per 100 m:  322 bolts, and 4830.0 m of drilling

        Block               Fewest bolts  Safety  Verdict
        J1 + J2                      556    1.52  held
        J1 slab, per metre             -    1.07  NOT HELD

      Bench: 7 m high, sloping 85° toward 180°

        Pattern:    2.5 m square, along 000/30, rounded down from 2.8 m
        Rows:       3
        Bolts:      8.5 m long, at 250 kN each
        Per 100 m:  120 bolts, and 1020.0 m of drilling

        Block               Fewest bolts  Safety  Verdict
        J1 + J2                       93    1.93  held
        J1 slab, per metre          1.20    1.65  held
      """
}
