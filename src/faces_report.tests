// What `faces` prints for particular sites. faces_readback.tests has the tests on drawn sites.
import ./readback { below_headings }
import ./samples { bench, joint, named, quarry_of }
import ./site { JointSet }
import ./wedges_report

fn summary_for(quarry: Site) -> List<Text> {
  below_headings(render(quarry)).lines()[..4].map(line => line.words().list().join(" "))
}

test "the summary names the safe directions, the least turn and the steepest slope" {
  dip = 2.0.sqrt().atan().to_degrees()
  joints = [
    JointSet { ..joint(dip, 135.0), name: "A" },
    JointSet { ..joint(dip, 225.0), name: "B" },
  ]
  expect summary_for(quarry_of(joints, bench(60.0, 190.5), rock: 25.0, bolts: 100)) == [
    "As cut: 1 below target, and the worst is A + B at 0.70",
    "Directions with no bolts: 246° to 114°",
    "Best direction: 248°, 57.5° clockwise: nothing can slide",
    "Steepest slope with no bolts: 45°, if the face isn't turned",
  ]
  expect summary_for(quarry_of(joints, bench(40.0, 190.0), rock: 25.0, bolts: 100)) == [
    "As cut: nothing can slide",
    "Directions with no bolts: all",
    "Best direction: as cut: nothing can slide",
    "Steepest slope with no bolts: 40°, if the face isn't turned",
  ]
}

test "the summary says so if no direction is safe" {
  joints = List.filled_by(8, at => joint(50.0, 45.0 * F64(at)))
  expect summary_for(quarry_of(joints, bench(70.0, 0.0), rock: 25.0, bolts: 100))[1]
    == "Directions with no bolts: none"
}

expect bearing_text(359.7) == "000" and bearing_text(7.2) == "007"

// Water lifts the sliver that's freed at 96.3°, though 96° frees nothing and 97° is safe. Its
// mirror image is at 263.7°.
test "a range with no bolts never runs through a face that needs them as it's cut" {
  joints = [joint(25.0, 130.0, 45.0, water: 0.5), joint(25.0, 230.0, 45.0, water: 0.5)]
  quarry = quarry_of(joints, bench(70.0, 96.3), rock: 25.0, bolts: 100)
  expect summary_for(quarry)[..3] == [
    "As cut: 1 below target, and the worst is 25/130 + 25/230 at 0.00",
    "Directions with no bolts: 097° to 263°, 264° to 096°",
    "Best direction: 094°, 2.3° anticlockwise: nothing can slide",
  ]
  expect summary_for(samples.turned(quarry, 263.0))[1]
    == "Directions with no bolts: 000° to 166°, 167° to 359°"
  expect summary_for(samples.turned(quarry, 264.0))[1]
    == "Directions with no bolts: 001° to 167°, 168° to 000°"
}

// The bedding is rough enough to hold its own slab. But the end of that slab rests on the clay, and
// slides along the line where they meet, as it does if the face looks toward 181°.
test "a wedge on a smooth joint isn't lost when the face runs along its other joint" {
  joints = [
    JointSet { ..joint(28.0, 180.0, friction: 40.0), name: "Bedding" },
    JointSet { ..joint(25.0, 215.0, friction: 15.0), name: "Clay" },
  ]
  quarry = quarry_of(joints, bench(70.0, each(181.0, 180.02, 180.0)), rock: 25.0, bolts: 100)
  expect wedges_report.render(quarry, false).contains("0.77  FAILS")
  expect summary_for(quarry)[0] == "As cut: 1 below target, and the worst is Bedding + Clay at 0.77"
}

// Neither 046° nor 047° has anything below the target, but 46.4° frees 13,725 m3 at 1.28.
test "a range with no bolts ends beside a direction between whole degrees that needs them" {
  joints = [joint(16.0, 44.0, 45.0, water: 25.0), joint(63.0, 228.0, 17.0, water: 15.0)]
  expect wedges_report.render(
    quarry_of(joints, bench(63.0, 46.4, 16.0), rock: 25.0, bolts: 100),
    false,
  ).contains("1.28  below target")

  ranges = summary_for(quarry_of(joints, bench(63.0, 266.0, 16.0), rock: 25.0, bolts: 100))[1]
  expect ranges.contains("to 046°") and ranges.contains("047° to")
}

// The line plunges at 45° toward 359.5°, and this face only frees it within 0.34° of that.
test "a wedge that's only freed between two whole degrees still ends a range" {
  dip = 2.0.sqrt().atan().to_degrees()
  quarry =
    quarry_of([joint(dip, 314.5), joint(dip, 44.5)], bench(45.0105, 180.0), rock: 25.0, bolts: 100)
  expect summary_for(quarry)[1] == "Directions with no bolts: 000° to 359°"
  expect summary_for(samples.turned(quarry, 97.0))[1] == "Directions with no bolts: 097° to 096°"
}

// The slabs have tan 53.2° = 1.337 and tan 53.1° = 1.332, which both print as 1.33.
test "the block that's named as the worst isn't one that's ok, if another is below the target" {
  joints = [joint(45.0, 180.0, friction: 53.2), joint(45.0, 182.0, friction: 53.1)]
  quarry = quarry_of(joints, bench(70.0, 185.0), rock: 25.0, bolts: 100, target: 1.333)
  expect summary_for(quarry)[0] == "As cut: 1 below target, and the worst is 45/182 slab at 1.33"
}

// 187° is the least turn that needs no bolts, but 0.02° either way does.
test "the best direction is 2° inside a safe range, unless the bench needs no bolts as it's cut" {
  joints = [
    named("J1", joint(21.0, 129.0, 26.0, 15.0)),
    named("J2", joint(16.0, 187.0, 30.0, 30.0)),
  ]
  expect summary_for(quarry_of(joints, bench(62.0, 207.0, 13.0), rock: 26.0, bolts: 250)) == [
    "As cut: 1 below target, and the worst is J1 + J2 at 1.15",
    "Directions with no bolts: 150° to 156°, 187°, 255° to 091°",
    "Best direction: 257°, 50° clockwise: nothing can slide",
    "Steepest slope with no bolts: 16°, if the face isn't turned",
  ]
  expect summary_for(quarry_of(joints, bench(62.0, 156.0, 13.0), rock: 26.0, bolts: 250))[2]
    == "Best direction: as cut: 0 below target, and the worst is J1 + J2 at 1.50"

  // 154° and 257° are equally far.
  expect summary_for(quarry_of(joints, bench(62.0, 205.5, 13.0), rock: 26.0, bolts: 250))[2]
    .starts_with("Best direction: 154°, 51.5° anticlockwise")
}

test "the best direction is said to have no margin if every safe range is too narrow" {
  joints = [
    named("J1", joint(51.0, 211.0, 22.0)),
    named("J2", joint(47.0, 354.0, 35.0)),
    named("J3", joint(80.0, 73.0, 38.0)),
    named("J4", joint(56.0, 344.0, 26.0)),
  ]
  expect summary_for(quarry_of(joints, bench(78.0, 33.0, 8.0), rock: 26.0, bolts: 250)) == [
    "As cut: 2 below target, and the worst is J3 + J4 at 0.43",
    "Directions with no bolts: 071° to 074°",
    "Best direction: 071°, 38° clockwise: 0 below target, and the worst is J2 + J4 at 6.77, with no margin",
    "Steepest slope with no bolts: 54°, if the face isn't turned",
  ]
}

// At 180° and at 181° the pair is open-ended, and both of its slabs are ok.
test "a wedge that's only closed between two joints a degree apart still ends a range" {
  joints = [joint(10.0, 180.0, 45.0, water: 70.0), joint(20.0, 181.0, 45.0, water: 30.0)]
  expect wedges_report.render(quarry_of(joints, bench(70.0, 180.5), rock: 26.0, bolts: 250), false)
    .contains("1.27  below target")
  ranges = summary_for(quarry_of(joints, bench(70.0, 90.0), rock: 26.0, bolts: 250))[1]
  expect ranges == "Directions with no bolts: 181° to 180°"
}

// With all of its water, the wedge is at the target at 207° and at 208°, but not at 207.5°.
test "a direction isn't called safe because water holds its wedge" {
  joints = [
    named("J1", joint(60.0, 230.0, 37.0)),
    named("J2", joint(58.0, 212.0, 43.0, water: 1.0)),
  ]
  text = render(quarry_of(joints, bench(58.0, 180.0, 28.0), rock: 26.0, bolts: 250))
  expect below_headings(text).lines()[..4].join("\n") == """
      As cut:                        nothing can slide
      Directions with no bolts:      212° to 202°
      Best direction:                as cut: nothing can slide
      Steepest slope with no bolts:  58°, if the face isn't turned
    """
  expect text.contains("\n  210     J1 + J2    0.13             1                  57°\n")
  expect text.count("     -             -             0                  58°\n") == 23
}

test "each bench has a summary, and a row for every 15°" {
  joints = [
    named("J1", joint(10.0, 180.0, 45.0, water: 70.0)),
    named("J2", joint(20.0, 181.0, 45.0, water: 30.0)),
  ]
  quarry = quarry_of(joints, bench(70.0, 90.0, 10.0), rock: 26.0, bolts: 250)
  benches = [
    Bench { ..quarry.benches[0], name: "East" },
    Bench { ..bench(9.0, 180.0), name: "Ramp" },
  ]
  expect render(Site { ..quarry, benches }) == """
    Target safety factor 1.5, rock of 26 kN/m3, bolts of 250 kN

    East: 10 m high, sloping 70° toward 90°

      As cut:                        0 below target, and the worst is J1 + J2 at 171.98
      Directions with no bolts:      181° to 180°
      Best direction:                as cut: 0 below target, and the worst is J1 + J2 at 171.98
      Steepest slope with no bolts:  70°, if the face isn't turned

      Facing  Worst    Safety  Below target  Slope with no bolts
      000     -             -             0                  70°
      015     J1 + J2  142.19             0                  70°
      030     J1 + J2  159.46             0                  70°
      045     J1 + J2  165.07             0                  70°
      060     J1 + J2  168.11             0                  70°
      075     J1 + J2  170.23             0                  70°
      090     J1 + J2  171.98             0                  70°
      105     J1 + J2  173.65             0                  70°
      120     J1 + J2  175.49             0                  70°
      135     J1 + J2  177.87             0                  70°
      150     J1 + J2  181.77             0                  70°
      165     J2 slab    1.91             0                  70°
      180     J2 slab    1.91             0                  70°
      195     J2 slab    1.91             0                  70°
      210     -             -             0                  70°
      225     -             -             0                  70°
      240     -             -             0                  70°
      255     -             -             0                  70°
      270     -             -             0                  70°
      285     -             -             0                  70°
      300     -             -             0                  70°
      315     -             -             0                  70°
      330     -             -             0                  70°
      345     -             -             0                  70°

    Ramp: 10 m high, sloping 9° toward 180°

      As cut:                        nothing can slide
      Directions with no bolts:      all
      Best direction:                as cut: nothing can slide
      Steepest slope with no bolts:  9°, if the face isn't turned

      Facing  Worst    Safety  Below target  Slope with no bolts
      000     -             -             0                   9°
      015     J1 + J2   41.87             0                   9°
      030     J1 + J2  131.74             0                   9°
      045     J1 + J2  146.78             0                   9°
      060     J1 + J2  153.70             0                   9°
      075     J1 + J2  157.59             0                   9°
      090     J1 + J2  159.97             0                   9°
      105     J1 + J2  161.38             0                   9°
      120     J1 + J2  161.96             0                   9°
      135     J1 + J2  161.50             0                   9°
      150     J1 + J2  158.96             0                   9°
      165     J1 + J2  148.60             0                   9°
      180     -             -             0                   9°
      195     -             -             0                   9°
      210     -             -             0                   9°
      225     -             -             0                   9°
      240     -             -             0                   9°
      255     -             -             0                   9°
      270     -             -             0                   9°
      285     -             -             0                   9°
      300     -             -             0                   9°
      315     -             -             0                   9°
      330     -             -             0                   9°
      345     -             -             0                   9°

    """
}
