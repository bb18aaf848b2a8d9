// These tests run the real main on a simulated machine.
import json
import server/scenarios { CommandResult, run_command, start_command }
import ./samples { bench, joint, quarry_of }
import ./site { Site }

const limestone: [u8] = embed "../examples/limestone.json"
const readme: [u8] = embed "../README.md"

fn with_tool(scene: fn()) {
  scenarios.run(main, autostart: false, files: [("site.json", limestone.utf8_lossy())], scene)
}

test "a site is read from a file or from standard input" with scenarios {
  with_tool(() => {
    from_file = run_command("wedges site.json")
    expect from_file.stdout.contains("North wall: 12 m high, sloping 70° toward 180°\n")
    expect run_command("wedges -", input: limestone.utf8_lossy()) == from_file
  })
}

test "the README's example prints what the README shows" with scenarios {
  with_tool(() => {
    printed = run_command("wedges site.json").stdout
    indented = printed.lines().map(line => if line.is_empty() { "\n" } else { "    {line}\n" })
    expect readme.contains("It prints this report:\n\n{indented.join("")}\nOn the north wall")
  })
}

test "the example's first bench is reported in full" with scenarios {
  expected = """
    North wall: 12 m high, sloping 70° toward 180°

      Pair          Result                     Trend/plunge  Width m  Depth m  Volume m3  Safety  Verdict
      J1 + J2       slides on both             179/41           15.7      9.5      298.9    0.80  FAILS
      J1 + J3       slides on both             179/41           15.1      9.4      284.6    0.90  FAILS
      J1 + Bedding  no wedge: locked in
      J2 + J3       no wedge: nearly parallel
      J2 + Bedding  no wedge: locked in
      J3 + Bedding  no wedge: locked in

      Forces, kN  Weight  Water 1  Water 2  Normal 1  Normal 2  Driving  Friction
      J1 + J2     7771.5    596.3    346.8    4305.3    2406.0   5085.9    4079.4
      J1 + J3     7399.1    593.0      0.0    4260.2    2588.6   4852.1    4408.1

      Bolting  Drill from  Trend/plunge  Force kN  Bolts  Tension each kN
      J1 + J2  face        004/-13         2083.3      9            231.5
      J1 + J3  face        008/-11         1639.5      7            234.3
    """
  with_tool(() => {
    expect run_command("wedges site.json --forces").stdout.lines()[2..19].join("\n") == expected
  })
}

test "the example's first bench gets the advice that the README shows" with scenarios {
  expected = """
    North wall: 12 m high, sloping 70° toward 180°

      As cut:                        2 below target, and the worst is J1 + J2 at 0.80
      Directions with no bolts:      059° to 106°, 269° to 332°, 334° to 056°
      Best direction:                104°, 76° anticlockwise: 0 below target, and the worst is J1 + Bedding at 3.40
      Steepest slope with no bolts:  40°, if the face isn't turned
    """
  with_tool(() => {
    expect run_command("faces site.json").stdout.lines()[2..8].join("\n") == expected
  })
}

test "the example gets a pattern for each bench" with scenarios {
  expected = """
    Target safety factor 1.5, rock of 26 kN/m3, bolts of 250 kN

    North wall: 12 m high, sloping 70° toward 180°

      Pattern:    2.9 m square, along 000/18
      Rows:       4
      Bolts:      8.5 m long, at 250 kN each
      Per 100 m:  140 bolts, and 1190.0 m of drilling

      Block    Fewest bolts  Safety  Verdict
      J1 + J2            10    1.52  held
      J1 + J3            10    1.75  held

    West wall: 15 m high, sloping 75° toward 125°

      Pattern:    1.8 m square, along 305/13
      Rows:       9
      Bolts:      10.0 m long, at 250 kN each
      Per 100 m:  504 bolts, and 5040.0 m of drilling

      Block               Fewest bolts  Safety  Verdict
      J1 + J2                       60    4.84  held
      J1 + J3                       61    4.88  held
      J1 + Bedding                   -    3.37  ok without bolts
      J1 slab, per metre          5.00    1.60  held
    """
  with_tool(() => {
    expect run_command("pattern site.json") == CommandResult { stdout: "{expected}\n" }
  })
}

test "--round rounds each bench's spacing down, and describes that grid" with scenarios {
  rig = `"rig": {"min_plunge": 20, "max_length_m": 8, "anchor_m": 1.5}`
  input = limestone.utf8_lossy().replace("250,", "250, {rig},")
  expected = """
    Target safety factor 1.5, rock of 26 kN/m3, bolts of 250 kN

    North wall: 12 m high, sloping 70° toward 180°

      Pattern:    2.5 m square, along 000/20, rounded down from 2.9 m
      Rows:       5
      Bolts:      8.0 m long, at 250 kN each
      Per 100 m:  200 bolts, and 1600.0 m of drilling

      Block    Fewest bolts  Safety  Verdict
      J1 + J2            13    1.80  held
      J1 + J3            13    2.09  held

    West wall: 15 m high, sloping 75° toward 125°

      Pattern:    2.0 m square, along 305/20, rounded down from 2.3 m
      Rows:       8
      Bolts:      6.5 m long, at 250 kN each
      Per 100 m:  400 bolts, and 2600.0 m of drilling

      Block               Fewest bolts  Safety  Verdict
      J1 + J2                       48    2.29  held
      J1 + J3                       49    2.33  held
      J1 + Bedding                   -    3.37  ok without bolts
      J1 slab, per metre             -    0.51  NOT HELD
    """
  with_tool(() => {
    expect run_command("pattern - --round", input: input)
      == CommandResult { stdout: "{expected}\n" }
  })
}

test "the other commands refuse --round" with scenarios {
  command = each("wedges", "faces")
  with_tool(() => {
    refused = run_command("{command} site.json --round")
    expect refused.exit_code == 2 and refused.stdout == "" and refused.stderr.contains("--round")
  })
}

test "every command refuses a bad rig" with scenarios {
  command = each("wedges", "faces", "pattern")
  input = limestone.utf8_lossy().replace("250,", `250, "rig": {"min_plunge": 50},`)
  with_tool(() => {
    expect run_command("{command} -", input: input) == CommandResult {
      exit_code: 1,
      stderr: "quarry: the rig's min_plunge of 50 exceeds its max_plunge of 45\n",
    }
  })
}

test "two benches whose names differ only in a space are refused" with scenarios {
  input = limestone.utf8_lossy().replace("West wall", "North wall ")
  with_tool(() => {
    expect run_command("faces -", input: input)
      == CommandResult { exit_code: 1, stderr: "quarry: two benches are named \"North wall \"\n" }
  })
}

test "a misspelled setting is refused by its name" with scenarios {
  input = limestone.utf8_lossy().replace("250,", `250, "target_safety": 2,`)
  with_tool(() => {
    refused = run_command("pattern -", input: input)
    expect refused.exit_code == 1
      and refused.stdout == ""
      and refused.stderr.contains("target_safety")
  })
}

test "a rig changes nothing in the other commands" {
  quarry = site.parse(limestone)
  rigged = Site { ..quarry, rig: site.Rig { min_plunge: 40, max_length_m: 1.0 } }
  expect wedges_report.render(rigged, true) == wedges_report.render(quarry, true)
  expect faces_report.render(rigged) == faces_report.render(quarry)
}

test "the forces are only printed if they're asked for" with scenarios {
  with_tool(() => {
    expect not run_command("wedges site.json").stdout.contains("Forces, kN")
  })
}

// Each bench has to be analysed and printed with its own height, slope and direction.
test "a bench's report is the same whatever other benches there are" {
  quarry = site.parse(limestone)
  (north, west) = (
    Site { ..quarry, benches: quarry.benches[..1] },
    Site { ..quarry, benches: quarry.benches[1..] },
  )
  expect wedges_report.render(quarry, true).lines()
    == wedges_report.render(north, true).lines() + wedges_report.render(west, true).lines()[1..]
  expect faces_report.render(quarry).lines()
    == faces_report.render(north).lines() + faces_report.render(west).lines()[1..]
}

// One joint is almost level and almost along the face, so the wedge is thousands of kilometres
// long.
test "a wedge whose bolts can't be counted is refused" with scenarios {
  joints = [joint(0.02, 180.02, friction: 0.0), joint(90.0, 90.0, friction: 0.0)]
  input = json.encode(quarry_of(joints, bench(90.0, 180.0, height: 1000.0), rock: 25.0, bolts: 100))
  with_tool(() => {
    expect run_command("wedges -", input: input) == CommandResult {
      exit_code: 1,
      stderr: "quarry: a wedge is so large that its bolts can't be counted\n",
    }
  })
}

test "a damaged file is refused or analysed, and never crashes" (position: u16, new_byte: u8?) {
  var input = copy limestone
  at = Int(position) % input.size
  if new_byte is some(byte) { input[at] = byte } else { input.truncate(at) }
  quarry = site.parse(input) catch _ { return }
  expect not wedges_report.render(quarry, shows_forces: true).contains("NaN")
}

test "a mistake exits with its own code, and prints no report" with scenarios {
  with_tool(() => {
    expect run_command("wedges -", input: limestone.utf8_lossy().replace("65", "95"))
      == CommandResult {
        exit_code: 1,
        stderr: "quarry: \"joint_sets[1].dip\": must be 0 to 90 degrees\n",
      }

    expect run_command("wedges x")
      == CommandResult { exit_code: 2, stderr: "quarry: \"x\": no such file or folder\n" }
    expect run_command("wedges").exit_code == 2
  })
}

test "a reader that goes away ends the tool with 141" with scenarios {
  with_tool(() => {
    process = start_command("wedges site.json")
    process.close_output()
    expect process.wait_for_exit(1m) == 141
  })
}
