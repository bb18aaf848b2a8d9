// These tests run the real main on a simulated machine.
import server/scenarios { CommandResult, run_command, start_command }

const limestone: [u8] = embed "../examples/limestone.json"

fn with_tool(scene: fn()) {
  scenarios.run(main, autostart: false, files: [("site.json", limestone.utf8_lossy())], scene)
}

test "a site is read from a file or from standard input" with scenarios {
  with_tool(() => {
    from_file = run_command("wedges site.json")
    expect from_file.stdout.contains("North wall: 12 m high, sloping 70° toward 180°\n")
    expect run_command("wedges -", input: limestone.utf8_lossy()) == from_file
  })
}

test "a mistake exits with its own code, and prints no report" with scenarios {
  with_tool(() => {
    expect run_command("wedges -", input: limestone.utf8_lossy().replace("65", "95"))
      == CommandResult {
        exit_code: 1,
        stderr: "quarry: \"joint_sets[1].dip\": must be 0 to 90 degrees\n",
      }

    expect run_command("wedges x")
      == CommandResult { exit_code: 2, stderr: "quarry: \"x\": no such file or folder\n" }
    expect run_command("wedges").exit_code == 2
  })
}

test "a reader that goes away ends the tool with 141" with scenarios {
  with_tool(() => {
    process = start_command("wedges site.json")
    process.close_output()
    expect process.wait_for_exit(1m) == 141
  })
}
