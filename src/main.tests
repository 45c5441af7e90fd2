// These tests run the real main on a simulated machine.
import server/scenarios { CommandResult, run_command, start_command, write_file }

const works: [u8] = embed "../examples/works.plant"

fn with_tool(scene: fn()) {
  scenarios.run(main, autostart: false, () => {
    write_file("works", works)
    scene()
  })
}

fn refusal(message: Str) -> CommandResult {
  CommandResult { exit_code: 2, stderr: "which-meter: {message}\n" }
}

test "lists the checks, and the meters that are in none" with scenarios {
  with_tool(() => {
    expect run_command("works") == CommandResult {
      stdout: """
        Checks (in = out)
          inlet, clarifier, filters:  raw = sludge + filtered
          clearwell:                  filtered = change(clearwell) + supply + sample

        Unchecked meters (in no check, so a fault in one would go unseen)
          rinse

        """,
    }
  })
}

test "says so if there are no checks" with scenarios {
  with_tool(() => {
    write_file("open", "outside o\njunction j\npipe a o -> j meter 1\npipe b j -> o")
    expect run_command("open").stdout.starts_with("Checks (in = out)\n  none\n\nUnchecked")
  })
}

test "a bad plant is refused" with scenarios {
  with_tool(() => {
    write_file("bad", "\npipe p")
    expect run_command("bad") == refusal("bad: line 2: expected 'pipe NAME FROM -> TO'")
    expect run_command("x") == refusal("x: no such file or folder")
    expect run_command("").exit_code == 2
  })
}

test "a reader that goes away ends the tool with 141" with scenarios {
  with_tool(() => {
    process = start_command("works")
    process.close_output()
    expect process.wait_for_exit(1m) == 141
  })
}
