// These tests run the real main on a simulated machine.
import server/scenarios { run_command }

fn with_tool(scene: fn()) { scenarios.run(main, autostart: false, scene) }

test "each Enter prints a couplet that swerves" with scenarios {
  with_tool(() => {
    steps = each(0, 1, 5, 40)
    played = run_command("", input: "\n".repeat(steps))
    expect played.exit_code == 0
    expect played.stdout.count("... ") == steps
  })
}

test "a seed repeats a walk, and has to be a number" with scenarios {
  with_tool(() => {
    first = run_command("--seed 7", input: "\n\n\n")
    expect run_command("--seed 7", input: "\n\n\n") == first
    expect run_command("--seed 8", input: "\n\n\n") != first
    expect run_command("--seed wool").exit_code == 2
  })
}

test parse_command {
  ""                   => :step
  "  "                 => :step
  "Step"               => :step
  "r"                  => :reach
  ` "REACH!" `         => :reach
  "reach out a finger" => :reach
  "q"                  => :quit
  "rhubarb"            => none
}

test "reaching out ends the walk, and so does the end of the input" with scenarios {
  with_tool(() => {
    reached = run_command("--seed 1", input: "\n\nreach\n\n\n")
    expect reached.stdout.count("... ") == 2
    expect reached.stdout.contains("Sorry")
    expect run_command("--seed 1", input: "\n\n") == reached
  })
}

test "a guess isn't repeated back, and isn't a step" with scenarios {
  with_tool(() => {
    expect run_command("", input: "cat\nquit\n").stdout == "{controls}\n{controls}\n"
  })
}
