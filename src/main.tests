// These tests run the real main on a simulated machine.
import server/scenarios { run_command }

fn with_tool(scene: fn()) { scenarios.run(main, autostart: false, scene) }

test "each Enter prints a couplet that swerves" with scenarios {
  with_tool(() => {
    steps = each(0, 1, 5, 40)
    played = run_command("", input: "\n".repeat(steps))
    expect played.exit_code == 0
    expect played.stdout.count("... ") == steps
  })
}

test "a seed repeats a walk, and has to be a number" with scenarios {
  with_tool(() => {
    first = run_command("--seed 7", input: "\n\n\n")
    expect run_command("--seed 7", input: "\n\n\n") == first
    expect run_command("--seed 8", input: "\n\n\n") != first
    expect run_command("--seed wool").exit_code == 2
  })
}
