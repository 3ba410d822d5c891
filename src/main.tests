// These tests run the real main on a simulated machine.
import server/scenarios { CommandResult, run_command }

fn with_tool(scene: fn()) { scenarios.run(main, autostart: false, scene) }

test "traits prints the code book" with scenarios {
  with_tool(() => {
    expect run_command("traits") == CommandResult { stdout: report.code_book() }
  })
}

test "a run needs a command" with scenarios {
  with_tool(() => {
    expect run_command("").exit_code == 2
    expect run_command("--help").stdout.contains("usage")
  })
}
