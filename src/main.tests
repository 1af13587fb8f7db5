// These tests run the real main on a simulated machine.
import server/scenarios { CommandResult, run_command }

fn with_tool(scene: fn()) { scenarios.run(main, autostart: false, scene) }

test "a bad rule is refused, with the reason" with scenarios {
  with_tool(() => {
    refused = run_command("--rule F[L")
    expect refused.exit_code == 2 and refused.stdout == ""
    expect refused.stderr.contains("the rule has a [ with no ]")
  })
}

test "a rule may begin with a turn" with scenarios {
  with_tool(() => {
    expect run_command("--rule=-FL") == CommandResult { stdout: "L -> -FL\n" }
  })
}
