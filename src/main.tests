// These tests run the real main on a simulated machine.
import server/scenarios { CommandResult, run_command }

fn with_tool(scene: fn()) { scenarios.run(main, autostart: false, scene) }

test "a target is a whole number of any size" with scenarios {
  with_tool(() => {
    expect run_command("0024") == CommandResult { stdout: "24\n" }
    expect run_command("9".repeat(6000)).exit_code == 0
    expect run_command("-4").exit_code == 2
    expect run_command("1e9").exit_code == 2
  })
}
