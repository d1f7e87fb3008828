// These tests run the real main on a simulated machine.
import server/scenarios { CommandResult, run_command }

test "the pitch sets the waste" with scenarios {
  scenarios.run(main, autostart: false, () => {
    expect run_command("--pitch 6") == CommandResult { stdout: "6/12 pitch, 15% waste\n" }
    expect run_command("--pitch steep").exit_code == 2
  })
}
