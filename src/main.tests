// These tests run the real main on a simulated machine.
import server/scenarios { CommandResult, run_command }

fn with_tool(scene: fn()) { scenarios.run(main, autostart: false, scene) }

fn refusal(exit_code: Int, message: Str) -> CommandResult {
  CommandResult { exit_code, stderr: "scales: {message}\n" }
}

test "anything but a list of primes is refused" with scenarios {
  with_tool(() => {
    expect run_command("3 4") == refusal(2, "4 isn't a prime")
    expect run_command(each("", "2"))
      == refusal(2, "name at least one odd prime, as in: scales 2 3 5")
    expect run_command("3 99999999999999999999").exit_code == 2
  })
}
