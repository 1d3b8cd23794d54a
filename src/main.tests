// Runs the real main for the tests in end_to_end/, which has a file for each subject.
import system { FakeEnv }
import server/scenarios { CommandResult, run_command }

// Runs the real main on a simulated machine. The arguments are quoted as in a shell.
pub fn run(arguments: Str) -> CommandResult {
  var result = CommandResult {}
  scenarios.run(main, autostart: false, () => { result = run_command(arguments) })
  result
}

pub fn expect_output(arguments: Str, exit_code: u8, lines: Str) {
  expect run(arguments) == CommandResult { exit_code, stdout: "{lines}\n" }
}

pub fn expect_refused(arguments: Str) {
  result = run(arguments)
  expect result.exit_code == 2 and result.stdout == "" and result.stderr != ""
}

// Calls main itself, so that the test's own fakes get its output. The arguments can't be quoted.
pub fn call_main(arguments: Str) -> u8 {
  env = FakeEnv { arguments: arguments.words().map(word => "{word}"), trusts_arguments: true }
  with Env = env { main() }
}

test "a wrong command line exits with 2" with scenarios {
  arguments = each("", "sum", "sum -4", "sum 1e9", "sum 6 7", "product 6", "sum 6 -n -1")
  expect_refused(arguments)
}
