// Runs the real main on a simulated machine.
import server/scenarios { CommandResult, run_command }
import ./main

// Each of `files` is a name and its contents.
pub fn run_tool(arguments: Str, input: [u8] = [], files: [(Str, [u8])] = []) -> CommandResult {
  var outcome: CommandResult? = none
  scenarios.run(main.main, autostart: false, files: files, () => {
    outcome = run_command(arguments, input)
  })

  outcome else panic("the tool wasn't run")
}

// Expects the tool to succeed.
pub fn output_of(arguments: Str, input: [u8] = [], files: [(Str, [u8])] = []) -> Text {
  outcome = run_tool(arguments, input, files)
  expect outcome.exit_code == 0 and outcome.stderr == ""
  outcome.stdout
}
