// Helpers that run the real main on a simulated machine.
import server/scenarios { CommandResult, run_command }
import ./main

// Runs a scene in a folder that holds only these files.
pub fn with_files(files: [Text], scene: fn()) {
  scenarios.run(main.main, autostart: false, () => {
    for name in files { scenarios.write_file(name, "\n") }
    scene()
  })
}

pub fn refusal(message: Str) -> CommandResult {
  CommandResult { exit_code: 2, stderr: "skew: {message}\n" }
}

pub fn expect_report(options: Str, input: Str, files: [Text], exit_code: Int, report: Str) {
  expect_result(options, input, files, CommandResult { exit_code, stdout: "{report}\n" })
}

pub fn expect_refusal(options: Str, input: Str, files: [Text], message: Str) {
  expect_result(options, input, files, refusal(message))
}

// Surveys `input` from a file and from standard input, long after all the files' dates. It's a
// list, unless the options end with --make.
fn expect_result(options: Str, input: Str, files: [Text], expected: CommandResult) {
  with_files(files, () => {
    scenarios.write_file("input", input)
    expect run_command("--now 2100-01-01T00:00:00Z {options} input") == expected
    expect run_command("--now 2100-01-01T00:00:00Z {options} -", input: input) == expected
  })
}
