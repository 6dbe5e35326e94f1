// Runs the real main on a simulated machine, for the tests in command/.
import server/scenarios { CommandResult, run_command }
import ./reader

pub fn result_of(arguments: Str) -> CommandResult {
  var ended: CommandResult? = none
  scenarios.run(main, autostart: false, () => { ended = run_command(arguments) })
  ended else panic("the scene has run")
}

// `expected` is all that's printed, but for the last newline.
pub fn expect_report(arguments: Str, expected: Str, exit_code: Int) {
  expect result_of(arguments) == CommandResult { exit_code, stdout: "{expected}\n" }
}

pub fn expect_refusal(arguments: Str, message: Str) {
  stderr = "bikebus: {message} (see --help)\n"
  expect result_of(arguments) == CommandResult { exit_code: 2, stderr }
}

// `expected` has the line that opens each of the report's paragraphs, after the summary.
pub fn expect_headlines(arguments: Str, expected: Str, exit_code: Int) {
  ended = result_of(arguments)
  paragraphs = ended.stdout.split_text("\n\n").list()
  expect paragraphs[1..].map(paragraph => paragraph.cut('\n').0).join("\n") == expected
  expect ended.exit_code == exit_code
}

// What a command with --log prints, once its report and exit code are checked against that log.
pub fn checked_output(arguments: Str) -> Text {
  ended = result_of(arguments)
  reader.expect_report_fits_log(ended.stdout, ended.exit_code)
  ended.stdout
}

// The lines of the log, without their numbers.
pub fn logged_polls(output: Str) -> List<Text> {
  lines = output.cut_text("\n\n").0.lines()
  lines.map(line => "{line[line.find_or_end(' ')..].trim()}")
}
