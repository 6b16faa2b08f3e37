// Helpers that run the real main on a simulated machine. The tests that use them are in command/,
// by subject.
import server/scenarios { CommandResult, read_file, run_command }
import ./problems { Problem }

pub const pesto = "Pesto: basil, garlic, pine nuts\n"

pub fn with_tool(scene: fn()) {
  scenarios.run(main, autostart: false, files: [("pesto", pesto), ("bad", "egg\nToast:\n")], scene)
}

pub fn refusal(exit_code: u8, message: Str) -> CommandResult {
  CommandResult { exit_code, stderr: "pairing-blocks: {message}\n" }
}

// `place` is a file and a line, as in "bad, line 2".
pub fn refused_line(place: Str, problem: Problem) -> CommandResult {
  refusal(1, "{place}: {problem.message()}")
}

// What's printed for --names, given each line's fields with " | " between them.
pub fn listed(lines: [Str]) -> CommandResult {
  CommandResult { stdout: lines.map(line => line.replace(" | ", "\t") + "\n").join("") }
}

pub const no_pair_hint =
  "pairing-blocks: no pair qualifies, so try a lower --together or --overlap\n"

// Runs a command that has to save a poster, and say nothing but `stderr`.
pub fn saved_poster(arguments: Str, recipes: [u8], stderr: Str = "") -> Text {
  expect run_command("{arguments} -o poster.svg", input: recipes) == CommandResult { stderr }
  read_file("poster.svg") else panic("the poster wasn't saved")
}

// Runs a command that has to be refused, and save no poster.
pub fn expect_refused(arguments: Str, recipes: [u8], expected: CommandResult) {
  expect run_command("{arguments} -o poster.svg", input: recipes) == expected
  expect read_file("poster.svg") is none
}
