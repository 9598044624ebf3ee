// Runs the commands, and says how they should end.
import server/scenarios { CommandResult, read_file, run_command }

pub fn fill(options: Str = "--size 3") -> Text {
  outcome = run_command("fill season album {options}")
  expect outcome.stderr == "" and outcome.exit_code == 0
  outcome.stdout
}

fn complaints(lines: [Text]) -> Text { lines.map(line => "fair-album: {line}\n").join("") }

pub fn stopped_with(lines: [Text]) -> CommandResult {
  warning = "the album isn't finished, so don't share it until fill succeeds"
  CommandResult { exit_code: 1, stderr: complaints(lines + ["{warning}"]) }
}

pub fn expect_fill_to_stop(
  message: Str,
  arguments: Str = "season album --size 3",
  took_out: [Text] = [],
) {
  lines = took_out.map(name => "took out {name}") + ["{message}"]
  expect run_command("fill {arguments}") == stopped_with(lines)
}

// `stuck` has the lines that come before the reason.
pub fn expect_preview_to_stop(
  message: Str,
  arguments: Str = "season album --size 3",
  stuck: [Text] = [],
) {
  expect run_command("preview {arguments}")
    == CommandResult { exit_code: 1, stderr: complaints(stuck + ["{message}"]) }
}

// Returns the one reason that a preview gives for stopping.
pub fn reason_of(preview: CommandResult) -> Text {
  expect preview.exit_code == 1 and preview.stdout == ""
  [complaint] = preview.stderr.lines() else panic("a preview gives one reason")
  complaint.trim_prefix("fair-album: ")
}

// Runs a command on the short season, and returns all that it printed and left in the album.
pub fn outcome_of(arguments: Str) -> (CommandResult, List<Text?>) {
  outcome = run_command(arguments)
  (outcome, ["a.jpg", "b.jpg", "c.jpg", "d.jpg"].map(name => read_file("album/{name}")))
}
