// Runs the command on a generated episode.
import server/scenarios { CommandResult, run_command, write_file }
import ../inputs { with_previous, write_previous, write_previous_links }
import ../outputs { unknown_name }
import ./model { EditRow, Episode, Fate, Name }

// The usual report's lists of work, each with the start of its title.
pub const listings: List<(Fate, Text)> = [
  (:new_work, "NEW"),
  (:scheduled, "OWED"),
  (:stop, "NO LONGER"),
  (:wasted, "FINISHED"),
]

pub fn write_files(drawn: Episode) {
  write_file("edit.csv", drawn.edit_file())
  write_file("tracker.csv", drawn.tracker_file())
  write_file("links.csv", drawn.links_file())
}

pub fn warnings_for(drawn: Episode, previous: [Name]) -> Text {
  drawn.unknown_names(previous).map(((line, name)) => unknown_name(line, name.name)).join("")
}

// Runs the command on the files as they stand, with the episode's options for spare frames.
pub fn run_for(drawn: Episode, options: Str = "") -> CommandResult {
  run_command("edit.csv tracker.csv --links links.csv {drawn.options()} {options}")
}

// Returns the episode's report, and checks that it came with exactly the model's warnings. Those
// depend on the names in the `previous` edit.
fn checked_report(drawn: Episode, previous: [Name], options: Str) -> Text {
  write_files(drawn)
  result = run_for(drawn, options)
  expect result.stderr == warnings_for(drawn, previous) and result.exit_code == 0
  result.stdout
}

// Returns the usual report, with no previous edit.
pub fn report_for(drawn: Episode) -> Text { checked_report(drawn, [], "") }

// `earlier` gives the previous edit and its links.
pub fn report_since(drawn: Episode, earlier: Episode, options: Str = "") -> Text {
  write_file("old.csv", earlier.edit_file())
  write_file("old-links.csv", earlier.links_file())
  checked_report(drawn, earlier.cut.map(clip => clip.name), "{with_previous} {options}")
}

// The previous edit has these rows, and no links of its own.
pub fn report_since_rows(drawn: Episode, rows: [EditRow], options: Str = "") -> Text {
  write_previous(rows.map(row => "{row.name.name},{row.first},{row.last}\n").join(""))
  write_previous_links("")
  checked_report(drawn, rows.map(row => row.name), "{with_previous} {options}")
}
