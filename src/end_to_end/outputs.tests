// Reads what the command prints, and has the messages that several files of tests expect.
import server/scenarios { CommandResult, run_command }

// Returns the cells of each row under one title.
pub fn cells_under(printed: Str, title: Str) -> List<List<Text>> {
  block = printed.split_text("\n\n").first_where(each => each.starts_with(title))
    else panic("no such title")
  block.lines()[2..].map(line => {
    line.split_text("  ").filter(cell => not cell.is_blank()).map(cell => copy cell.trim())
  })
}

// Returns the rows under one title, with single spaces between their cells.
pub fn joined_under(printed: Str, title: Str) -> List<Text> {
  cells_under(printed, title).map(cells => cells.join(" "))
}

// Runs the tool, and returns the rows under one title.
pub fn rows_under(title: Str, options: Str = "") -> List<Text> {
  result = run_command("edit.csv tracker.csv {options}")
  expect result.exit_code == 0
  joined_under(result.stdout, title)
}

pub fn number(cell: Str) -> Int { cell.to_int() else panic("not a number") }

// Reads a printed range, such as "7", "7-9" or "-2 to 0".
pub fn frames_in(cell: Str) -> List<Int> {
  (first, last) = cell.cut_text(if cell.starts_with("-") { " to " } else { "-" })
  List.filled_by(number(last else first) - number(first) + 1, at => number(first) + at)
}

pub fn refusal(message: Str) -> CommandResult {
  CommandResult { exit_code: 1, stderr: "recut: {message}\n" }
}

pub fn unclear_name(place: Str, name: Str) -> CommandResult {
  refusal(
    "{place}: {name} has a link marked other, so it's unclear what it means here. "
      + "Give this edit's links with --previous-links: only headings, if it uses the tracker's names"
  )
}

pub fn unknown_name(line: Int, name: Str) -> Text {
  "recut: links.csv:{line}: {name} is in no edit and not in the tracker: is it spelled right?\n"
}
