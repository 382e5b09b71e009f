// These tests run the real main on a simulated machine.
import server/scenarios { CommandResult, run_command, write_file }

const example_edit: [u8] = embed "../example/edit.csv"
const example_tracker: [u8] = embed "../example/tracker.csv"
const example_report: [u8] = embed "../example/report.txt"

fn with_files(cut: Str, tracker: Str, scene: fn()) {
  scenarios.run(main, autostart: false, () => {
    write_file("edit.csv", "shot,first,last\n{cut}")
    write_file("tracker.csv", "shot,department,artist,first,last,status\n{tracker}")
    scene()
  })
}

// Runs the tool, and returns the rows under one title, with single spaces between their cells.
fn rows_under(title: Str, options: Str = "") -> List<Text> {
  result = run_command("edit.csv tracker.csv {options}")
  expect result.exit_code == 0
  block = result.stdout.split_text("\n\n").first_where(each => each.starts_with(title))
    else panic("no such title")
  block.lines()[2..].map(line => line.words().list().join(" "))
}

fn refusal(message: Str) -> CommandResult {
  CommandResult { exit_code: 1, stderr: "recut: {message}\n" }
}

test "the example's report" with scenarios {
  scenarios.run(main, autostart: false, () => {
    write_file("edit.csv", example_edit)
    write_file("tracker.csv", example_tracker)
    result = run_command("edit.csv tracker.csv")
    expect result == CommandResult { stdout: example_report.utf8_lossy() }
  })
}

test "spare frames are kept, and owed only on request" with scenarios {
  with_files("a,1,20", "a,layout,Ana,1,30,done", () => {
    expect rows_under("FINISHED") == ["layout Ana a 29-30 2 not in the edit"]
    expect rows_under("FINISHED", "--handles 0") == ["layout Ana a 21-30 10 not in the edit"]
    expect rows_under("NEW")[0] == "animation (unassigned) a 1-20 20 not started"
    expect rows_under("NEW", "--handles 3 --owe-handles")[0]
      == "layout Ana a -2 to 0 3 extend the head"
  })
}

test "each reason to stop is given" with scenarios {
  tracker = "a,color,Ana,1,5,done\na,color,Bo,5,15,wip\na,color,Cy,11,40,todo\nb,color,Cy,1,9,wip"
  with_files("a,1,20", tracker, () => {
    expect rows_under("NO LONGER") == [
      "color Bo a 5 1 already finished",
      "color Cy a 29-40 12 not in the edit",
      "color Cy a 11-15 5 scheduled twice",
      "color Cy b 1-9 9 shot canceled",
    ]
  })
}

test "bad input is refused, and no report is printed" with scenarios {
  with_files("a,1,20\na,9,2", "", () => {
    expect run_command("edit.csv tracker.csv")
      == refusal("edit.csv:3: the first frame, 9, is after the last, 2")
    expect run_command("tracker.csv edit.csv")
      == refusal("edit.csv:1: there's no column named department")
    expect run_command("edit.csv x") == refusal("x: no such file or folder")
    expect run_command("edit.csv").exit_code == 2
    expect run_command("edit.csv tracker.csv --handles -1").exit_code == 2
  })
}

test "a name can't send control codes to the terminal" with scenarios {
  with_files("a\u{1b}[2J,1,20", "b\u{1b}[2J,color,C\u{1b}[2J,1,5,done", () => {
    result = run_command("edit.csv tracker.csv")
    expect result.exit_code == 0 and not (result.stdout + result.stderr).contains("\u{1b}")
  })
}
