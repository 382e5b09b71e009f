// Examples of files and command lines that are refused, and of odd files that are read.
import server/scenarios { CommandResult, run_command, write_file }
import ./inputs { tracker_headings, with_files, write_links }
import ./outputs { refusal, rows_under }

fn ditto_at(place: Str) -> CommandResult {
  refusal(
    "{place}: a lone \" looks like a ditto mark, and would hide the lines after it: "
      + "write the cell out, or begin its text right after the quote"
  )
}

// Writes a tracker whose second row is in Windows-1252.
fn tracker_before_windows_row(row: [u8]) {
  write_file("tracker.csv", concat([tracker_headings, row, "\na,color,Zo", [0xE9], ",1,100,wip\n"]))
}

test "bad input is refused, and no report is printed" with scenarios {
  with_files("a,1,20\na,9,2", "", () => {
    expect run_command("edit.csv tracker.csv")
      == refusal("edit.csv:3: the first frame, 9, is after the last, 2")
    expect run_command("tracker.csv edit.csv")
      == refusal("edit.csv:1: there's no column named department")
    expect run_command("edit.csv x") == refusal("x: no such file or folder")
    expect run_command("edit.csv").exit_code == 2
    expect run_command("edit.csv tracker.csv --handles -1").exit_code == 2
  })
}

test "a second links file is refused, and doesn't replace the first" with scenarios {
  with_files("b,1,20", "a,color,Ana,1,20,wip", () => {
    write_links("b,a,0,")
    write_file("more.csv", "shot,source,offset\nd,c,0")
    result = run_command("edit.csv tracker.csv --links links.csv --links more.csv")
    expect result.exit_code == 2
    expect result.stdout == "" and result.stderr.contains("--links was given twice")
  })
}

test "the refusal of an unknown status mentions retakes" with scenarios {
  with_files("s010,1,10", "s010,layout,Ana,1,10,Retake\ns010,animation,Benoît,1,10,maybe", () => {
    expect run_command("edit.csv tracker.csv")
      == refusal("tracker.csv:3: status isn't finished, ongoing, planned or retake: maybe")
  })
}

test "ditto marks in an edit don't cancel a shot" with scenarios {
  with_files("", "c,layout,Ana,1,100,finished", () => {
    write_file("edit.csv", "shot,first,last,note\na,1,100,nuit\nb,1,100,\"\nc,1,100,\"\n")
    expect run_command("edit.csv tracker.csv") == ditto_at("edit.csv:3")
  })
}

test "ditto marks in a tracker don't lose a row" with scenarios {
  with_files("a,1,100", "", () => {
    write_file(
      "tracker.csv",
      "Plan;Département;Artiste;Début;Fin;Statut\r\na;layout;Ana;1;100;terminé\r\n"
        + "a;animation;\";1;100;terminé\r\na;couleur;\";1;50;en cours\r\n",
    )
    expect run_command("edit.csv tracker.csv") == ditto_at("tracker.csv:3")
  })
}

test "a ditto mark among the headings is refused" with scenarios {
  with_files("", "", () => {
    write_file("edit.csv", "shot;\";first;last\na;\";1;10\n")
    expect run_command("edit.csv tracker.csv") == ditto_at("edit.csv:1")
  })
}

test "a row of ditto marks between tabs isn't passed over as blank" with scenarios {
  with_files("", "", () => {
    write_file("edit.csv", "shot\tfirst\tlast\tnote\na\t1\t10\tnuit\n\"\t\"\t\"\t\"\n")
    expect run_command("edit.csv tracker.csv")
      == refusal("edit.csv:3: expected 4 cells, but found 2")
  })
}

test "a tracker in two encodings is refused, though its UTF-8 has no French accent" with scenarios {
  with_files("a,1,100", "", () => {
    tracker_before_windows_row("a{each("", "\u{200b}")},layout,Michał,1,100,done")
    expect run_command("edit.csv tracker.csv") == refusal(
      "tracker.csv:3: this line isn't all UTF-8, but line 2 has some: "
        + "check the accents, and save it as CSV UTF-8"
    )
  })
}

test "a tracker that's all in Windows-1252 is read" with scenarios {
  with_files("a,1,100", "", () => {
    tracker_before_windows_row(concat(["a,layout,Beno", [0xEE], "t,1,100,done"]))
    expect rows_under("FRAMES BY DEPARTMENT")[0] == "layout 100 100 0 0 0 0"
    expect rows_under("OWED") == ["color Zoé a 1-100 100 ongoing"]
  })
}

test "a name can't send control codes to the terminal" with scenarios {
  with_files("a\u{1b}[2J,1,20", "b\u{1b}[2J,color,C\u{1b}[2J,1,5,done", () => {
    result = run_command("edit.csv tracker.csv")
    expect result.exit_code == 0 and not (result.stdout + result.stderr).contains("\u{1b}")
  })
}

test "a character that nobody can see doesn't cancel a shot" with scenarios {
  name = each("sq1\u{a0}sh1", "sq1 sh1\u{200b}", "\u{200e}sq1 sh1")
  with_files("sq1 sh1,1,20", "{name},color,Ana,1,20,wip", () => {
    expect rows_under("CANCELED").is_empty()
    expect rows_under("OWED") == ["color Ana sq1 sh1 1-20 20 ongoing"]
  })
}
