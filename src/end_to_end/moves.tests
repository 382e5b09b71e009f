// Examples of moves, against the tracker's order and against a previous edit with its own links.
import server/scenarios { CommandResult, run_command }
import ../episode { Department }
import ./inputs {
  finished_rows, linked, three_shots, with_files, with_previous, with_renumbering, write_edit,
  write_links, write_previous, write_previous_links,
}
import ./outputs { rows_under, unclear_name }

// Puts each department's rows together, so that the tracker comes back to every shot.
fn by_department(rows: Str) -> Text {
  Department.all.flat_map(each => rows.lines().filter(row => row.contains(each.name))).join("\n")
}

test "a move is listed, and changes no work" with scenarios {
  tracker = by_department(finished_rows("a:50 b:20 c:9"))
  with_files("a,1,50\nb,1,20\nc,1,10", tracker, () => {
    in_order = run_command("edit.csv tracker.csv").stdout
    expect rows_under("MOVED").is_empty()
    write_edit("c,1,10\nb,1,20\na,1,50")
    expect run_command("edit.csv tracker.csv").stdout.cut_text("MOVED").0
      == in_order.cut_text("MOVED").0
    expect rows_under("MOVED, COMPARED WITH THE TRACKER")
      == ["3 1 c 1-10 (the start) has new work too", "2 2 b 1-20 c merely moved"]
    write_previous("c,1,9\na,1,50\nb,1,20")
    expect rows_under("MOVED, COMPARED WITH THE PREVIOUS", "--previous old.csv")
      == ["3 2 b 1-20 c merely moved"]
  })
}

test "a shot that's tracked under a linked name has its place in the old order" with scenarios {
  with_files("c,1,10\na,1,50", "a,layout,Ana,1,50,done\nc,layout,Bo,1,10,done", () => {
    write_links("c,b,10,same")
    expect rows_under("MOVED", linked) == ["2 1 c 1-10 (the start) has new work too"]
  })
}

test "a piece whose spare frames are new work hasn't merely moved" with scenarios {
  tracker = by_department(finished_rows("a:60 b:20"))
  with_files("c,1,10\na,5,50", tracker, () => {
    write_links("c,b,10,")
    options = "--links links.csv --handles 2"
    expect rows_under("MOVED", options) == ["2 1 c 1-10 (the start) merely moved"]
    expect rows_under("MOVED", "{options} --owe-handles")
      == ["2 1 c 1-10 (the start) has new work too"]
    expect rows_under("NEW", "{options} --owe-handles")[0]
      == "layout Ana b 21-22 2 extend the tail, for c 11-12"
  })
}

test "a renumbered name in the previous edit isn't guessed at" with scenarios {
  with_renumbering(() => {
    expect run_command("edit.csv tracker.csv --links links.csv --previous edit.csv")
      == unclear_name("edit.csv:2", "s010")
    write_previous("s005,1,9\n\ns030,1,20\ns010,1,40")
    expect run_command("edit.csv tracker.csv --links links.csv --previous old.csv")
      == unclear_name("old.csv:4", "s030")
  })
}

test "a renumbered edit hasn't moved since itself" with scenarios {
  with_renumbering(() => {
    options = "--links links.csv --previous edit.csv --previous-links links.csv"
    expect rows_under("MOVED, COMPARED WITH THE PREVIOUS", options).is_empty()
  })
}

test "a move is found between two renumberings" with scenarios {
  with_files("s010,1001,1020\ns020,1,30\ns030,1,40", three_shots, () => {
    write_links("s010,s030,-1000,other\ns030,s010,0,other")
    write_previous("s010,1,20\ns020,1,40\ns030,1,30")
    write_previous_links("s010,s030,0,other\ns020,s010,0,other\ns030,s020,0,other")
    expect rows_under("MOVED", "--links links.csv {with_previous}")
      == ["3 2 s020 1-30 s010 merely moved"]
  })
}

test "previous links with only their headings mean the tracker's names" with scenarios {
  with_renumbering(() => {
    write_previous("s010,1,40\ns020,1,30\ns030,1,20")
    write_previous_links("")
    expect rows_under("MOVED", "--links links.csv {with_previous}")
      == ["3 1 s010 1-20 (the start) merely moved"]
  })
}

test "a previous link's source goes on through today's links, unless they say other"
    with scenarios {
  with_files("s030,11,20\ns010,1,40", three_shots, () => {
    write_previous("s010,1,40\ny,1001,1010")
    write_previous_links("y,x,-1000,")
    write_links("x,s030,10,same")
    expect rows_under("MOVED", "--links links.csv {with_previous}")
      == ["2 1 s030 11-20 (the start) merely moved"]
    write_links("x,s030,10,other")
    expect rows_under("MOVED", "--links links.csv {with_previous}").is_empty()
  })
}

test "previous links are refused as the links are, and need a previous edit" with scenarios {
  with_files("s010,1,40", three_shots, () => {
    write_previous("s010,1,40")
    write_previous_links(
      "x,s010,0,\n" + each("x,s020,0,", "s020,s010,0,", "y,y,1,same", "y,s010,one,")
    )
    result = run_command("edit.csv tracker.csv {with_previous}")
    expect result.exit_code == 1 and result.stderr.starts_with("recut: old-links.csv:3: ")
    expect result == run_command("edit.csv tracker.csv --links old-links.csv")
    expect run_command("edit.csv tracker.csv --previous-links old-links.csv") == CommandResult {
      exit_code: 2,
      stderr: "recut: --previous-links needs --previous (see --help)\n",
    }
  })
}
