// Examples of the report of --changes.
import server/scenarios { CommandResult, run_command }
import ./inputs {
  finished_rows, linked, with_files, with_previous, with_renumbering, write_links, write_previous,
  write_previous_links,
}
import ./outputs { rows_under }

const changes_since = "--previous old.csv --changes"

test "--changes needs a previous edit, and refuses what the usual report does" with scenarios {
  with_renumbering(() => {
    expect run_command("edit.csv tracker.csv --changes")
      == CommandResult { exit_code: 2, stderr: "recut: --changes needs --previous (see --help)\n" }
    write_previous(each("", "s005,9,1", "s010,1,40"))
    command = "edit.csv tracker.csv --links links.csv --previous old.csv"
    expect run_command(command).exit_code == 1
    expect run_command("{command} --changes") == run_command(command)
  })
}

test "a shot that comes back is listed bare, under each of the tracker's names" with scenarios {
  tracker = "c,color,Ana,1,9,wip\nb,color,Ana,1,9,wip\na,color,Ana,1,9,wip\nz,color,Ana,1,9,wip"
  with_files("b,1,9\nd,1,9", tracker, () => {
    write_links("b,a,0,other\nd,b,0,\nc,a,10,same")
    write_previous("z,1,9")
    write_previous_links("")
    options = "{linked} {with_previous} --changes"
    expect rows_under("SHOTS NO LONGER CANCELED", options) == ["c", "b", "a"]
    expect rows_under("NEWLY CANCELED", options) == ["z"]
  })
}

test "an untracked shot isn't added or canceled by a new name or other frames" with scenarios {
  with_files("y,21,30", "", () => {
    write_links("y,x,0,")
    write_previous("x,1,10")
    expect rows_under("ADDED SHOTS", "{linked} {changes_since}").is_empty()
    expect rows_under("NO LONGER OWED", "{linked} {changes_since}")[0]
      == "layout (unassigned) x 1-10 10 not in the edit"
  })
}

test "a line that's cut in two keeps its note, with the edit's names for each part" with scenarios {
  with_files("b,101,140", "a,layout,Ana,1,10,done", () => {
    write_links("b,a,-100,")
    write_previous("a,21,30")
    expect rows_under("NEWLY OWED", "{linked} {changes_since}")[..2] == [
      "layout Ana a 11-20 10 extend the tail, for b 111-120",
      "layout Ana a 31-40 10 extend the tail, for b 131-140",
    ]
  })
}

test "an artist's new work comes before scheduled work, and lines aren't joined" with scenarios {
  tracker = "a,layout,Ana,1,5,wip\na,layout,Ana,6,10,wip\nb,layout,Ana,1,5,done"
  with_files("a,1,10\nb,1,10", tracker, () => {
    write_previous("b,1,5")
    expect rows_under("NEWLY OWED", changes_since)[..3] == [
      "layout Ana b 6-10 5 extend the tail",
      "layout Ana a 1-5 5 ongoing",
      "layout Ana a 6-10 5 ongoing",
    ]
  })
}

test "a line that no longer holds is split by where its frames stand" with scenarios {
  with_files("a,11,20\na,41,50", "a,color,Ana,1,45,wip", () => {
    write_previous("a,1,2")
    expect rows_under("NO LONGER TO STOP", "--handles 2 --owe-handles {changes_since}") == [
      "color Ana a 9-10 2 spare",
      "color Ana a 11-20 10 in the edit",
      "color Ana a 21-22 2 spare",
      "color Ana a 39-40 2 spare",
      "color Ana a 41-45 5 in the edit",
    ]
  })
}

test "a moved piece's note goes by what's newly owed, and not by the backlog" with scenarios {
  tracker = finished_rows("b:12") + "\nd,color,Bo,1,20,wip"
  with_files("c,1,10\nb,1,12\nd,1,11\na,1,90", tracker, () => {
    write_previous("a,1,90\nd,1,10\nb,1,10\nc,1,10")
    expect rows_under("MOVED", changes_since) == [
      "4 1 c 1-10 (the start) merely moved",
      "3 2 b 1-12 c merely moved",
      "2 3 d 1-11 b has newly owed frames",
    ]
    expect rows_under("MOVED", "{changes_since} --owe-handles")[..2]
      == ["4 1 c 1-10 (the start) merely moved", "3 2 b 1-12 c has newly owed frames"]
  })
}

test "artists' changes are in the usual order, whichever list has them" with scenarios {
  tracker = "a,color,Zoé,1,5,wip\nb,color,élodie,1,5,wip\nc,color,,1,5,wip\nd,color,Farid,1,5,wip"
  with_files("a,1,5\nc,1,5", tracker, () => {
    write_previous("b,1,5\nd,1,5")
    expect rows_under("CHANGES BY ARTIST", changes_since)[2..] == [
      "color élodie owed 0 5",
      "color élodie to stop 5 0",
      "color Farid owed 0 5",
      "color Farid to stop 5 0",
      "color Zoé owed 5 0",
      "color Zoé to stop 0 5",
      "color (unassigned) owed 5 0",
      "color (unassigned) to stop 0 5",
    ]
  })
}
