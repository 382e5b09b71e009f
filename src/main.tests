// These tests run the real main on a simulated machine.
import server/scenarios { CommandResult, run_command, write_file }
import ./end_to_end/inputs {
  finished_rows, linked, tracker_headings, with_files, with_previous, write_edit, write_links,
  write_previous, write_previous_links,
}
import ./end_to_end/outputs { refusal, rows_under, unclear_name, unknown_name }
import ./episode { Department }

const example_edit: [u8] = embed "../example/edit.csv"
const example_tracker: [u8] = embed "../example/tracker.csv"
const example_links: [u8] = embed "../example/links.csv"
const example_report: [u8] = embed "../example/report.txt"
const example_previous: [u8] = embed "../example/previous.csv"
const example_changes: [u8] = embed "../example/changes.txt"

// Runs `scene` on a machine that has the command, and no files yet.
pub fn with_command(scene: fn()) { scenarios.run(main, autostart: false, scene) }

test "the example's report" with scenarios {
  with_command(() => {
    write_file("edit.csv", example_edit)
    write_file("tracker.csv", example_tracker)
    write_file("links.csv", example_links)
    result = run_command("edit.csv tracker.csv --links links.csv")
    expect result == CommandResult { stdout: example_report.utf8_lossy() }
    write_file("previous.csv", example_previous)
    expect run_command("edit.csv tracker.csv --links links.csv --previous previous.csv --changes")
      == CommandResult { stdout: example_changes.utf8_lossy() }
  })
}

test "spare frames are kept, and owed only on request" with scenarios {
  with_files("a,1,20", "a,layout,Ana,1,30,done", () => {
    expect rows_under("FINISHED") == ["layout Ana a 29-30 2 not in the edit"]
    expect rows_under("FINISHED", "--handles 0") == ["layout Ana a 21-30 10 not in the edit"]
    expect rows_under("NEW")[0] == "animation (unassigned) a 1-20 20 not started"
    expect rows_under("NEW", "--handles 3 --owe-handles")[0]
      == "layout Ana a -2 to 0 3 extend the head"
  })
}

test "each reason to stop is given" with scenarios {
  tracker = "a,color,Ana,1,5,done\na,color,Bo,5,15,wip\na,color,Cy,11,40,todo\nb,color,Cy,1,9,wip"
  with_files("a,1,20", tracker, () => {
    expect rows_under("NO LONGER") == [
      "color Bo a 5 1 already finished",
      "color Cy a 29-40 12 not in the edit",
      "color Cy a 11-15 5 scheduled twice",
      "color Cy b 1-9 9 shot canceled",
    ]
  })
}

test "an artist with the same frames in two rows isn't told to stop them" with scenarios {
  tracker = "a,color,Bo,1,15,wip\na,color,Bo,1,15,wip\na,color,Bo,11,20,todo\na,color,Cy,1,5,todo"
  with_files("a,1,20", tracker, () => {
    expect rows_under("OWED") == ["color Bo a 1-15 15 ongoing", "color Bo a 16-20 5 planned"]
    expect rows_under("NO LONGER") == ["color Cy a 1-5 5 scheduled twice"]
  })
}

test "frames in two of an artist's rows are stopped once" with scenarios {
  with_files("a,1,50", "a,color,Ana,1,80,ongoing\na,color,Ana,1,80,planned", () => {
    expect rows_under("NO LONGER") == ["color Ana a 59-80 22 not in the edit"]
    expect rows_under("FRAMES BY ARTIST")[2] == "color Ana 0 50 22 0"
  })
}

test "an ongoing row stops a frame first, and another artist stops it too" with scenarios {
  tracker = "a,color,Ana,70,100,planned\na,color,Ana,1,80,ongoing\na,color,Ana,1,80,planned\n"
    + "a,color,Bo,75,90,planned"
  with_files("a,1,50", tracker, () => {
    expect rows_under("NO LONGER") == [
      "color Ana a 59-80 22 not in the edit",
      "color Ana a 81-100 20 not in the edit",
      "color Bo a 75-90 16 not in the edit",
    ]
    expect rows_under("FRAMES BY DEPARTMENT")[2] == "color 50 0 0 50 58 0"
    expect rows_under("FRAMES BY ARTIST")[2..] == ["color Ana 0 50 42 0", "color Bo 0 0 16 0"]
  })
}

test "a frame is stopped once for any reason, even in unassigned rows" with scenarios {
  tracker = "a,color,Bo,1,20,finished\na,color,Bo,21,50,ongoing\n"
    + "a,color,Ana,11,30,planned\n".repeat(2)
    + "z,color,,1,10,planned\n".repeat(2)
  with_files("a,1,50", tracker, () => {
    expect rows_under("NO LONGER") == [
      "color Ana a 11-20 10 already finished",
      "color Ana a 21-30 10 scheduled twice",
      "color (unassigned) z 1-10 10 shot canceled",
    ]
    expect rows_under("FRAMES BY DEPARTMENT")[2] == "color 50 20 0 30 30 0"
  })
}

test "a retake stops where the edit has dropped it, and finished frames there are wasted"
    with scenarios {
  tracker =
    "a,color,Ana,1,35,done\na,color,Bo,11,40,retake\nb,color,Ana,1,9,done\nb,color,Bo,1,5,retake"
  with_files("a,1,20", tracker, () => {
    expect rows_under("OWED") == ["color Bo a 11-20 10 retake"]
    expect rows_under("NO LONGER")
      == ["color Bo a 29-40 12 not in the edit", "color Bo b 1-5 5 shot canceled"]
    expect rows_under("FINISHED")
      == ["color Ana a 29-35 7 not in the edit", "color Ana b 1-9 9 shot canceled"]
  })
}

test "a frame in several retakes stays with the first" with scenarios {
  tracker =
    "a,color,Ana,1,20,done\na,color,Cy,1,10,retake\na,color,Bo,6,15,retake\na,color,Cy,1,5,retake"
  with_files("a,1,20", tracker, () => {
    expect rows_under("OWED") == ["color Bo a 11-15 5 retake", "color Cy a 1-10 10 retake"]
    expect rows_under("NO LONGER") == ["color Bo a 6-10 5 scheduled twice"]
    expect rows_under("FRAMES BY DEPARTMENT")[2] == "color 20 5 0 15 5 0"
  })
}

test "a retake keeps its spare frames from another row, even if they aren't owed" with scenarios {
  with_files(
    "a,1,20",
    "a,color,Ana,1,28,done\na,color,Bo,21,28,wip\na,color,Cy,21,24,retake",
    () => {
      expect rows_under("OWED").is_empty()
      expect rows_under("NO LONGER")
        == ["color Bo a 25-28 4 already finished", "color Bo a 21-24 4 scheduled twice"]
    },
  )
}

test "bad input is refused, and no report is printed" with scenarios {
  with_files("a,1,20\na,9,2", "", () => {
    expect run_command("edit.csv tracker.csv")
      == refusal("edit.csv:3: the first frame, 9, is after the last, 2")
    expect run_command("tracker.csv edit.csv")
      == refusal("edit.csv:1: there's no column named department")
    expect run_command("edit.csv x") == refusal("x: no such file or folder")
    expect run_command("edit.csv").exit_code == 2
    expect run_command("edit.csv tracker.csv --handles -1").exit_code == 2
  })
}

fn ditto_at(place: Str) -> CommandResult {
  refusal(
    "{place}: a lone \" looks like a ditto mark, and would hide the lines after it: "
      + "write the cell out, or begin its text right after the quote"
  )
}

test "ditto marks in an edit don't cancel a shot" with scenarios {
  with_files("", "c,layout,Ana,1,100,finished", () => {
    write_file("edit.csv", "shot,first,last,note\na,1,100,nuit\nb,1,100,\"\nc,1,100,\"\n")
    expect run_command("edit.csv tracker.csv") == ditto_at("edit.csv:3")
  })
}

test "ditto marks in a tracker don't lose a row" with scenarios {
  with_files("a,1,100", "", () => {
    write_file(
      "tracker.csv",
      "Plan;Département;Artiste;Début;Fin;Statut\r\na;layout;Ana;1;100;terminé\r\n"
        + "a;animation;\";1;100;terminé\r\na;couleur;\";1;50;en cours\r\n",
    )
    expect run_command("edit.csv tracker.csv") == ditto_at("tracker.csv:3")
  })
}

// Writes a tracker whose second row is in Windows-1252.
fn tracker_before_windows_row(row: [u8]) {
  write_file("tracker.csv", concat([tracker_headings, row, "\na,color,Zo", [0xE9], ",1,100,wip\n"]))
}

test "a tracker in two encodings is refused, though its UTF-8 has no French accent" with scenarios {
  with_files("a,1,100", "", () => {
    tracker_before_windows_row("a{each("", "\u{200b}")},layout,Michał,1,100,done")
    expect run_command("edit.csv tracker.csv") == refusal(
      "tracker.csv:3: this line isn't all UTF-8, but line 2 has some: "
        + "check the accents, and save it as CSV UTF-8"
    )
  })
}

test "a tracker that's all in Windows-1252 is read" with scenarios {
  with_files("a,1,100", "", () => {
    tracker_before_windows_row(concat(["a,layout,Beno", [0xEE], "t,1,100,done"]))
    expect rows_under("FRAMES BY DEPARTMENT")[0] == "layout 100 100 0 0 0 0"
    expect rows_under("OWED") == ["color Zoé a 1-100 100 ongoing"]
  })
}

test "the refusal of an unknown status mentions retakes" with scenarios {
  with_files("s010,1,10", "s010,layout,Ana,1,10,Retake\ns010,animation,Benoît,1,10,maybe", () => {
    expect run_command("edit.csv tracker.csv")
      == refusal("tracker.csv:3: status isn't finished, ongoing, planned or retake: maybe")
  })
}

test "a name can't send control codes to the terminal" with scenarios {
  with_files("a\u{1b}[2J,1,20", "b\u{1b}[2J,color,C\u{1b}[2J,1,5,done", () => {
    result = run_command("edit.csv tracker.csv")
    expect result.exit_code == 0 and not (result.stdout + result.stderr).contains("\u{1b}")
  })
}

test "a character that nobody can see doesn't cancel a shot" with scenarios {
  name = each("sq1\u{a0}sh1", "sq1 sh1\u{200b}", "\u{200e}sq1 sh1")
  with_files("sq1 sh1,1,20", "{name},color,Ana,1,20,wip", () => {
    expect rows_under("CANCELED").is_empty()
    expect rows_under("OWED") == ["color Ana sq1 sh1 1-20 20 ongoing"]
  })
}

test "a second links file is refused, and doesn't replace the first" with scenarios {
  with_files("b,1,20", "a,color,Ana,1,20,wip", () => {
    write_links("b,a,0,")
    write_file("more.csv", "shot,source,offset\nd,c,0")
    result = run_command("edit.csv tracker.csv --links links.csv --links more.csv")
    expect result.exit_code == 2
    expect result.stdout == "" and result.stderr.contains("--links was given twice")
  })
}

test "a split shot isn't canceled while one piece of it remains" with scenarios {
  with_files("a2,1,30", "a,layout,Ana,1,60,done\na1,color,Bo,1,40,wip", () => {
    write_links("a1,a,0,same\na2,a,40,")
    expect rows_under("CANCELED", linked).is_empty()
    expect rows_under("NEW", linked)[0] == "layout Ana a 61-70 10 extend the tail, for a2 21-30"
    expect rows_under("FINISHED", linked) == ["layout Ana a 1-40 40 not in the edit"]
    expect rows_under("NO LONGER", linked) == ["color Bo a1 1-40 40 not in the edit"]
    expect rows_under("PAIRED", linked) == ["a2 1-30 a 41-70"]
  })
}

test "frames reused under another name are owed once" with scenarios {
  with_files("a,1,20\nb,1,20\na,1,20", "a,color,Ana,1,20,wip\nb,color,Bo,1,20,wip", () => {
    write_links("b,a,10,same")
    expect rows_under("FRAMES BY DEPARTMENT", linked)
      == ["layout 30 0 30 0 0 0", "animation 30 0 30 0 0 0", "color 30 0 0 30 10 0"]
    expect rows_under("OWED", linked)
      == ["color Ana a 1-20 20 ongoing", "color Bo b 11-20 10 ongoing"]
    expect rows_under("NO LONGER", linked) == ["color Bo b 1-10 10 scheduled twice"]
  })
}

test "a name that has passed to another shot doesn't bring its frames along" with scenarios {
  with_files("b,1,20", "a,layout,Ana,1,10,done\nb,layout,Bo,1,20,done", () => {
    write_links("b,a,0,")
    expect run_command("edit.csv tracker.csv {linked}").stderr
      .starts_with("recut: links.csv:2: b is also")
    write_links("b,a,0,other")
    expect rows_under("NEW", linked)[0] == "layout Ana a 11-20 10 extend the tail, for b 11-20"
    expect rows_under("CANCELED", linked) == ["b (in the tracker; the edit's b is another shot)"]
  })
}

test "a new shot can take an old name, by a link to an unused one" with scenarios {
  with_files("b,1,20\nc,1,20", "b,layout,Ana,1,20,done", () => {
    write_links("c,b,0,\nb,b_new,0,other")
    expect rows_under("FRAMES BY DEPARTMENT", linked)[0] == "layout 40 20 20 0 0 0"
    expect rows_under("NEW", linked)[0]
      == "layout (unassigned) b_new 1-20 20 not started, for b 1-20"
  })
}

test "a canceled shot is listed under the tracker's name for it" with scenarios {
  with_files("sh050,1,20", "sh040,color,Ana,1,20,done\nsh055,color,Bo,1,20,wip", () => {
    write_links("sh055,sh050,0,same\nsh050,sh040,0,other")
    expect rows_under("CANCELED", linked) == ["sh055"]
  })
}

test "a move is listed, and changes no work" with scenarios {
  tracker = by_department(finished_rows("a:50 b:20 c:9"))
  with_files("a,1,50\nb,1,20\nc,1,10", tracker, () => {
    in_order = run_command("edit.csv tracker.csv").stdout
    expect rows_under("MOVED").is_empty()
    write_edit("c,1,10\nb,1,20\na,1,50")
    expect run_command("edit.csv tracker.csv").stdout.cut_text("MOVED").0
      == in_order.cut_text("MOVED").0
    expect rows_under("MOVED, COMPARED WITH THE TRACKER")
      == ["3 1 c 1-10 (the start) has new work too", "2 2 b 1-20 c merely moved"]
    write_previous("c,1,9\na,1,50\nb,1,20")
    expect rows_under("MOVED, COMPARED WITH THE PREVIOUS", "--previous old.csv")
      == ["3 2 b 1-20 c merely moved"]
  })
}

const three_shots = finished_rows("s010:40 s020:30 s030:20")

// Puts each department's rows together, so that the tracker comes back to every shot.
fn by_department(rows: Str) -> Text {
  Department.all.flat_map(each => rows.lines().filter(row => row.contains(each.name))).join("\n")
}

// The tracker's s030 has gone to the front, and all three shots have been renumbered.
fn with_renumbering(scene: fn()) {
  with_files("s010,1,20\ns020,1,40\ns030,1,30", three_shots, () => {
    write_links("s010,s030,0,other\ns020,s010,0,other\ns030,s020,0,other")
    scene()
  })
}

test "a renumbered name in the previous edit isn't guessed at" with scenarios {
  with_renumbering(() => {
    expect run_command("edit.csv tracker.csv --links links.csv --previous edit.csv")
      == unclear_name("edit.csv:2", "s010")
    write_previous("s005,1,9\n\ns030,1,20\ns010,1,40")
    expect run_command("edit.csv tracker.csv --links links.csv --previous old.csv")
      == unclear_name("old.csv:4", "s030")
  })
}

test "a renumbered edit hasn't moved since itself" with scenarios {
  with_renumbering(() => {
    options = "--links links.csv --previous edit.csv --previous-links links.csv"
    expect rows_under("MOVED, COMPARED WITH THE PREVIOUS", options).is_empty()
  })
}

test "a move is found between two renumberings" with scenarios {
  with_files("s010,1001,1020\ns020,1,30\ns030,1,40", three_shots, () => {
    write_links("s010,s030,-1000,other\ns030,s010,0,other")
    write_previous("s010,1,20\ns020,1,40\ns030,1,30")
    write_previous_links("s010,s030,0,other\ns020,s010,0,other\ns030,s020,0,other")
    expect rows_under("MOVED", "--links links.csv {with_previous}")
      == ["3 2 s020 1-30 s010 merely moved"]
  })
}

test "previous links with only their headings mean the tracker's names" with scenarios {
  with_renumbering(() => {
    write_previous("s010,1,40\ns020,1,30\ns030,1,20")
    write_previous_links("")
    expect rows_under("MOVED", "--links links.csv {with_previous}")
      == ["3 1 s010 1-20 (the start) merely moved"]
  })
}

test "a previous link's source goes on through today's links, unless they say other"
    with scenarios {
  with_files("s030,11,20\ns010,1,40", three_shots, () => {
    write_previous("s010,1,40\ny,1001,1010")
    write_previous_links("y,x,-1000,")
    write_links("x,s030,10,same")
    expect rows_under("MOVED", "--links links.csv {with_previous}")
      == ["2 1 s030 11-20 (the start) merely moved"]
    write_links("x,s030,10,other")
    expect rows_under("MOVED", "--links links.csv {with_previous}").is_empty()
  })
}

test "previous links are refused as the links are, and need a previous edit" with scenarios {
  with_files("s010,1,40", three_shots, () => {
    write_previous("s010,1,40")
    write_previous_links(
      "x,s010,0,\n" + each("x,s020,0,", "s020,s010,0,", "y,y,1,same", "y,s010,one,")
    )
    result = run_command("edit.csv tracker.csv {with_previous}")
    expect result.exit_code == 1 and result.stderr.starts_with("recut: old-links.csv:3: ")
    expect result == run_command("edit.csv tracker.csv --links old-links.csv")
    expect run_command("edit.csv tracker.csv --previous-links old-links.csv") == CommandResult {
      exit_code: 2,
      stderr: "recut: --previous-links needs --previous (see --help)\n",
    }
  })
}

test "a canceled name that the edit gives to another shot says so" with scenarios {
  with_files("s020,1,40\ns030,1,30", three_shots + "\ns040,layout,Ana,1,10,planned", () => {
    write_links("s020,s010,0,other\ns030,s020,0,other")
    expect rows_under("CANCELED", "--links links.csv")
      == ["s030 (in the tracker; the edit's s030 is another shot)", "s040"]
    expect rows_under("NO LONGER", "--links links.csv") == ["layout Ana s040 1-10 10 shot canceled"]
    expect rows_under("FINISHED", "--links links.csv")[0] == "layout Ana s030 1-20 20 shot canceled"
  })
}

test "a shot that's tracked under a linked name has its place in the old order" with scenarios {
  with_files("c,1,10\na,1,50", "a,layout,Ana,1,50,done\nc,layout,Bo,1,10,done", () => {
    write_links("c,b,10,same")
    expect rows_under("MOVED", linked) == ["2 1 c 1-10 (the start) has new work too"]
  })
}

test "a piece whose spare frames are new work hasn't merely moved" with scenarios {
  tracker = by_department(finished_rows("a:60 b:20"))
  with_files("c,1,10\na,5,50", tracker, () => {
    write_links("c,b,10,")
    options = "--links links.csv --handles 2"
    expect rows_under("MOVED", options) == ["2 1 c 1-10 (the start) merely moved"]
    expect rows_under("MOVED", "{options} --owe-handles")
      == ["2 1 c 1-10 (the start) has new work too"]
    expect rows_under("NEW", "{options} --owe-handles")[0]
      == "layout Ana b 21-22 2 extend the tail, for c 11-12"
  })
}

test "a split with no link isn't paired, but is pointed out" with scenarios {
  with_files("sh1A,1,20", "sh1,layout,Ana,1,20,done", () => {
    expect rows_under("CANCELED") == ["sh1"]
    expect rows_under("SHOTS THAT") == ["sh1A looks like sh1: if it comes from there, add a link"]
  })
}

test "a link with a mistyped shot is warned of, and the report stands" with scenarios {
  with_files("", finished_rows("s010 s020 s030"), () => {
    write_file(
      "edit.csv",
      "shot,first,last,note\ns010,1,100,\"nuit,\npluie\"\ns020,1,100,\"\"\"\"\n",
    )
    write_links("s20,s030,0,other")
    expect run_command("edit.csv tracker.csv --links links.csv") == CommandResult {
      stdout: run_command("edit.csv tracker.csv").stdout,
      stderr: unknown_name(2, "s20"),
    }

    expect rows_under("CANCELED", "--links links.csv") == ["s030"]
  })
}

test "a mistyped source is warned of if its link is marked same" with scenarios {
  with_files("a,1,50\nb,1,50\nd,1,100", finished_rows("a c") + "\nb,color,Bo,1,50,ongoing", () => {
    write_links("d,c,0,\nb,aa,50,same")
    expect run_command("edit.csv tracker.csv --links links.csv").stderr == unknown_name(3, "aa")
    expect rows_under("PAIRED", "--links links.csv") == ["b 1-50 aa 51-100", "d 1-100 c 1-100"]
  })
}

test "a name is known whatever its case, and is warned of once, safely" with scenarios {
  with_files("Nuit,1,50", "", () => {
    write_links("x,X,0,same\nNUIT,new,0,other\n\ny,z\u{1b},0,same")
    expect run_command("edit.csv tracker.csv --links links.csv").stderr
      == unknown_name(2, "x") + unknown_name(5, "y") + unknown_name(5, `z\x1b`)
  })
}

const changes_since = "--previous old.csv --changes"

test "--changes needs a previous edit, and refuses what the usual report does" with scenarios {
  with_renumbering(() => {
    expect run_command("edit.csv tracker.csv --changes")
      == CommandResult { exit_code: 2, stderr: "recut: --changes needs --previous (see --help)\n" }
    write_previous(each("", "s005,9,1", "s010,1,40"))
    command = "edit.csv tracker.csv --links links.csv --previous old.csv"
    expect run_command(command).exit_code == 1
    expect run_command("{command} --changes") == run_command(command)
  })
}

test "a shot that comes back is listed bare, under each of the tracker's names" with scenarios {
  tracker = "c,color,Ana,1,9,wip\nb,color,Ana,1,9,wip\na,color,Ana,1,9,wip\nz,color,Ana,1,9,wip"
  with_files("b,1,9\nd,1,9", tracker, () => {
    write_links("b,a,0,other\nd,b,0,\nc,a,10,same")
    write_previous("z,1,9")
    write_previous_links("")
    options = "{linked} {with_previous} --changes"
    expect rows_under("SHOTS NO LONGER CANCELED", options) == ["c", "b", "a"]
    expect rows_under("NEWLY CANCELED", options) == ["z"]
  })
}

test "an untracked shot isn't added or canceled by a new name or other frames" with scenarios {
  with_files("y,21,30", "", () => {
    write_links("y,x,0,")
    write_previous("x,1,10")
    expect rows_under("ADDED SHOTS", "{linked} {changes_since}").is_empty()
    expect rows_under("NO LONGER OWED", "{linked} {changes_since}")[0]
      == "layout (unassigned) x 1-10 10 not in the edit"
  })
}

test "a line that's cut in two keeps its note, with the edit's names for each part" with scenarios {
  with_files("b,101,140", "a,layout,Ana,1,10,done", () => {
    write_links("b,a,-100,")
    write_previous("a,21,30")
    expect rows_under("NEWLY OWED", "{linked} {changes_since}")[..2] == [
      "layout Ana a 11-20 10 extend the tail, for b 111-120",
      "layout Ana a 31-40 10 extend the tail, for b 131-140",
    ]
  })
}

test "an artist's new work comes before scheduled work, and lines aren't joined" with scenarios {
  tracker = "a,layout,Ana,1,5,wip\na,layout,Ana,6,10,wip\nb,layout,Ana,1,5,done"
  with_files("a,1,10\nb,1,10", tracker, () => {
    write_previous("b,1,5")
    expect rows_under("NEWLY OWED", changes_since)[..3] == [
      "layout Ana b 6-10 5 extend the tail",
      "layout Ana a 1-5 5 ongoing",
      "layout Ana a 6-10 5 ongoing",
    ]
  })
}

test "a line that no longer holds is split by where its frames stand" with scenarios {
  with_files("a,11,20\na,41,50", "a,color,Ana,1,45,wip", () => {
    write_previous("a,1,2")
    expect rows_under("NO LONGER TO STOP", "--handles 2 --owe-handles {changes_since}") == [
      "color Ana a 9-10 2 spare",
      "color Ana a 11-20 10 in the edit",
      "color Ana a 21-22 2 spare",
      "color Ana a 39-40 2 spare",
      "color Ana a 41-45 5 in the edit",
    ]
  })
}

test "a moved piece's note goes by what's newly owed, and not by the backlog" with scenarios {
  tracker = finished_rows("b:12") + "\nd,color,Bo,1,20,wip"
  with_files("c,1,10\nb,1,12\nd,1,11\na,1,90", tracker, () => {
    write_previous("a,1,90\nd,1,10\nb,1,10\nc,1,10")
    expect rows_under("MOVED", changes_since) == [
      "4 1 c 1-10 (the start) merely moved",
      "3 2 b 1-12 c merely moved",
      "2 3 d 1-11 b has newly owed frames",
    ]
    expect rows_under("MOVED", "{changes_since} --owe-handles")[..2]
      == ["4 1 c 1-10 (the start) merely moved", "3 2 b 1-12 c has newly owed frames"]
  })
}

test "artists' changes are in the usual order, whichever list has them" with scenarios {
  tracker = "a,color,Zoé,1,5,wip\nb,color,élodie,1,5,wip\nc,color,,1,5,wip\nd,color,Farid,1,5,wip"
  with_files("a,1,5\nc,1,5", tracker, () => {
    write_previous("b,1,5\nd,1,5")
    expect rows_under("CHANGES BY ARTIST", changes_since)[2..] == [
      "color élodie owed 0 5",
      "color élodie to stop 5 0",
      "color Farid owed 0 5",
      "color Farid to stop 5 0",
      "color Zoé owed 5 0",
      "color Zoé to stop 0 5",
      "color (unassigned) owed 5 0",
      "color (unassigned) to stop 0 5",
    ]
  })
}
