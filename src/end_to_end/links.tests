// Examples of renamed, split and reused shots, and of links that are missing or mistyped.
import server/scenarios { CommandResult, run_command, write_file }
import ./inputs { finished_rows, linked, three_shots, with_files, write_links }
import ./outputs { refusal, rows_under, unknown_name }

test "a split shot isn't canceled while one piece of it remains" with scenarios {
  with_files("a2,1,30", "a,layout,Ana,1,60,done\na1,color,Bo,1,40,wip", () => {
    write_links("a1,a,0,same\na2,a,40,")
    expect rows_under("CANCELED", linked).is_empty()
    expect rows_under("NEW", linked)[0] == "layout Ana a 61-70 10 extend the tail, for a2 21-30"
    expect rows_under("FINISHED", linked) == ["layout Ana a 1-40 40 not in the edit"]
    expect rows_under("NO LONGER", linked) == ["color Bo a1 1-40 40 not in the edit"]
    expect rows_under("PAIRED", linked) == ["a2 1-30 a 41-70"]
  })
}

test "frames reused under another name are owed once" with scenarios {
  with_files("a,1,20\nb,1,20\na,1,20", "a,color,Ana,1,20,wip\nb,color,Bo,1,20,wip", () => {
    write_links("b,a,10,same")
    expect rows_under("FRAMES BY DEPARTMENT", linked)
      == ["layout 30 0 30 0 0 0", "animation 30 0 30 0 0 0", "color 30 0 0 30 10 0"]
    expect rows_under("OWED", linked)
      == ["color Ana a 1-20 20 ongoing", "color Bo b 11-20 10 ongoing"]
    expect rows_under("NO LONGER", linked) == ["color Bo b 1-10 10 scheduled twice"]
  })
}

test "a name that has passed to another shot doesn't bring its frames along" with scenarios {
  with_files("b,1,20", "a,layout,Ana,1,10,done\nb,layout,Bo,1,20,done", () => {
    write_links("b,a,0,")
    expect run_command("edit.csv tracker.csv {linked}").stderr
      .starts_with("recut: links.csv:2: b is also")
    write_links("b,a,0,other")
    expect rows_under("NEW", linked)[0] == "layout Ana a 11-20 10 extend the tail, for b 11-20"
    expect rows_under("CANCELED", linked) == ["b (in the tracker; the edit's b is another shot)"]
  })
}

test "a new shot can take an old name, by a link to an unused one" with scenarios {
  with_files("b,1,20\nc,1,20", "b,layout,Ana,1,20,done", () => {
    write_links("c,b,0,\nb,b_new,0,other")
    expect rows_under("FRAMES BY DEPARTMENT", linked)[0] == "layout 40 20 20 0 0 0"
    expect rows_under("NEW", linked)[0]
      == "layout (unassigned) b_new 1-20 20 not started, for b 1-20"
  })
}

test "a canceled shot is listed under the tracker's name for it" with scenarios {
  with_files("sh050,1,20", "sh040,color,Ana,1,20,done\nsh055,color,Bo,1,20,wip", () => {
    write_links("sh055,sh050,0,same\nsh050,sh040,0,other")
    expect rows_under("CANCELED", linked) == ["sh055"]
  })
}

test "a canceled name that the edit gives to another shot says so" with scenarios {
  with_files("s020,1,40\ns030,1,30", three_shots + "\ns040,layout,Ana,1,10,planned", () => {
    write_links("s020,s010,0,other\ns030,s020,0,other")
    expect rows_under("CANCELED", "--links links.csv")
      == ["s030 (in the tracker; the edit's s030 is another shot)", "s040"]
    expect rows_under("NO LONGER", "--links links.csv") == ["layout Ana s040 1-10 10 shot canceled"]
    expect rows_under("FINISHED", "--links links.csv")[0] == "layout Ana s030 1-20 20 shot canceled"
  })
}

test "links that go in a circle are refused" with scenarios {
  with_files("a,1,10", finished_rows("a:10"), () => {
    write_links("a,b,0,same\nb,a,0,same")
    expect run_command("edit.csv tracker.csv --links links.csv")
      == refusal("links.csv:2: the links from a lead back to it")
  })
}

test "a split with no link isn't paired, but is pointed out" with scenarios {
  with_files("sh1A,1,20", "sh1,layout,Ana,1,20,done", () => {
    expect rows_under("CANCELED") == ["sh1"]
    expect rows_under("SHOTS THAT") == ["sh1A looks like sh1: if it comes from there, add a link"]
  })
}

test "a link with a mistyped shot is warned of, and the report stands" with scenarios {
  with_files("", finished_rows("s010 s020 s030"), () => {
    write_file(
      "edit.csv",
      "shot,first,last,note\ns010,1,100,\"nuit,\npluie\"\ns020,1,100,\"\"\"\"\n",
    )
    write_links("s20,s030,0,other")
    expect run_command("edit.csv tracker.csv --links links.csv") == CommandResult {
      stdout: run_command("edit.csv tracker.csv").stdout,
      stderr: unknown_name(2, "s20"),
    }

    expect rows_under("CANCELED", "--links links.csv") == ["s030"]
  })
}

test "a mistyped source is warned of if its link is marked same" with scenarios {
  with_files("a,1,50\nb,1,50\nd,1,100", finished_rows("a c") + "\nb,color,Bo,1,50,ongoing", () => {
    write_links("d,c,0,\nb,aa,50,same")
    expect run_command("edit.csv tracker.csv --links links.csv").stderr == unknown_name(3, "aa")
    expect rows_under("PAIRED", "--links links.csv") == ["b 1-50 aa 51-100", "d 1-100 c 1-100"]
  })
}

test "a name is known whatever its case, and is warned of once, safely" with scenarios {
  with_files("Nuit,1,50", "", () => {
    write_links("x,X,0,same\nNUIT,new,0,other\n\ny,z\u{1b},0,same")
    expect run_command("edit.csv tracker.csv --links links.csv").stderr
      == unknown_name(2, "x") + unknown_name(5, "y") + unknown_name(5, `z\x1b`)
  })
}
