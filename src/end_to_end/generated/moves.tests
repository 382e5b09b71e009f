// The list of moves, on generated episodes. src/order.tests checks which pieces are on it.
import server/scenarios { run_command, write_file }
import ../../main { with_command }
import ../outputs { cells_under, frames_in, number }
import ./model { Drawing, Episode, Previous }
import ./runs { listings, report_for, report_since, report_since_rows }

fn places_moved(printed: Str) -> List<Text> {
  cells_under(printed, "MOVED").map(cells => "{cells[0]}>{cells[1]}")
}

// Returns what each piece shows, as its first drawing and how many more, unless its place is
// listed.
fn unlisted_pieces(drawn: Episode, listed: [Int]) -> List<(Drawing, Int)> {
  var found = List<(Drawing, Int)>()
  for at, clip in drawn.cut {
    if not listed.has(at + 1) {
      found.push((drawn.in_edit(clip.name, clip.first), clip.extra))
    }
  }

  found
}

test "a piece has merely moved only if it has no new work" (drawn: Episode) with scenarios {
  with_command(() => {
    alike = drawn.tracked_alike()
    for cells in cells_under(report_for(alike), "MOVED") {
      [_, now, name, frames, follows, note] = cells else panic("six cells")
      clip = alike.cut[number(now) - 1]
      expect name == clip.name.name
      expect frames_in(frames) == List.filled_by(clip.extra + 1, at => clip.first + at)
      expect follows == (alike.cut.get(number(now) - 2)?.name.name else "(the start)")
      if alike.has_new_work(clip) {
        expect note == "has new work too"
      } else {
        expect note == "merely moved"
      }
    }
  })
}

test "renaming and renumbering shots moves nothing" (drawn: Episode) with scenarios {
  with_command(() => {
    expect cells_under(report_since_rows(drawn, drawn.before_renumbering()), "MOVED").is_empty()
  })
}

test "what moved depends on the drawings, whatever each edit calls them" (
  drawn: Episode,
  previous: Previous,
) with scenarios {
  with_command(() => {
    printed = report_since(drawn, drawn.as_of(previous))
    write_file("edit.csv", drawn.unlinked_file(drawn))
    write_file("old.csv", drawn.unlinked_file(drawn.as_of(previous)))
    unlinked = run_command("edit.csv tracker.csv --previous old.csv").stdout
    expect places_moved(printed) == places_moved(unlinked)
  })
}

test "an edit compared with itself has no moves" (drawn: Episode) with scenarios {
  with_command(() => { expect places_moved(report_since(drawn, drawn)).is_empty() })
}

test "the previous edit and its links change nothing but the moves" (
  drawn: Episode,
  previous: Previous,
) with scenarios {
  with_command(() => {
    printed = report_since(drawn, drawn.as_of(previous))
    alone = report_for(drawn)
    expect printed.cut_text("MOVED").0 == alone.cut_text("MOVED").0
    expect printed.cut_text("REUSED").1 == alone.cut_text("REUSED").1
  })
}

test "shuffling the edit changes nobody's work" (drawn: Episode, ranks: [u8; 6]) with scenarios {
  with_command(() => {
    before = report_for(drawn)
    after = report_since_rows(drawn.shuffled(ranks), drawn.before_renumbering())
    expect cells_under(after, "FRAMES BY DEP") == cells_under(before, "FRAMES BY DEP")
    for (_, title) in listings {
      // The lines, and the names in a note, are in the edit's order.
      expect cells_under(after, title).map(cells => cells[..5].join(" ")).sorted()
        == cells_under(before, title).map(cells => cells[..5].join(" ")).sorted()
    }
  })
}

test "after a shuffle, the pieces that neither report lists are in their old order" (
  drawn: Episode,
  ranks: [u8; 6],
) with scenarios {
  with_command(() => {
    shuffled = drawn.shuffled(ranks)
    for options in ["", "--changes"] {
      listed = cells_under(report_since(shuffled, drawn, options), "MOVED")
      was = listed.map(cells => number(cells[0]))
      now = listed.map(cells => number(cells[1]))
      expect unlisted_pieces(shuffled, now) == unlisted_pieces(drawn, was)
    }
  })
}
