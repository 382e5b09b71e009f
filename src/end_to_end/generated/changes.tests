// The report of --changes, on generated pairs of edits.
import server/scenarios { write_file }
import ../../main { with_command }
import ../outputs { cells_under, frames_in, joined_under, number }
import ./change_model { Line, Recut, measures }
import ./model { Drawing, EditRow, Episode, Extra, Name, Previous }
import ./runs { listings, report_for, report_since, report_since_rows, run_for, write_files }

fn shot_on(line: Str) -> Name { Name.from_name(line.cut(' ').0) else panic("a shot") }

fn lines_in(printed: Str) -> List<Line> {
  listings.flat_map(((fate, title)) => cells_under(printed, title).map(cells => {
    [department, artist, shot, frames, _, note] = cells else panic("six cells")
    Line { fate, department, artist, name: shot_on(shot), frames: frames_in(frames), note }
  }))
}

// Returns the usual report for the previous edit, against today's tracker.
fn report_before(drawn: Episode, earlier: Episode) -> Text {
  write_files(drawn.without_other_links())
  write_file("edit.csv", drawn.unlinked_file(earlier))
  run_for(drawn).stdout
}

test "the changes agree with comparing two usual reports a frame at a time" (
  drawn: Episode,
  previous: Previous,
) with scenarios {
  with_command(() => {
    earlier = drawn.as_of(previous)
    before = report_before(drawn, earlier)
    now = report_since(drawn, earlier)
    recut = Recut { drawn, earlier, before: lines_in(before), now: lines_in(now) }
    printed = report_since(drawn, earlier, "--changes")
    for measure in measures {
      expect cells_under(printed, "NEWLY {measure.upper_ascii()}") == recut.newly(measure)
      expect cells_under(printed, "NO LONGER {measure.upper_ascii()}") == recut.no_longer(measure)
    }

    expect joined_under(printed, "CHANGES BY DEPARTMENT") == recut.by_department()
    expect joined_under(printed, "CHANGES BY ARTIST") == recut.by_artist()
    expect joined_under(printed, "NEWLY CANCELED")
      == joined_under(now, "CANCELED").filter(line => recut.had_tracked(shot_on(line)))
    expect joined_under(printed, "SHOTS NO LONGER") == recut.no_longer_canceled()
    expect joined_under(printed, "ADDED SHOTS")
      == joined_under(now, "SHOTS THAT").filter(line => not recut.had_before(shot_on(line)))
    expect cells_under(printed, "MOVED") == cells_under(now, "MOVED").map(cells => {
      cells[..5] + [recut.note_on_move(drawn.cut[number(cells[1]) - 1])]
    })
  })
}

test "the changes lead from Before to the usual report's totals" (
  drawn: Episode,
  previous: Previous,
) with scenarios {
  with_command(() => {
    usual = cells_under(report_for(drawn), "FRAMES BY DEPARTMENT").flat_map(cells => {
      [number(cells[3]) + number(cells[4]), number(cells[5]), number(cells[6])]
    })

    rows = cells_under(report_since(drawn, drawn.as_of(previous), "--changes"), "CHANGES BY DEP")
    expect rows.map(cells => number(cells[5])) == usual
    expect rows.map(cells => number(cells[2]) + number(cells[3]) - number(cells[4])) == usual
  })
}

test "moving, renaming, splitting and repeating frames changes no work" (
  drawn: Episode,
  splits: [Extra; 6],
  ranks: [u8; 18],
) with scenarios {
  with_command(() => {
    // The previous edit has the drawings' own names. It splits each piece, and repeats its head.
    var rows = List<EditRow>()
    for at, clip in drawn.cut {
      Drawing { shot: name, frame: first } = drawn.in_edit(clip.name, clip.first)
      last = first + clip.extra
      head = EditRow { name, first, last: min(first + splits[at], last) }
      rows.extend([head, head])
      if head.last < last { rows.push(EditRow { name, first: head.last + 1, last }) }
    }

    shuffle = List.filled_by(rows.size, at => at).sorted_by(at => ranks[at])
    printed = report_since_rows(drawn, shuffle.map(at => rows[at]), "--changes")
    expect cells_under(printed, "CHANGES BY DEP").all(cells => cells[3] == "0" and cells[4] == "0")
    for block in printed.split_text("\n\n")[2..] {
      expect block.starts_with("MOVED") or block.trim().ends_with("\n  none")
    }
  })
}
