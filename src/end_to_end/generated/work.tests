// The usual report's work and canceled shots, on generated episodes.
import server/scenarios { write_file }
import ../../episode { Department }
import ../../main { with_command }
import ../outputs { cells_under, frames_in, joined_under, number }
import ./model { Entry, Episode, Fate, Name }
import ./runs { listings, report_for, run_for }

fn entries_in(printed: Str) -> List<Entry> {
  var entries = List<Entry>()
  for (fate, title) in listings {
    for cells in cells_under(printed, title) {
      [department, artist, name, frames, count, note] = cells else panic("six cells")
      expect number(count) == frames_in(frames).size
      for frame in frames_in(frames) {
        entry = Entry { fate, department, name, frame }
        entries.push(if fate is :new_work { entry } else { Entry { ..entry, artist, note } })
      }
    }
  }

  entries
}

fn expect_department_totals(printed: Str, entries: [Entry]) {
  expected = Department.all.map(department => {
    own = entries.filter(each => each.department == department.name)
    counts = Fate.all.map(fate => "{own.count(each => each.fate == fate)}")
    needed = own.count(each => each.fate is :finished | :new_work | :scheduled)
    "{department.name} {needed} {counts.join(" ")}"
  })

  expect joined_under(printed, "FRAMES BY DEPARTMENT") == expected
}

// An artist's totals are the sums of that artist's lines.
fn expect_artist_totals(printed: Str) {
  var sums = Map<Text, [Int; 4]>()
  for column, (_, title) in listings {
    for cells in cells_under(printed, title) {
      sums.get_or_insert("{cells[0]} {cells[1]}", [0; 4])[column] += number(cells[4])
    }
  }

  expect joined_under(printed, "FRAMES BY ARTIST").sorted()
    == sums.map((who, counts) => "{who} {counts.map(count => "{count}").join(" ")}").sorted()
}

test "the printed report agrees with following each frame's links" (drawn: Episode) with scenarios {
  with_command(() => {
    printed = report_for(drawn)
    entries = drawn.entries()
    expect entries_in(printed).map(each => each.text()).sorted()
      == entries.filter(each => each.fate is not :finished).map(each => each.text()).sorted()
    expect_department_totals(printed, entries)
    expect_artist_totals(printed)
    expect cells_under(printed, "CANCELED").map(cells => cells[0]).sorted()
      == drawn.canceled_lines()
    repeats = cells_under(printed, "REUSED")
      .flat_map(cells => frames_in(cells[2]).map(frame => "{cells[0]} {cells[1]} {frame}"))
    expect repeats == drawn.repeats()
  })
}

test "nobody is told both to go on with a frame and to stop it" (drawn: Episode) with scenarios {
  with_command(() => {
    entries = entries_in(report_for(drawn)).map(each => Entry { ..each, note: "" })
    for entry in entries.filter(each => each.fate is :scheduled) {
      expect not entries.has(Entry { ..entry, fate: :stop })
    }
  })
}

test "a retake has the new work, waste, canceled shots and moves of an ongoing row" (drawn: Episode)
    with scenarios {
  with_command(() => {
    printed = report_for(drawn)
    write_file("tracker.csv", drawn.tracker_file().replace("retake", "ongoing"))
    ongoing = run_for(drawn).stdout
    for title in ["NEW", "FINISHED", "CANCELED", "MOVED"] {
      expect cells_under(printed, title) == cells_under(ongoing, title)
    }
  })
}

test "no name in the edit stands alone in the canceled shots" (drawn: Episode) with scenarios {
  with_command(() => {
    lines = joined_under(report_for(drawn), "CANCELED")
    expect not drawn.cut.any(clip => lines.has(clip.name.name))
  })
}

test "new work says what the edit calls its frames" (drawn: Episode) with scenarios {
  with_command(() => {
    for cells in cells_under(report_for(drawn), "NEW") {
      var noted = Set<Text>()
      if cells[5].cut_text(", for ").1 is some(places) {
        for place in places.split_text(", ") {
          (name, some(frames)) = place.cut(' ') else panic("a name and its frames")
          noted.extend(frames_in(frames).map(frame => "{name} {frame}"))
        }
      }

      shot = Name.from_name(cells[2]) else panic("a shot")
      expect noted == drawn.other_names(shot, frames_in(cells[3]))
    }
  })
}
