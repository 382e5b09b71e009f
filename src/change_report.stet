// Lays out the report of what a recut changes.
import parallel
import ./change_totals { DepartmentChange }
import ./changes { Changes, Measure, measure_of }
import ./episode { Department }
import ./findings { Finding, Kind }
import ./sections { artist_text, details, section }

fn introduction(recut: Changes) -> Text {
  (pieces, frames) = sections.length_of(recut.before.cut)
  sections.introduction(recut.now.cut, recut.now.handles)
    + "The previous edit had {pieces} and ran for {frames}.\n"
}

fn by_department(recut: Changes) -> Text {
  rows: List<List<Text>> = Department.all.flat_map(department => Measure.all.map(measure => {
    sums = DepartmentChange.of(recut, department, measure)
    [department.name, measure.text, "{sums.before}", "{sums.more}", "{sums.fewer}", "{sums.now}"]
  }))

  section(
    "CHANGES BY DEPARTMENT",
    ["Department", "Frames", "Before#", "More#", "Fewer#", "Now#"],
    rows,
  )
}

fn by_artist(recut: Changes) -> Text {
  rows: List<List<Text>> = change_totals.by_artist(recut).map(row => [
    row.department.name,
    artist_text(row.artist),
    row.measure.text,
    "{row.more}",
    "{row.fewer}",
  ])

  section("CHANGES BY ARTIST", ["Department", "Artist", "Frames", "More#", "Fewer#"], rows)
}

fn shot_changes(recut: Changes) -> Text {
  sections.canceled_shots("NEWLY CANCELED SHOTS", recut.newly_canceled(), recut.now.cut)
    + section("SHOTS NO LONGER CANCELED", ["Shot"], recut.no_longer_canceled().map(name => [name]))
    + sections.untracked_shots(
      "ADDED SHOTS THAT THE TRACKER LACKS",
      recut.added_pieces(),
      recut.now.tracker,
    )
}

// The lines are in order of department and artist. Each artist's new work is put first.
fn listed(lines: [Finding], measure: Measure) -> List<Finding> {
  kinds = Kind.all.filter(kind => measure_of(kind) == measure)
  var found = List<Finding>()
  for own in lines.chunks_by(line => (line.account.department, line.artist[..])) {
    for kind in kinds { found.append(own.filter(line => line.kind == kind)) }
  }

  found
}

fn lists(recut: Changes, measure: Measure) -> Text {
  more = sections.with_other_names(listed(recut.more, measure), recut.now)
  details("NEWLY {measure.title}", more)
    + details("NO LONGER {measure.title}", listed(recut.fewer, measure))
}

fn moves(recut: Changes) -> Text {
  sections.moves(recut.before.cut, recut.now.cut, :previous_edit, piece => {
    if recut.has_newly_owed(piece) { "has newly owed frames" } else { none }
  })
}

pub fn of(recut: Changes) -> Text {
  (top, (work, moved)) = parallel.both_complete(
    () => introduction(recut) + by_department(recut) + by_artist(recut) + shot_changes(recut),
    () => (parallel.map(Measure.all, measure => lists(recut, measure)).join(""), moves(recut)),
  )

  top + work + moved
}
