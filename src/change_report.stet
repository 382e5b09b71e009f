// Lays out the report of what a recut changes.
import ./change_totals { DepartmentChange }
import ./changes { Changes, Measure, measure_of }
import ./episode { Department }
import ./findings { Finding }
import ./report { artist_text, details, section }

fn introduction(recut: Changes) -> Text {
  (pieces, frames) = report.length_of(recut.before.cut)
  report.introduction(recut.now.cut, recut.now.handles)
    + "The previous edit had {pieces} and ran for {frames}.\n"
}

fn by_department(recut: Changes) -> Text {
  rows: List<List<Text>> = Department.all.flat_map(department => Measure.all.map(measure => {
    sums = DepartmentChange.of(recut, department, measure)
    [department.name, measure.text, "{sums.before}", "{sums.more}", "{sums.fewer}", "{sums.now}"]
  }))

  section(
    "CHANGES BY DEPARTMENT",
    ["Department", "Frames", "Before#", "More#", "Fewer#", "Now#"],
    rows,
  )
}

fn by_artist(recut: Changes) -> Text {
  rows: List<List<Text>> = change_totals.by_artist(recut).map(row => [
    row.department.name,
    artist_text(row.artist),
    row.measure.text,
    "{row.more}",
    "{row.fewer}",
  ])

  section("CHANGES BY ARTIST", ["Department", "Artist", "Frames", "More#", "Fewer#"], rows)
}

fn shot_changes(recut: Changes) -> Text {
  report.canceled_shots("NEWLY CANCELED SHOTS", recut.newly_canceled(), recut.now.cut)
    + section("SHOTS NO LONGER CANCELED", ["Shot"], recut.no_longer_canceled().map(name => [name]))
    + report.untracked_shots(
      "ADDED SHOTS THAT THE TRACKER LACKS",
      recut.added_pieces(),
      recut.now.tracker,
    )
}

// Each artist's new work comes before their scheduled work.
fn listed(lines: [Finding], measure: Measure) -> List<Finding> {
  findings.in_handout_order(
    lines.filter(line => measure_of(line.kind) == measure).sorted_by(line => Int(line.kind))
  )
}

fn moves(recut: Changes) -> Text {
  report.moves(recut.before.cut, recut.now.cut, "THE PREVIOUS EDIT", piece => {
    if recut.has_newly_owed(piece) { "has newly owed frames" } else { none }
  })
}

pub fn of(recut: Changes) -> Text {
  var text = introduction(recut) + by_department(recut) + by_artist(recut)
  text.add(shot_changes(recut))
  for measure in Measure.all {
    more = report.with_other_names(listed(recut.more, measure), recut.now)
    text.add(details("NEWLY {measure.title}", more))
    text.add(details("NO LONGER {measure.title}", listed(recut.fewer, measure)))
  }

  text + moves(recut)
}
