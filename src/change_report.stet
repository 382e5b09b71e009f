// Lays out the report of what a recut changes.
import ./changes { Changes, Measure, measure_of }
import ./findings { Finding }
import ./report { details }

fn introduction(recut: Changes) -> Text {
  (pieces, frames) = report.length_of(recut.before.cut)
  report.introduction(recut.now.cut, recut.now.handles)
    + "The previous edit had {pieces} and ran for {frames}.\n"
}

// Each artist's new work comes before their scheduled work.
fn listed(lines: [Finding], measure: Measure) -> List<Finding> {
  findings.in_handout_order(
    lines.filter(line => measure_of(line.kind) == measure).sorted_by(line => Int(line.kind))
  )
}

pub fn of_work(recut: Changes) -> Text {
  var text = introduction(recut)
  for measure in Measure.all {
    more = report.with_other_names(listed(recut.more, measure), recut.now)
    text.add(details("NEWLY {measure.title}", more))
    text.add(details("NO LONGER {measure.title}", listed(recut.fewer, measure)))
  }

  text
}
