// Adds up the frames for the tables at the top of the report of changes.
part proofs/change_totals

import ./changes { Changes, Measure, Topic, measure_of, times_said, topic_of }
import ./comparison { Comparison }
import ./episode { Department }
import ./findings { Finding }
import ./frames { Span }
import ./totals { Summary }

pub data DepartmentChange { before: Int, more: Int, fewer: Int, now: Int }

spec fn frames_of_measure(lines: [Finding], department: Department, measure: Measure) -> Int {
  lines.sum(line => {
    is_counted = line.account.department == department and measure_of(line.kind) == measure
    if is_counted { line.span.last - line.span.first + 1 } else { 0 }
  })
}

fn total(lines: [Finding], department: Department, measure: Measure) -> Int {
  claim result == frames_of_measure(lines, department, measure)

  var count = 0
  for line in lines {
    if line.account.department == department and measure_of(line.kind) == measure {
      count += line.span.count()
    }
  }

  count
}

pub fn DepartmentChange.of(
  recut: Changes,
  department: Department,
  measure: Measure,
) -> DepartmentChange {
  claim result.before == frames_of_measure(recut.before.lines, department, measure)
  claim result.more == frames_of_measure(recut.more, department, measure)
  claim result.fewer == frames_of_measure(recut.fewer, department, measure)
  claim result.now == frames_of_measure(recut.now.lines, department, measure)
  claim result.before + result.more - result.fewer == result.now by {
    changes_add_up(recut, department, measure)
  }

  DepartmentChange {
    before: total(recut.before.lines, department, measure),
    more: total(recut.more, department, measure),
    fewer: total(recut.fewer, department, measure),
    now: total(recut.now.lines, department, measure),
  }
}

// Before and Now are these sums, so each agrees with the usual report for its edit.
pub proof fn usual_report_agrees(report: Comparison, department: Department) {
  claim if Summary.of(report, department) returns usual {
    frames_of_measure(report.lines, department, :owed)
        == usual.listed.new_work + usual.listed.scheduled
      and frames_of_measure(report.lines, department, :stop) == usual.listed.stop
      and frames_of_measure(report.lines, department, :wasted) == usual.listed.wasted
  }

  kinds_add_up(report.lines, department)
}

pub data ArtistChange {
  department: Department,
  artist: Text,
  measure: Measure,
  more: Int,
  fewer: Int,
}

fn sums_by_artist(lines: [Finding]) -> Map<(Department, Text, Measure), Int> {
  var sums = Map<(Department, Text, Measure), Int>()
  for line in lines {
    sums.get_or_insert(
      (line.account.department, line.artist, measure_of(line.kind)),
      0,
    ) += line.span.count()
  }

  sums
}

// Returns a row for each department, artist and measure that has a line, in that order.
pub fn by_artist(recut: Changes) -> List<ArtistChange> {
  more = sums_by_artist(recut.more)
  fewer = sums_by_artist(recut.fewer)
  Set.of(more.keys() + fewer.keys())
    .map(key => ArtistChange {
      department: key.0,
      artist: key.1,
      measure: key.2,
      more: more.get(key) else 0,
      fewer: fewer.get(key) else 0,
    })
    .sorted_by(row => (findings.handout_rank(row.department, row.artist), Int(row.measure)))
}
