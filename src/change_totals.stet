// Adds up the frames for the tables at the top of the report of changes.
import ./changes { Changes, Measure, measure_of }
import ./episode { Department }
import ./findings { Finding }

pub data DepartmentChange { before: Int, more: Int, fewer: Int, now: Int }

fn total(lines: [Finding], department: Department, measure: Measure) -> Int {
  var count = 0
  for line in lines {
    if line.account.department == department and measure_of(line.kind) == measure {
      count += line.span.count()
    }
  }

  count
}

pub fn DepartmentChange.of(
  recut: Changes,
  department: Department,
  measure: Measure,
) -> DepartmentChange {
  DepartmentChange {
    before: total(recut.before.lines, department, measure),
    more: total(recut.more, department, measure),
    fewer: total(recut.fewer, department, measure),
    now: total(recut.now.lines, department, measure),
  }
}

pub data ArtistChange {
  department: Department,
  artist: Text,
  measure: Measure,
  more: Int,
  fewer: Int,
}

fn sums_by_artist(lines: [Finding]) -> Map<(Department, Text, Measure), Int> {
  var sums = Map<(Department, Text, Measure), Int>()
  for line in lines {
    sums.get_or_insert(
      (line.account.department, line.artist, measure_of(line.kind)),
      0,
    ) += line.span.count()
  }

  sums
}

// Returns a row for each department, artist and measure that has a line, in that order.
pub fn by_artist(recut: Changes) -> List<ArtistChange> {
  more = sums_by_artist(recut.more)
  fewer = sums_by_artist(recut.fewer)
  Set.of(more.keys() + fewer.keys())
    .map(key => ArtistChange {
      department: key.0,
      artist: key.1,
      measure: key.2,
      more: more.get(key) else 0,
      fewer: fewer.get(key) else 0,
    })
    .sorted_by(row => (findings.handout_rank(row.department, row.artist), Int(row.measure)))
}
