// Lays out the usual report, which has all that the latest edit owes, stops and wastes.
import ./comparison { Comparison }
import ./episode { Department, Piece }
import ./findings { Finding, Kind }
import ./order
import ./sections { artist_text, details, section }
import ./totals { Summary, Totals }

fn cells_of(listed: Totals) -> List<Text> {
  ["{listed.new_work}", "{listed.scheduled}", "{listed.stop}", "{listed.wasted}"]
}

fn by_department(compared: Comparison) -> Text {
  rows = Department.all.map(department => {
    summary = Summary.of(compared, department)
    start: List<Text> = [department.name, "{summary.needed}", "{summary.finished}"]
    start + cells_of(summary.listed)
  })

  section(
    "FRAMES BY DEPARTMENT",
    ["Department", "Needed#", "Finished#", "New#", "Scheduled#", "To stop#", "Wasted#"],
    rows,
  )
}

fn by_artist(found: [Finding]) -> Text {
  rows = found.group_by(each => (each.account.department, each.artist)).map((key, own) => {
    start: List<Text> = [key.0.name, artist_text(key.1)]
    start + cells_of(Totals.of(own))
  })

  section(
    "FRAMES BY ARTIST",
    ["Department", "Artist", "New#", "Scheduled#", "To stop#", "Wasted#"],
    rows,
  )
}

// These come before the details, since a missing link shows here and makes those wrong.
fn shot_changes(compared: Comparison) -> Text {
  sections.canceled_shots("CANCELED SHOTS", compared.canceled_names(), compared.cut)
    + sections.untracked_shots("SHOTS THAT THE TRACKER LACKS", compared.cut, compared.tracker)
}

fn work(compared: Comparison, kind: Kind) -> Text {
  var lines = compared.lines.filter(each => each.kind == kind)
  if kind is :new_work { lines = sections.with_other_names(lines, compared) }
  details(kind.title, lines)
}

fn moves(compared: Comparison, previous: List<Piece>?) -> Text {
  earlier = previous else order.of_tracker(compared.tracker)
  source: sections.OrderSource = if previous is none { :tracker } else { :previous_edit }
  sections.moves(earlier, compared.cut, source, piece => {
    if compared.has_new_work(piece) { "has new work too" } else { none }
  })
}

fn repeats(cut: [Piece]) -> Text {
  rows: List<List<Text>> = order.repeats(cut).map(repeat => {
    piece = cut[repeat.now]
    ["{repeat.now + 1}", piece.name, "{piece.as_written(repeat.span)}", "{repeat.span.count()}"]
  })

  section("REUSED, AND COUNTED ONCE", ["Piece#", "Shot", "Frames", "Count#"], rows)
}

fn pairs(cut: [Piece]) -> Text {
  rows: List<List<Text>> = cut
    .filter(piece => piece.is_linked())
    .map(piece => [piece.name, "{piece.as_written(piece.span)}", piece.shot, "{piece.span}"])

  section("PAIRED THROUGH LINKS", ["In the edit", "Frames", "Source", "Frames"], rows)
}

// `previous` has already been through its links.
pub fn of(compared: Comparison, previous: List<Piece>?) -> Text {
  var text = sections.introduction(compared.cut, compared.handles)
  text.add(by_department(compared) + by_artist(compared.lines) + shot_changes(compared))
  for kind in Kind.all { text.add(work(compared, kind)) }
  text + moves(compared, previous) + repeats(compared.cut) + pairs(compared.cut)
}
