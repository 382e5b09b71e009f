// Lays out the report for a terminal.
import unicode
import ./comparison { Comparison }
import ./episode { Department, Piece, Work }
import ./findings { Finding, Kind }
import ./frames { Span }
import ./new_shots
import ./order
import ./plan { Handles }
import ./totals { Summary, Totals }

pub fn artist_text(artist: Str) -> Text {
  if artist.is_empty() { "(unassigned)" } else { artist }
}

// A heading that ends in # is for a column of numbers.
pub fn section(title: Str, headings: [Str], rows: [List<Text>]) -> Text {
  if rows.is_empty() { return "\n{title}\n  none\n" }
  alignments: List<unicode.Align> =
    headings.map(each => if each.ends_with("#") { :right } else { :left })
  top: List<Text> = headings.map(each => copy each.trim_suffix("#"))
  var text = "\n{title}\n"
  for line in unicode.format_table([top] + rows, alignments).lines() {
    text.add("  {line.trim_end()}\n")
  }

  text
}

// Returns an edit's numbers of pieces and of frames, each with its noun.
pub fn length_of(cut: [Piece]) -> (Text, Text) {
  frames = cut.sum(piece => piece.span.count())
  (cut.size.with_noun("piece", "pieces"), frames.with_noun("frame", "frames"))
}

pub fn introduction(cut: [Piece], handles: Handles) -> Text {
  (pieces, frames) = length_of(cut)
  spare = handles.count.with_noun("spare frame", "spare frames")
  verb = if handles.are_owed { "needs" } else { "may keep" }
  "The edit has {pieces} and runs for {frames}. Each piece {verb} {spare} at each end.\n"
}

fn cells_of(listed: Totals) -> List<Text> {
  ["{listed.new_work}", "{listed.scheduled}", "{listed.stop}", "{listed.wasted}"]
}

fn by_department(compared: Comparison) -> Text {
  rows = Department.all.map(department => {
    summary = Summary.of(compared, department)
    start: List<Text> = [department.name, "{summary.needed}", "{summary.finished}"]
    start + cells_of(summary.listed)
  })

  section(
    "FRAMES BY DEPARTMENT",
    ["Department", "Needed#", "Finished#", "New#", "Scheduled#", "To stop#", "Wasted#"],
    rows,
  )
}

fn by_artist(found: [Finding]) -> Text {
  rows = found.group_by(each => (each.account.department, each.artist)).map((key, own) => {
    start: List<Text> = [key.0.name, artist_text(key.1)]
    start + cells_of(Totals.of(own))
  })

  section(
    "FRAMES BY ARTIST",
    ["Department", "Artist", "New#", "Scheduled#", "To stop#", "Wasted#"],
    rows,
  )
}

// Says where the edit needs new frames under another name or other numbers.
fn other_names(span: Span, linked: [Piece], handles: Handles) -> Text {
  places = linked.filter_map(piece => {
    needed = try piece.span.widened(handles.owed_count()).shared_with(span)
    "{piece.name} {piece.as_written(needed)}"
  })

  if places.is_empty() { "" } else { ", for {Set.of(places).keys().join(", ")}" }
}

// Adds the edit's names for the frames to each note on new work.
pub fn with_other_names(take found: List<Finding>, compared: Comparison) -> List<Finding> {
  linked = compared.cut.filter(piece => piece.is_linked()).group_by(piece => piece.shot)
  for edit line in found {
    if line.kind is :new_work and linked.get(line.account.shot) is some(pieces) {
      line.why += other_names(line.span, pieces, compared.handles)
    }
  }

  found
}

pub fn details(title: Str, found: [Finding]) -> Text {
  rows: List<List<Text>> = found.map(each => [
    each.account.department.name,
    artist_text(each.artist),
    each.name,
    "{each.written}",
    "{each.span.count()}",
    each.why,
  ])

  section(title, ["Department", "Artist", "Shot", "Frames", "Count#", "Note"], rows)
}

pub fn canceled_shots(title: Str, names: [Text], cut: [Piece]) -> Text {
  in_edit = Set.of(cut.map(piece => piece.name))
  lines = names.map(name => {
    if not in_edit.has(name) { return name }
    "{name} (in the tracker; the edit's {name} is another shot)"
  })

  section(title, ["Shot"], lines.map(line => [line]))
}

pub fn untracked_shots(title: Str, pieces: [Piece], tracker: [Work]) -> Text {
  section(title, ["Shot", "Note"], new_shots.list(pieces, tracker)
    .map(each => [each.shot, each.hint]))
}

// These come before the details, since a missing link shows here and makes those wrong.
fn shot_changes(compared: Comparison) -> Text {
  canceled_shots("CANCELED SHOTS", compared.canceled_names(), compared.cut)
    + untracked_shots("SHOTS THAT THE TRACKER LACKS", compared.cut, compared.tracker)
}

pub fn of_work(compared: Comparison) -> Text {
  var text = introduction(compared.cut, compared.handles)
  text.add(by_department(compared) + by_artist(compared.lines))
  text.add(shot_changes(compared))
  for kind in Kind.all {
    lines = compared.lines.filter(each => each.kind == kind)
    text.add(
      details(kind.title, if kind is :new_work { with_other_names(lines, compared) } else { lines })
    )
  }

  text
}

// `source` says where the `earlier` order came from, and `news` what else has become of a piece.
pub fn moves(earlier: [Piece], cut: [Piece], source: Str, news: fn(Piece) -> Text?) -> Text {
  rows: List<List<Text>> = order.moves(earlier, cut).map(move => {
    piece = cut[move.now]
    [
      "{move.was + 1}",
      "{move.now + 1}",
      piece.name,
      "{piece.as_written(piece.span)}",
      cut.get(move.now - 1)?.name else "(the start)",
      news(piece) else "merely moved",
    ]
  })

  section(
    "MOVED, COMPARED WITH {source}",
    ["Was#", "Now#", "Shot", "Frames", "Follows", "Note"],
    rows,
  )
}

pub fn of_moves(compared: Comparison, earlier: [Piece], source: Str) -> Text {
  moves(earlier, compared.cut, source, piece => {
    if compared.has_new_work(piece) { "has new work too" } else { none }
  })
}

pub fn of_repeats(cut: [Piece]) -> Text {
  rows: List<List<Text>> = order.repeats(cut).map(repeat => {
    piece = cut[repeat.now]
    ["{repeat.now + 1}", piece.name, "{piece.as_written(repeat.span)}", "{repeat.span.count()}"]
  })

  section("REUSED, AND COUNTED ONCE", ["Piece#", "Shot", "Frames", "Count#"], rows)
}

pub fn of_links(cut: [Piece]) -> Text {
  rows: List<List<Text>> = cut
    .filter(piece => piece.is_linked())
    .map(piece => [piece.name, "{piece.as_written(piece.span)}", piece.shot, "{piece.span}"])

  section("PAIRED THROUGH LINKS", ["In the edit", "Frames", "Source", "Frames"], rows)
}
