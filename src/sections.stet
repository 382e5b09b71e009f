// Lays out the parts that both reports have, for a terminal.
import unicode
import ./comparison { Comparison }
import ./episode { Piece, Work }
import ./findings { Finding }
import ./frames { Span }
import ./new_shots
import ./order
import ./plan { Handles }

pub fn artist_text(artist: Str) -> Text {
  if artist.is_empty() { "(unassigned)" } else { artist }
}

// A heading that ends in # is for a column of numbers.
pub fn section(title: Str, headings: [Str], rows: [List<Text>]) -> Text {
  if rows.is_empty() { return "\n{title}\n  none\n" }
  alignments: List<unicode.Align> =
    headings.map(each => if each.ends_with("#") { :right } else { :left })
  top: List<Text> = headings.map(each => copy each.trim_suffix("#"))
  var text = "\n{title}\n"
  for line in unicode.format_table([top] + rows, alignments).lines() {
    text.add("  {line.trim_end()}\n")
  }

  text
}

// Returns an edit's numbers of pieces and of frames, each with its noun.
pub fn length_of(cut: [Piece]) -> (Text, Text) {
  frames = cut.sum(piece => piece.span.count())
  (cut.size.with_noun("piece", "pieces"), frames.with_noun("frame", "frames"))
}

pub fn introduction(cut: [Piece], handles: Handles) -> Text {
  (pieces, frames) = length_of(cut)
  spare = handles.count.with_noun("spare frame", "spare frames")
  verb = if handles.are_owed { "needs" } else { "may keep" }
  "The edit has {pieces} and runs for {frames}. Each piece {verb} {spare} at each end.\n"
}

// Says where the edit needs new frames under another name or other numbers.
fn other_names(span: Span, linked: [Piece], handles: Handles) -> Text {
  places = linked.filter_map(piece => {
    needed = try piece.span.widened(handles.owed_count()).shared_with(span)
    "{piece.name} {piece.as_written(needed)}"
  })

  if places.is_empty() { "" } else { ", for {Set.of(places).keys().join(", ")}" }
}

// Adds the edit's names for the frames to each note on new work.
pub fn with_other_names(take found: List<Finding>, compared: Comparison) -> List<Finding> {
  linked = compared.cut.filter(piece => piece.is_linked()).group_by(piece => piece.shot)
  for edit line in found {
    if line.kind is :new_work and linked.get(line.account.shot) is some(pieces) {
      line.why += other_names(line.span, pieces, compared.handles)
    }
  }

  found
}

pub fn details(title: Str, found: [Finding]) -> Text {
  rows: List<List<Text>> = found.map(each => [
    each.account.department.name,
    artist_text(each.artist),
    each.name,
    "{each.written}",
    "{each.span.count()}",
    each.why,
  ])

  section(title, ["Department", "Artist", "Shot", "Frames", "Count#", "Note"], rows)
}

pub fn canceled_shots(title: Str, names: [Text], cut: [Piece]) -> Text {
  in_edit = Set.of(cut.map(piece => piece.name))
  lines = names.map(name => {
    if not in_edit.has(name) { return name }
    "{name} (in the tracker; the edit's {name} is another shot)"
  })

  section(title, ["Shot"], lines.map(line => [line]))
}

pub fn untracked_shots(title: Str, pieces: [Piece], tracker: [Work]) -> Text {
  section(title, ["Shot", "Note"], new_shots.list(pieces, tracker)
    .map(each => [each.shot, each.hint]))
}

// Where the order that moves are judged against came from.
pub table OrderSource | title: Str {
  previous_edit       | "THE PREVIOUS EDIT"
  tracker             | "THE TRACKER'S ORDER"
}

// `news` says what else has become of a piece, if anything.
pub fn moves(
  earlier: [Piece],
  cut: [Piece],
  source: OrderSource,
  news: fn(Piece) -> Text?,
) -> Text {
  rows: List<List<Text>> = order.moves(earlier, cut).map(move => {
    piece = cut[move.now]
    [
      "{move.was + 1}",
      "{move.now + 1}",
      piece.name,
      "{piece.as_written(piece.span)}",
      cut.get(move.now - 1)?.name else "(the start)",
      news(piece) else "merely moved",
    ]
  })

  section(
    "MOVED, COMPARED WITH {source.title}",
    ["Was#", "Now#", "Shot", "Frames", "Follows", "Note"],
    rows,
  )
}
