// Turns the rows of the edit, the tracker and the links file into values.
import text_search
import unicode
import ./episode { Department, Piece, Status, Work }
import ./frames { Span }
import ./pairing { Elsewhere, Link, Pairing }
import ./sheet { Problem, Row }

// Names that differ only in case are one name, which is spelled as it was first seen.
pub type Spellings { by_key: Map<Text, Text> }

pub fn Spellings.new() -> Spellings { Spellings { by_key: Map() } }

fn Spellings.settle(edit self, name: Str) -> Text {
  @by_key.get_or_insert(unicode.name_key(name), name)
}

table department_named(word: Str) -> Department? {
  "layout" or "lay"     => :layout
  "animation" or "anim" => :animation
  "color" or "colour" or "couleur" or "colorisation" => :color
  else                  => none
}

table status_named(word: Str) -> Status? {
  "finished" or "done" or "termine" or "fini" or "valide" => :finished
  "ongoing" or "wip" or "en cours"     => :ongoing
  "planned" or "todo" or "a faire"     => :planned
  "retake" or "reprise" or "a refaire" => :retake
  else                                 => none
}

table elsewhere_named(word: Str) -> Elsewhere? {
  "same" or "meme"   => :same
  "other" or "autre" => :other
  else               => none
}

fn piece_in(row: Row, edit shots: Spellings) -> Piece {
  shot = shots.settle(row.name(:shot))
  first = row.number(:first)
  last = row.number(:last)
  if first > last {
    fail row.problem("the first frame, {first}, is after the last, {last}")
  }

  Piece(shot, Span { first, last })
}

fn edit_rows(bytes: [u8]) -> List<Row> {
  rows = sheet.parse(bytes, [:shot, :first, :last])

  // This is far likelier to be a failed export than an episode with every shot canceled.
  if rows.is_empty() {
    fail Problem { line: 1, message: "the edit lists no pieces" }
  }

  rows
}

pub fn parse_edit(bytes: [u8], edit shots: Spellings) -> List<Piece> {
  edit_rows(bytes).map(row => piece_in(row, edit shots))
}

// Reads a previous edit that came without its links. It may be from before a renumbering or after
// it, and a wrong guess would invent some moves and hide others.
pub fn parse_edit_without_links(
  bytes: [u8],
  latest: Pairing,
  edit shots: Spellings,
) -> List<Piece> {
  edit_rows(bytes).map(row => {
    piece = piece_in(row, edit shots)
    if latest.renumbers(piece.name) {
      fail row.problem(
        "{piece.name} has a link marked other, so it's unclear what it means here. Give this "
          + "edit's links with --previous-links: only headings, if it uses the tracker's names"
      )
    }

    piece
  })
}

pub fn parse_tracker(bytes: [u8], edit shots: Spellings) -> List<Work> {
  var artists = Spellings()
  sheet.parse(bytes, [:shot, :department, :artist, :first, :last, :status]).map(row => {
    department = department_named(text_search.fold(row.name(:department)))
      else fail row.problem("department isn't layout, animation or color: {row.text(:department)}")
    status = status_named(text_search.fold(row.name(:status))) else fail row.problem(
      "status isn't finished, ongoing, planned or retake: {row.text(:status)}"
    )
    Work {
      piece: piece_in(row, edit shots),
      department,
      artist: artists.settle(row.text(:artist)),
      status,
    }
  })
}

pub fn parse_links(bytes: [u8], edit shots: Spellings) -> List<Link> {
  sheet.parse(bytes, [:shot, :source, :offset], optional: [:elsewhere]).map(row => {
    word = row.text(:elsewhere)
    elsewhere = elsewhere_named(text_search.fold(word))
    if elsewhere is none and not word.is_empty() {
      fail row.problem("elsewhere isn't same, other or blank: {word}")
    }

    Link {
      line: row.line,
      shot: shots.settle(row.name(:shot)),
      source: shots.settle(row.name(:source)),
      offset: if row.text(:offset).is_empty() { 0 } else { row.number(:offset) },
      elsewhere,
    }
  })
}
