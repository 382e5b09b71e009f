// Lists the edit's shots that the tracker lacks. A forgotten or mistyped link makes a shot look new
// and its source look canceled, so each comes with a hint if there's reason to doubt it.
import text_search
import ./episode { Piece, Work }

pub data NewShot { shot: Text, hint: Text }

// Splits a name into words and numbers, so that SH_030a gives sh, 30 and a.
fn parts_of(name: Str) -> List<Text> {
  var parts = List<Text>()
  for chunk in text_search.fold(name)
      .char_list()
      .chunks_by(c => (c.is_digit(), c is '_' | '-' | '.' | ' ')) {
    if chunk[0] is '_' | '-' | '.' | ' ' { continue }
    var part = ""
    for c in chunk {
      if c != '0' or not part.is_empty() { part.push_char(c) }
    }

    parts.push(part)
  }

  parts
}

// Returns the tracked name that matches the longest start of `name`.
fn lookalike(name: Str, tracked: Map<List<Text>, Text>) -> Text? {
  var parts = parts_of(name)
  while not parts.is_empty() {
    if tracked.get(parts) is some(found) { return found }
    _ = parts.pop()
  }

  none
}

pub fn list(cut: [Piece], tracker: [Work]) -> List<NewShot> {
  known = Set.of(tracker.map(row => row.piece.shot))
  by_parts =
    Map.of(Set.of(tracker.map(row => row.piece.name)).keys(), name => (parts_of(name), name))
  cut
    .filter(piece => not known.has(piece.shot))
    .group_by(piece => piece.shot)
    .map((shot, pieces) => {
      hint = if pieces.all(piece => piece.name != shot) {
        "only named by a link, for {pieces[0].name}: is it spelled right?"
      } else if lookalike(shot, by_parts) is some(name) {
        "looks like {name}: if it comes from there, add a link"
      } else {
        ""
      }

      NewShot { shot, hint }
    })
}
