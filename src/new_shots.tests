import ./frames { Span }

fn piece(name: Str) -> Piece { Piece(name, Span { first: 1, last: 9 }) }

fn hints(shown: Piece) -> List<Text> {
  tracker = [Work { piece: piece("sh030"), department: :color, artist: "", status: :finished }]
  list([shown, piece("sh030"), shown], tracker).map(each => each.hint)
}

test "a name that's built on a tracked one gets a hint" {
  expect hints(piece(each("sh030A", "sh030_2", "SH_30", "sh0030")))
    == ["looks like sh030: if it comes from there, add a link"]
  expect hints(piece(each("sh0300", "sh031", "sh", "_"))) == [""]
}

test "a source that no file has gets a hint" {
  expect hints(Piece { ..piece("sh035"), shot: "sh003" })
    == ["only named by a link, for sh035: is it spelled right?"]
  expect hints(Piece { ..piece("sh035"), shot: "sh030" }).is_empty()
}
