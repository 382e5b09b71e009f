import ./frames { Span }

fn link(shot: Str, source: Str, offset: Int, elsewhere: Elsewhere? = none) -> Link {
  Link { line: 2, shot, source, offset, elsewhere }
}

fn frame_one(name: Str) -> Piece { Piece(name, Span { first: 1, last: 1 }) }

fn tracking(names: [Str]) -> List<Work> {
  names.map(name => Work {
    piece: frame_one(name),
    department: :color,
    artist: "",
    status: :finished,
  })
}

fn described(piece: Piece) -> Text { "{piece.shot} {piece.span.first}" }

test "a chain of links adds up its offsets" {
  pairing = Pairing([link("c", "b", 10), link("b", "a", 100, :same)], tracking(["a", "b"]))
  placed = pairing.place_in_edit(frame_one("c"))
  expect placed == Piece { name: "c", shot: "a", span: Span { first: 111, last: 111 }, offset: 110 }
  expect described(pairing.place_elsewhere(frame_one("b"))) == "a 101"
  expect described(pairing.place_in_edit(frame_one("z"))) == "z 1"
}

test "two shots can swap names" {
  pairing = Pairing([link("a", "b", 0, :other), link("b", "a", 0, :other)], tracking(["a", "b"]))
  expect described(pairing.place_in_edit(frame_one("a"))) == "b 1"
  expect described(pairing.place_in_edit(frame_one("b"))) == "a 1"
  expect described(pairing.place_elsewhere(frame_one("a"))) == "a 1"
}

test "the edit can number a shot's frames its own way" {
  pairing = Pairing([link("a", "a", 1000, :other), link("b", "b", 0)], tracking(["a", "b"]))
  expect described(pairing.place_in_edit(frame_one("a"))) == "a 1001"
  expect described(pairing.place_in_edit(frame_one("b"))) == "b 1"
}

test "links that are unclear or go in a circle are refused" {
  expect Pairing([link("b", "a", 0)], tracking(["a", "b"])) fails Problem { .. }
  expect Pairing([link("c", "b", 0), link("b", "a", 0)], []) fails Problem { .. }
  expect Pairing([link("b", "a", 0), link("b", "c", 0)], []) fails Problem {
    message: "b is linked twice",
    ..,
  }

  expect Pairing([link("a", "b", 0, :same), link("b", "a", 0, :same)], []) fails Problem {
    message: "the links from a lead back to it",
    ..,
  }
}

type Name = a | b | c | d | e
type Drawn = (Name, i8, Elsewhere)?

// Takes one link at a time, and returns none if that never ends.
fn walked(links: [Link], start: Str, is_in_edit: Bool) -> Text? {
  var name = copy start, frame = 1
  for step in 0..10 {
    next = links.first_where(each => each.shot == name) else return "{name} {frame}"
    if next.source == name and next.offset == 0 { return "{name} {frame}" }
    if next.elsewhere == :other and not (is_in_edit and step == 0) { return "{name} {frame}" }
    name = next.source
    frame += next.offset
  }

  none
}

test "pairing agrees with taking one link at a time" (drawn: [Drawn; 5]) {
  var links = List<Link>()
  for at, name in Name.all {
    if drawn[at] is some((source, offset, elsewhere)) {
      links.push(link(name.name, source.name, offset, elsewhere))
    }
  }

  if Name.all.any(name => walked(links, name.name, false) is none) {
    expect Pairing(links, []) fails Problem { .. }
    return
  }

  pairing = Pairing(links, [])
  for name in Name.all {
    expect walked(links, name.name, true) == described(pairing.place_in_edit(frame_one(name.name)))
    expect walked(links, name.name, false)
      == described(pairing.place_elsewhere(frame_one(name.name)))
  }
}
