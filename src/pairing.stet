// Follows renamed, split and reused shots back to the shot whose drawings they show.
import ./episode { Piece, Work }
import ./sheet { Problem }

// What a linked name means outside the latest edit: the same shot, or another that had it before.
pub type Elsewhere = same | other

// Frame n of `shot` is frame n + `offset` of `source`.
pub data Link { line: Int, shot: Text, source: Text, offset: Int, elsewhere: Elsewhere? }

data Origin { shot: Text, offset: Int }

pub type Pairing { in_edit: Map<Text, Origin>, in_tracker: Map<Text, Origin> }

pub fn Pairing.unlinked() -> Pairing { Pairing { in_edit: Map(), in_tracker: Map() } }

pub fn Pairing.new(links: [Link], tracker: [Work]) -> Pairing {
  // A link from a shot to itself, with no offset, only says what's true without it.
  moving = links.filter(link => link.shot != link.source or link.offset != 0)
  refuse_repeats(links)
  refuse_ambiguity(moving, tracker)
  in_tracker = follow_all(moving.filter(link => link.elsewhere != :other))
  in_edit = Map.of(moving, link => (link.shot, through(link, origin_of(in_tracker, link.source))))
  Pairing { in_edit, in_tracker }
}

pub fn Pairing.place_in_edit(self, piece: Piece) -> Piece { place(@in_edit, piece) }

pub fn Pairing.place_elsewhere(self, piece: Piece) -> Piece { place(@in_tracker, piece) }

fn place(origins: Map<Text, Origin>, piece: Piece) -> Piece {
  origin = origin_of(origins, piece.shot)
  Piece {
    ..piece,
    shot: origin.shot,
    span: piece.span.shifted(origin.offset),
    offset: origin.offset,
  }
}

fn origin_of(origins: Map<Text, Origin>, name: Str) -> Origin {
  origins.get(name) else Origin { shot: name, offset: 0 }
}

fn through(link: Link, source: Origin) -> Origin {
  Origin { shot: source.shot, offset: link.offset + source.offset }
}

fn refuse_repeats(links: [Link]) {
  var seen = Set<Text>()
  for link in links {
    if not seen.add(link.shot) {
      fail Problem { line: link.line, message: "{link.shot} is linked twice" }
    }
  }
}

// When shots are renumbered, a name passes from one to another. A wrong guess about that would call
// frames finished that nobody drew, or cancel a shot that remains.
fn refuse_ambiguity(links: [Link], tracker: [Work]) {
  used = Set.of(tracker.map(row => row.piece.shot) + links.map(link => link.source))
  for link in links {
    if link.elsewhere is none and used.has(link.shot) {
      fail Problem {
        line: link.line,
        message: "{link.shot} is also in the tracker or a source. In a column named elsewhere, "
          + "write same if it's this shot there, or other if it's one that had the name before",
      }
    }
  }
}

// Returns where each chain of links ends.
fn follow_all(links: [Link]) -> Map<Text, Origin> {
  by_shot = Map.of(links, link => (link.shot, link))
  var origins = Map<Text, Origin>(), visited = Set<Text>()
  for start in links {
    var chain = List<Link>(), name = start.shot
    while not origins.has(name) and by_shot.get(name) is some(link) {
      if not visited.add(name) {
        fail Problem { line: link.line, message: "the links from {name} lead back to it" }
      }

      chain.push(link)
      name = link.source
    }

    for link in reverse chain {
      origins[link.shot] = through(link, origin_of(origins, link.source))
    }
  }

  origins
}
