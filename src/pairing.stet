// Follows renamed, split and reused shots back to the shot whose drawings they show.
import ./episode { Piece, Work }
import ./sheet { Problem }

// What a linked name means outside the latest edit: the same shot, or another that had it before.
pub type Elsewhere = same | other

// Frame n of `shot` is frame n + `offset` of `source`.
pub data Link { line: Int, shot: Text, source: Text, offset: Int, elsewhere: Elsewhere? }

data Origin { shot: Text, offset: Int }

pub type Pairing { in_edit: Map<Text, Origin>, in_tracker: Map<Text, Origin> }
  // A name in the edit leads to the end of its chain of links.
  claim every name: Text { not @in_tracker.has(shot_for(@in_edit, name)) }

// Frame n of `name` is frame n + `offset_for` of `shot_for`.
spec fn shot_for(origins: Map<Text, Origin>, name: Str) -> Str {
  if origins.get(name) is some(origin) { origin.shot } else { name }
}

spec fn offset_for(origins: Map<Text, Origin>, name: Str) -> Int {
  if origins.get(name) is some(origin) { origin.offset } else { 0 }
}

// Whether both ends of the link lead to the same drawings. Its source is looked up in `sources`.
spec fn obeys(origins: Map<Text, Origin>, sources: Map<Text, Origin>, link: Link) -> Bool {
  shot_for(origins, link.shot) == shot_for(sources, link.source)
    and offset_for(origins, link.shot) == link.offset + offset_for(sources, link.source)
}

// Whether every link holds where it applies, and any other name stands for itself.
pub spec fn Pairing.follows(self, links: [Link]) -> Bool {
  (every link in links { obeys(@in_edit, @in_tracker, link) })
    and (every link in links {
      link.elsewhere == :other or obeys(@in_tracker, @in_tracker, link)
    })
    and (every name, _ in @in_edit {
      any link in links { link.shot == name }
    })
    and every name, _ in @in_tracker {
      any link in links { link.shot == name and link.elsewhere != :other }
    }
}

spec fn is_placed(origins: Map<Text, Origin>, piece: Piece, placed: Piece) -> Bool {
  placed.name == piece.name
    and placed.shot == shot_for(origins, piece.name)
    and placed.offset == offset_for(origins, piece.name)
    and placed.span.first == piece.span.first + placed.offset
    and placed.span.last == piece.span.last + placed.offset
}

pub spec fn Pairing.is_placed_in_edit(self, piece: Piece, placed: Piece) -> Bool {
  is_placed(@in_edit, piece, placed)
}

pub spec fn Pairing.is_placed_elsewhere(self, piece: Piece, placed: Piece) -> Bool {
  is_placed(@in_tracker, piece, placed)
}

// A name leads to the same shot in the edit and elsewhere, unless a link marks it `other`.
pub proof fn name_has_one_meaning(
  pairs: Pairing,
  links: [Link],
  piece: Piece,
  in_edit: Piece,
  namesake: Piece,
  elsewhere: Piece,
) {
  require pairs.follows(links), piece.name == namesake.name
  require not any link in links { link.shot == piece.name and link.elsewhere == :other }
  require pairs.is_placed_in_edit(piece, in_edit), pairs.is_placed_elsewhere(namesake, elsewhere)

  claim in_edit.shot == elsewhere.shot
}

pub fn Pairing.unlinked() -> Pairing {
  claim result.follows([])

  Pairing { in_edit: Map(), in_tracker: Map() }
}

pub fn Pairing.new(links: [Link], tracker: [Work]) -> Pairing {
  claim if succeeds { result.follows(links) }

  // A tracker row is never taken for other drawings unless its link says so.
  claim if succeeds {
    every link in links {
      if link.elsewhere is none and tracker.any(row => row.piece.shot == link.shot) {
        link.source == link.shot and link.offset == 0
      }
    }
  }

  // A link from a shot to itself, with no offset, only says what's true without it.
  moving = links.filter(link => link.shot != link.source or link.offset != 0)
  refuse_repeats(links)
  refuse_ambiguity(moving, tracker)
  in_tracker = follow_all(moving.filter(link => link.elsewhere != :other))
  in_edit = follow_once(moving, in_tracker)
  prove every name, _ in in_tracker {
    any link in moving { link.shot == name and link.elsewhere != :other }
  }

  prove every name, _ in in_tracker { in_edit.has(name) }
  prove every link in moving {
    link.elsewhere == :other or obeys(in_tracker, in_tracker, link)
  }

  prove every link in links {
    moving.has(link)
      or (link.shot == link.source
        and link.offset == 0
        and not in_edit.has(link.shot)
        and not in_tracker.has(link.shot))
  }

  Pairing { in_edit, in_tracker }
}

pub fn Pairing.place_in_edit(self, piece: Piece) -> Piece {
  claim @is_placed_in_edit(piece, result)

  place(piece, origin_of(@in_edit, piece.name))
}

pub fn Pairing.place_elsewhere(self, piece: Piece) -> Piece {
  claim @is_placed_elsewhere(piece, result)

  place(piece, origin_of(@in_tracker, piece.name))
}

// The previous edit goes through its own links, `earlier`, and is then read as the tracker is.
pub fn Pairing.place_in_previous(self, piece: Piece, earlier: Pairing) -> Piece {
  // While the links stay the same, a piece shows the same drawings in both edits.
  claim if earlier == self { @is_placed_in_edit(piece, result) }

  reached = origin_of(earlier.in_edit, piece.name)
  source = origin_of(@in_tracker, reached.shot)
  place(piece, Origin { shot: source.shot, offset: reached.offset + source.offset })
}

// Whether a link marked `other` gives the name another source or offset.
pub fn Pairing.renumbers(self, name: Str) -> Bool {
  @in_edit.has(name) and not @in_tracker.has(name)
}

fn place(piece: Piece, origin: Origin) -> Piece {
  Piece {
    ..piece,
    shot: origin.shot,
    span: piece.span.shifted(origin.offset),
    offset: origin.offset,
  }
}

fn origin_of(origins: Map<Text, Origin>, name: Str) -> Origin {
  origins.get(name) else Origin { shot: name, offset: 0 }
}

fn through(link: Link, source: Origin) -> Origin {
  Origin { shot: source.shot, offset: link.offset + source.offset }
}

fn refuse_repeats(links: [Link]) {
  claim succeeds == links.all_distinct(link => link.shot)

  var seen = Set<Text>()
  for at, link in links {
    invariant every name: Text { seen.has(name) == links[..at].any(each => each.shot == name) }

    if not seen.add(link.shot) {
      fail Problem { line: link.line, message: "{link.shot} is linked twice" }
    }
  }
}

// When shots are renumbered, a name passes from one to another. A wrong guess about that would call
// frames finished that nobody drew, or cancel a shot that remains.
fn refuse_ambiguity(links: [Link], tracker: [Work]) {
  used = Set.of(tracker.map(row => row.piece.shot) + links.map(link => link.source))
  for link in links {
    if link.elsewhere is none and used.has(link.shot) {
      fail Problem {
        line: link.line,
        message: "{link.shot} is also in the tracker or a source. In a column named elsewhere, "
          + "write same if it's this shot there, or other if it's one that had the name before",
      }
    }
  }
}

// Whether the end of this name's chain of links is known.
spec fn is_settled(origins: Map<Text, Origin>, by_shot: Map<Text, Link>, name: Str) -> Bool {
  origins.has(name) or not by_shot.has(name)
}

spec fn are_followed(origins: Map<Text, Origin>, by_shot: Map<Text, Link>) -> Bool {
  every name, origin in origins {
    by_shot.get(name) is some(link)
      and not by_shot.has(origin.shot)
      and is_settled(origins, by_shot, link.source)
      and obeys(origins, origins, link)
  }
}

// Whether each link leads to the next, and the last to `end`, through names that are all new.
spec fn is_chain(
  chain: [Link],
  end: Str,
  origins: Map<Text, Origin>,
  by_shot: Map<Text, Link>,
) -> Bool {
  chain.all_distinct(link => link.shot)
    and (every link in chain {
      by_shot.get(link.shot) == link and not origins.has(link.shot)
    })
    and (every at in 1..chain.size { chain[at - 1].source == chain[at].shot })
    and (chain.is_empty() or chain[chain.size - 1].source == end)
}

// Adds the origin of `start`, and of each name on the way there.
fn follow(start: Str, by_shot: Map<Text, Link>, edit origins: Map<Text, Origin>) {
  proved require every name, link in by_shot { link.shot == name }
  proved require are_followed(origins, by_shot)

  claim if succeeds {
    are_followed(origins, by_shot) and is_settled(origins, by_shot, start)
  }

  claim every name, _ in old origins { origins.has(name) }

  var chain = List<Link>(), visited = Set<Text>(), name = copy start
  while not origins.has(name) and by_shot.get(name) is some(link) {
    invariant is_chain(chain, name, origins, by_shot)
    invariant every each in chain { visited.has(each.shot) }
    invariant if chain.is_empty() { name == start } else { chain[0].shot == start }

    if not visited.add(name) {
      fail Problem { line: link.line, message: "the links from {name} lead back to it" }
    }

    chain.push(link)
    name = link.source
  }

  for at, link in reverse chain {
    invariant are_followed(origins, by_shot)
    invariant every each, _ in old origins { origins.has(each) }
    invariant every i, each in chain { origins.has(each.shot) == (i >= at) }

    prove is_settled(origins, by_shot, link.source) by {
      prove at + 1 == chain.size or chain[at + 1].shot == link.source
    }

    prove not is_settled(origins, by_shot, link.shot)
    origins[link.shot] = through(link, origin_of(origins, link.source))
  }
}

// Returns where each chain of links ends.
fn follow_all(links: [Link]) -> Map<Text, Origin> {
  proved require links.all_distinct(link => link.shot)

  claim if succeeds {
    every link in links { obeys(result, result, link) }
  }

  claim if succeeds {
    every name, _ in result {
      any link in links { link.shot == name }
    }
  }

  claim if succeeds {
    every _, origin in result { not result.has(origin.shot) }
  }

  by_shot = Map.of(links, link => (link.shot, link))
  prove every link in links { by_shot.get(link.shot) == link }
  var origins = Map<Text, Origin>()
  for at, link in links {
    // Each name so far has been followed to the end of its chain.
    invariant are_followed(origins, by_shot)
    invariant every each in links[..at] { origins.has(each.shot) }

    follow(link.shot, by_shot, edit origins)
  }

  origins
}

// Returns where each link leads, given where its source does.
fn follow_once(links: [Link], sources: Map<Text, Origin>) -> Map<Text, Origin> {
  proved require links.all_distinct(link => link.shot)
  proved require every _, origin in sources { not sources.has(origin.shot) }

  claim every link in links { result.has(link.shot) and obeys(result, sources, link) }
  claim every _, origin in result { not sources.has(origin.shot) }
  claim every name, _ in result {
    any link in links { link.shot == name }
  }

  Map.of(links, link => (link.shot, through(link, origin_of(sources, link.source))))
}
