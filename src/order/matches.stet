// Finds the earlier pieces that each piece of the latest edit may have come from.
part of order

// Frames that a piece of the latest edit shares with a piece of the earlier order.
data Match { now: Int, was: Int, span: Span, is_intact: Bool }

// A point in the earlier order: a piece's index there, and one of its frames.
data Position { was: Int, frame: Int }

Position is Ordered

fn Match.start(self) -> Position { Position { was: @was, frame: @span.first } }
fn Match.end(self) -> Position { Position { was: @was, frame: @span.last } }

// What a piece shows, whatever its edit calls it.
data Footage { shot: Text, span: Span }

fn Footage.of(piece: Piece) -> Footage { Footage { shot: piece.shot, span: piece.span } }

// Gathers the footage that overlaps, directly or through other footage.
fn overlapping_groups(all: [Footage]) -> List<List<Footage>> {
  var groups = List<List<Footage>>(), reached = 0
  for each in all.sorted_by(each => (each.shot[..], each.span.first)) {
    if edit groups.last() is some(group)
        and group[0].shot == each.shot
        and each.span.first <= reached {
      group.push(each)
      reached = max(reached, each.span.last)
    } else {
      groups.push([each])
      reached = each.span.last
    }
  }

  groups
}

// A group of pieces is intact if both edits have each of them equally often. Nothing in it has been
// trimmed, split, joined or repeated, so each piece can only have come from an identical one.
fn intact_footage(earlier: [Piece], cut: [Piece]) -> Set<Footage> {
  var gained = Map<Footage, Int>()
  for piece in earlier { gained.get_or_insert(Footage.of(piece), 0) -= 1 }
  for piece in cut { gained.get_or_insert(Footage.of(piece), 0) += 1 }
  var intact = Set<Footage>()
  for group in overlapping_groups(gained.keys()) {
    if group.all(each => gained[each] == 0) { intact.extend(group) }
  }

  intact
}

// Returns the matches of each piece of `cut`.
fn matches_of(earlier: [Piece], cut: [Piece]) -> List<List<Match>> {
  claim every choices in result {
    every each in choices { share_frames(earlier, each.was, cut, each.now) }
  }

  places = List.filled_by(earlier.size, at => at).group_by(at => earlier[at].shot)
  intact = intact_footage(earlier, cut)
  List.filled_by(cut.size, now => {
    is_intact = intact.has(Footage.of(cut[now]))
    (places.get(cut[now].shot) else []).filter_map(was => {
      span = try earlier[was].span.shared_with(cut[now].span)
      if is_intact and earlier[was].span != cut[now].span { return none }
      Match { now, was, span, is_intact }
    })
  })
}

// Returns the indexes of the earlier pieces that have a match, in order.
fn surviving_in(matches: [List<Match>]) -> List<Int> {
  Set.of(matches.flat_map(choices => choices.map(each => each.was))).keys().sorted()
}
