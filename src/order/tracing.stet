// The two ways to trace a piece back to the earlier order, and which of them each piece gets.
part of order

type Tracing =
  | whole     // It came from an identical piece, and stays or moves in one piece.
  | by_frame  // It may have come from any that share its frames, and be only partly in place.

// Whether a piece with the frames `now` may have come from one that overlaps it.
fn Tracing.allows(self, was: Span, now: Span) -> Bool {
  match self {
    :whole => was == now
    :by_frame => true
  }
}

// Returns the parts of the piece at index `now` that are in their old place, if all of `run` is.
fn Tracing.parts_in_place(self, now: Int, choices: [Match], run: [Match]) -> List<Match> {
  start = run.partition_point(each => each.now < now)
  end = run.partition_point(each => each.now <= now)
  match self {
    :whole => copy run[start..end]
    :by_frame => choices.filter_map(each => each.part_between(run.get(start - 1), run.get(end)))
  }
}

// Pieces that overlap are judged as a group. If both edits have each of them equally often, nothing
// in the group has been trimmed, split, joined or repeated, so its pieces are traced whole.
fn tracings_of(earlier: [Piece], cut: [Piece]) -> List<Tracing> {
  var gained = Map<Footage, Int>()
  for piece in earlier { gained.get_or_insert(Footage.of(piece), 0) -= 1 }
  for piece in cut { gained.get_or_insert(Footage.of(piece), 0) += 1 }
  var intact = Set<Footage>()
  for group in overlapping_groups(gained.keys()) {
    if group.all(each => gained[each] == 0) { intact.extend(group) }
  }

  cut.map(piece => if intact.has(Footage.of(piece)) { :whole } else { :by_frame })
}

// What a piece shows, whatever its edit calls it.
data Footage { shot: Text, span: Span }

fn Footage.of(piece: Piece) -> Footage { Footage { shot: piece.shot, span: piece.span } }

// Gathers the footage that overlaps, directly or through other footage.
fn overlapping_groups(all: [Footage]) -> List<List<Footage>> {
  var groups = List<List<Footage>>(), reached = 0
  for each in all.sorted_by(each => (each.shot[..], each.span.first)) {
    if edit groups.last() is some(group)
        and group[0].shot == each.shot
        and each.span.first <= reached {
      group.push(each)
      reached = max(reached, each.span.last)
    } else {
      groups.push([each])
      reached = each.span.last
    }
  }

  groups
}
