// Decides which pieces are out of place, and where each of those was before.
part of order

// `held` has some frames of each earlier piece. Returns those of this match that it lacks.
fn Match.outside(self, held: [FrameSet]) -> FrameSet { held[@was].gaps_in(@span) }

// Returns the frames of a match that lie between its neighbors in `run`. They may overlap those, as
// split pieces can. But an intact piece is only in place if it's in the run.
fn part_in_place(run: [Match], found: Match) -> Span? {
  at = run.partition_point(each => each.now < found.now)
  if found.is_intact and run.get(at) != found { return none }
  before = run.get(at - 1) else found
  after = run.get(run.partition_point(each => each.now <= found.now)) else found
  start = max(found.start(), before.start())
  end = min(found.end(), after.end())
  if start <= end { Span { first: start.frame, last: end.frame } } else { none }
}

// Returns the frames of each earlier piece that `matches` show in their old place.
fn frames_in_place(earlier: [Piece], run: [Match], matches: [List<Match>]) -> List<FrameSet> {
  var shown = List.filled(earlier.size, FrameSet.of([]))
  for choices in matches {
    for each in choices {
      if part_in_place(run, each) is some(span) { shown[each.was].add(span) }
    }
  }

  shown
}

// Whether more of a piece's frames have kept their place than have left one. A frame that's `shown`
// in its old place by another piece has done neither.
fn stays(run: [Match], choices: [Match], shown: [FrameSet]) -> Bool {
  kept = FrameSet.of(choices.filter_map(each => part_in_place(run, each)))
  gone = FrameSet.of(choices.flat_map(each => each.outside(shown).spans))
  kept.count() > gone.without(kept).count()
}

// Gives a piece an old place for each of its frames that has one free, and returns its main one.
fn take_place(earlier: [Piece], choices: [Match], edit taken: [FrameSet]) -> Match? {
  claim if result is some(chosen) { choices.has(chosen) }

  // In a tie, a flashback came from a piece just like it, and not from the whole shot.
  likeliest = choices
    .filter(each => not each.outside(taken).is_empty())
    .sorted_by(each => (-each.outside(taken).count(), each.span != earlier[each.was].span))
  var placed = FrameSet.of([])
  for each in likeliest {
    frames = each.outside(taken).without(placed)
    taken[each.was].add_all(frames)
    placed.add_all(frames)
  }

  likeliest.first()
}
