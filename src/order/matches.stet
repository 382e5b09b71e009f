// Finds the earlier pieces that each piece of the latest edit may have come from.
part of order

// Frames that a piece of the latest edit shares with a piece of the earlier order.
data Match { now: Int, was: Int, span: Span }

// A point in the earlier order: a piece's index there, and one of its frames.
data Position { was: Int, frame: Int }

Position is Ordered

fn Match.start(self) -> Position { Position { was: @was, frame: @span.first } }
fn Match.end(self) -> Position { Position { was: @was, frame: @span.last } }

// Returns the frames that lay between these neighbors in the earlier order. They may overlap the
// neighbors, as split pieces can.
fn Match.part_between(self, before: Match?, after: Match?) -> Match? {
  start = max(@start(), (before else self).start())
  end = min(@end(), (after else self).end())
  if start > end { return none }
  Match { ..self, span: Span { first: start.frame, last: end.frame } }
}

// `held` has some frames of each earlier piece. Returns those of this match that it lacks.
fn Match.outside(self, held: [FrameSet]) -> FrameSet { held[@was].gaps_in(@span) }

// Returns the matches of each piece of `cut`.
fn matches_of(earlier: [Piece], cut: [Piece], tracings: [Tracing]) -> List<List<Match>> {
  claim every choices in result {
    every each in choices { share_frames(earlier, each.was, cut, each.now) }
  }

  places = List.filled_by(earlier.size, at => at).group_by(at => earlier[at].shot)
  List.filled_by(cut.size, now => {
    (places.get(cut[now].shot) else []).filter_map(was => {
      span = try earlier[was].span.shared_with(cut[now].span)
      if not tracings[now].allows(earlier[was].span, cut[now].span) { return none }
      Match { now, was, span }
    })
  })
}

// Returns the indexes of the earlier pieces that have a match, in order.
fn surviving_in(matches: [List<Match>]) -> List<Int> {
  Set.of(matches.flat_map(choices => choices.map(each => each.was))).keys().sorted()
}
