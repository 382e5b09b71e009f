// Finds where a recut has only trimmed pieces and added flashbacks. The longest run can miss that,
// since a flashback may have more of an old piece's frames than its trimmed self does.
part of order

// The pieces of the latest edit at indexes `start..end`, and the last old place that they match.
data Stretch { start: Int, end: Int, last_was: Int }

// Divides the latest edit wherever all that's before also came before all that's after.
fn stretches(matches: [List<Match>]) -> List<Stretch> {
  var found = List<Stretch>()
  for now, choices in matches {
    first = choices.first() else continue
    var stretch = Stretch { start: now, end: now + 1, last_was: choices[choices.size - 1].was }
    while found.last() is some(before) and before.last_was >= first.was {
      stretch.start = before.start
      stretch.last_was = max(stretch.last_was, before.last_was)
      _ = found.pop()
    }

    found.push(stretch)
  }

  found
}

// A piece of the latest edit that may be an old one, whole or trimmed.
data Candidate {
  piece: Piece,               // without the frames at its ends that the old edit lacked
  places: List<Int>,          // the old pieces that it could be, counted among those that survive
  may_be_added: Bool = true,  // whether other candidates show all of its frames
}

fn candidates_in(cut: [Piece], matches: [List<Match>], surviving: [Int]) -> List<Candidate> {
  matches.filter_map(choices => {
    span = Span {
      first: try choices.map(each => each.span.first).min(),
      last: try choices.map(each => each.span.last).max(),
    }

    places = choices
      .filter(each => each.span == span)
      .map(each => surviving.partition_point(was => was < each.was))
    Candidate { piece: Piece(cut[choices[0].now].shot, span), places }
  })
}

fn distinct_frames(candidates: [Candidate]) -> Int {
  pieces = candidates.map(each => each.piece)
  pieces.sum(each => each.span.count()) - repeats(pieces).sum(each => each.span.count())
}

fn mark_repeats(edit candidates: List<Candidate>) {
  var repeated = Map.of(candidates, each => (each.piece.shot, FrameSet.of([])))
  for each in repeats(candidates.map(each => each.piece)) {
    repeated[candidates[each.now].piece.shot].add(each.span)
  }

  for edit each in candidates {
    each.may_be_added = repeated[each.piece.shot].gaps_in(each.piece.span).is_empty()
  }
}

// A candidate keeps a place only if those before it can fill the places from `first` up to there.
fn keep_reachable(edit candidates: List<Candidate>, first: Int, step: Int) {
  var next = Set.of([first])
  for edit each in candidates {
    each.places.retain(place => next.has(place))
    if not each.may_be_added { next = Set() }
    for place in each.places { next.add(place + step) }
  }
}

// Whether the old pieces may all be there in order, whole or trimmed, while the rest only repeat
// their frames. Trying every choice could take exponential time, so this rules out candidates until
// a frame is lost or no more can go. It can only err toward true, where the frames that have moved
// are each shown by several candidates.
fn may_be_only_trimmed(cut: [Piece], matches: [List<Match>]) -> Bool {
  surviving = surviving_in(matches)
  var candidates = candidates_in(cut, matches, surviving)
  frames = distinct_frames(candidates)
  loop {
    count = candidates.size
    mark_repeats(edit candidates)
    keep_reachable(edit candidates, 0, 1)
    candidates.reverse()
    keep_reachable(edit candidates, surviving.size - 1, -1)
    candidates.reverse()
    candidates.retain(each => not each.places.is_empty())
    if distinct_frames(candidates) < frames { return false }
    if candidates.size == count { return true }
  }
}

// Returns the indexes of the `suspects` that are in a stretch where nothing need have moved.
fn explained_by_trims(cut: [Piece], matches: [List<Match>], suspects: Set<Int>) -> Set<Int> {
  var explained = Set<Int>()
  for Stretch { start, end, .. } in stretches(matches) {
    own = List.filled_by(end - start, at => start + at).filter(now => suspects.has(now))
    if not own.is_empty() and may_be_only_trimmed(cut, matches[start..end]) {
      explained.extend(own)
    }
  }

  explained
}
