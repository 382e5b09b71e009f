// Finds where a recut has only trimmed pieces and added flashbacks. The longest run can miss that,
// since a flashback may have more of an old piece's frames than its trimmed self does.
part of order

// The pieces of the latest edit at indexes `start..end`, and the last old place that they match.
data Stretch { start: Int, end: Int, last_was: Int }

// Divides the latest edit wherever all that's before also came before all that's after. No
// two stretches share an old piece, so each can be judged alone.
fn stretches(matches: [List<Match>]) -> List<Stretch> {
  var found = List<Stretch>()
  for now, choices in matches {
    first = choices.first() else continue
    var stretch = Stretch { start: now, end: now + 1, last_was: choices[choices.size - 1].was }
    while found.last() is some(before) and before.last_was >= first.was {
      stretch.start = before.start
      stretch.last_was = max(stretch.last_was, before.last_was)
      _ = found.pop()
    }

    found.push(stretch)
  }

  found
}

// A piece of the latest edit that may be an old one, whole or trimmed.
data Candidate {
  piece: Piece,               // without the frames at its ends that the old edit lacked
  places: List<Int>,          // the old pieces that it could be, counted among those that survive
  may_be_added: Bool = true,  // whether other candidates show all of its frames
}

fn candidates_in(cut: [Piece], matches: [List<Match>], surviving: [Int]) -> List<Candidate> {
  matches.filter_map(choices => {
    span = Span {
      first: try choices.map(each => each.span.first).min(),
      last: try choices.map(each => each.span.last).max(),
    }

    places = choices
      .filter(each => each.span == span)
      .map(each => surviving.partition_point(was => was < each.was))
    Candidate { piece: Piece(cut[choices[0].now].shot, span), places }
  })
}

fn distinct_frames(candidates: [Candidate]) -> Int {
  pieces = candidates.map(each => each.piece)
  pieces.sum(each => each.span.count()) - repeats(pieces).sum(each => each.span.count())
}

fn mark_repeats(edit candidates: List<Candidate>) {
  var repeated = Map.of(candidates, each => (each.piece.shot, FrameSet.of([])))
  for each in repeats(candidates.map(each => each.piece)) {
    repeated[candidates[each.now].piece.shot].add(each.span)
  }

  for edit each in candidates {
    each.may_be_added = repeated[each.piece.shot].gaps_in(each.piece.span).is_empty()
  }
}

table End | step: Int {
  front   | 1
  back    | -1
}

// Returns the index that's `distance` from this end of `size` items.
fn End.index(self, distance: Int, size: Int) -> Int {
  match self {
    :front => distance
    :back => size - 1 - distance
  }
}

// A candidate keeps a place only if the candidates between it and this end of the stretch can fill
// all the places on that side.
fn keep_reachable(edit candidates: List<Candidate>, from: End, place_count: Int) {
  var next = Set.of([from.index(0, place_count)])
  for distance in 0..candidates.size {
    edit each = candidates[from.index(distance, candidates.size)]
    each.places.retain(place => next.has(place))
    if not each.may_be_added { next = Set() }
    for place in each.places { next.add(place + from.step) }
  }
}

// Whether the old pieces may all be there in order, whole or trimmed, while the rest only repeat
// their frames. Trying every choice could take exponential time, so this rules out candidates until
// a frame is lost or no more can go. It can only err toward true, where the frames that have moved
// are each shown by several candidates.
fn may_be_only_trimmed(cut: [Piece], matches: [List<Match>]) -> Bool {
  surviving = surviving_in(matches)
  var candidates = candidates_in(cut, matches, surviving)
  frames = distinct_frames(candidates)
  loop {
    count = candidates.size
    mark_repeats(edit candidates)

    // Every place has to be filled, both before a candidate's and after it.
    keep_reachable(edit candidates, :front, surviving.size)
    keep_reachable(edit candidates, :back, surviving.size)
    candidates.retain(each => not each.places.is_empty())
    if distinct_frames(candidates) < frames { return false }
    if candidates.size == count { return true }
  }
}

// Returns the indexes of the `displaced` pieces that are in a stretch where something must have
// moved. They're given, and returned, in order.
fn unexplained_by_trims(displaced: [Int], cut: [Piece], matches: [List<Match>]) -> List<Int> {
  var unexplained = List<Int>()
  for Stretch { start, end, .. } in stretches(matches) {
    first = displaced.partition_point(now => now < start)
    own = displaced[first..displaced.partition_point(now => now < end)]
    if not own.is_empty() and not may_be_only_trimmed(cut, matches[start..end]) {
      unexplained.extend(own)
    }
  }

  unexplained
}
