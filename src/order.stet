// Finds the pieces that have changed places or are shown again. Nothing here affects what's owed.
part order/matches, order/runs, order/places, order/trims

import ./episode { Piece, Work }
import ./frames { FrameSet, Span }

// A piece's index in the latest edit, and in the earlier order.
pub data Move { now: Int, was: Int }

// Stands in for a previous edit: each shot, whole, where the tracker first lists it.
pub fn of_tracker(tracker: [Work]) -> List<Piece> {
  whole = Span { first: Int.min_value(), last: Int.max_value() }
  Set.of(tracker.map(row => row.piece.shot)).keys().map(shot => Piece(shot, whole))
}

// Whether the pieces at these two indexes have a frame in common.
pub spec fn share_frames(earlier: [Piece], was: Int, cut: [Piece], now: Int) -> Bool {
  0 <= was < earlier.size
    and 0 <= now < cut.size
    and earlier[was].shot == cut[now].shot
    and earlier[was].span.first <= cut[now].span.last
    and cut[now].span.first <= earlier[was].span.last
}

// A piece has moved if it's out of order, unless it only repeats frames that others account for.
pub fn moves(earlier: [Piece], cut: [Piece]) -> List<Move> {
  claim every each in result { share_frames(earlier, each.was, cut, each.now) }

  matches = matches_of(earlier, cut)
  run = longest_run(matches)
  shown = frames_in_place(earlier, run, matches)
  var taken = frames_in_place(earlier, run, matches.filter(choices => stays(run, choices, shown)))

  // The longest go first, so that a shot gets its old place and a new flashback of it doesn't.
  displaced = matches
    .filter(choices => not stays(run, choices, shown))
    .sorted_by(choices => -FrameSet.of(choices.map(each => each.span)).count())
  var found = List<Move>()
  for choices in displaced {
    invariant every each in found { share_frames(earlier, each.was, cut, each.now) }

    // A piece stays after all if others have accounted for the frames that left their place.
    has_moved = not stays(run, choices, taken)
    if take_place(earlier, choices, edit taken) is some(place) and has_moved {
      found.push(Move { now: place.now, was: place.was })
    }
  }

  explained = explained_by_trims(cut, matches, Set.of(found.map(each => each.now)))
  found.filter(each => not explained.has(each.now)).sorted_by(each => each.now)
}

// Frames of the piece at index `now` that the edit has already shown.
pub data Repeat { now: Int, span: Span }

pub fn repeats(cut: [Piece]) -> List<Repeat> {
  var shown = Map<Text, FrameSet>(), found = List<Repeat>()
  for now, piece in cut {
    edit frames = shown.get_or_insert(piece.shot, FrameSet.of([]))
    for span in FrameSet.of([piece.span]).within(frames).spans { found.push(Repeat { now, span }) }
    frames.add(piece.span)
  }

  found
}
