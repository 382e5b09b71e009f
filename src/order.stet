// Finds the pieces that have changed places or are shown again. Nothing here affects what's owed.
part order/tracing, order/matches, order/runs, order/places, order/trims

import ./episode { Piece, Work }
import ./frames { FrameSet, Span }

// A piece's index in the latest edit, and in the earlier order.
pub data Move { now: Int, was: Int }

// Stands in for a previous edit: each shot, whole, where the tracker first lists it.
pub fn of_tracker(tracker: [Work]) -> List<Piece> {
  whole = Span { first: Int.min_value(), last: Int.max_value() }
  Set.of(tracker.map(row => row.piece.shot)).keys().map(shot => Piece(shot, whole))
}

// Whether the pieces at these two indexes have a frame in common.
pub spec fn share_frames(earlier: [Piece], was: Int, cut: [Piece], now: Int) -> Bool {
  0 <= was < earlier.size
    and 0 <= now < cut.size
    and earlier[was].shot == cut[now].shot
    and earlier[was].span.first <= cut[now].span.last
    and cut[now].span.first <= earlier[was].span.last
}

// Returns the pieces that have moved, in the latest edit's order. The aim is to explain that order
// with as few frames as possible, in five stages. Each names its files in order/.
//
// 1. Match each piece with the earlier ones that it may have come from. Where overlapping pieces
//    have only been reordered, they're traced whole, and otherwise by frame (tracing, matches).
// 2. Find the run of matches that keeps the most frames in their old order (runs). It decides which
//    parts of each piece have kept their place.
// 3. Let a piece stay if more of its frames have kept their place than have left one. Any other is
//    displaced, unless it has no old frame but those that the staying pieces hold (places).
// 4. Pass over each stretch of the edit that trims and new flashbacks explain (trims).
// 5. Give the other displaced pieces their old places, longest first. Each has moved, unless those
//    before it have accounted for its frames (places).
pub fn moves(earlier: [Piece], cut: [Piece]) -> List<Move> {
  claim every each in result { share_frames(earlier, each.was, cut, each.now) }

  tracings = tracings_of(earlier, cut)
  matches = matches_of(earlier, cut, tracings)
  run = longest_run(matches)
  kept = List.filled_by(cut.size, now => tracings[now].parts_in_place(now, matches[now], run))
  (displaced, taken) = find_displaced(earlier, matches, kept)
  unexplained = unexplained_by_trims(displaced, cut, matches)
  place_displaced(unexplained, earlier, matches, kept, taken)
    .map(place => Move { now: place.now, was: place.was })
    .sorted_by(each => each.now)
}

// Frames of the piece at index `now` that the edit has already shown.
pub data Repeat { now: Int, span: Span }

pub fn repeats(cut: [Piece]) -> List<Repeat> {
  var shown = Map<Text, FrameSet>(), found = List<Repeat>()
  for now, piece in cut {
    edit frames = shown.get_or_insert(piece.shot, FrameSet.of([]))
    for span in FrameSet.of([piece.span]).within(frames).spans { found.push(Repeat { now, span }) }
    frames.add(piece.span)
  }

  found
}
