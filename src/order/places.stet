// Decides which pieces are out of place, and where each of those was before. Throughout, `kept`
// has the parts of a piece, or of each piece, that are in their old place.
part of order

// Returns the frames of each earlier piece that the pieces at these indexes have in its place.
fn frames_kept_by(indexes: [Int], kept: [List<Match>], earlier: [Piece]) -> List<FrameSet> {
  var held = List.filled(earlier.size, FrameSet.of([]))
  for now in indexes {
    for each in kept[now] { held[each.was].add(each.span) }
  }

  held
}

// Whether more of a piece's frames have kept their place than have left one. A frame has done
// neither if its old place is `filled` by another piece.
fn stays(choices: [Match], kept: [Match], filled: [FrameSet]) -> Bool {
  in_place = FrameSet.of(kept.map(each => each.span))
  gone = FrameSet.of(choices.flat_map(each => each.outside(filled).spans))
  in_place.count() > gone.without(in_place).count()
}

// Returns the indexes of the displaced pieces, and the frames of each old place that are taken.
fn find_displaced(
  earlier: [Piece],
  matches: [List<Match>],
  kept: [List<Match>],
) -> (List<Int>, List<FrameSet>) {
  // Until it's known which pieces stay, a frame is `shown` in its old place if any piece has it
  // there. But it's only `taken` if that piece stays, and otherwise it's free for another to have.
  all = List.filled_by(matches.size, now => now)
  shown = frames_kept_by(all, kept, earlier)
  is_staying = all.map(now => stays(matches[now], kept[now], shown))
  taken = frames_kept_by(all.filter(now => is_staying[now]), kept, earlier)

  // A piece with no free frame is new, or only repeats those that stay.
  displaced = all.filter(now => {
    not is_staying[now] and matches[now].any(each => not each.outside(taken).is_empty())
  })

  (displaced, taken)
}

// Gives a piece an old place for each of its frames that has one free, and returns its main one.
fn take_place(earlier: [Piece], choices: [Match], edit taken: [FrameSet]) -> Match? {
  claim if result is some(chosen) { choices.has(chosen) }

  // In a tie, a flashback came from a piece just like it, and not from the whole shot.
  likeliest = choices
    .filter(each => not each.outside(taken).is_empty())
    .sorted_by(each => (-each.outside(taken).count(), each.span != earlier[each.was].span))
  var placed = FrameSet.of([])
  for each in likeliest {
    frames = each.outside(taken).without(placed)
    taken[each.was].add_all(frames)
    placed.add_all(frames)
  }

  likeliest.first()
}

// Gives the `displaced` pieces the places that are free, and returns the main place of each that
// has moved. One that finds none left is a flashback of another, so it's reused and not moved.
fn place_displaced(
  displaced: [Int],
  earlier: [Piece],
  matches: [List<Match>],
  kept: [List<Match>],
  take taken: List<FrameSet>,
) -> List<Match> {
  claim every each in result {
    any choices in matches { choices.has(each) }
  }

  // The longest go first, so that a shot gets its old place and a new flashback of it doesn't.
  var found = List<Match>()
  for now in displaced.sorted_by(at => -FrameSet.of(matches[at].map(each => each.span)).count()) {
    // A piece stays after all if others have since taken the places that its frames left.
    has_moved = not stays(matches[now], kept[now], taken)
    if take_place(earlier, matches[now], edit taken) is some(place) and has_moved {
      found.push(place)
    }
  }

  found
}
