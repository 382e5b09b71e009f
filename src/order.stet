// Finds the pieces that have changed places or are shown again. Nothing here affects what's owed.
part trims

import ./episode { Piece, Work }
import ./frames { FrameSet, Span }

// A piece's index in the latest edit, and in the earlier order.
pub data Move { now: Int, was: Int }

// Frames that a piece of the latest edit shares with a piece of the earlier order.
data Match { now: Int, was: Int, span: Span, is_intact: Bool }

// Where those frames began and ended in the earlier order.
fn Match.start(self) -> (Int, Int) { (@was, @span.first) }
fn Match.end(self) -> (Int, Int) { (@was, @span.last) }

// `held` has some frames of each earlier piece. Returns those of this match that it lacks.
fn Match.outside(self, held: [FrameSet]) -> FrameSet { held[@was].gaps_in(@span) }

// Stands in for a previous edit: each shot, whole, where the tracker first lists it.
pub fn of_tracker(tracker: [Work]) -> List<Piece> {
  whole = Span { first: Int.min_value(), last: Int.max_value() }
  Set.of(tracker.map(row => row.piece.shot)).keys().map(shot => Piece(shot, whole))
}

// Whether the pieces at these two indexes have a frame in common.
pub spec fn share_frames(earlier: [Piece], was: Int, cut: [Piece], now: Int) -> Bool {
  0 <= was < earlier.size
    and 0 <= now < cut.size
    and earlier[was].shot == cut[now].shot
    and earlier[was].span.first <= cut[now].span.last
    and cut[now].span.first <= earlier[was].span.last
}

// What a piece shows, whatever its edit calls it.
data Footage { shot: Text, span: Span }

fn Footage.of(piece: Piece) -> Footage { Footage { shot: piece.shot, span: piece.span } }

// Gathers the footage that overlaps, directly or through other footage.
fn overlapping_groups(all: [Footage]) -> List<List<Footage>> {
  var groups = List<List<Footage>>(), reached = 0
  for each in all.sorted_by(each => (each.shot[..], each.span.first)) {
    if edit groups.last() is some(group)
        and group[0].shot == each.shot
        and each.span.first <= reached {
      group.push(each)
      reached = max(reached, each.span.last)
    } else {
      groups.push([each])
      reached = each.span.last
    }
  }

  groups
}

// A group of pieces is intact if both edits have each of them equally often. Nothing in it has been
// trimmed, split, joined or repeated, so each piece can only have come from an identical one.
fn intact_footage(earlier: [Piece], cut: [Piece]) -> Set<Footage> {
  var gained = Map<Footage, Int>()
  for piece in earlier { gained.get_or_insert(Footage.of(piece), 0) -= 1 }
  for piece in cut { gained.get_or_insert(Footage.of(piece), 0) += 1 }
  var intact = Set<Footage>()
  for group in overlapping_groups(gained.keys()) {
    if group.all(each => gained[each] == 0) { intact.extend(group) }
  }

  intact
}

// Returns the matches of each piece of `cut`.
fn matches_of(earlier: [Piece], cut: [Piece]) -> List<List<Match>> {
  claim every choices in result {
    every each in choices { share_frames(earlier, each.was, cut, each.now) }
  }

  places = List.filled_by(earlier.size, at => at).group_by(at => earlier[at].shot)
  intact = intact_footage(earlier, cut)
  List.filled_by(cut.size, now => {
    is_intact = intact.has(Footage.of(cut[now]))
    (places.get(cut[now].shot) else []).filter_map(was => {
      span = try earlier[was].span.shared_with(cut[now].span)
      if is_intact and earlier[was].span != cut[now].span { return none }
      Match { now, was, span, is_intact }
    })
  })
}

// A run of matches that are in the same order in both. `before` is the index of the rest of it.
data Run { last: Match, frames: Int, before: Int? }

// Extends the run at index `before` by the frames of `last` that come after frame `reached`.
fn extend(runs: [Run], before: Int, last: Match, reached: Int) -> Run {
  gained = min(last.span.count(), last.span.last - reached)
  Run { last, frames: runs[before].frames + gained, before }
}

// Returns the longest run that adds `last` to one of the `best`, or to none.
fn run_to(last: Match, runs: [Run], best: [Int]) -> Run {
  start = best.partition_point(at => runs[at].last.end() < last.start())
  end = best.partition_point(at => runs[at].last.end() < last.end())
  before = best.get(start - 1)
  var longest = Run {
    last,
    frames: last.span.count() + (before.map(at => runs[at].frames) else 0),
    before,
  }

  // These end inside `last`, as when a shot is split with some frames in both halves.
  for at in best[start..end] {
    run = extend(runs, at, last, runs[at].last.span.last)
    if run.frames > longest.frames { longest = run }
  }

  longest
}

// Adds the run at index `new` to `best`, unless one there is as long and ends no later.
fn offer(runs: [Run], new: Int, edit best: List<Int>) {
  run = runs[new]
  rival = best.get(best.partition_point(at => runs[at].last.end() <= run.last.end()) - 1)
  if rival is some(at) and runs[at].frames >= run.frames { return }
  start = best.partition_point(at => runs[at].last.end() < run.last.end())
  best.remove_range(start, best.partition_point(at => runs[at].frames <= run.frames))
  best.insert(start, new)
}

// Returns the indexes of the earlier pieces that have a match, in order.
fn surviving_in(matches: [List<Match>]) -> List<Int> {
  Set.of(matches.flat_map(choices => choices.map(each => each.was))).keys().sorted()
}

// Returns the run with the most frames. Counting pieces instead would let a few short flashbacks
// outweigh the scene that they come from.
fn longest_run(matches: [List<Match>]) -> List<Match> {
  surviving = surviving_in(matches)

  // `best` has the runs that are worth extending. Each ends later and is longer than the last.
  var runs = List<Run>(), best = List<Int>()
  for choices in matches {
    first_new = runs.size
    for at, last in choices {
      var run = run_to(last, runs, best)

      // A piece has only one place in a run. So its matches only extend each other if it joins
      // earlier pieces that have nothing left between them.
      if choices.get(at - 1) is some(previous)
          and surviving[surviving.partition_point(was => was <= previous.was)] == last.was {
        joined = extend(runs, runs.size - 1, last, previous.span.last)
        if previous.span.last < last.span.last and joined.frames > run.frames { run = joined }
      }

      runs.push(run)
    }

    for new in first_new..runs.size { offer(runs, new, edit best) }
  }

  var found = List<Match>(), next = best.last()
  while next is some(at) {
    found.push(runs[at].last)
    next = runs[at].before
  }

  found.reversed()
}

// Returns the frames of a match that lie between its neighbors in `run`. They may overlap those, as
// split pieces can. But an intact piece is only in place if it's in the run.
fn part_in_place(run: [Match], found: Match) -> Span? {
  at = run.partition_point(each => each.now < found.now)
  if found.is_intact and run.get(at) != found { return none }
  before = run.get(at - 1) else found
  after = run.get(run.partition_point(each => each.now <= found.now)) else found
  start = max(found.start(), before.start())
  end = min(found.end(), after.end())
  if start <= end { Span { first: start.1, last: end.1 } } else { none }
}

// Returns the frames of each earlier piece that `matches` show in their old place.
fn frames_in_place(earlier: [Piece], run: [Match], matches: [List<Match>]) -> List<FrameSet> {
  var shown = List.filled(earlier.size, FrameSet.of([]))
  for choices in matches {
    for each in choices {
      if part_in_place(run, each) is some(span) { shown[each.was].add(span) }
    }
  }

  shown
}

// Whether more of a piece's frames have kept their place than have left one. A frame that's `shown`
// in its old place by another piece has done neither.
fn stays(run: [Match], choices: [Match], shown: [FrameSet]) -> Bool {
  kept = FrameSet.of(choices.filter_map(each => part_in_place(run, each)))
  gone = FrameSet.of(choices.flat_map(each => each.outside(shown).spans))
  kept.count() > gone.without(kept).count()
}

// Gives a piece an old place for each of its frames that has one free, and returns its main one.
fn take_place(earlier: [Piece], choices: [Match], edit taken: [FrameSet]) -> Match? {
  claim if result is some(chosen) { choices.has(chosen) }

  // In a tie, a flashback came from a piece just like it, and not from the whole shot.
  likeliest = choices
    .filter(each => not each.outside(taken).is_empty())
    .sorted_by(each => (-each.outside(taken).count(), each.span != earlier[each.was].span))
  var placed = FrameSet.of([])
  for each in likeliest {
    frames = each.outside(taken).without(placed)
    taken[each.was].add_all(frames)
    placed.add_all(frames)
  }

  likeliest.first()
}

// A piece has moved if it's out of order, unless it only repeats frames that others account for.
pub fn moves(earlier: [Piece], cut: [Piece]) -> List<Move> {
  claim every each in result { share_frames(earlier, each.was, cut, each.now) }

  matches = matches_of(earlier, cut)
  run = longest_run(matches)
  shown = frames_in_place(earlier, run, matches)
  var taken = frames_in_place(earlier, run, matches.filter(choices => stays(run, choices, shown)))

  // The longest go first, so that a shot gets its old place and a new flashback of it doesn't.
  displaced = matches
    .filter(choices => not stays(run, choices, shown))
    .sorted_by(choices => -FrameSet.of(choices.map(each => each.span)).count())
  var found = List<Move>()
  for choices in displaced {
    invariant every each in found { share_frames(earlier, each.was, cut, each.now) }

    // A piece stays after all if others have accounted for the frames that left their place.
    has_moved = not stays(run, choices, taken)
    if take_place(earlier, choices, edit taken) is some(place) and has_moved {
      found.push(Move { now: place.now, was: place.was })
    }
  }

  explained = explained_by_trims(cut, matches, Set.of(found.map(each => each.now)))
  found.filter(each => not explained.has(each.now)).sorted_by(each => each.now)
}

// Frames of the piece at index `now` that the edit has already shown.
pub data Repeat { now: Int, span: Span }

pub fn repeats(cut: [Piece]) -> List<Repeat> {
  var shown = Map<Text, FrameSet>(), found = List<Repeat>()
  for now, piece in cut {
    edit frames = shown.get_or_insert(piece.shot, FrameSet.of([]))
    for span in FrameSet.of([piece.span]).within(frames).spans { found.push(Repeat { now, span }) }
    frames.add(piece.span)
  }

  found
}
