// Finds the most frames that come in the same order in both edits.
part of order

// A run of matches that are in the same order in both. `before` is the index of the rest of it.
data Run { last: Match, frames: Int, before: Int? }

// Extends the run at index `before` by the frames of `last` that come after frame `reached`.
fn extend(runs: [Run], before: Int, last: Match, reached: Int) -> Run {
  gained = min(last.span.count(), last.span.last - reached)
  Run { last, frames: runs[before].frames + gained, before }
}

// Returns the longest run that adds `last` to one of the `best`, or to none.
fn run_to(last: Match, runs: [Run], best: [Int]) -> Run {
  start = best.partition_point(at => runs[at].last.end() < last.start())
  end = best.partition_point(at => runs[at].last.end() < last.end())
  before = best.get(start - 1)
  var longest = Run {
    last,
    frames: last.span.count() + (before.map(at => runs[at].frames) else 0),
    before,
  }

  // These end inside `last`, as when a shot is split with some frames in both halves.
  for at in best[start..end] {
    run = extend(runs, at, last, runs[at].last.span.last)
    if run.frames > longest.frames { longest = run }
  }

  longest
}

// Adds the run at index `new` to `best`, unless one there is as long and ends no later.
fn offer(runs: [Run], new: Int, edit best: List<Int>) {
  run = runs[new]
  rival = best.get(best.partition_point(at => runs[at].last.end() <= run.last.end()) - 1)
  if rival is some(at) and runs[at].frames >= run.frames { return }
  start = best.partition_point(at => runs[at].last.end() < run.last.end())
  best.remove_range(start, best.partition_point(at => runs[at].frames <= run.frames))
  best.insert(start, new)
}

// Returns the run with the most frames. Counting pieces instead would let a few short flashbacks
// outweigh the scene that they come from.
fn longest_run(matches: [List<Match>]) -> List<Match> {
  surviving = surviving_in(matches)

  // `best` has the runs that are worth extending. Each ends later and is longer than the last.
  var runs = List<Run>(), best = List<Int>()
  for choices in matches {
    first_new = runs.size
    for at, last in choices {
      var run = run_to(last, runs, best)

      // A piece has only one place in a run. So its matches only extend each other if it joins
      // earlier pieces that have nothing left between them.
      if choices.get(at - 1) is some(previous)
          and surviving[surviving.partition_point(was => was <= previous.was)] == last.was {
        joined = extend(runs, runs.size - 1, last, previous.span.last)
        if previous.span.last < last.span.last and joined.frames > run.frames { run = joined }
      }

      runs.push(run)
    }

    for new in first_new..runs.size { offer(runs, new, edit best) }
  }

  var found = List<Match>(), next = best.last()
  while next is some(at) {
    found.push(runs[at].last)
    next = runs[at].before
  }

  found.reversed()
}
