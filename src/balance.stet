// Squares the frames that one shot needs with one department's work on it.
import ./episode { Label, Work }
import ./frames { FrameSet }

// The frames of a shot that have to be finished, and those that are worth having.
pub data Demand { needed: FrameSet, kept: FrameSet }

// Some of the frames of a tracker row, which may be none.
pub data Job { work: Work, frames: FrameSet }

pub data Balance {
  rows: List<Work>,
  finished: FrameSet,    // needed, and finished
  scheduled: List<Job>,  // owed, and in an unfinished row
  new_work: FrameSet,    // owed, and in no row
  wasted: List<Job>,     // finished, and not kept
  dropped: List<Job>,    // unfinished, and not kept
  redone: List<Job>,     // unfinished and kept, but another row has finished them
  doubled: List<Job>,    // unfinished and kept, but another unfinished row goes on with them
}

pub spec fn times_listed(jobs: [Job], frame: Int) -> Int {
  jobs.count(job => job.frames.has(frame))
}

pub spec fn Balance.times_owed(self, frame: Int) -> Int {
  times_listed(@scheduled, frame) + if @new_work.has(frame) { 1 } else { 0 }
}

pub spec fn is_tracked(rows: [Work], frame: Int) -> Bool {
  any row in rows { row.piece.span.first <= frame <= row.piece.span.last }
}

pub spec fn is_finished(rows: [Work], frame: Int) -> Bool {
  any row in rows {
    row.status is :finished and row.piece.span.first <= frame <= row.piece.span.last
  }
}

fn frames_of(rows: [Work]) -> FrameSet {
  claim every frame: Int { result.has(frame) == is_tracked(rows, frame) }

  FrameSet.of(rows.map(row => row.piece.span))
}

// Returns each row's part of `frames`, whether or not other rows have the same ones.
fn parts_of(frames: FrameSet, rows: [Work]) -> List<Job> {
  claim every job in result { rows.has(job.work) }
  claim every row in rows {
    any job in result { job.work == row }
  }

  claim every job in result {
    every frame: Int {
      job.frames.has(frame) == (frames.has(frame) and job.work.piece.span.has(frame))
    }
  }

  rows.map(row => Job { work: row, frames: FrameSet.of([row.piece.span]).within(frames) })
}

fn frames_by_label(jobs: [Job]) -> Map<Label, FrameSet> {
  var held = Map<Label, FrameSet>()
  for job in jobs {
    held.get_or_insert(job.work.label(), FrameSet.of([])).add_all(job.frames)
  }

  held
}

// Returns the part of `frames` that each row loses to an earlier one when they're shared out.
// A row loses nothing to one that looks alike, or its artist would be told to go on and to stop.
fn lost_parts(frames: FrameSet, rows: [Work]) -> List<Job> {
  shares = share_out(frames, rows)
  held = frames_by_label(shares)
  shares.map(job => {
    lost = held[job.work.label()].gaps_in(job.work.piece.span).within(frames)
    Job { work: job.work, frames: lost }
  })
}

// Gives each of `frames` to the first row that has it, and returns a job for each row.
fn share_out(frames: FrameSet, rows: [Work]) -> List<Job> {
  claim every frame: Int {
    times_listed(result, frame) == if frames.has(frame) and is_tracked(rows, frame) { 1 } else { 0 }
  }

  var jobs = List<Job>(), seen = FrameSet.of([])
  for at, row in rows {
    invariant every frame: Int { seen.has(frame) == is_tracked(rows[..at], frame) }
    invariant every frame: Int {
      times_listed(jobs, frame) == if frames.has(frame) and seen.has(frame) { 1 } else { 0 }
    }

    jobs.push(Job { work: row, frames: seen.gaps_in(row.piece.span).within(frames) })
    seen.add(row.piece.span)
  }

  jobs
}

// `rows` are one department's rows for the shot, in the tracker's order.
pub fn square(demand: Demand, rows: [Work]) -> Balance {
  claim every frame: Int {
    result.finished.has(frame) == (demand.needed.has(frame) and is_finished(rows, frame))
  }

  claim every frame: Int {
    result.times_owed(frame)
      == if demand.needed.has(frame) and not is_finished(rows, frame) { 1 } else { 0 }
  }

  claim every frame: Int {
    result.new_work.has(frame) == (demand.needed.has(frame) and not is_tracked(rows, frame))
  }

  claim every frame: Int {
    times_listed(result.wasted, frame)
      == if is_finished(rows, frame) and not demand.kept.has(frame) { 1 } else { 0 }
  }

  // Each unfinished row is told to drop all of its frames that aren't kept, and no others.
  claim every row in rows {
    row.status is :finished or any job in result.dropped { job.work == row }
  }

  claim every job in result.dropped {
    every frame: Int {
      job.frames.has(frame) == (job.work.piece.span.has(frame) and not demand.kept.has(frame))
    }
  }

  finished = rows.filter(row => row.status is :finished)
  done = frames_of(finished)
  tracked = frames_of(rows)

  // Where rows overlap, work that has begun goes on rather than work that's only planned.
  unfinished =
    rows.filter(row => row.status is :ongoing) + rows.filter(row => row.status is :planned)
  Balance {
    rows,
    finished: demand.needed.within(done),
    scheduled: share_out(demand.needed.without(done), unfinished),
    new_work: demand.needed.without(tracked),
    wasted: share_out(done.without(demand.kept), finished),
    dropped: parts_of(tracked.without(demand.kept), unfinished),
    redone: parts_of(demand.kept.within(done), unfinished),
    doubled: lost_parts(demand.kept.without(done), unfinished),
  }
}
