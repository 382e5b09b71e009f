// Squares the frames that one shot needs with one department's work on it.
import ./episode { Label, Work }
import ./frames { FrameSet }

// The frames of a shot that have to be finished, and those that are worth having.
pub data Demand { needed: FrameSet, kept: FrameSet }

// Some of the frames of a tracker row, which may be none.
pub type Job { pub readonly work: Work, pub readonly frames: FrameSet }
  claim every frame: Int {
    if @frames.has(frame) { @work.piece.span.has(frame) }
  }

pub type Balance {
  pub readonly rows: List<Work>,
  pub readonly finished: FrameSet,    // needed, and finished
  pub readonly scheduled: List<Job>,  // owed, and in an unfinished row
  pub readonly new_work: FrameSet,    // owed, and in no row
  pub readonly wasted: List<Job>,     // finished, and not kept
  pub readonly dropped: List<Job>,    // unfinished, and not kept
  pub readonly redone: List<Job>,     // unfinished and kept, but another row has finished them
  pub readonly doubled: List<Job>,    // unfinished and kept, but another row goes on with them
}
  // Frames are only listed under one of these rows, which has the right status.
  claim every job in @wasted { @rows.has(job.work) and job.work.status is :finished }
  claim are_open(@scheduled, @rows) and are_open(@dropped, @rows)
  claim are_open(@redone, @rows) and are_open(@doubled, @rows)
  claim every frame: Int { not (@new_work.has(frame) and is_tracked(@rows, frame)) }
  // "Already finished" and "scheduled twice" are true.
  claim every job in @redone {
    every frame: Int {
      if job.frames.has(frame) { is_finished(@rows, frame) }
    }
  }
  claim every job in @doubled {
    every frame: Int {
      if job.frames.has(frame) { is_open_elsewhere(@rows, job.work, frame) }
    }
  }
  // No needed frame is left to be drawn again, or by two artists.
  claim every row in @rows {
    every frame: Int {
      if is_open(row, frame) and @finished.has(frame) { lists(@redone, row, frame) }
    }
  }
  claim every row in @rows {
    every job in @scheduled {
      every frame: Int {
        if is_open(row, frame) and job.frames.has(frame) and not look_alike(job.work, row) {
          lists(@doubled, row, frame)
        }
      }
    }
  }
  // Nobody is told to stop a frame that they're scheduled for.
  claim never_clash(@scheduled, @dropped)
  claim never_clash(@scheduled, @redone)
  claim never_clash(@scheduled, @doubled)

pub spec fn is_open(row: Work, frame: Int) -> Bool {
  row.status is not :finished and row.piece.span.first <= frame <= row.piece.span.last
}

pub spec fn lists(jobs: [Job], row: Work, frame: Int) -> Bool {
  any job in jobs { job.work == row and job.frames.has(frame) }
}

pub spec fn are_open(jobs: [Job], rows: [Work]) -> Bool {
  every job in jobs { rows.has(job.work) and job.work.status is not :finished }
}

pub spec fn look_alike(a: Work, b: Work) -> Bool {
  a.artist == b.artist and a.piece.name == b.piece.name
}

pub spec fn is_open_elsewhere(rows: [Work], own: Work, frame: Int) -> Bool {
  any row in rows { is_open(row, frame) and not look_alike(row, own) }
}

pub spec fn never_clash(going: [Job], stopping: [Job]) -> Bool {
  every a in going {
    every b in stopping {
      every frame: Int {
        not (look_alike(a.work, b.work) and a.frames.has(frame) and b.frames.has(frame))
      }
    }
  }
}

pub spec fn times_listed(jobs: [Job], frame: Int) -> Int {
  jobs.count(job => job.frames.has(frame))
}

pub spec fn Balance.times_owed(self, frame: Int) -> Int {
  times_listed(@scheduled, frame) + if @new_work.has(frame) { 1 } else { 0 }
}

pub spec fn is_tracked(rows: [Work], frame: Int) -> Bool {
  any row in rows { row.piece.span.first <= frame <= row.piece.span.last }
}

pub spec fn is_finished(rows: [Work], frame: Int) -> Bool {
  any row in rows {
    row.status is :finished and row.piece.span.first <= frame <= row.piece.span.last
  }
}

fn frames_of(rows: [Work]) -> FrameSet {
  claim every frame: Int { result.has(frame) == is_tracked(rows, frame) }

  FrameSet.of(rows.map(row => row.piece.span))
}

// Returns each row's part of `frames`, whether or not other rows have the same ones.
fn parts_of(frames: FrameSet, rows: [Work]) -> List<Job> {
  claim every job in result { rows.has(job.work) }
  claim every row in rows {
    any job in result { job.work == row }
  }

  claim every job in result {
    every frame: Int {
      job.frames.has(frame) == (frames.has(frame) and job.work.piece.span.has(frame))
    }
  }

  rows.map(row => Job { work: row, frames: FrameSet.of([row.piece.span]).within(frames) })
}

spec fn is_held(jobs: [Job], label: Label, frame: Int) -> Bool {
  any job in jobs { job.work.label() == label and job.frames.has(frame) }
}

fn frames_by_label(jobs: [Job]) -> Map<Label, FrameSet> {
  claim every job in jobs { result.has(job.work.label()) }
  claim every label, frames in result {
    every frame: Int { frames.has(frame) == is_held(jobs, label, frame) }
  }

  var held = Map<Label, FrameSet>()
  for at, job in jobs {
    invariant every each in jobs[..at] { held.has(each.work.label()) }
    invariant every label, frames in held {
      every frame: Int { frames.has(frame) == is_held(jobs[..at], label, frame) }
    }

    held.get_or_insert(job.work.label(), FrameSet.of([])).add_all(job.frames)
  }

  held
}

// Returns the part of `frames` that each row loses to an earlier one when they're shared out.
// A row loses nothing to one that looks alike, or its artist would be told to go on and to stop.
fn lost_parts(frames: FrameSet, rows: [Work]) -> List<Job> {
  proved require every row in rows { row.status is not :finished }

  claim result.size == rows.size
  claim every at, job in result { job.work == rows[at] }
  claim every job in result {
    every frame: Int {
      job.frames.has(frame)
        == (frames.has(frame)
          and job.work.piece.span.has(frame)
          and not any at, row in rows { is_first(rows, at, frame) and look_alike(row, job.work) })
    }
  }

  claim every job in result {
    every frame: Int {
      if job.frames.has(frame) { is_open_elsewhere(rows, job.work, frame) }
    }
  }

  prove every frame: Int {
    if is_tracked(rows, frame) {
      any at in 0..rows.size { is_first(rows, at, frame) }
    }
  }

  shares = share_out(frames, rows)

  // In this order, spans are mostly added at the end of their set, and little has to shift.
  in_order = shares.sorted_by(job => job.work.piece.span.first)
  held = frames_by_label(in_order)
  prove every label: Label {
    every frame: Int {
      is_held(in_order, label, frame) == is_held(shares, label, frame)
    }
  }

  shares.map(job => {
    lost = held[job.work.label()].gaps_in(job.work.piece.span).within(frames)
    Job { work: job.work, frames: lost }
  })
}

// Whether the row at this index is the first that has the frame.
spec fn is_first(rows: [Work], at: Int, frame: Int) -> Bool {
  0 <= at < rows.size and rows[at].piece.span.has(frame) and not is_tracked(rows[..at], frame)
}

// Gives each of `frames` to the first row that has it, and returns a job for each row.
fn share_out(frames: FrameSet, rows: [Work]) -> List<Job> {
  claim every frame: Int {
    times_listed(result, frame) == if frames.has(frame) and is_tracked(rows, frame) { 1 } else { 0 }
  }

  claim result.size == rows.size
  claim every at, job in result { job.work == rows[at] }
  claim every at, job in result {
    every frame: Int {
      job.frames.has(frame) == (frames.has(frame) and is_first(rows, at, frame))
    }
  }

  var jobs = List<Job>(), seen = FrameSet.of([])
  for at, row in rows {
    invariant every frame: Int { seen.has(frame) == is_tracked(rows[..at], frame) }
    invariant every frame: Int {
      times_listed(jobs, frame) == if frames.has(frame) and seen.has(frame) { 1 } else { 0 }
    }

    invariant jobs.size == at

    jobs.push(Job { work: row, frames: seen.gaps_in(row.piece.span).within(frames) })
    seen.add(row.piece.span)
  }

  jobs
}

// `rows` are one department's rows for the shot, in the tracker's order.
pub fn square(demand: Demand, rows: [Work]) -> Balance {
  proved require every frame: Int {
    if demand.needed.has(frame) { demand.kept.has(frame) }
  }

  claim result.rows == rows
  claim every frame: Int {
    result.finished.has(frame) == (demand.needed.has(frame) and is_finished(rows, frame))
  }

  claim every frame: Int {
    result.times_owed(frame)
      == if demand.needed.has(frame) and not is_finished(rows, frame) { 1 } else { 0 }
  }

  claim every frame: Int {
    result.new_work.has(frame) == (demand.needed.has(frame) and not is_tracked(rows, frame))
  }

  claim every frame: Int {
    times_listed(result.wasted, frame)
      == if is_finished(rows, frame) and not demand.kept.has(frame) { 1 } else { 0 }
  }

  // Each unfinished row is told to drop all of its frames that aren't kept, and no others.
  claim every row in rows {
    row.status is :finished or any job in result.dropped { job.work == row }
  }

  claim every job in result.dropped {
    every frame: Int {
      job.frames.has(frame) == (job.work.piece.span.has(frame) and not demand.kept.has(frame))
    }
  }

  finished = rows.filter(row => row.status is :finished)
  done = frames_of(finished)
  tracked = frames_of(rows)

  // Where rows overlap, work that has begun goes on rather than work that's only planned.
  unfinished =
    rows.filter(row => row.status is :ongoing) + rows.filter(row => row.status is :planned)
  prove every row in unfinished { rows.has(row) and row.status is not :finished }
  prove every row in rows { row.status is :finished or unfinished.has(row) }
  prove every frame: Int { done.has(frame) == is_finished(rows, frame) }
  scheduled = share_out(demand.needed.without(done), unfinished)
  doubled = lost_parts(demand.kept.without(done), unfinished)
  prove never_clash(scheduled, doubled)
  prove every job in doubled {
    every frame: Int {
      if job.frames.has(frame) { is_open_elsewhere(rows, job.work, frame) }
    }
  }

  prove every at, row in unfinished {
    every job in scheduled {
      every frame: Int {
        if is_open(row, frame) and job.frames.has(frame) and not look_alike(job.work, row) {
          doubled[at].work == row and doubled[at].frames.has(frame)
        }
      }
    }
  }

  prove every row in rows {
    every job in scheduled {
      every frame: Int {
        if is_open(row, frame) and job.frames.has(frame) and not look_alike(job.work, row) {
          lists(doubled, row, frame)
        }
      }
    }
  }

  Balance {
    rows,
    finished: demand.needed.within(done),
    scheduled,
    new_work: demand.needed.without(tracked),
    wasted: share_out(done.without(demand.kept), finished),
    dropped: parts_of(tracked.without(demand.kept), unfinished),
    redone: parts_of(demand.kept.within(done), unfinished),
    doubled,
  }
}
