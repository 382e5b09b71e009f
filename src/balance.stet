// Squares the frames that one shot needs with one department's work on it.
import ./episode { Label, Work }
import ./frames { FrameSet }

// The frames of a shot that have to be finished, and those that are worth having.
pub data Demand { needed: FrameSet, kept: FrameSet }

// Some of the frames of a tracker row, which may be none.
pub type Job { pub readonly work: Work, pub readonly frames: FrameSet }
  claim every frame: Int {
    if @frames.has(frame) { @work.piece.span.has(frame) }
  }

pub type Balance {
  pub readonly rows: List<Work>,
  pub readonly finished: FrameSet,    // needed, finished and not sent back
  pub readonly scheduled: List<Job>,  // owed, and in an unfinished row
  pub readonly new_work: FrameSet,    // owed, and in no row
  pub readonly wasted: List<Job>,     // in a finished row, and not kept
  pub readonly dropped: List<Job>,    // unfinished, and not kept
  pub readonly redone: List<Job>,     // unfinished and kept, but another row has finished them
  pub readonly doubled: List<Job>,    // unfinished and kept, but another row goes on with them
}
  // Frames are only listed under one of these rows, which has the right status.
  claim every job in @wasted { @rows.has(job.work) and job.work.status is :finished }
  claim are_open(@scheduled, @rows) and are_open(@dropped, @rows)
  claim are_open(@redone, @rows) and are_open(@doubled, @rows)
  claim every frame: Int { not (@new_work.has(frame) and is_tracked(@rows, frame)) }
  // "Already finished" and "scheduled twice" are true.
  claim every job in @redone {
    every frame: Int {
      if job.frames.has(frame) { is_finished(@rows, frame) }
    }
  }
  claim every job in @doubled {
    every frame: Int {
      if job.frames.has(frame) { is_open_elsewhere(@rows, job.work, frame) }
    }
  }
  // No needed frame is left to be drawn again, or by two artists.
  claim every row in @rows {
    every frame: Int {
      if is_open(row, frame) and @finished.has(frame) { lists(@redone, row, frame) }
    }
  }
  claim lists_losers(@doubled, @rows, @scheduled)
  // A frame that's been sent back only goes on under a retake.
  claim every job in @scheduled {
    every frame: Int {
      if job.frames.has(frame) and awaits_retake(@rows, frame) { job.work.status is :retake }
    }
  }
  // Nobody is told to stop a frame that they're scheduled for.
  claim never_clash(@scheduled, @dropped)
  claim never_clash(@scheduled, @redone)
  claim never_clash(@scheduled, @doubled)
  // Nobody is told twice to stop a frame.
  claim every label: Label {
    every frame: Int {
      times_under(@dropped, label, frame)
          + times_under(@redone, label, frame)
          + times_under(@doubled, label, frame)
        <= 1
    }
  }

pub spec fn is_open(row: Work, frame: Int) -> Bool {
  row.status is not :finished and row.piece.span.first <= frame <= row.piece.span.last
}

// Whether the frame is listed under the row's artist and name.
pub spec fn lists(jobs: [Job], row: Work, frame: Int) -> Bool {
  any job in jobs { look_alike(job.work, row) and job.frames.has(frame) }
}

// Whether `stopping` lists each frame of an open row that goes on under another artist or name.
pub spec fn lists_losers(stopping: [Job], rows: [Work], going: [Job]) -> Bool {
  every row in rows {
    every job in going {
      every frame: Int {
        if is_open(row, frame) and job.frames.has(frame) and not look_alike(job.work, row) {
          lists(stopping, row, frame)
        }
      }
    }
  }
}

pub spec fn are_open(jobs: [Job], rows: [Work]) -> Bool {
  every job in jobs { rows.has(job.work) and job.work.status is not :finished }
}

pub spec fn look_alike(a: Work, b: Work) -> Bool {
  a.artist == b.artist and a.piece.name == b.piece.name
}

pub spec fn is_open_elsewhere(rows: [Work], own: Work, frame: Int) -> Bool {
  any row in rows { is_open(row, frame) and not look_alike(row, own) }
}

pub spec fn never_clash(going: [Job], stopping: [Job]) -> Bool {
  every a in going {
    every b in stopping {
      every frame: Int {
        not (look_alike(a.work, b.work) and a.frames.has(frame) and b.frames.has(frame))
      }
    }
  }
}

pub spec fn times_listed(jobs: [Job], frame: Int) -> Int {
  jobs.count(job => job.frames.has(frame))
}

pub spec fn times_under(jobs: [Job], label: Label, frame: Int) -> Int {
  jobs.count(job => job.work.label() == label and job.frames.has(frame))
}

pub spec fn Balance.times_owed(self, frame: Int) -> Int {
  times_listed(@scheduled, frame) + if @new_work.has(frame) { 1 } else { 0 }
}

pub spec fn is_tracked(rows: [Work], frame: Int) -> Bool {
  any row in rows { row.piece.span.first <= frame <= row.piece.span.last }
}

spec fn was_finished(rows: [Work], frame: Int) -> Bool {
  any row in rows {
    row.status is :finished and row.piece.span.first <= frame <= row.piece.span.last
  }
}

pub spec fn awaits_retake(rows: [Work], frame: Int) -> Bool {
  any row in rows {
    row.status is :retake and row.piece.span.first <= frame <= row.piece.span.last
  }
}

pub spec fn is_finished(rows: [Work], frame: Int) -> Bool {
  was_finished(rows, frame) and not awaits_retake(rows, frame)
}

fn frames_of(rows: [Work]) -> FrameSet {
  claim every frame: Int { result.has(frame) == is_tracked(rows, frame) }

  FrameSet.of(rows.map(row => row.piece.span))
}

spec fn is_held(rows: [Work], label: Label, frame: Int) -> Bool {
  any row in rows { row.label() == label and row.piece.span.has(frame) }
}

// Whether the row at this index has the frame, and no earlier one that looks alike does.
spec fn is_first_alike(rows: [Work], at: Int, frame: Int) -> Bool {
  0 <= at < rows.size
    and rows[at].piece.span.has(frame)
    and not is_held(rows[..at], rows[at].label(), frame)
}

// Gives each of `frames` to the first row that has it under each label. Returns a job for each row.
fn share_by_label(frames: FrameSet, rows: [Work]) -> List<Job> {
  claim every label: Label {
    every frame: Int {
      times_under(result, label, frame) == Int(frames.has(frame) and is_held(rows, label, frame))
    }
  }

  claim result.size == rows.size
  claim every at, job in result { job.work == rows[at] }
  claim every at, job in result {
    every frame: Int {
      job.frames.has(frame) == (frames.has(frame) and is_first_alike(rows, at, frame))
    }
  }

  claim every row in rows {
    every frame: Int {
      if frames.has(frame) and row.piece.span.has(frame) { lists(result, row, frame) }
    }
  }

  var jobs = List<Job>(), given = Map<Label, FrameSet>()
  for at, row in rows {
    invariant every label: Label {
      every frame: Int {
        (given.get(label) is some(set) and set.has(frame))
          == (frames.has(frame) and is_held(rows[..at], label, frame))
      }
    }

    invariant every label: Label {
      every frame: Int {
        times_under(jobs, label, frame)
          == Int(frames.has(frame) and is_held(rows[..at], label, frame))
      }
    }

    invariant jobs.size == at

    edit held = given.get_or_insert(row.label(), FrameSet.of([]))
    share = held.gaps_in(row.piece.span).within(frames)
    held.add_all(share)
    jobs.push(Job { work: row, frames: share })
  }

  jobs
}

// Returns the part of `frames` that each row has lost in their `shares`. It leaves out what an
// earlier row with the same label has, since the artist is already told to go on with that or stop.
fn lost_parts(frames: FrameSet, rows: [Work], shares: [Job]) -> List<Job> {
  proved require every row in rows { row.status is not :finished }
  proved require are_shares(shares, frames, rows)

  claim are_open(result, rows) and never_clash(shares, result)
  claim every label: Label {
    every frame: Int { times_under(result, label, frame) <= Int(frames.has(frame)) }
  }

  claim every job in result {
    every frame: Int {
      if job.frames.has(frame) {
        frames.has(frame) and is_open_elsewhere(rows, job.work, frame)
      }
    }
  }

  claim lists_losers(result, rows, shares)

  parts = share_by_label(frames, rows)
  lost = List.filled_by(rows.size, at => {
    Job { work: rows[at], frames: parts[at].frames.without(shares[at].frames) }
  })

  prove every label: Label {
    every frame: Int {
      times_under(lost, label, frame) <= times_under(parts, label, frame)
    }
  } by {
    less_is_listed_no_more_often(lost, parts, label, frame)
  }

  lost
}

proof fn less_is_listed_no_more_often(less: [Job], jobs: [Job], label: Label, frame: Int) {
  require less.size == jobs.size
  require every at, job in less {
    job.work == jobs[at].work and if job.frames.has(frame) { jobs[at].frames.has(frame) }
  }

  claim times_under(less, label, frame) <= times_under(jobs, label, frame)

  if jobs.size > 0 {
    less_is_listed_no_more_often(less[..less.size - 1], jobs[..jobs.size - 1], label, frame)
  }
}

// Returns each job's part of `frames`.
fn parts_of(frames: FrameSet, jobs: [Job]) -> List<Job> {
  claim every frame: Int {
    times_listed(result, frame) == if frames.has(frame) { times_listed(jobs, frame) } else { 0 }
  }

  claim result.size == jobs.size
  claim every at, job in result { job.work == jobs[at].work }
  claim every at, job in result {
    every frame: Int {
      job.frames.has(frame) == (frames.has(frame) and jobs[at].frames.has(frame))
    }
  }

  jobs.map(job => Job { work: job.work, frames: job.frames.within(frames) })
}

// Whether the row at this index is the first that has the frame.
spec fn is_first(rows: [Work], at: Int, frame: Int) -> Bool {
  0 <= at < rows.size and rows[at].piece.span.has(frame) and not is_tracked(rows[..at], frame)
}

spec fn are_shares(jobs: [Job], frames: FrameSet, rows: [Work]) -> Bool {
  jobs.size == rows.size
    and (every at, job in jobs { job.work == rows[at] })
    and every at, job in jobs {
      every frame: Int {
        job.frames.has(frame) == (frames.has(frame) and is_first(rows, at, frame))
      }
    }
}

// Gives each of `frames` to the first row that has it, and returns a job for each row.
fn share_out(frames: FrameSet, rows: [Work]) -> List<Job> {
  claim every frame: Int {
    times_listed(result, frame) == if frames.has(frame) and is_tracked(rows, frame) { 1 } else { 0 }
  }

  claim are_shares(result, frames, rows)

  var jobs = List<Job>(), seen = FrameSet.of([])
  for at, row in rows {
    invariant every frame: Int { seen.has(frame) == is_tracked(rows[..at], frame) }
    invariant every frame: Int {
      times_listed(jobs, frame) == if frames.has(frame) and seen.has(frame) { 1 } else { 0 }
    }

    jobs.push(Job { work: row, frames: seen.gaps_in(row.piece.span).within(frames) })
    seen.add(row.piece.span)
  }

  jobs
}

// `rows` are one department's rows for the shot, in the tracker's order.
pub fn square(demand: Demand, rows: [Work]) -> Balance {
  proved require every frame: Int {
    if demand.needed.has(frame) { demand.kept.has(frame) }
  }

  claim result.rows == rows
  claim every frame: Int {
    result.finished.has(frame) == (demand.needed.has(frame) and is_finished(rows, frame))
  }

  claim every frame: Int {
    result.times_owed(frame)
      == if demand.needed.has(frame) and not is_finished(rows, frame) { 1 } else { 0 }
  }

  claim every frame: Int {
    result.new_work.has(frame) == (demand.needed.has(frame) and not is_tracked(rows, frame))
  }

  claim every frame: Int {
    times_listed(result.wasted, frame)
      == if was_finished(rows, frame) and not demand.kept.has(frame) { 1 } else { 0 }
  }

  // Each unfinished row's artist is told to drop its frames that aren't kept, and no others.
  claim every row in rows {
    every frame: Int {
      if is_open(row, frame) and not demand.kept.has(frame) { lists(result.dropped, row, frame) }
    }
  }

  claim every job in result.dropped {
    every frame: Int { not (job.frames.has(frame) and demand.kept.has(frame)) }
  }

  finished = rows.filter(row => row.status is :finished)
  retakes = rows.filter(row => row.status is :retake)
  drawn = frames_of(finished)
  done = drawn.without(frames_of(retakes))
  tracked = frames_of(rows)

  // Where rows overlap, a retake goes on first, then work that has begun, then planned work.
  spec leading = retakes
  unfinished = retakes
    + rows.filter(row => row.status is :ongoing)
    + rows.filter(row => row.status is :planned)
  prove every row in unfinished { rows.has(row) and row.status is not :finished }
  prove every frame: Int { done.has(frame) == is_finished(rows, frame) }
  undone = demand.kept.without(done)
  shares = share_out(undone, unfinished)

  // The retakes lead the list, so no later row gets any of their frames.
  prove every at, job in shares {
    every frame: Int {
      if job.frames.has(frame) and is_tracked(leading, frame) { at < leading.size }
    }
  }

  prove every frame: Int { is_tracked(leading, frame) == awaits_retake(rows, frame) }
  scheduled = parts_of(demand.needed, shares)
  doubled = lost_parts(undone, unfinished, shares)
  prove never_clash(scheduled, doubled)
  prove every job in doubled {
    every frame: Int {
      if job.frames.has(frame) { is_open_elsewhere(rows, job.work, frame) }
    }
  }

  prove lists_losers(doubled, rows, scheduled)
  Balance {
    rows,
    finished: demand.needed.within(done),
    scheduled,
    new_work: demand.needed.without(tracked),
    wasted: share_out(drawn.without(demand.kept), finished),
    dropped: share_by_label(tracked.without(demand.kept), unfinished),
    redone: share_by_label(demand.kept.within(done), unfinished),
    doubled,
  }
}
