// The rules of NOTES.md, as they hold for the lines of any report. A frame is named by the shot and
// the number that its links lead to, unless a rule says otherwise.
part of comparison

// A frame that the edit needs is finished or on one line of owed work, however often it's reused.
// No other frame is owed.
pub proof fn is_finished_or_owed_once(report: Comparison, account: Account, frame: Int) {
  spec needed = is_needed(report.cut, report.handles, account.shot, frame)
  spec times_new = times_found(report.lines, :new_work, account, frame)

  claim times_new + times_found(report.lines, :scheduled, account, frame)
    == Int(needed and not is_finished(report.tracker, account, frame))
  claim times_new == Int(needed and not is_tracked(report.tracker, account, frame))

  // The lines follow the account's balance. If it has none, it has no lines and needs no frames.
  if report.plan.balances.get(account) is some(found) {
    prove plan.is_squared(report.cut, report.tracker, report.handles, account, found, frame)
    prove findings.counts_agree(report.lines, account, found, frame)
  } else {
    prove not needed and every line in report.lines { line.account != account }
  }
}

pub proof fn only_unused_frames_are_wasted(report: Comparison, account: Account, frame: Int) {
  claim times_found(report.lines, :wasted, account, frame)
    == Int(was_finished(report.tracker, account, frame) and not report.keeps(account.shot, frame))
}

// Whether the frame is in the edit, or a spare frame beside it.
spec fn Comparison.keeps(self, shot: Str, frame: Int) -> Bool {
  is_near(@cut, shot, frame, @handles.count)
}

// Any line but new work has the department, artist, name and numbers of a row that has its frames.
// That's a finished row if they're wasted, and an unfinished one if they're to go on or to stop.
pub proof fn is_under_the_right_row(report: Comparison, line: Finding) {
  require report.lines.has(line), line.kind is not :new_work

  claim any row in report.tracker {
    belongs_to(row, line.account)
      and is_under(line, row)
      and (row.status is :finished) == (line.kind is :wasted)
  }
}

pub proof fn new_work_goes_to_a_nearest_artist(report: Comparison, line: Finding) {
  require report.lines.has(line), line.kind is :new_work

  claim findings.is_assigned(line, report.tracker.filter(row => belongs_to(row, line.account)))

  found = report.plan.balances[line.account]
  assign.order_of_rows_is_ignored(
    line.artist,
    line.span,
    found.rows,
    report.tracker.filter(row => belongs_to(row, line.account)),
  )
}

pub proof fn reason_to_stop_is_true(report: Comparison, line: Finding, frame: Int) {
  require report.lines.has(line), line.kind is :stop, line.span.has(frame)

  claim if line.why == "already finished" {
    is_finished(report.tracker, line.account, frame)
  } else if line.why == "scheduled twice" {
    any row in report.tracker {
      belongs_to(row, line.account)
        and is_open(row, frame)
        and (row.artist != line.artist or row.piece.name != line.name)
    }
  } else {
    not report.keeps(line.account.shot, frame)
  }

  found = report.plan.balances[line.account]
  prove plan.are_rows_of(found.rows, report.tracker, line.account)
  prove every job in found.redone {
    if is_line_of(line, job) { balance.is_finished(found.rows, frame) }
  }

  prove every job in found.doubled {
    if is_line_of(line, job) { balance.is_open_elsewhere(found.rows, job.work, frame) }
  }

  prove plan.is_squared(report.cut, report.tracker, report.handles, line.account, found, frame)
  prove every job in found.dropped {
    if is_line_of(line, job) { not report.keeps(line.account.shot, frame) }
  }
}

// Frames that the director sent back can't pass for finished, whatever other rows have them.
pub proof fn no_retake_passes_for_finished(report: Comparison, row: Work, frame: Int) {
  spec account = Account { shot: row.piece.shot, department: row.department }

  require report.tracker.has(row), row.status is :retake, row.piece.span.has(frame)

  claim not report.plan.balances[account].finished.has(frame)
  claim times_found(report.lines, :scheduled, account, frame)
    == Int(is_needed(report.cut, report.handles, account.shot, frame))
  claim every line in report.lines {
    if line.kind is :stop and line.account == account and line.span.has(frame) {
      line.why != "already finished"
    }
  } by {
    reason_to_stop_is_true(report, line, frame)
  }

  is_finished_or_owed_once(report, account, frame)
}

// A retake keeps its frames before an ongoing or a planned row.
pub proof fn retakes_are_scheduled_first(report: Comparison, line: Finding, frame: Int) {
  require report.lines.has(line), line.kind is :scheduled, line.span.has(frame)
  require plan.awaits_retake(report.tracker, line.account, frame)

  claim line.why == "retake"
  claim any row in report.tracker {
    row.status is :retake and belongs_to(row, line.account) and is_under(line, row)
  }

  found = report.plan.balances[line.account]
  prove plan.are_rows_of(found.rows, report.tracker, line.account)
  prove every job in found.scheduled {
    if is_line_of(line, job) { job.frames.has(frame) and job.work.status is :retake }
  }
}

// This is about the names and numbers that are printed, which are all that an artist has to go by.
pub proof fn nobody_stops_a_scheduled_frame(
  report: Comparison,
  go: Finding,
  stop: Finding,
  number: Int,
) {
  require report.lines.has(go), go.kind is :scheduled
  require report.lines.has(stop), stop.kind is :stop
  require go.account.department == stop.account.department
  require go.artist == stop.artist, go.name == stop.name

  claim not (go.written.has(number) and stop.written.has(number))

  is_under_the_right_row(report, go)
  is_under_the_right_row(report, stop)

  // Their rows have the same name, so the links lead both to the same shot.
  prove go.account == stop.account
  if go.written.has(number) and stop.written.has(number) {
    frame = max(go.span.first, stop.span.first)
    findings.lines_never_clash(
      report.plan.balances[go.account],
      report.plan.canceled.has(go.account.shot),
      go,
      stop,
      frame,
    )
  }
}

// Whether the line, as it's printed, says to stop the frame with this number.
spec fn prints_stop(line: Finding, department: Department, label: Label, number: Int) -> Bool {
  line.kind is :stop
    and line.account.department == department
    and line.artist == label.artist
    and line.name == label.name
    and line.written.has(number)
}

pub proof fn nobody_stops_a_frame_twice(
  report: Comparison,
  department: Department,
  label: Label,
  number: Int,
) {
  claim report.lines.count(line => prints_stop(line, department, label, number)) <= 1

  if report.lines.first_where(line => prints_stop(line, department, label, number)) is some(first) {
    is_under_the_right_row(report, first)
    frame = number + first.span.first - first.written.first

    // Their rows have the same name, so the links lead them all to the same frame.
    prove every line in report.lines {
      prints_stop(line, department, label, number)
        == findings.says_to_stop(line, first.account, label, frame)
    } by {
      if line.kind is :stop { is_under_the_right_row(report, line) }
    }

    prove findings.times_stopped(report.lines, first.account, label, frame) <= 1
  }
}

// Each frame of an unfinished row that the edit has dropped is stopped under its artist and name.
// So is each needed frame, unless that's scheduled under them.
pub proof fn no_work_goes_on_in_vain(report: Comparison, row: Work, frame: Int) {
  spec account = Account { shot: row.piece.shot, department: row.department }

  require report.tracker.has(row), is_open(row, frame)
  require not stops(report.lines, account, row, frame)

  claim report.keeps(account.shot, frame)
  claim if is_needed(report.cut, report.handles, account.shot, frame) {
    any line in report.lines {
      line.kind is :scheduled
        and line.account == account
        and line.span.has(frame)
        and line.artist == row.artist
        and line.name == row.piece.name
    }
  }

  found = report.plan.balances[account]
  prove plan.is_squared(report.cut, report.tracker, report.handles, account, found, frame)
  prove found.rows.has(row) and findings.has_every_stop(report.lines, account, found)
  prove not balance.lists(found.redone, row, frame) and not balance.lists(found.doubled, row, frame)
  prove not found.finished.has(frame)
  is_finished_or_owed_once(report, account, frame)
  prove is_tracked(report.tracker, account, frame)
  prove every job in found.scheduled {
    if job.frames.has(frame) { balance.look_alike(job.work, row) }
  }

  prove every line in report.lines {
    if line.kind is :scheduled and line.account == account and line.span.has(frame) {
      line.artist == row.artist and line.name == row.piece.name
    }
  } by {
    prove findings.is_from(line, found.scheduled)
  }
}

// Whether the shot is in the list of canceled ones, or any line gives that as its reason.
spec fn Comparison.cancels(self, shot: Text) -> Bool {
  @plan.canceled.has(shot) or any line in @lines {
    line.kind is :stop | :wasted and line.account.shot == shot and line.why == "shot canceled"
  }
}

pub proof fn is_canceled_when_nothing_remains(report: Comparison, shot: Text) {
  claim report.cancels(shot)
    == (report.tracker.any(row => row.piece.shot == shot)
      and not report.cut.any(piece => piece.shot == shot))
}

// If the edit's file has a piece under a linked name, the tracker's rows for its source are safe.
pub proof fn renaming_cancels_nothing(
  pieces: [Piece],
  rows: [Work],
  links: [Link],
  handles: Handles,
  link: Link,
  at: Int,
) {
  require links.has(link), any piece in pieces { piece.name == link.shot }
  require 0 <= at < rows.size, rows[at].piece.name == link.source

  claim if Pairing.new(links, rows) returns pairs {
    if Comparison.new(pieces, rows, pairs, handles) returns report {
      not report.cancels(report.tracker[at].piece.shot)
    }
  }
}

// No name in the edit's file is listed as canceled, unless a link says that another shot had it.
pub proof fn no_name_in_the_edit_is_canceled(
  pieces: [Piece],
  rows: [Work],
  links: [Link],
  pairs: Pairing,
  handles: Handles,
  at: Int,
) {
  require pairs.follows(links), 0 <= at < pieces.size
  require not any link in links { link.shot == pieces[at].name and link.elsewhere == :other }

  claim if Comparison.new(pieces, rows, pairs, handles) returns report {
    not report.canceled_names().has(pieces[at].name)
  }

  if Comparison.new(pieces, rows, pairs, handles) returns report {
    prove every i in 0..rows.size {
      if report.tracker[i].piece.name == pieces[at].name {
        report.tracker[i].piece.shot == report.cut[at].shot
      }
    } by {
      pairing.name_has_one_meaning(
        pairs,
        links,
        pieces[at],
        report.cut[at],
        rows[i].piece,
        report.tracker[i].piece,
      )
    }
  }
}

pub proof fn moving_changes_no_owed_frame(
  before: Comparison,
  after: Comparison,
  account: Account,
  frame: Int,
) {
  require is_permutation(before.cut, after.cut)
  require before.tracker == after.tracker, before.handles == after.handles

  claim times_found(after.lines, :new_work, account, frame)
    == times_found(before.lines, :new_work, account, frame)
  claim times_found(after.lines, :scheduled, account, frame)
    == times_found(before.lines, :scheduled, account, frame)

  is_finished_or_owed_once(before, account, frame)
  is_finished_or_owed_once(after, account, frame)
}
