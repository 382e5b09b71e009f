// The rules of NOTES.md, as they hold for the lines of any report of changes.
part of changes

spec fn is_owed(report: Comparison, account: Account, frame: Int) -> Bool {
  is_needed(report.cut, report.handles, account.shot, frame)
    and not is_finished(report.tracker, account, frame)
}

spec fn is_wasted(report: Comparison, account: Account, frame: Int) -> Bool {
  was_finished(report.tracker, account, frame)
    and not is_near(report.cut, account.shot, frame, report.handles.count)
}

spec fn times_owed(lines: [Finding], account: Account, frame: Int) -> Int {
  times_found(lines, :new_work, account, frame) + times_found(lines, :scheduled, account, frame)
}

proof fn counts_by_topic(lines: [Finding], account: Account, label: Label, frame: Int) {
  claim times_said(lines, Topic { measure: :owed, account, label: none }, frame)
    == times_owed(lines, account, frame)
  claim times_said(lines, Topic { measure: :wasted, account, label: none }, frame)
    == times_found(lines, :wasted, account, frame)
  claim times_said(lines, Topic { measure: :stop, account, label }, frame)
    == times_stopped(lines, account, label, frame)
}

pub proof fn nothing_is_said_twice(report: Comparison, topic: Topic, frame: Int) {
  claim times_said(report.lines, topic, frame) <= 1

  counts_by_topic(
    report.lines,
    topic.account,
    topic.label else Label { artist: "", name: "" },
    frame,
  )
  comparison.is_finished_or_owed_once(report, topic.account, frame)
  comparison.only_unused_frames_are_wasted(report, topic.account, frame)
}

// A frame is on one line if it has changed, and otherwise on none.
pub proof fn each_change_is_listed_once(
  recut: Changes,
  account: Account,
  label: Label,
  frame: Int,
) {
  spec owed_before = is_owed(recut.before, account, frame)
  spec owed_now = is_owed(recut.now, account, frame)
  spec wasted_before = is_wasted(recut.before, account, frame)
  spec wasted_now = is_wasted(recut.now, account, frame)
  spec stopped_before = times_stopped(recut.before.lines, account, label, frame) > 0
  spec stopped_now = times_stopped(recut.now.lines, account, label, frame) > 0

  claim times_owed(recut.more, account, frame) == Int(owed_now and not owed_before)
  claim times_owed(recut.fewer, account, frame) == Int(owed_before and not owed_now)
  claim times_found(recut.more, :wasted, account, frame) == Int(wasted_now and not wasted_before)
  claim times_found(recut.fewer, :wasted, account, frame) == Int(wasted_before and not wasted_now)
  claim times_stopped(recut.more, account, label, frame) == Int(stopped_now and not stopped_before)
  claim times_stopped(recut.fewer, account, label, frame) == Int(stopped_before and not stopped_now)

  counts_by_topic(recut.before.lines, account, label, frame)
  counts_by_topic(recut.now.lines, account, label, frame)
  counts_by_topic(recut.more, account, label, frame)
  counts_by_topic(recut.fewer, account, label, frame)
  comparison.is_finished_or_owed_once(recut.before, account, frame)
  comparison.is_finished_or_owed_once(recut.now, account, frame)
  comparison.only_unused_frames_are_wasted(recut.before, account, frame)
  comparison.only_unused_frames_are_wasted(recut.now, account, frame)
}

// Whether the second edit shows each frame that the first does, in any order, name or pieces.
spec fn is_shown_in(first: [Piece], second: [Piece]) -> Bool {
  every shot: Text {
    every frame: Int {
      if is_near(first, shot, frame, 0) { is_near(second, shot, frame, 0) }
    }
  }
}

proof fn spare_frames_follow(first: [Piece], second: [Piece], shot: Text, frame: Int, reach: Int) {
  require is_shown_in(first, second), reach >= 0

  claim if is_near(first, shot, frame, reach) { is_near(second, shot, frame, reach) }

  // The frame is within reach of one that the first edit shows, and so does the second.
  if first.first_where(
    each => each.shot == shot and each.span.first - reach <= frame <= each.span.last + reach
  ) is some(piece) {
    nearest = max(piece.span.first, min(frame, piece.span.last))
    prove is_near(first, shot, nearest, 0)
  }
}

// Moving, renaming, splitting or repeating the same frames changes nothing that's owed or wasted.
pub proof fn same_frames_cost_nothing(recut: Changes, line: Finding) {
  require is_shown_in(recut.before.cut, recut.now.cut), is_shown_in(recut.now.cut, recut.before.cut)
  require recut.more.has(line) or recut.fewer.has(line)

  claim line.kind is :stop

  (account, frame) = (line.account, line.span.first)
  spare_frames_follow(recut.before.cut, recut.now.cut, account.shot, frame, recut.now.handles.count)
  spare_frames_follow(recut.now.cut, recut.before.cut, account.shot, frame, recut.now.handles.count)
  each_change_is_listed_once(recut, account, Label { artist: line.artist, name: line.name }, frame)
  is_counted(recut.more, line)
  is_counted(recut.fewer, line)
}

proof fn is_counted(lines: [Finding], line: Finding) {
  claim if lines.has(line) {
    times_found(lines, line.kind, line.account, line.span.first) > 0
  }
}

pub proof fn no_remaining_shot_is_called_canceled(recut: Changes, line: Finding) {
  require recut.fewer.has(line) or (recut.more.has(line) and line.kind is :stop | :wasted)
  require has_shot(recut.now.cut, line.account.shot)

  claim line.why != "shot canceled"

  // A line of `more` has the usual report's note, and one of `fewer` has its first frame's
  // standing.
  if recut.fewer.has(line) {
    (shot, frame) = (line.account.shot, line.span.first)
    prove is_noted(
      line,
      is_near(recut.now.cut, shot, frame, 0),
      is_near(recut.now.cut, shot, frame, recut.now.handles.count),
    )
  }
}
