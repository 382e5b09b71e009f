// Why adding up the lengths of ranges counts each frame once.
part of totals

// Pairs can be counted by either of their sides.
proof fn counts_either_way<T: Exact>(
  items: [T],
  drawings: [Drawing],
  size: fn(T) -> Int,
  has: fn(T, Drawing) -> Bool,
) {
  require every item in items { size(item) == drawings.count(each => has(item, each)) }

  claim items.sum(size) == drawings.sum(each => items.count(item => has(item, each)))

  last = items.last() else return
  rest = items[..items.size - 1]
  counts_either_way(rest, drawings, size, has)
  prove every each in drawings {
    items.count(item => has(item, each))
      == rest.count(item => has(item, each)) + Int(has(last, each))
  }
}

spec fn is_in(drawing: Drawing, shot: Text, span: Span) -> Bool {
  drawing.shot == shot and span.first <= drawing.frame <= span.last
}

proof fn span_is_counted(drawings: [Drawing], shot: Text, span: Span) {
  require every frame: Int {
    if span.has(frame) { is_listed_once(drawings, shot, frame) }
  }

  decreases span.last - span.first

  claim drawings.count(each => is_in(each, shot, span)) == span.last - span.first + 1

  prove is_listed_once(drawings, shot, span.last)

  if span.first < span.last {
    rest = Span { first: span.first, last: span.last - 1 }
    span_is_counted(drawings, shot, rest)
    prove drawings.count(each => is_in(each, shot, span))
      == drawings.count(each => is_in(each, shot, rest))
        + drawings.count(each => each.shot == shot and each.frame == span.last)
  }
}

proof fn set_is_counted(drawings: [Drawing], shot: Text, set: FrameSet) {
  require every frame: Int {
    if set.has(frame) { is_listed_once(drawings, shot, frame) }
  }

  claim size_of(set) == drawings.count(each => each.shot == shot and set.has(each.frame))

  prove every span in set.spans {
    drawings.count(each => is_in(each, shot, span)) == span.last - span.first + 1
  } by {
    span_is_counted(drawings, shot, span)
  }

  counts_either_way(
    set.spans,
    drawings,
    span => span.last - span.first + 1,
    (span, each) => is_in(each, shot, span),
  )
}

spec fn finishes(
  entry: MapEntry<Account, Balance>,
  department: Department,
  drawing: Drawing,
) -> Bool {
  entry.key.department == department
    and drawing.shot == entry.key.shot
    and entry.value.finished.has(drawing.frame)
}

proof fn one_balance_finishes(report: Comparison, department: Department, drawing: Drawing) {
  spec entries = report.plan.balances.entry_list()

  claim entries.count(entry => finishes(entry, department, drawing))
    == Int(is_done(report, department, drawing))

  // Only the balance of the drawing's own account can have finished it.
  account = Account { shot: drawing.shot, department }
  if entries.find_where(entry => entry.key == account) is some(at) {
    prove plan.is_squared(
      report.cut,
      report.tracker,
      report.handles,
      account,
      entries[at].value,
      drawing.frame,
    )
    count_differs_at(entries, at, entry => finishes(entry, department, drawing), _ => false)
  }
}

proof fn finished_frames_are_counted(
  report: Comparison,
  department: Department,
  drawings: [Drawing],
) {
  spec entries = report.plan.balances.entry_list()

  require is_census(drawings, report)

  claim entries.sum(entry => finished_size(entry, department))
    == drawings.count(each => is_done(report, department, each))

  prove every entry in entries {
    finished_size(entry, department) == drawings.count(each => finishes(entry, department, each))
  } by {
    set_is_counted(drawings, entry.key.shot, entry.value.finished)
  }

  prove every each in drawings {
    entries.count(entry => finishes(entry, department, each))
      == Int(is_done(report, department, each))
  } by {
    one_balance_finishes(report, department, each)
  }

  counts_either_way(
    entries,
    drawings,
    entry => finished_size(entry, department),
    (entry, each) => finishes(entry, department, each),
  )
}

proof fn lines_are_counted(
  lines: [Finding],
  kind: Kind,
  department: Department,
  drawings: [Drawing],
) {
  spec own = lines.filter(line => line.account.department == department)

  require every account: Account {
    every frame: Int {
      times_found(lines, kind, account, frame) == 0 or is_listed_once(drawings, account.shot, frame)
    }
  }

  claim frames_of_kind(own, kind) == drawings.sum(
    each => times_found(lines, kind, Account { shot: each.shot, department }, each.frame)
  )

  prove every line in own {
    if line.kind == kind {
      drawings.count(each => is_in(each, line.account.shot, line.span))
        == line.span.last - line.span.first + 1
    }
  } by {
    span_is_counted(drawings, line.account.shot, line.span)
  }

  prove every each in drawings {
    own.count(line => line.kind == kind and is_in(each, line.account.shot, line.span))
      == times_found(lines, kind, Account { shot: each.shot, department }, each.frame)
  }

  counts_either_way(
    own,
    drawings,
    line => if line.kind == kind { line.span.last - line.span.first + 1 } else { 0 },
    (line, each) => line.kind == kind and is_in(each, line.account.shot, line.span),
  )
}

proof fn owed_frames_are_counted(report: Comparison, department: Department, drawings: [Drawing]) {
  spec own = report.lines.filter(line => line.account.department == department)

  require is_census(drawings, report)

  claim frames_of_kind(own, :new_work) == drawings.count(each => is_new(report, department, each))
  claim frames_of_kind(own, :new_work)
      + frames_of_kind(own, :scheduled)
      + drawings.count(each => is_done(report, department, each))
    == drawings.count(each => needs(report, each))

  prove every account: Account {
    every frame: Int {
      needed = is_needed(report.cut, report.handles, account.shot, frame)
      times_new = times_found(report.lines, :new_work, account, frame)
      times_new == Int(needed and not is_tracked(report.tracker, account, frame))
        and times_new + times_found(report.lines, :scheduled, account, frame)
          == Int(needed and not is_finished(report.tracker, account, frame))
    }
  } by {
    comparison.is_finished_or_owed_once(report, account, frame)
  }

  lines_are_counted(report.lines, :new_work, department, drawings)
  lines_are_counted(report.lines, :scheduled, department, drawings)
}
