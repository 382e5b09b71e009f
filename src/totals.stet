// Adds up the frames for the tables at the top of the report.
part proofs/totals

import ./balance { Balance }
import ./comparison { Comparison }
import ./episode { Department }
import ./findings { Finding, Kind, times_found }
import ./frames { FrameSet, Span, size_of }
import ./plan { Account, Plan, is_finished, is_needed, is_tracked }

pub data Totals { new_work: Int, scheduled: Int, stop: Int, wasted: Int }

pub data Summary { needed: Int, finished: Int, listed: Totals }

data Drawing { shot: Text, frame: Int }

spec fn is_listed_once(drawings: [Drawing], shot: Text, frame: Int) -> Bool {
  drawings.count(each => each.shot == shot and each.frame == frame) == 1
}

// Whether the list has every needed or tracked frame once, so that counting in it counts frames.
spec fn is_census(drawings: [Drawing], report: Comparison) -> Bool {
  every account: Account {
    every frame: Int {
      if is_needed(report.cut, report.handles, account.shot, frame)
          or is_tracked(report.tracker, account, frame) {
        is_listed_once(drawings, account.shot, frame)
      }
    }
  }
}

spec fn needs(report: Comparison, drawing: Drawing) -> Bool {
  is_needed(report.cut, report.handles, drawing.shot, drawing.frame)
}

spec fn is_done(report: Comparison, department: Department, drawing: Drawing) -> Bool {
  needs(report, drawing)
    and is_finished(report.tracker, Account { shot: drawing.shot, department }, drawing.frame)
}

spec fn is_new(report: Comparison, department: Department, drawing: Drawing) -> Bool {
  needs(report, drawing)
    and not is_tracked(report.tracker, Account { shot: drawing.shot, department }, drawing.frame)
}

pub spec fn frames_of_kind(lines: [Finding], kind: Kind) -> Int {
  lines.sum(line => if line.kind == kind { line.span.last - line.span.first + 1 } else { 0 })
}

spec fn Totals.add_up(self, lines: [Finding]) -> Bool {
  @new_work == frames_of_kind(lines, :new_work)
    and @scheduled == frames_of_kind(lines, :scheduled)
    and @stop == frames_of_kind(lines, :stop)
    and @wasted == frames_of_kind(lines, :wasted)
}

fn total(lines: [Finding], kind: Kind) -> Int {
  claim result == frames_of_kind(lines, kind)

  var count = 0
  for line in lines {
    if line.kind == kind { count += line.span.count() }
  }

  count
}

pub fn Totals.of(lines: [Finding]) -> Totals {
  claim result.add_up(lines)

  Totals {
    new_work: total(lines, :new_work),
    scheduled: total(lines, :scheduled),
    stop: total(lines, :stop),
    wasted: total(lines, :wasted),
  }
}

spec fn finished_size(entry: MapEntry<Account, Balance>, department: Department) -> Int {
  if entry.key.department == department { size_of(entry.value.finished) } else { 0 }
}

fn finished_in(squared: Plan, department: Department) -> Int {
  claim result == squared.balances.entry_list().sum(entry => finished_size(entry, department))

  var finished = 0
  for account, balance in squared.balances {
    if account.department == department { finished += balance.finished.count() }
  }

  finished
}

pub fn Summary.of(report: Comparison, department: Department) -> Summary {
  claim result.listed.add_up(report.lines.filter(line => line.account.department == department))
  claim result.needed == result.finished + result.listed.new_work + result.listed.scheduled

  // Each frame that the edit needs is counted once, in the right column.
  claim every drawings: List<Drawing> {
    if is_census(drawings, report) {
      result.needed == drawings.count(each => needs(report, each))
        and result.finished == drawings.count(each => is_done(report, department, each))
        and result.listed.new_work == drawings.count(each => is_new(report, department, each))
    }
  } by {
    finished_frames_are_counted(report, department, drawings)
    owed_frames_are_counted(report, department, drawings)
  }

  listed = Totals.of(report.lines.filter(line => line.account.department == department))
  finished = finished_in(report.plan, department)
  Summary { needed: finished + listed.new_work + listed.scheduled, finished, listed }
}
