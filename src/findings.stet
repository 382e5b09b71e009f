// Flattens a plan into the lines that the coordinator hands out.
import text_search
import ./assign { is_nearest }
import ./balance { Balance, Job, times_listed, times_under }
import ./episode { Department, Label, Work }
import ./frames { FrameSet, Span }
import ./plan { Account, Plan }

pub table Kind | title: Str {
  new_work     | "NEW WORK"
  scheduled    | "OWED, AND ALREADY SCHEDULED"
  stop         | "NO LONGER NEEDED: STOP"
  wasted       | "FINISHED, BUT WASTED"
}

pub data Finding {
  kind: Kind,
  account: Account,
  span: Span,  // in the numbers of the account's shot
  artist: Text,
  name: Text,     // what the line calls the shot
  written: Span,  // the same frames, in that name's numbers
  why: Text,
}

pub spec fn times_found(found: [Finding], kind: Kind, account: Account, frame: Int) -> Int {
  found.count(line => line.kind == kind and line.account == account and line.span.has(frame))
}

// Whether the line has the row's artist, name and numbers, and only frames that the row has.
pub spec fn is_under(line: Finding, row: Work) -> Bool {
  line.artist == row.artist
    and line.name == row.piece.name
    and line.written.first == line.span.first - row.piece.offset
    and line.written.last == line.span.last - row.piece.offset
    and row.piece.span.first <= line.span.first
    and line.span.last <= row.piece.span.last
}

pub spec fn is_from(line: Finding, jobs: [Job]) -> Bool {
  any job in jobs { is_line_of(line, job) }
}

pub spec fn is_line_of(line: Finding, job: Job) -> Bool {
  is_under(line, job.work) and job.frames.spans.has(line.span)
}

spec fn shows_status(line: Finding, jobs: [Job]) -> Bool {
  any job in jobs { is_line_of(line, job) and line.why == job.work.status.name }
}

pub spec fn says_to_stop(line: Finding, account: Account, label: Label, frame: Int) -> Bool {
  line.kind is :stop
    and line.account == account
    and line.artist == label.artist
    and line.name == label.name
    and line.span.has(frame)
}

// Whether one of the lines says to stop this frame, under the row's artist and name.
pub spec fn stops(found: [Finding], account: Account, row: Work, frame: Int) -> Bool {
  any line in found { says_to_stop(line, account, row.label(), frame) }
}

pub spec fn times_stopped(found: [Finding], account: Account, label: Label, frame: Int) -> Int {
  found.count(line => says_to_stop(line, account, label, frame))
}

pub spec fn repeats_no_stop(found: [Finding], account: Account) -> Bool {
  every label: Label {
    every frame: Int { times_stopped(found, account, label, frame) <= 1 }
  }
}

pub spec fn stops_all(found: [Finding], account: Account, jobs: [Job]) -> Bool {
  every job in jobs {
    every frame: Int {
      if job.frames.has(frame) { stops(found, account, job.work, frame) }
    }
  }
}

// Each line has its row's own name and numbers, so that the coordinator can find it in the tracker.
fn from_job(kind: Kind, account: Account, job: Job, why: Str) -> List<Finding> {
  claim every line in result {
    line.kind == kind
      and line.account == account
      and line.why == why
      and is_under(line, job.work)
      and job.frames.spans.has(line.span)
  }

  claim every frame: Int {
    times_found(result, kind, account, frame) == Int(job.frames.has(frame))
  }

  claim every label: Label {
    every frame: Int {
      times_stopped(result, account, label, frame)
        == if kind is :stop and job.work.label() == label {
          times_found(result, kind, account, frame)
        } else {
          0
        }
    }
  }

  prove every span in job.frames.spans { job.frames.has(span.first) and job.frames.has(span.last) }
  job.frames.spans.map(span => Finding {
    kind,
    account,
    span,
    artist: job.work.artist,
    name: job.work.piece.name,
    written: job.work.piece.as_written(span),
    why,
  })
}

proof fn has_a_line_per_span(
  found: [Finding],
  kind: Kind,
  account: Account,
  set: FrameSet,
  frame: Int,
) {
  require found.size == set.spans.size
  require every at, line in found {
    line.kind == kind and line.account == account and line.span == set.spans[at]
  }

  claim times_found(found, kind, account, frame) == Int(set.has(frame))
}

// With no reason given, each line shows its row's status.
fn from_jobs(kind: Kind, account: Account, jobs: [Job], why: Str?) -> List<Finding> {
  claim every line in result {
    line.kind == kind
      and line.account == account
      and is_from(line, jobs)
      and if why is none { shows_status(line, jobs) } else { why == line.why }
  }

  claim every frame: Int {
    times_found(result, kind, account, frame) == times_listed(jobs, frame)
  }

  claim if kind is :stop { stops_all(result, account, jobs) }
  claim every label: Label {
    every frame: Int {
      times_stopped(result, account, label, frame)
        == if kind is :stop { times_under(jobs, label, frame) } else { 0 }
    }
  }

  var found = List<Finding>()
  for at, job in jobs {
    invariant every line in found {
      line.kind == kind
        and line.account == account
        and is_from(line, jobs)
        and if why is none { shows_status(line, jobs) } else { why == line.why }
    }

    invariant every frame: Int {
      times_found(found, kind, account, frame) == times_listed(jobs[..at], frame)
    }

    invariant if kind is :stop { stops_all(found, account, jobs[..at]) }
    invariant every label: Label {
      every frame: Int {
        times_stopped(found, account, label, frame)
          == if kind is :stop { times_under(jobs[..at], label, frame) } else { 0 }
      }
    }

    found.append(from_job(kind, account, job, why else job.work.status.name))
  }

  found
}

// New work has no row, so it's given in the source shot's name and numbers.
fn from_new_work(account: Account, balance: Balance) -> List<Finding> {
  claim every line in result {
    line.kind is :new_work and line.account == account and is_assigned(line, balance.rows)
  }

  claim every frame: Int {
    times_found(result, :new_work, account, frame) == Int(balance.new_work.has(frame))
  } by {
    has_a_line_per_span(result, :new_work, account, balance.new_work, frame)
  }

  prove every span in balance.new_work.spans {
    every row in balance.rows { assign.distance(span, row) > 0 }
  } by {
    spec shared = max(span.first, row.piece.span.first)
    prove not (balance.new_work.has(shared) and row.piece.span.has(shared))
  }

  assign.assign(balance.new_work, balance.rows).map(each => Finding {
    kind: :new_work,
    account,
    span: each.span,
    artist: each.artist,
    name: account.shot,
    written: each.span,
    why: each.placement.text,
  })
}

pub spec fn is_assigned(line: Finding, rows: [Work]) -> Bool {
  line.name == line.account.shot
    and line.written == line.span
    and is_nearest(line.artist, line.span, rows)
}

pub spec fn says_unused(line: Finding, is_canceled: Bool) -> Bool {
  if is_canceled { line.why == "shot canceled" } else { line.why == "not in the edit" }
}

// Whether the balance says what the line does.
pub spec fn is_backed(line: Finding, balance: Balance, is_canceled: Bool) -> Bool {
  match line.kind {
    :new_work => is_assigned(line, balance.rows)
    :scheduled => shows_status(line, balance.scheduled)
    :wasted => is_from(line, balance.wasted) and says_unused(line, is_canceled)
    :stop => (is_from(line, balance.dropped) and says_unused(line, is_canceled))
      or (is_from(line, balance.redone) and line.why == "already finished")
      or (is_from(line, balance.doubled) and line.why == "scheduled twice")
  }
}

pub proof fn lines_never_clash(
  balance: Balance,
  is_canceled: Bool,
  go: Finding,
  stop: Finding,
  frame: Int,
) {
  require go.kind is :scheduled, is_backed(go, balance, is_canceled)
  require stop.kind is :stop, is_backed(stop, balance, is_canceled)
  require go.artist == stop.artist, go.name == stop.name

  claim not (go.span.has(frame) and stop.span.has(frame))

  prove every job: Job {
    if is_line_of(go, job) and go.span.has(frame) { job.frames.has(frame) }
  }
}

// Whether the lines give each frame as often as the balance does.
pub spec fn counts_agree(found: [Finding], account: Account, balance: Balance, frame: Int) -> Bool {
  times_found(found, :new_work, account, frame) == Int(balance.new_work.has(frame))
    and times_found(found, :scheduled, account, frame) == times_listed(balance.scheduled, frame)
    and times_found(found, :wasted, account, frame) == times_listed(balance.wasted, frame)
}

pub spec fn has_every_stop(found: [Finding], account: Account, balance: Balance) -> Bool {
  stops_all(found, account, balance.dropped)
    and stops_all(found, account, balance.redone)
    and stops_all(found, account, balance.doubled)
}

proof fn has_one_kind(found: [Finding], kind: Kind, account: Account) {
  require every line in found { line.kind == kind }
  claim every other: Kind {
    every frame: Int {
      other == kind or times_found(found, other, account, frame) == 0
    }
  }
}

fn from_balance(account: Account, balance: Balance, is_canceled: Bool) -> List<Finding> {
  claim every line in result {
    line.account == account and is_backed(line, balance, is_canceled)
  }

  claim every frame: Int { counts_agree(result, account, balance, frame) }
  claim has_every_stop(result, account, balance)
  claim repeats_no_stop(result, account)

  why_unused = if is_canceled { "shot canceled" } else { "not in the edit" }
  new_work = from_new_work(account, balance)
  scheduled = from_jobs(:scheduled, account, balance.scheduled, none)
  stopped = from_jobs(:stop, account, balance.dropped, why_unused)
    + from_jobs(:stop, account, balance.redone, "already finished")
    + from_jobs(:stop, account, balance.doubled, "scheduled twice")
  wasted = from_jobs(:wasted, account, balance.wasted, why_unused)
  proof has_one_kind(new_work, :new_work, account)
  proof has_one_kind(scheduled, :scheduled, account)
  proof has_one_kind(stopped, :stop, account)
  proof has_one_kind(wasted, :wasted, account)
  new_work + scheduled + stopped + wasted
}

pub fn handout_rank(department: Department, artist: Str) -> (Int, Bool, Text, Str) {
  (Int(department), artist.is_empty(), text_search.fold(artist), artist)
}

fn in_handout_order(take found: List<Finding>) -> List<Finding> {
  claim is_permutation(result, old found)

  found.sorted_by(each => handout_rank(each.account.department, each.artist))
}

pub spec fn is_planned(line: Finding, plan: Plan) -> Bool {
  plan.balances.get(line.account) is some(balance)
    and is_backed(line, balance, plan.canceled.has(line.account.shot))
}

pub spec fn are_lines_of(found: [Finding], plan: Plan) -> Bool {
  (every line in found { is_planned(line, plan) })
    and (every account, balance in plan.balances {
      every frame: Int { counts_agree(found, account, balance, frame) }
    })
    and (every account, balance in plan.balances { has_every_stop(found, account, balance) })
    and every account: Account { repeats_no_stop(found, account) }
}

// They're in order of department and artist, and then of each shot's first place in the edit.
pub fn list(plan: Plan) -> List<Finding> {
  claim are_lines_of(result, plan)

  canceled = Set.of(plan.canceled)
  var found = List<Finding>()
  for account, balance in plan.balances {
    invariant every line in found { is_planned(line, plan) and not _rest.has(line.account) }
    invariant every each, its in plan.balances {
      _rest.has(each) or every frame: Int { counts_agree(found, each, its, frame) }
    }

    invariant every each, its in plan.balances {
      _rest.has(each) or has_every_stop(found, each, its)
    }

    invariant every each: Account { repeats_no_stop(found, each) }

    found.append(from_balance(account, balance, canceled.has(account.shot)))
  }

  in_handout_order(found)
}
