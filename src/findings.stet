// Flattens a plan into the lines that the coordinator hands out.
import text_search
import ./assign
import ./balance { Job }
import ./episode { Department }
import ./frames { Span }
import ./plan { Plan }

pub table Kind | title: Str {
  new_work     | "NEW WORK"
  scheduled    | "OWED, AND ALREADY SCHEDULED"
  stop         | "NO LONGER NEEDED: STOP"
  wasted       | "FINISHED, BUT WASTED"
}

pub data Finding {
  kind: Kind,
  department: Department,
  artist: Text,
  shot: Text,
  span: Span,
  why: Text,
}

// With no reason given, each line shows the status of its row.
fn from_jobs(kind: Kind, jobs: [Job], why: Str?) -> List<Finding> {
  jobs.flat_map(job => job.frames.spans.map(span => {
    work = job.work
    Finding {
      kind,
      department: work.department,
      artist: work.artist,
      shot: work.piece.shot,
      span,
      why: why else work.status.name,
    }
  }))
}

// They're in order of department and artist, and then of each shot's first place in the edit.
pub fn list(plan: Plan) -> List<Finding> {
  canceled = Set.of(plan.canceled)
  var found = List<Finding>()
  for account, balance in plan.balances {
    for each in assign.assign(balance.new_work, balance.rows) {
      found.push(Finding {
        kind: :new_work,
        department: account.department,
        artist: each.artist,
        shot: account.shot,
        span: each.span,
        why: each.placement.text,
      })
    }

    why_unused = if canceled.has(account.shot) { "shot canceled" } else { "not in the edit" }
    found.append(from_jobs(:scheduled, balance.scheduled, none))
    found.append(from_jobs(:stop, balance.dropped, why_unused))
    found.append(from_jobs(:stop, balance.redone, "already finished"))
    found.append(from_jobs(:stop, balance.doubled, "scheduled twice"))
    found.append(from_jobs(:wasted, balance.wasted, why_unused))
  }

  found.sorted_by(
    each => (
      Int(each.department),
      each.artist.is_empty(),
      text_search.fold(each.artist),
      each.artist,
    )
  )
}
