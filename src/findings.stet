// Flattens a plan into the lines that the coordinator hands out.
import text_search
import ./assign
import ./balance { Job }
import ./episode { Department, Piece }
import ./frames { Span }
import ./plan { Handles, Plan }

pub table Kind | title: Str {
  new_work     | "NEW WORK"
  scheduled    | "OWED, AND ALREADY SCHEDULED"
  stop         | "NO LONGER NEEDED: STOP"
  wasted       | "FINISHED, BUT WASTED"
}

pub data Finding {
  kind: Kind,
  department: Department,
  artist: Text,
  shot: Text,
  span: Span,
  why: Text,
}

// Each line has its row's own name and numbers, so that the coordinator can find it in the tracker.
// With no reason given, it shows the row's status.
fn from_jobs(kind: Kind, jobs: [Job], why: Str?) -> List<Finding> {
  jobs.flat_map(job => job.frames.spans.map(span => {
    work = job.work
    Finding {
      kind,
      department: work.department,
      artist: work.artist,
      shot: work.piece.name,
      span: work.piece.as_written(span),
      why: why else work.status.name,
    }
  }))
}

// Says where the edit needs new frames under another name or other numbers.
fn other_names(span: Span, linked: [Piece], handles: Handles) -> Text {
  places = linked.filter_map(piece => {
    needed = try piece.span.widened(handles.owed_count()).shared_with(span)
    "{piece.name} {piece.as_written(needed)}"
  })

  if places.is_empty() { "" } else { ", for {Set.of(places).keys().join(", ")}" }
}

// They're in order of department and artist, and then of each shot's first place in the edit.
pub fn list(cut: [Piece], plan: Plan, handles: Handles) -> List<Finding> {
  canceled = Set.of(plan.canceled)
  linked = cut.filter(piece => piece.is_linked()).group_by(piece => piece.shot)
  var found = List<Finding>()
  for account, balance in plan.balances {
    for each in assign.assign(balance.new_work, balance.rows) {
      found.push(Finding {
        kind: :new_work,
        department: account.department,
        artist: each.artist,
        shot: account.shot,
        span: each.span,
        why: each.placement.text
          + other_names(each.span, linked.get(account.shot) else [], handles),
      })
    }

    why_unused = if canceled.has(account.shot) { "shot canceled" } else { "not in the edit" }
    found.append(from_jobs(:scheduled, balance.scheduled, none))
    found.append(from_jobs(:stop, balance.dropped, why_unused))
    found.append(from_jobs(:stop, balance.redone, "already finished"))
    found.append(from_jobs(:stop, balance.doubled, "scheduled twice"))
    found.append(from_jobs(:wasted, balance.wasted, why_unused))
  }

  found.sorted_by(
    each => (
      Int(each.department),
      each.artist.is_empty(),
      text_search.fold(each.artist),
      each.artist,
    )
  )
}
