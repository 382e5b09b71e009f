import ./balance { Job }
import ./episode { Status }

type Shot = a | b | c
type Start = Int where 0 <= it <= 14
type Extra = Int where 0 <= it <= 6
type Spare = Int where 0 <= it <= 3
data Drawn { shot: Shot, first: Start, extra: Extra }

fn Drawn.piece(self) -> Piece {
  Piece(@shot.name, Span { first: @first, last: @first + @extra })
}

fn Drawn.reaches(self, shot: Shot, frame: Int, reach: Int) -> Bool {
  @shot == shot and @first - reach <= frame <= @first + @extra + reach
}

// Each row's artist is its position, so that a job shows which row it came from.
fn tracker_of(rows: [(Drawn, Department, Status)]) -> List<Work> {
  List.filled_by(rows.size, at => {
    (drawn, department, status) = rows[at]
    Work { piece: drawn.piece(), department, artist: "{at}", status }
  })
}

fn holds(set: FrameSet, frame: Int) -> Bool { set.spans.any(span => span.has(frame)) }

fn rows_with(jobs: [Job], frame: Int) -> List<Text> {
  jobs.filter(job => holds(job.frames, frame)).map(job => job.work.artist)
}

test "the plan agrees with looking at each frame" (
  cut: List<Drawn>,
  rows: List<(Drawn, Department, Status)>,
  spare: Spare,
  are_owed: Bool,
) {
  plan = Plan(cut.map(each => each.piece()), tracker_of(rows), Handles { count: spare, are_owed })
  for shot in Shot.all {
    is_in_cut = cut.any(each => each.shot == shot)
    is_in_tracker = rows.any(row => row.0.shot == shot)
    expect plan.canceled.count(name => name == shot.name) == Int(is_in_tracker and not is_in_cut)
    for department in Department.all {
      found = plan.balances.get(Account { shot: shot.name, department }) else {
        expect not is_in_cut and not is_in_tracker
        continue
      }

      for frame in -4..=24 {
        var done = List<Text>(), begun = List<Text>(), waiting = List<Text>()
        var retakes = List<Text>()
        for at, row in rows {
          if row.1 != department or not row.0.reaches(shot, frame, 0) { continue }
          match row.2 {
            :finished => done.push("{at}")
            :ongoing => begun.push("{at}")
            :planned => waiting.push("{at}")
            :retake => retakes.push("{at}")
          }
        }

        open = retakes + begun + waiting
        kept = cut.any(each => each.reaches(shot, frame, spare))
        needed = if are_owed { kept } else { cut.any(each => each.reaches(shot, frame, 0)) }
        is_done = done.size > 0 and retakes.is_empty()
        expect holds(found.finished, frame) == (needed and is_done)
        expect holds(found.new_work, frame) == (needed and not is_done and open.is_empty())
        expect rows_with(found.scheduled, frame) == open.first_items(Int(needed and not is_done))
        expect rows_with(found.wasted, frame) == done.first_items(Int(not kept))
        expect rows_with(found.dropped, frame) == open.filter(_ => not kept)
        expect rows_with(found.redone, frame) == open.filter(_ => kept and is_done)
        expect rows_with(found.doubled, frame)
          == open.filter(row => kept and not is_done and row != open[0])
      }
    }
  }
}

test "a cut that grows into finished spare frames owes nothing, unless they're owed too" {
  tracker = tracker_of([(Drawn { shot: :a, first: 8, extra: 6 }, :color, :finished)])
  cut = [Drawn { shot: :a, first: 10, extra: 4 }.piece()]
  account = Account { shot: "a", department: :color }
  expect Plan(cut, tracker, Handles { count: 2 }).balances[account].new_work.is_empty()
  expect Plan(cut, tracker, Handles { count: 2, are_owed: true }).balances[account].new_work.spans
    == [Span { first: 15, last: 16 }]
}
