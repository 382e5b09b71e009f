import ./episode { Piece, Status }
import ./frames { Span }

fn set(first: Int, last: Int) -> FrameSet { FrameSet.of([Span { first, last }]) }

fn row(artist: Str, status: Status, first: Int, last: Int) -> Work {
  Work { piece: Piece("a", Span { first, last }), department: :color, artist, status }
}

fn described(jobs: [Job]) -> List<Text> {
  jobs.flat_map(job => job.frames.spans.map(span => "{job.work.artist} {span.first}-{span.last}"))
}

const shown = Demand { needed: set(10, 50), kept: set(8, 52) }

test "needed frames are finished, scheduled or new" {
  balance = square(shown, [row("Ana", :finished, 1, 20), row("Bo", :ongoing, 15, 40)])
  expect balance.finished == set(10, 20)
  expect described(balance.scheduled) == ["Bo 21-40"]
  expect balance.new_work == set(41, 50)
}

test "a frame in several rows stays with the first that has begun" {
  rows = [row("Ana", :planned, 10, 50), row("Bo", :ongoing, 20, 30), row("Cy", :ongoing, 25, 35)]
  expect described(square(shown, rows).scheduled)
    == ["Bo 20-30", "Cy 31-35", "Ana 10-19", "Ana 36-50"]
}

test "finished frames beyond the spare ones are wasted, once" {
  balance = square(shown, [row("Ana", :finished, 1, 60), row("Bo", :finished, 55, 70)])
  expect described(balance.wasted) == ["Ana 1-7", "Ana 53-60", "Bo 61-70"]
}

test "unfinished work stops where it's cut, finished already, or in another row" {
  rows = [row("Ana", :finished, 8, 20), row("Bo", :ongoing, 1, 40), row("Cy", :ongoing, 31, 60)]
  balance = square(shown, rows)
  expect described(balance.dropped) == ["Bo 1-7", "Cy 53-60"]
  expect described(balance.redone) == ["Bo 8-20"]
  expect described(balance.doubled) == ["Cy 31-40"]
  expect described(balance.scheduled) == ["Bo 21-40", "Cy 41-50"]
}

test "a retake takes its frames from finished and ongoing rows, wherever it's listed" {
  var rows: List<Work> = [row("Ana", :finished, 10, 40), row("Bo", :ongoing, 26, 50)]
  rows.insert(each(0..=2), row("Cy", :retake, 21, 30))
  balance = square(shown, rows)
  expect balance.finished == set(10, 40).without(set(21, 30))
  expect described(balance.scheduled) == ["Cy 21-30", "Bo 41-50"]
  expect described(balance.doubled) == ["Bo 26-30"]
  expect described(balance.redone) == ["Bo 31-40"]
}

type Small = Int where 0 <= it <= 9
data Drawn { is_assigned: Bool, is_renamed: Bool, status: Status, first: Small, extra: Small }

fn Drawn.work(self) -> Work {
  work = row(if @is_assigned { "Ana" } else { "" }, @status, @first, @first + @extra)
  Work { ..work, piece: Piece { ..work.piece, name: if @is_renamed { "b" } else { "a" } } }
}

test "a frame to stop goes to the first of the rows that look alike, by their status" (
  drawn: [Drawn; 6],
) {
  rows = drawn.map(each => each.work())
  balance = square(shown, rows)
  for frame in 0..=18 {
    holding = rows.filter(each => each.piece.span.has(frame))
    open = holding
      .filter(each => each.status is not :finished)
      .sorted_by(each => (each.status is not :retake, each.status is :planned))
    firsts = open.group_by(each => (each.artist, each.piece.name)).map((_, alike) => alike[0])
    is_sent_back = holding.any(each => each.status is :retake)
    one_goes_on = frame >= 8 and open.size > 0 and (is_sent_back or open.size == holding.size)
    told = (balance.dropped + balance.redone + balance.doubled).filter(
      job => job.frames.spans.any(span => span.has(frame))
    )
    expect told.map(job => job.work) == firsts[Int(one_goes_on)..]
  }
}
