import ./episode { Piece, Status }
import ./frames { Span }

fn set(first: Int, last: Int) -> FrameSet { FrameSet.of([Span { first, last }]) }

fn row(artist: Str, status: Status, first: Int, last: Int) -> Work {
  Work {
    piece: Piece { shot: "a", span: Span { first, last } },
    department: :color,
    artist,
    status,
  }
}

fn described(jobs: [Job]) -> List<Text> {
  jobs.flat_map(job => job.frames.spans.map(span => "{job.work.artist} {span.first}-{span.last}"))
}

const shown = Demand { needed: set(10, 50), kept: set(8, 52) }

test "needed frames are finished, scheduled or new" {
  balance = square(shown, [row("Ana", :finished, 1, 20), row("Bo", :ongoing, 15, 40)])
  expect balance.finished == set(10, 20)
  expect described(balance.scheduled) == ["Bo 21-40"]
  expect balance.new_work == set(41, 50)
}

test "a frame in several rows stays with the first that has begun" {
  rows = [row("Ana", :planned, 10, 50), row("Bo", :ongoing, 20, 30), row("Cy", :ongoing, 25, 35)]
  expect described(square(shown, rows).scheduled)
    == ["Bo 20-30", "Cy 31-35", "Ana 10-19", "Ana 36-50"]
}
