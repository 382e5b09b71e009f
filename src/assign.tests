import ./episode { Piece }

fn assigned(first: Int, last: Int, rows: [(Str, Int, Int)]) -> Text {
  work = rows.map(((artist, start, end)) => {
    piece = Piece("a", Span { first: start, last: end })
    Work { piece, department: :color, artist, status: :finished }
  })

  only = assign(FrameSet.of([Span { first, last }]), work)[0]
  "{only.artist}: {only.placement.text}"
}

test "new frames go to the nearest artist" {
  rows = [("Bo", 50, 60), ("Ana", 10, 20), ("Cy", 12, 15)]
  expect assigned(1, 9, rows) == "Ana: extend the head"
  expect assigned(21, 30, rows) == "Ana: extend the tail"
  expect assigned(21, 49, rows) == "Ana: fill a gap"
  expect assigned(22, 49, rows) == "Bo: extend the head"
  expect assigned(40, 45, rows) == "Bo: separate piece"
  expect assigned(61, 70, rows) == "Bo: extend the tail"
}

test "a row with no artist is passed over" {
  expect assigned(21, 30, [("", 10, 20), ("Bo", 50, 60)]) == "Bo: extend the tail"
  expect assigned(21, 30, [("", 10, 20)]) == ": extend the tail"
  expect assigned(21, 30, []) == ": not started"
}
