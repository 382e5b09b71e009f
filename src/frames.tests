type Start = Int where -4 <= it <= 20
type Extra = Int where 0 <= it <= 6

fn spans_of(drawn: [(Start, Extra)]) -> List<Span> {
  drawn.map(((first, extra)) => Span { first, last: first + extra })
}

fn listed(set: FrameSet) -> List<Int> {
  var frames = List<Int>()
  for span in set.spans {
    for frame in span.first..=span.last { frames.push(frame) }
  }

  frames
}

test "spans that touch or overlap become one" {
  set = FrameSet.of(spans_of([(11, 4), (1, 4), (6, 1), (13, 0)]))
  expect set.spans == [Span { first: 1, last: 7 }, Span { first: 11, last: 15 }]
  expect set.count() == 12
}

test "sets agree with looking at each frame" (a: List<(Start, Extra)>, b: List<(Start, Extra)>) {
  var shared = List<Int>(), only_left = List<Int>()
  for frame in -4..=26 {
    if not a.any(((first, extra)) => first <= frame <= first + extra) { continue }
    if b.any(((first, extra)) => first <= frame <= first + extra) {
      shared.push(frame)
    } else {
      only_left.push(frame)
    }
  }

  var right = FrameSet {}
  for span in spans_of(b) { right.add(span) }
  left = FrameSet.of(spans_of(a))
  expect listed(left.within(right)) == shared
  expect listed(left.without(right)) == only_left
  expect left.count() == shared.size + only_left.size
}
