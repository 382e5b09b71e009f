// Sets of frame numbers, kept as ranges so that a long shot costs no more than a short one.

// The frames from `first` to `last`, both included.
pub data Span { first: Int, last: Int } where first <= last

pub fn Span.has(self, frame: Int) -> Bool { @first <= frame <= @last }

pub fn Span.count(self) -> Int { @last - @first + 1 }

pub fn Span.shared_with(self, other: Span) -> Span? {
  first = max(@first, other.first)
  last = min(@last, other.last)
  if first <= last { Span { first, last } } else { none }
}

pub fn Span.shifted(self, offset: Int) -> Span {
  Span { first: @first + offset, last: @last + offset }
}

pub fn Span.widened(self, reach: Size) -> Span {
  Span { first: @first - reach, last: @last + reach }
}

pub Span is Shown {
  fn text(self) -> Text {
    if @first == @last { return "{@first}" }
    if @first < 0 { "{@first} to {@last}" } else { "{@first}-{@last}" }
  }
}

pub type FrameSet { pub readonly spans: List<Span> = [] }
  // The spans are in order and never touch, so no frame is listed twice.
  claim every i in 0..@spans.size {
    every j in i + 1..@spans.size { @spans[i].last + 1 < @spans[j].first }
  }

pub spec fn covers(spans: [Span], frame: Int) -> Bool {
  any span in spans { span.first <= frame <= span.last }
}

pub spec fn FrameSet.has(self, frame: Int) -> Bool { covers(@spans, frame) }

pub fn FrameSet.of(spans: [Span]) -> FrameSet {
  claim every frame: Int { result.has(frame) == covers(spans, frame) }

  // In this order, each span is added at the end, and nothing has to shift.
  var set = FrameSet {}
  for span in spans.sorted_by(each => each.first) { set.add(span) }
  set
}

pub fn FrameSet.is_empty(self) -> Bool { @spans.is_empty() }

pub spec fn size_of(set: FrameSet) -> Int { set.spans.sum(span => span.last - span.first + 1) }

pub fn FrameSet.count(self) -> Int {
  claim result == size_of(self)

  @spans.sum(span => span.count())
}

pub fn FrameSet.add(edit self, span: Span) {
  claim every frame: Int { @has(frame) == ((old self).has(frame) or span.has(frame)) }

  // The spans in start..end touch the new one, and are merged with it.
  start = @spans.partition_point(each => each.last + 1 < span.first)
  after = span.last + 1
  end = @spans.partition_point(each => each.first <= after)

  var merged = span
  if start < end {
    merged = Span {
      first: min(span.first, @spans[start].first),
      last: max(span.last, @spans[end - 1].last),
    }
  }

  @spans.remove_range(start, end)
  @spans.insert(start, merged)
}

pub fn FrameSet.add_all(edit self, other: FrameSet) {
  claim every frame: Int { @has(frame) == ((old self).has(frame) or other.has(frame)) }

  for span in other.spans { @add(span) }
}

// Returns the frames of `span` that this set lacks.
pub fn FrameSet.gaps_in(self, span: Span) -> FrameSet {
  claim every frame: Int { result.has(frame) == (span.has(frame) and not @has(frame)) }

  var gaps = FrameSet {}, next = span.first
  start = @spans.partition_point(each => each.last < span.first)
  for at in start..@spans.size {
    invariant next == if at == start { span.first } else { @spans[at - 1].last + 1 }
    invariant every frame: Int {
      gaps.has(frame) == (span.has(frame) and frame < next and not @has(frame))
    }

    held = @spans[at]
    if held.first > span.last { break }
    if next < held.first { gaps.add(Span { first: next, last: held.first - 1 }) }
    next = held.last + 1
  }

  if next <= span.last { gaps.add(Span { first: next, last: span.last }) }
  gaps
}

pub fn FrameSet.without(self, other: FrameSet) -> FrameSet {
  claim every frame: Int { result.has(frame) == (@has(frame) and not other.has(frame)) }

  var rest = FrameSet {}
  for span in @spans { rest.add_all(other.gaps_in(span)) }

  rest
}

pub fn FrameSet.overlaps(self, span: Span) -> Bool {
  claim result == any frame: Int { span.has(frame) and @has(frame) }

  shared = FrameSet.of([span]).within(self)
  prove if shared.spans.first() is some(first) { shared.has(first.first) }
  not shared.is_empty()
}

pub fn FrameSet.within(self, other: FrameSet) -> FrameSet {
  claim every frame: Int { result.has(frame) == (@has(frame) and other.has(frame)) }

  @without(@without(other))
}
