// Why Before plus More minus Fewer is Now. Written out a frame at a time, the lines of Before and
// More are those of Now and Fewer, in another order.
part of change_totals

data Mention { topic: Topic, frame: Int }

spec fn mentions_of(topic: Topic, span: Span) -> [Mention] {
  decreases span.last - span.first

  claim result.size == span.last - span.first + 1
  claim every each: Mention {
    result.count_of(each) == Int(each.topic == topic and span.has(each.frame))
  }

  last = Mention { topic, frame: span.last }
  if span.first == span.last { return [last] }
  mentions_of(topic, Span { first: span.first, last: span.last - 1 }) + [last]
}

spec fn is_in(topic: Topic, department: Department, measure: Measure) -> Bool {
  topic.account.department == department and topic.measure == measure
}

spec fn mentions(lines: [Finding], department: Department, measure: Measure) -> [Mention] {
  claim result.size == frames_of_measure(lines, department, measure)
  claim every each: Mention {
    result.count_of(each)
      == if is_in(each.topic, department, measure) {
        times_said(lines, each.topic, each.frame)
      } else {
        0
      }
  }

  line = lines.last() else return []
  earlier = mentions(lines[..lines.size - 1], department, measure)
  if not is_in(topic_of(line), department, measure) { return earlier }
  earlier + mentions_of(topic_of(line), line.span)
}

proof fn changes_add_up(recut: Changes, department: Department, measure: Measure) {
  claim frames_of_measure(recut.before.lines, department, measure)
      + frames_of_measure(recut.more, department, measure)
    == frames_of_measure(recut.now.lines, department, measure)
      + frames_of_measure(recut.fewer, department, measure)

  left =
    mentions(recut.before.lines, department, measure) + mentions(recut.more, department, measure)
  right =
    mentions(recut.now.lines, department, measure) + mentions(recut.fewer, department, measure)
  prove every each: Mention { left.count_of(each) == right.count_of(each) } by {
    changes.nothing_is_said_twice(recut.before, each.topic, each.frame)
    changes.nothing_is_said_twice(recut.now, each.topic, each.frame)
  }

  permutation_size(left, right)
}

proof fn kinds_add_up(lines: [Finding], department: Department) {
  spec own = lines.filter(line => line.account.department == department)

  claim frames_of_measure(lines, department, :owed)
    == totals.frames_of_kind(own, :new_work) + totals.frames_of_kind(own, :scheduled)
  claim frames_of_measure(lines, department, :stop) == totals.frames_of_kind(own, :stop)
  claim frames_of_measure(lines, department, :wasted) == totals.frames_of_kind(own, :wasted)

  if lines.size > 0 { kinds_add_up(lines[..lines.size - 1], department) }
}
