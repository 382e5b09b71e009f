// Suggests who should draw new frames.
import ./episode { Work }
import ./frames { FrameSet, Span }

// How new frames lie beside those that the department already has in the tracker.
pub table Placement | text: Str {
  not_started       | "not started"
  head              | "extend the head"
  tail              | "extend the tail"
  gap               | "fill a gap"
  apart             | "separate piece"
}

// The artist is empty if the tracker names nobody for the shot in this department.
pub data Assignment { span: Span, artist: Text, placement: Placement }

table placement_of(has_rows: Bool, follows_work: Bool, precedes_work: Bool) -> Placement {
  false | _     | _     => :not_started
  true  | true  | true  => :gap
  true  | true  | false => :tail
  true  | false | true  => :head
  true  | false | false => :apart
}

// This is 0 or less if the row has some of the frames.
pub spec fn distance(span: Span, row: Work) -> Int {
  max(row.piece.span.first - span.last, span.first - row.piece.span.last)
}

// Whether no artist has a row nearer to the span. It's only blank if no row has an artist.
pub spec fn is_nearest(artist: Str, span: Span, rows: [Work]) -> Bool {
  if artist.is_empty() {
    return every row in rows { row.artist.is_empty() }
  }

  any own in rows {
    own.artist == artist and every row in rows {
      row.artist.is_empty() or distance(span, own) <= distance(span, row)
    }
  }
}

pub proof fn order_of_rows_is_ignored(artist: Str, span: Span, rows: [Work], others: [Work]) {
  require every row in rows { others.has(row) }, every row in others { rows.has(row) }
  require is_nearest(artist, span, rows)

  claim is_nearest(artist, span, others)
}

// Gives each span of `new_work` to the artist of the nearest row, or of the one before it in a tie.
// `rows` are one department's rows for the shot, and have none of those frames.
pub fn assign(new_work: FrameSet, rows: [Work]) -> List<Assignment> {
  proved require every span in new_work.spans {
    every row in rows { distance(span, row) > 0 }
  }

  claim result.map(each => each.span) == new_work.spans
  claim every each in result { is_nearest(each.artist, each.span, rows) }

  ends = Set.of(rows.map(row => row.piece.span.last))
  starts = Set.of(rows.map(row => row.piece.span.first))
  staffed = rows.filter(row => not row.artist.is_empty())
  by_end = staffed.sorted_by(row => row.piece.span.last)
  by_start = staffed.sorted_by(row => row.piece.span.first)
  new_work.spans.map(span => {
    before = by_end.get(by_end.partition_point(row => row.piece.span.last < span.first) - 1)
    after = by_start.get(by_start.partition_point(row => row.piece.span.first <= span.last))
    nearest = if before is some(left)
        and after is some(right)
        and right.piece.span.first - span.last < span.first - left.piece.span.last {
      after
    } else {
      before else after
    }

    Assignment {
      span,
      artist: nearest?.artist else "",
      placement: placement_of(rows.size > 0, ends.has(span.first - 1), starts.has(span.last + 1)),
    }
  })
}
