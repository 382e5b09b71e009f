// Finds what a recut changes, by comparing the lines of two edits' reports a frame at a time.
import parallel
import ./comparison { Comparison }
import ./episode { Label, Piece, Work }
import ./findings { Finding, Kind }
import ./frames { FrameSet, Span }
import ./plan { Account, HandleCount }

pub table Measure | text: Str | title: Str {
  owed            | "owed"    | "OWED"
  stop            | "to stop" | "TO STOP"
  wasted          | "wasted"  | "WASTED"
}

pub table measure_of(kind: Kind) -> Measure {
  :new_work or :scheduled => :owed
  :stop                   => :stop
  :wasted                 => :wasted
}

// Two lines say the same of a frame if they have the same topic. Only a stop's has a label.
data Topic { measure: Measure, account: Account, label: Label? }

fn topic_of(line: Finding) -> Topic {
  Topic {
    measure: measure_of(line.kind),
    account: line.account,
    label: if line.kind is :stop { Label { artist: line.artist, name: line.name } } else { none },
  }
}

fn frames_by_topic(lines: [Finding]) -> Map<Topic, FrameSet> {
  var held = Map<Topic, FrameSet>()
  for line in lines {
    held.get_or_insert(topic_of(line), FrameSet.of([])).add(line.span)
  }

  held
}

// Returns a line for each range of `frames`, which are some of this line's.
fn cut_down(line: Finding, frames: FrameSet, why: Str) -> List<Finding> {
  offset = line.written.first - line.span.first
  frames.spans.map(span => Finding { ..line, span, written: span.shifted(offset), why })
}

// Cuts each line down to the frames of which `others` don't say the same.
fn unmatched(lines: [Finding], others: [Finding]) -> List<Finding> {
  held = frames_by_topic(others)
  var found = List<Finding>()
  for line in lines {
    if held.get(topic_of(line)) is some(frames) {
      found.append(cut_down(line, frames.gaps_in(line.span), line.why))
    } else {
      found.push(line)
    }
  }

  found
}

// The frames of a shot that an edit shows, and those together with their spare frames.
data Reach { shown: FrameSet, kept: FrameSet }

fn reach_by_shot(cut: [Piece], spare: HandleCount) -> Map<Text, Reach> {
  by_shot = cut.group_by(piece => piece.shot)
  Map.of(by_shot.keys(), shot => {
    pieces = by_shot[shot]
    (shot, Reach { shown: plan.frames_near(pieces, 0), kept: plan.frames_near(pieces, spare) })
  })
}

fn split_by_standing(line: Finding, reach: Reach) -> List<Finding> {
  unshown = reach.shown.gaps_in(line.span)
  dropped = reach.kept.gaps_in(line.span)
  parts = cut_down(line, unshown.gaps_in(line.span), "in the edit")
    + cut_down(line, unshown.without(dropped), "spare")
    + cut_down(line, dropped, "not in the edit")
  parts.sorted_by(part => part.span.first)
}

// Gives each line a note that says where its frames stand now, and splits it where that changes.
fn with_standing(lines: [Finding], now: Comparison) -> List<Finding> {
  reaches = reach_by_shot(now.cut, now.handles.count)
  var found = List<Finding>()
  for line in lines {
    if reaches.get(line.account.shot) is some(reach) {
      found.append(split_by_standing(line, reach))
    } else {
      found.push(Finding { ..line, why: "shot canceled" })
    }
  }

  found
}

fn owed_by_shot(lines: [Finding]) -> Map<Text, FrameSet> {
  var owed = Map<Text, FrameSet>()
  for line in lines {
    if measure_of(line.kind) is :owed {
      owed.get_or_insert(line.account.shot, FrameSet.of([])).add(line.span)
    }
  }

  owed
}

pub type Changes {
  pub readonly before: Comparison,
  pub readonly now: Comparison,
  pub readonly more: List<Finding>,   // what only the latest edit's lines say, in their order
  pub readonly fewer: List<Finding>,  // what only the previous edit's lines say, in their order
  newly_owed: Map<Text, FrameSet>,    // the frames of each shot that any department newly owes
}

// `previous` has already been through its links.
pub fn Changes.new(take previous: List<Piece>, take now: Comparison) -> Changes {
  before = now.with_cut(previous)
  (more, fewer) = parallel.both_complete(
    () => unmatched(now.lines, before.lines),
    () => with_standing(unmatched(before.lines, now.lines), now),
  )

  Changes { before, now, more, fewer, newly_owed: owed_by_shot(more) }
}

// Returns the tracker's names for the shots that the first edit has a piece of, and the second
// lacks.
fn names_lost(tracker: [Work], first: [Piece], second: [Piece]) -> List<Text> {
  lost = Set.of(first.map(piece => piece.shot)).difference(Set.of(second.map(piece => piece.shot)))
  Set.of(tracker.filter(row => lost.has(row.piece.shot)).map(row => row.piece.name)).keys()
}

pub fn Changes.newly_canceled(self) -> List<Text> {
  names_lost(@now.tracker, @before.cut, @now.cut)
}

pub fn Changes.no_longer_canceled(self) -> List<Text> {
  names_lost(@now.tracker, @now.cut, @before.cut)
}

// Returns the latest edit's pieces of the shots that the previous edit had none of.
pub fn Changes.added_pieces(self) -> List<Piece> {
  earlier = Set.of(@before.cut.map(piece => piece.shot))
  @now.cut.filter(piece => not earlier.has(piece.shot))
}

// A piece of the latest edit that has moved is said to have merely moved unless this is true.
pub fn Changes.has_newly_owed(self, piece: Piece) -> Bool {
  needed = piece.span.widened(@now.handles.owed_count())
  @newly_owed.get(piece.shot) is some(frames) and frames.overlaps(needed)
}
