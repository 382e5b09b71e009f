// Finds what a recut changes, by comparing the lines of two edits' reports a frame at a time.
part change_rules

import parallel
import ./comparison { Comparison }
import ./episode { Department, Label, Piece, Work }
import ./findings { Finding, Kind, times_found, times_stopped }
import ./frames { FrameSet, Span }
import ./pairing { Pairing }
import ./plan { Account, HandleCount, Handles, is_finished, is_near, is_needed, was_finished }

pub table Measure | text: Str | title: Str {
  owed            | "owed"    | "OWED"
  stop            | "to stop" | "TO STOP"
  wasted          | "wasted"  | "WASTED"
}

pub table measure_of(kind: Kind) -> Measure {
  :new_work or :scheduled => :owed
  :stop                   => :stop
  :wasted                 => :wasted
}

// Two lines say the same of a frame if they have the same topic. Only a stop's has a label.
pub data Topic { measure: Measure, account: Account, label: Label? }

pub fn topic_of(line: Finding) -> Topic {
  Topic {
    measure: measure_of(line.kind),
    account: line.account,
    label: if line.kind is :stop { Label { artist: line.artist, name: line.name } } else { none },
  }
}

pub spec fn times_said(lines: [Finding], topic: Topic, frame: Int) -> Int {
  lines.count(line => topic_of(line) == topic and line.span.has(frame))
}

// Whether `found` has each frame as often as `lines` do, apart from those that `others` have too.
pub spec fn is_difference(found: [Finding], lines: [Finding], others: [Finding]) -> Bool {
  every topic: Topic {
    every frame: Int {
      times_said(found, topic, frame)
        == if times_said(others, topic, frame) > 0 { 0 } else { times_said(lines, topic, frame) }
    }
  }
}

// Whether `part` has some of the line's frames, under the same artist, name and numbers.
spec fn is_part_of(part: Finding, line: Finding) -> Bool {
  offset = line.written.first - line.span.first
  part.kind == line.kind
    and part.account == line.account
    and part.artist == line.artist
    and part.name == line.name
    and line.span.first <= part.span.first
    and part.span.last <= line.span.last
    and part.written.first == part.span.first + offset
    and part.written.last == part.span.last + offset
}

spec fn is_cut_from(part: Finding, lines: [Finding]) -> Bool {
  any line in lines { is_part_of(part, line) }
}

spec fn keeps_its_note(part: Finding, lines: [Finding]) -> Bool {
  any line in lines { is_part_of(part, line) and part.why == line.why }
}

fn frames_by_topic(lines: [Finding]) -> Map<Topic, FrameSet> {
  claim every topic: Topic {
    every frame: Int {
      (result.get(topic) is some(set) and set.has(frame)) == (times_said(lines, topic, frame) > 0)
    }
  }

  var held = Map<Topic, FrameSet>()
  for line in lines {
    held.get_or_insert(topic_of(line), FrameSet.of([])).add(line.span)
  }

  held
}

// Returns a line for each range of `frames`, which are some of this line's.
fn cut_down(line: Finding, frames: FrameSet, why: Str) -> List<Finding> {
  proved require every frame: Int {
    if frames.has(frame) { line.span.has(frame) }
  }

  claim every part in result {
    is_part_of(part, line) and part.why == why and frames.spans.has(part.span)
  }

  claim every topic: Topic {
    every frame: Int {
      times_said(result, topic, frame) == Int(topic_of(line) == topic and frames.has(frame))
    }
  }

  prove every span in frames.spans { frames.has(span.first) and frames.has(span.last) }
  offset = line.written.first - line.span.first
  frames.spans.map(span => Finding { ..line, span, written: span.shifted(offset), why })
}

// Cuts each line down to the frames of which `others` don't say the same.
fn unmatched(lines: [Finding], others: [Finding]) -> List<Finding> {
  claim is_difference(result, lines, others)
  claim every part in result { keeps_its_note(part, lines) }

  held = frames_by_topic(others)
  var found = List<Finding>()
  for at, line in lines {
    invariant is_difference(found, lines[..at], others)
    invariant every part in found { keeps_its_note(part, lines) }

    frames = held.get(topic_of(line))?.gaps_in(line.span) else FrameSet.of([line.span])
    found.append(cut_down(line, frames, line.why))
  }

  found
}

// The frames of a shot that an edit shows, and those together with their spare frames.
data Reach { shown: FrameSet, kept: FrameSet }

spec fn is_reach_of(reach: Reach, cut: [Piece], spare: Int, shot: Text) -> Bool {
  every frame: Int {
    reach.shown.has(frame) == is_near(cut, shot, frame, 0)
      and reach.kept.has(frame) == is_near(cut, shot, frame, spare)
  }
}

fn reach_by_shot(cut: [Piece], spare: HandleCount) -> Map<Text, Reach> {
  claim every shot: Text { result.has(shot) == has_shot(cut, shot) }
  claim every shot, reach in result { is_reach_of(reach, cut, spare, shot) }

  by_shot = cut.group_by(piece => piece.shot)
  var reaches = Map<Text, Reach>()
  for shot, pieces in by_shot {
    invariant every each: Text {
      reaches.has(each) == (by_shot.has(each) and not _rest.has(each))
    }

    prove pieces == cut.filter(piece => piece.shot == shot)
    reach = Reach { shown: plan.frames_near(pieces, 0), kept: plan.frames_near(pieces, spare) }
    prove is_reach_of(reach, cut, spare, shot)
    reaches[shot] = reach
  }

  reaches
}

spec fn has_shot(cut: [Piece], shot: Text) -> Bool { cut.any(piece => piece.shot == shot) }

spec fn is_noted(line: Finding, is_shown: Bool, is_kept: Bool) -> Bool {
  if is_shown {
    line.why == "in the edit"
  } else if is_kept {
    line.why == "spare"
  } else {
    line.why == "not in the edit"
  }
}

// Whether the note says where each of the line's frames stands in this edit.
spec fn gives_standing(line: Finding, cut: [Piece], spare: Int) -> Bool {
  shot = line.account.shot
  if not has_shot(cut, shot) { return line.why == "shot canceled" }
  every frame: Int {
    if line.span.has(frame) {
      is_noted(line, is_near(cut, shot, frame, 0), is_near(cut, shot, frame, spare))
    }
  }
}

fn split_by_standing(line: Finding, reach: Reach) -> List<Finding> {
  proved require every frame: Int {
    if reach.shown.has(frame) { reach.kept.has(frame) }
  }

  claim every part in result { is_part_of(part, line) }
  claim every part in result {
    every frame: Int {
      if part.span.has(frame) {
        is_noted(part, reach.shown.has(frame), reach.kept.has(frame))
      }
    }
  }

  claim every topic: Topic {
    every frame: Int {
      times_said(result, topic, frame) == Int(topic_of(line) == topic and line.span.has(frame))
    }
  }

  unshown = reach.shown.gaps_in(line.span)
  dropped = reach.kept.gaps_in(line.span)
  parts = cut_down(line, unshown.gaps_in(line.span), "in the edit")
    + cut_down(line, unshown.without(dropped), "spare")
    + cut_down(line, dropped, "not in the edit")
  parts.sorted_by(part => part.span.first)
}

// Gives each line a note that says where its frames stand now, and splits it where that changes.
fn with_standing(lines: [Finding], cut: [Piece], spare: HandleCount) -> List<Finding> {
  claim every part in result {
    is_cut_from(part, lines) and gives_standing(part, cut, spare)
  }

  claim every topic: Topic {
    every frame: Int {
      times_said(result, topic, frame) == times_said(lines, topic, frame)
    }
  }

  reaches = reach_by_shot(cut, spare)
  var found = List<Finding>()
  for at, line in lines {
    invariant every topic: Topic {
      every frame: Int {
        times_said(found, topic, frame) == times_said(lines[..at], topic, frame)
      }
    }

    if reaches.get(line.account.shot) is some(reach) {
      found.append(split_by_standing(line, reach))
    } else {
      found.append(cut_down(line, FrameSet.of([line.span]), "shot canceled"))
    }
  }

  found
}

spec fn owes(lines: [Finding], shot: Text, frame: Int) -> Bool {
  any line in lines {
    line.kind is :new_work | :scheduled and line.account.shot == shot and line.span.has(frame)
  }
}

spec fn are_owed_in(owed: Map<Text, FrameSet>, lines: [Finding]) -> Bool {
  every shot: Text {
    every frame: Int {
      (owed.get(shot) is some(set) and set.has(frame)) == owes(lines, shot, frame)
    }
  }
}

fn owed_by_shot(lines: [Finding]) -> Map<Text, FrameSet> {
  claim are_owed_in(result, lines)

  var owed = Map<Text, FrameSet>()
  for line in lines {
    if measure_of(line.kind) is :owed {
      owed.get_or_insert(line.account.shot, FrameSet.of([])).add(line.span)
    }
  }

  owed
}

// What follows from these claims is in change_rules.stet.
pub type Changes {
  pub readonly before: Comparison,
  pub readonly now: Comparison,
  pub readonly more: List<Finding>,   // what only the latest edit's lines say, in their order
  pub readonly fewer: List<Finding>,  // what only the previous edit's lines say, in their order
  newly_owed: Map<Text, FrameSet>,    // the frames of each shot that any department newly owes
}
  claim @before.tracker == @now.tracker and @before.handles == @now.handles
  claim is_difference(@more, @now.lines, @before.lines)
  claim is_difference(@fewer, @before.lines, @now.lines)
  claim every part in @more { keeps_its_note(part, @now.lines) }
  claim every part in @fewer { is_cut_from(part, @before.lines) }
  claim every part in @fewer { gives_standing(part, @now.cut, @now.handles.count) }
  claim are_owed_in(@newly_owed, @more)

// `previous` has already been through its links. The rest are as for a Comparison.
pub fn Changes.new(
  previous: [Piece],
  pieces: [Piece],
  rows: [Work],
  pairing: Pairing,
  handles: Handles,
) -> Changes {
  claim result.before.cut == previous and result.now.handles == handles
  claim result.now.cut.size == pieces.size
  claim every at, piece in pieces { pairing.is_placed_in_edit(piece, result.now.cut[at]) }
  claim comparison.are_placed(rows, result.now.tracker, pairing)

  (before, now) = parallel.both_complete(
    () => Comparison.of_placed(previous, rows, pairing, handles),
    () => Comparison(pieces, rows, pairing, handles),
  )

  (more, fewer) = parallel.both_complete(
    () => unmatched(now.lines, before.lines),
    () => with_standing(unmatched(before.lines, now.lines), now.cut, now.handles.count),
  )

  Changes { before, now, more, fewer, newly_owed: owed_by_shot(more) }
}

fn shots_of(cut: [Piece]) -> Set<Text> {
  claim every shot: Text { result.has(shot) == has_shot(cut, shot) }

  Set.of(cut.map(piece => piece.shot))
}

spec fn are_names_lost(names: [Text], tracker: [Work], first: [Piece], second: [Piece]) -> Bool {
  every name: Text {
    names.has(name) == any row in tracker {
      row.piece.name == name
        and has_shot(first, row.piece.shot)
        and not has_shot(second, row.piece.shot)
    }
  }
}

// Returns the tracker's names for the shots that the first edit has a piece of, and the second
// lacks.
fn names_lost(tracker: [Work], first: [Piece], second: [Piece]) -> List<Text> {
  claim are_names_lost(result, tracker, first, second)

  lost = shots_of(first).difference(shots_of(second))
  prove every shot: Text {
    lost.has(shot) == (has_shot(first, shot) and not has_shot(second, shot))
  }

  Set.of(tracker.filter(row => lost.has(row.piece.shot)).map(row => row.piece.name)).keys()
}

pub fn Changes.newly_canceled(self) -> List<Text> {
  claim are_names_lost(result, @now.tracker, @before.cut, @now.cut)

  names_lost(@now.tracker, @before.cut, @now.cut)
}

pub fn Changes.no_longer_canceled(self) -> List<Text> {
  claim are_names_lost(result, @now.tracker, @now.cut, @before.cut)

  names_lost(@now.tracker, @now.cut, @before.cut)
}

// Returns the latest edit's pieces of the shots that the previous edit had none of.
pub fn Changes.added_pieces(self) -> List<Piece> {
  earlier = shots_of(@before.cut)
  @now.cut.filter(piece => not earlier.has(piece.shot))
}

// A piece of the latest edit that has moved is said to have merely moved unless this is true.
pub fn Changes.has_newly_owed(self, piece: Piece) -> Bool {
  spec spare = if @now.handles.are_owed { @now.handles.count } else { 0 }

  claim result == any frame: Int {
    piece.span.first - spare <= frame <= piece.span.last + spare and owes(@more, piece.shot, frame)
  }

  needed = piece.span.widened(@now.handles.owed_count())
  @newly_owed.get(piece.shot) is some(frames) and frames.overlaps(needed)
}
