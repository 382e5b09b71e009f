// Takes the files' rows through the links and the plan to the report's lines.
part rules

import ./assign
import ./balance { is_open, look_alike }
import ./episode { Department, Label, Piece, Work }
import ./findings { Finding, is_line_of, is_under, stops, times_found }
import ./pairing { Link, Pairing }
import ./plan {
  Account, Handles, Plan, belongs_to, is_finished, is_near, is_needed, is_tracked, was_finished,
}

// What follows from these claims is in rules.stet.
pub type Comparison {
  pub readonly cut: List<Piece>,
  pub readonly tracker: List<Work>,
  pub readonly handles: Handles,
  pub readonly plan: Plan,
  pub readonly lines: List<Finding>,
}
  claim @plan.is_for(@cut, @tracker, @handles)
  claim findings.are_lines_of(@lines, @plan)
  claim names_agree(@tracker)

// Whether each name means the same drawings in every row.
spec fn names_agree(tracker: [Work]) -> Bool {
  every a in tracker {
    every b in tracker {
      if a.piece.name == b.piece.name {
        a.piece.shot == b.piece.shot and a.piece.offset == b.piece.offset
      }
    }
  }
}

// Whether `tracker` is `rows`, with each one's piece taken through the links.
pub spec fn are_placed(rows: [Work], tracker: [Work], pairing: Pairing) -> Bool {
  tracker.size == rows.size and every at, row in rows {
    pairing.is_placed_elsewhere(row.piece, tracker[at].piece)
      and Work { ..tracker[at], piece: row.piece } == row
  }
}

// `pieces` and `rows` are as their files give them.
pub fn Comparison.new(
  pieces: [Piece],
  rows: [Work],
  pairing: Pairing,
  handles: Handles,
) -> Comparison {
  claim result.handles == handles
  claim result.cut.size == pieces.size
  claim every at, piece in pieces { pairing.is_placed_in_edit(piece, result.cut[at]) }
  claim are_placed(rows, result.tracker, pairing)

  Comparison.of_placed(pieces.map(piece => pairing.place_in_edit(piece)), rows, pairing, handles)
}

// `cut` has already been through its links, and `rows` are as their file gives them.
pub fn Comparison.of_placed(
  take cut: List<Piece>,
  rows: [Work],
  pairing: Pairing,
  handles: Handles,
) -> Comparison {
  claim result.cut == old cut and result.handles == handles
  claim are_placed(rows, result.tracker, pairing)

  tracker = rows.map(row => Work { ..row, piece: pairing.place_elsewhere(row.piece) })
  squared = Plan(cut, tracker, handles)
  lines = findings.list(squared)
  Comparison { cut, tracker, handles, plan: squared, lines }
}

// Returns the tracker's names for the canceled shots, since that's where they have to be struck
// off.
pub fn Comparison.canceled_names(self) -> List<Text> {
  claim every name: Text {
    result.has(name) == any row in @tracker {
      row.piece.name == name and not @cut.any(piece => piece.shot == row.piece.shot)
    }
  }

  canceled = Set.of(@plan.canceled)
  Set.of(@tracker.filter(row => canceled.has(row.piece.shot)).map(row => row.piece.name)).keys()
}

// A piece of the edit that has moved is said to have merely moved unless this is true.
pub fn Comparison.has_new_work(self, piece: Piece) -> Bool {
  proved require @cut.has(piece)
  spec spare = if @handles.are_owed { @handles.count } else { 0 }

  claim result == any department: Department {
    any frame: Int {
      piece.span.first - spare <= frame <= piece.span.last + spare
        and not is_tracked(@tracker, Account { shot: piece.shot, department }, frame)
    }
  }

  needed = piece.span.widened(@handles.owed_count())
  Department.all.any(department => {
    @plan.balances[Account { shot: piece.shot, department }].new_work.overlaps(needed)
  })
}
