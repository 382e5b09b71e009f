// Squares a whole edit with the tracker.
import ./balance { Balance, Demand, lists, times_listed }
import ./episode { Department, Piece, Work }
import ./frames { FrameSet, Span }

pub type HandleCount = Int where 0 <= it <= 2_147_483_647  // As far as frame numbers go.

// The spare frames at each end of a piece.
pub data Handles { count: HandleCount, are_owed: Bool = false }

pub fn Handles.owed_count(self) -> HandleCount {
  if @are_owed { @count } else { 0 }
}

pub data Account { shot: Text, department: Department }

pub data Plan {
  balances: Map<Account, Balance>,  // for every shot in either file, in every department
  canceled: List<Text>,
}

// Whether the edit shows this frame, or one that's at most `reach` frames away in the same shot.
pub spec fn is_near(cut: [Piece], shot: Str, frame: Int, reach: Int) -> Bool {
  any piece in cut {
    piece.shot == shot and piece.span.first - reach <= frame <= piece.span.last + reach
  }
}

pub spec fn is_needed(cut: [Piece], handles: Handles, shot: Str, frame: Int) -> Bool {
  is_near(cut, shot, frame, if handles.are_owed { handles.count } else { 0 })
}

pub spec fn belongs_to(row: Work, account: Account) -> Bool {
  row.piece.shot == account.shot and row.department == account.department
}

// Whether `rows` are all of the tracker's rows for the account, and no others.
pub spec fn are_rows_of(rows: [Work], tracker: [Work], account: Account) -> Bool {
  (every row in rows { tracker.has(row) and belongs_to(row, account) }) and every row in tracker {
    if belongs_to(row, account) { rows.has(row) }
  }
}

spec fn is_about(row: Work, account: Account, frame: Int) -> Bool {
  belongs_to(row, account) and row.piece.span.first <= frame <= row.piece.span.last
}

// Whether a finished row has the frame, even if it has been sent back since.
pub spec fn was_finished(tracker: [Work], account: Account, frame: Int) -> Bool {
  any row in tracker { row.status is :finished and is_about(row, account, frame) }
}

pub spec fn awaits_retake(tracker: [Work], account: Account, frame: Int) -> Bool {
  any row in tracker { row.status is :retake and is_about(row, account, frame) }
}

pub spec fn is_finished(tracker: [Work], account: Account, frame: Int) -> Bool {
  was_finished(tracker, account, frame) and not awaits_retake(tracker, account, frame)
}

pub spec fn is_tracked(tracker: [Work], account: Account, frame: Int) -> Bool {
  any row in tracker { is_about(row, account, frame) }
}

// All that the edit and the tracker decide about one frame in one department.
pub spec fn is_squared(
  cut: [Piece],
  tracker: [Work],
  handles: Handles,
  account: Account,
  found: Balance,
  frame: Int,
) -> Bool {
  needed = is_needed(cut, handles, account.shot, frame)
  kept = is_near(cut, account.shot, frame, handles.count)
  finished = is_finished(tracker, account, frame)
  wasted = was_finished(tracker, account, frame) and not kept
  found.finished.has(frame) == (needed and finished)
    and found.times_owed(frame) == (if needed and not finished { 1 } else { 0 })
    and found.new_work.has(frame) == (needed and not is_tracked(tracker, account, frame))
    and times_listed(found.wasted, frame) == (if wasted { 1 } else { 0 })
    and (every row in tracker {
      if row.status is not :finished and is_about(row, account, frame) and not kept {
        lists(found.dropped, row, frame)
      }
    })
    and every job in found.dropped { not (job.frames.has(frame) and kept) }
}

pub fn frames_near(pieces: [Piece], reach: HandleCount) -> FrameSet {
  claim every frame: Int {
    result.has(frame)
      == any piece in pieces { piece.span.first - reach <= frame <= piece.span.last + reach }
  }

  FrameSet.of(pieces.map(piece => piece.span.widened(reach)))
}

// `pieces` and `rows` are those of the account's shot.
fn square_account(pieces: [Piece], rows: [Work], handles: Handles, account: Account) -> Balance {
  proved require every piece in pieces { piece.shot == account.shot },
    every row in rows { row.piece.shot == account.shot }

  claim every frame: Int { is_squared(pieces, rows, handles, account, result, frame) }
  claim are_rows_of(result.rows, rows, account)

  demand = Demand {
    needed: frames_near(pieces, handles.owed_count()),
    kept: frames_near(pieces, handles.count),
  }

  own = rows.filter(row => row.department == account.department)

  balance.square(demand, own)
}

proof fn other_shots_are_ignored(
  cut: [Piece],
  tracker: [Work],
  handles: Handles,
  account: Account,
  found: Balance,
) {
  spec pieces = cut.filter(piece => piece.shot == account.shot)
  spec rows = tracker.filter(row => row.piece.shot == account.shot)

  require every frame: Int { is_squared(pieces, rows, handles, account, found, frame) }

  claim every frame: Int { is_squared(cut, tracker, handles, account, found, frame) }
}

fn accounts_of(shots: [Text]) -> List<Account> {
  claim every shot in shots {
    every department: Department { result.has(Account { shot, department }) }
  }

  shots.flat_map(shot => Department.all.map(department => Account { shot, department }))
}

pub spec fn Plan.is_for(self, cut: [Piece], tracker: [Work], handles: Handles) -> Bool {
  has_every_piece = every piece in cut {
    every department: Department { @balances.has(Account { shot: piece.shot, department }) }
  }

  has_every_row = every row in tracker {
    @balances.has(Account { shot: row.piece.shot, department: row.department })
  }

  squares_every_frame = every account, found in @balances {
    every frame: Int { is_squared(cut, tracker, handles, account, found, frame) }
  }

  keeps_rows = every account, found in @balances { are_rows_of(found.rows, tracker, account) }

  cancels_exactly = every shot: Text {
    @canceled.has(shot)
      == (tracker.any(row => row.piece.shot == shot) and not cut.any(piece => piece.shot == shot))
  }

  has_every_piece and has_every_row and squares_every_frame and keeps_rows and cancels_exactly
}

pub fn Plan.new(cut: [Piece], tracker: [Work], handles: Handles) -> Plan {
  claim result.is_for(cut, tracker, handles)

  pieces_by_shot = cut.group_by(piece => piece.shot)
  rows_by_shot = tracker.group_by(row => row.piece.shot)
  prove every shot: Text {
    pieces_by_shot.has(shot) == cut.any(piece => piece.shot == shot)
  }

  prove every shot: Text {
    rows_by_shot.has(shot) == tracker.any(row => row.piece.shot == shot)
  }

  canceled = rows_by_shot.keys().filter(shot => not pieces_by_shot.has(shot))
  prove every shot: Text {
    canceled.has(shot) == (rows_by_shot.has(shot) and not pieces_by_shot.has(shot))
  }

  shots = pieces_by_shot.keys() + canceled
  prove every piece in cut { shots.has(piece.shot) }
  prove every row in tracker { shots.has(row.piece.shot) }
  accounts = accounts_of(shots)
  var balances = Map<Account, Balance>()
  for at, account in accounts {
    invariant every each in accounts[..at] { balances.has(each) }
    invariant every each, found in balances { are_rows_of(found.rows, tracker, each) }
    invariant every each, found in balances {
      every frame: Int { is_squared(cut, tracker, handles, each, found, frame) }
    }

    pieces = pieces_by_shot.get(account.shot) else []
    rows = rows_by_shot.get(account.shot) else []
    prove pieces == cut.filter(piece => piece.shot == account.shot)
    prove rows == tracker.filter(row => row.piece.shot == account.shot)
    squared = square_account(pieces, rows, handles, account)
    proof other_shots_are_ignored(cut, tracker, handles, account, squared)
    prove are_rows_of(squared.rows, tracker, account)
    balances[account] = squared
  }

  Plan { balances, canceled }
}
