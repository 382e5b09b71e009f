// Whole runs with pieces that overlap, as the owner gave them.
import server/scenarios
import ./cases { Case }
import ./inputs { finished_rows, tracker_headings }

// A shot moves next to its flashback, while another is trimmed and a third is added.
const beside_its_flashback = Case {
  command: "edit.csv tracker.csv --previous previous.csv --changes",
  files: [
    ("edit.csv", "shot,first,last\nb,1,100\nc,1,100\na,1,100\na,1,60\nd,1,80\ne,1,10"),
    ("tracker.csv", tracker_headings + finished_rows("a b c d")),
    ("previous.csv", "shot,first,last\na,1,100\nb,1,100\nc,1,100\na,1,60\nd,1,100"),
  ],
  report: """
    The edit has 6 pieces and runs for 450 frames. Each piece may keep 8 spare frames at each end.
    The previous edit had 5 pieces and ran for 460 frames.

    CHANGES BY DEPARTMENT
      Department  Frames   Before  More  Fewer  Now
      layout      owed          0    10      0   10
      layout      to stop       0     0      0    0
      layout      wasted        0    12      0   12
      animation   owed          0    10      0   10
      animation   to stop       0     0      0    0
      animation   wasted        0    12      0   12
      color       owed          0    10      0   10
      color       to stop       0     0      0    0
      color       wasted        0    12      0   12

    CHANGES BY ARTIST
      Department  Artist        Frames  More  Fewer
      layout      Ana           wasted    12      0
      layout      (unassigned)  owed      10      0
      animation   Ana           wasted    12      0
      animation   (unassigned)  owed      10      0
      color       Ana           wasted    12      0
      color       (unassigned)  owed      10      0

    NEWLY CANCELED SHOTS
      none

    SHOTS NO LONGER CANCELED
      none

    ADDED SHOTS THAT THE TRACKER LACKS
      Shot  Note
      e

    NEWLY OWED
      Department  Artist        Shot  Frames  Count  Note
      layout      (unassigned)  e     1-10       10  not started
      animation   (unassigned)  e     1-10       10  not started
      color       (unassigned)  e     1-10       10  not started

    NO LONGER OWED
      none

    NEWLY TO STOP
      none

    NO LONGER TO STOP
      none

    NEWLY WASTED
      Department  Artist  Shot  Frames  Count  Note
      layout      Ana     d     89-100     12  not in the edit
      animation   Ana     d     89-100     12  not in the edit
      color       Ana     d     89-100     12  not in the edit

    NO LONGER WASTED
      none

    MOVED, COMPARED WITH THE PREVIOUS EDIT
      Was  Now  Shot  Frames  Follows  Note
        1    3  a     1-100   c        merely moved
    """,
}

// Two short pieces explain the order with fewer frames than the long one.
const fewest_frames = Case {
  command: "edit.csv tracker.csv --previous previous.csv",
  files: [
    ("edit.csv", "shot,first,last\nb,1,80\na,1,30\nb,1,40"),
    ("tracker.csv", tracker_headings + finished_rows("a b")),
    ("previous.csv", "shot,first,last\na,1,30\nb,1,40\nb,1,80"),
  ],
  report: """
    The edit has 3 pieces and runs for 150 frames. Each piece may keep 8 spare frames at each end.

    FRAMES BY DEPARTMENT
      Department  Needed  Finished  New  Scheduled  To stop  Wasted
      layout         110       110    0          0        0      74
      animation      110       110    0          0        0      74
      color          110       110    0          0        0      74

    FRAMES BY ARTIST
      Department  Artist  New  Scheduled  To stop  Wasted
      layout      Ana       0          0        0      74
      animation   Ana       0          0        0      74
      color       Ana       0          0        0      74

    CANCELED SHOTS
      none

    SHOTS THAT THE TRACKER LACKS
      none

    NEW WORK
      none

    OWED, AND ALREADY SCHEDULED
      none

    NO LONGER NEEDED: STOP
      none

    FINISHED, BUT WASTED
      Department  Artist  Shot  Frames  Count  Note
      layout      Ana     b     89-100     12  not in the edit
      layout      Ana     a     39-100     62  not in the edit
      animation   Ana     b     89-100     12  not in the edit
      animation   Ana     a     39-100     62  not in the edit
      color       Ana     b     89-100     12  not in the edit
      color       Ana     a     39-100     62  not in the edit

    MOVED, COMPARED WITH THE PREVIOUS EDIT
      Was  Now  Shot  Frames  Follows  Note
        1    2  a     1-30    b        merely moved
        2    3  b     1-40    a        merely moved

    REUSED, AND COUNTED ONCE
      Piece  Shot  Frames  Count
          3  b     1-40       40

    PAIRED THROUGH LINKS
      none
    """,
}

// A flashback moves next to its shot.
const beside_its_shot = Case {
  command: "edit.csv tracker.csv --previous previous.csv",
  files: [
    ("edit.csv", "shot,first,last\na,1,100\na,41,60\nb,1,100\nc,1,100"),
    ("tracker.csv", tracker_headings + finished_rows("a b c")),
    ("previous.csv", "shot,first,last\na,1,100\nb,1,100\nc,1,100\na,41,60"),
  ],
  report: """
    The edit has 4 pieces and runs for 320 frames. Each piece may keep 8 spare frames at each end.

    FRAMES BY DEPARTMENT
      Department  Needed  Finished  New  Scheduled  To stop  Wasted
      layout         300       300    0          0        0       0
      animation      300       300    0          0        0       0
      color          300       300    0          0        0       0

    FRAMES BY ARTIST
      none

    CANCELED SHOTS
      none

    SHOTS THAT THE TRACKER LACKS
      none

    NEW WORK
      none

    OWED, AND ALREADY SCHEDULED
      none

    NO LONGER NEEDED: STOP
      none

    FINISHED, BUT WASTED
      none

    MOVED, COMPARED WITH THE PREVIOUS EDIT
      Was  Now  Shot  Frames  Follows  Note
        4    2  a     41-60   a        merely moved

    REUSED, AND COUNTED ONCE
      Piece  Shot  Frames  Count
          2  a     41-60      20

    PAIRED THROUGH LINKS
      none
    """,
}

// A shot is trimmed, and its flashback is shown once more.
const trimmed_and_repeated = Case {
  command: "edit.csv tracker.csv --previous previous.csv",
  files: [
    ("edit.csv", "shot,first,last\na,71,100\nb,1,20\na,1,60\nc,1,100\na,1,60"),
    ("tracker.csv", tracker_headings + finished_rows("a b")),
    ("previous.csv", "shot,first,last\na,1,100\nb,1,20\na,1,60"),
  ],
  report: """
    The edit has 5 pieces and runs for 270 frames. Each piece may keep 8 spare frames at each end.

    FRAMES BY DEPARTMENT
      Department  Needed  Finished  New  Scheduled  To stop  Wasted
      layout         210       110  100          0        0      72
      animation      210       110  100          0        0      72
      color          210       110  100          0        0      72

    FRAMES BY ARTIST
      Department  Artist        New  Scheduled  To stop  Wasted
      layout      Ana             0          0        0      72
      layout      (unassigned)  100          0        0       0
      animation   Ana             0          0        0      72
      animation   (unassigned)  100          0        0       0
      color       Ana             0          0        0      72
      color       (unassigned)  100          0        0       0

    CANCELED SHOTS
      none

    SHOTS THAT THE TRACKER LACKS
      Shot  Note
      c

    NEW WORK
      Department  Artist        Shot  Frames  Count  Note
      layout      (unassigned)  c     1-100     100  not started
      animation   (unassigned)  c     1-100     100  not started
      color       (unassigned)  c     1-100     100  not started

    OWED, AND ALREADY SCHEDULED
      none

    NO LONGER NEEDED: STOP
      none

    FINISHED, BUT WASTED
      Department  Artist  Shot  Frames  Count  Note
      layout      Ana     b     29-100     72  not in the edit
      animation   Ana     b     29-100     72  not in the edit
      color       Ana     b     29-100     72  not in the edit

    MOVED, COMPARED WITH THE PREVIOUS EDIT
      none

    REUSED, AND COUNTED ONCE
      Piece  Shot  Frames  Count
          5  a     1-60       60

    PAIRED THROUGH LINKS
      none
    """,
}

test "the owner's reports of moves" with scenarios {
  cases = [beside_its_flashback, fewest_frames, beside_its_shot, trimmed_and_repeated]
  cases[each(0..cases.size)].expect_report()
}
