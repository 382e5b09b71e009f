// Whole runs that each combine several rules, as the owner gave them.
import server/scenarios
import ./cases { Case }
import ./inputs { finished_rows, tracker_headings }

// The files have tabs, and spell each name several ways. Frames 31-40 are halfway between two
// artists.
const spellings = Case {
  command: "edit.csv tracker.csv",
  files: [
    (
      "edit.csv",
      "\u{feff}Plan\tDébut\tFin\r\n"
        + "SQ1 SH1\t5\t20\r\n"
        + "sq1\u{a0}sh1\t31\t40\r\n"
        + "sq1  sh1\t51\t60\r",
    ),
    (
      "tracker.csv",
      "Plan\tÉtape\tArtiste\tDébut\tFin\tÉtat\r\n"
        + "sq1 sh1\tLayout\tZoé\t11\t20\tValidé\r\n"
        + "sq1 sh1\tLayout\tAna\t51\t60\tFini\r\n"
        + "Sq1 Sh1\tAnim\tZOÉ\t1\t60\tEn cours\r\n"
        + "sq1 sh1\tCouleur\tCy\t1\t60\tTerminé\r",
    ),
  ],
  report: """
    The edit has 3 pieces and runs for 36 frames. Each piece may keep 8 spare frames at each end.

    FRAMES BY DEPARTMENT
      Department  Needed  Finished  New  Scheduled  To stop  Wasted
      layout          36        20   16          0        0       0
      animation       36         0    0         36        0       0
      color           36        36    0          0        0       0

    FRAMES BY ARTIST
      Department  Artist  New  Scheduled  To stop  Wasted
      layout      Zoé      16          0        0       0
      animation   Zoé       0         36        0       0

    CANCELED SHOTS
      none

    SHOTS THAT THE TRACKER LACKS
      none

    NEW WORK
      Department  Artist  Shot     Frames  Count  Note
      layout      Zoé     sq1 sh1  5-10        6  extend the head
      layout      Zoé     sq1 sh1  31-40      10  separate piece

    OWED, AND ALREADY SCHEDULED
      Department  Artist  Shot     Frames  Count  Note
      animation   Zoé     sq1 sh1  5-20       16  ongoing
      animation   Zoé     sq1 sh1  31-40      10  ongoing
      animation   Zoé     sq1 sh1  51-60      10  ongoing

    NO LONGER NEEDED: STOP
      none

    FINISHED, BUT WASTED
      none

    MOVED, COMPARED WITH THE TRACKER'S ORDER
      none

    REUSED, AND COUNTED ONCE
      none

    PAIRED THROUGH LINKS
      none
    """,
}

// Spare frames that are owed go below frame 0.
const below_zero = Case {
  command: "edit.csv tracker.csv --handles 3 --owe-handles",
  files: [
    ("edit.csv", "shot,first,last\na,1,20"),
    (
      "tracker.csv",
      """
        shot,department,artist,first,last,status
        a,layout,Ana,1,30,finished
        a,animation,Bo,-1,23,finished
        a,color,Cy,-5,23,planned
        """,
    ),
  ],
  report: """
    The edit has 1 piece and runs for 20 frames. Each piece needs 3 spare frames at each end.

    FRAMES BY DEPARTMENT
      Department  Needed  Finished  New  Scheduled  To stop  Wasted
      layout          26        23    3          0        0       7
      animation       26        25    1          0        0       0
      color           26         0    0         26        3       0

    FRAMES BY ARTIST
      Department  Artist  New  Scheduled  To stop  Wasted
      layout      Ana       3          0        0       7
      animation   Bo        1          0        0       0
      color       Cy        0         26        3       0

    CANCELED SHOTS
      none

    SHOTS THAT THE TRACKER LACKS
      none

    NEW WORK
      Department  Artist  Shot  Frames   Count  Note
      layout      Ana     a     -2 to 0      3  extend the head
      animation   Bo      a     -2           1  extend the head

    OWED, AND ALREADY SCHEDULED
      Department  Artist  Shot  Frames    Count  Note
      color       Cy      a     -2 to 23     26  planned

    NO LONGER NEEDED: STOP
      Department  Artist  Shot  Frames    Count  Note
      color       Cy      a     -5 to -3      3  not in the edit

    FINISHED, BUT WASTED
      Department  Artist  Shot  Frames  Count  Note
      layout      Ana     a     24-30       7  not in the edit

    MOVED, COMPARED WITH THE TRACKER'S ORDER
      none

    REUSED, AND COUNTED ONCE
      none

    PAIRED THROUGH LINKS
      none
    """,
}

// One name goes through two links, and a new shot takes the name at their end.
const chain = Case {
  command: "edit.csv tracker.csv --links links.csv",
  files: [
    ("edit.csv", "shot,first,last\nc,1,20\na,1,10"),
    (
      "tracker.csv",
      """
        shot,department,artist,first,last,status
        a,layout,Ana,111,130,finished
        a,animation,Ana,111,130,finished
        a,color,Ana,111,130,finished
        """,
    ),
    ("links.csv", "shot,source,offset,elsewhere\nc,b,10,\nb,a,100,same\na,a_new,0,other"),
  ],
  report: """
    The edit has 2 pieces and runs for 30 frames. Each piece may keep 8 spare frames at each end.

    FRAMES BY DEPARTMENT
      Department  Needed  Finished  New  Scheduled  To stop  Wasted
      layout          30        20   10          0        0       0
      animation       30        20   10          0        0       0
      color           30        20   10          0        0       0

    FRAMES BY ARTIST
      Department  Artist        New  Scheduled  To stop  Wasted
      layout      (unassigned)   10          0        0       0
      animation   (unassigned)   10          0        0       0
      color       (unassigned)   10          0        0       0

    CANCELED SHOTS
      none

    SHOTS THAT THE TRACKER LACKS
      Shot   Note
      a_new  only named by a link, for a: is it spelled right?

    NEW WORK
      Department  Artist        Shot   Frames  Count  Note
      layout      (unassigned)  a_new  1-10       10  not started, for a 1-10
      animation   (unassigned)  a_new  1-10       10  not started, for a 1-10
      color       (unassigned)  a_new  1-10       10  not started, for a 1-10

    OWED, AND ALREADY SCHEDULED
      none

    NO LONGER NEEDED: STOP
      none

    FINISHED, BUT WASTED
      none

    MOVED, COMPARED WITH THE TRACKER'S ORDER
      none

    REUSED, AND COUNTED ONCE
      none

    PAIRED THROUGH LINKS
      In the edit  Frames  Source  Frames
      c            1-20    a       111-130
      a            1-10    a_new   1-10
    """,
}

// A trim and a new flashback are no move, though the halves of a later shot swap places.
const move_after_a_trim = Case {
  command: "edit.csv tracker.csv --previous previous.csv",
  files: [
    ("edit.csv", "shot,first,last\na,71,100\nb,1,20\na,1,60\na,1,60\nc,41,100\nc,1,40"),
    ("tracker.csv", tracker_headings + finished_rows("a b:20 c")),
    ("previous.csv", "shot,first,last\na,1,100\nb,1,20\na,1,60\nc,1,100"),
  ],
  report: """
    The edit has 6 pieces and runs for 270 frames. Each piece may keep 8 spare frames at each end.

    FRAMES BY DEPARTMENT
      Department  Needed  Finished  New  Scheduled  To stop  Wasted
      layout         210       210    0          0        0       0
      animation      210       210    0          0        0       0
      color          210       210    0          0        0       0

    FRAMES BY ARTIST
      none

    CANCELED SHOTS
      none

    SHOTS THAT THE TRACKER LACKS
      none

    NEW WORK
      none

    OWED, AND ALREADY SCHEDULED
      none

    NO LONGER NEEDED: STOP
      none

    FINISHED, BUT WASTED
      none

    MOVED, COMPARED WITH THE PREVIOUS EDIT
      Was  Now  Shot  Frames  Follows  Note
        4    6  c     1-40    c        merely moved

    REUSED, AND COUNTED ONCE
      Piece  Shot  Frames  Count
          4  a     1-60       60

    PAIRED THROUGH LINKS
      none
    """,
}

// A piece that has moved is extended too, into finished, planned and untracked frames.
const moved_and_extended = Case {
  command: "edit.csv tracker.csv --previous previous.csv --changes",
  files: [
    ("edit.csv", "shot,first,last\nb,1,26\na,1,100"),
    (
      "tracker.csv",
      """
        shot,department,artist,first,last,status
        a,layout,Ana,1,100,finished
        a,animation,Ana,1,100,finished
        a,color,Ana,1,100,finished
        b,layout,Ana,1,28,finished
        b,animation,Bo,1,20,finished
        b,color,Cy,1,24,planned
        """,
    ),
    ("previous.csv", "shot,first,last\na,1,100\nb,1,20"),
  ],
  report: """
    The edit has 2 pieces and runs for 126 frames. Each piece may keep 8 spare frames at each end.
    The previous edit had 2 pieces and ran for 120 frames.

    CHANGES BY DEPARTMENT
      Department  Frames   Before  More  Fewer  Now
      layout      owed          0     0      0    0
      layout      to stop       0     0      0    0
      layout      wasted        0     0      0    0
      animation   owed          0     6      0    6
      animation   to stop       0     0      0    0
      animation   wasted        0     0      0    0
      color       owed         20     6      0   26
      color       to stop       0     0      0    0
      color       wasted        0     0      0    0

    CHANGES BY ARTIST
      Department  Artist  Frames  More  Fewer
      animation   Bo      owed       6      0
      color       Cy      owed       6      0

    NEWLY CANCELED SHOTS
      none

    SHOTS NO LONGER CANCELED
      none

    ADDED SHOTS THAT THE TRACKER LACKS
      none

    NEWLY OWED
      Department  Artist  Shot  Frames  Count  Note
      animation   Bo      b     21-26       6  extend the tail
      color       Cy      b     25-26       2  extend the tail
      color       Cy      b     21-24       4  planned

    NO LONGER OWED
      none

    NEWLY TO STOP
      none

    NO LONGER TO STOP
      none

    NEWLY WASTED
      none

    NO LONGER WASTED
      none

    MOVED, COMPARED WITH THE PREVIOUS EDIT
      Was  Now  Shot  Frames  Follows      Note
        2    1  b     1-26    (the start)  has newly owed frames
    """,
}

test "the owner's reports that combine several rules" with scenarios {
  cases = [spellings, below_zero, chain, move_after_a_trim, moved_and_extended]
  cases[each(0..cases.size)].expect_report()
}
