// Whole runs with retakes, as the owner gave them.
import server/scenarios
import ./cases { Case }

// Some of a finished row's frames are sent back.
const sent_back = Case {
  command: "edit.csv tracker.csv",
  files: [
    ("edit.csv", "shot,first,last\ns010,1009,1060"),
    (
      "tracker.csv",
      """
        shot,department,artist,first,last,status
        s010,layout,Ana,1001,1068,finished
        s010,animation,Benoît,1001,1068,finished
        s010,color,Chloé,1001,1068,finished
        s010,animation,Benoît,1021,1040,retake
        """,
    ),
  ],
  report: """
    The edit has 1 piece and runs for 52 frames. Each piece may keep 8 spare frames at each end.

    FRAMES BY DEPARTMENT
      Department  Needed  Finished  New  Scheduled  To stop  Wasted
      layout          52        52    0          0        0       0
      animation       52        32    0         20        0       0
      color           52        52    0          0        0       0

    FRAMES BY ARTIST
      Department  Artist  New  Scheduled  To stop  Wasted
      animation   Benoît    0         20        0       0

    CANCELED SHOTS
      none

    SHOTS THAT THE TRACKER LACKS
      none

    NEW WORK
      none

    OWED, AND ALREADY SCHEDULED
      Department  Artist  Shot  Frames     Count  Note
      animation   Benoît  s010  1021-1040     20  retake

    NO LONGER NEEDED: STOP
      none

    FINISHED, BUT WASTED
      none

    MOVED, COMPARED WITH THE TRACKER'S ORDER
      none

    REUSED, AND COUNTED ONCE
      none

    PAIRED THROUGH LINKS
      none
    """,
}

// One retake is above its finished row, and another has none.
const in_french = Case {
  command: "edit.csv tracker.csv",
  files: [
    ("edit.csv", "shot,first,last\ns010,1,40\ns020,1,20"),
    (
      "tracker.csv",
      """
        Plan;Département;Artiste;Début;Fin;Statut
        s010;Couleur;Gaël;1;40;À refaire
        s010;Layout;Ana;1;40;Terminé
        s010;Animation;Benoît;1;40;Terminé
        s010;Couleur;Chloé;1;40;Terminé
        s020;Layout;;1;12;REPRISE
        """,
    ),
  ],
  report: """
    The edit has 2 pieces and runs for 60 frames. Each piece may keep 8 spare frames at each end.

    FRAMES BY DEPARTMENT
      Department  Needed  Finished  New  Scheduled  To stop  Wasted
      layout          60        40    8         12        0       0
      animation       60        40   20          0        0       0
      color           60         0   20         40        0       0

    FRAMES BY ARTIST
      Department  Artist        New  Scheduled  To stop  Wasted
      layout      (unassigned)    8         12        0       0
      animation   (unassigned)   20          0        0       0
      color       Gaël            0         40        0       0
      color       (unassigned)   20          0        0       0

    CANCELED SHOTS
      none

    SHOTS THAT THE TRACKER LACKS
      none

    NEW WORK
      Department  Artist        Shot  Frames  Count  Note
      layout      (unassigned)  s020  13-20       8  extend the tail
      animation   (unassigned)  s020  1-20       20  not started
      color       (unassigned)  s020  1-20       20  not started

    OWED, AND ALREADY SCHEDULED
      Department  Artist        Shot  Frames  Count  Note
      layout      (unassigned)  s020  1-12       12  retake
      color       Gaël          s010  1-40       40  retake

    NO LONGER NEEDED: STOP
      none

    FINISHED, BUT WASTED
      none

    MOVED, COMPARED WITH THE TRACKER'S ORDER
      none

    REUSED, AND COUNTED ONCE
      none

    PAIRED THROUGH LINKS
      none
    """,
}

// The retake and the finished row have different names for the shot.
const linked_name = Case {
  command: "edit.csv tracker.csv --links links.csv",
  files: [
    ("edit.csv", "shot,first,last\ns030,1001,1050\ns030B,1001,1040"),
    (
      "tracker.csv",
      """
        shot,department,artist,first,last,status
        s030,layout,Ana,1001,1090,finished
        s030,animation,Benoît,1001,1090,finished
        s030,color,Chloé,1001,1090,finished
        s030B,animation,Élodie,1011,1030,retake
        """,
    ),
    ("links.csv", "shot,source,offset,elsewhere\ns030B,s030,50,same"),
  ],
  report: """
    The edit has 2 pieces and runs for 90 frames. Each piece may keep 8 spare frames at each end.

    FRAMES BY DEPARTMENT
      Department  Needed  Finished  New  Scheduled  To stop  Wasted
      layout          90        90    0          0        0       0
      animation       90        70    0         20        0       0
      color           90        90    0          0        0       0

    FRAMES BY ARTIST
      Department  Artist  New  Scheduled  To stop  Wasted
      animation   Élodie    0         20        0       0

    CANCELED SHOTS
      none

    SHOTS THAT THE TRACKER LACKS
      none

    NEW WORK
      none

    OWED, AND ALREADY SCHEDULED
      Department  Artist  Shot   Frames     Count  Note
      animation   Élodie  s030B  1011-1030     20  retake

    NO LONGER NEEDED: STOP
      none

    FINISHED, BUT WASTED
      none

    MOVED, COMPARED WITH THE TRACKER'S ORDER
      none

    REUSED, AND COUNTED ONCE
      none

    PAIRED THROUGH LINKS
      In the edit  Frames     Source  Frames
      s030B        1001-1040  s030    1051-1090
    """,
}

// A retake's spare frames aren't listed.
const spares = Case {
  command: "edit.csv tracker.csv --handles 4",
  files: [
    ("edit.csv", "shot,first,last\ns010,11,50"),
    (
      "tracker.csv",
      """
        shot,department,artist,first,last,status
        s010,layout,Ana,7,54,finished
        s010,animation,Benoît,7,54,finished
        s010,color,Chloé,7,54,finished
        s010,animation,Élodie,41,54,retake
        s010,color,Chloé,7,10,retake
        """,
    ),
  ],
  report: """
    The edit has 1 piece and runs for 40 frames. Each piece may keep 4 spare frames at each end.

    FRAMES BY DEPARTMENT
      Department  Needed  Finished  New  Scheduled  To stop  Wasted
      layout          40        40    0          0        0       0
      animation       40        30    0         10        0       0
      color           40        40    0          0        0       0

    FRAMES BY ARTIST
      Department  Artist  New  Scheduled  To stop  Wasted
      animation   Élodie    0         10        0       0

    CANCELED SHOTS
      none

    SHOTS THAT THE TRACKER LACKS
      none

    NEW WORK
      none

    OWED, AND ALREADY SCHEDULED
      Department  Artist  Shot  Frames  Count  Note
      animation   Élodie  s010  41-50      10  retake

    NO LONGER NEEDED: STOP
      none

    FINISHED, BUT WASTED
      none

    MOVED, COMPARED WITH THE TRACKER'S ORDER
      none

    REUSED, AND COUNTED ONCE
      none

    PAIRED THROUGH LINKS
      none
    """,
}

// They're listed when they're owed.
const owed_spares = Case {
  command: "edit.csv tracker.csv --handles 4 --owe-handles",
  files: spares.files,
  report: """
    The edit has 1 piece and runs for 40 frames. Each piece needs 4 spare frames at each end.

    FRAMES BY DEPARTMENT
      Department  Needed  Finished  New  Scheduled  To stop  Wasted
      layout          48        48    0          0        0       0
      animation       48        34    0         14        0       0
      color           48        44    0          4        0       0

    FRAMES BY ARTIST
      Department  Artist  New  Scheduled  To stop  Wasted
      animation   Élodie    0         14        0       0
      color       Chloé     0          4        0       0

    CANCELED SHOTS
      none

    SHOTS THAT THE TRACKER LACKS
      none

    NEW WORK
      none

    OWED, AND ALREADY SCHEDULED
      Department  Artist  Shot  Frames  Count  Note
      animation   Élodie  s010  41-54      14  retake
      color       Chloé   s010  7-10        4  retake

    NO LONGER NEEDED: STOP
      none

    FINISHED, BUT WASTED
      none

    MOVED, COMPARED WITH THE TRACKER'S ORDER
      none

    REUSED, AND COUNTED ONCE
      none

    PAIRED THROUGH LINKS
      none
    """,
}

// Ongoing and planned rows have some of a retake's frames.
const other_rows = Case {
  command: "edit.csv tracker.csv",
  files: [
    ("edit.csv", "shot,first,last\ns010,1,60"),
    (
      "tracker.csv",
      """
        shot,department,artist,first,last,status
        s010,layout,Ana,1,60,finished
        s010,animation,Benoît,1,40,finished
        s010,animation,Farid,31,60,ongoing
        s010,animation,Élodie,21,45,retake
        s010,color,Chloé,11,20,planned
        s010,color,Chloé,1,60,finished
        s010,color,Chloé,1,30,retake
        """,
    ),
  ],
  report: """
    The edit has 1 piece and runs for 60 frames. Each piece may keep 8 spare frames at each end.

    FRAMES BY DEPARTMENT
      Department  Needed  Finished  New  Scheduled  To stop  Wasted
      layout          60        60    0          0        0       0
      animation       60        20    0         40       15       0
      color           60        30    0         30        0       0

    FRAMES BY ARTIST
      Department  Artist  New  Scheduled  To stop  Wasted
      animation   Élodie    0         25        0       0
      animation   Farid     0         15       15       0
      color       Chloé     0         30        0       0

    CANCELED SHOTS
      none

    SHOTS THAT THE TRACKER LACKS
      none

    NEW WORK
      none

    OWED, AND ALREADY SCHEDULED
      Department  Artist  Shot  Frames  Count  Note
      animation   Élodie  s010  21-45      25  retake
      animation   Farid   s010  46-60      15  ongoing
      color       Chloé   s010  1-30       30  retake

    NO LONGER NEEDED: STOP
      Department  Artist  Shot  Frames  Count  Note
      animation   Farid   s010  31-45      15  scheduled twice

    FINISHED, BUT WASTED
      none

    MOVED, COMPARED WITH THE TRACKER'S ORDER
      none

    REUSED, AND COUNTED ONCE
      none

    PAIRED THROUGH LINKS
      none
    """,
}

// A recut extends a shot further into a retake.
const extended = Case {
  command: "edit.csv tracker.csv --previous previous.csv --changes",
  files: [
    ("edit.csv", "shot,first,last\ns010,1009,1066"),
    (
      "tracker.csv",
      """
        shot,department,artist,first,last,status
        s010,layout,Ana,1001,1068,finished
        s010,animation,Benoît,1001,1068,finished
        s010,color,Chloé,1001,1068,finished
        s010,animation,Élodie,1051,1068,retake
        """,
    ),
    ("previous.csv", "shot,first,last\ns010,1009,1060"),
  ],
  report: """
    The edit has 1 piece and runs for 58 frames. Each piece may keep 8 spare frames at each end.
    The previous edit had 1 piece and ran for 52 frames.

    CHANGES BY DEPARTMENT
      Department  Frames   Before  More  Fewer  Now
      layout      owed          0     0      0    0
      layout      to stop       0     0      0    0
      layout      wasted        0     0      0    0
      animation   owed         10     6      0   16
      animation   to stop       0     0      0    0
      animation   wasted        0     0      0    0
      color       owed          0     0      0    0
      color       to stop       0     0      0    0
      color       wasted        0     0      0    0

    CHANGES BY ARTIST
      Department  Artist  Frames  More  Fewer
      animation   Élodie  owed       6      0

    NEWLY CANCELED SHOTS
      none

    SHOTS NO LONGER CANCELED
      none

    ADDED SHOTS THAT THE TRACKER LACKS
      none

    NEWLY OWED
      Department  Artist  Shot  Frames     Count  Note
      animation   Élodie  s010  1061-1066      6  retake

    NO LONGER OWED
      none

    NEWLY TO STOP
      none

    NO LONGER TO STOP
      none

    NEWLY WASTED
      none

    NO LONGER WASTED
      none

    MOVED, COMPARED WITH THE PREVIOUS EDIT
      none
    """,
}

test "the owner's reports with retakes" with scenarios {
  cases = [sent_back, in_french, linked_name, spares, owed_spares, other_rows, extended]
  cases[each(0..cases.size)].expect_report()
}
