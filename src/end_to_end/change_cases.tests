// Whole runs of --changes, as the owner gave them.
import server/scenarios
import ./cases { Case }

// A recut extends one shot, trims another, cancels a third and moves a fourth.
const recut = Case {
  command: "edit.csv tracker.csv --previous previous.csv --changes",
  files: [
    ("edit.csv", "shot,first,last\nc,1,20\na,1,72\nb,1,25"),
    (
      "tracker.csv",
      """
        shot,department,artist,first,last,status
        a,layout,Ana,1,60,finished
        a,animation,Bo,1,60,finished
        a,color,Cy,1,60,ongoing
        b,layout,Ana,1,40,finished
        b,animation,Bo,1,40,ongoing
        c,layout,Ana,1,20,finished
        d,layout,Ana,1,30,finished
        d,animation,Bo,1,30,planned
        z,layout,Ana,1,50,finished
        """,
    ),
    ("previous.csv", "shot,first,last\na,1,60\nb,1,40\nd,1,30\nc,1,20"),
  ],
  report: """
    The edit has 3 pieces and runs for 117 frames. Each piece may keep 8 spare frames at each end.
    The previous edit had 4 pieces and ran for 150 frames.

    CHANGES BY DEPARTMENT
      Department  Frames   Before  More  Fewer  Now
      layout      owed          0    12      0   12
      layout      to stop       0     0      0    0
      layout      wasted       50    37      0   87
      animation   owed         90    12     45   57
      animation   to stop       0    37      0   37
      animation   wasted        0     0      0    0
      color       owed        150    12     45  117
      color       to stop       0     0      0    0
      color       wasted        0     0      0    0

    CHANGES BY ARTIST
      Department  Artist        Frames   More  Fewer
      layout      Ana           owed       12      0
      layout      Ana           wasted     37      0
      animation   Bo            owed       12     45
      animation   Bo            to stop    37      0
      color       Cy            owed       12      0
      color       (unassigned)  owed        0     45

    NEWLY CANCELED SHOTS
      Shot
      d

    SHOTS NO LONGER CANCELED
      none

    ADDED SHOTS THAT THE TRACKER LACKS
      none

    NEWLY OWED
      Department  Artist  Shot  Frames  Count  Note
      layout      Ana     a     61-72      12  extend the tail
      animation   Bo      a     61-72      12  extend the tail
      color       Cy      a     61-72      12  extend the tail

    NO LONGER OWED
      Department  Artist        Shot  Frames  Count  Note
      animation   Bo            b     26-33       8  spare
      animation   Bo            b     34-40       7  not in the edit
      animation   Bo            d     1-30       30  shot canceled
      color       (unassigned)  b     26-33       8  spare
      color       (unassigned)  b     34-40       7  not in the edit
      color       (unassigned)  d     1-30       30  shot canceled

    NEWLY TO STOP
      Department  Artist  Shot  Frames  Count  Note
      animation   Bo      b     34-40       7  not in the edit
      animation   Bo      d     1-30       30  shot canceled

    NO LONGER TO STOP
      none

    NEWLY WASTED
      Department  Artist  Shot  Frames  Count  Note
      layout      Ana     b     34-40       7  not in the edit
      layout      Ana     d     1-30       30  shot canceled

    NO LONGER WASTED
      none

    MOVED, COMPARED WITH THE PREVIOUS EDIT
      Was  Now  Shot  Frames  Follows      Note
        4    1  c     1-20    (the start)  merely moved
    """,
}

// The same recut is undone.
const undone = Case {
  command: "edit.csv tracker.csv --previous previous.csv --changes",
  files: [
    ("edit.csv", "shot,first,last\na,1,60\nb,1,40\nd,1,30\nc,1,20"),
    (
      "tracker.csv",
      """
        shot,department,artist,first,last,status
        a,layout,Ana,1,60,finished
        a,animation,Bo,1,60,finished
        a,color,Cy,1,60,ongoing
        b,layout,Ana,1,40,finished
        b,animation,Bo,1,40,ongoing
        c,layout,Ana,1,20,finished
        d,layout,Ana,1,30,finished
        d,animation,Bo,1,30,planned
        z,layout,Ana,1,50,finished
        """,
    ),
    ("previous.csv", "shot,first,last\nc,1,20\na,1,72\nb,1,25"),
  ],
  report: """
    The edit has 4 pieces and runs for 150 frames. Each piece may keep 8 spare frames at each end.
    The previous edit had 3 pieces and ran for 117 frames.

    CHANGES BY DEPARTMENT
      Department  Frames   Before  More  Fewer  Now
      layout      owed         12     0     12    0
      layout      to stop       0     0      0    0
      layout      wasted       87     0     37   50
      animation   owed         57    45     12   90
      animation   to stop      37     0     37    0
      animation   wasted        0     0      0    0
      color       owed        117    45     12  150
      color       to stop       0     0      0    0
      color       wasted        0     0      0    0

    CHANGES BY ARTIST
      Department  Artist        Frames   More  Fewer
      layout      Ana           owed        0     12
      layout      Ana           wasted      0     37
      animation   Bo            owed       45     12
      animation   Bo            to stop     0     37
      color       Cy            owed        0     12
      color       (unassigned)  owed       45      0

    NEWLY CANCELED SHOTS
      none

    SHOTS NO LONGER CANCELED
      Shot
      d

    ADDED SHOTS THAT THE TRACKER LACKS
      none

    NEWLY OWED
      Department  Artist        Shot  Frames  Count  Note
      animation   Bo            b     26-40      15  ongoing
      animation   Bo            d     1-30       30  planned
      color       (unassigned)  b     26-40      15  not started
      color       (unassigned)  d     1-30       30  not started

    NO LONGER OWED
      Department  Artist  Shot  Frames  Count  Note
      layout      Ana     a     61-68       8  spare
      layout      Ana     a     69-72       4  not in the edit
      animation   Bo      a     61-68       8  spare
      animation   Bo      a     69-72       4  not in the edit
      color       Cy      a     61-68       8  spare
      color       Cy      a     69-72       4  not in the edit

    NEWLY TO STOP
      none

    NO LONGER TO STOP
      Department  Artist  Shot  Frames  Count  Note
      animation   Bo      b     34-40       7  in the edit
      animation   Bo      d     1-30       30  in the edit

    NEWLY WASTED
      none

    NO LONGER WASTED
      Department  Artist  Shot  Frames  Count  Note
      layout      Ana     b     34-40       7  in the edit
      layout      Ana     d     1-30       30  in the edit

    MOVED, COMPARED WITH THE PREVIOUS EDIT
      Was  Now  Shot  Frames  Follows  Note
        1    4  c     1-20    d        merely moved
    """,
}

// The same frames are renumbered, moved, split and repeated.
const same_frames = Case {
  command: "edit.csv tracker.csv --links links.csv --previous previous.csv --previous-links old-links.csv --changes",
  files: [
    ("edit.csv", "shot,first,last\ns010,1001,1020\ns020,1,15\ns020B,1,25\ns010,1001,1005"),
    (
      "tracker.csv",
      """
        shot,department,artist,first,last,status
        s010,layout,Ana,1,40,finished
        s010,animation,Bo,1,60,ongoing
        s020,layout,Ana,1,20,finished
        """,
    ),
    (
      "links.csv",
      """
        shot,source,offset,elsewhere
        s010,s020,-1000,other
        s020,s010,0,other
        s020B,s010,15,
        """,
    ),
    ("previous.csv", "shot,first,last\ns010,1,40\ns020,1,20"),
    ("old-links.csv", "shot,source,offset,elsewhere"),
  ],
  report: """
    The edit has 4 pieces and runs for 65 frames. Each piece may keep 8 spare frames at each end.
    The previous edit had 2 pieces and ran for 60 frames.

    CHANGES BY DEPARTMENT
      Department  Frames   Before  More  Fewer  Now
      layout      owed          0     0      0    0
      layout      to stop       0     0      0    0
      layout      wasted        0     0      0    0
      animation   owed         60     0      0   60
      animation   to stop      12     0      0   12
      animation   wasted        0     0      0    0
      color       owed         60     0      0   60
      color       to stop       0     0      0    0
      color       wasted        0     0      0    0

    CHANGES BY ARTIST
      none

    NEWLY CANCELED SHOTS
      none

    SHOTS NO LONGER CANCELED
      none

    ADDED SHOTS THAT THE TRACKER LACKS
      none

    NEWLY OWED
      none

    NO LONGER OWED
      none

    NEWLY TO STOP
      none

    NO LONGER TO STOP
      none

    NEWLY WASTED
      none

    NO LONGER WASTED
      none

    MOVED, COMPARED WITH THE PREVIOUS EDIT
      Was  Now  Shot  Frames     Follows      Note
        2    1  s010  1001-1020  (the start)  merely moved
    """,
}

// One shot takes a canceled one's name, and untracked shots come and go.
const name_taken = Case {
  command: "edit.csv tracker.csv --links links.csv --previous previous.csv --previous-links old-links.csv --changes",
  files: [
    ("edit.csv", "shot,first,last\ns030,1001,1070\ns010B,1,6"),
    (
      "tracker.csv",
      """
        shot,department,artist,first,last,status
        s010,layout,Ana,1,40,finished
        s010,animation,Bo,1,40,finished
        s010,color,Cy,1,40,finished
        s030,layout,Ana,1,10,finished
        """,
    ),
    ("links.csv", "shot,source,offset,elsewhere\ns030,s010,-1000,other"),
    ("previous.csv", "shot,first,last\ns010,1,50\ns030,1,10\ns090,1,5"),
    ("old-links.csv", "shot,source,offset,elsewhere"),
  ],
  report: """
    The edit has 2 pieces and runs for 76 frames. Each piece may keep 8 spare frames at each end.
    The previous edit had 3 pieces and ran for 65 frames.

    CHANGES BY DEPARTMENT
      Department  Frames   Before  More  Fewer  Now
      layout      owed         15    26      5   36
      layout      to stop       0     0      0    0
      layout      wasted        0    10      0   10
      animation   owed         25    26     15   36
      animation   to stop       0     0      0    0
      animation   wasted        0     0      0    0
      color       owed         25    26     15   36
      color       to stop       0     0      0    0
      color       wasted        0     0      0    0

    CHANGES BY ARTIST
      Department  Artist        Frames  More  Fewer
      layout      Ana           owed      20      0
      layout      Ana           wasted    10      0
      layout      (unassigned)  owed       6      5
      animation   Bo            owed      20      0
      animation   (unassigned)  owed       6     15
      color       Cy            owed      20      0
      color       (unassigned)  owed       6     15

    NEWLY CANCELED SHOTS
      Shot
      s030 (in the tracker; the edit's s030 is another shot)

    SHOTS NO LONGER CANCELED
      none

    ADDED SHOTS THAT THE TRACKER LACKS
      Shot   Note
      s010B  looks like s010: if it comes from there, add a link

    NEWLY OWED
      Department  Artist        Shot   Frames  Count  Note
      layout      Ana           s010   51-70      20  extend the tail, for s030 1051-1070
      layout      (unassigned)  s010B  1-6         6  not started
      animation   Bo            s010   51-70      20  extend the tail, for s030 1051-1070
      animation   (unassigned)  s010B  1-6         6  not started
      color       Cy            s010   51-70      20  extend the tail, for s030 1051-1070
      color       (unassigned)  s010B  1-6         6  not started

    NO LONGER OWED
      Department  Artist        Shot  Frames  Count  Note
      layout      (unassigned)  s090  1-5         5  shot canceled
      animation   (unassigned)  s030  1-10       10  shot canceled
      animation   (unassigned)  s090  1-5         5  shot canceled
      color       (unassigned)  s030  1-10       10  shot canceled
      color       (unassigned)  s090  1-5         5  shot canceled

    NEWLY TO STOP
      none

    NO LONGER TO STOP
      none

    NEWLY WASTED
      Department  Artist  Shot  Frames  Count  Note
      layout      Ana     s030  1-10       10  shot canceled

    NO LONGER WASTED
      none

    MOVED, COMPARED WITH THE PREVIOUS EDIT
      none
    """,
}

// A planned row had to stop already, and now only its reason changes.
const other_reason = Case {
  command: "edit.csv tracker.csv --previous previous.csv --changes",
  files: [
    ("edit.csv", "shot,first,last\na,1,20"),
    (
      "tracker.csv",
      """
        shot,department,artist,first,last,status
        a,layout,Ana,1,60,finished
        a,animation,Ana,1,60,finished
        a,color,Dee,1,60,planned
        a,color,Cy,1,60,ongoing
        """,
    ),
    ("previous.csv", "shot,first,last\na,1,40"),
  ],
  report: """
    The edit has 1 piece and runs for 20 frames. Each piece may keep 8 spare frames at each end.
    The previous edit had 1 piece and ran for 40 frames.

    CHANGES BY DEPARTMENT
      Department  Frames   Before  More  Fewer  Now
      layout      owed          0     0      0    0
      layout      to stop       0     0      0    0
      layout      wasted       12    20      0   32
      animation   owed          0     0      0    0
      animation   to stop       0     0      0    0
      animation   wasted       12    20      0   32
      color       owed         40     0     20   20
      color       to stop      72    20      0   92
      color       wasted        0     0      0    0

    CHANGES BY ARTIST
      Department  Artist  Frames   More  Fewer
      layout      Ana     wasted     20      0
      animation   Ana     wasted     20      0
      color       Cy      owed        0     20
      color       Cy      to stop    20      0

    NEWLY CANCELED SHOTS
      none

    SHOTS NO LONGER CANCELED
      none

    ADDED SHOTS THAT THE TRACKER LACKS
      none

    NEWLY OWED
      none

    NO LONGER OWED
      Department  Artist  Shot  Frames  Count  Note
      color       Cy      a     21-28       8  spare
      color       Cy      a     29-40      12  not in the edit

    NEWLY TO STOP
      Department  Artist  Shot  Frames  Count  Note
      color       Cy      a     29-48      20  not in the edit

    NO LONGER TO STOP
      none

    NEWLY WASTED
      Department  Artist  Shot  Frames  Count  Note
      layout      Ana     a     29-48      20  not in the edit
      animation   Ana     a     29-48      20  not in the edit

    NO LONGER WASTED
      none

    MOVED, COMPARED WITH THE PREVIOUS EDIT
      none
    """,
}

// Frames that were owed already pass to another artist.
const other_artist = Case {
  command: "edit.csv tracker.csv --previous previous.csv --changes",
  files: [
    ("edit.csv", "shot,first,last\na,1,40"),
    (
      "tracker.csv",
      """
        shot,department,artist,first,last,status
        a,layout,Ana,1,10,finished
        a,layout,Bo,31,40,finished
        a,animation,Ana,1,10,finished
        a,animation,Bo,31,40,finished
        a,color,Ana,1,10,finished
        a,color,Bo,31,40,finished
        """,
    ),
    ("previous.csv", "shot,first,last\na,1,10\na,25,40"),
  ],
  report: """
    The edit has 1 piece and runs for 40 frames. Each piece may keep 8 spare frames at each end.
    The previous edit had 2 pieces and ran for 26 frames.

    CHANGES BY DEPARTMENT
      Department  Frames   Before  More  Fewer  Now
      layout      owed          6    14      0   20
      layout      to stop       0     0      0    0
      layout      wasted        0     0      0    0
      animation   owed          6    14      0   20
      animation   to stop       0     0      0    0
      animation   wasted        0     0      0    0
      color       owed          6    14      0   20
      color       to stop       0     0      0    0
      color       wasted        0     0      0    0

    CHANGES BY ARTIST
      Department  Artist  Frames  More  Fewer
      layout      Ana     owed      14      0
      animation   Ana     owed      14      0
      color       Ana     owed      14      0

    NEWLY CANCELED SHOTS
      none

    SHOTS NO LONGER CANCELED
      none

    ADDED SHOTS THAT THE TRACKER LACKS
      none

    NEWLY OWED
      Department  Artist  Shot  Frames  Count  Note
      layout      Ana     a     11-24      14  fill a gap
      animation   Ana     a     11-24      14  fill a gap
      color       Ana     a     11-24      14  fill a gap

    NO LONGER OWED
      none

    NEWLY TO STOP
      none

    NO LONGER TO STOP
      none

    NEWLY WASTED
      none

    NO LONGER WASTED
      none

    MOVED, COMPARED WITH THE PREVIOUS EDIT
      none
    """,
}

// Spare frames are owed.
const owed_spares = Case {
  command: "edit.csv tracker.csv --previous previous.csv --changes --handles 4 --owe-handles",
  files: [
    ("edit.csv", "shot,first,last\nb,5,16\na,5,1040"),
    (
      "tracker.csv",
      """
        shot,department,artist,first,last,status
        a,layout,Ana,1,1040,finished
        a,animation,Bo,1,1040,finished
        a,color,Cy,1,1040,finished
        b,layout,Ana,1,30,finished
        b,animation,Bo,1,30,finished
        b,color,Cy,1,30,finished
        """,
    ),
    ("previous.csv", "shot,first,last\na,5,1036\nb,5,26"),
  ],
  report: """
    The edit has 2 pieces and runs for 1,048 frames. Each piece needs 4 spare frames at each end.
    The previous edit had 2 pieces and ran for 1,054 frames.

    CHANGES BY DEPARTMENT
      Department  Frames   Before  More  Fewer  Now
      layout      owed          0     4      0    4
      layout      to stop       0     0      0    0
      layout      wasted        0    10      0   10
      animation   owed          0     4      0    4
      animation   to stop       0     0      0    0
      animation   wasted        0    10      0   10
      color       owed          0     4      0    4
      color       to stop       0     0      0    0
      color       wasted        0    10      0   10

    CHANGES BY ARTIST
      Department  Artist  Frames  More  Fewer
      layout      Ana     owed       4      0
      layout      Ana     wasted    10      0
      animation   Bo      owed       4      0
      animation   Bo      wasted    10      0
      color       Cy      owed       4      0
      color       Cy      wasted    10      0

    NEWLY CANCELED SHOTS
      none

    SHOTS NO LONGER CANCELED
      none

    ADDED SHOTS THAT THE TRACKER LACKS
      none

    NEWLY OWED
      Department  Artist  Shot  Frames     Count  Note
      layout      Ana     a     1041-1044      4  extend the tail
      animation   Bo      a     1041-1044      4  extend the tail
      color       Cy      a     1041-1044      4  extend the tail

    NO LONGER OWED
      none

    NEWLY TO STOP
      none

    NO LONGER TO STOP
      none

    NEWLY WASTED
      Department  Artist  Shot  Frames  Count  Note
      layout      Ana     b     21-30      10  not in the edit
      animation   Bo      b     21-30      10  not in the edit
      color       Cy      b     21-30      10  not in the edit

    NO LONGER WASTED
      none

    MOVED, COMPARED WITH THE PREVIOUS EDIT
      Was  Now  Shot  Frames  Follows      Note
        2    1  b     5-16    (the start)  merely moved
    """,
}

test "the owner's reports of changes" with scenarios {
  cases = [recut, undone, same_frames, name_taken, other_reason, other_artist, owed_spares]
  cases[each(0..cases.size)].expect_report()
}
