# recut

`recut` is a command for the coordinator of an animated series. When the director has recut an
episode, it compares the new edit with the production tracker. It tells you what each artist in
layout, animation and color now has to draw, what they should stop, and which finished frames are
wasted. It also lists the shots that are canceled, reused or merely moved. It never changes a file.

## A first report
A *piece* is a range of one shot's frames that the episode shows. The *edit* lists the pieces in
running order, and a shot that's split or shown again has several. These are two of the pieces in
[example/edit.csv](example/edit.csv):

    shot,first,last
    sh010,1009,1124
    sh020,1009,1060

The *tracker* says who has which frames, and how far the work has got. These are its rows for the
animation of those shots, from [example/tracker.csv](example/tracker.csv):

    Plan;Département;Artiste;Début;Fin;Statut
    sh010;Animation;Benoît;1001;1108;Terminé
    sh020;Animation;Élodie;1001;1080;Terminé
    sh020;Animation;Élodie;1081;1120;En cours

If shots have new names, a file of *links* says where they came from. Build the command and run it,
from this folder:

    stet build
    tmp/main example/edit.csv example/tracker.csv --links example/links.csv

That prints [example/report.txt](example/report.txt). These are its lines about the rows above:

    NEW WORK
      Department  Artist        Shot   Frames     Count  Note
      animation   Benoît        sh010  1109-1124     16  extend the tail, for sh070 1009-1024

    NO LONGER NEEDED: STOP
      Department  Artist  Shot   Frames     Count  Note
      animation   Élodie  sh020  1081-1120     40  not in the edit

    FINISHED, BUT WASTED
      Department  Artist  Shot   Frames     Count  Note
      animation   Élodie  sh020  1069-1080     12  not in the edit

Benoît has 16 more frames to draw, because sh010 is longer now. A later piece, sh070, reuses them,
and they're counted once. Élodie should stop her ongoing work, because sh020 now ends at frame 1060.
Her frames 1061-1068 aren't wasted, since each piece keeps eight *spare frames* at each end, in case
it grows again.

In the report, a frame is *needed* if the edit shows it, and a department *owes* each needed frame
that it hasn't finished. An owed frame is *scheduled* if one of that department's rows has it, and
otherwise it's *new work*.

## The files
They're CSV, with commas, semicolons or tabs, in UTF-8 or Windows-1252. A file that mixes the two is
refused. The first row has the headings, in English or French and in any order. Other columns are
ignored. A range includes both its first and its last frame. An EDL or timecodes have to be
converted first.

Don't use a lone `"` as a ditto mark. A cell is refused if its opening quote is followed, after any
spaces, by the separator or the line's end, and it's closed on a later line. Other quoted notes may
have several lines.

**The edit** has a row for each piece, in running order: `shot` (plan), `first` (début) and `last`
(fin). These are the shot's own frame numbers, without spare frames. The previous edit has the same
form.

**The tracker** has a row for each range of work, with those three columns and these:
- `department` (département): layout, animation or color (couleur)
- `artist` (artiste), which may be blank
- `status` (statut): finished (done, terminé), ongoing (wip, en cours), planned (todo, à faire) or
  [retake](#retakes) (reprise, à refaire)

**The links** say that frame n of `shot` is frame n + `offset` (décalage) of `source` (origine).
Shots are never paired by a guess from their names. One that's split or reused under its own name
needs no link.

| shot | source | offset | Meaning |
|-|-|-|-|
| sh055 | sh050 | 0 | Renamed. |
| sh030B | sh030 | 50 | Split off and renumbered: its frame 1001 was sh030's 1051. |
| sh070 | sh010 | 100 | Reuses sh010's drawings, from frame 1101. |

If a linked name is also in the tracker, or is a source, the link has to say what it means there, in
a column `elsewhere` (ailleurs). Write `same` (même) if it's this shot, as when work was logged
under the new name. Write `other` (autre) if it's a shot that had the name before a renumbering.

If a brand-new shot takes a name that the tracker has, link it to an unused name and mark it
`other`. Otherwise it's taken for the old shot, whose frames may be finished.

A mistyped link can cancel the wrong shot. So each row's shot is checked, and its source too if it's
marked `same`. A name that's in neither edit, nor the tracker, nor another row of the links gets a
warning on standard error, after the report. Old links may linger, so the exit code is still 0.

    recut: links.csv:2: s20 is in no edit and not in the tracker: is it spelled right?

## The options
| Option | What it does |
|-|-|
| `--links FILE` | Says where renamed, split and reused shots come from. |
| `--previous FILE` | Gives the edit before this one, to see what moved. |
| `--previous-links FILE` | Gives the links as they stood for the previous edit. It needs `--previous`, and may be the same file as `--links`. |
| `--handles N` | Sets the number of spare frames at each end of a piece, which is otherwise 8. |
| `--owe-handles` | Counts spare frames as needed, so that missing ones are owed too. |
| `--changes` | Prints only [what this recut changes](#what-a-recut-changes), in place of the usual report. It needs `--previous`. |

Without `--previous`, the old order is the one in which the tracker first lists its shots. That's
only a guess. It gives false moves if the tracker isn't in running order, or if a shot is split
around another, and it knows nothing of flashbacks.

**The previous links** have the same form as the links. The previous edit goes through them as the
latest goes through `--links`. The shots and frames that it reaches are then read as the tracker's
are, through the `--links` that aren't marked `other`. A file with only its headings says that the
previous edit uses the tracker's names. Without `--previous-links`, a previous edit is refused if it
has a name that a link marked `other` gives another source or offset.

The command exits with 0 after a report, 1 for a file that it can't read or understand (it gives the
line), 2 for a wrong command line, and 3 if the report couldn't be written.

## What a recut changes
The usual report has everything that's outstanding. To see only what the latest recut has done, add
`--changes`:

    tmp/main example/edit.csv example/tracker.csv --links example/links.csv \
      --previous example/previous.csv --changes

That prints [example/changes.txt](example/changes.txt), which leaves out the backlog and the earlier
recuts. Here is part of it:

    CHANGES BY DEPARTMENT
      Department  Frames   Before  More  Fewer  Now
      ...
      color       owed        264    20     68  216
      color       to stop      40    12      0   52
      color       wasted        0     0      0    0

    NO LONGER OWED
      Department  Artist        Shot   Frames     Count  Note
      animation   Élodie        sh040  1009-1064     56  shot canceled
      color       Chloé         sh020  1061-1068      8  spare
      color       Chloé         sh020  1069-1072      4  not in the edit
      color       (unassigned)  sh040  1009-1064     56  shot canceled

**Before goes by today's tracker,** and today's spare-frame options. It's what the previous edit
would cost now, so it may not match last week's report if work has been logged since. Now is the
usual report's figure, and owed is new and scheduled work together.

More is the sum of the NEWLY lines, and Fewer of the NO LONGER lines, whose notes say where the
frames stand now. The report also has those sums by artist, the shots that the recut cancels, brings
back or adds, and the moves.

## Retakes
When the director sends frames back, add a `retake` row, and keep the finished one as a record. When
the retake is done, change its status to `finished`.

    s010,animation,Benoît,1001,1068,finished
    s010,animation,Élodie,1021,1040,retake

Those 20 frames now count as Scheduled in animation, and not as Finished. They're listed under OWED,
AND ALREADY SCHEDULED, with the retake's artist, name and numbers and the note `retake`. The
finished row may be above or below, under a linked name, or missing. Its other frames stay finished,
and so do other departments'.

- A retake keeps its frames before an ongoing row, a planned row or a later retake. That row is told
  to stop them as `scheduled twice`, unless it has the same artist and shot name.
- As with ongoing work, its spare frames are only listed as scheduled with `--owe-handles`.
- Its frames that are neither in the edit nor spare are listed to stop. If a finished row has them,
  they're still listed as wasted too.
- With `--changes`, its frames are owed like any others, so they're no change if both edits owe
  them.
- It counts in the tracker's order like any row. So without `--previous`, a retake that's added at
  the top of the tracker can show a false move.

## Limits
- Moves are a best guess when a shot is joined around a cutaway, or cut away from at another frame.
  A piece with none of its old frames is never listed as moved.
- They're also a best guess when overlapping pieces are reordered, and those same pieces are
  trimmed, extended, dropped or repeated too. So a shot that's moved beside its own flashback may go
  unlisted if one of the two is also trimmed.
- A retake under a name marked `other` goes to the old shot.
- An unassigned row can keep frames ahead of an artist's. Where rows are equally near on one side,
  their order decides who gets new work.
- Whenever links have changed, `--changes` needs `--previous-links`.
- A file that's cut short can pass, and one that's valid UTF-8 throughout is read as UTF-8.
- On four cores, `--changes` takes about a second for 20,000 shots that have all changed, and about
  1.3 seconds and 700 MB if each has six rows.
- With links or `--previous`, the time grows with the square of the number of pieces in one shot.
  With `--previous` the memory does too, if those pieces all show the same frames, and thousands of
  pieces that partly overlap can take 20 seconds or more.

## What's proved
The compiler has proved these rules for every run that reaches a report. The proofs begin with the
rows that were read from the files, and end with the report's lines and its totals by department,
before they're printed.

- **No frame is forgotten or owed twice.** In each department, every needed frame is either finished
  or owed once, however often it's reused and under whatever linked names. No other frame is owed.
- **Moving a shot creates no work.** Reordering the edit changes neither which frames are new work
  nor which are scheduled.
- **A shot is never canceled while a piece of it remains,** under any linked name. Every other shot
  in the tracker is listed as canceled.
- **Only unused frames are wasted.** A frame in a finished row is listed as wasted, once, exactly
  when it's neither in the edit nor spare.
- **Work that has been cut is stopped.** Unfinished frames that are neither in the edit nor spare
  are listed to stop. So is work on a needed frame that's already finished, or that's scheduled for
  someone else. A frame in the edit, or a spare one, is only stopped if it's finished or another
  unfinished row has it.
- **Nobody gets conflicting orders.** In one department and under one shot name, no artist is told
  both to go on with a frame and to stop it, or told twice to stop it.
- **Each line goes to the right artist.** New work goes to an artist whose frames in that shot and
  department are nearest, and is only unassigned if nobody has any. Any other line has the artist,
  shot name and frame numbers of a tracker row that has those frames.
- **A retake never passes for finished.** If its frames are needed, they're scheduled as a retake.
- **The totals by department add up.** They count each needed frame once, and agree with the lines.
- **`--changes` lists each changed frame once, and no others.** A frame to stop is listed for each
  artist and shot name. For each department, Before plus More minus Fewer is Now, and Now agrees
  with the usual report. If both edits show the same frames, nothing is newly or no longer owed or
  wasted. The newly canceled shots are exactly the tracked ones that only the previous edit has.

The exact statements, and some finer rules, are mostly in [src/rules.stet](src/rules.stet) and
[src/change_rules.stet](src/change_rules.stet). `stet prove --list-claims` lists them all.

## What's only tested
- **Reading the files and the options** is tested with examples and generated files. That includes
  encodings, ditto marks, matching names, refusing bad rows and warning of mistyped links.
- **Which pieces have moved** is tested on generated recuts, and for shuffles by trying every other
  answer. The only proof is that a listed piece shares frames with the one at its old place.
- **Following the previous edit's links** is tested on generated pairs of edits. The proofs about
  `--changes` start from the frames that those links led to.
- **The printed reports** are compared with slow models that go a frame at a time, on generated
  episodes. That also covers the tables by artist, the reused frames, the note "merely moved", and
  which row keeps a frame that several have, spare frames included. A further test checks that
  nobody's frames to stop change if both edits show the same frames.
- **Some details** are only tested by examples. Those include a tie between two artists, notes such
  as "extend the tail", the hints at missing links and the list of paired shots.
- **Large files** are run by [test/large.sh](test/large.sh), with up to 20,000 shots, or 50,000
  pieces of one. Their speed and memory are measured by hand.

## Working on it
Start with [src/main.stet](src/main.stet), which loads the files and asks for one of the two
reports. Each module's tests are beside it, and those that run the whole command are in
[src/end_to_end](src/end_to_end). Before a change lands, run:

    stet prove --thorough
    stet test --thorough --scripts

To ship the command, run `stet release -o out/recut`.
