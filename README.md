# recut

Compares an animated episode's latest edit with the frames that layout, animation and color have
finished. For each department and artist, it prints the new work, the ongoing work to stop and the
finished frames that are wasted. It also lists the shots that are canceled, moved or reused. It only
reads its files.

    stet build
    tmp/main example/edit.csv example/tracker.csv --links example/links.csv

That prints [example/report.txt](example/report.txt). To ship it, `stet release -o out/recut`.

| Option | |
|-|-|
| `--links FILE` | Says where renamed, split and reused shots come from. |
| `--previous FILE` | The edit before this one, to see what moved. Without it, the old order is the one in which the tracker first lists its shots. |
| `--previous-links FILE` | The links as they stood for the previous edit. It needs `--previous`, and may be the same file as `--links`. |
| `--handles N` | The spare frames at each end of a piece, 8 by default. They're never wasted. |
| `--owe-handles` | Counts missing spare frames as owed too. |
| `--changes` | Prints only what this recut changes, in place of the usual report. It needs `--previous`. |

The tracker's order is only a guess at the old one. It lists false moves if the tracker isn't in
running order, or if a shot is split around another, and it knows nothing of flashbacks.
`--previous` is the cure.

It exits with 0 after a report, 1 for a file that it can't read or understand (it gives the line),
2 for a wrong command line, and 3 if the report couldn't be written.

## What a recut changes
    tmp/main example/edit.csv example/tracker.csv --links example/links.csv \
      --previous example/previous.csv --changes

That prints [example/changes.txt](example/changes.txt), which leaves out the backlog and the earlier
recuts. Here is part of it:

    CHANGES BY DEPARTMENT
      Department  Frames   Before  More  Fewer  Now
      ...
      color       owed        264    20     68  216
      color       to stop      40    12      0   52
      color       wasted        0     0      0    0

    NO LONGER OWED
      Department  Artist        Shot   Frames     Count  Note
      animation   Élodie        sh040  1009-1064     56  shot canceled
      color       Chloé         sh020  1061-1068      8  spare
      color       Chloé         sh020  1069-1072      4  not in the edit
      color       (unassigned)  sh040  1009-1064     56  shot canceled

**Before goes by today's tracker,** and today's spare-frame options. It's what the previous edit
would cost now, so it may not match last week's report if work has been logged since. Now is the usual
report's figure, and owed is new and scheduled work together.

More is the sum of the NEWLY lines, and Fewer of the NO LONGER lines, whose notes say where the
frames stand now. The report also has those sums by artist, the shots that the recut cancels, brings
back or adds, and the moves.

## The files
They're CSV, with commas, semicolons or tabs, in UTF-8 or Windows-1252. A file that mixes the two is
refused. The first row has the headings, in English or French and in any order. Other columns are
ignored. A range includes both its first and its last frame.

Don't use a lone `"` as a ditto mark. A cell is refused if its opening quote is followed, after any
spaces, by the separator or the line's end, and it's closed on a later line. Other quoted notes may
have several lines.

**The edit** has a row for each piece, in running order: `shot` (plan), `first` (début) and `last`
(fin). These are the shot's own frame numbers, without spare frames.

**The tracker** has a row for each range of work, with those three columns and these:
- `department` (département): layout, animation or color (couleur)
- `artist` (artiste), which may be blank
- `status` (statut): finished (done, terminé), ongoing (wip, en cours), planned (todo, à faire) or
  [retake](#retakes) (reprise, à refaire)

**The links** say that frame n of `shot` is frame n + `offset` (décalage) of `source` (origine).
A shot that's split or reused under its own name needs no link.

| shot | source | offset | Meaning |
|-|-|-|-|
| sh055 | sh050 | 0 | Renamed. |
| sh030B | sh030 | 50 | Split off and renumbered: its frame 1001 was sh030's 1051. |
| sh070 | sh010 | 100 | Reuses sh010's drawings, from frame 1101. |

If a linked name is also in the tracker, or is a source, the link has to say what it means there, in
a column `elsewhere` (ailleurs). Write `same` (même) if it's this shot, as when work was logged
under the new name. Write `other` (autre) if it's a shot that had the name before a renumbering.

If a brand-new shot takes a name that the tracker has, link it to an unused name and mark it
`other`. Otherwise it's taken for the old shot, whose frames may be finished.

A mistyped link can cancel the wrong shot. So each row's shot is checked, and its source too if it's
marked `same`. A name that's in neither edit, nor the tracker, nor another row of `--links` gets a
warning on standard error, after the report. Old links may linger, so the exit code is still 0.

    recut: links.csv:2: s20 is in no edit and not in the tracker: is it spelled right?

**The previous links** have the same form. The previous edit goes through them as the latest goes
through `--links`. The shots and frames that it reaches are then read as the tracker's are, through
the `--links` that aren't marked `other`. A file with only its headings says that the previous edit
uses the tracker's names. Without `--previous-links`, a previous edit is refused if it has a name
that a link marked `other` gives another source or offset.

## Retakes
When the director sends frames back, add a `retake` row, and keep the finished one as a record. When
the retake is done, change its status to `finished`.

    s010,animation,Benoît,1001,1068,finished
    s010,animation,Élodie,1021,1040,retake

Those 20 frames now count as Scheduled in animation, and not as Finished. They're listed under OWED,
AND ALREADY SCHEDULED, with the retake's artist, name and numbers and the note `retake`. The finished
row may be above or below, under a linked name, or missing. Its other frames stay finished, and so
do other departments'.

- A retake keeps its frames before an ongoing row, a planned row or a later retake. That row is told
  to stop them as `scheduled twice`, unless it has the same artist and shot name.
- As with ongoing work, its spare frames are only listed as scheduled with `--owe-handles`.
- Its frames that are neither in the edit nor spare are listed to stop. If a finished row has them,
  they're still listed as wasted too.
- With `--changes`, its frames are owed like any others, so they're no change if both edits owe them.
- It counts in the tracker's order like any row. So without `--previous`, a retake that's added at
  the top of the tracker can show a false move.

## Limits
- Moves are a best guess when a shot is joined around a cutaway, or cut away from at another frame.
  A piece with none of its old frames is never listed as moved.
- They're also a best guess when overlapping pieces are reordered, and those same pieces are trimmed,
  extended, dropped or repeated too.
- A retake under a name marked `other` goes to the old shot.
- An unassigned row can keep frames ahead of an artist's. Where rows are equally near on one side,
  their order decides who gets new work.
- Whenever links have changed, `--changes` needs `--previous-links`.
- A file that's cut short can pass, and one that's valid UTF-8 throughout is read as UTF-8.

## What's proved
These rules hold for any run that reaches a report. The proofs begin with the rows that were read
from the files, and end with the report's lines and its totals by department. Reading the files and
options, adding up the tables by artist and printing the report are only tested. Most of the rules
are stated in [src/rules.stet](src/rules.stet) and [src/change_rules.stet](src/change_rules.stet).

A frame is *finished* in a department if a finished row has it there, and no retake does. It's
*needed* if it's in the edit, or if it's a spare frame and `--owe-handles` is given.

**Links**
- If the links are accepted, each one's shot leads to the drawings that its source stands for in the
  tracker. That holds in the latest edit, and unless it's marked `other`, in the tracker too. A name
  with no link stands for itself.
- If `--previous-links` has the same links as `--links`, or neither is given, a piece leads to the
  same drawings in both edits. In any other case, even `--links` alone, following the previous
  edit's links is only tested. The rules on moves and changes start from the drawings it reached.
- A link that gives a name in the tracker another source or offset is only accepted if it says
  `same` or `other`.
- The names listed as canceled are exactly the tracker's names for the shots that the edit has no
  piece of, under any name. No other shot is stopped or wasted as "shot canceled".
- A name in the edit is never listed as canceled, unless its link is marked `other`.

**What's owed**
- In each department, every needed frame is either finished or on one line of new or scheduled work,
  and never both. That holds however often it's reused, and under whatever names. No other frame is
  owed.
- An owed frame is new work exactly when no tracker row of that department has it.
- Reordering the edit changes neither which frames are new nor which are scheduled.
- A department's Needed, Finished, New and Scheduled count each needed frame once. Its To stop
  and Wasted are the sums of its lines.

**Who is told what**
- A scheduled, stopped or wasted line has the department, artist, name and numbers of a tracker row
  that has all of its frames. That row is finished if they're wasted, and otherwise unfinished.
- A line of new work goes, whole, to an artist whose row in that shot and department is nearest to
  either of its ends. It's only unassigned if none of those rows has an artist.
- No artist is told to stop a frame that they're scheduled for in that department under that name.
- The reason to stop is true. The frame is finished, or it's in an unfinished row with another
  artist or name, or it's neither in the edit nor a spare frame.
- Every frame of an unfinished row that's neither in the edit nor spare is on a line to stop, under
  that row's artist and name. So is every needed frame that isn't scheduled under them.
- In a department, a frame is on one line to stop at most, for each artist and name. Unassigned rows
  count as one artist's.
- A frame is listed as wasted, once, exactly when a finished row has it and it's neither in the edit
  nor spare.

**Retakes**
- No frame of a retake counts as Finished in its department, and nobody there is told to stop it as
  "already finished".
- If the edit needs that frame, it's on exactly one scheduled line, which has a retake's artist,
  name and numbers, and the note "retake".

**Moves**
- A piece that's listed as moved shares frames with the piece at its old place. That it really
  moved, and that no move is missed, is only tested.
- A piece counts as having no new work exactly when every department has a row for each frame that
  it needs. Giving it the note "merely moved" is only tested, here and with `--changes`.

**Changes**
- Both edits are squared with the same tracker and spare frames, by the rules above.
- In each department, a frame that's owed in only one edit is on exactly one line: NEWLY if that's
  the latest, and otherwise NO LONGER. No other frame is. The same holds for wasted frames, and for
  each artist's frames to stop under each name.
- In the table by department, More and Fewer are the sums of those lines, and Before plus More minus
  Fewer is Now. Before and Now are the usual report's totals for the two edits.
- Each line is part of a line for its own edit, with the same artist, name and numbers. A NEWLY line
  keeps its note, and a NO LONGER line's note is true of each of its frames.
- If both edits show the same frames, nothing is newly or no longer owed or wasted. That the frames
  to stop don't change either is only tested.
- The names that are newly canceled, or no longer canceled, are exactly the tracker's names for the
  shots that only the previous edit, or only the latest, has a piece of. No stopped, wasted or NO
  LONGER line says "shot canceled" while a piece of that shot remains.
- A piece counts as having newly owed frames exactly when one that it needs is on a NEWLY OWED line.

## What's only tested
- The printed text. Generated files go through the whole command, and its lines of work, totals,
  canceled shots and reused frames are compared with a slow model, a frame at a time. So are the
  edit's names in the notes on new work, the note on a canceled name that the edit uses for another
  shot, and the note "merely moved".
- Also on generated input: reading the tracker and stopping at a bad row, ditto marks, encodings,
  separators and matching names, the warnings on links, refusing circles of links and accepting other
  chains, which row keeps or stops a frame that several have (beyond a retake's being scheduled
  first), and stopping duplicate work on spare frames that aren't owed.
- Which pieces moved, on generated edits. A shuffle of the same pieces, however they overlap, lists
  the fewest frames that leave the rest in their old order, each from an identical old piece. That's
  also tried while other shots, of one piece each, are trimmed, dropped and added. A shuffle of split
  or joined shots moves the fewest frames too. An edit moves nothing if it only renames, only trims
  and drops, only trims and adds flashbacks, or only extends pieces and adds flashbacks.
- On generated edits that each have their own links: the moves depend only on the drawings shown, an
  edit compared with itself has none, and the previous edit changes nothing else in the usual
  report. Also when a previous edit is refused for lack of its links.
- The printed report of changes, on generated pairs of edits. A slow model compares their two usual
  reports a frame at a time, and every section has to match it. That covers the order of the lines,
  the edit's names in the notes, the table by artist and the added shots.
- By examples: headings, French words, the command line, refusing an unclear link from a source's
  name, a tie between two artists, notes such as "extend the tail", the hints at missing links, the
  order of the lines to stop, and the list of pairs.
- `test/large.sh` checks the totals and moves for 20,000 shots, and the totals for one shot in
  50,000 pieces or 100,000 rows, in both reports. With links or `--previous`, the time grows with
  the square of the number of pieces in one shot. With `--previous` the memory does too, if those
  pieces all show the same frames.
- Speed is measured by hand. On four cores, `--changes` takes about a second for 20,000 shots that
  have all changed, and about 1.3 seconds and 700 MB if each has six rows.
