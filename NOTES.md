# Notes

## Rules that must always hold
1. In each department, every frame in the edit is either finished or owed, and never both. It's owed
   only once, however often the edit reuses it.
2. Moving a shot never creates drawing work. With `--changes`, a recut that only moves, renames,
   splits or repeats the same frames has no More and no Fewer.
3. A shot is never canceled while any piece of it remains, even if it's only reused under another
   name. Nothing in either report says that it is.
4. A frame that the edit shows, or a spare frame beside it, is never called wasted or cut.
5. Nobody is left drawing frames that the edit has dropped. Everyone who has to stop a frame is told
   once for each department and name that they have it by.
6. Nobody is told to stop a frame that they're scheduled for under the same name.
7. No frame that awaits a retake counts as Finished in that department, and nobody there is told
   that it's "already finished".
8. A row that can't be understood stops the run. No row is skipped, guessed at or lost behind a
   ditto mark.
9. When a recut only reorders pieces, those that aren't listed as moved are in their old order, in
   both reports. An edit compared with itself, through the same links, has no moves.
10. The previous edit and its links never change what's owed, stopped, wasted or canceled now.
11. With `--changes`, each changed frame is listed once (to stop, once for each artist and name),
    and no unchanged frame is. Before plus More minus Fewer is Now, and Now agrees with the usual
    report.

## Other rules

### Reading the files
- Names of shots and artists match whatever their case, but accents count. Invisible characters are
  dropped, and any run of spaces, no-break or not, is one space. A name is printed as it was first
  read, and the tracker is read first.
- Frame numbers and offsets may be negative, and have to fit in 32 bits. Spare frames don't stop
  at frame 0 or 1.
- A file with a line that isn't UTF-8 is refused as mixed if another is valid UTF-8 but not plain
  ASCII, even by chance, or if any line has a byte-order mark or a Western character in UTF-8.
- Another encoding, such as an old Mac's, is only noticed if it has a byte that Windows-1252 lacks.
  Otherwise its accents are misread.
- The spaces after a ditto mark may be of any kind, and invisible characters count among them. A
  ditto mark that no later line closes is refused too, as an unclosed quote or a row that's short.
- An option can only be given once, so all the links go in one file.
- An edit with no pieces is refused, as a failed export. An empty tracker is accepted.

### Links
- A shot can have only one link. Links may form a chain, but not a circle. A blank offset is 0.
- A name in `--links` is warned of once at most, even if it's both a row's shot and its source. The
  previous edit's names count as they're written. `--previous-links` isn't checked, and its names
  don't count.
- Whether a previous edit needs `--previous-links` goes by each link as it's written, even if later
  links lead back to the same frames. A link from a name to itself, with no offset, doesn't count.
- A canceled shot is listed under each name that the tracker has for it. If the latest edit has a
  piece under that name, the line reads `s030 (in the tracker; the edit's s030 is another shot)`.

### Who is told what
- A line of new work isn't split between artists. The nearest is judged from either of its ends,
  whatever their row's status, and even if it's told to stop. Halfway between two artists, it goes
  to the one before it.
- New work is given in the source shot's name and numbers, with the edit's in a note.
- Where unfinished rows overlap and none is a retake, an ongoing row keeps the frames before a
  planned one, and then the earlier row. The others are told to stop, unless they have its artist
  and shot name. A wasted frame is counted for the first finished row that has it.
- Among rows with the same department, artist and shot name, a frame to stop goes to the first
  retake, or else to the first in that same order. Unassigned rows count as one artist's. Lines of
  different rows aren't joined. There's no list of duplicate rows.
- Unfinished work on spare frames is left to go on, and isn't listed unless they're owed or another
  row has them. If they're finished, the work is listed to stop, as on any other frame.

### Moves
- In the tracker's order, linked names count as one shot.
- The pieces listed as moved are those with the fewest frames that explain the new order. So if a
  long shot jumps over a short one, the short one is listed.
- Pieces that overlap, directly or through others, are judged as a group. If both edits have the
  same pieces in a group, each stays or moves whole, flashbacks included, and comes from an
  identical old piece. That holds whatever has become of other shots, or of the shot's other groups.
- In any other group, a piece that only repeats frames which are still in place, or which moved with
  a longer piece, is reused, and not moved. A moved piece's old place is the one that gives it the
  most frames, of those that no other has.
- A piece that's only partly in its old place has moved if at least as many of its frames have left
  their place as have kept it. So extending it by a few frames neither hides a move nor makes one.
- Nothing has moved if the old pieces remain in order, whole or trimmed, and each added piece is a
  new shot or repeats frames that they still show. Pieces whose frames have all gone don't count,
  nor do frames that the old edit lacked. This is judged for each stretch of the edit that nothing
  has moved into, out of or across, and that shares no old piece with the rest.
- In the usual report, a piece has "merely moved" if none of its frames is new work in any
  department, counting its spare frames when they're owed. Some may still be scheduled.

### With `--changes`
- The two edits are compared frame by frame in each department, by source shot and number. A frame
  that's owed in both is no change, even if its nearest artist differs. Nor is one that the same
  artist has to stop under the same name in both, whatever the reasons.
- A NEWLY list has the latest edit's lines, cut down to the frames that changed. They keep their
  notes, but the edit's names in a note cover only the frames that are left.
- A NO LONGER list has the previous edit's lines, cut down likewise, and split where the note
  changes. It says where the frames stand now: `in the edit`, `spare` (even if spare frames are
  owed), `not in the edit`, or `shot canceled` if no piece of the shot remains, tracked or not.
- Lines keep their artist, name and numbers, and aren't joined. They're in order of department and
  artist, then new work before scheduled, and then as in their own edit's report.
- Only tracked shots are listed as newly canceled or no longer canceled, under the tracker's names
  and in its order. A name that's no longer canceled has no note.
- A shot that the tracker lacks is only listed if the previous edit had no piece of it.
- A piece has "merely moved" if no department newly owes any of its frames, counting its spare
  frames when they're owed. Some may have been owed already.
