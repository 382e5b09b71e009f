# Reviews

## 2027-01-08, at 3dbf1fb
Three bugs, all in the list of moves. None was found in what's owed, stopped, wasted or canceled.

### What I tried
- 3,000 random episodes through the built program, in both reports, against a model of my own that
  goes a frame at a time. They had retakes, overlapping rows, chains of links, previous links,
  negative frames and both spare-frame options. The frames owed, stopped and wasted all agreed.
- 24,000 random recuts and about 40 by hand, for moves: trims, splits, joins, cutaways, flashbacks.
- Odd numbers, names, status words, quotes, line ends and encodings. Files that are doubled, cut
  short, swapped, linked or piped, and a full disk.
- Size: 20,000 shuffled shots of six rows take 1 s in either report, and a chain of 20,000 links
  under 0.1 s. One piece shown 3,000 times in both edits takes 3 s and 780 MB, as README.md warns.

### Bugs, worst first
Run each as `tmp/main edit.csv tracker.csv --previous previous.csv`. `--changes` lists the same
moves. The tracker has a, b and c finished from 1 to 100 in every department. Below, `a 1-100` is
the row `a,1,100` under the headings `shot,first,last`.

**1. A trim and a new flashback together invent moves.**
- Previous: `a 1-100`, `b 1-20`, `a 1-60`.
- Latest: `a 71-100`, `b 1-20`, `a 1-60`, `c 1-100`, `a 1-60`.
- Right: no moves. The first piece was trimmed and two were added at the end, so the three old
  pieces are still first, second and third. NOTES.md lists only "the fewest frames that explain the
  new order", and calls a piece that repeats frames which are in place "reused, and not moved". The
  trim alone gives no moves, and so do the two added pieces alone.
- The program lists two:

      Was  Now  Shot  Frames  Follows      Note
        1    1  a     71-100  (the start)  merely moved
        2    2  b     1-20    a            merely moved

**2. When a shot is joined up and its cutaway is put beside it, the long shot is listed.**
- Previous: `a 1-50`, `b 1-10`, `a 51-100`.
- Latest: `a 1-100`, `b 1-10`.
- Right: b has moved, since its 10 frames explain the new order. NOTES.md says that "if a long shot
  jumps over a short one, the short one is listed". The program does list b alone if the same edit
  is written as `a 1-50`, `a 51-100`, `b 1-10`.
- The program lists `a 1-100` as moved from 1 to 1, and doesn't list b. It needn't be a tie: from
  `a 1-40`, `b 1-24`, `a 41-100` to `a 1-100`, `b 1-24`, it lists only a, from 3 to 1.

**3. When two overlapping pieces of a shot swap places, the longer can be listed.** This is minor.
- Previous: `a 1-50`, `a 41-70`, `a 51-90`.
- Latest: `a 1-50`, `a 51-90`, `a 41-70`.
- Right: `a 41-70`, from 2 to 3, by the same rule of fewest frames. It has 30.
- The program lists `a 51-90`, which has 40, from 3 to 2.

### For the owner to decide
I saw each of these. They follow the rules as written, or the input is at fault, but they could
hurt, and the run ends with 0.
1. **A retake that's logged under a renumbered name goes to the old shot.** Link s030 to s040 as
   `other`, with both finished in the tracker and the old s030 cut. Then add a retake of s030 1-20,
   meaning the edit's s030. Those frames still count as Finished, and the artist is told to stop:
   `shot canceled`. It has to be logged as s040. Should the report warn of this?
2. **`--changes` can miss a change without `--previous-links`.** Both edits are `a 1-50`, `n 1-50`,
   and only a is tracked. Last week n was a new shot, and this week it's linked to a, to reuse its
   drawings. Today's link is applied to last week too, so the 50 frames saved aren't shown.
3. **Some real reorderings list no move:**
   - `a 1-60`, `b 1-10`, `a 61-100` to `a 1-100`, `b 1-10`, where most of a keeps its place.
   - `a 1-100`, `b 1-100`, `c 1-100`, `a 41-60`, with that flashback then put first or second. It's
     listed if it's put third.
   - `a 1-50`, `b 1-50`, `c 1-50` to `b 1-50`, `c 1-50`, `a 51-100`, where a has other frames.
4. **Cutting away later can list a move.** `a 1-20`, `b 1-50`, `a 21-100` to `a 1-40`, `b 1-50`,
   `a 41-100` lists `a 1-40`, from 1 to 1. Without `--previous`, a retake at the top of the tracker
   also lists a false move, as README.md warns.
5. **A row with no artist can take frames from one with an artist.** With an unassigned retake and
   Bo's ongoing row on the same frames, Bo is told to stop, and nobody is left drawing them. It's the
   same for two planned rows, if the unassigned one is first.
6. **NOTES.md's two questions on retakes** behave as it says. Frames that were sent back and then
   cut count both as To stop and as Wasted.
7. **Some damaged or unlucky files pass.**
   - A lone `"` as a ditto mark, in the last column of two rows of a hand-written file, makes the
     second row part of the first one's note. Its finished frames become new work.
   - An edit that's cut short in a last number, at `b,1,1` for `b,1,100`, cancels the later shots.
   - A Windows-1252 file whose only accent is an É before a no-break space is also valid UTF-8. The
     shot `CAFÉ` is then read as `CAFɠ`, and canceled.

## 2027-01-08, second review, at 8e9e3dd
Three more bugs: two in the list of moves, and one in reading a file of mixed encodings. The code
is the same as at the first review, whose findings aren't repeated here.

### What I tried
- 5,000 random episodes through the built program, in both reports, against a model of my own. This
  time it checked each line's artist, name, numbers and note, both tables by artist, the lists of
  canceled, added, reused and paired shots, and the notes on moves. All agreed.
- 27,000 random recuts that move one piece, among flashbacks and small trims or extensions, and
  31,500 that trim, extend, drop, split, join or repeat pieces, one or two kinds at a time.
- Mistyped, stale and missing links, the hints at them, control characters, lookalike names, mixed
  encodings, the line numbers in refusals, and odd options.
- Size: 20,000 shots take 1.3 s at most in either report, with French text in either encoding,
  40 extra columns, 20,000 artists, or both edits renumbered. One shot with 20,000 scattered finished
  frames under 1,000 whole-shot rows takes 6 s, which no real tracker has.

### Bugs, worst first
Run 1 and 3 as in the first review, with d finished too. `--changes` lists the same moves.

**1. A shot that's moved next to its own flashback isn't listed, or the flashback is.**
- Previous: `a 1-100`, `b 1-100`, `c 1-100`, `a 1-60`, `d 1-100`.
- Latest: `b 1-100`, `c 1-100`, `a 1-100`, `a 1-60`, `d 1-100`.
- Right: `a 1-100`, from 1 to 3. The pieces are the same, and the opening shot now comes after c.
  NOTES.md lists the pieces "that explain the new order". The shot isn't partly in its old place,
  since the place after c was the flashback's, which is still there.
- The program prints `none`. It does list the shot if the flashback is `a 1-50`, or if the shot is
  put after d.
- With two flashbacks, a piece that stayed is listed. From `a 1-100`, `b 1-100`, `c 1-100`, `a 1-30`,
  `a 61-90`, put the first piece after c. The program lists only `a 1-30`, from 1 to 4, though it
  was fourth and still is. With `a 1-20` and `a 81-100`, it lists the shot and also `a 1-20`, from
  4 to 4.

**2. Some files that mix UTF-8 and Windows-1252 are accepted, and misread.** The edit is `a 1-100`.
The tracker's second line is in UTF-8, with a zero-width space after the shot's name, and its third
is in Windows-1252:

    printf 'shot,department,artist,first,last,status\n' > tracker.csv
    printf 'a\342\200\213,layout,Micha\305\202,1,100,done\n' >> tracker.csv
    printf 'a,color,Zo\351,1,100,wip\n' >> tracker.csv

- Right: exit 1, with no report. NOTES.md says that "a file that mixes UTF-8 and Windows-1252 is
  refused". With Zoé in UTF-8 too, layout has its 100 frames finished and nothing is canceled.
- The program exits with 0. It cancels a shot `aâ€‹`, calls its 100 frames wasted, and lists a's
  layout as new work. Michał is printed as `MichaÅ‚`. The file is also accepted without the
  zero-width space, and then only his name is wrong.
- This is rare, since one é in the UTF-8 part gets the file refused.

**3. A piece that didn't need to move is listed beside one that explains the order.** This is minor.
- Previous: `a 1-30`, `b 1-40`, `b 1-80`.
- Latest: `b 1-80`, `a 1-30`, `b 1-40`.
- Right: `a 1-30` and `b 1-40`, whose 70 frames are the fewest that explain the order. Even
  `b 1-80` alone would explain it, with 80.
- The program lists `b 1-80`, from 3 to 1, and also `a 1-30`, from 1 to 2. That's 110 frames.

### For the owner to decide
I saw each of these. They follow the rules as written, or the input is at fault, but they could
hurt, and the run ends with 0.
1. **A mistyped link can pass for finished frames, with no hint.** Should the report list links
   that no piece uses, and sources that only a link names?
   - The tracker has s010, s020 and s030 finished. The edit drops s020 and gives its name to s030,
     but the link is typed `s20,s030,0,other`. It's ignored, so s030 is canceled and wasted, and the
     shot that was really cut counts as Finished.
   - The tracker has a and b, and `b,a,50,same` is typed `b,aa,50,same`. The two are squared as
     separate shots, and "is it spelled right?" isn't shown for aa.
2. **A renumbering can hide a new shot.** The tracker has s010 and s020. A new shot is put between
   them as s020, and the old one is linked as `s030,s020,0`. If the new s020 isn't linked to an
   unused name, as README.md asks, nothing is owed for it. The only sign is a line under REUSED.
3. **`--changes` doesn't warn of a previous name that nothing else has.** Shot a is finished. Last
   week's edit called it b, and this week's calls it c. The links now have only `c,a,0`, and
   `--previous-links` is left out. The report shows 100 frames saved in each department, with b as
   `shot canceled`, and a as no longer canceled. Nothing but the name has changed.
4. **The order of the tracker's rows can decide who gets new work.** Ana has finished `a 1-100`, and
   Bo has a retake of it all. If both ends are extended, Ana gets the head and Bo the tail. With
   the two rows swapped, it's the other way round. NOTES.md has no rule for rows that end together.
5. **A trim of one frame can decide whether a replay has moved.** From `a 1-100`, `a 61-100`,
   `b 1-100` to `a 1-100`, `b 1-100`, `a 61-100`, nothing is listed. If the first piece is also
   trimmed to `a 1-99`, the replay is listed, from 2 to 3.
