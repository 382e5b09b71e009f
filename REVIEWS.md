# Reviews

## 2027-01-08, at 3dbf1fb
Three bugs, all in the list of moves. None was found in what's owed, stopped, wasted or canceled.

### What I tried
- 3,000 random episodes through the built program, in both reports, against a model of my own that
  goes a frame at a time. They had retakes, overlapping rows, chains of links, previous links,
  negative frames and both spare-frame options. The frames owed, stopped and wasted all agreed.
- 24,000 random recuts and about 40 by hand, for moves: trims, splits, joins, cutaways, flashbacks.
- Odd numbers, names, status words, quotes, line ends and encodings. Files that are doubled, cut
  short, swapped, linked or piped, and a full disk.
- Size: 20,000 shuffled shots of six rows take 1 s in either report, and a chain of 20,000 links
  under 0.1 s. One piece shown 3,000 times in both edits takes 3 s and 780 MB, as README.md warns.

### Bugs, worst first
Run each as `tmp/main edit.csv tracker.csv --previous previous.csv`. `--changes` lists the same
moves. The tracker has a, b and c finished from 1 to 100 in every department. Below, `a 1-100` is
the row `a,1,100` under the headings `shot,first,last`.

**1. A trim and a new flashback together invent moves.**
- Previous: `a 1-100`, `b 1-20`, `a 1-60`.
- Latest: `a 71-100`, `b 1-20`, `a 1-60`, `c 1-100`, `a 1-60`.
- Right: no moves. The first piece was trimmed and two were added at the end, so the three old
  pieces are still first, second and third. NOTES.md lists only "the fewest frames that explain the
  new order", and calls a piece that repeats frames which are in place "reused, and not moved". The
  trim alone gives no moves, and so do the two added pieces alone.
- The program lists two:

      Was  Now  Shot  Frames  Follows      Note
        1    1  a     71-100  (the start)  merely moved
        2    2  b     1-20    a            merely moved

**2. When a shot is joined up and its cutaway is put beside it, the long shot is listed.**
- Previous: `a 1-50`, `b 1-10`, `a 51-100`.
- Latest: `a 1-100`, `b 1-10`.
- Right: b has moved, since its 10 frames explain the new order. NOTES.md says that "if a long shot
  jumps over a short one, the short one is listed". The program does list b alone if the same edit
  is written as `a 1-50`, `a 51-100`, `b 1-10`.
- The program lists `a 1-100` as moved from 1 to 1, and doesn't list b. It needn't be a tie: from
  `a 1-40`, `b 1-24`, `a 41-100` to `a 1-100`, `b 1-24`, it lists only a, from 3 to 1.

**3. When two overlapping pieces of a shot swap places, the longer can be listed.** This is minor.
- Previous: `a 1-50`, `a 41-70`, `a 51-90`.
- Latest: `a 1-50`, `a 51-90`, `a 41-70`.
- Right: `a 41-70`, from 2 to 3, by the same rule of fewest frames. It has 30.
- The program lists `a 51-90`, which has 40, from 3 to 2.

### For the owner to decide
I saw each of these. They follow the rules as written, or the input is at fault, but they could
hurt, and the run ends with 0.
1. **A retake that's logged under a renumbered name goes to the old shot.** Link s030 to s040 as
   `other`, with both finished in the tracker and the old s030 cut. Then add a retake of s030 1-20,
   meaning the edit's s030. Those frames still count as Finished, and the artist is told to stop:
   `shot canceled`. It has to be logged as s040. Should the report warn of this?
2. **`--changes` can miss a change without `--previous-links`.** Both edits are `a 1-50`, `n 1-50`,
   and only a is tracked. Last week n was a new shot, and this week it's linked to a, to reuse its
   drawings. Today's link is applied to last week too, so the 50 frames saved aren't shown.
3. **Some real reorderings list no move:**
   - `a 1-60`, `b 1-10`, `a 61-100` to `a 1-100`, `b 1-10`, where most of a keeps its place.
   - `a 1-100`, `b 1-100`, `c 1-100`, `a 41-60`, with that flashback then put first or second. It's
     listed if it's put third.
   - `a 1-50`, `b 1-50`, `c 1-50` to `b 1-50`, `c 1-50`, `a 51-100`, where a has other frames.
4. **Cutting away later can list a move.** `a 1-20`, `b 1-50`, `a 21-100` to `a 1-40`, `b 1-50`,
   `a 41-100` lists `a 1-40`, from 1 to 1. Without `--previous`, a retake at the top of the tracker
   also lists a false move, as README.md warns.
5. **A row with no artist can take frames from one with an artist.** With an unassigned retake and
   Bo's ongoing row on the same frames, Bo is told to stop, and nobody is left drawing them. It's the
   same for two planned rows, if the unassigned one is first.
6. **NOTES.md's two questions on retakes** behave as it says. Frames that were sent back and then
   cut count both as To stop and as Wasted.
7. **Some damaged or unlucky files pass.**
   - A lone `"` as a ditto mark, in the last column of two rows of a hand-written file, makes the
     second row part of the first one's note. Its finished frames become new work.
   - An edit that's cut short in a last number, at `b,1,1` for `b,1,100`, cancels the later shots.
   - A Windows-1252 file whose only accent is an É before a no-break space is also valid UTF-8. The
     shot `CAFÉ` is then read as `CAFɠ`, and canceled.
