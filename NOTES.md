# Notes

## Open questions
SPEC.md is a brief, so these were decided without the owner.

- **What do the studio's exports look like?** No sample was given. The edit and the tracker are read
  as CSV, with English or French headings. An EDL or timecodes would need converting first.
- **Are spare frames owed?** They're taken to be there so that a cut can grow for free. So they're
  never wasted or stopped, and a missing one isn't owed, unless `--owe-handles` is given. There are
  8 at each end unless `--handles` says otherwise.
- **How is a renamed, split or reused shot known?** By a links file that the coordinator keeps.
  Nothing is paired by a guess from its name.
- **Moved from where?** From the previous edit if it's given, and otherwise from the order in which
  the tracker first lists its shots. That misleads if the tracker is sorted by artist.
- **Who gets new work?** The artist whose frames in that shot and department are nearest.
- **Is unfinished work on finished frames a retake?** It's taken as work done twice, and listed to
  stop. For a retake, change the status of the finished row.

## Rules that must always hold
1. Every frame in the edit is either finished or owed for each department, and never both.
2. A frame is owed only once in a department, however often the edit reuses it.
3. Moving a shot within the episode never creates drawing work.
4. A shot is never canceled while any piece of it remains, under any name.
5. A frame that the edit shows, or a spare frame beside it, is never called wasted or cut.
6. Nobody is left drawing frames that the edit has dropped.
7. A row that can't be understood stops the run. It's never skipped or guessed at.
