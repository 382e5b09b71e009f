# recut

Compares an animated episode's latest edit with the frames that layout, animation and color have
finished. For each department and artist, it prints the new work, the ongoing work to stop and the
finished frames that are wasted. It also lists the shots that are canceled, moved or reused. It only
reads its files.

    stet build
    tmp/main example/edit.csv example/tracker.csv --links example/links.csv

That prints [example/report.txt](example/report.txt). To ship it, `stet release -o out/recut`.

| Option | |
|-|-|
| `--links FILE` | Says where renamed, split and reused shots come from. |
| `--previous FILE` | The edit before this one, to see what moved. Without it, the old order is the one in which the tracker first lists its shots. |
| `--handles N` | The spare frames at each end of a piece, 8 by default. They're never wasted. |
| `--owe-handles` | Counts missing spare frames as owed too. |

It exits with 0 after a report, 1 for a file that it can't read or understand (it gives the line),
and 2 for a wrong command line.

## The files
They're CSV, with commas, semicolons or tabs, in UTF-8 or Windows-1252. The first row has the
headings, in English or French and in any order. Other columns are ignored. A range includes both
its first and its last frame.

**The edit** has a row for each piece, in running order: `shot` (plan), `first` (début) and `last`
(fin). These are the shot's own frame numbers, without spare frames.

**The tracker** has a row for each range of work, with those three columns and these:
- `department` (département): layout, animation or color (couleur)
- `artist` (artiste), which may be blank
- `status` (statut): finished (done, terminé), ongoing (wip, en cours) or planned (todo, à faire)

**The links** say that frame n of `shot` is frame n + `offset` (décalage) of `source` (origine).
A shot that's split or reused under its own name needs no link.

| shot | source | offset | Meaning |
|-|-|-|-|
| sh055 | sh050 | 0 | Renamed. |
| sh030B | sh030 | 50 | Split off and renumbered: its frame 1001 was sh030's 1051. |
| sh070 | sh010 | 100 | Reuses sh010's drawings, from frame 1101. |

If a linked name is also in the tracker, or is a source, the link has to say what it means there, in
a column `elsewhere` (ailleurs). Write `same` (même) if it's this shot, as when work was logged
under the new name. Write `other` (autre) if it's a shot that had the name before a renumbering.

## What's proved
These hold for the plan that's worked out once the files are read and the links followed.
- In each department, every frame of the edit is either finished in the tracker or owed, and never
  both. It's owed once, however often it's reused. No other frame is owed, apart from spare ones
  with `--owe-handles`.
- An owed frame is new work exactly when no tracker row of that department has it.
- Reordering the edit changes neither what's owed nor what's new.
- A tracked shot is canceled exactly when the edit has no piece of it.
- A finished frame is wasted exactly when it's neither in the edit nor a spare frame. An unfinished
  row is told to drop all such frames, and no others are called cut.

## What's only tested
- Against slow models, on generated input: following links, which row keeps a frame that several
  have, stopping work that's finished or scheduled twice, and what moved in a shuffle.
- By examples: reading the files, choosing the artist for new work, moves among split and reused
  pieces, the hints at missing links, and the report's lines and totals.
- `test/large.sh` checks the totals for 20,000 shots, and for one shot in 50,000 pieces.
