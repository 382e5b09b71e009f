#!/bin/sh
# Runs the built program on far more rows than an episode has, and checks its totals.
set -eu

expect_line() {
  tr -s ' ' < report | grep -qxF -- " $1" || { echo "expected: $1"; head -20 report; exit 1; }
}

# 20,000 shots are renamed and reversed, and each loses 20 frames at its head and gains 10 at its tail.
awk 'BEGIN {
  print "shot,first,last" > "edit.csv"
  print "shot,source,offset" > "links.csv"
  print "shot,department,artist,first,last,status" > "tracker.csv"
  for (i = 1; i <= 20000; i++) {
    print "new" (20001 - i) ",21,110" > "edit.csv"
    print "new" i ",old" i ",1000" > "links.csv"
    print "old" i ",layout,artist" (i % 40) ",1001,1100,done" > "tracker.csv"
    print "old" i ",animation,artist" (i % 40) ",1001,1100,wip" > "tracker.csv"
  }
}'
"$PROGRAM" edit.csv tracker.csv --links links.csv > report
expect_line 'layout 1800000 1600000 200000 0 0 240000'
expect_line 'animation 1800000 0 200000 1600000 240000 0'
expect_line 'color 1800000 0 1800000 0 0 0'
[ "$(grep -c 'has new work too' report)" = 19999 ]

# Since last week, when each had the next one's name, only the last has gone to the front.
awk 'BEGIN {
  print "shot,first,last" > "previous.csv"
  print "shot,source,offset,elsewhere" > "previous-links.csv"
  for (i = 1; i <= 20000; i++) {
    print "old" (20001 - i) ",1021,1110" > "previous.csv"
    print "old" (i % 20000 + 1) ",old" i ",0,other" > "previous-links.csv"
  }
}'
"$PROGRAM" edit.csv tracker.csv --links links.csv \
  --previous previous.csv --previous-links previous-links.csv > report
expect_line '20000 1 new20000 21-110 (the start) has new work too'
[ "$(grep -c 'has new work too' report)" = 1 ]

# The changes since an edit that had each of those shots whole, and in order.
awk 'BEGIN {
  print "shot,first,last"
  for (i = 1; i <= 20000; i++) print "old" i ",1001,1100"
}' > previous.csv
"$PROGRAM" edit.csv tracker.csv --links links.csv --previous previous.csv --changes > report
expect_line 'layout owed 0 200000 0 200000'
expect_line 'layout wasted 0 240000 0 240000'
expect_line 'animation owed 2000000 200000 400000 1800000'
expect_line 'animation to stop 0 240000 0 240000'
expect_line 'color (unassigned) owed 200000 400000'
[ "$(grep -c 'has newly owed frames' report)" = 19999 ]

# The first 50 frames of every shot's layout are sent back.
awk 'BEGIN {
  for (i = 1; i <= 20000; i++) print "old" i ",layout,Bo,1001,1050,retake"
}' >> tracker.csv
"$PROGRAM" edit.csv tracker.csv --links links.csv > report
expect_line 'layout 1800000 1000000 200000 600000 240000 240000'
"$PROGRAM" edit.csv tracker.csv --links links.csv --previous previous.csv --changes > report
expect_line 'layout owed 1000000 200000 400000 800000'

# Each of 5,000 shots moves next to its flashback. Each of 5,000 more is trimmed and gains one, which
# is no move. None of the 20,000 links is used any longer.
awk 'BEGIN {
  print "shot,first,last" > "previous.csv"
  print "shot,first,last" > "edit.csv"
  for (i = 1; i <= 5000; i++) {
    print "a" i ",1,100\nb" i ",1,200\na" i ",1,60" > "previous.csv"
    print "b" i ",1,190\na" i ",1,100\na" i ",1,60" > "edit.csv"
    print "c" i ",1,100\nd" i ",1,20\nc" i ",1,60" > "previous.csv"
    print "c" i ",71,100\nd" i ",1,20\nc" i ",1,60\nc" i ",1,60" > "edit.csv"
  }
}'
for option in '' --changes; do
  "$PROGRAM" edit.csv tracker.csv --links links.csv --previous previous.csv $option \
    > report 2> warnings
  [ "$(grep -cE 'merely moved|has new' report)" = 5000 ]
  [ "$(grep -cE ' a[0-9]+ +1-100 +b[0-9]+ +(merely moved|has new)' report)" = 5000 ]
  [ "$(grep -c 'is in no edit' warnings)" = 20000 ]
done

# One shot is cut into 50,000 pieces, and tracked a frame at a time, backward.
awk 'BEGIN {
  print "shot,first,last" > "edit.csv"
  print "shot,department,artist,first,last,status" > "tracker.csv"
  for (i = 1; i <= 50000; i++) {
    print "a," (4 * i) "," (4 * i + 1) > "edit.csv"
    frame = 4 * (50001 - i)
    print "a,layout,Ana," frame "," frame ",wip" > "tracker.csv"
  }
}'
"$PROGRAM" edit.csv tracker.csv > report
expect_line 'layout 100000 0 50000 50000 0 0'

# Before that, it was one piece.
printf 'shot,first,last\na,4,200001\n' > previous.csv
"$PROGRAM" edit.csv tracker.csv --previous previous.csv --changes > report
expect_line 'layout owed 199998 0 99998 100000'

# That shot is canceled, and each of its rows is there twice.
printf 'shot,first,last\nb,1,10\n' > edit.csv
{ cat tracker.csv; tail -n +2 tracker.csv; } > doubled.csv
"$PROGRAM" edit.csv doubled.csv > report
expect_line 'layout 10 0 10 0 50000 0'
"$PROGRAM" edit.csv doubled.csv --previous previous.csv --changes > report
expect_line 'layout to stop 0 50000 0 50000'

# The widest numbers that are accepted.
printf 'shot,first,last\nb,-2147483648,2147483647\n' > edit.csv
printf 'shot,source,offset\nb,a,2147483647\n' > links.csv
"$PROGRAM" edit.csv tracker.csv --links links.csv --handles 2147483647 --owe-handles > report
expect_line 'color 8589934590 0 8589934590 0 0 0'
"$PROGRAM" edit.csv tracker.csv --links links.csv --handles 2147483647 --owe-handles \
  --previous previous.csv --changes > report
expect_line 'color owed 4295167292 4294767298 0 8589934590'
