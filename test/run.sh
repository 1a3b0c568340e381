#!/bin/sh
# Plays the built program, $PROGRAM, through a pipe.
set -e

printf '5 pruett\n6 blount\nquit\n' | "$PROGRAM" > out
grep -qF 'Major Blount reads: "Only if it is washed."' out
grep -qF 'That settles "May I have your hand?"' out

# A whole week, which wins every wager.
tr , '\n' <<'MOVES' | "$PROGRAM" > out
1 2, 6 4, 2 1, 5 3, 7 5, 8 2, 3 2, 4 3, next
14 1, 19 4, 10 1, 13 3, 11 3, 20 5, 12 5, 21 2, next
15 1, 23 4, 24 4, 27 1, 28 2, 25 2, 29 3, 9 4, 22 5, 30 3, next
read 1, read 2, read 3, read 4, read 5, agreements, notes
MOVES
grep -qF "You have won 5 of Cook's 5 wagers." out
grep -qF 'FLOOR 5, ACCORDING TO MR TIBB' out
awk 'length > 78 { print "too wide: " $0; exit 1 }' out

# Puzzlement has no limit: Miss Finch is sent her own last note 20,000 times.
awk 'BEGIN { print "1 5"; for (n = 6; n < 20006; n++) print n, 3; print "read 3" }' | "$PROGRAM" > out
[ "$(grep -c '^A note came:' out)" = 20000 ]

# A postscript still comes, and comes due, after that many notes.
awk 'BEGIN {
  print "3 2"; print "6 3"; print "1 5"
  for (n = 7; n < 20007; n++) print n, 3
  print "next"; print "20013 2"; print "20014 3"; print "next"; print "next"
}' | "$PROGRAM" > out
grep -qF '  Miss Finch has slept on "On the roof."' out
grep -qF 'At eleven Miss Finch sets off round the square' out

# The bell still works after that many notes, and as many refusals.
awk 'BEGIN {
  print "3 3"
  for (n = 6; n < 20006; n++) { print n, 3; print "ring 5" }
  print "ring 3"; print "ring 3"; print "20007 2"
}' | "$PROGRAM" > out
[ "$(grep -c '^Mr Tibb has nothing to send again.$' out)" = 20000 ]
[ "$(grep -c '^Cook allows one ring an evening.$' out)" = 1 ]
grep -qF 'Back comes: "On the roof."' out

# After that many notes, the bell still owns up to a postscript, and the poster hides no conflict.
awk 'BEGIN {
  print "3 2"; print "6 3"; print "1 5"
  for (n = 7; n < 20007; n++) print n, 3
  print "next"; print "20013 1"; print "ring 3"
  print "20009 5"; print "20015 3"; print "ring 2"; print "20016 5"; print "20017 3"
}' | "$PROGRAM" > out
grep -qF 'Miss Finch never sends a postscript twice, and has nothing else to send.' out
grep -qF "Back comes: \"First 'On the roof', and now 'Under the bed'?\"" out

# The length of a line has no limit either.
{ head -c 10000000 /dev/zero | tr '\0' x; printf '\n1 5\n'; } | "$PROGRAM" > out
grep -qF 'Back comes: "Thursday."' out
