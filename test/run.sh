#!/bin/sh
# Plays the built program, $PROGRAM, through a pipe.
set -e

printf '5 pruett\n6 blount\nquit\n' | "$PROGRAM" > out
grep -qF 'Major Blount reads: "Only if it is washed."' out
grep -qF 'That settles "May I have your hand?"' out
