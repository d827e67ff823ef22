#!/bin/sh
# Runs the built program, $PROGRAM, in an empty folder.
set -eu

"$PROGRAM" --number 1 > first
"$PROGRAM" --number 1 > second
cmp first second
grep -q '^Solution: Lead the ' first

"$PROGRAM" --help | grep -q usage
"$PROGRAM" --help | grep -q -e '--hint  *cross off a suit'

code=0
"$PROGRAM" --cards 9 2> err || code=$?
[ "$code" = 2 ]
grep -q 'from 4 to 8' err

# Hands have five cards unless you ask, and each size that you can ask for is the one that you get.
grep -q ' 5 tricks against' first
for cards in 4 6 7; do
  "$PROGRAM" --number 2 --cards "$cards" | grep " $cards tricks against" > /dev/null
done

# Others can read the pictures if the umask lets them, and nothing else is left in the folder.
umask 022
"$PROGRAM" --number 5 --cards 4 --out board > /dev/null
[ "$(ls -A board | wc -l)" -eq 2 ]
[ "$(ls -l board | grep -c '^-rw-r--r--')" = 2 ]

# A run that can't print doesn't speak of its missing hint, and one that can't say so still succeeds.
code=0
"$PROGRAM" --number 428 --hint > /dev/full 2> err || code=$?
[ "$code" = 1 ]
[ "$(grep -c hint err)" = 0 ]
"$PROGRAM" --number 428 --hint > /dev/null 2> /dev/full
