#!/bin/sh
# Runs the built program, $PROGRAM, in an empty folder.
set -eu

"$PROGRAM" --number 1 > first
"$PROGRAM" --number 1 > second
cmp first second
grep -q '^Solution: Lead the ' first

"$PROGRAM" --help | grep -q usage

code=0
"$PROGRAM" --cards 9 2> err || code=$?
[ "$code" = 2 ]
grep -q 'from 4 to 8' err
