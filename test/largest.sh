#!/bin/sh
# Makes an ending of the largest size with the built program, $PROGRAM, and saves its pictures.
set -eu

"$PROGRAM" --number 2 --cards 8 --out board > printed
grep -q 'of the 8 tricks' printed

# The problem shows 32 cards. The solution shows them again, and once more for each line of play.
lines=$(grep -c '^  8\. ' printed)
[ "$lines" -ge 2 ]
[ "$(grep -c aria-label board/problem-2.svg)" = 32 ]
[ "$(grep -c aria-label board/solution-2.svg)" = $((32 + 32 * lines)) ]
[ "$(tail -n 1 board/problem-2.svg)" = '</svg>' ]
[ "$(tail -n 1 board/solution-2.svg)" = '</svg>' ]
