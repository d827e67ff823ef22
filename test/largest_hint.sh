#!/bin/sh
# With eight cards, $PROGRAM's --hint adds a line to the text and to the problem's picture, and the
# rest stay the same.
set -eu

"$PROGRAM" --number 5 --cards 8 --variations --out board > printed
"$PROGRAM" --number 5 --cards 8 --variations --hint --out hinted > with_hint

grep -qx "Hint: don't lead a diamond\." with_hint
grep -v '^Hint: ' with_hint | cmp - printed
grep -q '>Hint: don.*t lead a diamond\.<' hinted/problem-5.svg
grep -v '>Hint: ' hinted/problem-5.svg | cmp - board/problem-5.svg
for picture in board/solution-5.svg board/variations-5-*.svg; do
  cmp "$picture" "hinted/${picture#board/}"
done
