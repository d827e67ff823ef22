#!/bin/sh
# With eight cards, $PROGRAM's pages of variations show the deal and each line that's printed, and
# stay A4.
set -eu

"$PROGRAM" --number 5 --cards 8 --variations --out board > printed
answers=$(grep -c '^If ' printed)
pages=$(ls board | grep -c '^variations-5-')
[ "$pages" -gt 1 ]
[ "$(cat board/variations-5-*.svg | grep -c aria-label)" = $((32 * pages + 32 * answers)) ]
for page in $(seq 1 "$pages"); do
  grep -q 'viewBox="0 0 840 1188"' "board/variations-5-$page.svg"
  grep -q ">page $page of $pages<" "board/variations-5-$page.svg"
done
