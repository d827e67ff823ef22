#!/bin/sh
# Makes an ending of the largest size with the built program, $PROGRAM, and saves its pictures.
set -eu

"$PROGRAM" --number 2 --cards 8 --out board > printed
grep -q 'of the 8 tricks' printed

# The problem shows 32 cards. The solution shows them again, and once more for each line of play.
lines=$(grep -c '^  8\. ' printed)
[ "$lines" -ge 2 ]
[ "$(grep -c aria-label board/problem-2.svg)" = 32 ]
[ "$(grep -c aria-label board/solution-2.svg)" = $((32 + 32 * lines)) ]
[ "$(tail -n 1 board/problem-2.svg)" = '</svg>' ]
[ "$(tail -n 1 board/solution-2.svg)" = '</svg>' ]

# The Stet tests look closely at this problem's pictures, as `longest_problem`. Its seven refutations
# need more than a page of A4, so the lowest thing that's placed, the legend, has to be on the page.
"$PROGRAM" --number 5 --cards 8 --out board > printed
grep -qx 'Made with --number 5 --cards 8 --trumps notrump' printed
grep -q '^Solution: Lead the ♥3!' printed
[ "$(cksum < printed)" = '4244165277 4795' ]  # the whole text, as the club gave it
[ "$(grep -c '^  8\. ' printed)" = 8 ]
height=$(sed -n '1s/.* height="\([0-9]*\)".*/\1/p' board/solution-5.svg)
lowest=$(sed -n 's/^<g transform="translate([0-9]* \([0-9]*\)).*/\1/p' board/solution-5.svg | sort -n | tail -n 1)
[ "$lowest" -gt 1188 ]
[ "$height" -gt $((lowest + 48)) ]

# With --variations, its pages show the deal and each line that's printed, and stay A4.
"$PROGRAM" --number 5 --cards 8 --variations --out board > printed
answers=$(grep -c '^If ' printed)
pages=$(ls board | grep -c '^variations-5-')
[ "$pages" -gt 1 ]
[ "$(cat board/variations-5-*.svg | grep -c aria-label)" = $((32 * pages + 32 * answers)) ]
for page in $(seq 1 "$pages"); do
  grep -q 'viewBox="0 0 840 1188"' "board/variations-5-$page.svg"
  grep -q ">page $page of $pages<" "board/variations-5-$page.svg"
done

# With --hint too, the text and the problem's picture each gain a line, and the rest stay the same.
"$PROGRAM" --number 5 --cards 8 --variations --hint --out hinted > with_hint
grep -qx "Hint: don't lead a diamond\." with_hint
grep -v '^Hint: ' with_hint | cmp - printed
grep -q '>Hint: don.*t lead a diamond\.<' hinted/problem-5.svg
grep -v '>Hint: ' hinted/problem-5.svg | cmp - board/problem-5.svg
for picture in board/solution-5.svg board/variations-5-*.svg; do
  cmp "$picture" "hinted/${picture#board/}"
done

# A save without --variations removes its pages, and leaves the other number's pictures.
"$PROGRAM" --number 5 --cards 4 --out board > printed
[ "$(ls -A board | tr '\n' ' ')" = 'problem-2.svg problem-5.svg solution-2.svg solution-5.svg ' ]
