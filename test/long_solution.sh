#!/bin/sh
# $PROGRAM saves a solution whose seven refutations need more than a page of A4. The Stet tests look
# closely at this problem's pictures, as `longest_problem`.
set -eu

"$PROGRAM" --number 5 --cards 8 --out board > printed
grep -qx 'Made with --number 5 --cards 8 --trumps notrump' printed
grep -q '^Solution: Lead the ♥3!' printed
[ "$(cksum < printed)" = '4244165277 4795' ]  # the whole text, as the club gave it
[ "$(grep -c '^  8\. ' printed)" = 8 ]

# The lowest thing that's placed, the legend, has to be on the page.
height=$(sed -n '1s/.* height="\([0-9]*\)".*/\1/p' board/solution-5.svg)
lowest=$(sed -n 's/^<g transform="translate([0-9]* \([0-9]*\)).*/\1/p' board/solution-5.svg | sort -n | tail -n 1)
[ "$lowest" -gt 1188 ]
[ "$height" -gt $((lowest + 48)) ]
