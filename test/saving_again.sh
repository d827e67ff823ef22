#!/bin/sh
# When $PROGRAM saves a number again without --variations, it removes that number's pages, and leaves
# another number's pictures.
set -eu

"$PROGRAM" --number 2 --cards 4 --out board > printed
"$PROGRAM" --number 5 --cards 8 --variations --out board > printed
[ -f board/variations-5-2.svg ]

"$PROGRAM" --number 5 --cards 4 --out board > printed
[ "$(ls -A board | tr '\n' ' ')" = 'problem-2.svg problem-5.svg solution-2.svg solution-5.svg ' ]
