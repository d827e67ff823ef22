#!/bin/sh
# A problem goes on the board a week before its solution, so a number has to keep its deal, its
# lines and its "!"s from one version to the next. Each checksum covers all that $PROGRAM prints
# for some numbers, except the line of options, the legend and the sentences that explain the
# solution.
set -eu

check() {
  expected=$1 options=$2
  shift 2
  for number in "$@"; do "$PROGRAM" --number "$number" $options; done > printed
  found=$(sed '/^Made with /d; /^! marks /d; /^Solution: /,/^$/{/\.$/d;}' printed | cksum | cut -d ' ' -f 1)
  if [ "$found" != "$expected" ]; then
    echo "a deal or a line has changed, with options '$options', among numbers $*" >&2
    exit 1
  fi
}

# Runs of numbers, with several sizes and trumps.
check 2825700191 '' $(seq 1 20)
check 3892995715 '--cards 4' $(seq 1 50)
check 1329410742 '--cards 4 --trumps hearts' $(seq 1 50)
check 498245776 '--cards 6' $(seq 1 3)

# The explanation and the score for surprise come from the same twists, so mending a sentence could
# give a number a new deal. These numbers have the twists that are hardest to tell apart, and
# src/main.tests pins their sentences. First, a high card falls under an opponent's higher one.
check 2037257983 '' 4
check 1503013645 '' 114
check 3246751267 '' 146
check 2323162919 '' 463
check 947629508 '--cards 4' 59

# In these, a top winner is thrown away: under partner's card, as a discard, and after a ruff.
check 561165778 '' 108
check 2954225418 '' 458
check 4043624226 '' 177
