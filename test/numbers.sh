#!/bin/sh
# A problem goes on the board a week before its solution, so a number has to keep its deal, its
# lines and its "!"s from one version to the next. Each checksum covers all that $PROGRAM prints
# for some numbers, except the line of options and the sentences that explain the solution.
set -eu

check() {
  expected=$1 options=$2
  shift 2
  for number in "$@"; do "$PROGRAM" --number "$number" $options; done > printed
  found=$(sed '/^Made with /d; /^Solution: /,/^$/{/\.$/d;}' printed | cksum | cut -d ' ' -f 1)
  if [ "$found" != "$expected" ]; then
    echo "a deal or a line has changed, with options '$options', among numbers $*" >&2
    exit 1
  fi
}

check 4031886069 '' 4
check 1124806894 '' 108
check 799506455 '' 114
check 1953282018 '' 146
check 4161645386 '' 177
check 3196280643 '' 458
check 2847566702 '' 463
check 295082540 '--cards 4' 59
check 260136395 '' $(seq 1 20)
check 1470759282 '--cards 4' $(seq 1 50)
check 2137705492 '--cards 4 --trumps hearts' $(seq 1 50)
check 984002269 '--cards 6' $(seq 1 3)
