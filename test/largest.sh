#!/bin/sh
# Runs the built program on 16 x 16 mazes, at the extremes of each setting.
set -eu

repeat() {
  for _ in $(seq "$2"); do printf '%s' "$1"; done
}

# One corridor that winds through all 256 cells. $1 is the wall in front of the goal.
snake() {
  echo "o$(repeat '---o' 16)"
  echo "| G $1$(repeat '    ' 14)   |"
  for row in $(seq 15 -1 1); do
    if [ $((row % 2)) = 1 ]; then
      echo "o$(repeat '---o' 15)   o"
    else
      echo "o   o$(repeat '---o' 15)"
    fi
    if [ "$row" = 1 ]; then mark=S; else mark=' '; fi
    echo "| $mark $(repeat '    ' 15)|"
  done
  echo "o$(repeat '---o' 16)"
}

snake ' ' > longest
snake '|' > sealed
most=9223372036854775807

for accel in 0.5 50; do
  for range in 90 $most; do
    for think in 1 $most; do
      set -- --accel $accel --range $range --think $think
      echo "$*"

      "$PROGRAM" longest "$@" > out
      grep -q '^Timed run: .* for 255 cells and 30 turns' out

      code=0
      "$PROGRAM" sealed "$@" > out || code=$?
      [ $code = 1 ]
      grep -q '^The goal is unreachable' out

      "$PROGRAM" "$(dirname "$0")/../mazes/contest.txt" "$@" > out
      grep -q '^Timed run: ' out

      for maze in longest "$(dirname "$0")/../mazes/contest.txt"; do
        "$PROGRAM" "$maze" "$@" --search all > out
        grep -q 'is sure of its route$' out
        grep -q '^Sure: ' out
      done

      for margin in 0.01 60; do
        "$PROGRAM" "$(dirname "$0")/../mazes/contest.txt" "$@" --search 3600 --margin $margin > out
        grep -q '^Timed run: ' out
      done
      grep -q 'finds no gain worth looking for$' out
    done
  done
done
