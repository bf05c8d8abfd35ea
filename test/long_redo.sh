#!/bin/sh
# Has the built program, $PROGRAM, take back all of a game of 10,000 moves, and put them back.
set -eu

for _ in $(seq 2500); do printf 'wheel f 3\nwheel a 3\nwheel y\nwheel y\n'; done > moves

{ cat moves; echo 'save straight.txt'; } | "$PROGRAM" --seed 1 --otto human > /dev/null
{
  cat moves
  for _ in $(seq 10000); do echo undo; done
  for _ in $(seq 10001); do echo redo; done
  echo 'save redone.txt'
} | timeout 30 "$PROGRAM" --seed 1 --otto human > out

test "$(grep -cx 'Put back 1 move.' out)" -eq 10000
test "$(grep -cx "There's nothing to put back." out)" -eq 1
cmp straight.txt redone.txt
