#!/bin/sh
# Has the built program, $PROGRAM, resume a record of 10,000 moves and undo one within a second.
set -eu

# Each route is left for the program to find, which is the slowest kind of line.
{
  printf 'planks record\nseed 1\nruby human\notto human\n'
  for _ in $(seq 2500); do printf 'wheel f 3\nwheel a 3\nwheel y\nwheel y\n'; done
} > long.txt

echo undo | timeout 1 "$PROGRAM" --resume long.txt > out
grep -qx 'Resumed long.txt after 10000 moves.' out
grep -qx 'Took back 1 move.' out
test "$(wc -l < long.txt)" -eq 10003
test "$(tail -n 1 long.txt)" = 'wheel f-c-yard 3'

# The history reaches back to the first move, and the computer can join in.
printf 'history\nhint\n' | "$PROGRAM" --resume long.txt --otto hard > out
grep -qx '1. Ruby wheels 3 bricks along yard-c-f.' out
grep -q '^10000. Otto ' out
grep -q '^Try: ' out
