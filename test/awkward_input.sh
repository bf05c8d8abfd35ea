#!/bin/sh
# Feeds awkward input to the built program, $PROGRAM. It runs in an empty folder.
set -eu

# A line of 20 MB, and bytes that aren't text, are only mistakes.
{
  head -c 20000000 /dev/zero | tr '\0' x
  printf '\nlay \377\376\nwade\n'
} | "$PROGRAM" --seed 1 > out
grep -q "That isn't a command" out
grep -q 'Name a gap on the map' out
grep -q 'Ruby wades back to the yard, at a cost of 3 turns' out

# The prompt is printed before the program waits for an answer, even to a pipe.
mkfifo to_game from_game
timeout 60 "$PROGRAM" --seed 1 < to_game > from_game &
exec 3> to_game 4< from_game
while read -r line <&4; do
  case $line in *'Your move'*) echo quit >&3 ;; esac
done
wait $!

# Input that can't be read, here a folder, exits with 2.
status=0
"$PROGRAM" --seed 1 < . > out 2> errors || status=$?
test "$status" -eq 2
grep -q '^planks: ' errors
