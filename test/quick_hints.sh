#!/bin/sh
# Has the built program, $PROGRAM, give a hint within two seconds at every move of a game.
set -eu

printf 'planks record\nseed 7\nruby hard\notto hard\n' > whole.txt
"$PROGRAM" --resume whole.txt > /dev/null < /dev/null

for lines in $(seq 4 $(($(wc -l < whole.txt) - 1))); do
  head -n "$lines" whole.txt > part.txt
  echo hint | timeout 2 "$PROGRAM" --resume part.txt --ruby human --otto human > out
  grep -q '^Try: ' out
done
