#!/bin/sh
# Plays a whole game against the built program, $PROGRAM, by typing its hint on each turn. That has
# to be the very game that the computer plays at its hardest level.
set -eu

mkfifo to_game from_game
timeout 120 "$PROGRAM" --seed 7 --otto easy < to_game > from_game &
exec 3> to_game 4< from_game
while read -r line <&4; do
  case $line in
    *'Your move'*)
      echo hint >&3
      read -r hint <&4
      read -r _prompt <&4
      echo "${hint#Try: }" >&3
      ;;
    'Game over.'*) echo quit >&3 ;;
    Ruby* | Otto*) echo "$line" >> played ;;
  esac
done
wait $!

"$PROGRAM" --seed 7 --ruby hard --otto easy | grep -E '^(Ruby|Otto)' > watched
diff watched played
tail -n 1 played | grep -q 'wins, by 12 bricks to'
