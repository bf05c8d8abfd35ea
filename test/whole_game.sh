#!/bin/sh
# Has the built program, $PROGRAM, play itself at its slowest level, with the largest seed.
set -eu

"$PROGRAM" --seed 9223372036854775807 --ruby hard --otto hard > out < /dev/null
tail -n 1 out | grep -q 'wins, by 12 bricks to'
