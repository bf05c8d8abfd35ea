#!/bin/sh
# Has the built program, $PROGRAM, play itself on a site where the builders reach a standoff. Nearly
# every way out of it loses at once, so they have to search for the one that doesn't.
set -eu

timeout 120 "$PROGRAM" --seed 3260 --ruby hard --otto hard > out < /dev/null
tail -n 1 out | grep -q 'wins, by 12 bricks to'
