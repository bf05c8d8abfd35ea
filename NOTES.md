# Notes

## Rules that must always hold
1. My barrow never crosses a span that can't bear its load, or a gap with no plank.
2. Nobody takes a plank from the span that I'm using.
3. No plank or brick ever vanishes, or appears from nowhere.
4. I can always wade back to the yard, empty-handed, for exactly three turns.
5. A plank only lies across a gap that it can reach.
6. The first full stack wins, and bricks only get there by barrow.
7. A move that the rules allow is never refused, and one that's refused costs me nothing. The
   computer plays by the same rules as I do.
8. A game that I resume or take back is exactly the game that it was then. With the same seed,
   players and moves, I get the same replies and hints as if I'd played straight through, even after
   a correction.
9. No record, however it's edited, gives a position that fair moves couldn't reach.
10. Saving never harms another file, or a kept file that something else has changed. Stopping the
    program never leaves half a record.
11. Undos that take moves back, followed at once by as many redos, give me exactly the game and
    history that I had before them. When nothing is waiting, `redo` changes nothing.
12. As far as it looks, the computer wins as soon and loses as late as any fair moves allow.

## Other rules

### The game
- The planks are two short, three medium and two long. Five start on the site, none of them touching
  the wall, and two on the rack. Each of the three columns of gaps has one of each length.
- A barrow is tipped out when it stops at the wall or the yard, and not when it passes through them.
  A carried plank adds nothing to its load. The yard and the wall hold both barrows.
- A route is typed with spaces or hyphens. It may double back, but has to end somewhere new, so
  `wheel a-d-a 3` stops at a with a-d in use. If only the destination is typed, the barrow takes a
  shortest route that bears the load, which is the one that `moves` lists.
- If `lift` names no length, it takes the longest plank there.
- A builder may lift from the span that they're using, which gives it up. The rival can still cross
  or double it. If both use it, neither can lift.
- There's no passing. Wading is allowed even from the yard, so there's always a move.

### The computer
- It looks 2, 4 or 6 moves ahead, by its level. A hint is the hardest level's move, and a reply or a
  hint takes under two seconds.
- It chooses as if both builders kept to the listed routes. That choice stands unless, with every
  fair route counted for both, another move wins sooner or loses later. If that move's route isn't
  listed, it's a shortest one that ends over the span to be left in use. A hint spells out such a
  route, and no other.
- It stops the same winning threat as often as you make it. Otherwise it avoids a position like one
  that it has seen, so that it doesn't stall by stealing the same plank for ever, or by carrying
  about one that it can't lay.
- In a standoff, finishing the game comes before keeping an earlier choice. After ten like
  positions, it tells them apart by their planks' lengths and the spans in use too, to find the way
  out.

### Waiting moves
- The moves that `undo` takes back wait for `redo`, and aren't saved. Only `undo`, `redo` and a move
  that a person types change what's waiting.
- `redo` puts back the next waiting move of the builder whose turn it is, with any replies that wait
  with it, even ones that the computer wouldn't choose. If it's then the computer's turn, it moves
  as usual, and the map waits until it has.
- A move's route, load and plank are never changed to fit. If it's no longer fair, or would lay a
  plank of another length, or only the other person's moves are waiting, `redo` says why and changes
  nothing.
- A typed move takes the place of that person's next waiting move, and never the other person's. It
  also forgets all of the computer's waiting moves, even if it's the same move as before.

### Kept files and records
- Nothing is saved without `save` or `--resume`. Resuming alone doesn't write, so a change of
  players reaches the record at the next move, undo, redo or `save`. That also puts a record that
  was edited by hand into the usual form.
- `save` refuses any name that exists, even as a folder or a broken link, unless the game is being
  kept under it. Names are compared as they're spelled, so `./game.txt` isn't `game.txt`. A refused
  or failed `save` doesn't change where the game is kept, but one that leaves its new file behind
  has used up that name.
- A kept file counts as changed unless it holds just what the game last left there, so an earlier
  version of the same game does too. If a write fails and the file then can't be read, both the old
  record and the new count as the game's own, until it next can be. A removed file is made again.
- A write fails if another game holds the file for over a second, and the next ones don't wait at
  all until one finds it free. After any failed update, the next one writes the whole record.
- A record is written to a hidden file beside it, and then renamed. If the program is killed just
  then, the next write clears the hidden file away.
- A record may have blank lines, either case, a byte order mark at its start, and moves in any form
  that could be typed. Its four opening lines come in a fixed order, and have to be right even if
  the options replace its players. If it ends before them, the missing line is the one after its
  last.

### Commands
- Commands can be in either case.
- After a win in which a person plays, only `undo`, `history`, `save`, `map`, `rules`, `help` and
  `quit` work. Two computers stop at the result.
- A win, `quit` and the end of the input all exit with 0. A bad option, unreadable input, or a bad
  or unreadable record exits with 2.
