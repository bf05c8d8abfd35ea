# Notes

## Open questions
- Two computers can reach a standoff, which the moves that they'd choose as before never leave. Should
  the game finish, or should those choices stay? It finishes: once a position has come up ten times,
  the computer tries its other moves that are just as good.
- What if every way out of a standoff lost? Rule 16 is kept, so that game would go on for ever. None
  has been found. Ending it would take a draw, or a computer that gives in.

## Rules that must always hold
1. My barrow never crosses a span that can't bear its load, or a gap with no plank.
2. Nobody takes a plank from the span that I'm using.
3. No plank or brick ever vanishes, or appears from nowhere.
4. I can always wade back to the yard, empty-handed, for exactly three turns.
5. A plank only lies across a gap that it can reach.
6. The first full stack wins, and bricks only get there by barrow.
7. A move that's refused costs me nothing, and the computer plays by the same rules as I do.
8. A move that the rules allow is never refused.
9. A game that I resume or take back is exactly the game that it was then. With the same players
   and moves, I get the same replies and hints as if I'd played straight through.
10. No record, however it's edited, gives a position that fair moves couldn't reach.
11. Saving never harms another file, and stopping the program never leaves half a record.
12. Undos that take moves back, followed at once by as many redos, give me exactly the game and
    history that I had before them.
13. When nothing is waiting, `redo` changes nothing.
14. A kept file that something else has changed is left alone.
15. After a correction, the computer's replies are those that I'd get by playing straight through.
16. As far as it looks, the computer wins as soon and loses as late as any fair moves allow.

## Other rules
- A barrow takes up to 6 bricks, and is only loaded in the yard. It's tipped out when it stops at the
  wall or the yard, and not when it passes through them. A carried plank adds nothing to its load.
- One turn wheels a barrow any distance, but it has to end somewhere new. If only the destination is
  typed, it takes a shortest route that bears the load.
- A route is typed with spaces or hyphens, and may double back. `wheel a-d-a 3` stops at a with a-d
  in use. `moves` lists only one shortest route to each spot.
- A support holds one barrow, which blocks the way. The yard and the wall hold both.
- A builder carries one plank, and lays it only across a gap beside them. If `lift` names no length,
  it takes the longest plank there.
- A builder lifts from the gaps beside them, but from the yard a winch reaches every gap.
- A builder may lift from the span that they're using, which gives it up. The rival can still cross
  or double it. If both use it, neither can lift.
- Wading puts the load back on the wader's pile, and a carried plank on the rack.
- There's no passing. Wading is allowed even from the yard, so there's always a move.
- There's no draw, and no limit on turns.
- The planks are two short, three medium and two long. Five start on the site, none of them touching
  the wall, and two on the rack. Each of the three columns of gaps has one of each length.
- The computer looks 2, 4 or 6 moves ahead, by its level, and a hint is the hardest level's move.
- The computer chooses as if both builders kept to the listed routes. That choice stands unless, with
  every fair route counted for both, another move wins sooner or loses later.
- A route of its own that isn't listed is a shortest one that ends over the span that it wants in use.
  A hint spells out such a route, and no other.
- A reply or a hint takes under two seconds.
- The computer stops the same winning threat as often as you make it. Otherwise it avoids a position
  like one that it has seen, so that it doesn't stall by stealing the same plank for ever, or by
  carrying about one that it can't lay. After ten like positions, it tells them apart by their planks'
  lengths and the spans in use too, so that it can find the way out of a standoff.
- The same seed, players and moves give the same game. Nothing is saved without `save` or `--resume`.
- `undo` takes back the latest move of a builder whom a person now plays, and every move since.
  Those moves wait, and aren't saved.
- `redo` puts back the next waiting move of the builder whose turn it is. If only the other person's
  are waiting, it refuses the next of those.
- A move that a person types takes the place of their own next waiting move, if they have one, and
  never the other person's. It also forgets all of the computer's waiting moves, even if it's the
  same move as before. Nothing else but `undo` and `redo` changes what's waiting.
- Replies that were taken back since the latest typed move go back as they were made, even ones that
  the computer wouldn't choose.
- A move only goes back if it's fair now, and it's the turn of the builder who made it. Its route,
  load and plank are never changed to fit, so a lay needs a plank of the same length in hand.
- If a person's move can't go back, `redo` says why and changes nothing, so it keeps waiting.
- If it's the computer's turn after a `redo`, it moves as usual, and the map waits until it has.
- After a win in which a person plays, only `undo`, `history`, `save`, `map`, `rules`, `help` and
  `quit` work. Two computers stop at the result.
- `save` refuses any name that exists, even as a folder or a broken link, unless the game is being
  kept under it. Names are compared as they're spelled, so `./game.txt` isn't `game.txt`.
- A refused or failed `save` doesn't change where the game is kept. After a failed update, the next
  one writes the whole record. If the file has been removed, it's made again.
- A first `save` that fails but leaves its file behind has used up that name.
- A kept file counts as changed unless it holds just what the game last left there, so an earlier
  version of the same game does too. If a write fails and the file then can't be read, both the old
  record and the new count as the game's own, until it next can be.
- A write waits up to a second for another game that's writing the same file, and then fails. The
  next updates don't wait at all, until one finds the file free.
- Resuming doesn't write to the record. A change of players reaches it at the next move, undo, redo
  or `save`, which also puts a record that was edited by hand into the usual form.
- A record's four opening lines come in a fixed order, and have to be right even if the options
  replace its players. If it ends before them, the missing line is the one after its last. A
  byte order mark at its start is ignored.
- Commands can be in either case. A win, `quit` and the end of the input all exit with 0. A bad
  option, unreadable input, or a bad or unreadable record exits with 2.
