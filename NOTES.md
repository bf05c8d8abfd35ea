# Notes

## Open questions
SPEC.md is a brief, so these were decided here.
- **When is a plank "in use"?** Barrows never stop on a span, so a builder is taken to use the span
  that they last laid or crossed. The rival can't lift from it. Its user can, but gives it up to do
  so. If use lasted for only one turn, a rival could undo every attempt to double a span, for ever.
  SPEC.md could also mean that not even its user can lift it. Then nobody could cross the site by
  picking up the plank behind them.
- **May a route double back?** Yes. `wheel a d a 3` stops at a with a-d in use, which guards the span
  ahead. The computer only takes shortest routes, so a person has choices that it never weighs. The
  alternatives are to refuse a route that visits a spot twice, or to have it search these too.
- **What does wading cost, and where does the load go?** Three turns. The bricks go back on the
  wader's pile, and a carried plank goes on the rack in the yard.
- **How far can a builder reach to lift?** To the gaps beside them, but from the yard a winch reaches
  every gap. Without it, the planks could all end up out of both builders' reach.
- **Can a game be drawn?** No. The brief gives no limit on turns, so two people can stall for as long
  as they like. Whether one builder can hold the other off for ever, by perfect play, isn't known.
  Nor is it known that two computers always finish. The alternative is a draw by repetition.

## Rules that must always hold
1. My barrow never crosses a span that can't bear its load, or a gap with no plank.
2. Nobody takes a plank from the span that I'm using.
3. No plank or brick ever vanishes, or appears from nowhere.
4. I can always wade back to the yard, empty-handed, for exactly three turns.
5. A plank only lies across a gap that it can reach.
6. The first full stack wins, and bricks only get there by barrow.
7. A move that's refused costs me nothing, and the computer plays by the same rules as I do.
8. A move that the rules allow is never refused.

## Other rules
- A barrow takes up to 6 bricks, and is only loaded in the yard. It's tipped out when it stops at the
  wall or the yard, and not when it passes through them. A carried plank adds nothing to its load.
- One turn wheels a barrow any distance, but it has to end somewhere new. If only the destination is
  typed, it takes a shortest route that bears the load.
- A support holds one barrow, which blocks the way. The yard and the wall hold both.
- A builder carries one plank, and lays it only across a gap beside them. If `lift` names no length,
  it takes the longest plank there.
- A span that's in use can still be crossed or doubled by the rival. If both use it, neither can lift.
- There's no passing. Wading is allowed even from the yard, so there's always a move.
- The planks are two short, three medium and two long. Five start on the site, none of them touching
  the wall, and two on the rack. Each of the three columns of gaps has one of each length.
- The computer looks 2, 4 or 6 moves ahead, by its level, and a hint is the hardest level's move.
- As far as it looks, the computer wins as soon as it can and loses as late as it can. So it stops
  the same winning threat as often as you make it.
- Otherwise it avoids a position like one that it has seen, so that it doesn't stall by stealing the
  same plank for ever, or by carrying about one that it can't lay.
- The same seed, players and moves give the same game. Nothing is saved.
- Commands can be in either case. A win, `quit` and the end of the input all exit with 0. A bad option
  or unreadable input exits with 2.
