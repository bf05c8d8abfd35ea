# Notes

## Open questions
SPEC.md is a brief, so these were decided here.
- **When is a plank "in use"?** Barrows never stop on a span, so a builder is taken to use the span
  that they last laid or crossed. The rival can't lift from it. Its user can, but gives it up to do
  so. If use lasted for only one turn, a rival could undo every attempt to double a span, for ever.
- **What does wading cost, and where does the load go?** Three turns. The bricks go back on the
  wader's pile, and a carried plank goes on the rack in the yard.
- **How far can a builder reach to lift?** To the gaps beside them, but from the yard a winch reaches
  every gap. Without it, the planks could all end up out of both builders' reach.
- **Can a game be drawn?** No. The brief gives no limit on turns, so two people can stall for as long
  as they like.

## Rules that must always hold
1. My barrow never crosses a span that can't bear its load, or a gap with no plank.
2. Nobody takes a plank from the span that I'm using.
3. No plank or brick ever vanishes, or appears from nowhere.
4. I can always wade back to the yard, empty-handed, for exactly three turns.
5. A plank only lies across a gap that it can reach.
6. The first full stack wins, and bricks only get there by barrow.
7. A move that's refused costs me nothing, and the computer plays by the same rules as I do.
