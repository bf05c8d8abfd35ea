# Reviews

## 2027-01-09, at 0515756 (after `redo`)

### Bug: a kept file that's been put back one version is overwritten without warning

**Input.** Rescue some moves from a backup while the game is open:

    { echo 'wheel f 3'; echo 'save game.txt'; sleep 1; cp game.txt backup.txt
      echo undo; sleep 1; mv backup.txt game.txt; echo wade; } | tmp/main --seed 1

**Right answer.** `Couldn't save to game.txt.`, and the file still holds `wheel yard-c-f 3` and
`lift b-c long`. TICKET.md, NOTES.md and README.md all say that a kept file that something else has
changed is left alone.

**What it did.** It printed no warning, and replaced the file with the game that begins with `wade`.
The rescued moves are lost.

The same happens in two other ways, though no write had failed in any of the three:

- With `--seed 1`, type `save g` and `wheel f 3`. Delete the last line of g by hand, and type
  `lift c-f`. The edit is overwritten. If you delete two lines, you're warned, and it's left alone.
- With `--seed 1 --otto human`, type `save g`, `wheel f 3` and `wheel a 3`. In a second terminal,
  run `--resume g` and type `undo`. Then `wheel y` in the first overwrites that undo. It's the second
  game, whose change was lost, that gets `Couldn't save to g.` at its next move.

### For the owner to decide

These are as NOTES.md describes them, but could hurt a player.

1. **After a correction, `redo` can make the computer pass up a win.** Resume a record of seed 3 with
   both players `normal` and no moves, so that it plays itself out. Keep its first 30 moves, resume
   with `--ruby human`, and type `undo`, `undo`, `lift yard-b medium`, `redo`. Otto's old
   `wheel yard-b 3` goes back. Resumed one move earlier, he wins with `wheel yard-b-a-d-wall 3`. So
   the same players and moves get different replies, unless rule 9 is read as NOTES.md reads it.
2. **One builder's move can silently forget the other's.** With `--seed 1 --otto human`, type
   `wheel f 3`, `wheel a 3`, `wheel y`, `wheel y`, four `undo`s, `wade` and `redo`. The next `redo`
   is refused, since Ruby's move is next and it's Otto's turn. Otto's waiting move is still fair, but
   he can't reach it, and when he types it, it's Ruby's that's forgotten.

### What else was tried, and held

- 300 sessions of 300 random moves, refused moves, undos and redos, against a separate model. The map
  and the kept file matched after each, and a resumed game gave the same history and hint.
- 5,940 games between computers, at all three levels. All finished, in at most 311 moves and 2 s.
- The computer's use of shortest routes alone: in the last 40 moves of 1,500 games, `normal` missed
  no win that any route could force within three moves.
- A rival who only hinders, in 80 games against `easy` and `normal`. All ended, though the longest
  took 2,392 moves.
- Records that are empty, cut short or doubled, or have odd spacing, case, numbers or bytes. Records
  of 10,000 and 200,000 moves resume, undo, redo and give a hint within a second.
- Odd and long file names, links, a linked folder, pipes as the record, and the program piped into
  itself. Two games racing on one file, and 150 kills while saving, always left a whole record.
- Not tried: a file or folder that the player may not write, since the review ran as root.
