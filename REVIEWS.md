# Reviews

## 2027-01-09, at 0515756 (after `redo`)

### Bug: a kept file that's been put back one version is overwritten without warning

**Input.** Rescue some moves from a backup while the game is open:

    { echo 'wheel f 3'; echo 'save game.txt'; sleep 1; cp game.txt backup.txt
      echo undo; sleep 1; mv backup.txt game.txt; echo wade; } | tmp/main --seed 1

**Right answer.** `Couldn't save to game.txt.`, and the file still holds `wheel yard-c-f 3` and
`lift b-c long`. TICKET.md, NOTES.md and README.md all say that a kept file that something else has
changed is left alone.

**What it did.** It printed no warning, and replaced the file with the game that begins with `wade`.
The rescued moves are lost.

The same happens in two other ways, though no write had failed in any of the three:

- With `--seed 1`, type `save g` and `wheel f 3`. Delete the last line of g by hand, and type
  `lift c-f`. The edit is overwritten. If you delete two lines, you're warned, and it's left alone.
- With `--seed 1 --otto human`, type `save g`, `wheel f 3` and `wheel a 3`. In a second terminal,
  run `--resume g` and type `undo`. Then `wheel y` in the first overwrites that undo. It's the second
  game, whose change was lost, that gets `Couldn't save to g.` at its next move.

### For the owner to decide

These are as NOTES.md describes them, but could hurt a player.

1. **After a correction, `redo` can make the computer pass up a win.** Resume a record of seed 3 with
   both players `normal` and no moves, so that it plays itself out. Keep its first 30 moves, resume
   with `--ruby human`, and type `undo`, `undo`, `lift yard-b medium`, `redo`. Otto's old
   `wheel yard-b 3` goes back. Resumed one move earlier, he wins with `wheel yard-b-a-d-wall 3`. So
   the same players and moves get different replies, unless rule 9 is read as NOTES.md reads it.
2. **One builder's move can silently forget the other's.** With `--seed 1 --otto human`, type
   `wheel f 3`, `wheel a 3`, `wheel y`, `wheel y`, four `undo`s, `wade` and `redo`. The next `redo`
   is refused, since Ruby's move is next and it's Otto's turn. Otto's waiting move is still fair, but
   he can't reach it, and when he types it, it's Ruby's that's forgotten.

### What else was tried, and held

- 300 sessions of 300 random moves, refused moves, undos and redos, against a separate model. The map
  and the kept file matched after each, and a resumed game gave the same history and hint.
- 5,940 games between computers, at all three levels. All finished, in at most 311 moves and 2 s.
- The computer's use of shortest routes alone: in the last 40 moves of 1,500 games, `normal` missed
  no win that any route could force within three moves.
- A rival who only hinders, in 80 games against `easy` and `normal`. All ended, though the longest
  took 2,392 moves.
- Records that are empty, cut short or doubled, or have odd spacing, case, numbers or bytes. Records
  of 10,000 and 200,000 moves resume, undo, redo and give a hint within a second.
- Odd and long file names, links, a linked folder, pipes as the record, and the program piped into
  itself. Two games racing on one file, and 150 kills while saving, always left a whole record.
- Not tried: a file or folder that the player may not write, since the review ran as root.

## 2027-01-09, at 83d0fc8 (a second look at the same code)

No new bug was found. The code hasn't changed, so the bug above is still open.

### For the owner to decide

1. **Doubling back beats `hard`, which never sees it coming.** NOTES.md and README.md say that the
   computer only takes shortest routes, but that costs it whole games. If you wheel to the wall and
   back one step, a rival at the wall can have no way out and no plank to lift. They have to wade,
   which gives you three moves in a row.

       printf 'planks record\nseed 7\nruby hard\notto hard\n' > whole
       tmp/main --resume whole > /dev/null; head -26 whole > game
       printf 'hint\nwheel yard-b-e-wall-e 3\nwheel wall\nwheel yard\nwheel wall 3\n' |
         tmp/main --resume game --otto human

   Ruby, at `hard`, walks into this and loses by 12 to 6, within the six moves that she looks ahead.
   `wheel c 4` would have avoided it. Otto's hint is `wheel e 3`, which misses the win, and `moves`
   doesn't show the route. Of 300 games between two `hard` players, 162 had a forced win within six
   moves that was missed or put off, and 150 had a move into a loss that could have been put off. So
   "wins as soon as it can and loses as late as it can" only holds if both keep to the listed routes.
2. **A game that's suspended while it writes freezes another on the same file.** Resume a record of
   two `easy` players, and suspend it (`kill -STOP`). Resume the file again with two people, and type
   `wade`. In 5 of 12 tries, it hung with the move untold, and not with `Couldn't save to FILE.` It
   did say that it was waiting for a lock, and when the first game was killed, it played on.
3. **A first `save` that fails at the very end uses up its name.** If the disk fails as the folder is
   synced (`strace -e inject=fsync:error=EIO:when=2`), `save g` says `Couldn't save to g.`, but g is
   there. Trying again gets `g already exists. Choose another name.`, and g is never updated.

### What else was tried, and held

- The computer's endgames, against a separate solver: 103,102 moves of `normal` and 14,828 of `hard`.
  Over the listed routes, each one won as soon and lost as late as it could.
- Two `easy` players on all 100,000 sites that a new game can draw, and 18,000 games with `normal` on
  one side or both. All finished, in at most 544 moves.
- 40,000 random moves, with routes that double back, against a separate model that read the printed
  map. The map and `moves` matched at each. The hints that were tried were fair, and took about half a
  second at most.
- 320,000 garbled moves, with huge numbers, stray hyphens, control characters and accents. None
  crashed it or gave an unfair position. The largest and smallest seeds save and resume.
- Permissions, which the last review couldn't try, by dropping root's capabilities. A read-only or
  unreadable file, or a read-only folder, gives the warning. Saving catches up once it's allowed.
- A kept file replaced by a pipe or a folder, its folder moved or removed, and a limit on file size.
  A private file stays private, and a hard link keeps the old record.
- 434 runs with one system call of a save failed or killed. Each left a whole record or none, and the
  next save worked and cleared the hidden file away.
- On a real terminal: arrow keys, Ctrl-D, and Ctrl-C while the computer thinks, and then resuming.
