# Planks Across the Mud

A wheelbarrow race for the terminal. Ruby and Otto each have 12 bricks to get from the yard to the
wall, over seven planks that they share. On each turn you wheel a load, lift a plank or lay one. One
plank bears 4 bricks over a short gap, 3 over a medium one and 2 over a long one, and a doubled span
bears twice that. The span that you last laid or crossed is in use, but the rest of your way back
can be carried off. You can always wade home, at a cost of three turns.

## Playing

    stet build
    tmp/main                            # you're Ruby, against the computer, on a random site
    tmp/main --seed 1 --otto hard       # a site that you can play again, and a harder rival
    tmp/main --otto human               # two people
    tmp/main --ruby hard --otto easy    # watch the computer
    tmp/main --resume game.txt          # carry on with a saved game

Either builder can be `human`, `easy`, `normal` or `hard`, and Ruby goes first. In the game, type
`rules` for the rules, `help` for the commands, `moves` for your choices, or `hint`. To win sooner or
lose later, the computer or a hint may take a route that `moves` doesn't list, as in
`Try: wheel yard-b-e-wall-e 3`, which doubles back to leave e-wall in use.

With `tmp/main --seed 1`, typing `wheel f 3` gives:

    Ruby wheels 3 bricks along yard-c-f.
    Otto winches in a long plank from b-c.

     YARD |   ~        ~               ~      ~              ~      ~   | WALL
          | . .  long . . . ( a ) . . medium  . . ( d ) . .  short  . . |
          | ~      ~          |    ~          ~     :     ~        ~    |
          |    ~         medium M:3     ~        medium        ~      ~ |
          |          ~    ~   |    ~       ~        :    ~        ~     |
       &  |--- short S:4 ---( b ) . .  long . . . ( e ) . . medium  . . |
          |  ~         ~      :      ~         ~    :       ~       ~   |
          |      ~         medium        ~       medium         ~       |
          | ~           ~     :   ~          ~      :     ~          ~  |
          |-- medium M:3 ---( c )-- short L:4@ ---(f @) . .  long . . . |
          |    ~      ~             ~       ~              ~      ~     |
     Rack: short, medium
     @ Ruby  pile 9   barrow 3  stack [............] 0/12
     & Otto  pile 12  barrow 0  stack [............] 0/12  has a long plank

`short L:4@` is a short gap with a long plank across it, which bears 4 bricks and which Ruby is
using. That plank would reach the wall, but over that long gap it would bear only 2 of her 3 bricks.
So she has to find a second long plank, or go round by e with `lift c-f` and `lay e-f`.

## Undo, redo, history and saving

These cost no turn. All but `redo` also work after a win, when the game waits for you to `quit`.

- `undo` takes back the latest move of a builder whom a person now plays, and every move since. You
  can repeat it, back to the start.
- `redo` puts back the next waiting move of the builder whose turn it is, and any of the computer's
  that were taken back with it, just as they were made. Repeat it to work through the earlier undos.
  Moves that are waiting for it aren't saved.
- `history` tells every move that stands.
- `save FILE` writes a record of the game, and updates it after every move, undo and redo. It
  refuses a name that another file has. If a write fails, another game holds the file for over a
  second, or something else has changed it, you're told `Couldn't save to FILE.` and play on. Later
  updates catch up if the file is unchanged, or you can save under another name.

A move that you type takes the place of your own next waiting move, if you have one, and never the
other person's. So after three undos you can type a corrected move, and `redo` twice for the later
ones. The computer's waiting moves are all forgotten when you type one. It replies afresh to each
that you put back, just as if you'd played straight through.

A correction can spoil a later move, so that it's no longer fair, or would lay a plank of another
length. Then `redo` says why and changes nothing, and you can type another in its place. It also
refuses if only the other person's moves are waiting.

`--resume FILE` carries on from a record, and keeps the game in that file. `--ruby` and `--otto`
replace its players, and `--seed` can't be used with it. A record is plain text:

    planks record
    seed 1
    ruby human
    otto normal
    wheel yard-c-f 3
    lift b-c long

You can edit it, with blank lines, either case, and moves in any form that you could type. If a line
is wrong or a move isn't fair, the whole record is refused, with the line's number and the reason.

A record is written to a hidden file beside it, and then renamed. If the program is killed just
then, the record is whole, and the next write clears the hidden file away.

## What's proved

The rules hold for every move, whether a person or the computer makes it. A move is *fair* if they
allow it. That's spelled out in src/fairness.stet, apart from the code that checks a move, and the
claims are mostly in src/game.stet and src/timber.stet.

- Every fair move is accepted, and no other. A move that's refused changes nothing.
- A barrow only crosses gaps that have a plank, and whose planks bear its load. It never enters the
  support where your rival stands, even on the way to somewhere else.
- You only lift from a gap beside you, or in the yard from the rack or any gap. You only lay across
  a gap beside you.
- A lift or a lay moves just that one plank, and leaves you and your bricks where they were.
  Wheeling moves no plank.
- The planks that your rival is using or carrying don't move on your turn. A span that's in use
  always has a plank, and is beside its user.
- There are always the same seven planks, and each builder always has 12 bricks in all, which start
  in the yard.
- Until someone wins, wading is always allowed on your turn. It puts you in the yard, your load on
  your pile and your plank on the rack, and it costs three turns. Nobody has more than three turns
  in a row.
- A plank only lies across a gap that it can reach, with at most one other.
- A stack only grows by a load wheeled to the wall. A full one wins, and nobody moves after that.
- Checking and making a move always ends, and can't crash in a game of fewer than 2^56 turns.

Turns, undo and redo (src/session.stet, src/history.stet and src/record.stet):

- Apart from `redo`, a line that you type makes at most one move, and on its own turn the computer
  makes exactly one. Both have to be fair, and the computer never chooses a move that's refused.
- The players stay the same while the program runs, and the computer never takes a person's turn.
- Play only stops when you type `quit`, or when one of two computers wins. The program also stops if
  its input ends, or its input or output fails.
- Every move is added to the history, and each position there comes from the one before by a fair
  move. However a record is edited, it can't give a position that fair moves couldn't reach from its
  seed's site.
- `undo` puts the position and the history back to exactly what they were before the latest move of
  a builder whom a person now plays. If there's no such move, it changes nothing.
- Undos that take moves back, followed at once by as many redos, give exactly the game and history
  that you had before them. When nothing is waiting, or after a win, `redo` changes nothing.
- `redo` puts back the next waiting move of the builder whose turn it is, with the same route, load
  and length of plank. If there's none, or it can't be made that way, nothing changes. Any replies
  that wait with it all follow, just as they were made.
- A move that you type forgets your own next waiting move, even if `redo` has refused it, and all of
  the computer's, and no others. Refused moves, the computer's moves and commands other than `undo`
  and `redo` leave what's waiting alone.
- Whatever one person types, the other's moves keep waiting.

Saving (src/keeper.stet and src/main.stet):

- A `save` that's refused or fails doesn't change the name that the game is kept under.
- A `save` to any other name can only make a new file. That later updates harm no other file, and
  nobody else's changes, is only tested.
- Files are only written by the two calls of Stet's library that write a whole file at once, and
  neither is ever told to wait more than a second for another game. What those calls do is taken as
  given.

The proofs take the table of which spots each gap joins as given. They say nothing of what's printed
or what's written in a record, or of how the main loop passes your lines to the game.

## What's only tested

- That the table of gaps is right, and how a site is laid out.
- That the options choose the players, that a line is read as the move that you meant and that move
  is made, and the reason that's given for a refusal.
- That `wheel` finds a shortest route if there is one, and that no lift, lay or destination is
  missed when moves are listed. These and the rules are compared with a separate model, over random
  games and over whole games to the win. `moves` shows only that one route, though another that you
  spell out may leave a different span in use.
- That a record reads back as the very game that was written, which records are refused and at what
  line, that 10,000 moves resume within a second, and that a resumed game has no moves waiting.
- That the computer plays the same after an undo, a correction or a resume. Its choices and hints
  are worked out from the seed and the history alone.
- That the file is updated after every move, undo and redo, and left alone if something else has
  changed it, even to an earlier version. This is tried on any mix of changes and failed writes.
- That a kill, a power cut or a failing disk leaves a whole record, and that a suspended game
  doesn't freeze another. These are tried in a simulation.
- All that's printed, including that the map shows every plank and brick, and the exit codes.
- That the computer and hints win as soon and lose as late as any fair moves allow, as far as they
  look and whatever they've seen before. Endgames are compared with a separate solver, which tries
  every route for both builders. That a hint takes under two seconds is tried at every move of one
  game.
- That the computer delivers, steals and finishes its games. It's played against itself, and against
  five rivals who only steal, hoard or block (src/rivals.tests). The easy level is tried on
  generated sites, normal on ten and hard on one. A cleverer rival might still hold it off for ever,
  and so might a standoff in which every way out loses.

Apart from checking and making a move, it isn't proved that the program can't crash, or that the
computer's search ends. Indexes and sums that the compiler couldn't prove safe are checked as it
runs.
