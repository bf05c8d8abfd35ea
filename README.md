# Planks Across the Mud

Planks Across the Mud is a wheelbarrow race that you play in a terminal, against the computer or a
friend. Two builders, Ruby and Otto, each have 12 bricks to get from the yard to the wall, across a
muddy site with six firm supports. They share seven planks, so the road that you build can carry
your rival too, and your way back can be carried off. The first to stack all 12 bricks wins.

## Building and starting it

With the Stet toolchain installed, `stet build` writes the program to tmp/main.

    stet build
    tmp/main                            # you're Ruby, against the computer, on a random site
    tmp/main --seed 1 --otto hard       # a site that you can play again, and a harder rival
    tmp/main --otto human               # two people
    tmp/main --ruby hard --otto easy    # watch the computer

Either builder can be `human`, `easy`, `normal` or `hard`. In the game, type `rules` for the rules,
`help` for the commands, `moves` for your choices, or `hint` for the move that the computer would
make.

## How to play

Ruby goes first. On each turn you make one of four moves.

- `wheel f 3` loads 3 bricks and wheels them to the support f. A barrow takes up to 6, and is only
  loaded in the yard. It goes any distance in one turn, so long as every span bears the load and
  your rival isn't standing on a support on the way. One plank bears 4 bricks over a short gap, 3
  over a medium one and 2 over a long one, and a doubled span bears twice that.
- `lift c-f` picks up a plank from a gap beside you. From the yard you can also reach the rack, or
  winch a plank in from any gap. You can carry one at a time.
- `lay e-f` puts your plank across a gap beside you, if it's long enough.
- `wade` takes you back to the yard from anywhere, at a cost of three turns. Your load goes back on
  your pile, and your plank goes on the rack.

The span that you last laid or crossed is *in use*, and your rival can't lift from it. `moves` lists
one shortest route to each spot, but you can spell out another to leave a different span in use, as
in `wheel yard-c-f-c 3`. There's no draw, and no limit on turns.

## An example

This command makes Ruby's first move, saves the game in game.txt and quits:

    printf 'wheel f 3\nsave game.txt\nquit\n' | tmp/main --seed 1

It prints:

    PLANKS ACROSS THE MUD (seed 1)
    Be first to wheel 12 bricks from the yard to the wall. On each turn, wheel,
    lift a plank or lay one. If you're stranded, wade back, at a cost of 3 turns.
    On the map, "short M:4" is a short gap with a Medium plank, and bears 4 bricks.
    Type rules to learn the game, help for the commands, or moves for your choices.

     YARD |   ~        ~               ~      ~              ~      ~   | WALL
          | . .  long . . . ( a ) . . medium  . . ( d ) . .  short  . . |
          | ~      ~          |    ~          ~     :     ~        ~    |
          |    ~         medium M:3     ~        medium        ~      ~ |
          |          ~    ~   |    ~       ~        :    ~        ~     |
      @&  |--- short S:4 ---( b ) . .  long . . . ( e ) . . medium  . . |
          |  ~         ~      |      ~         ~    :       ~       ~   |
          |      ~       medium L:3      ~       medium         ~       |
          | ~           ~     |   ~          ~      :     ~          ~  |
          |-- medium M:3 ---( c )--- short L:4 ---( f ) . .  long . . . |
          |    ~      ~             ~       ~              ~      ~     |
     Rack: short, medium
     @ Ruby  pile 12  barrow 0  stack [............] 0/12
     & Otto  pile 12  barrow 0  stack [............] 0/12

    Turn 1. Your move, Ruby (@).
    Ruby wheels 3 bricks along yard-c-f.
    Otto winches in a long plank from b-c.

     YARD |   ~        ~               ~      ~              ~      ~   | WALL
          | . .  long . . . ( a ) . . medium  . . ( d ) . .  short  . . |
          | ~      ~          |    ~          ~     :     ~        ~    |
          |    ~         medium M:3     ~        medium        ~      ~ |
          |          ~    ~   |    ~       ~        :    ~        ~     |
       &  |--- short S:4 ---( b ) . .  long . . . ( e ) . . medium  . . |
          |  ~         ~      :      ~         ~    :       ~       ~   |
          |      ~         medium        ~       medium         ~       |
          | ~           ~     :   ~          ~      :     ~          ~  |
          |-- medium M:3 ---( c )-- short L:4@ ---(f @) . .  long . . . |
          |    ~      ~             ~       ~              ~      ~     |
     Rack: short, medium
     @ Ruby  pile 9   barrow 3  stack [............] 0/12
     & Otto  pile 12  barrow 0  stack [............] 0/12  has a long plank

    Turn 2. Your move, Ruby (@).
    Keeping this game in game.txt.
    Turn 2. Your move, Ruby (@).
    Tools down. The game is left unfinished.

Ruby is `@` and Otto is `&`. `short L:4@` is a short gap with a long plank across it, which bears 4
bricks and which Ruby is using. That plank would reach the wall, but over that long gap it would
bear only 2 of her 3 bricks. So she has to find a second long plank, or go round by e with
`lift c-f` and `lay e-f`. To carry on from there, run:

    tmp/main --resume game.txt

## Taking moves back, and saving

These commands cost no turn. NOTES.md has their fine points.

- `undo` takes back the latest move of a builder whom a person now plays, and every move since. You
  can repeat it, back to the start.
- `redo` puts those moves back, one undo at a time. You can also type a better move in place of one,
  and then `redo` your later ones, to which the computer replies afresh.
- `history` tells every move that stands.
- `save FILE` writes a record of the game to a new file, and updates it after every move, undo and
  redo. If it can't, you're told `Couldn't save to FILE.` and play on.

`--resume FILE` carries on from a record, and keeps the game in that file. `--ruby` and `--otto`
replace its players, and `--seed` can't be used with it. The example's record is:

    planks record
    seed 1
    ruby human
    otto normal
    wheel yard-c-f 3
    lift b-c long

You can edit a record by hand. If a line is wrong or a move breaks the rules, the whole record is
refused, with the line's number and the reason.

## What's proved

The rules hold for every move, whether a person or the computer makes it. A move is *fair* if they
allow it. That's spelled out in src/fairness.stet, apart from the code that checks a move, and the
claims are mostly in src/game.stet and src/timber.stet.

- Every fair move is accepted, and no other. A move that's refused changes nothing.
- A barrow only crosses gaps that have a plank, and whose planks bear its load. It never enters the
  support where your rival stands, even on the way to somewhere else.
- You only lift from a gap beside you, or in the yard from the rack or any gap. You only lay across
  a gap beside you.
- A lift or a lay moves just that one plank, and leaves you and your bricks where they were.
  Wheeling moves no plank.
- The planks that your rival is using or carrying don't move on your turn. A span that's in use
  always has a plank, and is beside its user.
- There are always the same seven planks, and each builder always has 12 bricks in all, which start
  in the yard.
- Until someone wins, wading is always allowed on your turn. It puts you in the yard, your load on
  your pile and your plank on the rack, and it costs three turns. Nobody has more than three turns
  in a row.
- A plank only lies across a gap that it can reach, with at most one other.
- A stack only grows by a load wheeled to the wall. A full one wins, and nobody moves after that.
- Checking and making a move always ends, and can't crash in a game of fewer than 2^56 turns.

The claims about turns, undo and redo are in src/session.stet, src/session_spec.stet,
src/waiting.stet, src/history.stet and src/record.stet. A move that has been taken back is *waiting*
for `redo`.

- Apart from `redo`, a line that you type makes at most one move, and on its own turn the computer
  makes exactly one. Both have to be fair, and the computer never chooses a move that's refused.
- The players stay the same while the program runs, and the computer never takes a person's turn.
- Play only stops when you type `quit`, or when one of two computers wins. The program also stops if
  its input ends, or its input or output fails.
- Every move is added to the history, and each position there comes from the one before by a fair
  move. However a record is edited, it can't give a position that fair moves couldn't reach from its
  seed's site.
- `undo` puts the position and the history back to exactly what they were before the latest move of
  a builder whom a person now plays. If there's no such move, it changes nothing.
- Undos that take moves back, followed at once by as many redos, give exactly the game and history
  that you had before them. When nothing is waiting, or after a win, `redo` changes nothing.
- `redo` puts back the next waiting move of the builder whose turn it is, with the same route, load
  and length of plank. If there's none, or it can't be made that way, nothing changes. Any replies
  that wait with it all follow, just as they were made.
- A move that you type forgets your own next waiting move, even if `redo` has refused it, and all of
  the computer's, and no others. The computer's moves leave what's waiting alone, and so does any
  line but `undo` and `redo` that makes no move.
- Whatever one person types, the other's moves keep waiting.

The claims about saving are in src/keeper.stet and src/main.stet.

- A `save` that's refused or fails doesn't change the name that the game is kept under.
- A `save` to any other name can only make a new file. That later updates harm no other file, and
  nobody else's changes, is only tested.
- Files are only written by the two calls of Stet's library that write a whole file at once, and
  neither is ever told to wait more than a second for another game. What those calls do is taken as
  given.

The proofs take the table of which spots each gap joins as given. They say nothing of what's printed
or what's written in a record, or of how the main loop passes your lines to the game.

## What's only tested

Tests check these on the cases that they try, and no proof covers them.

- The table of gaps is right, and a site is laid out as NOTES.md says.
- The options choose the players, a line is read as the move that you meant and that move is made,
  and a refusal gives the right reason.
- `wheel` finds a shortest route if there is one, and `moves` misses no lift, lay or destination.
  These and the rules are compared with a separate model, over random games and over whole games to
  the win.
- A record reads back as the very game that was written, and a bad one is refused at the right line.
  A record of 10,000 moves resumes within a second, and a resumed game has no moves waiting.
- The computer plays the same after an undo, a correction or a resume.
- The file is updated after every move, undo and redo, and left alone if something else has changed
  it, even to an earlier version. This is tried on any mix of changes and failed writes.
- A kill, a power cut or a failing disk leaves a whole record, and a suspended game doesn't freeze
  another. These are tried in a simulation.
- The right words are printed, the map shows every plank and brick, and the exit codes are right.
- The computer and hints win as soon and lose as late as any fair moves allow, as far as they look
  and whatever they've seen before. Endgames are compared with a separate solver, which tries every
  route for both builders. A hint is timed at every move of one game, and takes under two seconds.
- The computer delivers, steals and finishes its games. It's played against itself, and against five
  rivals who only steal, hoard or block (src/rivals.tests). Against them, the easy level is tried on
  generated sites, normal on ten and hard on one.

A game isn't sure to end. A cleverer rival might hold the computer off for ever. And if every way
out of a standoff loses, the computer still loses as late as it can, so that game would go on for
ever. No such standoff has been found.

Apart from checking and making a move, it isn't proved that the program can't crash, or that the
computer's search ends. Indexes and sums that the compiler couldn't prove safe are checked as it
runs.

## Working on it

`stet test` runs the tests. Before a change lands, `stet prove --thorough` and
`stet test --thorough --scripts` have to pass. NOTES.md has the rules that a change has to keep.

- The rules are in src/game.stet, on top of src/timber.stet and src/site.stet.
- src/session.stet answers each line. It keeps the moves that stand in src/history.stet, and those
  that were taken back in src/waiting.stet.
- src/computer.stet chooses a move by the estimates of src/planner.stet, and src/endgame.stet checks
  for a sooner win or a later loss. Both look ahead with src/search.stet.
- Only src/main.stet reads lines and prints, and only src/keeper.stet writes files.
- A module's tests are beside it. The owner's examples are in src/examples/, and the scripts in
  test/ try the built program.

src/fairness.stet, the spec functions, and the tests' models and solver say things a second time on
purpose. Keep them apart from the code that they check.
