# Planks Across the Mud

A wheelbarrow race for the terminal. Ruby and Otto each have 12 bricks to get from the yard to the
wall, over seven planks that they share. On each turn you wheel a load, lift a plank or lay one. One
plank bears 4 bricks over a short gap, 3 over a medium one and 2 over a long one, and a doubled span
bears twice that. The span that you last laid or crossed is in use, but the rest of your way back
can be carried off. You can always wade home, at a cost of three turns.

## Playing

    stet build
    tmp/main                            # you're Ruby, against the computer, on a random site
    tmp/main --seed 1 --otto hard       # a site that you can play again, and a harder rival
    tmp/main --otto human               # two people
    tmp/main --ruby hard --otto easy    # watch the computer

Either builder can be `human`, `easy`, `normal` or `hard`, and Ruby goes first. In the game, type
`rules` for the rules, `help` for the commands, `moves` for your choices, or `hint`.

With `tmp/main --seed 1`, typing `wheel f 3` gives:

    Ruby wheels 3 bricks along yard-c-f.
    Otto winches in a long plank from b-c.

     YARD |   ~        ~               ~      ~              ~      ~   | WALL
          | . .  long . . . ( a ) . . medium  . . ( d ) . .  short  . . |
          | ~      ~          |    ~          ~     :     ~        ~    |
          |    ~         medium M:3     ~        medium        ~      ~ |
          |          ~    ~   |    ~       ~        :    ~        ~     |
       &  |--- short S:4 ---( b ) . .  long . . . ( e ) . . medium  . . |
          |  ~         ~      :      ~         ~    :       ~       ~   |
          |      ~         medium        ~       medium         ~       |
          | ~           ~     :   ~          ~      :     ~          ~  |
          |-- medium M:3 ---( c )-- short L:4@ ---(f @) . .  long . . . |
          |    ~      ~             ~       ~              ~      ~     |
     Rack: short, medium
     @ Ruby  pile 9   barrow 3  stack [............] 0/12
     & Otto  pile 12  barrow 0  stack [............] 0/12  has a long plank

`short L:4@` is a short gap with a long plank across it, which bears 4 bricks and which Ruby is
using. That plank would reach the wall, but over that long gap it would bear only 2 of her 3 bricks.
So she has to find a second long plank, or go round by e with `lift c-f` and `lay e-f`.

## What's proved

These hold for every move, whether a person or the computer makes it. The claims are mostly in
src/game.stet and src/timber.stet. What makes a move fair is said again, apart from the code, in
src/fairness.stet.

- Every fair move is accepted, and no other. A move that's refused changes nothing.
- A barrow only crosses gaps that have a plank, and whose planks bear its load. It never enters the
  support where your rival stands, even on the way to somewhere else.
- You only lift from a gap beside you, or in the yard from the rack or any gap. You only lay across
  a gap beside you.
- A lift or a lay moves just that one plank, and leaves you and your bricks where they were.
  Wheeling moves no plank.
- The planks that your rival is using or carrying don't move on your turn. A span that's in use
  always has a plank, and is beside its user.
- There are always the same seven planks, and each builder always has 12 bricks in all, which start
  in the yard.
- Until someone wins, wading is always allowed on your turn. It puts you in the yard, your load on
  your pile and your plank on the rack, and it costs three turns. Nobody has more than three turns
  in a row.
- A plank only lies across a gap that it can reach, with at most one other.
- A stack only grows by a load wheeled to the wall. A full one wins, and nobody moves after that.
- A line that you type makes at most one move, and on its own turn the computer makes exactly one.
  Both have to be fair, and the computer never chooses a move that's refused.
- A session keeps the players that it starts with, and the computer never takes a person's turn.
  It's only over when a stack is full or you type `quit`, though the program also stops if its input
  ends or its input or output fails.
- Checking and making a move always ends, and can't crash in a game of fewer than 2^56 turns.

The proofs stop at the rules. They take the table of which spots each gap joins as given, and say
nothing of what's printed.

## What's only tested

- That the table of gaps is right, and how a site is laid out.
- That the options choose the players, that a line is read as the move that you meant and that move
  is made, and the reason that's given for a refusal.
- That `wheel` finds a shortest route if there is one, and that no lift, lay or destination is
  missed when moves are listed. These and the rules are compared with a separate model, over random
  games and over whole games to the win. `moves`, hints and the computer use only that one route,
  though another that you spell out may leave a different span in use.
- All that's printed, including that the map shows every plank and brick, and the exit codes.
- That the computer takes a win and puts off a loss, as far as it looks, whatever it has seen before.
- That the computer delivers, steals and finishes its games. It's played against itself, and against
  five rivals who only steal, hoard or block (src/rivals.tests). The easy level is tried on
  generated sites, normal on ten and hard on one. A cleverer rival might still hold it off for ever.

Apart from checking and making a move, it isn't proved that the program can't crash, or that the
computer's search ends. Indexes and sums that the compiler couldn't prove safe are checked as it
runs.
