# Planks Across the Mud

A wheelbarrow race for the terminal. Ruby and Otto each have 12 bricks to get from the yard to the
wall, over seven planks that they share. On each turn you wheel a load, lift a plank or lay one. One
plank bears 4 bricks over a short gap, 3 over a medium one and 2 over a long one, and a doubled span
bears twice that. The span that you last laid or crossed is in use, but the rest of your way back
can be carried off. You can always wade home, at a cost of three turns.

## Playing

    stet build
    tmp/main                            # you're Ruby, against the computer, on a random site
    tmp/main --seed 1 --otto hard       # a site that you can play again, and a harder rival
    tmp/main --otto human               # two people
    tmp/main --ruby hard --otto easy    # watch the computer

Either builder can be `human`, `easy`, `normal` or `hard`, and Ruby goes first. In the game, type
`rules` for the rules, `help` for the commands, `moves` for your choices, or `hint`.

With `tmp/main --seed 1`, typing `wheel f 3` gives:

    Ruby wheels 3 bricks along yard-c-f.
    Otto winches in a long plank from b-c.

     YARD |   ~        ~               ~      ~              ~      ~   | WALL
          | . .  long . . . ( a ) . . medium  . . ( d ) . .  short  . . |
          | ~      ~          |    ~          ~     :     ~        ~    |
          |    ~         medium M:3     ~        medium        ~      ~ |
          |          ~    ~   |    ~       ~        :    ~        ~     |
       &  |--- short S:4 ---( b ) . .  long . . . ( e ) . . medium  . . |
          |  ~         ~      :      ~         ~    :       ~       ~   |
          |      ~         medium        ~       medium         ~       |
          | ~           ~     :   ~          ~      :     ~          ~  |
          |-- medium M:3 ---( c )-- short L:4@ ---(f @) . .  long . . . |
          |    ~      ~             ~       ~              ~      ~     |
     Rack: short, medium
     @ Ruby  pile 9   barrow 3  stack [............] 0/12
     & Otto  pile 12  barrow 0  stack [............] 0/12  has a long plank

`short L:4@` is a short gap with a long plank across it, which bears 4 bricks and which Ruby is
using. That plank would reach the wall, but over that long gap it would bear only 2 of her 3 bricks.
So she has to find a second long plank, or go round by e with `lift c-f` and `lay e-f`.

## What's proved

These hold for every move, whether a person or the computer makes it. The claims are mostly in
src/game.stet and src/timber.stet.

- A barrow only crosses gaps that have a plank, and whose planks bear its load.
- The planks that your rival is using or carrying don't move on your turn.
- There are always the same seven planks, and each builder always has 12 bricks in all.
- Until someone wins, wading is always allowed on your turn. It puts you in the yard, your load on
  your pile and your plank on the rack, and it costs three turns.
- A plank only lies across a gap that it can reach, with at most one other.
- A stack only grows by a load wheeled to the wall. A full one wins, and nobody moves after that.
- A move that's refused changes nothing, and the computer never chooses one.

## What's only tested

- That a fair wheel, lift or lay is accepted, that you can't reach too far, and that you can't wheel
  past your rival. Random games are compared with a separate model of the rules.
- Laying out a site, finding routes, reading commands, and all that's printed, including that the
  map shows every plank and brick.
- That the computer delivers, steals and finishes its games.

It isn't proved that the program can't crash. Indexes and sums that the compiler couldn't prove safe
are checked as it runs.
