// Asking for help, making moves and being refused.
import server/scenarios { run_command }
import ../program { with_program }
import ./dialogue { check_dialogue }

test "help, the rules, the list of moves and the map cost no turn" with scenarios {
  with_program(() => {
    check_dialogue(
      "--seed 1",
      """
        [short, medium | Ruby 12 0 0 | Otto 12 0 0]
        Turn 1. Your move, Ruby (@). <?>
        Moves:
          wheel d 3       load 3 bricks in the yard, and wheel them to d
          wheel wall      wheel on with the load that you have
          wheel a b e 3   choose the route yourself, with spaces or as a-b-e
          lift a-d        lift the longest plank there, or name one: lift a-d short
          lift rack       the same, from the rack in the yard
          lay yard-a      lay your plank across a gap beside you
          wade            go back to the yard empty-handed, at a cost of 3 turns
        For short, y is the yard, w is the wall, and ya is yard-a.
        These cost no turn:
          moves           list what you can do now
          hint            ask what the computer would do
          undo            take back your latest move, and every move since
          redo            put back the moves that the latest undo took
          history         list the moves so far
          save game.txt   keep the game in that file, to go on later with --resume
          map, rules, help, quit
        Turn 1. Your move, Ruby (@). <RULES>
        The first builder to stack 12 bricks at the wall wins. The planks are shared.
        WHEEL as far as you like, over spans that bear your load. Load up to 6 bricks
          in the yard. They stay in the barrow until you stop at the wall or the yard.
          A route may double back, so long as it ends somewhere new.
          You can't enter a support where your rival stands. A span bears, in bricks:
                          short gap   medium gap   long gap
              one plank       4           3           2
              doubled         8           6           4
        LIFT a plank from a gap beside you. In the yard, you can also take one from the
          rack, or winch one in from any gap. You can carry one, even as you wheel.
        LAY your plank across a gap beside you that's no longer than the plank is.
        WADE back to the yard from anywhere. It costs 3 turns, counting this one. Your
          load goes back on your pile, and your plank goes on the rack.
        The span that you last laid or crossed is IN USE, and has your mark, @ or &.
        Your rival may cross it, but can't lift from it. You give it up when you lay or
        cross another, lift from it or wade. The rest of your way back can be stolen.
        Turn 1. Your move, Ruby (@). <moves>
          wheel b 4 (or fewer)     wheel c 3 (or fewer)     wheel a 3 (or fewer)
          wheel f 3 (or fewer)     lift yard-b short        lift rack short
          lift yard-c medium       lift a-b medium          lift rack medium
          lift c-f long            lift b-c long            wade (costs 3 turns)
        Turn 1. Your move, Ruby (@). <>
        Turn 1. Your move, Ruby (@). <map>
        [short, medium | Ruby 12 0 0 | Otto 12 0 0]
        Turn 1. Your move, Ruby (@). <redo 2>
        That isn't a command. Type help to see them all.
        Turn 1. Your move, Ruby (@). <history>
        No moves yet.
        Turn 1. Your move, Ruby (@).
        Tools down. The game is left unfinished.
        """,
    )
  })
}

test "each refused move is explained, and the same builder tries again" with scenarios {
  with_program(() => {
    check_dialogue(
      "--seed 1 --otto human",
      """
        [short, medium | Ruby 12 0 0 | Otto 12 0 0]
        Turn 1. Your move, Ruby (@). <wheel f>
        Say how many bricks to load, after the place, as in: wheel a 3
        Turn 1. Your move, Ruby (@). <wheel f 4>
        The span yard-c only bears 3 bricks.
        Turn 1. Your move, Ruby (@). <wheel b 7>
        You can load from 0 to 6 bricks.
        Turn 1. Your move, Ruby (@). <wheel wall 1>
        No open road of planks leads there.
        Turn 1. Your move, Ruby (@). <wheel a 1>
        Ruby wheels 1 brick along yard-b-a.
        [short, medium | Ruby 11 1 0 | Otto 12 0 0]
        Turn 1. Your move, Otto (&). <wheel b f 1>
        No gap joins b to f.
        Turn 1. Your move, Otto (&). <wheel yard-b-yard 1>
        You're there already.
        Turn 1. Your move, Otto (&). <wheel b a 1>
        Your rival's barrow is in the way at a.
        Turn 1. Your move, Otto (&). <lift d-e>
        There's no plank there.
        Turn 1. Your move, Otto (&). <lift rack long>
        There's no plank of that length there.
        Turn 1. Your move, Otto (&). <lift rack short>
        Otto takes a short plank from the rack.
        [medium | Ruby 11 1 0 | Otto 12 0 0 short]
        Turn 2. Your move, Ruby (@). <wheel b 3>
        Your barrow has 1 brick, and is only loaded in the yard.
        Turn 2. Your move, Ruby (@). <lift c-f>
        You can't reach that from where you stand.
        Turn 2. Your move, Ruby (@). <wheel y>
        Ruby wheels 1 brick along a-b-yard, and tips the load back on the pile.
        [medium | Ruby 12 0 0 | Otto 12 0 0 short]
        Turn 2. Your move, Otto (&). <lay ya>
        A short plank can't reach across a long gap.
        Turn 2. Your move, Otto (&). <lift yc>
        You're already carrying a plank.
        Turn 2. Your move, Otto (&). <lay yb>
        Otto doubles yard-b, which now bears 8 bricks.
        [medium | Ruby 12 0 0 | Otto 12 0 0]
        Turn 3. Your move, Ruby (@). <lift yb>
        Your rival is using that plank.
        Turn 3. Your move, Ruby (@). <lift cf>
        Ruby winches in a long plank from c-f.
        [medium | Ruby 12 0 0 long | Otto 12 0 0]
        Turn 3. Your move, Otto (&). <lift yb>
        Your rival is using that plank.
        Turn 3. Your move, Otto (&). <wheel c 0>
        Otto wheels an empty barrow along yard-c.
        [medium | Ruby 12 0 0 long | Otto 12 0 0]
        Turn 4. Your move, Ruby (@). <lay yb>
        That span is already doubled.
        Turn 4. Your move, Ruby (@). <wheel b 6>
        Ruby wheels 6 bricks along yard-b.
        [medium | Ruby 6 6 0 long | Otto 12 0 0]
        Turn 4. Your move, Otto (&). <wheel f>
        There's no plank across c-f.
        Turn 4. Your move, Otto (&). <wade>
        Otto wades back to the yard, at a cost of 3 turns.
        [medium | Ruby 6 6 0 long | Otto 12 0 0]
        Turn 5. Your move, Ruby (@). <wade>
        Ruby wades back to the yard, at a cost of 3 turns. The load goes on the pile. The plank goes on the rack.
        [medium, long | Ruby 12 0 0 | Otto 12 0 0]
        Turn 7. Your move, Otto (&).
        Tools down. The game is left unfinished.
        """,
    )
  })
}

test "an unknown player is refused" with scenarios {
  with_program(() => {
    refused = run_command("--otto mud")
    expect refused.exit_code == 2 and refused.stdout == ""
    expect refused.stderr.contains("otto")
  })
}
