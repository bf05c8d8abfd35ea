// Taking moves back, typing another, and putting the later ones back.
import server/scenarios { write_file }
import ../fixtures { as_record }
import ../program { with_program }
import ./dialogue { check_dialogue }

test "a move is corrected, and the later ones are put back" with scenarios {
  with_program(() => {
    check_dialogue(
      "--seed 1 --otto human",
      """
        [short, medium | Ruby 12 0 0 | Otto 12 0 0]
        Turn 1. Your move, Ruby (@). <wheel f 2>
        Ruby wheels 2 bricks along yard-c-f.
        [short, medium | Ruby 10 2 0 | Otto 12 0 0]
        Turn 1. Your move, Otto (&). <lift rack medium>
        Otto takes a medium plank from the rack.
        [short | Ruby 10 2 0 | Otto 12 0 0 medium]
        Turn 2. Your move, Ruby (@). <lift c-f>
        Ruby lifts a long plank from c-f.
        [short | Ruby 10 2 0 long | Otto 12 0 0 medium]
        Turn 2. Your move, Otto (&). <undo>
        Took back 1 move.
        [short | Ruby 10 2 0 | Otto 12 0 0 medium]
        Turn 2. Your move, Ruby (@). <undo>
        Took back 1 move.
        [short, medium | Ruby 10 2 0 | Otto 12 0 0]
        Turn 1. Your move, Otto (&). <undo>
        Took back 1 move.
        [short, medium | Ruby 12 0 0 | Otto 12 0 0]
        Turn 1. Your move, Ruby (@). <wheel f 3>
        Ruby wheels 3 bricks along yard-c-f.
        [short, medium | Ruby 9 3 0 | Otto 12 0 0]
        Turn 1. Your move, Otto (&). <redo>
        Put back 1 move.
        Otto takes a medium plank from the rack.
        [short | Ruby 9 3 0 | Otto 12 0 0 medium]
        Turn 2. Your move, Ruby (@). <redo>
        Put back 1 move.
        Ruby lifts a long plank from c-f.
        [short | Ruby 9 3 0 long | Otto 12 0 0 medium]
        Turn 2. Your move, Otto (&). <redo>
        There's nothing to put back.
        Turn 2. Your move, Otto (&). <history>
        1. Ruby wheels 3 bricks along yard-c-f.
        2. Otto takes a medium plank from the rack.
        3. Ruby lifts a long plank from c-f.
        Turn 2. Your move, Otto (&).
        Tools down. The game is left unfinished.
        """,
    )
  })
}

test "after a correction, the computer replies afresh to a move that's put back" with scenarios {
  with_program(() => {
    check_dialogue(
      "--seed 1",
      """
        [short, medium | Ruby 12 0 0 | Otto 12 0 0]
        Turn 1. Your move, Ruby (@). <wheel f 2>
        Ruby wheels 2 bricks along yard-c-f.
        Otto winches in a long plank from b-c.
        [short, medium | Ruby 10 2 0 | Otto 12 0 0 long]
        Turn 2. Your move, Ruby (@). <lift c-f long>
        Ruby lifts a long plank from c-f.
        Otto doubles yard-b, which now bears 8 bricks.
        [short, medium | Ruby 10 2 0 long | Otto 12 0 0]
        Turn 3. Your move, Ruby (@). <undo>
        Took back 2 moves.
        [short, medium | Ruby 10 2 0 | Otto 12 0 0 long]
        Turn 2. Your move, Ruby (@). <undo>
        Took back 2 moves.
        [short, medium | Ruby 12 0 0 | Otto 12 0 0]
        Turn 1. Your move, Ruby (@). <wheel f 3>
        Ruby wheels 3 bricks along yard-c-f.
        Otto winches in a long plank from b-c.
        [short, medium | Ruby 9 3 0 | Otto 12 0 0 long]
        Turn 2. Your move, Ruby (@). <redo>
        Put back 1 move.
        Ruby lifts a long plank from c-f.
        Otto wheels 3 bricks along yard-b-a.
        [short, medium | Ruby 9 3 0 long | Otto 9 3 0 long]
        Turn 3. Your move, Ruby (@). <undo>
        Took back 2 moves.
        [short, medium | Ruby 9 3 0 | Otto 12 0 0 long]
        Turn 2. Your move, Ruby (@). <redo>
        Put back 2 moves.
        Ruby lifts a long plank from c-f.
        Otto wheels 3 bricks along yard-b-a.
        [short, medium | Ruby 9 3 0 long | Otto 9 3 0 long]
        Turn 3. Your move, Ruby (@). <redo>
        There's nothing to put back.
        Turn 3. Your move, Ruby (@). <history>
        1. Ruby wheels 3 bricks along yard-c-f.
        2. Otto winches in a long plank from b-c.
        3. Ruby lifts a long plank from c-f.
        4. Otto wheels 3 bricks along yard-b-a.
        Turn 3. Your move, Ruby (@).
        Tools down. The game is left unfinished.
        """,
    )
  })
}

test "the computer takes a win that a correction has given it" with scenarios {
  with_program(() => {
    write_file("game.txt", as_record("""
      planks record, seed 22, ruby human, otto normal, lift rack medium, lift d-e medium,
      lay yard-b, wheel yard-b-a-d 3, lift rack long, lay d-wall, wheel yard-b-e-f 3,
      wheel d-wall 3, wheel f-e-b-a-d-wall 3, wheel wall-d-a-b-yard 0, wheel wall-d-a-b-yard 0,
      wheel yard-b-a-d-wall 3, wheel yard-b-a-d-wall 3, wheel wall-d-a-b-yard 0,
      wheel wall-d-a-b-yard 0, wheel yard-b-a-d-wall 3, wheel yard-b-a-d 3, lift d-wall medium,
      lay d-wall, lay f-wall, wheel d-wall 3, wheel wall-d-a-b-yard 0, wheel wall-d-a-b 0,
      lift yard-b medium, lift a-b medium, lay yard-b, lay yard-b, lift b-e long, wheel b-yard 0,
      wheel yard-b 3
      """))
    check_dialogue(
      "--resume game.txt",
      """
        Resumed game.txt after 30 moves.
        [empty | Ruby 3 0 9 | Otto 0 3 9 long]
        Turn 16. Your move, Ruby (@). <undo>
        Took back 2 moves.
        [empty | Ruby 3 0 9 | Otto 3 0 9 long]
        Turn 15. Your move, Ruby (@). <undo>
        Took back 2 moves.
        [empty | Ruby 3 0 9 medium | Otto 3 0 9]
        Turn 14. Your move, Ruby (@). <lay a-b>
        Ruby lays a plank across a-b, which now bears 4 bricks.
        Otto winches in a medium plank from f-wall.
        [empty | Ruby 3 0 9 | Otto 3 0 9 medium]
        Turn 15. Your move, Ruby (@). <redo>
        Put back 1 move.
        Ruby wheels an empty barrow along b-yard.
        Otto wheels 3 bricks along yard-b-a-d-wall, and stacks the load!
        [empty | Ruby 3 0 9 | Otto 0 0 12 medium]
        Otto wins, by 12 bricks to 9!
        Game over. Type undo, history, save or quit. <quit>
        """,
      seed: 22,
    )
  })
}

test "replies that the computer wouldn't choose go back as made, until a move is typed"
    with scenarios {
  with_program(() => {
    write_file("game.txt", as_record("""
      planks record, seed 1, ruby human, otto normal, wheel yard-c-f 3, lift rack short,
      lift c-f long, wheel yard-b 1
      """))
    check_dialogue(
      "--resume game.txt",
      """
        Resumed game.txt after 4 moves.
        [medium | Ruby 9 3 0 long | Otto 11 1 0 short]
        Turn 3. Your move, Ruby (@). <undo>
        Took back 2 moves.
        [medium | Ruby 9 3 0 | Otto 12 0 0 short]
        Turn 2. Your move, Ruby (@). <undo>
        Took back 2 moves.
        [short, medium | Ruby 12 0 0 | Otto 12 0 0]
        Turn 1. Your move, Ruby (@). <redo>
        Put back 2 moves.
        Ruby wheels 3 bricks along yard-c-f.
        Otto takes a short plank from the rack.
        [medium | Ruby 9 3 0 | Otto 12 0 0 short]
        Turn 2. Your move, Ruby (@). <redo>
        Put back 2 moves.
        Ruby lifts a long plank from c-f.
        Otto wheels 1 brick along yard-b.
        [medium | Ruby 9 3 0 long | Otto 11 1 0 short]
        Turn 3. Your move, Ruby (@). <history>
        1. Ruby wheels 3 bricks along yard-c-f.
        2. Otto takes a short plank from the rack.
        3. Ruby lifts a long plank from c-f.
        4. Otto wheels 1 brick along yard-b.
        Turn 3. Your move, Ruby (@). <undo>
        Took back 2 moves.
        [medium | Ruby 9 3 0 | Otto 12 0 0 short]
        Turn 2. Your move, Ruby (@). <undo>
        Took back 2 moves.
        [short, medium | Ruby 12 0 0 | Otto 12 0 0]
        Turn 1. Your move, Ruby (@). <wheel f 3>
        Ruby wheels 3 bricks along yard-c-f.
        Otto winches in a long plank from b-c.
        [short, medium | Ruby 9 3 0 | Otto 12 0 0 long]
        Turn 2. Your move, Ruby (@). <redo>
        Put back 1 move.
        Ruby lifts a long plank from c-f.
        Otto wheels 3 bricks along yard-b-a.
        [short, medium | Ruby 9 3 0 long | Otto 9 3 0 long]
        Turn 3. Your move, Ruby (@). <history>
        1. Ruby wheels 3 bricks along yard-c-f.
        2. Otto winches in a long plank from b-c.
        3. Ruby lifts a long plank from c-f.
        4. Otto wheels 3 bricks along yard-b-a.
        Turn 3. Your move, Ruby (@).
        Tools down. The game is left unfinished.
        """,
    )
  })
}

test "after a wade, redo reaches past the other builder's waiting move" with scenarios {
  with_program(() => {
    check_dialogue(
      "--seed 1 --otto human",
      """
        [short, medium | Ruby 12 0 0 | Otto 12 0 0]
        Turn 1. Your move, Ruby (@). <wheel f 3>
        Ruby wheels 3 bricks along yard-c-f.
        [short, medium | Ruby 9 3 0 | Otto 12 0 0]
        Turn 1. Your move, Otto (&). <wheel a 3>
        Otto wheels 3 bricks along yard-b-a.
        [short, medium | Ruby 9 3 0 | Otto 9 3 0]
        Turn 2. Your move, Ruby (@). <wheel y>
        Ruby wheels 3 bricks along f-c-yard, and tips the load back on the pile.
        [short, medium | Ruby 12 0 0 | Otto 9 3 0]
        Turn 2. Your move, Otto (&). <wheel y>
        Otto wheels 3 bricks along a-b-yard, and tips the load back on the pile.
        [short, medium | Ruby 12 0 0 | Otto 12 0 0]
        Turn 3. Your move, Ruby (@). <undo>
        Took back 1 move.
        [short, medium | Ruby 12 0 0 | Otto 9 3 0]
        Turn 2. Your move, Otto (&). <undo>
        Took back 1 move.
        [short, medium | Ruby 9 3 0 | Otto 9 3 0]
        Turn 2. Your move, Ruby (@). <undo>
        Took back 1 move.
        [short, medium | Ruby 9 3 0 | Otto 12 0 0]
        Turn 1. Your move, Otto (&). <undo>
        Took back 1 move.
        [short, medium | Ruby 12 0 0 | Otto 12 0 0]
        Turn 1. Your move, Ruby (@). <wade>
        Ruby wades back to the yard, at a cost of 3 turns.
        [short, medium | Ruby 12 0 0 | Otto 12 0 0]
        Turn 1. Your move, Otto (&). <redo>
        Put back 1 move.
        Otto wheels 3 bricks along yard-b-a.
        [short, medium | Ruby 12 0 0 | Otto 9 3 0]
        Turn 2. Your move, Otto (&). <redo>
        Put back 1 move.
        Otto wheels 3 bricks along a-b-yard, and tips the load back on the pile.
        [short, medium | Ruby 12 0 0 | Otto 12 0 0]
        Turn 3. Your move, Otto (&). <redo>
        Can't put back Ruby's move, wheel f-c-yard 3. It's Otto's turn.
        Turn 3. Your move, Otto (&). <history>
        1. Ruby wades back to the yard, at a cost of 3 turns.
        2. Otto wheels 3 bricks along yard-b-a.
        3. Otto wheels 3 bricks along a-b-yard, and tips the load back on the pile.
        Turn 3. Your move, Otto (&).
        Tools down. The game is left unfinished.
        """,
    )
  })
}

test "typed moves leave the other builder's moves waiting" with scenarios {
  with_program(() => {
    check_dialogue(
      "--seed 1 --otto human",
      """
        [short, medium | Ruby 12 0 0 | Otto 12 0 0]
        Turn 1. Your move, Ruby (@). <wheel b 3>
        Ruby wheels 3 bricks along yard-b.
        [short, medium | Ruby 9 3 0 | Otto 12 0 0]
        Turn 1. Your move, Otto (&). <wheel c 2>
        Otto wheels 2 bricks along yard-c.
        [short, medium | Ruby 9 3 0 | Otto 10 2 0]
        Turn 2. Your move, Ruby (@). <lift a-b>
        Ruby lifts a medium plank from a-b.
        [short, medium | Ruby 9 3 0 medium | Otto 10 2 0]
        Turn 2. Your move, Otto (&). <lift c-f>
        Otto lifts a long plank from c-f.
        [short, medium | Ruby 9 3 0 medium | Otto 10 2 0 long]
        Turn 3. Your move, Ruby (@). <undo>
        Took back 1 move.
        [short, medium | Ruby 9 3 0 medium | Otto 10 2 0]
        Turn 2. Your move, Otto (&). <undo>
        Took back 1 move.
        [short, medium | Ruby 9 3 0 | Otto 10 2 0]
        Turn 2. Your move, Ruby (@). <undo>
        Took back 1 move.
        [short, medium | Ruby 9 3 0 | Otto 12 0 0]
        Turn 1. Your move, Otto (&). <wade>
        Otto wades back to the yard, at a cost of 3 turns.
        [short, medium | Ruby 9 3 0 | Otto 12 0 0]
        Turn 2. Your move, Ruby (@). <redo>
        Put back 1 move.
        Ruby lifts a medium plank from a-b.
        [short, medium | Ruby 9 3 0 medium | Otto 12 0 0]
        Turn 3. Your move, Ruby (@). <wheel y>
        Ruby wheels 3 bricks along b-yard, and tips the load back on the pile.
        [short, medium | Ruby 12 0 0 medium | Otto 12 0 0]
        Turn 4. Your move, Ruby (@). <lay yard-b>
        Ruby doubles yard-b, which now bears 8 bricks.
        [short, medium | Ruby 12 0 0 | Otto 12 0 0]
        Turn 4. Your move, Otto (&). <redo>
        Put back 1 move.
        Otto winches in a long plank from c-f.
        [short, medium | Ruby 12 0 0 | Otto 12 0 0 long]
        Turn 5. Your move, Ruby (@). <redo>
        There's nothing to put back.
        Turn 5. Your move, Ruby (@).
        Tools down. The game is left unfinished.
        """,
    )
  })
}

test "a lay is only put back with a plank of the same length in hand" with scenarios {
  with_program(() => {
    check_dialogue(
      "--seed 1 --otto human",
      """
        [short, medium | Ruby 12 0 0 | Otto 12 0 0]
        Turn 1. Your move, Ruby (@). <lift rack medium>
        Ruby takes a medium plank from the rack.
        [short | Ruby 12 0 0 medium | Otto 12 0 0]
        Turn 1. Your move, Otto (&). <wheel a 1>
        Otto wheels 1 brick along yard-b-a.
        [short | Ruby 12 0 0 medium | Otto 11 1 0]
        Turn 2. Your move, Ruby (@). <lay yard-c>
        Ruby doubles yard-c, which now bears 6 bricks.
        [short | Ruby 12 0 0 | Otto 11 1 0]
        Turn 2. Your move, Otto (&). <undo>
        Took back 1 move.
        [short | Ruby 12 0 0 medium | Otto 11 1 0]
        Turn 2. Your move, Ruby (@). <undo>
        Took back 1 move.
        [short | Ruby 12 0 0 medium | Otto 12 0 0]
        Turn 1. Your move, Otto (&). <undo>
        Took back 1 move.
        [short, medium | Ruby 12 0 0 | Otto 12 0 0]
        Turn 1. Your move, Ruby (@). <lift b-c long>
        Ruby winches in a long plank from b-c.
        [short, medium | Ruby 12 0 0 long | Otto 12 0 0]
        Turn 1. Your move, Otto (&). <redo>
        Put back 1 move.
        Otto wheels 1 brick along yard-b-a.
        [short, medium | Ruby 12 0 0 long | Otto 11 1 0]
        Turn 2. Your move, Ruby (@). <redo>
        Can't put back Ruby's move, lay yard-c. You're carrying a different plank.
        Turn 2. Your move, Ruby (@). <redo>
        Can't put back Ruby's move, lay yard-c. You're carrying a different plank.
        Turn 2. Your move, Ruby (@). <undo>
        Took back 1 move.
        [short, medium | Ruby 12 0 0 long | Otto 12 0 0]
        Turn 1. Your move, Otto (&). <undo>
        Took back 1 move.
        [short, medium | Ruby 12 0 0 | Otto 12 0 0]
        Turn 1. Your move, Ruby (@). <lift rack medium>
        Ruby takes a medium plank from the rack.
        [short | Ruby 12 0 0 medium | Otto 12 0 0]
        Turn 1. Your move, Otto (&). <redo>
        Put back 1 move.
        Otto wheels 1 brick along yard-b-a.
        [short | Ruby 12 0 0 medium | Otto 11 1 0]
        Turn 2. Your move, Ruby (@). <redo>
        Put back 1 move.
        Ruby doubles yard-c, which now bears 6 bricks.
        [short | Ruby 12 0 0 | Otto 11 1 0]
        Turn 2. Your move, Otto (&). <redo>
        There's nothing to put back.
        Turn 2. Your move, Otto (&).
        Tools down. The game is left unfinished.
        """,
    )
  })
}
