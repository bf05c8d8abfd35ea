// Taking moves back, and putting them back as they were.
import server/scenarios
import ../program { with_program }
import ./dialogue { check_dialogue }

test "moves are listed and taken back, against the computer" with scenarios {
  with_program(() => {
    check_dialogue(
      "--seed 1",
      """
        [short, medium | Ruby 12 0 0 | Otto 12 0 0]
        Turn 1. Your move, Ruby (@). <history>
        No moves yet.
        Turn 1. Your move, Ruby (@). <undo>
        There's nothing to take back.
        Turn 1. Your move, Ruby (@). <wheel f 3>
        Ruby wheels 3 bricks along yard-c-f.
        Otto winches in a long plank from b-c.
        [short, medium | Ruby 9 3 0 | Otto 12 0 0 long]
        Turn 2. Your move, Ruby (@). <wade>
        Ruby wades back to the yard, at a cost of 3 turns. The load goes on the pile.
        Otto wheels 2 bricks along yard-c-f.
        Otto lays a plank across f-wall, which now bears 2 bricks.
        Otto wheels 2 bricks along f-wall, and stacks the load!
        [short, medium | Ruby 12 0 0 | Otto 10 0 2]
        Turn 5. Your move, Ruby (@). <history>
        1. Ruby wheels 3 bricks along yard-c-f.
        2. Otto winches in a long plank from b-c.
        3. Ruby wades back to the yard, at a cost of 3 turns. The load goes on the pile.
        4. Otto wheels 2 bricks along yard-c-f.
        5. Otto lays a plank across f-wall, which now bears 2 bricks.
        6. Otto wheels 2 bricks along f-wall, and stacks the load!
        Turn 5. Your move, Ruby (@). <undo>
        Took back 4 moves.
        [short, medium | Ruby 9 3 0 | Otto 12 0 0 long]
        Turn 2. Your move, Ruby (@). <UNDO>
        Took back 2 moves.
        [short, medium | Ruby 12 0 0 | Otto 12 0 0]
        Turn 1. Your move, Ruby (@). <undo>
        There's nothing to take back.
        Turn 1. Your move, Ruby (@). <wheel yard-c-f 3>
        Ruby wheels 3 bricks along yard-c-f.
        Otto winches in a long plank from b-c.
        [short, medium | Ruby 9 3 0 | Otto 12 0 0 long]
        Turn 2. Your move, Ruby (@). <history>
        1. Ruby wheels 3 bricks along yard-c-f.
        2. Otto winches in a long plank from b-c.
        Turn 2. Your move, Ruby (@). <quit>
        Tools down. The game is left unfinished.
        """,
    )
  })
}

test "two people take back one move, and the span ahead is still in use" with scenarios {
  with_program(() => {
    check_dialogue(
      "--seed 1 --otto human",
      """
        [short, medium | Ruby 12 0 0 | Otto 12 0 0]
        Turn 1. Your move, Ruby (@). <wheel yard-c-f-c 3>
        Ruby wheels 3 bricks along yard-c-f-c.
        [short, medium | Ruby 9 3 0 | Otto 12 0 0]
        Turn 1. Your move, Otto (&). <wade>
        Otto wades back to the yard, at a cost of 3 turns.
        [short, medium | Ruby 9 3 0 | Otto 12 0 0]
        Turn 2. Your move, Ruby (@). <lay c-f>
        You have no plank to lay. Lift one first.
        Turn 2. Your move, Ruby (@). <undo>
        Took back 1 move.
        [short, medium | Ruby 9 3 0 | Otto 12 0 0]
        Turn 1. Your move, Otto (&). <lift c-f>
        Your rival is using that plank.
        Turn 1. Your move, Otto (&). <history>
        1. Ruby wheels 3 bricks along yard-c-f-c.
        Turn 1. Your move, Otto (&).
        Tools down. The game is left unfinished.
        """,
    )
  })
}

test "redo puts moves back, with the computer's replies" with scenarios {
  with_program(() => {
    check_dialogue(
      "--seed 1",
      """
        [short, medium | Ruby 12 0 0 | Otto 12 0 0]
        Turn 1. Your move, Ruby (@). <redo>
        There's nothing to put back.
        Turn 1. Your move, Ruby (@). <wheel f 3>
        Ruby wheels 3 bricks along yard-c-f.
        Otto winches in a long plank from b-c.
        [short, medium | Ruby 9 3 0 | Otto 12 0 0 long]
        Turn 2. Your move, Ruby (@). <wade>
        Ruby wades back to the yard, at a cost of 3 turns. The load goes on the pile.
        Otto wheels 2 bricks along yard-c-f.
        Otto lays a plank across f-wall, which now bears 2 bricks.
        Otto wheels 2 bricks along f-wall, and stacks the load!
        [short, medium | Ruby 12 0 0 | Otto 10 0 2]
        Turn 5. Your move, Ruby (@). <undo>
        Took back 4 moves.
        [short, medium | Ruby 9 3 0 | Otto 12 0 0 long]
        Turn 2. Your move, Ruby (@). <undo>
        Took back 2 moves.
        [short, medium | Ruby 12 0 0 | Otto 12 0 0]
        Turn 1. Your move, Ruby (@). < REDO >
        Put back 2 moves.
        Ruby wheels 3 bricks along yard-c-f.
        Otto winches in a long plank from b-c.
        [short, medium | Ruby 9 3 0 | Otto 12 0 0 long]
        Turn 2. Your move, Ruby (@). <redo>
        Put back 4 moves.
        Ruby wades back to the yard, at a cost of 3 turns. The load goes on the pile.
        Otto wheels 2 bricks along yard-c-f.
        Otto lays a plank across f-wall, which now bears 2 bricks.
        Otto wheels 2 bricks along f-wall, and stacks the load!
        [short, medium | Ruby 12 0 0 | Otto 10 0 2]
        Turn 5. Your move, Ruby (@). <redo>
        There's nothing to put back.
        Turn 5. Your move, Ruby (@). <history>
        1. Ruby wheels 3 bricks along yard-c-f.
        2. Otto winches in a long plank from b-c.
        3. Ruby wades back to the yard, at a cost of 3 turns. The load goes on the pile.
        4. Otto wheels 2 bricks along yard-c-f.
        5. Otto lays a plank across f-wall, which now bears 2 bricks.
        6. Otto wheels 2 bricks along f-wall, and stacks the load!
        Turn 5. Your move, Ruby (@). <undo>
        Took back 4 moves.
        [short, medium | Ruby 9 3 0 | Otto 12 0 0 long]
        Turn 2. Your move, Ruby (@).
        Tools down. The game is left unfinished.
        """,
    )
  })
}

test "a route is put back as it was, unless a move has taken its place" with scenarios {
  with_program(() => {
    check_dialogue(
      "--seed 1 --otto human",
      """
        [short, medium | Ruby 12 0 0 | Otto 12 0 0]
        Turn 1. Your move, Ruby (@). <wheel yard-c-f-c 3>
        Ruby wheels 3 bricks along yard-c-f-c.
        [short, medium | Ruby 9 3 0 | Otto 12 0 0]
        Turn 1. Your move, Otto (&). <undo>
        Took back 1 move.
        [short, medium | Ruby 12 0 0 | Otto 12 0 0]
        Turn 1. Your move, Ruby (@). <lay c-f>
        You have no plank to lay. Lift one first.
        Turn 1. Your move, Ruby (@). <undo>
        There's nothing to take back.
        Turn 1. Your move, Ruby (@). <history>
        No moves yet.
        Turn 1. Your move, Ruby (@). <redo>
        Put back 1 move.
        Ruby wheels 3 bricks along yard-c-f-c.
        [short, medium | Ruby 9 3 0 | Otto 12 0 0]
        Turn 1. Your move, Otto (&). <undo>
        Took back 1 move.
        [short, medium | Ruby 12 0 0 | Otto 12 0 0]
        Turn 1. Your move, Ruby (@). <wheel b 4>
        Ruby wheels 4 bricks along yard-b.
        [short, medium | Ruby 8 4 0 | Otto 12 0 0]
        Turn 1. Your move, Otto (&). <redo>
        There's nothing to put back.
        Turn 1. Your move, Otto (&). <undo>
        Took back 1 move.
        [short, medium | Ruby 12 0 0 | Otto 12 0 0]
        Turn 1. Your move, Ruby (@). <redo>
        Put back 1 move.
        Ruby wheels 4 bricks along yard-b.
        [short, medium | Ruby 8 4 0 | Otto 12 0 0]
        Turn 1. Your move, Otto (&). <redo>
        There's nothing to put back.
        Turn 1. Your move, Otto (&).
        Tools down. The game is left unfinished.
        """,
    )
  })
}
