// The computer's moves and hints.
import server/scenarios { write_file }
import ../fixtures { as_record }
import ../program { with_program }
import ./dialogue { check_dialogue }

// Otto can strand Ruby at the wall, by wheeling there and back one step.
const trap = """
  planks record, seed 7, ruby human, otto human, lift d-e long, lift c-f medium, wheel yard-b 3,
  lay yard-b, lay b-e, lift rack short, lift b-c long, lay yard-c, wheel b-e 3, wheel yard-b 6,
  lay e-wall, lift yard-b medium, wheel e-wall 3, lay b-e, wade, lift yard-b medium, wheel b-e 6,
  lay e-wall, lift yard-c medium, wheel e-wall 6, lay yard-b, wheel wall-e-b-yard 0,
  wheel yard-b-e-wall 3
  """

test "a hint spells out a route that doubles back to force a win" with scenarios {
  with_program(() => {
    write_file("game.txt", as_record(trap))
    check_dialogue(
      "--resume game.txt",
      """
        Resumed game.txt after 23 moves.
        [short | Ruby 6 0 6 | Otto 6 0 6]
        Turn 13. Your move, Otto (&). <hint>
        Try: wheel yard-b-e-wall-e 3
        Turn 13. Your move, Otto (&). <wheel yard-b-e-wall-e 3>
        Otto wheels 3 bricks along yard-b-e-wall-e.
        [short | Ruby 6 0 6 | Otto 3 3 6]
        Turn 14. Your move, Ruby (@).
        Tools down. The game is left unfinished.
        """,
      seed: 7,
    )
  })
}

test "the computer takes a route that doubles back to force a win" with scenarios {
  with_program(() => {
    write_file("game.txt", as_record(trap))
    check_dialogue(
      "--resume game.txt --otto hard",
      """
        Resumed game.txt after 23 moves.
        [short | Ruby 6 0 6 | Otto 6 0 6]
        Otto wheels 3 bricks along yard-b-e-wall-e.
        [short | Ruby 6 0 6 | Otto 3 3 6]
        Turn 14. Your move, Ruby (@).
        Tools down. The game is left unfinished.
        """,
      seed: 7,
    )
  })
}

test "the computer puts off a loss to a route that isn't listed" with scenarios {
  with_program(() => {
    write_file("game.txt", as_record("""
      planks record, seed 103, ruby human, otto hard, wheel yard-c-b-a-d 3, lift yard-b long,
      lift a-d medium, lay yard-a, lay d-wall, lift b-c medium, wheel d-wall 3, lay yard-a, wade,
      lift yard-c short, wheel yard-a 6, lay a-d, lift a-b medium, lift yard-a medium, lay yard-a,
      lay a-d, lift rack short, wheel a-d 6, wheel yard-a 6, lift a-d medium, lay a-d, lay d-wall,
      lift yard-a medium
      """))
    check_dialogue(
      "--resume game.txt",
      """
        Resumed game.txt after 23 moves.
        [long | Ruby 3 6 3 medium | Otto 6 6 0]
        Otto lifts a medium plank from d-wall.
        [long | Ruby 3 6 3 medium | Otto 6 6 0 medium]
        Turn 14. Your move, Ruby (@).
        Tools down. The game is left unfinished.
        """,
      seed: 103,
    )
  })
}
