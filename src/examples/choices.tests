// The computer's moves and hints.
import server/scenarios { write_file }
import ../fixtures { as_record }
import ../program { with_program }
import ./dialogue { check_dialogue }

// Otto can strand Ruby at the wall, by wheeling there and back one step.
const trap = """
  planks record, seed 7, ruby human, otto human, lift d-e long, lift c-f medium, wheel yard-b 3,
  lay yard-b, lay b-e, lift rack short, lift b-c long, lay yard-c, wheel b-e 3, wheel yard-b 6,
  lay e-wall, lift yard-b medium, wheel e-wall 3, lay b-e, wade, lift yard-b medium, wheel b-e 6,
  lay e-wall, lift yard-c medium, wheel e-wall 6, lay yard-b, wheel wall-e-b-yard 0,
  wheel yard-b-e-wall 3
  """

test "a hint spells out a route that doubles back to force a win" with scenarios {
  with_program(() => {
    write_file("game.txt", as_record(trap))
    check_dialogue(
      "--resume game.txt",
      """
        Resumed game.txt after 23 moves.
        [short | Ruby 6 0 6 | Otto 6 0 6]
        Turn 13. Your move, Otto (&). <hint>
        Try: wheel yard-b-e-wall-e 3
        Turn 13. Your move, Otto (&). <wheel yard-b-e-wall-e 3>
        Otto wheels 3 bricks along yard-b-e-wall-e.
        [short | Ruby 6 0 6 | Otto 3 3 6]
        Turn 14. Your move, Ruby (@).
        Tools down. The game is left unfinished.
        """,
      seed: 7,
    )
  })
}

test "the computer takes a route that doubles back to force a win" with scenarios {
  with_program(() => {
    write_file("game.txt", as_record(trap))
    check_dialogue(
      "--resume game.txt --otto hard",
      """
        Resumed game.txt after 23 moves.
        [short | Ruby 6 0 6 | Otto 6 0 6]
        Otto wheels 3 bricks along yard-b-e-wall-e.
        [short | Ruby 6 0 6 | Otto 3 3 6]
        Turn 14. Your move, Ruby (@).
        Tools down. The game is left unfinished.
        """,
      seed: 7,
    )
  })
}

test "the computer puts off a loss to a route that isn't listed" with scenarios {
  with_program(() => {
    write_file("game.txt", as_record("""
      planks record, seed 103, ruby human, otto hard, wheel yard-c-b-a-d 3, lift yard-b long,
      lift a-d medium, lay yard-a, lay d-wall, lift b-c medium, wheel d-wall 3, lay yard-a, wade,
      lift yard-c short, wheel yard-a 6, lay a-d, lift a-b medium, lift yard-a medium, lay yard-a,
      lay a-d, lift rack short, wheel a-d 6, wheel yard-a 6, lift a-d medium, lay a-d, lay d-wall,
      lift yard-a medium
      """))
    check_dialogue(
      "--resume game.txt",
      """
        Resumed game.txt after 23 moves.
        [long | Ruby 3 6 3 medium | Otto 6 6 0]
        Otto lifts a medium plank from d-wall.
        [long | Ruby 3 6 3 medium | Otto 6 6 0 medium]
        Turn 14. Your move, Ruby (@).
        Tools down. The game is left unfinished.
        """,
      seed: 103,
    )
  })
}

test "two computers play a whole game" with scenarios {
  with_program(() => {
    check_dialogue(
      "--seed 58 --ruby normal --otto easy",
      """
        [medium, long | Ruby 12 0 0 | Otto 12 0 0]
        Ruby winches in a long plank from d-e.
        [medium, long | Ruby 12 0 0 long | Otto 12 0 0]
        Otto takes a medium plank from the rack.
        [long | Ruby 12 0 0 long | Otto 12 0 0 medium]
        Ruby lays a plank across yard-c, which now bears 4 bricks.
        [long | Ruby 12 0 0 | Otto 12 0 0 medium]
        Otto wheels 4 bricks along yard-c-f.
        [long | Ruby 12 0 0 | Otto 8 4 0 medium]
        Ruby lifts a medium plank from yard-a.
        [long | Ruby 12 0 0 medium | Otto 8 4 0 medium]
        Otto lays a plank across f-wall, which now bears 4 bricks.
        [long | Ruby 12 0 0 medium | Otto 8 4 0]
        Ruby wheels 4 bricks along yard-c.
        [long | Ruby 8 4 0 medium | Otto 8 4 0]
        Otto wheels 4 bricks along f-wall, and stacks the load!
        [long | Ruby 8 4 0 medium | Otto 8 0 4]
        Ruby wheels 4 bricks along c-f-wall, and stacks the load!
        [long | Ruby 8 0 4 medium | Otto 8 0 4]
        Otto wheels an empty barrow along wall-f-c-yard.
        [long | Ruby 8 0 4 medium | Otto 8 0 4]
        Ruby wheels an empty barrow along wall-f-c-yard.
        [long | Ruby 8 0 4 medium | Otto 8 0 4]
        Otto wheels 4 bricks along yard-c-f-wall, and stacks the load!
        [long | Ruby 8 0 4 medium | Otto 4 0 8]
        Ruby wheels 4 bricks along yard-c-f-wall, and stacks the load!
        [long | Ruby 4 0 8 medium | Otto 4 0 8]
        Otto wheels an empty barrow along wall-f-c-yard.
        [long | Ruby 4 0 8 medium | Otto 4 0 8]
        Ruby wheels an empty barrow along wall-f-c.
        [long | Ruby 4 0 8 medium | Otto 4 0 8]
        Otto winches in a short plank from e-f.
        [long | Ruby 4 0 8 medium | Otto 4 0 8 short]
        Ruby doubles yard-c, which now bears 8 bricks.
        [long | Ruby 4 0 8 | Otto 4 0 8 short]
        Otto wades back to the yard, at a cost of 3 turns. The plank goes on the rack.
        [short, long | Ruby 4 0 8 | Otto 4 0 8]
        Ruby wheels an empty barrow along c-yard.
        [short, long | Ruby 4 0 8 | Otto 4 0 8]
        Ruby wheels 4 bricks along yard-c-f-wall, and stacks the load!
        [short, long | Ruby 0 0 12 | Otto 4 0 8]
        Ruby wins, by 12 bricks to 8!
        """,
      seed: 58,
    )
  })
}

// By the end, the builders have long been lifting and laying the same few planks.
const standoff = """
  planks record, seed 3260, ruby hard, otto human, lift rack medium, lift yard-a long, lay yard-c,
  lay yard-c, wheel yard-c 6, lift b-c long, wheel c-yard 6, wheel yard-c 6, lift rack short,
  lay c-f, lay yard-b, lift yard-c medium, lift a-b medium, lay c-f, lay yard-c, wheel c-f 6,
  lift yard-b short, lift c-f medium, wheel yard-c 6, lay f-wall, lay c-f, lift f-wall medium,
  lift c-f long, lay f-wall, wheel c-yard 6, lift e-f short, wheel yard-c 6, lay c-f,
  wheel c-yard 6, lift f-wall medium, wheel yard-c 6, lay e-f, lay b-c, lift c-f short,
  lift b-c long, lay e-f, lay c-f, wheel f-e 6, wheel c-f 6, lift e-f medium, lift c-f long,
  lay e-f, lay f-wall, lift d-e medium, lift c-f short, lay d-e, wade, lift d-e medium, wheel e-f 6,
  lay f-wall, lift rack short, wheel f-wall 6, wheel yard-c 6, wade, lay c-f, wheel c-yard 6,
  wheel yard-c-f-wall-f 4, wheel yard-c 6, wheel f-wall 4, lift yard-c long, lift f-wall medium,
  lay c-f, wheel wall-f 0, lift yard-c medium, lay f-wall, lay b-c, lift e-f medium,
  lift b-c medium, lay e-f, lay yard-c, lift e-f medium, lift c-f long, lay c-f, lay b-c,
  lift e-f short, lift b-c long, lay e-f, lay yard-c, lift e-f short, lift yard-c medium, lay e-f,
  wade, wheel f-c-yard 0, wheel yard-c-f-wall 3, wheel wall-f-c-yard 0, wheel yard-c 3,
  lift rack medium, lift c-f medium, lay yard-c, wheel c-f-wall 3, wheel yard-c-f 3, lay d-wall,
  lift e-f short, lift d-wall medium, lay c-f, lay d-wall, wheel f-wall 3, wheel wall-f-c-yard 0,
  wheel wall-f-c 0, lift yard-c long, lift c-f short, lay yard-b, lay b-c, lift yard-c medium,
  wheel c-b 0, lay yard-b, wheel b-c 0, wheel yard-b 3, wheel c-f 0, lift yard-b long,
  lift f-wall medium, lay a-b, wheel f-c 0, lift yard-b medium, lay yard-c, wheel b-a 3,
  lift b-c short, lay a-d, wheel c-f-wall-d 0, lift a-b long, lay d-wall, lay a-d,
  lift d-wall medium, lift a-d long, lay d-e, lay a-d, lift d-wall short, lift a-d long, lay d-wall,
  lay a-d, lift d-wall short, lift a-d medium, lay d-wall, lay a-d, lift d-e medium,
  lift a-d medium, lay a-d, lay a-b, lift d-wall short, lift a-b medium, lay d-wall, lay a-b,
  lift a-d long, lift a-b medium, lay d-wall, lay a-d, lift d-wall long, lift a-d medium, lay d-e,
  lay a-d, lift d-e long, lift a-d medium, lay d-wall, lay a-d, lift d-wall short, lift a-d medium,
  lay d-wall, lay a-d, lift d-wall short, lift a-d medium, lay d-wall, lay a-d, lift d-wall long,
  lift a-d medium, lay d-e, lay a-d, lift d-wall short, lift a-d medium, lay d-wall, lay a-d,
  lift d-wall short, lift a-d medium, lay d-wall, lay a-d, lift d-e long, lift a-d medium, lay a-d,
  lay a-b, lift a-d medium, lift a-b medium, lay a-d, lay a-b, lift a-d long, lift a-b medium,
  lay a-d, lay a-b, lift a-d medium, lift a-b medium, lay d-wall, lay a-d, lift d-wall medium,
  lift a-d long, lay a-d, lay yard-a, lift d-wall short, lift yard-a long, lay d-wall, lay yard-a,
  lift a-d medium, lift yard-a long, lay d-wall, lay a-d, lift d-wall short, lift a-d long,
  lay d-wall, lay a-d, lift d-wall medium, lift a-d medium, lay a-d, lay a-b, lift d-wall short,
  wheel a-b 3, lay d-wall, wheel b-a 3, lift a-d long, lift a-b medium, lay d-e, lay a-d,
  lift d-wall short, lift a-d medium, lay d-wall, lay a-d, lift d-e long, lift a-d medium,
  lay d-wall, lay a-d, lift d-wall short, lift a-d medium, lay d-wall, lay a-d, lift d-wall short,
  lift a-d medium, lay d-wall, lay a-d, lift d-wall long, lift a-d medium, lay a-d, lay a-b,
  lift a-d medium, lift a-b medium, lay a-d, lay a-b, lift d-wall short, lift a-b medium,
  lay d-wall, lay a-b, lift a-d long, lift a-b medium, lay d-e, lay a-d, lift d-wall short,
  lift a-d medium, lay d-wall, lay a-d, lift d-wall short, lift a-d medium, lay d-wall, lay a-d,
  lift d-e long, lift a-d medium, lay d-wall, lay a-d, lift d-wall short, lift a-d medium,
  lay d-wall, lay a-d, lift d-wall short, lift a-d medium, lay d-wall, lay a-d, lift d-wall long,
  lift a-d medium, lay a-d, lay a-b, lift a-d medium, lift a-b medium
  """

test "in a standoff, the computer tries another move that's just as good" with scenarios {
  with_program(() => {
    write_file("game.txt", as_record(standoff))
    check_dialogue(
      "--resume game.txt",
      """
        Resumed game.txt after 276 moves.
        [empty | Ruby 2 0 10 medium | Otto 0 3 9 medium]
        Ruby lays a plank across d-e, which now bears 3 bricks.
        [empty | Ruby 2 0 10 | Otto 0 3 9 medium]
        Turn 142. Your move, Otto (&).
        Tools down. The game is left unfinished.
        """,
      seed: 3260,
    )
  })
}
