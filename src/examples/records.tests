// Saving a game, and resuming it from its record.
import server/scenarios { read_file, run_command, write_file }
import ../fixtures { as_record }
import ../program { with_program }
import ./dialogue { check_dialogue }

test "a game is saved, and resumed with its history" with scenarios {
  with_program(() => {
    write_file("list.txt", "sand\nlime\n")
    check_dialogue(
      "--seed 1",
      """
        [short, medium | Ruby 12 0 0 | Otto 12 0 0]
        Turn 1. Your move, Ruby (@). <save>
        Name a file, as in: save game.txt
        Turn 1. Your move, Ruby (@). <SAVE  My Game.txt >
        Keeping this game in My Game.txt.
        Turn 1. Your move, Ruby (@). <save list.txt>
        list.txt already exists. Choose another name.
        Turn 1. Your move, Ruby (@). <save list.txt/game.txt>
        Couldn't save to list.txt/game.txt.
        Turn 1. Your move, Ruby (@). <save My Game.txt>
        Keeping this game in My Game.txt.
        Turn 1. Your move, Ruby (@). <wheel c f c 3>
        Ruby wheels 3 bricks along yard-c-f-c.
        Otto winches in a long plank from b-c.
        [short, medium | Ruby 9 3 0 | Otto 12 0 0 long]
        Turn 2. Your move, Ruby (@). <wheel f>
        Ruby wheels 3 bricks along c-f.
        Otto wheels 3 bricks along yard-b-a.
        [short, medium | Ruby 9 3 0 | Otto 9 3 0 long]
        Turn 3. Your move, Ruby (@). <undo>
        Took back 2 moves.
        [short, medium | Ruby 9 3 0 | Otto 12 0 0 long]
        Turn 2. Your move, Ruby (@).
        Tools down. The game is left unfinished.
        """,
    )

    expect read_file("list.txt") == "sand\nlime\n"
    check_dialogue(
      "--resume 'My Game.txt'",
      """
        Resumed My Game.txt after 2 moves.
        [short, medium | Ruby 9 3 0 | Otto 12 0 0 long]
        Turn 2. Your move, Ruby (@). <history>
        1. Ruby wheels 3 bricks along yard-c-f-c.
        2. Otto winches in a long plank from b-c.
        Turn 2. Your move, Ruby (@). <hint>
        Try: lift yard-c medium
        Turn 2. Your move, Ruby (@). <wheel f>
        Ruby wheels 3 bricks along c-f.
        Otto wheels 3 bricks along yard-b-a.
        [short, medium | Ruby 9 3 0 | Otto 9 3 0 long]
        Turn 3. Your move, Ruby (@). <undo>
        Took back 2 moves.
        [short, medium | Ruby 9 3 0 | Otto 12 0 0 long]
        Turn 2. Your move, Ruby (@). <undo>
        Took back 2 moves.
        [short, medium | Ruby 12 0 0 | Otto 12 0 0]
        Turn 1. Your move, Ruby (@). <quit>
        Tools down. The game is left unfinished.
        """,
    )
  })
}

test "moves that are put back are saved, and waiting ones aren't" with scenarios {
  with_program(() => {
    check_dialogue(
      "--seed 1",
      """
        [short, medium | Ruby 12 0 0 | Otto 12 0 0]
        Turn 1. Your move, Ruby (@). <wheel c f c 3>
        Ruby wheels 3 bricks along yard-c-f-c.
        Otto winches in a long plank from b-c.
        [short, medium | Ruby 9 3 0 | Otto 12 0 0 long]
        Turn 2. Your move, Ruby (@). <wheel f>
        Ruby wheels 3 bricks along c-f.
        Otto wheels 3 bricks along yard-b-a.
        [short, medium | Ruby 9 3 0 | Otto 9 3 0 long]
        Turn 3. Your move, Ruby (@). <undo>
        Took back 2 moves.
        [short, medium | Ruby 9 3 0 | Otto 12 0 0 long]
        Turn 2. Your move, Ruby (@). <undo>
        Took back 2 moves.
        [short, medium | Ruby 12 0 0 | Otto 12 0 0]
        Turn 1. Your move, Ruby (@). <save game.txt>
        Keeping this game in game.txt.
        Turn 1. Your move, Ruby (@). <redo>
        Put back 2 moves.
        Ruby wheels 3 bricks along yard-c-f-c.
        Otto winches in a long plank from b-c.
        [short, medium | Ruby 9 3 0 | Otto 12 0 0 long]
        Turn 2. Your move, Ruby (@).
        Tools down. The game is left unfinished.
        """,
    )

    check_dialogue(
      "--resume game.txt",
      """
        Resumed game.txt after 2 moves.
        [short, medium | Ruby 9 3 0 | Otto 12 0 0 long]
        Turn 2. Your move, Ruby (@). <redo>
        There's nothing to put back.
        Turn 2. Your move, Ruby (@). <history>
        1. Ruby wheels 3 bricks along yard-c-f-c.
        2. Otto winches in a long plank from b-c.
        Turn 2. Your move, Ruby (@). <undo>
        Took back 2 moves.
        [short, medium | Ruby 12 0 0 | Otto 12 0 0]
        Turn 1. Your move, Ruby (@). <redo>
        Put back 2 moves.
        Ruby wheels 3 bricks along yard-c-f-c.
        Otto winches in a long plank from b-c.
        [short, medium | Ruby 9 3 0 | Otto 12 0 0 long]
        Turn 2. Your move, Ruby (@).
        Tools down. The game is left unfinished.
        """,
    )
  })
}

test "a record edited by hand is resumed, with another player" with scenarios {
  with_program(() => {
    write_file(
      "game.txt",
      "Planks Record\r\nseed 1\r\nruby human\r\notto human\r\n\r\n  WHEEL b  4\r\nlift rack\r\nlift ab",
    )
    check_dialogue(
      "--resume game.txt --otto hard",
      """
        Resumed game.txt after 3 moves.
        [short | Ruby 8 4 0 medium | Otto 12 0 0 medium]
        Otto wheels 3 bricks along yard-c-f.
        [short | Ruby 8 4 0 medium | Otto 9 3 0 medium]
        Turn 3. Your move, Ruby (@). <undo>
        Took back 2 moves.
        [short | Ruby 8 4 0 | Otto 12 0 0 medium]
        Turn 2. Your move, Ruby (@). <history>
        1. Ruby wheels 4 bricks along yard-b.
        2. Otto takes a medium plank from the rack.
        Turn 2. Your move, Ruby (@).
        Tools down. The game is left unfinished.
        """,
    )
  })
}

test "a record with an unfair move is refused" with scenarios {
  with_program(() => {
    write_file(
      "bad.txt",
      "planks record\nseed 1\nruby human\notto normal\nwheel yard-c-f 3\n\nlift c-f long\nwade\n",
    )
    refused = run_command("--resume bad.txt")
    expect refused.exit_code == 2 and refused.stdout == ""
    expect refused.stderr.contains("line 7")
  })
}

test "a record can't be given another seed" with scenarios {
  with_program(() => {
    write_file("game.txt", "planks record\nseed 1\nruby human\notto normal\n")
    refused = run_command("--resume game.txt --seed 1")
    expect refused.exit_code == 2 and refused.stdout == ""
    expect refused.stderr.contains("seed")
  })
}

const won = """
  planks record, seed 1, ruby human, otto easy, wheel yard-c-f 2, lift yard-c medium,
  lift c-f long, lay yard-b, lay f-wall, lift b-c long, wheel f-wall 2, wheel yard-b 6,
  lift f-wall long, lay a-b, lay d-wall, lift yard-b medium, wade, wheel b-a 6, lay a-d,
  lift a-b long, lift rack medium, lay a-d, wheel yard-b 4, lift a-b medium, lay a-b, wheel a-d 6,
  wheel b-yard 4, lay d-wall, lift rack short, wheel d-wall 6, wheel yard-b-a-d 3, wade,
  wheel d-wall 3, wheel wall-d-a-b-yard 0, wheel yard-b-a-d 3, lift a-b medium, wheel d-wall 3,
  lay yard-b, wade, lift yard-b medium, lay yard-c, lift yard-c medium, lift d-wall long,
  lay yard-b, lay yard-a, wheel yard-a-d-wall 2, wheel yard-a-d-wall 2, wheel wall-d-a-yard 0,
  wheel wall-d-a-yard 0, lift d-wall medium, wheel yard-a-d 2, lay yard-c, lift a-d long,
  lift yard-b medium, lay d-wall, wheel yard-a 2, wheel d-wall 2
  """

const won_record: Text = as_record(won)

test "a won game is resumed, reopened and won again" with scenarios {
  with_program(() => {
    write_file("won.txt", won_record)
    check_dialogue(
      "--resume won.txt",
      """
        Resumed won.txt after 53 moves.
        [short | Ruby 0 0 12 | Otto 2 2 8 medium]
        Ruby wins, by 12 bricks to 8!
        Game over. Type undo, history, save or quit. <wade>
        The game is over.
        Game over. Type undo, history, save or quit. <hint>
        The game is over.
        Game over. Type undo, history, save or quit. <>
        Game over. Type undo, history, save or quit. <undo>
        Took back 1 move.
        [short | Ruby 0 2 10 | Otto 2 2 8 medium]
        Turn 30. Your move, Ruby (@). <wheel wall>
        Ruby wheels 2 bricks along d-wall, and stacks the load!
        [short | Ruby 0 0 12 | Otto 2 2 8 medium]
        Ruby wins, by 12 bricks to 8!
        Game over. Type undo, history, save or quit. <save copy.txt>
        Keeping this game in copy.txt.
        Game over. Type undo, history, save or quit. <quit>
        """,
    )
    expect read_file("won.txt") == won_record and read_file("copy.txt") == won_record
  })
}

test "a resumed game's winning move is taken back and put back" with scenarios {
  with_program(() => {
    write_file("won.txt", won_record)
    check_dialogue(
      "--resume won.txt",
      """
        Resumed won.txt after 53 moves.
        [short | Ruby 0 0 12 | Otto 2 2 8 medium]
        Ruby wins, by 12 bricks to 8!
        Game over. Type undo, history, save or quit. <redo>
        The game is over.
        Game over. Type undo, history, save or quit. <undo>
        Took back 1 move.
        [short | Ruby 0 2 10 | Otto 2 2 8 medium]
        Turn 30. Your move, Ruby (@). <undo>
        Took back 2 moves.
        [short | Ruby 0 2 10 long | Otto 4 0 8 medium]
        Turn 29. Your move, Ruby (@). <redo>
        Put back 2 moves.
        Ruby lays a plank across d-wall, which now bears 4 bricks.
        Otto wheels 2 bricks along yard-a.
        [short | Ruby 0 2 10 | Otto 2 2 8 medium]
        Turn 30. Your move, Ruby (@). <redo>
        Put back 1 move.
        Ruby wheels 2 bricks along d-wall, and stacks the load!
        [short | Ruby 0 0 12 | Otto 2 2 8 medium]
        Ruby wins, by 12 bricks to 8!
        Game over. Type undo, history, save or quit. <quit>
        """,
    )
    expect read_file("won.txt") == won_record
  })
}

test "a record with a byte order mark is resumed, with both players replaced" with scenarios {
  with_program(() => {
    write_file("game.txt", "\u{feff}planks record\nseed 2\nruby human\notto hard\n")
    check_dialogue(
      "--resume game.txt --ruby easy --otto human",
      """
        Resumed game.txt after 0 moves.
        [medium, medium | Ruby 12 0 0 | Otto 12 0 0]
        Ruby wheels 3 bricks along yard-a-b-e.
        [medium, medium | Ruby 9 3 0 | Otto 12 0 0]
        Turn 1. Your move, Otto (&). <undo>
        There's nothing to take back.
        Turn 1. Your move, Otto (&). <wade>
        Otto wades back to the yard, at a cost of 3 turns.
        Ruby lifts a short plank from b-e.
        Ruby lays a plank across e-wall, which now bears 4 bricks.
        Ruby wheels 3 bricks along e-wall, and stacks the load!
        [medium, medium | Ruby 9 0 3 | Otto 12 0 0]
        Turn 4. Your move, Otto (&). <undo>
        Took back 4 moves.
        [medium, medium | Ruby 9 3 0 | Otto 12 0 0]
        Turn 1. Your move, Otto (&). <undo>
        There's nothing to take back.
        Turn 1. Your move, Otto (&). <redo>
        Put back 4 moves.
        Otto wades back to the yard, at a cost of 3 turns.
        Ruby lifts a short plank from b-e.
        Ruby lays a plank across e-wall, which now bears 4 bricks.
        Ruby wheels 3 bricks along e-wall, and stacks the load!
        [medium, medium | Ruby 9 0 3 | Otto 12 0 0]
        Turn 4. Your move, Otto (&).
        Tools down. The game is left unfinished.
        """,
      seed: 2,
    )
  })
}

test "a record has to name a player, even one that's replaced" with scenarios {
  with_program(() => {
    write_file("game.txt", "planks record\nseed 1\nruby human\n")
    refused = run_command("--resume game.txt --otto easy")
    expect refused.exit_code == 2 and refused.stdout == ""
    expect refused.stderr.contains("line 4")
  })
}
