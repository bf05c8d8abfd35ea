// The owner's examples of undo, redo, history, saving and resuming, through the real main.
import server/scenarios { read_file, run_command, write_file }
import ./fixtures { as_record }
import ./program { with_program }

// What's printed after the welcome. Of each map, this keeps only the lines below the drawing.
fn transcript(arguments: Str, input: Str, seed: Int = 1) -> Text {
  ended = run_command(arguments, input)
  expect ended.exit_code == 0 and ended.stderr == ""
  expect ended.stdout.starts_with("PLANKS ACROSS THE MUD (seed {seed})\n")
  ended.stdout.lines()[5..].filter(line => not line.is_empty() and line.get(6) != '|').join("\n")
}

test "a game is saved, and resumed with its history" with scenarios {
  with_program(() => {
    write_file("list.txt", "sand\nlime\n")
    expect transcript(
      "--seed 1",
      "save\nSAVE  My Game.txt \nsave list.txt\nsave list.txt/game.txt\nsave My Game.txt\nwheel c f c 3\nwheel f\nundo\n",
    ) == """
       Rack: short, medium
       @ Ruby  pile 12  barrow 0  stack [............] 0/12
       & Otto  pile 12  barrow 0  stack [............] 0/12
      Turn 1. Your move, Ruby (@).
      Name a file, as in: save game.txt
      Turn 1. Your move, Ruby (@).
      Keeping this game in My Game.txt.
      Turn 1. Your move, Ruby (@).
      list.txt already exists. Choose another name.
      Turn 1. Your move, Ruby (@).
      Couldn't save to list.txt/game.txt.
      Turn 1. Your move, Ruby (@).
      Keeping this game in My Game.txt.
      Turn 1. Your move, Ruby (@).
      Ruby wheels 3 bricks along yard-c-f-c.
      Otto winches in a long plank from b-c.
       Rack: short, medium
       @ Ruby  pile 9   barrow 3  stack [............] 0/12
       & Otto  pile 12  barrow 0  stack [............] 0/12  has a long plank
      Turn 2. Your move, Ruby (@).
      Ruby wheels 3 bricks along c-f.
      Otto wheels 3 bricks along yard-b-a.
       Rack: short, medium
       @ Ruby  pile 9   barrow 3  stack [............] 0/12
       & Otto  pile 9   barrow 3  stack [............] 0/12  has a long plank
      Turn 3. Your move, Ruby (@).
      Took back 2 moves.
       Rack: short, medium
       @ Ruby  pile 9   barrow 3  stack [............] 0/12
       & Otto  pile 12  barrow 0  stack [............] 0/12  has a long plank
      Turn 2. Your move, Ruby (@).
      Tools down. The game is left unfinished.
      """

    expect read_file("list.txt") == "sand\nlime\n"
    expect transcript("--resume 'My Game.txt'", "history\nhint\nwheel f\nundo\nundo\nquit\n") == """
      Resumed My Game.txt after 2 moves.
       Rack: short, medium
       @ Ruby  pile 9   barrow 3  stack [............] 0/12
       & Otto  pile 12  barrow 0  stack [............] 0/12  has a long plank
      Turn 2. Your move, Ruby (@).
      1. Ruby wheels 3 bricks along yard-c-f-c.
      2. Otto winches in a long plank from b-c.
      Turn 2. Your move, Ruby (@).
      Try: lift yard-c medium
      Turn 2. Your move, Ruby (@).
      Ruby wheels 3 bricks along c-f.
      Otto wheels 3 bricks along yard-b-a.
       Rack: short, medium
       @ Ruby  pile 9   barrow 3  stack [............] 0/12
       & Otto  pile 9   barrow 3  stack [............] 0/12  has a long plank
      Turn 3. Your move, Ruby (@).
      Took back 2 moves.
       Rack: short, medium
       @ Ruby  pile 9   barrow 3  stack [............] 0/12
       & Otto  pile 12  barrow 0  stack [............] 0/12  has a long plank
      Turn 2. Your move, Ruby (@).
      Took back 2 moves.
       Rack: short, medium
       @ Ruby  pile 12  barrow 0  stack [............] 0/12
       & Otto  pile 12  barrow 0  stack [............] 0/12
      Turn 1. Your move, Ruby (@).
      Tools down. The game is left unfinished.
      """
  })
}

test "a record edited by hand is resumed, with another player" with scenarios {
  with_program(() => {
    write_file(
      "game.txt",
      "Planks Record\r\nseed 1\r\nruby human\r\notto human\r\n\r\n  WHEEL b  4\r\nlift rack\r\nlift ab",
    )
    expect transcript("--resume game.txt --otto hard", "undo\nhistory\n") == """
      Resumed game.txt after 3 moves.
       Rack: short
       @ Ruby  pile 8   barrow 4  stack [............] 0/12  has a medium plank
       & Otto  pile 12  barrow 0  stack [............] 0/12  has a medium plank
      Otto wheels 3 bricks along yard-c-f.
       Rack: short
       @ Ruby  pile 8   barrow 4  stack [............] 0/12  has a medium plank
       & Otto  pile 9   barrow 3  stack [............] 0/12  has a medium plank
      Turn 3. Your move, Ruby (@).
      Took back 2 moves.
       Rack: short
       @ Ruby  pile 8   barrow 4  stack [............] 0/12
       & Otto  pile 12  barrow 0  stack [............] 0/12  has a medium plank
      Turn 2. Your move, Ruby (@).
      1. Ruby wheels 4 bricks along yard-b.
      2. Otto takes a medium plank from the rack.
      Turn 2. Your move, Ruby (@).
      Tools down. The game is left unfinished.
      """
  })
}

const won = """
  planks record, seed 1, ruby human, otto easy, wheel yard-c-f 2, lift yard-c medium,
  lift c-f long, lay yard-b, lay f-wall, lift b-c long, wheel f-wall 2, wheel yard-b 6,
  lift f-wall long, lay a-b, lay d-wall, lift yard-b medium, wade, wheel b-a 6, lay a-d,
  lift a-b long, lift rack medium, lay a-d, wheel yard-b 4, lift a-b medium, lay a-b, wheel a-d 6,
  wheel b-yard 4, lay d-wall, lift rack short, wheel d-wall 6, wheel yard-b-a-d 3, wade,
  wheel d-wall 3, wheel wall-d-a-b-yard 0, wheel yard-b-a-d 3, lift a-b medium, wheel d-wall 3,
  lay yard-b, wade, lift yard-b medium, lay yard-c, lift yard-c medium, lift d-wall long,
  lay yard-b, lay yard-a, wheel yard-a-d-wall 2, wheel yard-a-d-wall 2, wheel wall-d-a-yard 0,
  wheel wall-d-a-yard 0, lift d-wall medium, wheel yard-a-d 2, lay yard-c, lift a-d long,
  lift yard-b medium, lay d-wall, wheel yard-a 2, wheel d-wall 2
  """

const won_record: Text = as_record(won)

test "a won game is resumed, reopened and won again" with scenarios {
  with_program(() => {
    write_file("won.txt", won_record)
    expect transcript("--resume won.txt", "wade\nhint\n\nundo\nwheel wall\nsave copy.txt\nquit\n")
      == """
        Resumed won.txt after 53 moves.
         Rack: short
         @ Ruby  pile 0   barrow 0  stack [############] 12/12
         & Otto  pile 2   barrow 2  stack [########....] 8/12  has a medium plank
        Ruby wins, by 12 bricks to 8!
        Game over. Type undo, history, save or quit.
        The game is over.
        Game over. Type undo, history, save or quit.
        The game is over.
        Game over. Type undo, history, save or quit.
        Game over. Type undo, history, save or quit.
        Took back 1 move.
         Rack: short
         @ Ruby  pile 0   barrow 2  stack [##########..] 10/12
         & Otto  pile 2   barrow 2  stack [########....] 8/12  has a medium plank
        Turn 30. Your move, Ruby (@).
        Ruby wheels 2 bricks along d-wall, and stacks the load!
         Rack: short
         @ Ruby  pile 0   barrow 0  stack [############] 12/12
         & Otto  pile 2   barrow 2  stack [########....] 8/12  has a medium plank
        Ruby wins, by 12 bricks to 8!
        Game over. Type undo, history, save or quit.
        Keeping this game in copy.txt.
        Game over. Type undo, history, save or quit.
        """
    expect read_file("won.txt") == won_record and read_file("copy.txt") == won_record
  })
}

test "a record with an unfair move is refused" with scenarios {
  with_program(() => {
    write_file(
      "bad.txt",
      "planks record\nseed 1\nruby human\notto normal\nwheel yard-c-f 3\n\nlift c-f long\nwade\n",
    )
    refused = run_command("--resume bad.txt")
    expect refused.exit_code == 2 and refused.stdout == ""
    expect refused.stderr.contains("line 7")
  })
}

test "a record can't be given another seed" with scenarios {
  with_program(() => {
    write_file("game.txt", "planks record\nseed 1\nruby human\notto normal\n")
    refused = run_command("--resume game.txt --seed 1")
    expect refused.exit_code == 2 and refused.stdout == ""
    expect refused.stderr.contains("seed")
  })
}

test "moves that are put back are saved, and waiting ones aren't" with scenarios {
  with_program(() => {
    expect transcript("--seed 1", "wheel c f c 3\nwheel f\nundo\nundo\nsave game.txt\nredo\n")
      == """
         Rack: short, medium
         @ Ruby  pile 12  barrow 0  stack [............] 0/12
         & Otto  pile 12  barrow 0  stack [............] 0/12
        Turn 1. Your move, Ruby (@).
        Ruby wheels 3 bricks along yard-c-f-c.
        Otto winches in a long plank from b-c.
         Rack: short, medium
         @ Ruby  pile 9   barrow 3  stack [............] 0/12
         & Otto  pile 12  barrow 0  stack [............] 0/12  has a long plank
        Turn 2. Your move, Ruby (@).
        Ruby wheels 3 bricks along c-f.
        Otto wheels 3 bricks along yard-b-a.
         Rack: short, medium
         @ Ruby  pile 9   barrow 3  stack [............] 0/12
         & Otto  pile 9   barrow 3  stack [............] 0/12  has a long plank
        Turn 3. Your move, Ruby (@).
        Took back 2 moves.
         Rack: short, medium
         @ Ruby  pile 9   barrow 3  stack [............] 0/12
         & Otto  pile 12  barrow 0  stack [............] 0/12  has a long plank
        Turn 2. Your move, Ruby (@).
        Took back 2 moves.
         Rack: short, medium
         @ Ruby  pile 12  barrow 0  stack [............] 0/12
         & Otto  pile 12  barrow 0  stack [............] 0/12
        Turn 1. Your move, Ruby (@).
        Keeping this game in game.txt.
        Turn 1. Your move, Ruby (@).
        Put back 2 moves.
        Ruby wheels 3 bricks along yard-c-f-c.
        Otto winches in a long plank from b-c.
         Rack: short, medium
         @ Ruby  pile 9   barrow 3  stack [............] 0/12
         & Otto  pile 12  barrow 0  stack [............] 0/12  has a long plank
        Turn 2. Your move, Ruby (@).
        Tools down. The game is left unfinished.
        """

    expect transcript("--resume game.txt", "redo\nhistory\nundo\nredo\n") == """
      Resumed game.txt after 2 moves.
       Rack: short, medium
       @ Ruby  pile 9   barrow 3  stack [............] 0/12
       & Otto  pile 12  barrow 0  stack [............] 0/12  has a long plank
      Turn 2. Your move, Ruby (@).
      There's nothing to put back.
      Turn 2. Your move, Ruby (@).
      1. Ruby wheels 3 bricks along yard-c-f-c.
      2. Otto winches in a long plank from b-c.
      Turn 2. Your move, Ruby (@).
      Took back 2 moves.
       Rack: short, medium
       @ Ruby  pile 12  barrow 0  stack [............] 0/12
       & Otto  pile 12  barrow 0  stack [............] 0/12
      Turn 1. Your move, Ruby (@).
      Put back 2 moves.
      Ruby wheels 3 bricks along yard-c-f-c.
      Otto winches in a long plank from b-c.
       Rack: short, medium
       @ Ruby  pile 9   barrow 3  stack [............] 0/12
       & Otto  pile 12  barrow 0  stack [............] 0/12  has a long plank
      Turn 2. Your move, Ruby (@).
      Tools down. The game is left unfinished.
      """
  })
}

test "a winning move is put back" with scenarios {
  with_program(() => {
    write_file("won.txt", won_record)
    expect transcript("--resume won.txt", "redo\nundo\nundo\nredo\nredo\nquit\n") == """
      Resumed won.txt after 53 moves.
       Rack: short
       @ Ruby  pile 0   barrow 0  stack [############] 12/12
       & Otto  pile 2   barrow 2  stack [########....] 8/12  has a medium plank
      Ruby wins, by 12 bricks to 8!
      Game over. Type undo, history, save or quit.
      The game is over.
      Game over. Type undo, history, save or quit.
      Took back 1 move.
       Rack: short
       @ Ruby  pile 0   barrow 2  stack [##########..] 10/12
       & Otto  pile 2   barrow 2  stack [########....] 8/12  has a medium plank
      Turn 30. Your move, Ruby (@).
      Took back 2 moves.
       Rack: short
       @ Ruby  pile 0   barrow 2  stack [##########..] 10/12  has a long plank
       & Otto  pile 4   barrow 0  stack [########....] 8/12  has a medium plank
      Turn 29. Your move, Ruby (@).
      Put back 2 moves.
      Ruby lays a plank across d-wall, which now bears 4 bricks.
      Otto wheels 2 bricks along yard-a.
       Rack: short
       @ Ruby  pile 0   barrow 2  stack [##########..] 10/12
       & Otto  pile 2   barrow 2  stack [########....] 8/12  has a medium plank
      Turn 30. Your move, Ruby (@).
      Put back 1 move.
      Ruby wheels 2 bricks along d-wall, and stacks the load!
       Rack: short
       @ Ruby  pile 0   barrow 0  stack [############] 12/12
       & Otto  pile 2   barrow 2  stack [########....] 8/12  has a medium plank
      Ruby wins, by 12 bricks to 8!
      Game over. Type undo, history, save or quit.
      """
    expect read_file("won.txt") == won_record
  })
}

// Otto can strand Ruby at the wall, by wheeling there and back one step.
const trap = """
  planks record, seed 7, ruby human, otto human, lift d-e long, lift c-f medium, wheel yard-b 3,
  lay yard-b, lay b-e, lift rack short, lift b-c long, lay yard-c, wheel b-e 3, wheel yard-b 6,
  lay e-wall, lift yard-b medium, wheel e-wall 3, lay b-e, wade, lift yard-b medium, wheel b-e 6,
  lay e-wall, lift yard-c medium, wheel e-wall 6, lay yard-b, wheel wall-e-b-yard 0,
  wheel yard-b-e-wall 3
  """

test "a hint spells out a route that doubles back to force a win" with scenarios {
  with_program(() => {
    write_file("game.txt", as_record(trap))
    expect transcript("--resume game.txt", "hint\nwheel yard-b-e-wall-e 3\n", seed: 7) == """
      Resumed game.txt after 23 moves.
       Rack: short
       @ Ruby  pile 6   barrow 0  stack [######......] 6/12
       & Otto  pile 6   barrow 0  stack [######......] 6/12
      Turn 13. Your move, Otto (&).
      Try: wheel yard-b-e-wall-e 3
      Turn 13. Your move, Otto (&).
      Otto wheels 3 bricks along yard-b-e-wall-e.
       Rack: short
       @ Ruby  pile 6   barrow 0  stack [######......] 6/12
       & Otto  pile 3   barrow 3  stack [######......] 6/12
      Turn 14. Your move, Ruby (@).
      Tools down. The game is left unfinished.
      """
  })
}

test "the computer takes that route" with scenarios {
  with_program(() => {
    write_file("game.txt", as_record(trap))
    expect transcript("--resume game.txt --otto hard", "", seed: 7) == """
      Resumed game.txt after 23 moves.
       Rack: short
       @ Ruby  pile 6   barrow 0  stack [######......] 6/12
       & Otto  pile 6   barrow 0  stack [######......] 6/12
      Otto wheels 3 bricks along yard-b-e-wall-e.
       Rack: short
       @ Ruby  pile 6   barrow 0  stack [######......] 6/12
       & Otto  pile 3   barrow 3  stack [######......] 6/12
      Turn 14. Your move, Ruby (@).
      Tools down. The game is left unfinished.
      """
  })
}

test "it puts off a loss to a route that isn't listed" with scenarios {
  with_program(() => {
    write_file("game.txt", as_record("""
      planks record, seed 103, ruby human, otto hard, wheel yard-c-b-a-d 3, lift yard-b long,
      lift a-d medium, lay yard-a, lay d-wall, lift b-c medium, wheel d-wall 3, lay yard-a, wade,
      lift yard-c short, wheel yard-a 6, lay a-d, lift a-b medium, lift yard-a medium, lay yard-a,
      lay a-d, lift rack short, wheel a-d 6, wheel yard-a 6, lift a-d medium, lay a-d, lay d-wall,
      lift yard-a medium
      """))
    expect transcript("--resume game.txt", "", seed: 103) == """
      Resumed game.txt after 23 moves.
       Rack: long
       @ Ruby  pile 3   barrow 6  stack [###.........] 3/12  has a medium plank
       & Otto  pile 6   barrow 6  stack [............] 0/12
      Otto lifts a medium plank from d-wall.
       Rack: long
       @ Ruby  pile 3   barrow 6  stack [###.........] 3/12  has a medium plank
       & Otto  pile 6   barrow 6  stack [............] 0/12  has a medium plank
      Turn 14. Your move, Ruby (@).
      Tools down. The game is left unfinished.
      """
  })
}
