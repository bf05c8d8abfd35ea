// The owner's examples of undo, redo, history, saving and resuming, through the real main.
import server/scenarios { read_file, run_command, write_file }
import ./fixtures { as_record }
import ./program { with_program }

// What's printed after the welcome. Of each map, this keeps only the lines below the drawing.
fn transcript(arguments: Str, input: Str, seed: Int = 1) -> Text {
  ended = run_command(arguments, input)
  expect ended.exit_code == 0 and ended.stderr == ""
  expect ended.stdout.starts_with("PLANKS ACROSS THE MUD (seed {seed})\n")
  ended.stdout.lines()[5..].filter(line => not line.is_empty() and line.get(6) != '|').join("\n")
}

test "a game is saved, and resumed with its history" with scenarios {
  with_program(() => {
    write_file("list.txt", "sand\nlime\n")
    expect transcript(
      "--seed 1",
      "save\nSAVE  My Game.txt \nsave list.txt\nsave list.txt/game.txt\nsave My Game.txt\nwheel c f c 3\nwheel f\nundo\n",
    ) == """
       Rack: short, medium
       @ Ruby  pile 12  barrow 0  stack [............] 0/12
       & Otto  pile 12  barrow 0  stack [............] 0/12
      Turn 1. Your move, Ruby (@).
      Name a file, as in: save game.txt
      Turn 1. Your move, Ruby (@).
      Keeping this game in My Game.txt.
      Turn 1. Your move, Ruby (@).
      list.txt already exists. Choose another name.
      Turn 1. Your move, Ruby (@).
      Couldn't save to list.txt/game.txt.
      Turn 1. Your move, Ruby (@).
      Keeping this game in My Game.txt.
      Turn 1. Your move, Ruby (@).
      Ruby wheels 3 bricks along yard-c-f-c.
      Otto winches in a long plank from b-c.
       Rack: short, medium
       @ Ruby  pile 9   barrow 3  stack [............] 0/12
       & Otto  pile 12  barrow 0  stack [............] 0/12  has a long plank
      Turn 2. Your move, Ruby (@).
      Ruby wheels 3 bricks along c-f.
      Otto wheels 3 bricks along yard-b-a.
       Rack: short, medium
       @ Ruby  pile 9   barrow 3  stack [............] 0/12
       & Otto  pile 9   barrow 3  stack [............] 0/12  has a long plank
      Turn 3. Your move, Ruby (@).
      Took back 2 moves.
       Rack: short, medium
       @ Ruby  pile 9   barrow 3  stack [............] 0/12
       & Otto  pile 12  barrow 0  stack [............] 0/12  has a long plank
      Turn 2. Your move, Ruby (@).
      Tools down. The game is left unfinished.
      """

    expect read_file("list.txt") == "sand\nlime\n"
    expect transcript("--resume 'My Game.txt'", "history\nhint\nwheel f\nundo\nundo\nquit\n") == """
      Resumed My Game.txt after 2 moves.
       Rack: short, medium
       @ Ruby  pile 9   barrow 3  stack [............] 0/12
       & Otto  pile 12  barrow 0  stack [............] 0/12  has a long plank
      Turn 2. Your move, Ruby (@).
      1. Ruby wheels 3 bricks along yard-c-f-c.
      2. Otto winches in a long plank from b-c.
      Turn 2. Your move, Ruby (@).
      Try: lift yard-c medium
      Turn 2. Your move, Ruby (@).
      Ruby wheels 3 bricks along c-f.
      Otto wheels 3 bricks along yard-b-a.
       Rack: short, medium
       @ Ruby  pile 9   barrow 3  stack [............] 0/12
       & Otto  pile 9   barrow 3  stack [............] 0/12  has a long plank
      Turn 3. Your move, Ruby (@).
      Took back 2 moves.
       Rack: short, medium
       @ Ruby  pile 9   barrow 3  stack [............] 0/12
       & Otto  pile 12  barrow 0  stack [............] 0/12  has a long plank
      Turn 2. Your move, Ruby (@).
      Took back 2 moves.
       Rack: short, medium
       @ Ruby  pile 12  barrow 0  stack [............] 0/12
       & Otto  pile 12  barrow 0  stack [............] 0/12
      Turn 1. Your move, Ruby (@).
      Tools down. The game is left unfinished.
      """
  })
}

test "a record edited by hand is resumed, with another player" with scenarios {
  with_program(() => {
    write_file(
      "game.txt",
      "Planks Record\r\nseed 1\r\nruby human\r\notto human\r\n\r\n  WHEEL b  4\r\nlift rack\r\nlift ab",
    )
    expect transcript("--resume game.txt --otto hard", "undo\nhistory\n") == """
      Resumed game.txt after 3 moves.
       Rack: short
       @ Ruby  pile 8   barrow 4  stack [............] 0/12  has a medium plank
       & Otto  pile 12  barrow 0  stack [............] 0/12  has a medium plank
      Otto wheels 3 bricks along yard-c-f.
       Rack: short
       @ Ruby  pile 8   barrow 4  stack [............] 0/12  has a medium plank
       & Otto  pile 9   barrow 3  stack [............] 0/12  has a medium plank
      Turn 3. Your move, Ruby (@).
      Took back 2 moves.
       Rack: short
       @ Ruby  pile 8   barrow 4  stack [............] 0/12
       & Otto  pile 12  barrow 0  stack [............] 0/12  has a medium plank
      Turn 2. Your move, Ruby (@).
      1. Ruby wheels 4 bricks along yard-b.
      2. Otto takes a medium plank from the rack.
      Turn 2. Your move, Ruby (@).
      Tools down. The game is left unfinished.
      """
  })
}

const won = """
  planks record, seed 1, ruby human, otto easy, wheel yard-c-f 2, lift yard-c medium,
  lift c-f long, lay yard-b, lay f-wall, lift b-c long, wheel f-wall 2, wheel yard-b 6,
  lift f-wall long, lay a-b, lay d-wall, lift yard-b medium, wade, wheel b-a 6, lay a-d,
  lift a-b long, lift rack medium, lay a-d, wheel yard-b 4, lift a-b medium, lay a-b, wheel a-d 6,
  wheel b-yard 4, lay d-wall, lift rack short, wheel d-wall 6, wheel yard-b-a-d 3, wade,
  wheel d-wall 3, wheel wall-d-a-b-yard 0, wheel yard-b-a-d 3, lift a-b medium, wheel d-wall 3,
  lay yard-b, wade, lift yard-b medium, lay yard-c, lift yard-c medium, lift d-wall long,
  lay yard-b, lay yard-a, wheel yard-a-d-wall 2, wheel yard-a-d-wall 2, wheel wall-d-a-yard 0,
  wheel wall-d-a-yard 0, lift d-wall medium, wheel yard-a-d 2, lay yard-c, lift a-d long,
  lift yard-b medium, lay d-wall, wheel yard-a 2, wheel d-wall 2
  """

const won_record: Text = as_record(won)

test "a won game is resumed, reopened and won again" with scenarios {
  with_program(() => {
    write_file("won.txt", won_record)
    expect transcript("--resume won.txt", "wade\nhint\n\nundo\nwheel wall\nsave copy.txt\nquit\n")
      == """
        Resumed won.txt after 53 moves.
         Rack: short
         @ Ruby  pile 0   barrow 0  stack [############] 12/12
         & Otto  pile 2   barrow 2  stack [########....] 8/12  has a medium plank
        Ruby wins, by 12 bricks to 8!
        Game over. Type undo, history, save or quit.
        The game is over.
        Game over. Type undo, history, save or quit.
        The game is over.
        Game over. Type undo, history, save or quit.
        Game over. Type undo, history, save or quit.
        Took back 1 move.
         Rack: short
         @ Ruby  pile 0   barrow 2  stack [##########..] 10/12
         & Otto  pile 2   barrow 2  stack [########....] 8/12  has a medium plank
        Turn 30. Your move, Ruby (@).
        Ruby wheels 2 bricks along d-wall, and stacks the load!
         Rack: short
         @ Ruby  pile 0   barrow 0  stack [############] 12/12
         & Otto  pile 2   barrow 2  stack [########....] 8/12  has a medium plank
        Ruby wins, by 12 bricks to 8!
        Game over. Type undo, history, save or quit.
        Keeping this game in copy.txt.
        Game over. Type undo, history, save or quit.
        """
    expect read_file("won.txt") == won_record and read_file("copy.txt") == won_record
  })
}

test "a record with an unfair move is refused" with scenarios {
  with_program(() => {
    write_file(
      "bad.txt",
      "planks record\nseed 1\nruby human\notto normal\nwheel yard-c-f 3\n\nlift c-f long\nwade\n",
    )
    refused = run_command("--resume bad.txt")
    expect refused.exit_code == 2 and refused.stdout == ""
    expect refused.stderr.contains("line 7")
  })
}

test "a record can't be given another seed" with scenarios {
  with_program(() => {
    write_file("game.txt", "planks record\nseed 1\nruby human\notto normal\n")
    refused = run_command("--resume game.txt --seed 1")
    expect refused.exit_code == 2 and refused.stdout == ""
    expect refused.stderr.contains("seed")
  })
}

test "a move is corrected, and the later ones are put back" with scenarios {
  with_program(() => {
    expect transcript(
      "--seed 1 --otto human",
      "wheel f 2\nlift rack medium\nlift c-f\nundo\nundo\nundo\nwheel f 3\nredo\nredo\nredo\nhistory\n",
    ) == """
       Rack: short, medium
       @ Ruby  pile 12  barrow 0  stack [............] 0/12
       & Otto  pile 12  barrow 0  stack [............] 0/12
      Turn 1. Your move, Ruby (@).
      Ruby wheels 2 bricks along yard-c-f.
       Rack: short, medium
       @ Ruby  pile 10  barrow 2  stack [............] 0/12
       & Otto  pile 12  barrow 0  stack [............] 0/12
      Turn 1. Your move, Otto (&).
      Otto takes a medium plank from the rack.
       Rack: short
       @ Ruby  pile 10  barrow 2  stack [............] 0/12
       & Otto  pile 12  barrow 0  stack [............] 0/12  has a medium plank
      Turn 2. Your move, Ruby (@).
      Ruby lifts a long plank from c-f.
       Rack: short
       @ Ruby  pile 10  barrow 2  stack [............] 0/12  has a long plank
       & Otto  pile 12  barrow 0  stack [............] 0/12  has a medium plank
      Turn 2. Your move, Otto (&).
      Took back 1 move.
       Rack: short
       @ Ruby  pile 10  barrow 2  stack [............] 0/12
       & Otto  pile 12  barrow 0  stack [............] 0/12  has a medium plank
      Turn 2. Your move, Ruby (@).
      Took back 1 move.
       Rack: short, medium
       @ Ruby  pile 10  barrow 2  stack [............] 0/12
       & Otto  pile 12  barrow 0  stack [............] 0/12
      Turn 1. Your move, Otto (&).
      Took back 1 move.
       Rack: short, medium
       @ Ruby  pile 12  barrow 0  stack [............] 0/12
       & Otto  pile 12  barrow 0  stack [............] 0/12
      Turn 1. Your move, Ruby (@).
      Ruby wheels 3 bricks along yard-c-f.
       Rack: short, medium
       @ Ruby  pile 9   barrow 3  stack [............] 0/12
       & Otto  pile 12  barrow 0  stack [............] 0/12
      Turn 1. Your move, Otto (&).
      Put back 1 move.
      Otto takes a medium plank from the rack.
       Rack: short
       @ Ruby  pile 9   barrow 3  stack [............] 0/12
       & Otto  pile 12  barrow 0  stack [............] 0/12  has a medium plank
      Turn 2. Your move, Ruby (@).
      Put back 1 move.
      Ruby lifts a long plank from c-f.
       Rack: short
       @ Ruby  pile 9   barrow 3  stack [............] 0/12  has a long plank
       & Otto  pile 12  barrow 0  stack [............] 0/12  has a medium plank
      Turn 2. Your move, Otto (&).
      There's nothing to put back.
      Turn 2. Your move, Otto (&).
      1. Ruby wheels 3 bricks along yard-c-f.
      2. Otto takes a medium plank from the rack.
      3. Ruby lifts a long plank from c-f.
      Turn 2. Your move, Otto (&).
      Tools down. The game is left unfinished.
      """
  })
}

test "moves that are put back are saved, and waiting ones aren't" with scenarios {
  with_program(() => {
    expect transcript("--seed 1", "wheel c f c 3\nwheel f\nundo\nundo\nsave game.txt\nredo\n")
      == """
         Rack: short, medium
         @ Ruby  pile 12  barrow 0  stack [............] 0/12
         & Otto  pile 12  barrow 0  stack [............] 0/12
        Turn 1. Your move, Ruby (@).
        Ruby wheels 3 bricks along yard-c-f-c.
        Otto winches in a long plank from b-c.
         Rack: short, medium
         @ Ruby  pile 9   barrow 3  stack [............] 0/12
         & Otto  pile 12  barrow 0  stack [............] 0/12  has a long plank
        Turn 2. Your move, Ruby (@).
        Ruby wheels 3 bricks along c-f.
        Otto wheels 3 bricks along yard-b-a.
         Rack: short, medium
         @ Ruby  pile 9   barrow 3  stack [............] 0/12
         & Otto  pile 9   barrow 3  stack [............] 0/12  has a long plank
        Turn 3. Your move, Ruby (@).
        Took back 2 moves.
         Rack: short, medium
         @ Ruby  pile 9   barrow 3  stack [............] 0/12
         & Otto  pile 12  barrow 0  stack [............] 0/12  has a long plank
        Turn 2. Your move, Ruby (@).
        Took back 2 moves.
         Rack: short, medium
         @ Ruby  pile 12  barrow 0  stack [............] 0/12
         & Otto  pile 12  barrow 0  stack [............] 0/12
        Turn 1. Your move, Ruby (@).
        Keeping this game in game.txt.
        Turn 1. Your move, Ruby (@).
        Put back 2 moves.
        Ruby wheels 3 bricks along yard-c-f-c.
        Otto winches in a long plank from b-c.
         Rack: short, medium
         @ Ruby  pile 9   barrow 3  stack [............] 0/12
         & Otto  pile 12  barrow 0  stack [............] 0/12  has a long plank
        Turn 2. Your move, Ruby (@).
        Tools down. The game is left unfinished.
        """

    expect transcript("--resume game.txt", "redo\nhistory\nundo\nredo\n") == """
      Resumed game.txt after 2 moves.
       Rack: short, medium
       @ Ruby  pile 9   barrow 3  stack [............] 0/12
       & Otto  pile 12  barrow 0  stack [............] 0/12  has a long plank
      Turn 2. Your move, Ruby (@).
      There's nothing to put back.
      Turn 2. Your move, Ruby (@).
      1. Ruby wheels 3 bricks along yard-c-f-c.
      2. Otto winches in a long plank from b-c.
      Turn 2. Your move, Ruby (@).
      Took back 2 moves.
       Rack: short, medium
       @ Ruby  pile 12  barrow 0  stack [............] 0/12
       & Otto  pile 12  barrow 0  stack [............] 0/12
      Turn 1. Your move, Ruby (@).
      Put back 2 moves.
      Ruby wheels 3 bricks along yard-c-f-c.
      Otto winches in a long plank from b-c.
       Rack: short, medium
       @ Ruby  pile 9   barrow 3  stack [............] 0/12
       & Otto  pile 12  barrow 0  stack [............] 0/12  has a long plank
      Turn 2. Your move, Ruby (@).
      Tools down. The game is left unfinished.
      """
  })
}

test "a winning move is put back" with scenarios {
  with_program(() => {
    write_file("won.txt", won_record)
    expect transcript("--resume won.txt", "redo\nundo\nundo\nredo\nredo\nquit\n") == """
      Resumed won.txt after 53 moves.
       Rack: short
       @ Ruby  pile 0   barrow 0  stack [############] 12/12
       & Otto  pile 2   barrow 2  stack [########....] 8/12  has a medium plank
      Ruby wins, by 12 bricks to 8!
      Game over. Type undo, history, save or quit.
      The game is over.
      Game over. Type undo, history, save or quit.
      Took back 1 move.
       Rack: short
       @ Ruby  pile 0   barrow 2  stack [##########..] 10/12
       & Otto  pile 2   barrow 2  stack [########....] 8/12  has a medium plank
      Turn 30. Your move, Ruby (@).
      Took back 2 moves.
       Rack: short
       @ Ruby  pile 0   barrow 2  stack [##########..] 10/12  has a long plank
       & Otto  pile 4   barrow 0  stack [########....] 8/12  has a medium plank
      Turn 29. Your move, Ruby (@).
      Put back 2 moves.
      Ruby lays a plank across d-wall, which now bears 4 bricks.
      Otto wheels 2 bricks along yard-a.
       Rack: short
       @ Ruby  pile 0   barrow 2  stack [##########..] 10/12
       & Otto  pile 2   barrow 2  stack [########....] 8/12  has a medium plank
      Turn 30. Your move, Ruby (@).
      Put back 1 move.
      Ruby wheels 2 bricks along d-wall, and stacks the load!
       Rack: short
       @ Ruby  pile 0   barrow 0  stack [############] 12/12
       & Otto  pile 2   barrow 2  stack [########....] 8/12  has a medium plank
      Ruby wins, by 12 bricks to 8!
      Game over. Type undo, history, save or quit.
      """
    expect read_file("won.txt") == won_record
  })
}

test "after a correction, the computer replies afresh to a move that's put back" with scenarios {
  with_program(() => {
    expect transcript(
      "--seed 1",
      "wheel f 2\nlift c-f long\nundo\nundo\nwheel f 3\nredo\nundo\nredo\nredo\nhistory\n",
    ) == """
       Rack: short, medium
       @ Ruby  pile 12  barrow 0  stack [............] 0/12
       & Otto  pile 12  barrow 0  stack [............] 0/12
      Turn 1. Your move, Ruby (@).
      Ruby wheels 2 bricks along yard-c-f.
      Otto winches in a long plank from b-c.
       Rack: short, medium
       @ Ruby  pile 10  barrow 2  stack [............] 0/12
       & Otto  pile 12  barrow 0  stack [............] 0/12  has a long plank
      Turn 2. Your move, Ruby (@).
      Ruby lifts a long plank from c-f.
      Otto doubles yard-b, which now bears 8 bricks.
       Rack: short, medium
       @ Ruby  pile 10  barrow 2  stack [............] 0/12  has a long plank
       & Otto  pile 12  barrow 0  stack [............] 0/12
      Turn 3. Your move, Ruby (@).
      Took back 2 moves.
       Rack: short, medium
       @ Ruby  pile 10  barrow 2  stack [............] 0/12
       & Otto  pile 12  barrow 0  stack [............] 0/12  has a long plank
      Turn 2. Your move, Ruby (@).
      Took back 2 moves.
       Rack: short, medium
       @ Ruby  pile 12  barrow 0  stack [............] 0/12
       & Otto  pile 12  barrow 0  stack [............] 0/12
      Turn 1. Your move, Ruby (@).
      Ruby wheels 3 bricks along yard-c-f.
      Otto winches in a long plank from b-c.
       Rack: short, medium
       @ Ruby  pile 9   barrow 3  stack [............] 0/12
       & Otto  pile 12  barrow 0  stack [............] 0/12  has a long plank
      Turn 2. Your move, Ruby (@).
      Put back 1 move.
      Ruby lifts a long plank from c-f.
      Otto wheels 3 bricks along yard-b-a.
       Rack: short, medium
       @ Ruby  pile 9   barrow 3  stack [............] 0/12  has a long plank
       & Otto  pile 9   barrow 3  stack [............] 0/12  has a long plank
      Turn 3. Your move, Ruby (@).
      Took back 2 moves.
       Rack: short, medium
       @ Ruby  pile 9   barrow 3  stack [............] 0/12
       & Otto  pile 12  barrow 0  stack [............] 0/12  has a long plank
      Turn 2. Your move, Ruby (@).
      Put back 2 moves.
      Ruby lifts a long plank from c-f.
      Otto wheels 3 bricks along yard-b-a.
       Rack: short, medium
       @ Ruby  pile 9   barrow 3  stack [............] 0/12  has a long plank
       & Otto  pile 9   barrow 3  stack [............] 0/12  has a long plank
      Turn 3. Your move, Ruby (@).
      There's nothing to put back.
      Turn 3. Your move, Ruby (@).
      1. Ruby wheels 3 bricks along yard-c-f.
      2. Otto winches in a long plank from b-c.
      3. Ruby lifts a long plank from c-f.
      4. Otto wheels 3 bricks along yard-b-a.
      Turn 3. Your move, Ruby (@).
      Tools down. The game is left unfinished.
      """
  })
}

test "so it takes a win that the correction has given it" with scenarios {
  with_program(() => {
    write_file("game.txt", as_record("""
      planks record, seed 22, ruby human, otto normal, lift rack medium, lift d-e medium,
      lay yard-b, wheel yard-b-a-d 3, lift rack long, lay d-wall, wheel yard-b-e-f 3,
      wheel d-wall 3, wheel f-e-b-a-d-wall 3, wheel wall-d-a-b-yard 0, wheel wall-d-a-b-yard 0,
      wheel yard-b-a-d-wall 3, wheel yard-b-a-d-wall 3, wheel wall-d-a-b-yard 0,
      wheel wall-d-a-b-yard 0, wheel yard-b-a-d-wall 3, wheel yard-b-a-d 3, lift d-wall medium,
      lay d-wall, lay f-wall, wheel d-wall 3, wheel wall-d-a-b-yard 0, wheel wall-d-a-b 0,
      lift yard-b medium, lift a-b medium, lay yard-b, lay yard-b, lift b-e long, wheel b-yard 0,
      wheel yard-b 3
      """))
    expect transcript("--resume game.txt", "undo\nundo\nlay a-b\nredo\nquit\n", seed: 22) == """
      Resumed game.txt after 30 moves.
       Rack: empty
       @ Ruby  pile 3   barrow 0  stack [#########...] 9/12
       & Otto  pile 0   barrow 3  stack [#########...] 9/12  has a long plank
      Turn 16. Your move, Ruby (@).
      Took back 2 moves.
       Rack: empty
       @ Ruby  pile 3   barrow 0  stack [#########...] 9/12
       & Otto  pile 3   barrow 0  stack [#########...] 9/12  has a long plank
      Turn 15. Your move, Ruby (@).
      Took back 2 moves.
       Rack: empty
       @ Ruby  pile 3   barrow 0  stack [#########...] 9/12  has a medium plank
       & Otto  pile 3   barrow 0  stack [#########...] 9/12
      Turn 14. Your move, Ruby (@).
      Ruby lays a plank across a-b, which now bears 4 bricks.
      Otto winches in a medium plank from f-wall.
       Rack: empty
       @ Ruby  pile 3   barrow 0  stack [#########...] 9/12
       & Otto  pile 3   barrow 0  stack [#########...] 9/12  has a medium plank
      Turn 15. Your move, Ruby (@).
      Put back 1 move.
      Ruby wheels an empty barrow along b-yard.
      Otto wheels 3 bricks along yard-b-a-d-wall, and stacks the load!
       Rack: empty
       @ Ruby  pile 3   barrow 0  stack [#########...] 9/12
       & Otto  pile 0   barrow 0  stack [############] 12/12  has a medium plank
      Otto wins, by 12 bricks to 9!
      Game over. Type undo, history, save or quit.
      """
  })
}

test "replies that it wouldn't choose go back as made, until a move is typed" with scenarios {
  with_program(() => {
    write_file("game.txt", as_record("""
      planks record, seed 1, ruby human, otto normal, wheel yard-c-f 3, lift rack short,
      lift c-f long, wheel yard-b 1
      """))
    expect transcript(
      "--resume game.txt",
      "undo\nundo\nredo\nredo\nhistory\nundo\nundo\nwheel f 3\nredo\nhistory\n",
    ) == """
      Resumed game.txt after 4 moves.
       Rack: medium
       @ Ruby  pile 9   barrow 3  stack [............] 0/12  has a long plank
       & Otto  pile 11  barrow 1  stack [............] 0/12  has a short plank
      Turn 3. Your move, Ruby (@).
      Took back 2 moves.
       Rack: medium
       @ Ruby  pile 9   barrow 3  stack [............] 0/12
       & Otto  pile 12  barrow 0  stack [............] 0/12  has a short plank
      Turn 2. Your move, Ruby (@).
      Took back 2 moves.
       Rack: short, medium
       @ Ruby  pile 12  barrow 0  stack [............] 0/12
       & Otto  pile 12  barrow 0  stack [............] 0/12
      Turn 1. Your move, Ruby (@).
      Put back 2 moves.
      Ruby wheels 3 bricks along yard-c-f.
      Otto takes a short plank from the rack.
       Rack: medium
       @ Ruby  pile 9   barrow 3  stack [............] 0/12
       & Otto  pile 12  barrow 0  stack [............] 0/12  has a short plank
      Turn 2. Your move, Ruby (@).
      Put back 2 moves.
      Ruby lifts a long plank from c-f.
      Otto wheels 1 brick along yard-b.
       Rack: medium
       @ Ruby  pile 9   barrow 3  stack [............] 0/12  has a long plank
       & Otto  pile 11  barrow 1  stack [............] 0/12  has a short plank
      Turn 3. Your move, Ruby (@).
      1. Ruby wheels 3 bricks along yard-c-f.
      2. Otto takes a short plank from the rack.
      3. Ruby lifts a long plank from c-f.
      4. Otto wheels 1 brick along yard-b.
      Turn 3. Your move, Ruby (@).
      Took back 2 moves.
       Rack: medium
       @ Ruby  pile 9   barrow 3  stack [............] 0/12
       & Otto  pile 12  barrow 0  stack [............] 0/12  has a short plank
      Turn 2. Your move, Ruby (@).
      Took back 2 moves.
       Rack: short, medium
       @ Ruby  pile 12  barrow 0  stack [............] 0/12
       & Otto  pile 12  barrow 0  stack [............] 0/12
      Turn 1. Your move, Ruby (@).
      Ruby wheels 3 bricks along yard-c-f.
      Otto winches in a long plank from b-c.
       Rack: short, medium
       @ Ruby  pile 9   barrow 3  stack [............] 0/12
       & Otto  pile 12  barrow 0  stack [............] 0/12  has a long plank
      Turn 2. Your move, Ruby (@).
      Put back 1 move.
      Ruby lifts a long plank from c-f.
      Otto wheels 3 bricks along yard-b-a.
       Rack: short, medium
       @ Ruby  pile 9   barrow 3  stack [............] 0/12  has a long plank
       & Otto  pile 9   barrow 3  stack [............] 0/12  has a long plank
      Turn 3. Your move, Ruby (@).
      1. Ruby wheels 3 bricks along yard-c-f.
      2. Otto winches in a long plank from b-c.
      3. Ruby lifts a long plank from c-f.
      4. Otto wheels 3 bricks along yard-b-a.
      Turn 3. Your move, Ruby (@).
      Tools down. The game is left unfinished.
      """
  })
}

test "after a wade, redo reaches past the other builder's waiting move" with scenarios {
  with_program(() => {
    expect transcript(
      "--seed 1 --otto human",
      "wheel f 3\nwheel a 3\nwheel y\nwheel y\nundo\nundo\nundo\nundo\nwade\nredo\nredo\nredo\nhistory\n",
    ) == """
       Rack: short, medium
       @ Ruby  pile 12  barrow 0  stack [............] 0/12
       & Otto  pile 12  barrow 0  stack [............] 0/12
      Turn 1. Your move, Ruby (@).
      Ruby wheels 3 bricks along yard-c-f.
       Rack: short, medium
       @ Ruby  pile 9   barrow 3  stack [............] 0/12
       & Otto  pile 12  barrow 0  stack [............] 0/12
      Turn 1. Your move, Otto (&).
      Otto wheels 3 bricks along yard-b-a.
       Rack: short, medium
       @ Ruby  pile 9   barrow 3  stack [............] 0/12
       & Otto  pile 9   barrow 3  stack [............] 0/12
      Turn 2. Your move, Ruby (@).
      Ruby wheels 3 bricks along f-c-yard, and tips the load back on the pile.
       Rack: short, medium
       @ Ruby  pile 12  barrow 0  stack [............] 0/12
       & Otto  pile 9   barrow 3  stack [............] 0/12
      Turn 2. Your move, Otto (&).
      Otto wheels 3 bricks along a-b-yard, and tips the load back on the pile.
       Rack: short, medium
       @ Ruby  pile 12  barrow 0  stack [............] 0/12
       & Otto  pile 12  barrow 0  stack [............] 0/12
      Turn 3. Your move, Ruby (@).
      Took back 1 move.
       Rack: short, medium
       @ Ruby  pile 12  barrow 0  stack [............] 0/12
       & Otto  pile 9   barrow 3  stack [............] 0/12
      Turn 2. Your move, Otto (&).
      Took back 1 move.
       Rack: short, medium
       @ Ruby  pile 9   barrow 3  stack [............] 0/12
       & Otto  pile 9   barrow 3  stack [............] 0/12
      Turn 2. Your move, Ruby (@).
      Took back 1 move.
       Rack: short, medium
       @ Ruby  pile 9   barrow 3  stack [............] 0/12
       & Otto  pile 12  barrow 0  stack [............] 0/12
      Turn 1. Your move, Otto (&).
      Took back 1 move.
       Rack: short, medium
       @ Ruby  pile 12  barrow 0  stack [............] 0/12
       & Otto  pile 12  barrow 0  stack [............] 0/12
      Turn 1. Your move, Ruby (@).
      Ruby wades back to the yard, at a cost of 3 turns.
       Rack: short, medium
       @ Ruby  pile 12  barrow 0  stack [............] 0/12
       & Otto  pile 12  barrow 0  stack [............] 0/12
      Turn 1. Your move, Otto (&).
      Put back 1 move.
      Otto wheels 3 bricks along yard-b-a.
       Rack: short, medium
       @ Ruby  pile 12  barrow 0  stack [............] 0/12
       & Otto  pile 9   barrow 3  stack [............] 0/12
      Turn 2. Your move, Otto (&).
      Put back 1 move.
      Otto wheels 3 bricks along a-b-yard, and tips the load back on the pile.
       Rack: short, medium
       @ Ruby  pile 12  barrow 0  stack [............] 0/12
       & Otto  pile 12  barrow 0  stack [............] 0/12
      Turn 3. Your move, Otto (&).
      Can't put back Ruby's move, wheel f-c-yard 3. It's Otto's turn.
      Turn 3. Your move, Otto (&).
      1. Ruby wades back to the yard, at a cost of 3 turns.
      2. Otto wheels 3 bricks along yard-b-a.
      3. Otto wheels 3 bricks along a-b-yard, and tips the load back on the pile.
      Turn 3. Your move, Otto (&).
      Tools down. The game is left unfinished.
      """
  })
}

test "typed moves leave the other builder's waiting" with scenarios {
  with_program(() => {
    expect transcript(
      "--seed 1 --otto human",
      "wheel b 3\nwheel c 2\nlift a-b\nlift c-f\nundo\nundo\nundo\nwade\nredo\nwheel y\nlay yard-b\nredo\nredo\n",
    ) == """
       Rack: short, medium
       @ Ruby  pile 12  barrow 0  stack [............] 0/12
       & Otto  pile 12  barrow 0  stack [............] 0/12
      Turn 1. Your move, Ruby (@).
      Ruby wheels 3 bricks along yard-b.
       Rack: short, medium
       @ Ruby  pile 9   barrow 3  stack [............] 0/12
       & Otto  pile 12  barrow 0  stack [............] 0/12
      Turn 1. Your move, Otto (&).
      Otto wheels 2 bricks along yard-c.
       Rack: short, medium
       @ Ruby  pile 9   barrow 3  stack [............] 0/12
       & Otto  pile 10  barrow 2  stack [............] 0/12
      Turn 2. Your move, Ruby (@).
      Ruby lifts a medium plank from a-b.
       Rack: short, medium
       @ Ruby  pile 9   barrow 3  stack [............] 0/12  has a medium plank
       & Otto  pile 10  barrow 2  stack [............] 0/12
      Turn 2. Your move, Otto (&).
      Otto lifts a long plank from c-f.
       Rack: short, medium
       @ Ruby  pile 9   barrow 3  stack [............] 0/12  has a medium plank
       & Otto  pile 10  barrow 2  stack [............] 0/12  has a long plank
      Turn 3. Your move, Ruby (@).
      Took back 1 move.
       Rack: short, medium
       @ Ruby  pile 9   barrow 3  stack [............] 0/12  has a medium plank
       & Otto  pile 10  barrow 2  stack [............] 0/12
      Turn 2. Your move, Otto (&).
      Took back 1 move.
       Rack: short, medium
       @ Ruby  pile 9   barrow 3  stack [............] 0/12
       & Otto  pile 10  barrow 2  stack [............] 0/12
      Turn 2. Your move, Ruby (@).
      Took back 1 move.
       Rack: short, medium
       @ Ruby  pile 9   barrow 3  stack [............] 0/12
       & Otto  pile 12  barrow 0  stack [............] 0/12
      Turn 1. Your move, Otto (&).
      Otto wades back to the yard, at a cost of 3 turns.
       Rack: short, medium
       @ Ruby  pile 9   barrow 3  stack [............] 0/12
       & Otto  pile 12  barrow 0  stack [............] 0/12
      Turn 2. Your move, Ruby (@).
      Put back 1 move.
      Ruby lifts a medium plank from a-b.
       Rack: short, medium
       @ Ruby  pile 9   barrow 3  stack [............] 0/12  has a medium plank
       & Otto  pile 12  barrow 0  stack [............] 0/12
      Turn 3. Your move, Ruby (@).
      Ruby wheels 3 bricks along b-yard, and tips the load back on the pile.
       Rack: short, medium
       @ Ruby  pile 12  barrow 0  stack [............] 0/12  has a medium plank
       & Otto  pile 12  barrow 0  stack [............] 0/12
      Turn 4. Your move, Ruby (@).
      Ruby doubles yard-b, which now bears 8 bricks.
       Rack: short, medium
       @ Ruby  pile 12  barrow 0  stack [............] 0/12
       & Otto  pile 12  barrow 0  stack [............] 0/12
      Turn 4. Your move, Otto (&).
      Put back 1 move.
      Otto winches in a long plank from c-f.
       Rack: short, medium
       @ Ruby  pile 12  barrow 0  stack [............] 0/12
       & Otto  pile 12  barrow 0  stack [............] 0/12  has a long plank
      Turn 5. Your move, Ruby (@).
      There's nothing to put back.
      Turn 5. Your move, Ruby (@).
      Tools down. The game is left unfinished.
      """
  })
}

// Otto can strand Ruby at the wall, by wheeling there and back one step.
const trap = """
  planks record, seed 7, ruby human, otto human, lift d-e long, lift c-f medium, wheel yard-b 3,
  lay yard-b, lay b-e, lift rack short, lift b-c long, lay yard-c, wheel b-e 3, wheel yard-b 6,
  lay e-wall, lift yard-b medium, wheel e-wall 3, lay b-e, wade, lift yard-b medium, wheel b-e 6,
  lay e-wall, lift yard-c medium, wheel e-wall 6, lay yard-b, wheel wall-e-b-yard 0,
  wheel yard-b-e-wall 3
  """

test "a hint spells out a route that doubles back to force a win" with scenarios {
  with_program(() => {
    write_file("game.txt", as_record(trap))
    expect transcript("--resume game.txt", "hint\nwheel yard-b-e-wall-e 3\n", seed: 7) == """
      Resumed game.txt after 23 moves.
       Rack: short
       @ Ruby  pile 6   barrow 0  stack [######......] 6/12
       & Otto  pile 6   barrow 0  stack [######......] 6/12
      Turn 13. Your move, Otto (&).
      Try: wheel yard-b-e-wall-e 3
      Turn 13. Your move, Otto (&).
      Otto wheels 3 bricks along yard-b-e-wall-e.
       Rack: short
       @ Ruby  pile 6   barrow 0  stack [######......] 6/12
       & Otto  pile 3   barrow 3  stack [######......] 6/12
      Turn 14. Your move, Ruby (@).
      Tools down. The game is left unfinished.
      """
  })
}

test "the computer takes that route" with scenarios {
  with_program(() => {
    write_file("game.txt", as_record(trap))
    expect transcript("--resume game.txt --otto hard", "", seed: 7) == """
      Resumed game.txt after 23 moves.
       Rack: short
       @ Ruby  pile 6   barrow 0  stack [######......] 6/12
       & Otto  pile 6   barrow 0  stack [######......] 6/12
      Otto wheels 3 bricks along yard-b-e-wall-e.
       Rack: short
       @ Ruby  pile 6   barrow 0  stack [######......] 6/12
       & Otto  pile 3   barrow 3  stack [######......] 6/12
      Turn 14. Your move, Ruby (@).
      Tools down. The game is left unfinished.
      """
  })
}

test "it puts off a loss to a route that isn't listed" with scenarios {
  with_program(() => {
    write_file("game.txt", as_record("""
      planks record, seed 103, ruby human, otto hard, wheel yard-c-b-a-d 3, lift yard-b long,
      lift a-d medium, lay yard-a, lay d-wall, lift b-c medium, wheel d-wall 3, lay yard-a, wade,
      lift yard-c short, wheel yard-a 6, lay a-d, lift a-b medium, lift yard-a medium, lay yard-a,
      lay a-d, lift rack short, wheel a-d 6, wheel yard-a 6, lift a-d medium, lay a-d, lay d-wall,
      lift yard-a medium
      """))
    expect transcript("--resume game.txt", "", seed: 103) == """
      Resumed game.txt after 23 moves.
       Rack: long
       @ Ruby  pile 3   barrow 6  stack [###.........] 3/12  has a medium plank
       & Otto  pile 6   barrow 6  stack [............] 0/12
      Otto lifts a medium plank from d-wall.
       Rack: long
       @ Ruby  pile 3   barrow 6  stack [###.........] 3/12  has a medium plank
       & Otto  pile 6   barrow 6  stack [............] 0/12  has a medium plank
      Turn 14. Your move, Ruby (@).
      Tools down. The game is left unfinished.
      """
  })
}
