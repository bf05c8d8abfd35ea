// The owner's examples of undo, redo, history, saving and resuming, through the real main.
import server/scenarios { read_file, run_command, write_file }
import ./fixtures { as_record }
import ./program { with_program }

// What's printed after the welcome. Of each map, this keeps only the lines below the drawing.
fn transcript(arguments: Str, input: Str, seed: Int = 1) -> Text {
  ended = run_command(arguments, input)
  expect ended.exit_code == 0 and ended.stderr == ""
  expect ended.stdout.starts_with("PLANKS ACROSS THE MUD (seed {seed})\n")
  ended.stdout.lines()[5..].filter(line => not line.is_empty() and line.get(6) != '|').join("\n")
}

// Otto can strand Ruby at the wall, by wheeling there and back one step.
const trap = """
  planks record, seed 7, ruby human, otto human, lift d-e long, lift c-f medium, wheel yard-b 3,
  lay yard-b, lay b-e, lift rack short, lift b-c long, lay yard-c, wheel b-e 3, wheel yard-b 6,
  lay e-wall, lift yard-b medium, wheel e-wall 3, lay b-e, wade, lift yard-b medium, wheel b-e 6,
  lay e-wall, lift yard-c medium, wheel e-wall 6, lay yard-b, wheel wall-e-b-yard 0,
  wheel yard-b-e-wall 3
  """

test "a hint spells out a route that doubles back to force a win" with scenarios {
  with_program(() => {
    write_file("game.txt", as_record(trap))
    expect transcript("--resume game.txt", "hint\nwheel yard-b-e-wall-e 3\n", seed: 7) == """
      Resumed game.txt after 23 moves.
       Rack: short
       @ Ruby  pile 6   barrow 0  stack [######......] 6/12
       & Otto  pile 6   barrow 0  stack [######......] 6/12
      Turn 13. Your move, Otto (&).
      Try: wheel yard-b-e-wall-e 3
      Turn 13. Your move, Otto (&).
      Otto wheels 3 bricks along yard-b-e-wall-e.
       Rack: short
       @ Ruby  pile 6   barrow 0  stack [######......] 6/12
       & Otto  pile 3   barrow 3  stack [######......] 6/12
      Turn 14. Your move, Ruby (@).
      Tools down. The game is left unfinished.
      """
  })
}

test "the computer takes that route" with scenarios {
  with_program(() => {
    write_file("game.txt", as_record(trap))
    expect transcript("--resume game.txt --otto hard", "", seed: 7) == """
      Resumed game.txt after 23 moves.
       Rack: short
       @ Ruby  pile 6   barrow 0  stack [######......] 6/12
       & Otto  pile 6   barrow 0  stack [######......] 6/12
      Otto wheels 3 bricks along yard-b-e-wall-e.
       Rack: short
       @ Ruby  pile 6   barrow 0  stack [######......] 6/12
       & Otto  pile 3   barrow 3  stack [######......] 6/12
      Turn 14. Your move, Ruby (@).
      Tools down. The game is left unfinished.
      """
  })
}

test "it puts off a loss to a route that isn't listed" with scenarios {
  with_program(() => {
    write_file("game.txt", as_record("""
      planks record, seed 103, ruby human, otto hard, wheel yard-c-b-a-d 3, lift yard-b long,
      lift a-d medium, lay yard-a, lay d-wall, lift b-c medium, wheel d-wall 3, lay yard-a, wade,
      lift yard-c short, wheel yard-a 6, lay a-d, lift a-b medium, lift yard-a medium, lay yard-a,
      lay a-d, lift rack short, wheel a-d 6, wheel yard-a 6, lift a-d medium, lay a-d, lay d-wall,
      lift yard-a medium
      """))
    expect transcript("--resume game.txt", "", seed: 103) == """
      Resumed game.txt after 23 moves.
       Rack: long
       @ Ruby  pile 3   barrow 6  stack [###.........] 3/12  has a medium plank
       & Otto  pile 6   barrow 6  stack [............] 0/12
      Otto lifts a medium plank from d-wall.
       Rack: long
       @ Ruby  pile 3   barrow 6  stack [###.........] 3/12  has a medium plank
       & Otto  pile 6   barrow 6  stack [............] 0/12  has a medium plank
      Turn 14. Your move, Ruby (@).
      Tools down. The game is left unfinished.
      """
  })
}
