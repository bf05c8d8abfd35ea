import ./fixtures { game_after, road }

fn against(otto: Player) -> Session { Session.new(game_after(road, []), :human, otto, seed: 0) }

test "a move is told and drawn, and the turn passes" {
  var session = against(:human)
  expect session.prompt() == "Turn 1. Your move, Ruby (@)."

  reply = session.respond("  Wheel A 2 ")
  expect reply == "Ruby wheels 2 bricks along yard-a.\n{session.map()}"
  expect session.prompt() == "Turn 1. Your move, Otto (&)."
}

test "questions, mistakes and refused moves cost nothing" {
  var session = against(:human)
  expect session.respond("") is none
  expect session.respond("help") == help.commands()
  expect session.respond("rules") == help.rules()
  expect session.respond("map") == session.map()
  expect session.respond("lift c-f") == "There's no plank there."
  expect session.respond("wheel wall 4") == "The span a-d only bears 3 bricks."
  expect session.game == game_after(road, [])
}

type Verb = wheel | lift | lay | wade

test "any line is answered" (verb: Verb, rest: Text) {
  var session = against(:human)
  expect session.respond("{verb.name} {rest}") is not none
}

test "the computer has three turns while a person wades, and then the map is drawn" {
  var session = against(:easy)
  expect session.respond("wade") == "Ruby wades back to the yard, at a cost of 3 turns."
  for turn in 1..=3 {
    expect session.computer_level() == :easy
    told = session.play_computer(:easy)
    expect told.starts_with("Otto ") and told.contains("YARD") == (turn == 3)
  }

  expect session.computer_level() is none
}

test "a hint can be typed as it is, and asking for help changes nothing" {
  var session = against(:human)
  _ = session.respond("wheel d 3")
  before = session
  hint = session.respond("hint") else panic("there's always a hint")
  expect session.respond("moves") == narration.list_moves(before.game)
  expect session == before

  _ = session.respond(hint.trim_prefix("Try: "))
  expect session.game.otto.turns_spent > 0
}
