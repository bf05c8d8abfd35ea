import ./fixtures { game_after, road }

test "a move is told and drawn, and the turn passes" {
  var session = Session.new(game_after(road, []))
  expect session.prompt() == "Turn 1. Your move, Ruby (@)."

  reply = session.respond("  Wheel A 2 ")
  expect reply == "Ruby wheels 2 bricks along yard-a.\n{session.map()}"
  expect session.prompt() == "Turn 1. Your move, Otto (&)."
}

test "questions, mistakes and refused moves cost nothing" {
  var session = Session.new(game_after(road, []))
  expect session.respond("") is none
  expect session.respond("help") == help.commands()
  expect session.respond("rules") == help.rules()
  expect session.respond("map") == session.map()
  expect session.respond("lift c-f") == "There's no plank there."
  expect session.respond("wheel wall 4") == "The span a-d only bears 3 bricks."
  expect session.game == game_after(road, [])
}

type Verb = wheel | lift | lay | wade

test "any line is answered" (verb: Verb, rest: Text) {
  var session = Session.new(game_after(road, []))
  expect session.respond("{verb.name} {rest}") is not none
}
