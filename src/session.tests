import random
import ./fixtures { game_after, random_game, road }
import ./layout
import ./moves
import ./site { Spot }
import ./typing { against, check_refused, let_computer_play, waiting_steps }

test "a move is told and drawn, and the turn passes" {
  var session = against(:human)
  expect session.prompt() == "Turn 1. Your move, Ruby (@)."

  reply = session.respond("  Wheel A 2 ")
  expect reply == "Ruby wheels 2 bricks along yard-a.\n{session.map()}"
  expect session.prompt() == "Turn 1. Your move, Otto (&)."
}

test "questions, mistakes and refused moves cost nothing" {
  var session = against(:human)
  expect session.respond("") is none
  expect session.respond("help") == help.commands()
  expect session.respond("rules") == help.rules()
  expect session.respond("map") == session.map()
  expect session.respond("lift c-f") == "There's no plank there."
  expect session.respond("wheel wall 4") == "The span a-d only bears 3 bricks."
  expect session.game() == game_after(road, [])
}

type Verb = wheel | lift | lay | wade

test "any line is answered" (verb: Verb, rest: Text) {
  var session = against(:human)
  expect session.respond("{verb.name} {rest}") is not none
}

type Word = spot(Spot) | number(Int) | rack | long

test "any line of the game's own words is answered, in the middle of a game" (
  seed: Int,
  turns: u8,
  lines: List<(Verb, List<Word>)>,
) {
  var session = Session.new(random_game(seed, turns), :human, :human, seed)
  for (verb, words) in lines {
    rest = words.map(word => match word {
      :spot(spot) => "{spot.name}"
      :number(number) => "{number}"
      :rack => "rack"
      :long => "long"
    })

    expect session.respond("{verb.name} {rest.join(" ")}") is not none
  }
}

test "a refused move is explained, and costs nothing" {
  var session = against(:human)
  check_refused(edit session, "wheel yard 1", "You're there already.")
  check_refused(edit session, "wheel a 7", "You can load from 0 to 6 bricks.")
  check_refused(edit session, "wheel a e 1", "No gap joins a to e.")
  check_refused(edit session, "wheel c 0", "There's no plank across yard-c.")
  check_refused(edit session, "lift ya long", "There's no plank of that length there.")
  check_refused(edit session, "lay ya", "You have no plank to lay. Lift one first.")

  _ = session.respond("wheel a 2")
  check_refused(edit session, "wheel a d 1", "Your rival's barrow is in the way at a.")
  check_refused(edit session, "lift ya", "Your rival is using that plank.")

  _ = session.respond("lift rack")
  check_refused(
    edit session,
    "wheel d 3",
    "Your barrow has 2 bricks, and is only loaded in the yard.",
  )
  check_refused(edit session, "lift d-e", "You can't reach that from where you stand.")

  _ = session.respond("lift a-d")
  check_refused(edit session, "lift rack", "You're already carrying a plank.")

  _ = session.respond("lay ya")
  check_refused(edit session, "lay ya", "That span is already doubled.")
}

test "the computer has three turns while a person wades, and then the map is drawn" {
  var session = against(:easy)
  expect session.respond("wade") == "Ruby wades back to the yard, at a cost of 3 turns."
  for turn in 1..=3 {
    expect session.computer_level() == :easy
    told = session.play_computer(:easy)
    expect told.starts_with("Otto ") and told.contains("YARD") == (turn == 3)
  }

  expect session.computer_level() is none
}

test "a hint can be typed as it is, and asking for help changes nothing" {
  var session = against(:human)
  _ = session.respond("wheel d 3")
  before = session
  hint = session.respond("hint") else panic("there's always a hint")
  expect session.respond("moves") == narration.list_moves(before.game())
  expect session == before

  _ = session.respond(hint.trim_prefix("Try: "))
  expect session.game().otto.turns_spent > 0
}

// The claims would let `respond` ignore every move, and `moves.listed` has only the shortest
// routes.
test "a fair move that's typed is made, by the very route that's spelled out" (
  seed: Int,
  turns: u8,
) {
  game = random_game(seed, turns)
  for move in moves.listed(game) {
    check_made(game, notation.write_without_route(move), move)

    :wheel(route, bricks) = move else continue
    for onward in Spot.all.map(spot => route + [spot]) {
      longer: Move = :wheel(onward, bricks)
      if game.refusal(longer) is not none { continue }
      check_made(game, "wheel {onward.map(spot => spot.name).join(" ")} {bricks}", longer)
    }
  }
}

fn check_made(game: Game, line: Str, move: Move) {
  var session = Session.new(game, :human, :human, seed: 0)
  _ = session.respond(line)
  expect session.game() == game.after(move)
}

test "doubling back puts the span ahead in use" {
  var session = against(:human)
  _ = session.respond("wheel a d a 3")
  check_refused(edit session, "lift a-d", "Your rival is using that plank.")
}

test "history numbers the moves as they were told, and costs nothing" {
  var session = against(:human)
  expect session.respond("history") == "No moves yet."

  for line in ["lift rack", "wheel a 9", "wheel d 3", "lay ya"] { _ = session.respond(line) }
  before = session
  expect session.respond("History") == """
    1. Ruby takes a long plank from the rack.
    2. Otto wheels 3 bricks along yard-a-d.
    3. Ruby doubles yard-a, which now bears 8 bricks.
    """
  expect session == before
}

fn check_back_at(session: Session, earlier: Session, waiting: [List<Step>]) {
  expect Session { ..session, waiting: earlier.waiting } == earlier
  expect waiting_steps(session) == waiting
}

test "undo takes back a person's move and the computer's replies, until there are none" {
  var session = against(:easy)
  start = session
  _ = session.respond("wheel a 2")
  let_computer_play(edit session)
  second_turn = session
  _ = session.respond("wade")
  let_computer_play(edit session)
  (earlier, later) = (copy session.history.steps[..2], copy session.history.steps[2..])

  expect session.respond("undo") == "Took back 4 moves.\n{second_turn.map()}"
  check_back_at(session, second_turn, waiting: [later])
  expect session.respond("UNDO") == "Took back 2 moves.\n{start.map()}"
  check_back_at(session, start, waiting: [later, earlier])
  check_refused(edit session, "undo", "There's nothing to take back.")
}

test "between two people, undo takes back one move" {
  var session = against(:human)
  _ = session.respond("wade")
  waded = session
  _ = session.respond("lift rack")
  lifted = copy session.history.steps[1..]
  expect session.respond("undo") == "Took back 1 move.\n{waded.map()}"
  check_back_at(session, waded, waiting: [lifted])
}

test "the computer's opening move can't be taken back" {
  var session = Session.new(game_after(road, []), :easy, :human, seed: 0)
  let_computer_play(edit session)
  check_refused(edit session, "undo", "There's nothing to take back.")
}

// The model keeps a whole copy of the game and of a computer that watches it, to go back to.
test "after any moves and undos, the computer plays as if it had seen only the moves that stand" (
  seed: Int,
  person: Side,
) {
  var game = Game.new(layout.from_seed(seed)), watcher = Computer.new(seed), rng = random.new(seed)
  (ruby, otto) = if person == :ruby { (Player.human, Player.easy) } else { (:easy, :human) }
  var session = Session.new(game, ruby, otto, seed), copies = List<(Game, Computer)>()
  for _ in 0..80 {
    if game.winner() is not none { break }

    if game.mover() != person {
      _ = session.play_computer(:easy)
      game.play(watcher.choose(game, :easy))
      watcher.remember(game)
    } else if rng.below(3) == 0 {
      _ = session.respond("undo")
      if copies.pop() is some(earlier) {
        game = earlier.0
        watcher = earlier.1
      }
    } else {
      move = rng.choice(moves.listed(game)) else panic("wading is always listed")
      _ = session.respond(notation.write_without_route(move))
      copies.push((game, watcher))
      game.play(move)
      watcher.remember(game)
    }

    expect session.game() == game
  }
}

test "after a win, a person can look back and undo, but can't play on" {
  var session = against(:easy), last_turn = session
  while not session.is_won() {
    last_turn = session
    _ = session.respond("wade")
    let_computer_play(edit session)
  }

  expect not session.is_over() and session.farewell() is none
  expect session.outcome() == "Otto wins, by 12 bricks to 0!"
  expect session.prompt() == "Game over. Type undo, history, save or quit."
  for line in ["wade", "wheel a 1", "lift", "moves", "hint", "dance", "undo 2", "redo"] {
    check_refused(edit session, line, "The game is over.")
  }

  expect session.respond(" ") is none
  expect session.respond("map") == session.map()
  expect session.respond("rules") == help.rules()
  expect session.respond(each("help", "?")) == help.commands()
  expect session.respond("history") == narration.list_history(session.history)

  ending = copy session.history.steps[last_turn.moves_made()..]
  _ = session.respond("undo")
  check_back_at(session, last_turn, waiting: [ending])
  expect session.outcome() is none
}
