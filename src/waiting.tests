// Redo and corrections, as they're typed in a session.
import random
import ./game { Move }
import ./layout
import ./moves
import ./narration
import ./notation
import ./session { Player, Session }
import ./site { Length }
import ./typing { after_typing, against, check_refused, let_computer_play, waiting_steps }

test "redo works through the undos, and tells their moves with one map" {
  second_turn = after_typing(against(:easy), ["wheel a d a 2"])
  third_turn = after_typing(second_turn, ["wade"])
  told = narration.list_history(third_turn.history).lines().map(line => Text(line[3..]))

  var session = after_typing(third_turn, ["undo", "undo"])
  expect session.respond(" Redo")
    == "Put back 2 moves.\n{told[..2].join("\n")}\n{second_turn.map()}"
  expect session.respond("redo") == "Put back 4 moves.\n{told[2..].join("\n")}\n{third_turn.map()}"
  expect session == third_turn
  check_refused(edit session, "redo", "There's nothing to put back.")
}

test "a typed move replaces the next redo's moves, and no other line touches what's waiting" {
  start = against(:human)
  undone = after_typing(start, ["wheel a 2", "lift rack", "wade", "undo", "undo", "undo"])
  idle = ["", "help", "rules", "map", "history", "moves", "hint", "wheel a 9", "redo 2", "undo"]
  expect after_typing(undone, idle) == undone
  expect after_typing(undone, ["wheel a 3", "redo", "redo"])
    == after_typing(start, ["wheel a 3", "lift rack", "wade"])
}

// Ruby's first move is corrected, and Otto's is put back.
fn check_spoiled(first: Str, second: Str, correction: Str, reason: Str) {
  var session = after_typing(against(:human), [
    first,
    "lift rack",
    second,
    "undo",
    "undo",
    "undo",
    correction,
    "redo",
  ])
  expect session.moves_made() == 2
  check_refused(edit session, "redo", "Can't put back Ruby's move, {second}. {reason}")
}

test "a person's move that a correction has spoiled is refused, and keeps waiting" {
  check_spoiled("lift yb", "wheel yard-a-d 3", "lift ad", "There's no plank across a-d.")
  check_spoiled("wheel a 2", "wheel a-d 2", "wheel b 2", "You aren't where it starts.")
  check_spoiled("lift yb", "lay yard-a", "lift e-wall", "You're carrying a different plank.")
  check_spoiled("lift yb", "wheel yard-a 1", "wade", "It's Otto's turn.")
  check_spoiled(
    "wheel a 2",
    "wheel a-d 2",
    "wheel a 3",
    "Your barrow has 3 bricks, and is only loaded in the yard.",
  )
}

test "a lift isn't put back if the plank is now in use" {
  var session = after_typing(against(:human), ["wheel b 1", "lift ya", "undo", "undo", "wheel a 1"])
  check_refused(
    edit session,
    "redo",
    "Can't put back Otto's move, lift yard-a short. Your rival is using that plank.",
  )
}

test "after a correction, only the person's move goes back, and the computer chooses afresh" {
  start = Session.new(Game.new(layout.from_seed(1)), :human, :easy, seed: 1)
  var session = after_typing(start, ["wheel b 4", "wade", "undo", "undo", "wheel f 3"])
  expect session.respond("redo") == """
    Put back 1 move.
    Ruby wades back to the yard, at a cost of 3 turns. The load goes on the pile.
    """

  let_computer_play(edit session)
  expect session == after_typing(start, ["wheel f 3", "wade"])
}

test "a move that a correction has made a winning one is put back, and nothing after it" {
  // Ruby makes four deliveries, while Otto wheels to and fro.
  trip: List<Str> = ["wheel b 0", "wheel y 0", "wheel y 0", "wheel w 3"]
  later = trip + trip + trip
  eleven = after_typing(after_typing(against(:human), ["wheel w 2"]), later + ["wade"])
  twelve = after_typing(after_typing(against(:human), ["wheel w 3"]), later)

  var session = after_typing(after_typing(eleven, List.filled(14, "undo")), ["wheel w 3"])
  session = after_typing(session, List.filled(11, "redo"))
  told = session.respond("redo")
  expect told
    == "Put back 1 move.\nRuby wheels 3 bricks along yard-a-d-e-wall, and stacks the load!\n{session.map()}"
  expect session.history == twelve.history
  check_refused(edit session, "redo", "The game is over.")
}

// What the model remembers of a move: who made it, and which plank a lay put down.
data Deed { side: Side, move: Move, laid: Length? }

fn deed_in(game: Game, move: Move) -> Deed {
  side = game.mover()
  Deed { side, move, laid: if move is :lay(_) { game.timber.carried_by(side) } else { none } }
}

fn deeds_of(session: Session) -> List<Deed> {
  session.history.steps.map(step => deed_in(step.before, step.move))
}

// Replays the deeds from the start, and returns whether each can be done just as it was.
fn can_be_done(start: Game, deeds: [Deed]) -> Bool {
  var game = start
  for deed in deeds {
    if deed_in(game, deed.move) != deed { return false }
    game.play(deed.move) catch _ { return false }
  }

  true
}

test "any mix of moves, undos and redos goes as in a plain model" (seed: Int, computer: Side?) {
  start = Game.new(layout.from_seed(seed))
  ruby: Player = if computer == :ruby { :easy } else { :human }
  otto: Player = if computer == :otto { :easy } else { :human }
  var session = Session.new(start, ruby, otto, seed), rng = random.new(seed)
  var waiting = List.filled(2, List<List<Deed>>()), kind = 2  // Each builder has their own.
  for _ in 0..80 {
    // Lines of one kind come in runs, so that many undos can wait at once.
    if rng.below(2) == 0 { kind = rng.below(3) }

    let_computer_play(edit session)
    var deeds = deeds_of(session)
    mover = Int(session.history.game.mover())
    match kind {
      0 => {
        _ = session.respond("undo")
        if deeds.find_last_where(deed => computer != deed.side) is some(latest) {
          maker = Int(deeds[latest].side)
          waiting[maker].push(deeds.split_off(latest))
        }
      }
      1 => {
        _ = session.respond("redo")
        if waiting[mover].last() is some(next) and can_be_done(start, deeds + next) {
          deeds += next
          _ = waiting[mover].pop()
        }
      }
      else => {
        move = rng.choice(moves.listed(session.history.game)) else continue
        deeds.push(deed_in(session.history.game, move))
        _ = session.respond(notation.write_without_route(move))
        _ = waiting[mover].pop()
        for edit taken in waiting[mover] { taken.retain(deed => computer != deed.side) }
      }
    }

    expect deeds_of(session) == deeds
    for side in Side.all {
      own = waiting_steps(session).filter(taken => taken[0].before.mover() == side)
      expect own.map(taken => taken.map(step => deed_in(step.before, step.move)))
        == waiting[Int(side)]
    }
  }
}

test "after any corrections, the replies are those of playing straight through" (
  seed: Int,
  person: Side,
) {
  (ruby, otto) = if person == :ruby { (Player.human, Player.easy) } else { (:easy, :human) }
  var start = Session.new(Game.new(layout.from_seed(seed)), ruby, otto, seed)
  let_computer_play(edit start)

  var session = start, rng = random.new(seed)
  for _ in 0..8 {
    type_any_moves(edit session, rng.below(6), edit rng)
    session = after_typing(session, List.filled(rng.below(6), "undo"))
    type_any_moves(edit session, rng.below(3), edit rng)
    session = after_typing(session, List.filled(rng.below(6), "redo"))

    var straight = start
    for deed in deeds_of(session).filter(deed => deed.side == person) {
      straight = after_typing(straight, [notation.write_with_route(deed.move)])
    }

    expect deeds_of(session) == deeds_of(straight)
  }
}

fn type_any_moves(edit session: Session, count: Int, edit rng: random.Rng) {
  for _ in 0..count {
    move = rng.choice(moves.listed(session.history.game)) else return
    session = after_typing(session, [notation.write_without_route(move)])
  }
}
