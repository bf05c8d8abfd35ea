// Games and records that the tests share. On the fixed site, the gaps are short, medium and long
// like this:
//
//          .--S-- a --M-- d --L--.
//          |      S       M      |
//     yard +--M-- b --L-- e --S--+ wall
//          |      M       S      |
//          '--L-- c --S-- f --M--'
import random
import ./computer { Computer, Level }
import ./game { Game, Move }
import ./history { History }
import ./layout
import ./moves
import ./site { Gap, Length, Spot }
import ./timber { Plank, Timber }

pub fn timber_with(laid: [(Gap, Length)]) -> Timber {
  var timber = Timber.new([
    :short,
    :medium,
    :long,
    :medium,
    :long,
    :short,
    :long,
    :short,
    :medium,
    :short,
    :medium,
    :medium,
    :short,
  ])
  for (gap, length) in laid { timber.move_plank(length, :rack, :laid(gap)) }
  timber
}

pub fn game_after(laid: [(Gap, Length)], played: [Move]) -> Game {
  var game = Game.new(timber_with(laid))
  for move in played { game.play(move) }
  game
}

pub fn lift(length: Length, gap: Gap) -> Move { :lift(Plank { length, place: :laid(gap) }) }

pub fn lift_from_rack(length: Length) -> Move { :lift(Plank { length, place: :rack }) }

// A road that bears three bricks, by way of a, d and e, and a spur to b. The long planks are left
// on the rack.
pub const road: List<(Gap, Length)> = [
  (:yard_a, :short),
  (:a_d, :medium),
  (:d_e, :medium),
  (:e_wall, :short),
  (:yard_b, :medium),
]

pub const way_out: List<Spot> = [:yard, :a, :d, :e, :wall]

// The record of a new game with the default players.
pub const opening = "planks record\nseed 1\nruby human\notto normal\n"

// A record is shorter to write in a test with commas between its lines.
pub fn as_record(lines: Str) -> Text { lines.split(',').map(line => "{line.trim()}\n").join("") }

// Plays on the seed's site until someone wins, or `next_move` returns none. The computer that it's
// given has seen each position on the way, as in a session.
pub fn play_out(seed: Int, next_move: fn(History, Computer) -> Move?) -> History {
  var history = History.new(Game.new(layout.from_seed(seed))), computer = Computer.new(seed)
  while history.game.winner() is none and next_move(history, computer) is some(move) {
    history.play(move)
    computer.remember(history.game)
  }

  history
}

pub fn computer_game(seed: Int, ruby: Level, otto: Level, move_limit: Int? = none) -> History {
  play_out(seed, (history, computer) => {
    if history.steps.size == move_limit { return none }
    computer.choose(history.game, if history.game.mover() == :ruby { ruby } else { otto })
  })
}

// Each move is drawn from those that `options` gives.
pub fn random_history(seed: Int, turns: Int, options: fn(Game) -> List<Move>) -> History {
  var history = History.new(Game.new(layout.from_seed(seed))), rng = random.new(seed)
  for _ in 0..turns {
    move = rng.choice(options(history.game)) else break
    history.play(move)
  }

  history
}

pub fn random_game(seed: Int, turns: Int) -> Game { random_history(seed, turns, moves.listed).game }
