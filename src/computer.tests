import ./fixtures { as_record, computer_game, game_after, random_game, road, way_out }
import ./record

// Both builders are in the yard with three bricks to go, and the road is whole.
fn last_trip() -> Game {
  var game = game_after(road, [])
  for _ in 0..3 {
    for _ in Side.all { game.play(:wheel(way_out, 3)) }
    for _ in Side.all { game.play(:wheel(way_out.reversed(), 0)) }
  }

  game
}

test "the computer makes a winning delivery" {
  expect Computer.new(0).choose(last_trip(), each(Level.all)) == :wheel(way_out, 3)
}

test "the computer steals a plank to stop a winning delivery" {
  var game = last_trip()
  game.play(:wheel([:yard, :a], 3))
  theft = Computer.new(0).choose(game, each(Level.all))
  expect theft is :lift(_)

  game.play(theft)
  expect moves.listed(game).all(move => game.after(move).winner() is none)
}

test "the computer avoids a position that it has seen" {
  game = game_after(road, [])
  var computer = Computer.new(0)
  favorite = computer.choose(game, :normal)
  expect computer.choose(game, :normal) == favorite

  computer.remember(game.after(favorite))
  expect computer.choose(game, :normal) != favorite
}

// The one way out of a standoff may look just like a move that leads back into it.
test "if it has seen every outcome many times, the computer tries each move in turn" (
  seed: Int,
  turns: u8,
) {
  set_time_limit(120s)
  game = random_game(seed, turns % 32)
  if Side.all.any(side => game.builder(side).stack >= 6) { return }  // A win may be in sight.

  options = moves.listed(game).map(move => game.after(move))
  var computer = Computer.new(seed), tried = List<Game>()
  for option in options {
    for _ in 0..50 { computer.remember(option) }
  }

  for _ in options {
    chosen = game.after(computer.choose(game, :easy))
    expect not tried.has(chosen)
    tried.push(chosen)
    computer.remember(chosen)
  }
}

fn choice_after(lines: Str, level: Level) -> Move {
  session = record.read(as_record(lines))
  Computer.watching(session.history, session.seed).choose(session.history.game, level)
}

// This leaves Ruby one move from winning, unless Otto stands in her way.
const ruby_threatens = """
  planks record, seed 8, ruby human, otto human,
  lift ya long, lift rack medium, wheel f 3, wheel b 3, lay fw, wheel e 3, wheel w 3, wheel w 3,
  wheel y 0, wheel y 0, wheel w 3, wheel w 3, wheel y 0, wheel y 0, wheel w 3, wheel w 3,
  wheel y 0, wheel b 0, lift rack medium, lay yb, lay yc, wheel f 0, lift yb short, lift cf short,
  wheel e 3, lay fw, lay ef, lift fw long, lift be medium, lay cf, lay be, lift ef short,
  lift ef long, wheel b 0, lay ef
  """

test "the computer stops a winning delivery, even by a move that looks like a repeat" {
  expect choice_after(ruby_threatens, each(Level.all)) == :wheel([:b, :yard, :c, :f], 0)
}

// This leaves Ruby a win that Otto can't stop, if she lays b-c.
const ruby_can_force = """
  planks record, seed 95, ruby human, otto human,
  lift ef medium, lift ab long, lay yc, wheel c 6, lift rack long, lay cf, lay yb, lift yc medium,
  lift yb long, wheel f 6, lay yc, lay fw, wheel c 6, lift cf long, lift bc short, lay fw, lay cf,
  wheel w 6, wheel w 6, wheel y 0, wheel c 0, lift rack medium, lift cf short, lay ya, lay cf,
  lift yc long, wheel y 0, wheel w 4, wheel w 4, wheel y 0, wheel f 0, wheel c 2, lift fw long,
  lay bc, lay ef, lift yc short, lift ef long, lay bc, lay fw, wheel b 2, lift fw medium,
  lift bc long, wheel c 0, lay bc, lay yc, lift bc short, lift bc long, lay bc
  """

test "the computer takes a sure win, even by a move that looks like a repeat" {
  expect choice_after(ruby_can_force, each(Level.normal, Level.hard)) == :lay(:b_c)
}

fn winner_of(seed: Int, ruby: Level, otto: Level, move_limit: Int = 300) -> Side? {
  computer_game(seed, ruby, otto, move_limit).game.winner()
}

test "games between computers end, and normal mostly beats easy from either side" {
  set_time_limit(120s)
  var wins = 0
  for seed in 0..10 {
    going_first = winner_of(seed, :normal, :easy)
    going_second = winner_of(seed, :easy, :normal)
    expect going_first is not none and going_second is not none
    wins += [going_first == :ruby, going_second == :otto].count(has_won => has_won)
  }

  expect wins >= 15
}

test "a game between two computers ends on any site" (seed: Int) {
  set_time_limit(120s)
  expect winner_of(seed, :easy, :easy, move_limit: 2000) is not none
}
