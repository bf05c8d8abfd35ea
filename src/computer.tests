import ./fixtures { as_record, computer_game, game_after, random_game, road, way_out }
import ./record
import ./site { Gap, Spot }

// Both builders are in the yard with three bricks to go, and the road is whole.
fn last_trip() -> Game {
  var game = game_after(road, [])
  for _ in 0..3 {
    for _ in Side.all { game.play(:wheel(way_out, 3)) }
    for _ in Side.all { game.play(:wheel(way_out.reversed(), 0)) }
  }

  game
}

test "it makes a winning delivery" {
  expect Computer.new(0).choose(last_trip(), each(Level.all)) == :wheel(way_out, 3)
}

test "it steals a plank to stop a winning delivery" {
  var game = last_trip()
  game.play(:wheel([:yard, :a], 3))
  theft = Computer.new(0).choose(game, each(Level.all))
  expect theft is :lift(_)

  game.play(theft)
  expect moves.listed(game).all(move => game.after(move).winner() is none)
}

test "it avoids a position that it has seen" {
  game = game_after(road, [])
  var computer = Computer.new(0)
  favorite = computer.choose(game, :normal)
  expect computer.choose(game, :normal) == favorite

  computer.remember(game.after(favorite))
  expect computer.choose(game, :normal) != favorite
}

// The one way out of a standoff may look just like a move that leads back into it.
test "if it has seen them all many times, it tries each move in turn" (seed: Int, turns: u8) {
  set_time_limit(120s)
  game = random_game(seed, turns % 32)
  if Side.all.any(side => game.builder(side).stack >= 6) { return }  // A win may be in sight.

  options = moves.listed(game).map(move => game.after(move))
  var computer = Computer.new(seed), tried = List<Game>()
  for option in options {
    for _ in 0..50 { computer.remember(option) }
  }

  for _ in options {
    chosen = game.after(computer.choose(game, :easy))
    expect not tried.has(chosen)
    tried.push(chosen)
    computer.remember(chosen)
  }
}

fn choice_after(lines: Str, level: Level) -> Move {
  session = record.read(as_record(lines))
  Computer.watching(session.history, session.seed).choose(session.history.game, level)
}

// This leaves Ruby one move from winning, unless Otto stands in her way.
const ruby_threatens = """
  planks record, seed 8, ruby human, otto human,
  lift ya long, lift rack medium, wheel f 3, wheel b 3, lay fw, wheel e 3, wheel w 3, wheel w 3,
  wheel y 0, wheel y 0, wheel w 3, wheel w 3, wheel y 0, wheel y 0, wheel w 3, wheel w 3,
  wheel y 0, wheel b 0, lift rack medium, lay yb, lay yc, wheel f 0, lift yb short, lift cf short,
  wheel e 3, lay fw, lay ef, lift fw long, lift be medium, lay cf, lay be, lift ef short,
  lift ef long, wheel b 0, lay ef
  """

test "it stops a winning delivery, even by a move that looks like a repeat" {
  expect choice_after(ruby_threatens, each(Level.all)) == :wheel([:b, :yard, :c, :f], 0)
}

// This leaves Ruby a win that Otto can't stop, if she lays b-c.
const ruby_can_force = """
  planks record, seed 95, ruby human, otto human,
  lift ef medium, lift ab long, lay yc, wheel c 6, lift rack long, lay cf, lay yb, lift yc medium,
  lift yb long, wheel f 6, lay yc, lay fw, wheel c 6, lift cf long, lift bc short, lay fw, lay cf,
  wheel w 6, wheel w 6, wheel y 0, wheel c 0, lift rack medium, lift cf short, lay ya, lay cf,
  lift yc long, wheel y 0, wheel w 4, wheel w 4, wheel y 0, wheel f 0, wheel c 2, lift fw long,
  lay bc, lay ef, lift yc short, lift ef long, lay bc, lay fw, wheel b 2, lift fw medium,
  lift bc long, wheel c 0, lay bc, lay yc, lift bc short, lift bc long, lay bc
  """

test "it takes a sure win, even by a move that looks like a repeat" {
  expect choice_after(ruby_can_force, each(Level.normal, Level.hard)) == :lay(:b_c)
}

// Every position that a fair move leads to. Routes are grown a step at a time, and may double back,
// until every span that can be reached has been crossed both ways.
fn options_in(game: Game) -> List<Game> {
  var found = moves.listed(game).filter(move => move is not :wheel(_, _))
  for bricks in 0..=6 {
    if game.load_refusal(bricks) is not none { continue }

    var routes: List<List<Spot>> = [[game.builder(game.mover()).spot]]
    var crossed = List<(Spot, Spot)>()
    while routes.pop() is some(route) {
      from = route[route.size - 1]
      for to in Gap.all.filter_map(gap => gap.across_from(from)) {
        if crossed.has((from, to)) or game.step_refusal(from, to, bricks) is not none { continue }
        crossed.push((from, to))
        routes.push(route + [to])
        if to != route[0] { found.push(:wheel(route + [to], bricks)) }
      }
    }
  }

  found.map(move => game.after(move))
}

// Whether `side` wins within this many moves, whatever the rival does. It uses no scores.
fn can_force_win(game: Game, side: Side, moves_left: Int) -> Bool {
  if moves_left == 0 or game.winner() is not none { return game.winner() == side }

  if game.mover() == side {
    options_in(game).any(option => can_force_win(option, side, moves_left - 1))
  } else {
    options_in(game).all(option => can_force_win(option, side, moves_left - 1))
  }
}

// For each builder, the fewest moves below `limit` in which they can force a win.
fn first_wins(game: Game, limit: Int) -> List<Int?> {
  Side.all.map(side => List.filled_by(limit, i => i).find_where(n => can_force_win(game, side, n)))
}

// The positions from which the last moves of a game between two computers were made.
fn last_positions(seed: Int, players: Level, count: Size) -> List<Game> {
  computer_game(seed, players, players).steps.last_items(count).map(step => step.before)
}

// As far as the level looks ahead, no fair move wins sooner than its choice, or loses later. The
// choice is the one that it would make over the listed routes alone, if that's as good.
fn check_endgame(seed: Int, level: Level, players: Level = :easy) {
  var rng = random.new(seed)
  for game in last_positions(seed, players, level.moves_ahead + 2) {
    options = options_in(game)
    var computer = Computer.new(seed)
    for option in options {
      for _ in 0..[0, 1, 2, 50][rng.below(4)] { computer.remember(option) }
    }

    chosen = game.after(computer.choose(game, level))
    (me, rival) = (game.mover(), game.mover().rival())
    for depth in 0..level.moves_ahead {
      expect can_force_win(chosen, me, depth)
        == options.any(option => can_force_win(option, me, depth))
      expect can_force_win(chosen, rival, depth)
        == options.all(option => can_force_win(option, rival, depth))
    }

    favorite = game.after(computer.favorite(game, level, moves.listed(game)))
    expect chosen == favorite
      or first_wins(chosen, level.moves_ahead) != first_wins(favorite, level.moves_ahead)
  }
}

test "whatever it has seen, it wins as soon and loses as late as it can" (seed: Int) {
  set_time_limit(120s)
  for level in [Level.easy, :normal] { check_endgame(seed, level) }
}

test "so does the hard level, on five sites" {
  set_time_limit(120s)
  check_endgame(each(0..5), :hard)
}

// Easy players seldom reach an endgame in which doubling back matters.
test "and in the endgames of better players" {
  set_time_limit(120s)
  check_endgame(each(0..20), each(Level.normal, Level.hard), players: :normal)
}

fn winner_of(seed: Int, ruby: Level, otto: Level, move_limit: Int = 300) -> Side? {
  computer_game(seed, ruby, otto, move_limit).game.winner()
}

test "games end, and normal mostly beats easy from either side" {
  set_time_limit(120s)
  var wins = 0
  for seed in 0..10 {
    going_first = winner_of(seed, :normal, :easy)
    going_second = winner_of(seed, :easy, :normal)
    expect going_first is not none and going_second is not none
    wins += [going_first == :ruby, going_second == :otto].count(has_won => has_won)
  }

  expect wins >= 15
}

test "a game between two computers ends on any site" (seed: Int) {
  set_time_limit(120s)
  expect winner_of(seed, :easy, :easy, move_limit: 2000) is not none
}
