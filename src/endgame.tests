// Compares the computer's endgames with a solver that shares none of its search.
import random
import ./computer { Computer, Level }
import ./fixtures { computer_game }
import ./site { Gap, Spot }

// Every position that a fair move leads to. Routes are grown a step at a time, and may double back,
// until every span that can be reached has been crossed both ways.
fn options_in(game: Game) -> List<Game> {
  var found = moves.listed(game).filter(move => move is not :wheel(_, _))
  for bricks in 0..=6 {
    if game.load_refusal(bricks) is not none { continue }

    var routes: List<List<Spot>> = [[game.builder(game.mover()).spot]]
    var crossed = List<(Spot, Spot)>()
    while routes.pop() is some(route) {
      from = route[route.size - 1]
      for to in Gap.all.filter_map(gap => gap.across_from(from)) {
        if crossed.has((from, to)) or game.step_refusal(from, to, bricks) is not none { continue }
        crossed.push((from, to))
        routes.push(route + [to])
        if to != route[0] { found.push(:wheel(route + [to], bricks)) }
      }
    }
  }

  found.map(move => game.after(move))
}

// Whether `side` wins within this many moves, whatever the rival does. It uses no scores.
fn can_force_win(game: Game, side: Side, moves_left: Int) -> Bool {
  if moves_left == 0 or game.winner() is not none { return game.winner() == side }

  if game.mover() == side {
    options_in(game).any(option => can_force_win(option, side, moves_left - 1))
  } else {
    options_in(game).all(option => can_force_win(option, side, moves_left - 1))
  }
}

// For each builder, the fewest moves below `limit` in which they can force a win.
fn first_wins(game: Game, limit: Int) -> List<Int?> {
  Side.all.map(side => List.filled_by(limit, i => i).find_where(n => can_force_win(game, side, n)))
}

// The positions from which the last moves of a game between two computers were made.
fn last_positions(seed: Int, players: Level, count: Size) -> List<Game> {
  computer_game(seed, players, players).steps.last_items(count).map(step => step.before)
}

// As far as the level looks ahead, no fair move wins sooner than its choice, or loses later. The
// choice is the one that it would make over the listed routes alone, if that's as good.
fn check_endgame(seed: Int, level: Level, players: Level = :easy) {
  var rng = random.new(seed)
  for game in last_positions(seed, players, level.moves_ahead + 2) {
    options = options_in(game)
    var computer = Computer.new(seed)
    for option in options {
      for _ in 0..[0, 1, 2, 50][rng.below(4)] { computer.remember(option) }
    }

    chosen = game.after(computer.choose(game, level))
    (me, rival) = (game.mover(), game.mover().rival())
    for depth in 0..level.moves_ahead {
      expect can_force_win(chosen, me, depth)
        == options.any(option => can_force_win(option, me, depth))
      expect can_force_win(chosen, rival, depth)
        == options.all(option => can_force_win(option, rival, depth))
    }

    favorite = game.after(computer.favorite(game, level, moves.listed(game)))
    expect chosen == favorite
      or first_wins(chosen, level.moves_ahead) != first_wins(favorite, level.moves_ahead)
  }
}

test "whatever it has seen, the easy or normal computer wins as soon and loses as late as it can" (
  seed: Int,
) {
  set_time_limit(120s)
  for level in [Level.easy, :normal] { check_endgame(seed, level) }
}

test "the hard computer wins as soon and loses as late as it can, on five sites" {
  set_time_limit(120s)
  check_endgame(each(0..5), :hard)
}

// Easy players seldom reach an endgame in which doubling back matters.
test "the computer wins as soon and loses as late as it can in the endgames of normal players" {
  set_time_limit(120s)
  check_endgame(each(0..20), each(Level.normal, Level.hard), players: :normal)
}
