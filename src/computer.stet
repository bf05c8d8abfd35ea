// The computer's player. It looks a few moves ahead, and judges what it finds by the planner's
// estimates for both builders, so it steals a plank when that sets its rival back enough.
import random
import ./endgame
import ./game { Game, Move }
import ./history { History }
import ./moves
import ./planner
import ./search { Search }
import ./sightings { Sightings }
import ./timber { Side }

pub table Level | moves_ahead: Int {
  easy          | 2
  normal        | 4
  hard          | 6
}

// A turn of its own matters more than one of its rival's, or it would rather spoil than build.
const own_weight = 3
const rival_weight = 1

// A repeat outweighs any estimate, and a win or a loss outweighs all the repeats in a game.
const repeat_penalty = 1_000_000
const win = 1_000_000_000 * repeat_penalty

// It steers clear of positions that it has seen, unless the game is at stake. Otherwise it could
// take the same plank for ever, and never build.
pub type Computer { seed: Int, seen: Sightings = Sightings.new() }

pub fn Computer.new(seed: Int) -> Computer { Computer { seed } }

// The computer that has watched these moves. It's made afresh for each choice, so that it can't
// remember anything but the moves that stand.
pub fn Computer.watching(history: History, seed: Int) -> Computer {
  var watcher = Computer.new(seed)
  for count in 1..=history.steps.size { watcher.remember(history.game_after(count)) }
  watcher
}

pub fn Computer.remember(edit self, game: Game) { @seen.add(game) }

pub fn Computer.choose(self, game: Game, level: Level) -> Move {
  require game.winner() is none
  claim game.refusal(result) is none

  // The estimates are too slow to work out for every route, so they only look at the listed ones.
  // Their choice stands unless, with every route counted, another wins sooner or loses later.
  favorite = @favorite(game, level, moves.listed(game))
  better = endgame.better_moves(game, favorite, level.moves_ahead)
  if better.is_empty() { favorite } else { @favorite(game, level, better) }
}

// The candidate that looks best by the estimates.
pub fn Computer.favorite(self, game: Game, level: Level, take candidates: List<Move>) -> Move {
  claim result == :wade or (old candidates).has(result)

  // Ties are broken by the seed and the turn alone, so asking for a hint doesn't change the game.
  side = game.mover()
  var rng = random.stream(@seed, game.builder(side).turns_spent)
  rng.shuffle(edit candidates)

  search = Search { side, options: moves.listed, score }
  var best: Move = :wade, best_score = Int.min_value()
  for move in candidates {
    next = game.after(move)

    // Charging for the work that's left now stops it from putting a good move off until later.
    penalty = finish_time(next, side) + repeat_penalty * @seen.repeats(next)
    outlook = search.outlook(next, level.moves_ahead - 1, best_score + penalty, Int.max_value())
    if outlook - penalty > best_score {
      best = move
      best_score = outlook - penalty
    }
  }

  best
}

// A win with more moves to spare is a sooner one, and is never put off to avoid a repeat.
pub fn score(game: Game, side: Side, moves_to_spare: Int) -> Int {
  if game.winner() is some(winner) {
    margin = win * (1 + moves_to_spare)
    return if winner == side { margin } else { -margin }
  }

  rival_weight * finish_time(game, side.rival()) - own_weight * finish_time(game, side)
}

fn finish_time(game: Game, side: Side) -> Int {
  game.builder(side).turns_spent * planner.turn + planner.time_to_finish(game, side)
}
