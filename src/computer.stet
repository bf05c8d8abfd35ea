// The computer's player. It looks a few moves ahead, and judges what it finds by the planner's
// estimates for both builders, so it steals a plank when that sets its rival back enough.
import random
import ./endgame
import ./game { Builder, Game, Move }
import ./history { History }
import ./moves
import ./planner
import ./search { Search }
import ./site { Gap, Length }
import ./timber { Plank, Side, plank_count }

pub table Level | moves_ahead: Int {
  easy          | 2
  normal        | 4
  hard          | 6
}

// A turn of its own matters more than one of its rival's, or it would rather spoil than build.
const own_weight = 3
const rival_weight = 1

// A repeat outweighs any estimate, and a win or a loss outweighs all the repeats in a game.
const repeat_penalty = 1_000_000
const win = 1_000_000_000 * repeat_penalty

// What has to change for a game to be getting anywhere. Carried planks count, or wading to be rid
// of a useless one would look no different from wheeling it back to the yard.
data Position {
  planks_laid: List<Int>,
  planks_carried: List<Length?>,
  builders: List<Builder>,
  mover: Side,
}

fn Position.of(game: Game) -> Position {
  Position {
    planks_laid: Gap.all.map(gap => game.timber.count_at(:laid(gap))),
    planks_carried: Side.all.map(side => game.timber.carried_by(side)),
    builders: Side.all.map(side => Builder {
      ..game.builder(side),
      span_in_use: none,
      turns_spent: 0,
    }),
    mover: game.mover(),
  }
}

// All that the rules depend on. Turns only matter by how far one builder is ahead.
data ExactPosition { planks: [Plank; plank_count], ruby: Builder, otto: Builder, lead: Int }

fn ExactPosition.of(game: Game) -> ExactPosition {
  ExactPosition {
    planks: game.timber.planks,
    ruby: Builder { ..game.ruby, turns_spent: 0 },
    otto: Builder { ..game.otto, turns_spent: 0 },
    lead: game.ruby.turns_spent - game.otto.turns_spent,
  }
}

// A position only comes up this often in a standoff, where the moves that avoid it lose.
const standoff_repeats = 10

// It steers clear of positions that it has seen, unless the game is at stake. Otherwise it could
// take the same plank for ever, and never build.
pub type Computer {
  seed: Int,
  times_seen: Map<Position, Int> = Map(),
  times_seen_exactly: Map<ExactPosition, Int> = Map(),
}

pub fn Computer.new(seed: Int) -> Computer { Computer { seed } }

// The computer that has watched these moves. It's made afresh for each choice, so that it can't
// remember anything but the moves that stand.
pub fn Computer.watching(history: History, seed: Int) -> Computer {
  var watcher = Computer.new(seed)
  for count in 1..=history.steps.size { watcher.remember(history.game_after(count)) }
  watcher
}

pub fn Computer.remember(edit self, game: Game) {
  @times_seen.increment(Position.of(game))
  @times_seen_exactly.increment(ExactPosition.of(game))
}

// The way out of a standoff may differ from a repeat only by a plank's length or a span in use, so
// there it tells such positions apart.
fn Computer.repeats(self, game: Game) -> Int {
  alike = @times_seen.get(Position.of(game)) else 0
  if alike < standoff_repeats { return alike }

  standoff_repeats + (@times_seen_exactly.get(ExactPosition.of(game)) else 0)
}

pub fn Computer.choose(self, game: Game, level: Level) -> Move {
  require game.winner() is none
  claim game.refusal(result) is none

  // The estimates are too slow to work out for every route, so they only look at the listed ones.
  // Their choice stands unless, with every route counted, another wins sooner or loses later.
  favorite = @favorite(game, level, moves.listed(game))
  better = endgame.better_moves(game, favorite, level.moves_ahead)
  if better.is_empty() { favorite } else { @favorite(game, level, better) }
}

fn Computer.favorite(self, game: Game, level: Level, take candidates: List<Move>) -> Move {
  claim result == :wade or (old candidates).has(result)

  // Ties are broken by the seed and the turn alone, so asking for a hint doesn't change the game.
  side = game.mover()
  var rng = random.stream(@seed, game.builder(side).turns_spent)
  rng.shuffle(edit candidates)

  search = Search { side, options: moves.listed, score }
  var best: Move = :wade, best_score = Int.min_value()
  for move in candidates {
    next = game.after(move)

    // Charging for the work that's left now stops it from putting a good move off until later.
    penalty = finish_time(next, side) + repeat_penalty * @repeats(next)
    outlook = search.outlook(next, level.moves_ahead - 1, best_score + penalty, Int.max_value())
    if outlook - penalty > best_score {
      best = move
      best_score = outlook - penalty
    }
  }

  best
}

// A win with more moves to spare is a sooner one, and is never put off to avoid a repeat.
pub fn score(game: Game, side: Side, moves_to_spare: Int) -> Int {
  if game.winner() is some(winner) {
    margin = win * (1 + moves_to_spare)
    return if winner == side { margin } else { -margin }
  }

  rival_weight * finish_time(game, side.rival()) - own_weight * finish_time(game, side)
}

fn finish_time(game: Game, side: Side) -> Int {
  game.builder(side).turns_spent * planner.turn + planner.time_to_finish(game, side)
}
