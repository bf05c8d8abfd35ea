// Looks a few moves ahead, by minimax with alpha-beta pruning.
import ./game { Game, Move }
import ./timber { Side }

pub data Search {
  side: Side,
  // The moves that are tried, for both builders.
  options: fn(Game) -> List<Move>,
  // How good a position is for that side, where the search stops. It only stops with moves to spare
  // if someone has won.
  score: fn(Game, Side, Int) -> Int,
}

// The best score that the side can be sure of within `depth` moves, limited to `floor..=ceiling`.
pub fn Search.outlook(self, game: Game, depth: Int, floor: Int, ceiling: Int) -> Int {
  if depth == 0 or game.winner() is not none {
    return @score(game, @side, depth).clamp(floor, ceiling)
  }

  is_own_turn = game.mover() == @side
  var low = floor, high = ceiling
  for move in @options(game) {
    outlook = @outlook(game.after(move), depth - 1, low, high)
    if is_own_turn { low = outlook } else { high = outlook }
    if low == high { break }
  }

  if is_own_turn { low } else { high }
}
