// Works out who can force a win within a few moves, counting every fair route for both builders.
import ./game { Game, Move }
import ./moves
import ./timber { Side }

// Returns the moves that win soonest or lose latest within `depth` moves, counting this one. If
// `to_beat` does as well as they do, it returns no moves.
pub fn better_moves(game: Game, to_beat: Move, depth: Int) -> List<Move> {
  claim every move in result { game.refusal(move) is none }

  side = game.mover()
  to_exceed = outcome(game.after(to_beat), side, depth - 1, -depth, depth)
  best = outcome(game, side, depth, to_exceed, depth)
  if best == to_exceed { return [] }

  moves.to_every_position(game).filter(move => {
    outcome(game.after(move), side, depth - 1, best - 1, best) == best
  })
}

// Minimax with alpha-beta pruning, limited to `floor..=ceiling`. The result is positive if `side`
// can force a win within `depth` moves and negative if its rival can, and is further from 0 the
// sooner that win comes.
fn outcome(game: Game, side: Side, depth: Int, floor: Int, ceiling: Int) -> Int {
  if game.winner() is some(winner) {
    return (if winner == side { depth + 1 } else { -depth - 1 }).clamp(floor, ceiling)
  }

  if depth == 0 { return 0.clamp(floor, ceiling) }

  is_own_turn = game.mover() == side
  var low = floor, high = ceiling
  for move in moves.to_every_position(game) {
    outlook = outcome(game.after(move), side, depth - 1, low, high)
    if is_own_turn { low = outlook } else { high = outlook }
    if low == high { break }
  }

  if is_own_turn { low } else { high }
}
