// Works out who can force a win within a few moves, counting every fair route for both builders.
import ./game { Game, Move }
import ./moves
import ./search { Search }
import ./timber { Side }

// Returns the moves that win soonest or lose latest within `depth` moves, counting this one. If
// `to_beat` does as well as they do, it returns no moves.
pub fn better_moves(game: Game, to_beat: Move, depth: Int) -> List<Move> {
  claim every move in result { game.refusal(move) is none }

  search = Search { side: game.mover(), options: moves.to_every_position, score }
  to_exceed = search.outlook(game.after(to_beat), depth - 1, -depth, depth)
  best = search.outlook(game, depth, to_exceed, depth)
  if best == to_exceed { return [] }

  moves.to_every_position(game).filter(move => {
    search.outlook(game.after(move), depth - 1, best - 1, best) == best
  })
}

// Only wins and losses count here, and a sooner one counts for more.
fn score(game: Game, side: Side, moves_to_spare: Int) -> Int {
  winner = game.winner() else return 0
  if winner == side { moves_to_spare + 1 } else { -moves_to_spare - 1 }
}
