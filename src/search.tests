import ./computer { score }
import ./fixtures { random_game }
import ./moves

fn plain_minimax(game: Game, side: Side, depth: Int) -> Int {
  if depth == 0 or game.winner() is not none { return score(game, side, depth) }

  scores = moves.listed(game).map(move => plain_minimax(game.after(move), side, depth - 1))
  (if game.mover() == side { scores.max() } else { scores.min() })
    else panic("wading is always listed")
}

test "pruning doesn't change a score" (seed: Int, turns: u8, side: Side) {
  game = random_game(seed, turns)
  search = Search { side, options: moves.listed, score }
  expect search.outlook(game, 3, Int.min_value(), Int.max_value()) == plain_minimax(game, side, 3)
}
