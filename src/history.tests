import random
import ./layout
import ./moves

test "it has every position, and a computer that has seen each one but the first" (
  seed: Int,
  turns: u8,
) {
  var game = Game.new(layout.from_seed(seed)), rng = random.new(seed)
  var history = History.new(game), watcher = Computer.new(seed), games: List<Game> = [game]
  for _ in 0..turns {
    move = rng.choice(moves.legal(game)) else break
    history.play(move)
    game.play(move)
    watcher.remember(game)
    games.push(game)
  }

  expect history.game == game and history.computer(seed) == watcher
  expect List.filled_by(history.steps.size + 1, count => history.game_after(count)) == games
}

test "a refused move leaves no trace" {
  start = History.new(Game.new(layout.from_seed(1)))
  var history = copy start
  expect history.play(:lay(:yard_a)) fails :hands_empty
  expect history == start
}
