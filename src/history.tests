import ./computer { Computer }
import ./fixtures { game_after, lift, lift_from_rack, random_history, road }
import ./layout
import ./moves

test "a history has every position, and a computer that watches it sees all but the first" (
  seed: Int,
  turns: u8,
) {
  history = random_history(seed, turns, moves.listed)
  var game = Game.new(layout.from_seed(seed))
  var watcher = Computer.new(seed), games: List<Game> = [game]
  for step in history.steps {
    game.play(step.move)
    watcher.remember(game)
    games.push(game)
  }

  expect history.game == game and Computer.watching(history, seed) == watcher
  expect List.filled_by(history.steps.size + 1, count => history.game_after(count)) == games
}

test "a refused move leaves no trace" {
  start = History.new(Game.new(layout.from_seed(1)))
  var history = copy start
  expect history.play(:lay(:yard_a)) fails :hands_empty
  expect history == start
}

fn history_of(played: [Move]) -> History {
  var history = History.new(game_after(road, []))
  for move in played { history.play(move) }
  history
}

test "moves that are split off can be appended again, just as they were" {
  played: List<Move> = [:wheel([:yard, :a], 2), lift(:medium, :yard_b), :wheel([:a, :d], 2), :wade]
  kept = each(0..=4)
  var history = history_of(played)
  later = history.split_off(kept)
  expect history == history_of(played[..kept])

  history.append(later)
  expect history == history_of(played)
}

test "a move only fits if it's fair, and is made by the same builder with the same plank" {
  laid = history_of([lift(:medium, :yard_b), lift_from_rack(:long), :lay(:yard_a)]).steps[2]
  expect laid.misfit(opened_by(lift(:medium, :a_d))) is none
  expect laid.misfit(opened_by(lift(:short, :e_wall))) == :other_plank
  expect laid.misfit(opened_by(:wheel([:yard, :a], 0))) == :unfair(:hands_empty)
  expect laid.misfit(opened_by(:wade)) == :out_of_turn
}

fn opened_by(move: Move) -> Game { game_after(road, [move, lift_from_rack(:long)]) }
