// A game, and every move that led to it.
import ./computer { Computer, after }
import ./fairness { is_fair }
import ./game { Game, Move }

// A move, and the position that it was made from.
pub data Step { before: Game, move: Move }

pub type History { pub readonly steps: List<Step>, pub readonly game: Game }
  // Each position comes from the one before it, by a fair move.
  claim every i, step in @steps {
    is_fair(step.before, step.before.mover(), step.move)
      and after(step.before, step.move)
        == if i + 1 < @steps.size { @steps[i + 1].before } else { @game }
  }

pub fn History.new(game: Game) -> History {
  claim result.steps.is_empty() and result.game == game

  History { steps: [], game }
}

// The position after this many moves.
pub fn History.game_after(self, count: Size) -> Game {
  require count <= @steps.size

  if count < @steps.size { @steps[count].before } else { @game }
}

pub fn History.play(edit self, move: Move) {
  spec was = old self
  claim succeeds == (was.game.refusal(move) is none)
  claim if succeeds {
    @game == after(was.game, move) and @steps == was.steps + [Step { before: was.game, move }]
  } else {
    identical(self, was)
  }

  before = @game
  @game.play(move)
  @steps.push(Step { before, move })
}

// Takes back all but this many moves.
pub fn History.rewind(edit self, count: Size) {
  require count <= @steps.size
  claim @steps == (old @steps)[..count] and @game == (old self).game_after(count)

  @game = @game_after(count)
  @steps.truncate(count)
}

// The computer that has watched these moves. It's made afresh for each choice, so that it can't
// remember anything but the moves that stand.
pub fn History.computer(self, seed: Int) -> Computer {
  var watcher = Computer.new(seed)
  for count in 1..=@steps.size { watcher.remember(@game_after(count)) }
  watcher
}
