// A game, and every move that led to it.
import ./fairness { is_fair }
import ./game { Game, Move, Refusal }
import ./timber { Side }

// A move, and the position that it was made from.
pub data Step { before: Game, move: Move }

// The builder who made the move.
pub fn Step.side(self) -> Side { @before.mover() }

// It's the same builder's turn, the move is fair, and a lay would put down a plank just as long.
pub spec fn fits(step: Step, game: Game) -> Bool {
  side = step.before.mover()
  game.mover() == side
    and is_fair(game, side, step.move)
    and if step.move is :lay(_) {
      any plank in game.timber.planks {
        plank.place == :carried(side) and step.before.timber.planks.has(plank)
      }
    }
}

pub type Misfit = out_of_turn | unfair(Refusal) | other_plank

// Returns why the move can't be made in another position just as it was here, or none if it can.
// A move doesn't name its builder, and a lay doesn't name its plank, so the rules can't tell.
pub fn Step.misfit(self, game: Game) -> Misfit? {
  claim (result is none) == fits(self, game)

  side = @side()
  if game.mover() != side { return :out_of_turn }
  if game.refusal(@move) is some(refusal) { return :unfair(refusal) }

  has_same_plank = game.timber.carried_by(side) == @before.timber.carried_by(side)
  if @move is :lay(_) and not has_same_plank { :other_plank } else { none }
}

pub type History { pub readonly steps: List<Step>, pub readonly game: Game }
  // Each position comes from the one before it, by a fair move.
  claim every i, step in @steps {
    is_fair(step.before, step.before.mover(), step.move)
      and step.before.after(step.move)
        == if i + 1 < @steps.size { @steps[i + 1].before } else { @game }
  }

pub fn History.new(game: Game) -> History {
  claim result.steps.is_empty() and result.game == game

  History { steps: [], game }
}

// The position after this many moves.
pub fn History.game_after(self, count: Size) -> Game {
  require count <= @steps.size

  if count < @steps.size { @steps[count].before } else { @game }
}

pub fn History.play(edit self, move: Move) {
  spec was = old self
  claim succeeds == (was.game.refusal(move) is none)
  claim if succeeds {
    @game == was.game.after(move) and @steps == was.steps + [Step { before: was.game, move }]
  } else {
    identical(self, was)
  }

  before = @game
  @game.play(move)
  @steps.push(Step { before, move })
}

// Takes back all but this many moves.
pub fn History.rewind(edit self, count: Size) {
  require count <= @steps.size
  claim @steps == (old @steps)[..count] and @game == (old self).game_after(count)

  @game = @game_after(count)
  @steps.truncate(count)
}

// Takes back all but this many moves, and returns the rest as a history of their own.
pub fn History.split_off(edit self, count: Size) -> History {
  spec was = old self
  require count <= @steps.size
  claim @steps == was.steps[..count] and @game == was.game_after(count)
  claim result.steps == was.steps[count..] and result.game == was.game

  later = History { steps: copy @steps[count..], game: @game }
  @rewind(count)
  later
}

pub fn History.append(edit self, later: History) {
  proved require later.game_after(0) == @game
  claim @steps == old @steps + later.steps and @game == later.game

  @steps.extend(later.steps)
  @game = later.game
}
