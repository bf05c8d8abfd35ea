// A game, and every move that led to it.
import ./fairness { is_fair }
import ./game { Game, Move, Refusal }
import ./timber { Side }

// A move, and the position that it was made from.
pub data Step { before: Game, move: Move }

// The builder who made the move.
pub fn Step.side(self) -> Side { @before.mover() }

// It's the same builder's turn, the move is fair, and a lay would put down a plank just as long.
pub spec fn fits(step: Step, game: Game) -> Bool {
  side = step.before.mover()
  game.mover() == side
    and is_fair(game, side, step.move)
    and if step.move is :lay(_) {
      any plank in game.timber.planks {
        plank.place == :carried(side) and step.before.timber.planks.has(plank)
      }
    }
}

pub type Misfit = out_of_turn | unfair(Refusal) | other_plank

// Returns why the move can't be made in another position just as it was here, or none if it can.
// A move doesn't name its builder, and a lay doesn't name its plank, so the rules can't tell.
pub fn Step.misfit(self, game: Game) -> Misfit? {
  claim (result is none) == fits(self, game)

  side = @side()
  if game.mover() != side { return :out_of_turn }
  if game.refusal(@move) is some(refusal) { return :unfair(refusal) }

  has_same_plank = game.timber.carried_by(side) == @before.timber.carried_by(side)
  if @move is :lay(_) and not has_same_plank { :other_plank } else { none }
}

pub type History { pub readonly steps: List<Step>, pub readonly game: Game }
  // Each position comes from the one before it, by a fair move.
  claim every i, step in @steps {
    is_fair(step.before, step.before.mover(), step.move)
      and step.before.after(step.move)
        == if i + 1 < @steps.size { @steps[i + 1].before } else { @game }
  }

pub fn History.new(game: Game) -> History {
  claim result.steps.is_empty() and result.game == game

  History { steps: [], game }
}

// The position after this many moves.
pub fn History.game_after(self, count: Size) -> Game {
  require count <= @steps.size

  if count < @steps.size { @steps[count].before } else { @game }
}

pub fn History.play(edit self, move: Move) {
  spec was = old self
  claim succeeds == (was.game.refusal(move) is none)
  claim if succeeds {
    @game == was.game.after(move) and @steps == was.steps + [Step { before: was.game, move }]
  } else {
    identical(self, was)
  }

  before = @game
  @game.play(move)
  @steps.push(Step { before, move })
}

// Takes back all but this many moves.
pub fn History.rewind(edit self, count: Size) {
  require count <= @steps.size
  claim @steps == (old @steps)[..count] and @game == (old self).game_after(count)

  @game = @game_after(count)
  @steps.truncate(count)
}

// The earlier moves stand, and are followed by as many of the taken ones as fit, in their order.
pub spec fn is_put_back(before: History, taken: [Step], now: History) -> Bool {
  count = now.steps.size - before.steps.size
  has_put_back(before, taken, count, now)
    and (count == taken.size or not fits(taken[count], now.game))
}

spec fn has_put_back(before: History, taken: [Step], count: Int, now: History) -> Bool {
  first = before.steps.size
  0 <= count <= taken.size
    and now.steps.size == first + count
    and now.steps[..first] == before.steps
    and now.game_after(first) == before.game
    and every i in 0..count {
      now.steps[first + i].move == taken[i].move and fits(taken[i], now.steps[first + i].before)
    }
}

// Put back where they were taken from, the first `count` moves all fit, and lead where they did.
pub proof fn retraces(whole: History, rewound: History, now: History, count: Int) {
  spec kept = rewound.steps.size

  require 0 <= count and kept + count <= whole.steps.size
  require rewound.steps == whole.steps[..kept] and rewound.game == whole.game_after(kept)
  require is_put_back(rewound, whole.steps[kept..], now)

  claim kept + count <= now.steps.size
    and now.steps[..kept + count] == whole.steps[..kept + count]
    and now.game_after(kept + count) == whole.game_after(kept + count)

  if count > 0 {
    retraces(whole, rewound, now, count - 1)
    step = whole.steps[kept + count - 1]
    prove fits(step, step.before)
  }
}

// Makes these moves again, up to the first that no longer fits. Returns how many it made.
pub fn History.put_back(edit self, taken: [Step]) -> Size {
  spec was = old self
  claim is_put_back(was, taken, self) and result == @steps.size - was.steps.size

  for count, step in taken {
    invariant has_put_back(was, taken, count, self)

    if step.misfit(@game) is not none { return count }
    @play(step.move) catch _ { panic("a move that fits is fair") }
  }

  taken.size
}
