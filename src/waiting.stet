// The moves that `undo` has taken back, which wait for `redo`.
import ./history { History, Misfit, Step }
import ./timber { Side }

// What one undo took back: a person's own move, and the computer's replies to it.
pub data Undone { own: Step, replies: List<Step> }

// The latest undo's moves come last.
pub type Waiting { pub readonly undos: List<Undone> = [] }

pub type RedoRefusal = nothing_waiting | misfit(Step, Misfit)

pub fn Waiting.new() -> Waiting { Waiting {} }

// Finds the latest undo that took back a move of this builder.
pub fn Waiting.find_next(self, side: Side) -> Int? {
  claim if result is some(at) {
    0 <= at < @undos.size
      and every i in at..@undos.size { (@undos[i].own.before.mover() == side) == (i == at) }
  } else {
    every undone in @undos { undone.own.before.mover() != side }
  }

  @undos.find_last_where(undone => undone.own.side() == side)
}

// Takes back all but this many moves. The first of those that it takes is a person's.
pub fn Waiting.take_back(edit self, edit history: History, kept: Size) {
  require kept < history.steps.size

  @undos.push(Undone { own: history.steps[kept], replies: copy history.steps[kept + 1..] })
  history.rewind(kept)
}

// Puts back the mover's next move, and any replies to it. If it doesn't fit, it keeps waiting.
pub fn Waiting.put_back(edit self, edit history: History) {
  if @undos.is_empty() { fail RedoRefusal.nothing_waiting }

  // If only the other person's moves are waiting, the next of those is refused as out of turn.
  at = @find_next(history.game.mover()) else (@undos.size - 1)
  own = @undos[at].own
  if own.misfit(history.game) is some(misfit) { fail RedoRefusal.misfit(own, misfit) }

  undone = @undos.remove(at)
  _ = history.put_back([undone.own] + undone.replies)
}

// A move that this builder has typed takes the place of their next one. The game has then gone
// another way, so all of the computer's replies are forgotten.
pub fn Waiting.give_way(edit self, side: Side) {
  if @find_next(side) is some(at) { _ = @undos.remove(at) }
  for edit undone in @undos { undone.replies.clear() }
}
