// The moves that `undo` has taken back, which wait for `redo`.
import ./fairness { is_fair }
import ./game { Game }
import ./history { History, Misfit, Step }
import ./timber { Side }

// What one undo took back: a person's own move, and the computer's replies to it. The replies are
// none once a move has been typed, since the game has then gone another way.
pub data Undone { own: Step, replies: History? }

// The latest undo's moves come last.
pub type Waiting { pub readonly undos: List<Undone> = [] }
  // Replies are only forgotten all at once, so those that are left are the latest undos'.
  claim every i, undone in @undos {
    if undone.replies is not none {
      every j in i..@undos.size { @undos[j].replies is not none }
    }
  }
  // Replies start where their person's move led. If there's a later undo, putting its moves back
  // leads to where that move was made.
  claim every i, undone in @undos {
    if undone.replies is some(replies) {
      own = undone.own
      is_fair(own.before, own.before.mover(), own.move)
        and replies.game_after(0) == own.before.after(own.move)
        and if i + 1 < @undos.size { @undos[i + 1].replies?.game == own.before }
    }
  }

// If replies are waiting, the next redo starts from this very position. So they only ever go back
// in the game that they were made in, where they all fit.
pub spec fn Waiting.belongs_to(self, game: Game) -> Bool {
  if @undos.last() is some(latest) and latest.replies is not none { latest.own.before == game }
}

pub type RedoRefusal = nothing_waiting | misfit(Step, Misfit)

pub fn Waiting.new() -> Waiting { Waiting {} }

// Finds the latest undo that took back a move of this builder.
pub fn Waiting.find_next(self, side: Side) -> Int? {
  claim if result is some(at) {
    0 <= at < @undos.size
      and every i in at..@undos.size { (@undos[i].own.before.mover() == side) == (i == at) }
  } else {
    every undone in @undos { undone.own.before.mover() != side }
  }

  @undos.find_last_where(undone => undone.own.side() == side)
}

// Takes back all but this many moves. The first of those that it takes is a person's.
pub fn Waiting.take_back(edit self, edit history: History, kept: Size) {
  proved require kept < history.steps.size and @belongs_to(history.game)

  replies = history.split_off(kept + 1)
  @undos.push(Undone { own: history.steps[kept], replies })
  history.rewind(kept)
}

// Puts back the mover's next move, and any replies to it. If it doesn't fit, it keeps waiting.
pub fn Waiting.put_back(edit self, edit history: History) {
  proved require @belongs_to(history.game)

  if @undos.is_empty() { fail RedoRefusal.nothing_waiting }

  // If only the other person's moves are waiting, the next of those is refused as out of turn.
  at = @find_next(history.game.mover()) else (@undos.size - 1)
  own = @undos[at].own
  if own.misfit(history.game) is some(misfit) { fail RedoRefusal.misfit(own, misfit) }

  prove if @undos[at].replies is not none { at == @undos.size - 1 and own.before == history.game }
  undone = @undos.remove(at)
  history.play(undone.own.move) catch _ { panic("a move that fits is fair") }
  if undone.replies is some(replies) { history.append(replies) }
}

// A move that this builder has typed takes the place of their next one, and all of the computer's
// replies are forgotten.
pub fn Waiting.give_way(edit self, side: Side) {
  next = @find_next(side)
  for edit undone in @undos { undone.replies = none }
  if next is some(at) { _ = @undos.remove(at) }
}
