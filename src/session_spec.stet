// What a move, an undo and a redo have to do, for the claims in session.stet. None of this is
// built.
part of session

spec fn is_by_a_person(step: Step, ruby: Player, otto: Player) -> Bool {
  (if step.before.mover() == :ruby { ruby } else { otto }) == :human
}

spec fn replies_in(undone: Undone) -> [Step] {
  if undone.replies is some(replies) { replies.steps } else { [] }
}

// The move follows all the earlier ones, with the position that it was made from.
spec fn is_recorded(before: Session, move: Move, now: Session) -> Bool {
  now.history.steps == before.history.steps + [Step { before: before.history.game, move }]
}

// What's waiting, apart from the mover's next move and the replies to it.
spec fn waiting_after_next(session: Session) -> [Undone] {
  undos = session.waiting.undos
  at = session.waiting.find_next(session.history.game.mover()) else return undos
  undos[..at] + undos[at + 1..]
}

// The mover's next waiting move is forgotten, and so are all of the computer's. The rest of the
// people's moves keep waiting, in their order.
spec fn is_replaced(before: Session, now: Session) -> Bool {
  rest = waiting_after_next(before)
  now.waiting.undos.size == rest.size and every i, undone in now.waiting.undos {
    undone.own == rest[i].own and undone.replies is none
  }
}

// The latest move of a person waits with all that followed, and the game is as it was before it.
// If no person has moved, nothing has changed.
spec fn is_undone(before: Session, now: Session) -> Bool {
  steps = before.history.steps
  kept = now.history.steps.size
  earlier = before.waiting.undos
  if every step in steps { before.player(step.before.mover()) != :human } { return now == before }

  kept < steps.size
    and now.history.steps == steps[..kept]
    and now.history.game == steps[kept].before
    and now.waiting.undos.size == earlier.size + 1
    and now.waiting.undos[..earlier.size] == earlier
    and now.waiting.undos[earlier.size].own == steps[kept]
    and replies_in(now.waiting.undos[earlier.size]) == steps[kept + 1..]
    and every i in kept..steps.size {
      (before.player(steps[i].before.mover()) == :human) == (i == kept)
    }
}

// The mover's next waiting move is put back, with every reply that waits with it, and they no
// longer wait. If there's no such move, or it doesn't fit, nothing has changed.
spec fn is_redone(before: Session, now: Session) -> Bool {
  at = before.waiting.find_next(before.history.game.mover()) else return now == before
  undone = before.waiting.undos[at]
  if not fits(undone.own, before.history.game) { return now == before }

  own = Step { before: before.history.game, move: undone.own.move }
  now.history.steps == before.history.steps + [own] + replies_in(undone)
    and now.waiting.undos == waiting_after_next(before)
}

// Undos that take moves back, followed at once by as many redos, leave the game, its history and
// what's waiting as they were. The lists have each session on the way there, and on the way back.
pub proof fn redos_reverse_undos(undoing: [Session], redoing: [Session]) {
  spec count = undoing.size - 1

  require count >= 0 and redoing.size == undoing.size and redoing[0] == undoing[count]
  require every i in 0..count {
    is_undone(undoing[i], undoing[i + 1]) and undoing[i + 1].history != undoing[i].history
  }

  require every i in 0..count { is_redone(redoing[i], redoing[i + 1]) }

  claim redoing[count].history == undoing[0].history
    and redoing[count].waiting == undoing[0].waiting

  if count > 0 {
    redos_reverse_undos(undoing[1..], redoing[..count])
    redo_reverses_undo(undoing[0], undoing[1], redoing[count - 1], redoing[count])
  }
}

proof fn redo_reverses_undo(start: Session, undone: Session, ready: Session, redone: Session) {
  require is_undone(start, undone) and undone.history != start.history
  require ready.history == undone.history and ready.waiting == undone.waiting
  require is_redone(ready, redone)

  claim redone.history == start.history and redone.waiting == start.waiting

  // A history's last move decides its position.
  last = start.history.steps[start.history.steps.size - 1]
  prove redone.history.steps[start.history.steps.size - 1] == last
  prove redone.history.game == last.before.after(last.move)
}
