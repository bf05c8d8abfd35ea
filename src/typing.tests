// Helpers for the tests that type lines into a session.
import ./fixtures { game_after, road }
import ./history { Step }
import ./session { Player, Session }

pub fn against(otto: Player) -> Session { Session.new(game_after(road, []), :human, otto, seed: 0) }

pub fn check_refused(edit session: Session, line: Str, reason: Str) {
  before = session
  expect session.respond(line) == reason
  expect session == before
}

pub fn let_computer_play(edit session: Session) {
  while session.computer_level() is some(level) { _ = session.play_computer(level) }
}

// The computer takes its turns after each line.
pub fn after_typing(take session: Session, lines: [Str]) -> Session {
  for line in lines {
    _ = session.respond(line)
    let_computer_play(edit session)
  }

  session
}

// The moves that wait from each undo, with the latest undo's last.
pub fn waiting_steps(session: Session) -> List<List<Step>> {
  session.waiting.undos.map(undone => [undone.own] + (undone.replies?.steps else []))
}
