// A game as a conversation: it takes the lines that are typed, and returns the lines to print.
part session_spec

import ./computer { Computer, Level }
import ./game { Game, Move }
import ./help
import ./history { History, Step, fits }
import ./narration
import ./notation
import ./picture
import ./timber { Side }
import ./waiting { Undone, Waiting }

pub table Player | level: Level? {
  human          | none
  easy           | :easy
  normal         | :normal
  hard           | :hard
}

pub type Session {
  pub readonly history: History,
  pub readonly ruby: Player,
  pub readonly otto: Player,
  pub readonly seed: Int,
  pub readonly waiting: Waiting = Waiting.new(),
  has_quit: Bool = false,
}
  // Each undo took one move of a person, and then only the computer's. So forgetting the
  // replies never loses a person's move.
  claim every undone in @waiting.undos {
    is_by_a_person(undone.own, @ruby, @otto)
      and every reply in replies_in(undone) { not is_by_a_person(reply, @ruby, @otto) }
  }
  // Replies only ever go back in the game that they were made in.
  claim @waiting.belongs_to(@history.game)
  // Neither builder changes hands during a session, and its seed stays the same.
  claim every method {
    @ruby == old @ruby and @otto == old @otto and @seed == old @seed
  }

pub fn Session.new(game: Game, ruby: Player, otto: Player, seed: Int) -> Session {
  claim result.game() == game
    and result.ruby == ruby
    and result.otto == otto
    and not result.has_quit

  Session.resume(History.new(game), ruby, otto, seed)
}

pub fn Session.resume(take history: History, ruby: Player, otto: Player, seed: Int) -> Session {
  Session { history, ruby, otto, seed }
}

fn Session.game(self) -> Game { @history.game }

fn Session.player(self, side: Side) -> Player {
  claim result == match side {
    :ruby => @ruby
    :otto => @otto
  }

  if side == :ruby { @ruby } else { @otto }
}

pub fn Session.moves_made(self) -> Size { @history.steps.size }

// The level at which the computer plays this turn, or none if it's a person's or there isn't one.
pub fn Session.computer_level(self) -> Level? {
  claim (result is none)
    == (@is_won() or match @game().mover() {
      :ruby => @ruby == :human
      :otto => @otto == :human
    })

  if @is_won() { none } else { @player(@game().mover()).level }
}

fn Session.is_won(self) -> Bool {
  claim result == (@game().ruby.stack == 12 or @game().otto.stack == 12)

  @game().winner() is not none
}

fn Session.is_watched(self) -> Bool { @ruby != :human and @otto != :human }

// A person stays after a win, since they may want to take it back or save it.
pub fn Session.is_over(self) -> Bool {
  claim result == (@has_quit or (@is_won() and @ruby != :human and @otto != :human))

  @has_quit or (@is_won() and @is_watched())
}

pub fn Session.map(self) -> Text { "\n{picture.draw(@game())}\n" }

pub fn Session.prompt(self) -> Text {
  if @is_won() { return "Game over. Type undo, history, save or quit." }

  side = @game().mover()
  "Turn {@game().builder(side).turns_spent + 1}. Your move, {side.title} ({picture.marker(side)})."
}

// Answers any line but `save`, which main hands to the keeper, since a session touches no files.
pub fn Session.respond(edit self, line: Str) -> Text? {
  proved require not @is_over() and @computer_level() is none

  // Apart from undo and redo, a line either makes one fair move in place of the mover's next
  // waiting one, or leaves alone the game, its moves and those that are waiting.
  spec before = old self
  claim if line.trim().lower_ascii() == "undo" {
    is_undone(before, self)
  } else if line.trim().lower_ascii() == "redo" {
    is_redone(before, self)
  } else {
    identical(self, Session { ..before, has_quit: @has_quit }) or any move: Move {
      before.game().refusal(move) is none
        and @game() == before.game().after(move)
        and is_recorded(before, move, self)
        and is_replaced(before, self)
    }
  }

  // Whatever one person types, the other's moves keep waiting.
  claim every undone in before.waiting.undos {
    undone.own.before.mover() == before.game().mover()
      or any kept in @waiting.undos { kept.own == undone.own }
  }

  claim @has_quit == (line.trim().lower_ascii() == "quit")

  command = line.trim().lower_ascii()
  match command {
    "" => none
    "quit" => {
      @has_quit = true
      none
    }
    "help" | "?" => help.commands()
    "rules" => help.rules()
    "map" => @map()
    "history" => narration.list_history(@history)
    "undo" => @undo()
    _ if @is_won() => narration.explain(:game_over)
    "redo" => @redo()
    "moves" => narration.list_moves(@game())
    "hint" => "Try: {notation.write_for_hint(@game(), @choose(:hard))}"
    else => @play_typed(command)
  }
}

fn Session.play_typed(edit self, line: Str) -> Text {
  move = notation.parse(@game(), line) catch mistake { return mistake.message }
  side = @game().mover()
  @history.play(move) catch refusal { return narration.explain(refusal) }
  @waiting.give_way(side)
  @tell_last_move()
}

fn Session.undo(edit self) -> Text {
  claim is_undone(old self, self)

  // The computer can't replay the moves before the person has had a say.
  claim if self != old self { @computer_level() is none and @game().winner() is none }

  kept = @history.steps.find_last_where(step => @player(step.side()) == :human)
    else return "There's nothing to take back."
  taken_back = @history.steps.size - kept
  @waiting.take_back(edit @history, kept)
  "Took back {narration.move_count(taken_back)}.\n{@map()}"
}

fn Session.redo(edit self) -> Text {
  claim is_redone(old self, self)

  first = @moves_made()
  @waiting.put_back(edit @history) catch refusal { return narration.explain_redo(refusal) }

  var story = "Put back {narration.move_count(@moves_made() - first)}."
  for i in first..@moves_made() { story += "\n{narration.describe_step(@history, i)}" }
  @with_map(story)
}

pub fn Session.play_computer(edit self, level: Level) -> Text {
  proved require not @is_over() and @computer_level() == level

  // The computer makes one move, by the same rules as a person.
  spec before = old self
  claim any move: Move {
    before.game().refusal(move) is none
      and @game() == before.game().after(move)
      and is_recorded(before, move, self)
  }

  claim not @has_quit and @waiting == before.waiting

  @history.play(@choose(level)) catch _ { panic("the computer only chooses fair moves") }
  @tell_last_move()
}

fn Session.choose(self, level: Level) -> Move {
  Computer.watching(@history, @seed).choose(@game(), level)
}

fn Session.tell_last_move(self) -> Text {
  @with_map(narration.describe_step(@history, @moves_made() - 1))
}

// The map waits until a person has to move or someone wins, unless they're only watching.
fn Session.with_map(self, story: Str) -> Text {
  if @is_watched() or @computer_level() is none { "{story}\n{@map()}" } else { story }
}

pub fn Session.outcome(self) -> Text? {
  winner = try @game().winner()
  score = "{@game().builder(winner).stack} bricks to {@game().builder(winner.rival()).stack}"
  "{winner.title} wins, by {score}!"
}

pub fn Session.farewell(self) -> Text? {
  if @is_won() { none } else { "Tools down. The game is left unfinished." }
}
