// A game as a conversation: it takes the lines that are typed, and returns the lines to print.
import ./computer { Level, after }
import ./game { Game, Move }
import ./help
import ./history { History }
import ./narration
import ./notation
import ./picture

pub table Player | level: Level? {
  human          | none
  easy           | :easy
  normal         | :normal
  hard           | :hard
}

pub type Session { history: History, ruby: Player, otto: Player, seed: Int, has_quit: Bool = false }
  // Neither builder changes hands during a game.
  claim every method { @ruby == old @ruby and @otto == old @otto }

pub fn Session.new(game: Game, ruby: Player, otto: Player, seed: Int) -> Session {
  claim result.game() == game
    and result.ruby == ruby
    and result.otto == otto
    and not result.has_quit

  Session { history: History.new(game), ruby, otto, seed }
}

fn Session.game(self) -> Game { @history.game }

// The level at which the computer plays this turn, or none if it's a person's.
pub fn Session.computer_level(self) -> Level? {
  claim (result is none) == match @game().mover() {
    :ruby => @ruby == :human
    :otto => @otto == :human
  }

  if @game().mover() == :ruby { @ruby.level } else { @otto.level }
}

pub fn Session.is_over(self) -> Bool {
  claim result == (@has_quit or @game().ruby.stack == 12 or @game().otto.stack == 12)

  @has_quit or @game().winner() is not none
}

pub fn Session.map(self) -> Text { "\n{picture.draw(@game())}\n" }

pub fn Session.prompt(self) -> Text {
  side = @game().mover()
  "Turn {@game().builder(side).turns_spent + 1}. Your move, {side.title} ({picture.marker(side)})."
}

pub fn Session.respond(edit self, line: Str) -> Text? {
  proved require not @is_over() and @computer_level() is none

  // A line either makes one fair move, or changes nothing but whether the player has quit.
  spec before = old self
  claim identical(self, Session { ..before, has_quit: @has_quit }) or any move: Move {
    before.game().refusal(move) is none and @game() == after(before.game(), move)
  }

  claim @has_quit == (line.trim().lower_ascii() == "quit")

  command = line.trim().lower_ascii()
  match command {
    "" => none
    "quit" => {
      @has_quit = true
      none
    }
    "help" | "?" => help.commands()
    "rules" => help.rules()
    "map" => @map()
    "moves" => narration.list_moves(@game())
    "history" => narration.list_history(@history)
    "hint" => "Try: {notation.write(@choose(:hard))}"
    else => {
      move = notation.parse(@game(), command) catch mistake { return mistake.message }
      @play(move) catch refusal { narration.explain(refusal) }
    }
  }
}

pub fn Session.play_computer(edit self, level: Level) -> Text {
  proved require not @is_over() and @computer_level() == level

  // The computer makes one move, by the same rules as a person.
  spec before = old self
  claim any move: Move {
    before.game().refusal(move) is none and @game() == after(before.game(), move)
  }

  claim not @has_quit

  @play(@choose(level)) catch _ { panic("the computer only chooses legal moves") }
}

fn Session.choose(self, level: Level) -> Move { @history.computer(@seed).choose(@game(), level) }

fn Session.play(edit self, move: Move) -> Text {
  claim succeeds == ((old @history.game).refusal(move) is none)
  claim if succeeds { @game() == after(old @history.game, move) } else { identical(self, old self) }
  claim @has_quit == old @has_quit

  before = @game()
  @history.play(move)

  // The map waits until a person has to move, unless they're only watching.
  story = narration.describe(before, move, @game())
  is_watched = @ruby != :human and @otto != :human
  if is_watched or @is_over() or @computer_level() is none { "{story}\n{@map()}" } else { story }
}

pub fn Session.farewell(self) -> Text {
  winner = @game().winner() else return "Tools down. The game is left unfinished."
  score = "{@game().builder(winner).stack} bricks to {@game().builder(winner.rival()).stack}"
  "{winner.title} wins, by {score}!"
}
