// A game as a conversation: it takes the lines that are typed, and returns the lines to print.
import ./game { Game, Move }
import ./help
import ./narration
import ./notation
import ./picture

pub type Session { game: Game, has_quit: Bool = false }

pub fn Session.new(game: Game) -> Session { Session { game } }

pub fn Session.is_over(self) -> Bool { @has_quit or @game.winner() is not none }

pub fn Session.map(self) -> Text { "\n{picture.draw(@game)}\n" }

pub fn Session.prompt(self) -> Text {
  side = @game.mover()
  "Turn {@game.builder(side).turns_spent + 1}. Your move, {side.title} ({picture.marker(side)})."
}

pub fn Session.respond(edit self, line: Str) -> Text? {
  command = line.trim().lower_ascii()
  match command {
    "" => none
    "quit" => {
      @has_quit = true
      none
    }
    "help" | "?" => help.commands()
    "rules" => help.rules()
    "map" => @map()
    else => {
      move = notation.parse(@game, command) catch mistake { return mistake.message }
      @play(move) catch refusal { narration.explain(refusal) }
    }
  }
}

fn Session.play(edit self, move: Move) -> Text {
  before = @game
  @game.play(move)
  "{narration.describe(before, move, @game)}\n{@map()}"
}

pub fn Session.farewell(self) -> Text {
  winner = @game.winner() else return "Tools down. The game is left unfinished."
  score = "{@game.builder(winner).stack} bricks to {@game.builder(winner.rival()).stack}"
  "{winner.title} wins, by {score}!"
}
