// A session as plain text. Reading one plays its moves, so the rules judge each of them.
import system
import ./game { Game }
import ./history { History }
import ./layout
import ./narration
import ./notation { Mistake }
import ./session { Player, Session }
import ./timber { Side }

pub data BadLine { number: Int, reason: Text }

pub BadLine is Shown {
  fn text(self) -> LogLine { "line {@number}: {system.unquoted_line(@reason)}" }
}

const title = "planks record"

pub fn write(session: Session) -> Text {
  var text = "{title}\nseed {session.seed}\nruby {session.ruby.name}\notto {session.otto.name}\n"
  for step in session.history.steps { text.add("{notation.write_with_route(step.move)}\n") }
  text
}

// `ruby` and `otto` replace the record's players.
pub fn read(text: Str, ruby: Player? = none, otto: Player? = none) -> Session {
  // The game starts on the seed's site, and History's own claim covers every move from there.
  claim if succeeds {
    result.history.game_after(0) == Game.new(layout.from_seed(result.seed))
  }

  claim if succeeds and ruby is some(player) { result.ruby == player }
  claim if succeeds and otto is some(player) { result.otto == player }

  var lines = Lines { all: text.lower_ascii().lines().map(line => Text(line)) }
  if lines.next() != title { fail lines.bad("Expected: {title}") }

  seed = lines.value_of("seed")?.to_int() else fail lines.bad("Expected a seed, as in: seed 1")
  recorded_ruby = lines.player(:ruby)
  recorded_otto = lines.player(:otto)

  var history = History.new(Game.new(layout.from_seed(seed)))
  while lines.next() is some(line) {
    if history.game.winner() is not none { fail lines.bad(narration.explain(:game_over)) }

    move = notation.parse(history.game, line) catch mistake {
      fail lines.bad(
        if mistake == :unknown_command { "That isn't a move." } else { mistake.message }
      )
    }

    history.play(move) catch refusal { fail lines.bad(narration.explain(refusal)) }
  }

  Session.resume(history, ruby else recorded_ruby, otto else recorded_otto, seed)
}

// `number` is that of the line that was last asked for, even if it was missing.
type Lines { all: List<Text>, number: Size = 0 }

// Returns the next line that isn't blank, without its spare spaces.
fn Lines.next(edit self) -> Text? {
  loop {
    @number += 1
    line = try @all.get(@number - 1)
    if not line.is_blank() { return line.words().list().join(" ") }
  }
}

fn Lines.bad(self, reason: Str) -> BadLine { BadLine { number: @number, reason } }

fn Lines.value_of(edit self, name: Str) -> Text? {
  line = try @next()
  line.strip_prefix("{name} ")
}

fn Lines.player(edit self, side: Side) -> Player {
  if @value_of(side.name) is some(name) and Player.from_name(name) is some(player) { return player }
  fail @bad("Expected {side.name} and a player: human, easy, normal or hard.")
}
