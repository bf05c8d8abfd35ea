// The only module that reads lines or prints.
import cli
import io
import ./game { Game }
import ./help
import ./keeper { Keeper }
import ./layout
import ./notation
import ./record
import ./session { Player, Session }

// Planks Across the Mud: a wheelbarrow race over a shared handful of planks.
data Options {
  seed: Int?,              // play on the site with this number, and not on a random one
  ruby: Player = :human,   // who plays Ruby, who goes first
  otto: Player = :normal,  // who plays Otto
}

Options is cli.Cli { ruby as "--ruby", otto as "--otto" }

// A random seed is kept short, so that it's easy to type again.
const random_seeds = 100_000

fn say(message: Text?) {
  if message is some(text) { Console.print(text) }
}

fn answer(edit session: Session, edit keeper: Keeper, line: Str) -> Text? {
  proved require not session.is_over() and session.computer_level() is none

  name = notation.file_to_save(line) else return session.respond(line)
  keeper.save(name, record.write(session))
}

fn run(edit session: Session, take keeper: Keeper) {
  var input = io.stdin()
  Console.print(session.map())
  say(session.outcome())
  while not session.is_over() {
    moves_before = session.moves_made()
    reply = if session.computer_level() is some(level) {
      session.play_computer(level)
    } else {
      Console.print(session.prompt())
      line = input.read_line() else break
      answer(edit session, edit keeper, line.utf8_lossy())
    }

    // A move or an undo is saved before it's told, so that stopping can't lose one that was seen.
    has_changed = session.moves_made() != moves_before
    warning = if has_changed { keeper.update(() => record.write(session)) } else { none }
    say(reply)
    say(warning)
    if has_changed { say(session.outcome()) }
  }

  say(session.farewell())
}

fn main() -> u8 {
  options = cli.read<Options>("planks") catch e { return cli.report(e) }
  seed = options.seed else Random.below(random_seeds)
  var session = Session.new(Game.new(layout.from_seed(seed)), options.ruby, options.otto, seed)
  Console.print(help.welcome(seed))
  run(edit session, Keeper.new()) catch e { return io.report(2, "planks: {e}") }

  0
}
