// The only module that reads lines or prints.
import cli
import io
import ./game { Game }
import ./help
import ./keeper { Keeper }
import ./layout
import ./narration
import ./notation
import ./record
import ./session { Player, Session }

// Planks Across the Mud: a wheelbarrow race over a shared handful of planks.
data Options {
  seed: Int?,         // play on the site with this number, and not on a random one
  ruby: Player?,      // who plays Ruby, who goes first; in a new game, human by default
  otto: Player?,      // who plays Otto; in a new game, normal by default
  resume: cli.File?,  // carry on with the game that was saved in this file
} where seed is none or resume is none, "--seed can't be used with --resume"

Options is cli.Cli {
  ruby as "--ruby", otto as "--otto", resume as "--resume FILE"
}

// Files are only written whole, by the calls that never leave a part of one.
claim never uses files except [
  io.read,
  io.exists,
  io.stdin,
  io.Reader.read_line,
  io.save_new,
  io.update,
]

// No write waits more than a second for another game, which may have been suspended.
claim before io.save_new(wait: wait) { wait <= 1s }
claim before io.update(wait: wait) { wait <= 1s }

// A random seed is kept short, so that it's easy to type again.
const random_seeds = 100_000

fn say(message: Text?) {
  if message is some(text) { Console.print(text) }
}

fn answer(edit session: Session, edit keeper: Keeper, line: Str) -> Text? {
  proved require not session.is_over() and session.computer_level() is none

  name = notation.file_to_save(line) else return session.respond(line)
  keeper.save(name, record.write(session))
}

fn run(edit session: Session, take keeper: Keeper) {
  var input = io.stdin()
  Console.print(session.map())
  say(session.outcome())
  while not session.is_over() {
    moves_before = session.moves_made()
    reply = if session.computer_level() is some(level) {
      session.play_computer(level)
    } else {
      Console.print(session.prompt())
      line = input.read_line() else break
      answer(edit session, edit keeper, line.utf8_lossy())
    }

    // A move, undo or redo is saved before it's told, so stopping can't lose one that was seen.
    has_changed = session.moves_made() != moves_before
    warning = if has_changed { keeper.update(() => record.write(session)) } else { none }
    say(reply)
    say(warning)
    if has_changed { say(session.outcome()) }
  }

  say(session.farewell())
}

fn start(options: Options) {
  seed = options.seed else Random.below(random_seeds)
  game = Game.new(layout.from_seed(seed))
  var session = Session.new(game, options.ruby else :human, options.otto else :normal, seed)
  Console.print(help.welcome(seed))
  run(edit session, Keeper.new())
}

fn resume(file: cli.File, options: Options) {
  saved = io.read(file.path())
  var session = record.read(saved.utf8_lossy(), options.ruby, options.otto)
  Console.print(help.welcome(session.seed))
  Console.print("Resumed {file.text()} after {narration.move_count(session.moves_made())}.")
  run(edit session, Keeper.resume(file.text(), file.path(), saved))
}

fn main() -> u8 {
  options = cli.read<Options>("planks") catch e { return cli.report(e) }
  (if options.resume is some(file) { resume(file, options) } else { start(options) }) catch e {
    return io.report(2, "planks: {e}")
  }

  0
}
