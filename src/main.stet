// The only module that reads or prints.
import cli
import io
import ./game { Game }
import ./help
import ./layout
import ./session { Player, Session }

// Planks Across the Mud: a wheelbarrow race over a shared handful of planks.
data Options {
  seed: Int?,              // play on the site with this number, and not on a random one
  ruby: Player = :human,   // who plays Ruby, who goes first
  otto: Player = :normal,  // who plays Otto
}

Options is cli.Cli { ruby as "--ruby", otto as "--otto" }

// A random seed is kept short, so that it's easy to type again.
const random_seeds = 100_000

fn say(message: Text?) {
  if message is some(text) { Console.print(text) }
}

fn run(edit session: Session) {
  var input = io.stdin()
  Console.print(session.map())
  say(session.outcome())
  while not session.is_over() {
    moves_before = session.moves_made()
    if session.computer_level() is some(level) {
      Console.print(session.play_computer(level))
    } else {
      Console.print(session.prompt())
      line = input.read_line() else break
      say(session.respond(line.utf8_lossy()))
    }

    if session.moves_made() != moves_before { say(session.outcome()) }
  }

  say(session.farewell())
}

fn main() -> u8 {
  options = cli.read<Options>("planks") catch e { return cli.report(e) }
  seed = options.seed else Random.below(random_seeds)
  var session = Session.new(Game.new(layout.from_seed(seed)), options.ruby, options.otto, seed)
  Console.print(help.welcome(seed))
  run(edit session) catch e { return io.report(2, "planks: {e}") }

  0
}
