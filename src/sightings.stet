// The positions that the computer has seen, and how much of a repeat another would be.
import ./game { Builder, Game }
import ./site { Gap, Length }
import ./timber { Side }

// What has to change for a game to be getting anywhere. Positions that share it are alike. Carried
// planks count, or wading to be rid of a useless one would look no different from wheeling it back
// to the yard.
data Likeness {
  planks_laid: List<Int>,
  planks_carried: List<Length?>,
  builders: List<Builder>,
  mover: Side,
}

fn Likeness.of(game: Game) -> Likeness {
  Likeness {
    planks_laid: Gap.all.map(gap => game.timber.count_at(:laid(gap))),
    planks_carried: Side.all.map(side => game.timber.carried_by(side)),
    builders: Side.all.map(side => Builder {
      ..game.builder(side),
      span_in_use: none,
      turns_spent: 0,
    }),
    mover: game.mover(),
  }
}

// Compares all that the rules depend on. Turns only matter by how far one builder is ahead.
fn is_same_position(one: Game, other: Game) -> Bool {
  one.timber == other.timber and lead(one) == lead(other) and Side.all.all(side => {
    Builder { ..one.builder(side), turns_spent: 0 }
      == Builder { ..other.builder(side), turns_spent: 0 }
  })
}

fn lead(game: Game) -> Int { game.ruby.turns_spent - game.otto.turns_spent }

// Like positions only come up this often in a standoff, where the moves that avoid them lose.
const standoff_repeats = 10

pub type Sightings { by_likeness: Map<Likeness, List<Game>> = Map() }

pub fn Sightings.new() -> Sightings { Sightings {} }

pub fn Sightings.add(edit self, game: Game) {
  @by_likeness.get_or_insert(Likeness.of(game), []).push(game)
}

// Each like position counts as a repeat, until there's a standoff. The way out of one may differ
// from a repeat only by a plank's length or a span in use, so then only the very same position
// counts. That count goes on top of `standoff_repeats`, or a position in a standoff could look
// fresher than one whose like has only come up a few times.
pub fn Sightings.repeats(self, game: Game) -> Int {
  alike = @by_likeness.get(Likeness.of(game)) else return 0
  if alike.size < standoff_repeats { return alike.size }

  standoff_repeats + alike.count(seen => is_same_position(seen, game))
}
