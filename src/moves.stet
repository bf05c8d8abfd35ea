// Finds the moves that are open to the mover. It only proposes them, and the rules decide.
import ./game { Game, Move, full_barrow }
import ./site { Gap, Spot }

// Returns a shortest route to each spot that the mover can wheel these bricks to.
pub fn routes(game: Game, bricks: Int) -> List<List<Spot>> {
  var found: List<List<Spot>> = [[game.builder(game.mover()).spot]]
  var explored = 0
  while explored < found.size {
    from = destination(found[explored])
    for gap in Gap.all {
      to = gap.across_from(from) else continue
      is_new = found.all(route => destination(route) != to)
      if is_new and game.step_refusal(from, to, bricks) is none {
        found.push(found[explored] + [to])
      }
    }

    explored += 1
  }

  found.split_off(1)
}

pub fn destination(route: [Spot]) -> Spot { route.last() else panic("a route has a start") }

// The moves that a player is shown: every fair lift, lay and wade, but only one shortest route for
// each load and destination. The heaviest loads come first.
pub fn listed(game: Game) -> List<Move> {
  claim every move in result { game.refusal(move) is none }
  claim if game.winner() is none { result.has(:wade) }

  var moves = List<Move>()
  for bricks in reverse 0..=full_barrow {
    if game.load_refusal(bricks) is not none { continue }
    for route in take routes(game, bricks) { moves.push(:wheel(route, bricks)) }
  }

  for plank in game.timber.planks { moves.push_unique(:lift(plank)) }
  for gap in Gap.all { moves.push(:lay(gap)) }
  moves.push(:wade)

  moves.retain(move => game.refusal(move) is none)
  moves
}

// Lists a move for every position that the mover can reach. Routes to one spot differ only in the
// span that they leave in use, so after the `listed` moves come the shortest routes that end over
// each other span.
pub fn to_every_position(game: Game) -> List<Move> {
  claim every move in result { game.refusal(move) is none }

  shortest = listed(game)
  var unlisted = List<Move>()
  for move in shortest {
    :wheel(route, bricks) = move else continue
    for gap in Gap.all {
      to = gap.across_from(destination(route)) else continue
      longer: Move = :wheel(route + [to], bricks)
      if game.refusal(longer) is none and not shortest.has(longer) { unlisted.push(longer) }
    }
  }

  shortest + unlisted
}
