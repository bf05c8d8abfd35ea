// Which moves are fair, for the claims in game.stet. This says the rules a second time on purpose.
// It reads only plain fields and has its own numbers, so that one slip can't change both versions.
import ./game { Builder, Game, Move }
import ./site { Gap, Length, Spot }
import ./timber { Place, Plank, Side }

pub spec fn is_fair(game: Game, side: Side, move: Move) -> Bool {
  (me, rival) = if side == :ruby { (game.ruby, game.otto) } else { (game.otto, game.ruby) }
  if me.stack == 12 or rival.stack == 12 { return false }

  match move {
    :wheel(route, bricks) =>
      is_fair_load(me, bricks) and is_fair_route(game, me, rival, route, bricks)
    :lift(plank) => game.timber.planks.has(plank)
      and planks_at(game, :carried(side)) == 0
      and can_reach(me.spot, plank.place)
      and not (plank.place is :laid(gap) and rival.span_in_use == gap)
    :lay(gap) => is_beside(me.spot, gap)
      and planks_at(game, :laid(gap)) < 2
      and any plank in game.timber.planks {
        plank.place == :carried(side) and is_long_enough(plank, game.timber.gap_lengths[Int(gap)])
      }
    :wade => true
  }
}

spec fn is_fair_load(me: Builder, bricks: Int) -> Bool {
  if me.spot == :yard { 0 <= bricks <= 6 and bricks <= me.pile } else { bricks == me.barrow }
}

spec fn is_fair_route(game: Game, me: Builder, rival: Builder, route: [Spot], bricks: Int) -> Bool {
  route.size >= 2
    and route[0] == me.spot
    and route[route.size - 1] != me.spot
    and every i in 1..route.size { is_fair_step(game, rival, route[i - 1], route[i], bricks) }
}

pub spec fn is_fair_step(game: Game, rival: Builder, from: Spot, to: Spot, bricks: Int) -> Bool {
  (to is :yard | :wall or to != rival.spot) and from != to and any gap: Gap {
    is_beside(from, gap) and is_beside(to, gap) and bears(game, gap, bricks)
  }
}

spec fn bears(game: Game, gap: Gap, bricks: Int) -> Bool {
  planks = planks_at(game, :laid(gap))
  planks > 0 and match game.timber.gap_lengths[Int(gap)] {
    :short => bricks <= 4 * planks
    :medium => bricks <= 3 * planks
    :long => bricks <= 2 * planks
  }
}

// The yard has the rack and the winch. Nobody reaches into a builder's hands.
spec fn can_reach(spot: Spot, place: Place) -> Bool {
  match place {
    :rack => spot == :yard
    :laid(gap) => spot == :yard or is_beside(spot, gap)
    :carried(_) => false
  }
}

spec fn is_long_enough(plank: Plank, gap: Length) -> Bool {
  match gap {
    :short => true
    :medium => plank.length != :short
    :long => plank.length == :long
  }
}

spec fn is_beside(spot: Spot, gap: Gap) -> Bool { spot == gap.from or spot == gap.to }

spec fn planks_at(game: Game, place: Place) -> Int {
  game.timber.planks.count(plank => plank.place == place)
}
