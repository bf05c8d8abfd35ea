import ./fixtures { game_after, lift, random_game, road }

test "a heavier load has fewer places to go" {
  game = game_after(road, [])
  expect routes(game, 3).map(destination) == [:a, :b, :d, :e, :wall]
  expect routes(game, 4) == [[:yard, :a]]
  expect routes(game, 5).is_empty()
}

test "a heavy load goes the long way round" {
  game = game_after([(:yard_a, :short), (:a_b, :short), (:yard_b, :medium)], [])
  expect routes(game, 3).has([:yard, :b])
  expect routes(game, 4).has([:yard, :a, :b])
}

test "a builder with too great a load can go back, lift or wade" {
  game = game_after(road, [:wheel([:yard, :a], 4), :wheel([:yard, :b], 1)])
  expect listed(game) == [:wheel([:a, :yard], 4), lift(:short, :yard_a), lift(:medium, :a_d), :wade]
}

test "planks that are alike make one move" { expect listed(game_after([], [])).size == 4 }

test "a route that isn't listed may double back, or go the long way round" {
  game = game_after([(:yard_a, :short), (:a_b, :short), (:yard_b, :medium)], [])
  found = to_every_position(game).filter(move => move is :wheel(_, 3 | 4))
  expect found.filter(move => not listed(game).has(move))
    == [:wheel([:yard, :a, :b, :a], 4), :wheel([:yard, :a, :b], 3), :wheel([:yard, :b, :a], 3)]
}

// Every way to wheel these bricks over at most eight gaps, which is enough to visit each spot and
// go one further.
fn walks(game: Game, bricks: Int, route: List<Spot>) -> List<List<Spot>> {
  var found: List<List<Spot>> = [route]
  if route.size > 8 { return found }

  for to in Spot.all {
    if game.step_refusal(destination(route), to, bricks) is none {
      found += walks(game, bricks, route + [to])
    }
  }

  found
}

test "for any fair route, one that's no longer is found with the same ending" (
  seed: Int,
  turns: u8,
) {
  game = random_game(seed, turns)
  found = to_every_position(game)
  for bricks in 0..=6 {
    for route in walks(game, bricks, [game.builder(game.mover()).spot]) {
      if game.refusal(:wheel(route, bricks)) is not none { continue }
      expect found.count(move => {
        move is :wheel(way, load)
          and load == bricks
          and way.last_items(2) == route.last_items(2)
          and way.size <= route.size
      }) == 1
    }
  }
}
