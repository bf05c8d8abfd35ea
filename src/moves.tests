import ./fixtures { game_after, lift, road }

test "a heavier load has fewer places to go" {
  game = game_after(road, [])
  expect routes(game, 3).map(destination) == [:a, :b, :d, :e, :wall]
  expect routes(game, 4) == [[:yard, :a]]
  expect routes(game, 5).is_empty()
}

test "a heavy load goes the long way round" {
  game = game_after([(:yard_a, :short), (:a_b, :short), (:yard_b, :medium)], [])
  expect routes(game, 3).has([:yard, :b])
  expect routes(game, 4).has([:yard, :a, :b])
}

test "a builder with too great a load can go back, lift or wade" {
  game = game_after(road, [:wheel([:yard, :a], 4), :wheel([:yard, :b], 1)])
  expect legal(game) == [:wheel([:a, :yard], 4), lift(:short, :yard_a), lift(:medium, :a_d), :wade]
}

test "planks that are alike make one move" { expect legal(game_after([], [])).size == 4 }
