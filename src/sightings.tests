import ./fixtures { game_after, road }

// Ruby stands at a in both, but with a different span in use.
const straight: Game = game_after(road, [:wheel([:yard, :a], 3)])
const doubled_back: Game = game_after(road, [:wheel([:yard, :a, :d, :a], 3)])

fn seen(game: Game, times: Int) -> Sightings {
  var sightings = Sightings.new()
  for _ in 0..times { sightings.add(game) }
  sightings
}

test "before a standoff, like positions count as repeats of each other" {
  times = each(0..10)
  expect seen(straight, times).repeats(straight) == times
  expect seen(straight, times).repeats(doubled_back) == times
}

test "in a standoff, only the very same position adds to the ten repeats" {
  times = each(10, 11, 50)
  expect seen(straight, times).repeats(straight) == 10 + times
  expect seen(straight, times).repeats(doubled_back) == 10
  expect seen(straight, times).repeats(game_after(road, [:wheel([:yard, :a], 2)])) == 0
}
