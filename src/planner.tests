import ./fixtures { game_after, lift, lift_from_rack, random_game, road, timber_with }
import ./game { Move }

test "a finished road takes one turn, and each missing span takes three more" {
  expect crossing_time(timber_with(road), :yard, 3, none) == turn
  expect crossing_time(timber_with([(:a_d, :long)]), :d, 2, none) == 4 * turn
  expect crossing_time(timber_with([]), :yard, 2, none) == 10 * turn
}

test "a greedy load needs doubled spans, and goes round the long gaps" {
  timber = timber_with([(:a_d, :long), (:a_d, :long)])
  expect crossing_time(timber, :d, 4, none) == 6 * turn
  expect crossing_time(timber, :d, 6, none) == 11 * turn
}

test "a builder with no plank at hand that's long enough has a detour" {
  expect crossing_time(timber_with([]), :d, 2, none) == 7 * turn
  expect crossing_time(timber_with([(:yard_c, :long)]), :d, 2, none) == 7 * turn
}

test "a plank that fits the next gap saves a turn" {
  expect crossing_time(timber_with([]), :d, 2, :long) == 3 * turn
}

test "the way back is never slower than wading" {
  expect return_time(timber_with(road)) == turn
  expect return_time(timber_with([])) == 3 * turn
}

test "a delivery brings the finish closer, and a theft sets it back" {
  delivery: Move = :wheel([:yard, :a, :d, :e, :wall], 3)
  left_alone = time_to_finish(game_after(road, [delivery, lift_from_rack(:long)]), :ruby)
  expect left_alone < time_to_finish(game_after(road, []), :ruby)
  expect left_alone < time_to_finish(game_after(road, [delivery, lift(:medium, :a_d)]), :ruby)
}

test "there's always a plan" (seed: Int, turns: u8, side: Side) {
  expect 0 <= time_to_finish(random_game(seed, turns), side) < 60 * turn
}
