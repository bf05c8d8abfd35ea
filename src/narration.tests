import ./fixtures { game_after, lift, lift_from_rack, road }

test "each kind of move is told" {
  story: List<(Move, Text)> = [
    (lift_from_rack(:long), "Ruby takes a long plank from the rack."),
    (
      :wheel([:yard, :a, :d, :e, :wall], 3),
      "Otto wheels 3 bricks along yard-a-d-e-wall, and stacks the load!",
    ),
    (:lay(:yard_a), "Ruby doubles yard-a, which now bears 8 bricks."),
    (:wheel([:wall, :e], 0), "Otto wheels an empty barrow along wall-e."),
    (lift(:medium, :d_e), "Ruby winches in a medium plank from d-e."),
    (lift(:short, :e_wall), "Otto lifts a short plank from e-wall."),
    (:wheel([:yard, :a], 1), "Ruby wheels 1 brick along yard-a."),
    (:lay(:e_f), "Otto lays a plank across e-f, which now bears 4 bricks."),
    (
      :wheel([:a, :yard], 1),
      "Ruby wheels 1 brick along a-yard, and tips the load back on the pile.",
    ),
    (:wade, "Otto wades back to the yard, at a cost of 3 turns."),
    (:wheel([:yard, :a], 6), "Ruby wheels 6 bricks along yard-a."),
    (
      :wade,
      "Ruby wades back to the yard, at a cost of 3 turns. The load goes on the pile. The plank goes on the rack.",
    ),
  ]
  var game = game_after(road, [])
  for (move, told) in story {
    before = game
    game.play(move)
    expect describe(before, move, game) == told
  }
}

expect [0, 1, 2, 10_000].map(move_count) == ["0 moves", "1 move", "2 moves", "10000 moves"]
expect explain(:too_heavy(:a_d, 3)) == "The span a-d only bears 3 bricks."
expect explain(:too_short(:short, :long)) == "A short plank can't reach across a long gap."

test "the list of moves has the heaviest loads, and the cost of wading" {
  expect list_moves(game_after(road[..2], [])).lines() == [
    "  wheel a 4 (or fewer)     wheel d 3 (or fewer)     lift yard-a short",
    "  lift rack short          lift a-d medium          lift rack medium",
    "  lift rack long           wade (costs 3 turns)",
  ]
}
