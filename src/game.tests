import ./fixtures { game_after, lift, lift_from_rack, road, way_out }

test "the builders take turns, and Ruby starts" {
  expect game_after([], []).mover() == :ruby
  expect game_after([], [lift_from_rack(:short)]).mover() == :otto
  expect game_after([], [lift_from_rack(:short), lift_from_rack(:short)]).mover() == :ruby
}

test "a plank is laid beside its builder, across a gap that it reaches" {
  var game = game_after([], [lift_from_rack(:medium), lift_from_rack(:long)])
  expect game.play(:lay(:yard_c)) fails :too_short(:medium, :long)
  expect game.play(:lay(:a_d)) fails :out_of_reach
  expect game.play(lift_from_rack(:short)) fails :hands_full

  game.play(:lay(:yard_a))
  expect game.timber.lengths_at(:laid(:yard_a)) == [:medium]
  expect game.timber.carried_by(:ruby) is none
}

test "laying needs a plank, and room for it" {
  doubled = [(Gap.yard_a, Length.short), (:yard_a, :short)]
  expect game_after([], []).refusal(:lay(:yard_a)) == :hands_empty
  expect game_after(doubled, [lift_from_rack(:long), lift_from_rack(:long)]).refusal(:lay(:yard_a))
    == :already_doubled
}

test "the yard's winch reaches any plank that's there" {
  var game = game_after([(:e_wall, :short)], [])
  expect game.play(lift(:long, :e_wall)) fails :no_such_plank

  game.play(lift(:short, :e_wall))
  expect game.timber.carried_by(:ruby) == :short and game.timber.count_at(:laid(:e_wall)) == 0
}

test "a plank can't be taken out of the rival's hands" {
  game = game_after([], [lift_from_rack(:short)])
  expect game.refusal(:lift(Plank { length: :short, place: :carried(:ruby) })) == :in_use
}

test "a span that was laid stays in use while its builder fetches another plank" {
  var game =
    game_after([], [lift_from_rack(:short), lift_from_rack(:long), :lay(:yard_a), :lay(:yard_c)])
  game.play(lift_from_rack(:short))
  expect game.play(lift(:short, :yard_a)) fails :in_use
}

test "a builder gives up a span by lifting from it" {
  var game = game_after(
    [(:yard_a, :medium)],
    [lift_from_rack(:short), lift_from_rack(:long), :lay(:yard_a), :lay(:yard_c)],
  )
  game.play(lift(:short, :yard_a))
  expect game.refusal(lift(:medium, :yard_a)) is none
}

test "a span that both builders use can't be lifted from" {
  game =
    game_after([], [lift_from_rack(:short), lift_from_rack(:long), :lay(:yard_a), :lay(:yard_a)])
  expect game.refusal(lift(:short, :yard_a)) == :in_use
}

test "one turn takes a load along a whole road, and stacks it" {
  game = game_after(road, [:wheel(way_out, 3)])
  expect game.ruby
    == Builder { spot: :wall, pile: 9, stack: 3, span_in_use: :e_wall, turns_spent: 1 }
}

test "the weakest span limits the load" {
  game = game_after(road, [])
  expect game.refusal(:wheel(way_out, 4)) == :too_heavy(:a_d, 3)
  expect game.refusal(:wheel([:yard, :a], 4)) is none
  expect game.refusal(:wheel([:yard, :c], 0)) == :no_span(:yard_c)
}

test "a barrow is only loaded in the yard, with six bricks at most" {
  var game = game_after(road + [(:yard_a, :long)], [])
  expect game.play(:wheel([:yard, :a], each(-1, 7))) fails :load_out_of_range(6)

  game.play(:wheel([:yard, :a], 6))
  game.play(lift_from_rack(:long))
  expect game.play(:wheel([:a, :d], 3)) fails :load_is_fixed(6)

  game.play(:wheel([:a, :yard], 6))
  expect game.ruby.pile == 12 and game.ruby.barrow == 0
}

test "a route starts at the barrow, goes gap by gap, and ends somewhere else" {
  game = game_after(road, [])
  expect game.refusal(:wheel([], 1)) == :not_a_journey
  expect game.refusal(:wheel([:yard], 1)) == :not_a_journey
  expect game.refusal(:wheel([:e, :wall], 1)) == :not_a_journey
  expect game.refusal(:wheel([:yard, :a, :yard], 1)) == :not_a_journey
  expect game.refusal(:wheel([:yard, :wall], 1)) == :not_neighbors(:yard, :wall)
}

test "a barrow on a support blocks it" {
  game = game_after(road, [:wheel([:yard, :a, :d], 3)])
  expect game.refusal(:wheel(way_out, 3)) == :blocked(:d)
}

test "the last span crossed is in use, but the rest of the way back can be carried off" {
  var game = game_after(road, [:wheel(way_out, 3)])
  expect game.play(lift(:short, :e_wall)) fails :in_use

  game.play(lift(:medium, :a_d))
  expect game.play(:wheel(way_out.reversed(), 0)) fails :no_span(:a_d)
}

test "out on the site, a builder only reaches the gaps beside them" {
  game = game_after(road, [:wheel([:yard, :a], 1), :wheel([:yard, :b], 1)])
  expect game.refusal(lift(:medium, :a_d)) is none
  expect game.refusal(lift(:medium, :d_e)) == :out_of_reach
  expect game.refusal(lift_from_rack(:long)) == :out_of_reach
}

test "the first full stack wins, and ends the game" {
  var game = game_after(road, [])
  for load in [3, 3, 3, 1] {
    for _ in Side.all { game.play(:wheel(way_out, load)) }
    for _ in Side.all { game.play(:wheel(way_out.reversed(), 0)) }
  }

  expect game.winner() is none
  expect game.play(:wheel(way_out, 3)) fails :load_out_of_range(2)

  game.play(:wheel(way_out, 2))
  expect game.winner() == :ruby
  expect game.play(:wheel(way_out, 2)) fails :game_over
}

test "a wader's bricks go back on the pile, and their plank goes on the rack" {
  var game = game_after(road, [:wheel([:yard, :a, :d], 3), lift(:short, :yard_a)])
  for move in [lift(:medium, :d_e), :lay(:yard_a), :wade] { game.play(move) }
  expect game.ruby == Builder { turns_spent: 5 }
  expect game.timber.lengths_at(:rack) == [:medium, :long, :long]
}

test "the rival has three turns in a row while a builder wades" {
  wader = each(Side.all)
  var game = game_after(
    [],
    if wader == :ruby {
      []
    } else {
      [lift_from_rack(:short), lift_from_rack(:long), :lay(:yard_a)]
    },
  )
  game.play(:wade)
  for move in [lift_from_rack(:medium), :lay(:yard_b), lift_from_rack(:medium)] {
    expect game.mover() == wader.rival()
    game.play(move)
  }

  expect game.mover() == wader
}

test "when both wade, they come back in the order that they left" {
  expect game_after([], [:wade, :wade]).mover() == :ruby
}
