import ./fixtures { game_after, lift, lift_from_rack }

test "the builders take turns, and Ruby starts" {
  expect game_after([], []).mover() == :ruby
  expect game_after([], [lift_from_rack(:short)]).mover() == :otto
  expect game_after([], [lift_from_rack(:short), lift_from_rack(:short)]).mover() == :ruby
}

test "a plank is laid beside its builder, across a gap that it reaches" {
  var game = game_after([], [lift_from_rack(:medium), lift_from_rack(:long)])
  expect game.play(:lay(:yard_c)) fails :too_short(:medium, :long)
  expect game.play(:lay(:a_d)) fails :out_of_reach
  expect game.play(lift_from_rack(:short)) fails :hands_full

  game.play(:lay(:yard_a))
  expect game.timber.lengths_at(:laid(:yard_a)) == [:medium]
  expect game.timber.carried_by(:ruby) is none
}

test "laying needs a plank, and room for it" {
  doubled = [(Gap.yard_a, Length.short), (:yard_a, :short)]
  expect game_after([], []).refusal(:lay(:yard_a)) == :hands_empty
  expect game_after(doubled, [lift_from_rack(:long), lift_from_rack(:long)]).refusal(:lay(:yard_a))
    == :already_doubled
}

test "the yard's winch reaches any plank that's there" {
  var game = game_after([(:e_wall, :short)], [])
  expect game.play(lift(:long, :e_wall)) fails :no_such_plank

  game.play(lift(:short, :e_wall))
  expect game.timber.carried_by(:ruby) == :short and game.timber.count_at(:laid(:e_wall)) == 0
}

test "a plank can't be taken out of the rival's hands" {
  game = game_after([], [lift_from_rack(:short)])
  expect game.refusal(:lift(Plank { length: :short, place: :carried(:ruby) })) == :in_use
}

test "a span that was laid stays in use while its builder fetches another plank" {
  var game =
    game_after([], [lift_from_rack(:short), lift_from_rack(:long), :lay(:yard_a), :lay(:yard_c)])
  game.play(lift_from_rack(:short))
  expect game.play(lift(:short, :yard_a)) fails :in_use
}

test "a builder gives up a span by lifting from it" {
  var game = game_after(
    [(:yard_a, :medium)],
    [lift_from_rack(:short), lift_from_rack(:long), :lay(:yard_a), :lay(:yard_c)],
  )
  game.play(lift(:short, :yard_a))
  expect game.refusal(lift(:medium, :yard_a)) is none
}

test "a span that both builders use can't be lifted from" {
  game =
    game_after([], [lift_from_rack(:short), lift_from_rack(:long), :lay(:yard_a), :lay(:yard_a)])
  expect game.refusal(lift(:short, :yard_a)) == :in_use
}
