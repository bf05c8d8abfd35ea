import ./fixtures { game_after, lift, lift_from_rack, random_game, road }

test "every listed move reads back as it's written" (seed: Int, turns: u8) {
  game = random_game(seed, turns)
  for move in moves.listed(game) { expect parse(game, write_without_route(move)) == move }
}

test "a hint reads back as its move, and only has a route if that isn't listed" (
  seed: Int,
  turns: u8,
) {
  game = random_game(seed, turns)
  for move in moves.to_every_position(game) {
    expect parse(game, write_for_hint(game, move)) == move
  }

  for move in moves.listed(game) {
    expect write_for_hint(game, move) == write_without_route(move)
  }
}

test "a gap can be spelled in several ways" {
  spelling = each("yard-a", "a-yard", "yard  a", "y-a", "ya", "ay")
  expect parse(game_after(road, []), "lay {spelling}") == :lay(:yard_a)
}

test "a route is found, unless it's spelled out" {
  line = each("wheel d 2", "wheel a d 2", "wheel yard a d 2")
  expect parse(game_after(road, []), line) == :wheel([:yard, :a, :d], 2)
  expect parse(game_after(road, []), "wheel b a d 2") == :wheel([:yard, :b, :a, :d], 2)
}

test "a route can have hyphens" {
  game = game_after(road, [])
  line = each("wheel yard-a-d 2", "wheel y-a-d 2", "wheel a-d 2", "wheel yard-a d 2")
  expect parse(game, line) == :wheel([:yard, :a, :d], 2)
  expect parse(game, "wheel yard-a-d-a 2") == :wheel([:yard, :a, :d, :a], 2)
  expect game.refusal(parse(game, "wheel a -2")) == :load_out_of_range(6)
  for rest in ["- 2", "a- 2", "-a 2", "a--d 2", "a - d 2", "a-z 2", "a-2"] {
    expect parse(game, "wheel {rest}") fails :bad_wheel
  }
}

test "the load only has to be given in the yard" {
  expect parse(game_after(road, []), "wheel wall") fails :no_load

  game = game_after(road, [:wheel([:yard, :a], 3), lift_from_rack(:long)])
  expect parse(game, "wheel w") == :wheel([:a, :d, :e, :wall], 3)
}

test "a journey that can't be made is refused for its real reason" {
  game = game_after(road, [])
  expect game.refusal(parse(game, "wheel wall 4")) == :too_heavy(:a_d, 3)
  expect game.refusal(parse(game, "wheel c 1")) == :no_span(:yard_c)
  expect game.refusal(parse(game, "wheel a 9223372036854775807")) == :load_out_of_range(6)
  expect parse(game, "wheel f 1") fails :no_road
}

test "the longest plank is lifted, unless another is named" {
  game = game_after([(:yard_a, :short), (:yard_a, :long)], [])
  expect parse(game, "lift ya") == lift(:long, :yard_a)
  expect parse(game, "lift yard a short") == lift(:short, :yard_a)
  expect parse(game, "lift rack medium") == lift_from_rack(:medium)
  expect parse(game, "lift a-d") fails :nothing_there
}

test "nonsense is explained" {
  game = game_after(road, [])
  for line in ["", "dance", "wade on"] { expect parse(game, line) fails :unknown_command }
  for rest in ["", "3", "z 3", "a three", "3 a", "a 99999999999999999999"] {
    expect parse(game, "wheel {rest}") fails :bad_wheel
  }

  for rest in ["", "long", "a", "a-", "a-f", "a-d-e", "é", "a d e"] {
    expect parse(game, "lift {rest}") fails :bad_lift
    expect parse(game, "lay {rest}") fails :bad_lay
  }
}

test "a file's name is the rest of the line" {
  expect file_to_save(" SAVE\t My  Game.txt ") == "My  Game.txt"
  expect file_to_save("save save") == "save"
  expect file_to_save(each("save", " Save ")) == ""
  expect file_to_save(each("", "saved", "savegame.txt", "wade save", "ééé")) is none
}
