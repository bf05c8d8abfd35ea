import ./fixtures { opening, random_history }
import ./moves

// Some of its routes take a step more than the shortest, and so may double back.
fn random_session(seed: Int, turns: Int, ruby: Player, otto: Player) -> Session {
  Session.resume(random_history(seed, turns, moves.to_every_position), ruby, otto, seed)
}

test "any session reads back exactly as it was" (seed: Int, turns: u8, ruby: Player, otto: Player) {
  session = random_session(seed, turns, ruby, otto)
  expect read(write(session)) == session
}

test "a record edited by hand is read, and written in full" {
  edited = "\n Planks \t RECORD \r\nSeed  1\r\n \r\nRUBY Human\notto normal\n\n"
    + "  WHEEL f  3\r\nlift cb\nwheel c\nlay y b\nwade"
  expect write(read(edited))
    == opening + "wheel yard-c-f 3\nlift b-c long\nwheel f-c 3\nlay yard-b\nwade\n"
}

test "a record's players can be replaced" {
  expect write(read(opening, ruby: :easy)) == opening.replace("human", "easy")
  expect write(read(opening, otto: :human)) == opening.replace("normal", "human")
  expect read(opening.replace("normal", "mud"), otto: :human) fails BadLine { number: 4, .. }
}

fn check_refused(text: Str, number: Int, reason: Str) {
  _ = read(text) catch bad {
    expect bad == BadLine { number, reason }
    return
  }

  panic("the record was accepted")
}

test "the first bad or missing line of the opening is named" {
  check_refused("", 1, "Expected: planks record")
  check_refused("\n\nplanks record 2\n", 3, "Expected: planks record")
  for rest in ["", "\n", "\nseed", "\nseed 1 2", "\nseed 99999999999999999999", "\nruby human"] {
    check_refused("planks record{rest}", 2, "Expected a seed, as in: seed 1")
  }

  check_refused("planks record\n\n\n", 4, "Expected a seed, as in: seed 1")
  players = "and a player: human, easy, normal or hard."
  check_refused("planks record\nseed 1\notto easy\nruby easy\n", 3, "Expected ruby {players}")
  check_refused("planks record\nseed 1\nruby easy\nwade\n", 4, "Expected otto {players}")
}

test "a record's first line that isn't a fair move is named" {
  for line in ["undo", "quit", "save x", "seed 1", "# a note", "wade wade"] {
    check_refused("{opening}wade\n\n{line}\nmud\n", 7, "That isn't a move.")
  }

  check_refused("{opening}lift d-e\n", 5, "There's no plank there.")
  check_refused("{opening}wheel yard-c-f 4\n", 5, "The span yard-c only bears 3 bricks.")
  check_refused("{opening}wheel f 3\nlift c-f long\n", 6, "Your rival is using that plank.")
}

test "a won game is read, but nothing after it" {
  var session = Session.new(Game.new(layout.from_seed(1)), :easy, :easy, seed: 1)
  while not session.is_over() { _ = session.play_computer(:easy) }
  expect read(write(session) + "\n\n") == session

  late = each("wade", "lift", "wheel a")
  check_refused(write(session) + late, session.moves_made() + 5, "The game is over.")
}

test "a damaged record is refused at the damage or after it, or else is a record" (
  seed: Int,
  turns: u8,
  place: u8,
  damage: Text?,
) {
  written = write(random_session(seed, turns, :human, :human))
  var lines = written.lines().map(line => Text(line))
  at = Int(place) % lines.size
  if damage is some(text) { lines[at] += text } else { _ = lines.remove(at) }

  session = read(lines.join("\n")) catch bad {
    expect bad.number > at
    return
  }

  expect read(write(session)) == session
}
