// Reads the moves that a player types, and writes moves in the same words.
import ./game { Game, Move }
import ./moves
import ./site { Gap, Length, Spot, gap_between }
import ./timber { Place, Plank }

pub table Mistake | message: Str {
  unknown_command | "That isn't a command. Type help to see them all."
  bad_wheel       | "Say where to, and with how many bricks, as in: wheel a 3"
  no_load         | "Say how many bricks to load, after the place, as in: wheel a 3"
  no_road         | "No open road of planks leads there."
  bad_lift        | "Name a gap on the map or the rack, as in: lift a-d, or: lift rack long"
  nothing_there   | "There's no plank there."
  bad_lay         | "Name a gap on the map, as in: lay yard-a"
}

// Whether the move is allowed is left to the rules. The line has to be in lower case.
pub fn parse(game: Game, line: Str) -> Move {
  words = line.words().list()
  match words[..] {
    ["wheel", ..] => parse_wheel(game, words[1..])
    ["lift", ..] => parse_lift(game, words[1..])
    ["lay", ..] => :lay(parse_gap(words[1..]) else fail Mistake.bad_lay)
    ["wade"] => :wade
    else => fail Mistake.unknown_command
  }
}

// For the command `save`, returns the rest of the line, which may be empty, in its own case.
pub fn file_to_save(line: Str) -> Str? {
  command = try line.words().first()
  if command.lower_ascii() == "save" { line.trim()[command.size..].trim() } else { none }
}

fn parse_spot(word: Str) -> Spot? {
  match word {
    "y" => :yard
    "w" => :wall
    else => Spot.from_name(word)
  }
}

// Reads "yard-a", "yard a" or "ya".
fn parse_gap(words: [Str]) -> Gap? {
  (one, other) = match words {
    [first, second] => (first, second)
    [word] if word.cut('-') is (first, some(second)) => (first, second)
    [word] if word.size == 2 => (word.first_bytes(1), word.last_bytes(1))
    else => return none
  }

  gap_between(try parse_spot(one), try parse_spot(other))
}

fn parse_wheel(game: Game, words: [Str]) -> Move {
  load = (words.last() else fail Mistake.bad_wheel).to_int()
  route = if load is none { words } else { words[..words.size - 1] }
  names = route.flat_map(word => word.split('-').list())
  spots = names.filter_map(parse_spot)
  if spots.is_empty() or spots.size < names.size { fail Mistake.bad_wheel }

  builder = game.builder(game.mover())
  if builder.spot == :yard and load is none { fail Mistake.no_load }
  bricks = load else builder.barrow

  if spots[0] == builder.spot { return :wheel(spots, bricks) }
  if spots.size > 1 { return :wheel([builder.spot] + spots, bricks) }
  :wheel(route_to(game, spots[0], bricks) else fail Mistake.no_road, bricks)
}

// If no route bears the load, this returns one that the rules will refuse, so the player hears why.
fn route_to(game: Game, goal: Spot, bricks: Int) -> List<Spot>? {
  for load in [bricks, 0] {
    for route in take moves.routes(game, load) {
      if moves.destination(route) == goal { return route }
    }
  }

  start = game.builder(game.mover()).spot
  if gap_between(start, goal) is none { none } else { [start, goal] }
}

// With no length, this lifts the longest plank that's there.
fn parse_lift(game: Game, words: [Str]) -> Move {
  wanted = Length.from_name(words.last() else fail Mistake.bad_lift)
  names = if wanted is none { words } else { words[..words.size - 1] }
  place: Place = if names is ["rack"] {
    :rack
  } else {
    :laid(parse_gap(names) else fail Mistake.bad_lift)
  }

  length = wanted else game.timber.lengths_at(place).last() else fail Mistake.nothing_there
  :lift(Plank { length, place })
}

pub fn gap_name(gap: Gap) -> Text { "{gap.from.name}-{gap.to.name}" }

pub fn route_name(route: [Spot]) -> Text { route.map(spot => spot.name).join("-") }

pub fn place_name(place: Place) -> Text {
  match place {
    :rack => "rack"
    :carried(side) => side.name
    :laid(gap) => gap_name(gap)
  }
}

// A wheel names only its destination, so `parse` reads it back as the listed route.
pub fn write_without_route(move: Move) -> Text {
  match move {
    :wheel(route, bricks) => "wheel {moves.destination(route).name} {bricks}"
    :lift(plank) => "lift {place_name(plank.place)} {plank.length.name}"
    :lay(gap) => "lay {gap_name(gap)}"
    :wade => "wade"
  }
}

// Spells a route out only if `parse` would find another.
pub fn write_for_hint(game: Game, move: Move) -> Text {
  if moves.listed(game).has(move) { write_without_route(move) } else { write_with_route(move) }
}

// This reads back as the very same move. Another route to the same spot may leave a different span
// in use.
pub fn write_with_route(move: Move) -> Text {
  if move is :wheel(route, bricks) {
    "wheel {route_name(route)} {bricks}"
  } else {
    write_without_route(move)
  }
}
