// Rivals who only try to keep the computer from winning. They never load a brick, so a game against
// one only ends if the computer finishes its stack.
import random
import ./computer { Level }
import ./fixtures { play_out }
import ./game { Builder, Game, Move }
import ./moves
import ./planner
import ./timber { Side }

type Rival =
  | thief    // stays in the yard, and winches in whatever the computer needs most
  | spoiler  // goes anywhere to do the same
  | hoarder  // keeps as much timber as possible in use or in hand
  | shadow   // uses the computer's span, so that it can't be lifted
  | blocker  // stands in the way, on the supports beside the wall

// How much the rival, who plays `side`, likes the position that a move leads to.
fn Rival.liking(self, game: Game, side: Side) -> Int {
  (me, victim) = (game.builder(side), game.builder(side.rival()))
  delay = planner.time_to_finish(game, side.rival()) - me.turns_spent * planner.turn
  match self {
    :thief => if me.spot == :yard { delay } else { Int.min_value() }
    :spoiler => delay
    :hoarder => game.timber.planks.sum(plank => {
      is_kept =
        plank.place == :carried(side) or (plank.place is :laid(gap) and me.span_in_use == gap)
      if is_kept { Int(plank.length) + 1 } else { 0 }
    })
    :shadow => {
      is_sharing = me.span_in_use is not none and me.span_in_use == victim.span_in_use
      (if is_sharing { 2 } else { 0 }) + (if me.spot.is_support() { 1 } else { 0 }) - me.turns_spent
    }
    :blocker => (if me.spot is :d | :e | :f { 1 } else { 0 }) - me.turns_spent
  }
}

fn Rival.choose(self, game: Game, edit rng: random.Rng) -> Move {
  var choices = moves.listed(game).filter(move => not (move is :wheel(_, bricks) and bricks > 0))
  rng.shuffle(edit choices)
  choices.max_by(move => @liking(game.after(move), game.mover()))
    else panic("wading is always listed")
}

// Most games take well under a hundred turns, so this limit is only there to tell slow from stuck.
const turn_limit = 1000

fn beats(rival: Rival, level: Level, side: Side, seed: Int) -> Bool {
  var rng = random.new(seed)
  played = play_out(seed, (history, computer) => {
    game = history.game
    if game.builder(side).turns_spent >= turn_limit { return none }
    if game.mover() == side { computer.choose(game, level) } else { rival.choose(game, edit rng) }
  })

  played.game.winner() == side
}

// In each of these it once wheeled a plank to and fro for ever, with nowhere to lay it.
test "the computer gets rid of a plank that's no use" {
  set_time_limit(120s)
  expect beats(:hoarder, :normal, :ruby, seed: 15)
  expect beats(:hoarder, :easy, :otto, seed: 38)
  expect beats(:hoarder, :easy, :ruby, seed: 186)
  expect beats(:spoiler, :easy, :otto, seed: 141)
}

test "the easy computer finishes against every rival, on any site" (seed: Int, side: Side) {
  set_time_limit(120s)
  for rival in Rival.all { expect beats(rival, :easy, side, seed) }
}

test "the normal computer finishes against every rival, on ten sites" {
  set_time_limit(120s)
  expect beats(each(Rival.all), :normal, each(Side.all), seed: each(0..10))
}

test "the hard computer finishes against every rival, on one site" {
  set_time_limit(120s)
  expect beats(each(Rival.all), :hard, :otto, seed: 1)
}
