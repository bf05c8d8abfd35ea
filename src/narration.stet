// Tells the players what a move did, or why it was refused.
import ./game { Game, Move, Refusal, wading_turns }
import ./history { History, Misfit, Step }
import ./moves
import ./notation { gap_name }
import ./site { Gap, Spot }
import ./timber { Plank }
import ./waiting { RedoRefusal }

pub fn describe(before: Game, move: Move, after: Game) -> Text {
  deed = match move {
    :wheel(route, bricks) => wheeling(route, bricks)
    :lift(plank) => lifting(before, plank)
    :lay(gap) => laying(after, gap)
    :wade => wading(before)
  }

  "{before.mover().title} {deed}"
}

pub fn describe_step(history: History, index: Size) -> Text {
  step = history.steps[index]
  describe(step.before, step.move, history.game_after(index + 1))
}

pub fn list_history(history: History) -> Text {
  if history.steps.is_empty() { return "No moves yet." }

  var lines = List<Text>()
  for i in 0..history.steps.size { lines.push("{i + 1}. {describe_step(history, i)}") }
  lines.join("\n")
}

// Like the numbers of turns and moves, this has no commas, which `with_noun` would add.
pub fn move_count(count: Int) -> Text {
  if count == 1 { "1 move" } else { "{count} moves" }
}

fn brick_count(bricks: Int) -> Text { bricks.with_noun("brick", "bricks") }

fn wheeling(route: [Spot], bricks: Int) -> Text {
  load = if bricks == 0 { "an empty barrow" } else { brick_count(bricks) }
  ending = match moves.destination(route) {
    :wall if bricks > 0 => ", and stacks the load!"
    :yard if bricks > 0 => ", and tips the load back on the pile."
    else => "."
  }

  "wheels {load} along {notation.route_name(route)}{ending}"
}

fn lifting(before: Game, plank: Plank) -> Text {
  :laid(gap) = plank.place else return "takes a {plank.length.name} plank from the rack."
  verb = if gap.touches(before.builder(before.mover()).spot) { "lifts" } else { "winches in" }
  "{verb} a {plank.length.name} plank from {gap_name(gap)}."
}

fn laying(after: Game, gap: Gap) -> Text {
  verb = if after.timber.count_at(:laid(gap)) == 1 { "lays a plank across" } else { "doubles" }
  "{verb} {gap_name(gap)}, which now bears {brick_count(after.timber.capacity(gap))}."
}

fn wading(before: Game) -> Text {
  side = before.mover()
  var text = "wades back to the yard, at a cost of {wading_turns} turns."
  if before.builder(side).barrow > 0 { text += " The load goes on the pile." }
  if before.timber.carried_by(side) is not none { text += " The plank goes on the rack." }

  text
}

pub fn explain(refusal: Refusal) -> Text {
  match refusal {
    :game_over => "The game is over."
    :not_a_journey => "You're there already."
    :load_out_of_range(largest) => "You can load from 0 to {brick_count(largest)}."
    :load_is_fixed(bricks) =>
      "Your barrow has {brick_count(bricks)}, and is only loaded in the yard."
    :not_neighbors(from, to) => "No gap joins {from.name} to {to.name}."
    :no_span(gap) => "There's no plank across {gap_name(gap)}."
    :too_heavy(gap, capacity) => "The span {gap_name(gap)} only bears {brick_count(capacity)}."
    :blocked(spot) => "Your rival's barrow is in the way at {spot.name}."
    :hands_full => "You're already carrying a plank."
    :no_such_plank => "There's no plank of that length there."
    :in_use => "Your rival is using that plank."
    :out_of_reach => "You can't reach that from where you stand."
    :hands_empty => "You have no plank to lay. Lift one first."
    :too_short(plank, gap) => "A {plank.name} plank can't reach across a {gap.name} gap."
    :already_doubled => "That span is already doubled."
  }
}

pub fn explain_redo(refusal: RedoRefusal) -> Text {
  match refusal {
    :nothing_waiting => "There's nothing to put back."
    :misfit(step, misfit) => explain_misfit(step, misfit)
  }
}

fn explain_misfit(step: Step, misfit: Misfit) -> Text {
  side = step.side()
  reason: Text = match misfit {
    :out_of_turn => "It's {side.rival().title}'s turn."
    :unfair(:not_a_journey) => "You aren't where it starts."
    :unfair(refusal) => explain(refusal)
    :other_plank => "You're carrying a different plank."
  }

  "Can't put back {side.title}'s move, {notation.write_with_route(step.move)}. {reason}"
}

// Lists the mover's choices as they would be typed, with only the heaviest load for each journey.
pub fn list_moves(game: Game) -> Text {
  var entries = List<Text>(), destinations = List<Spot>()
  for move in moves.listed(game) {
    var entry = notation.write_without_route(move)
    if move is :wheel(route, _) {
      if destinations.has(moves.destination(route)) { continue }
      destinations.push(moves.destination(route))
      if route[0] == :yard { entry += " (or fewer)" }
    }

    if move is :wade { entry += " (costs {wading_turns} turns)" }
    entries.push(entry.pad_end(25))
  }

  entries.chunks(3).map(row => "  {row.join("").trim_end()}").join("\n")
}
