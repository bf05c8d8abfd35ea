// Plans a builder's deliveries, to estimate how long their stack will take.
import ./game { Game, full_barrow, full_stack, wading_turns }
import ./site { Gap, Length, Spot, gap_count, max_planks_per_span, spot_count }
import ./timber { Side, Timber }

// Estimates are in tenths of a turn.
pub const turn = 10

const unreachable = 1000 * turn
const detour = 3 * turn

// Any plan can be spoiled, so each brick is charged for until it's safely stacked.
const risk_per_brick = turn

// A plank in hand saves a lift, but is worth less than that until it fits a gap within reach.
const plank_in_hand_credit = 6
const plank_fits_credit = 4

// A span that bears the load is free. Any other takes a lift and a lay for each plank that it
// lacks, and a turn to set off again. A plank that isn't at hand takes a detour too.
fn gap_time(timber: Timber, gap: Gap, bricks: Int, at_hand: Int) -> Int {
  needed = max(bricks, 1).ceil_div(timber.gap_length(gap).bricks_per_plank)
  if needed > max_planks_per_span { return unreachable }

  missing = needed - timber.count_at(:laid(gap))
  if missing <= 0 { return 0 }

  (2 * missing + 1) * turn + detour * max(missing - at_hand, 0)
}

// For each length of gap, how many of the planks that a builder can reach are long enough.
fn planks_at_hand(timber: Timber, spot: Spot, carried: Length?) -> [Int; 3] {
  var counts = [0; 3]
  for i, length in Length.all {
    counts[i] = timber.planks.count(plank => {
      plank.length.reaches(length)
        and (spot == :yard or (plank.place is :laid(gap) and gap.touches(spot)))
    })

    if carried is some(plank) and plank.reaches(length) { counts[i] += 1 }
  }

  counts
}

// The time to get a load to the wall by the quickest way, building as needed.
fn crossing_time(timber: Timber, start: Spot, bricks: Int, carried: Length?) -> Int {
  at_hand = planks_at_hand(timber, start, carried)
  var gap_times = [0; gap_count]
  for i, gap in Gap.all {
    gap_times[i] = gap_time(timber, gap, bricks, at_hand[Int(timber.gap_length(gap))])
    fits = carried is some(plank) and gap.touches(start) and plank.reaches(timber.gap_length(gap))
    if fits and gap_times[i] > 0 { gap_times[i] -= plank_fits_credit }
  }

  building = shortest_time(gap_times, start)
  turn + building - (if carried is not none and building > 0 { plank_in_hand_credit } else { 0 })
}

// The Bellman-Ford algorithm.
fn shortest_time(gap_times: [Int; gap_count], start: Spot) -> Int {
  var times = [unreachable; spot_count]
  times[Int(start)] = 0
  loop {
    before = times
    for i, gap in Gap.all {
      (from, to) = (Int(gap.from), Int(gap.to))
      times[to] = min(times[to], times[from] + gap_times[i])
      times[from] = min(times[from], times[to] + gap_times[i])
    }

    if times == before { return times[Int(Spot.wall)] }
  }
}

fn return_time(timber: Timber) -> Int {
  min(crossing_time(timber, :yard, 0, none), wading_turns * turn)
}

// The planks will have moved by the time of a later trip, so where they lie now counts for only a
// fifth. The rest is what a round trip with that load tends to take.
fn later_trip_time(time_today: Int, bricks: Int) -> Int {
  typical = 4 * turn + bricks * 3 * turn / 2
  (time_today + 4 * typical) / 5
}

// For each number of bricks, the time to deliver them on later trips, split into the best loads.
fn later_delivery_times(timber: Timber) -> [Int; full_stack + 1] {
  way_back = return_time(timber)
  var times = [unreachable; full_stack + 1]
  times[0] = 0
  for load in 1..=full_barrow {
    trip = later_trip_time(crossing_time(timber, :yard, load, none) + way_back, load)
    for bricks in load..=full_stack {
      times[bricks] = min(times[bricks], times[bricks - load] + trip)
    }
  }

  times
}

// The time to deliver a pile, starting in the yard with the best load.
fn time_from_yard(timber: Timber, pile: Int, carried: Length?, later: [Int]) -> Int {
  var best = unreachable
  for load in 1..=min(pile, full_barrow) {
    best = min(best, crossing_time(timber, :yard, load, carried) + later[pile - load])
  }

  best
}

pub fn time_to_finish(game: Game, side: Side) -> Int {
  builder = game.builder(side)
  bricks_left = builder.pile + builder.barrow
  if bricks_left == 0 { return 0 }

  timber = game.timber
  later = later_delivery_times(timber)
  carried = timber.carried_by(side)
  time = match builder.spot {
    :yard => time_from_yard(timber, bricks_left, carried, later)
    :wall => return_time(timber) + time_from_yard(timber, bricks_left, none, later)
    else => {
      press_on = crossing_time(timber, builder.spot, builder.barrow, carried) + later[builder.pile]
      start_again = wading_turns * turn + time_from_yard(timber, bricks_left, none, later)
      if builder.barrow == 0 { start_again } else { min(press_on, start_again) }
    }
  }

  time + risk_per_brick * bricks_left
}
