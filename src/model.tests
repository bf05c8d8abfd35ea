// Plays games beside a plain model of the rules, which calls none of the game's code. It's a check
// on the claims themselves, and on the routes that are found, which no claim covers.
import random
import ./computer { Computer }
import ./game { Game, Move }
import ./layout
import ./moves
import ./site { Gap, Length, Spot }
import ./timber { Place, Plank, Side, Timber }

data Worker {
  spot: Spot = :yard,
  pile: Int = 12,
  barrow: Int = 0,
  span: Gap? = none,
  turns_to_miss: Int = 0,
}

data Model {
  gaps: Map<Gap, Length>,
  planks: List<Plank>,
  workers: [Worker; 2] = [Worker {}; 2],
  turn: Int = 0,
}

table meters(length: Length) -> Int {
  :short  => 2
  :medium => 3
  :long   => 4
}

fn find_gap(one: Spot, other: Spot) -> Gap? {
  Gap.from_name("{one.name}_{other.name}") else Gap.from_name("{other.name}_{one.name}")
}

fn Model.new(timber: Timber) -> Model {
  Model {
    gaps: Map.of(Gap.all, gap => (gap, timber.gap_lengths[Int(gap)])),
    planks: copy timber.planks[..],
  }
}

fn Model.hands(self) -> Place { :carried(Side.all[@turn]) }

fn Model.held(self) -> Int? { @planks.find_where(plank => plank.place == @hands()) }

fn Model.layers(self, gap: Gap) -> Int { @planks.count(plank => plank.place == :laid(gap)) }

fn Model.can_cross(self, from: Spot, to: Spot, bricks: Int) -> Bool {
  gap = find_gap(from, to) else return false
  is_free = to == :yard or to == :wall or @workers[1 - @turn].spot != to
  is_free and @layers(gap) > 0 and bricks <= @layers(gap) * (6 - meters(@gaps[gap]))
}

fn Model.winner(self) -> Int? {
  @workers.find_where(worker => worker.pile + worker.barrow == 0)
}

fn Model.allows(self, move: Move) -> Bool {
  if @winner() is not none { return false }

  me = @workers[@turn]
  match move {
    :wheel(route, bricks) => {
      for i in 1..route.size {
        if not @can_cross(route[i - 1], route[i], bricks) { return false }
      }

      has_load = if me.spot == :yard { 0 <= bricks <= min(6, me.pile) } else { bricks == me.barrow }
      has_load and route.first() == me.spot and route.last() != me.spot
    }
    :lift(plank) => {
      is_available = match plank.place {
        :rack => me.spot == :yard
        :carried(_) => false
        :laid(gap) => @workers[1 - @turn].span != gap and [Spot.yard, gap.from, gap.to].has(me.spot)
      }

      is_available and @held() is none and @planks.has(plank)
    }
    :lay(gap) => {
      held = @held() else return false
      [gap.from, gap.to].has(me.spot)
        and @layers(gap) < 2
        and meters(@planks[held].length) >= meters(@gaps[gap])
    }
    :wade => true
  }
}

fn Model.play(edit self, move: Move) {
  var me = @workers[@turn]
  match move {
    :wheel(route, bricks) => {
      if me.spot == :yard { me.pile -= bricks }
      me.spot = route[route.size - 1]
      me.span = find_gap(route[route.size - 2], me.spot)
      if me.spot == :yard { me.pile += bricks }
      me.barrow = if me.spot is :yard | :wall { 0 } else { bricks }
    }
    :lift(plank) => {
      @planks[@planks.find(plank) else panic("it was allowed")].place = @hands()
      if me.span is some(gap) and plank.place == :laid(gap) { me.span = none }
    }
    :lay(gap) => {
      @planks[@held() else panic("it was allowed")].place = :laid(gap)
      me.span = gap
    }
    :wade => {
      if @held() is some(held) { @planks[held].place = :rack }
      me = Worker { pile: me.pile + me.barrow, turns_to_miss: 2 }
    }
  }

  @workers[@turn] = me
  @turn = 1 - @turn
  while @workers[@turn].turns_to_miss > 0 {
    @workers[@turn].turns_to_miss -= 1
    @turn = 1 - @turn
  }
}

fn check_same_state(game: Game, model: Model) {
  expect Int(game.mover()) == model.turn
  expect game.winner().map(side => Int(side)) == model.winner()
  expect game.timber.planks[..] == model.planks
  for i, builder in [game.ruby, game.otto] {
    worker = model.workers[i]
    expect builder.spot == worker.spot and builder.span_in_use == worker.span
    expect builder.pile == worker.pile and builder.barrow == worker.barrow
    expect builder.stack == 12 - worker.pile - worker.barrow
  }
}

// Lists the ways to carry `route` on that visit no spot twice, and cross at most `bare_gaps` gaps
// with no plank. They ignore the load and the rival, so a fault can come at any step.
fn Model.ways_on(self, route: List<Spot>, bare_gaps: Int) -> List<List<Spot>> {
  var found = List<List<Spot>>()
  for to in Spot.all {
    if route.has(to) { continue }
    gap = find_gap(route[route.size - 1], to) else continue
    bare_gaps_left = bare_gaps - (if @layers(gap) == 0 { 1 } else { 0 })
    if bare_gaps_left >= 0 {
      found += [route + [to]] + @ways_on(route + [to], bare_gaps_left)
    }
  }

  found
}

// Every lift and lay, and every load over many routes, whether or not they make sense.
fn Model.attempts(self, edit rng: random.Rng) -> List<Move> {
  var found: List<Move> = [:wade]
  for gap in Gap.all { found.push(:lay(gap)) }
  for place in Gap.all.map(gap => Place.laid(gap)) + [:rack, :carried(:ruby), :carried(:otto)] {
    for length in Length.all { found.push(:lift(Plank { length, place })) }
  }

  from = @workers[@turn].spot
  var routes = @ways_on([from], 1)
  for to in Spot.all { routes.push_unique([from, to]) }

  // Routes with a stray spot start elsewhere or jump. The others double back, maybe all the way.
  for route in @ways_on([from], 0) {
    var strayed = route
    strayed.insert(rng.below(route.size + 1), Spot.all[rng.below(Spot.all.size)])
    routes += [strayed, route + route.reversed()[1..2 + rng.below(route.size - 1)]]
  }

  for route in routes {
    for bricks in -1..=7 { found.push(:wheel(route, bricks)) }
  }

  found
}

// A wheel is listed if its load goes to the same spot by a route that's no longer.
fn is_listed(move: Move, listed: [Move]) -> Bool {
  :wheel(route, bricks) = move else return listed.has(move)
  listed.any(other => {
    other is :wheel(way, load)
      and load == bricks
      and way.last() == route.last()
      and way.size <= route.size
  })
}

// Returns the moves that were tried and allowed.
fn check_same_moves(game: Game, model: Model, edit rng: random.Rng) -> List<Move> {
  listed = moves.listed(game)
  expect listed.all(move => model.allows(move))

  var allowed = List<Move>()
  for move in model.attempts(edit rng) {
    is_allowed = model.allows(move)
    expect (game.refusal(move) is none) == is_allowed
    expect if is_allowed { is_listed(move, listed) } else { not listed.has(move) }
    if is_allowed { allowed.push(move) }
  }

  allowed
}

test "the rules and the list of moves agree with the model" (seed: Int) {
  set_time_limit(120s)
  var game = Game.new(layout.from_seed(seed)), rng = random.new(seed)
  var model = Model.new(game.timber)
  for _ in 0..150 {
    allowed = check_same_moves(game, model, edit rng)

    // Builders who waded as often as they could would seldom get across.
    choices = allowed.filter(move => move != :wade or allowed.size == 1 or rng.below(8) == 0)
    chosen = rng.choice(choices) else break
    game.play(chosen)
    model.play(chosen)
    check_same_state(game, model)
  }
}

// Random builders seldom win, so here the computer makes three moves in four. Returns each position
// with the move that was made there.
fn check_whole_game(seed: Int) -> List<(Game, Move)> {
  var game = Game.new(layout.from_seed(seed)), rng = random.new(seed)
  var model = Model.new(game.timber), computer = Computer.new(seed)
  var history = List<(Game, Move)>()
  while rng.choice(check_same_moves(game, model, edit rng)) is some(any_move) {
    expect history.size < 2000

    chosen = if rng.below(4) == 0 { any_move } else { computer.choose(game, :easy) }
    expect model.allows(chosen)
    history.push((game, chosen))
    game.play(chosen)
    model.play(chosen)
    computer.remember(game)
    check_same_state(game, model)
  }

  // The loop only ends once the rules and the model both refuse everything.
  expect game.winner() is not none
  history
}

test "the rules and the model agree over a whole game, to the win and after it" (seed: Int) {
  set_time_limit(120s)
  _ = check_whole_game(seed)
}

test "the model's whole games reach the cases that short ones miss" {
  set_time_limit(120s)
  games = List.filled_by(80, check_whole_game)
  for side in Side.all {
    expect games.any(history => history.last()?.0.mover() == side)
  }

  var loads = Set<Int>(), last_piles = Set<Int>()
  var has_waded_laden = false
  for history in games {
    for (game, move) in history {
      builder = game.builder(game.mover())
      if move is :wheel(route, bricks) and route.last() == :wall { loads.add(bricks) }
      if builder.spot == :yard and builder.pile < 6 { last_piles.add(builder.pile) }
      if move == :wade and builder.barrow > 0 and game.timber.carried_by(game.mover()) is not none {
        has_waded_laden = true
      }
    }
  }

  expect loads == Set.of([0, 1, 2, 3, 4, 5, 6])
  expect last_piles == Set.of([1, 2, 3, 4, 5])
  expect has_waded_laden
}
