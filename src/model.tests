// Plays random games beside a plain model of the rules, which calls none of the game's code. The
// claims say what can't happen, and this also checks that all that should be allowed is.
import random
import ./game { Game, Move }
import ./layout
import ./moves
import ./site { Gap, Length, Spot }
import ./timber { Place, Plank, Side, Timber }

data Worker {
  spot: Spot = :yard,
  pile: Int = 12,
  barrow: Int = 0,
  span: Gap? = none,
  turns_to_miss: Int = 0,
}

data Model {
  gaps: Map<Gap, Length>,
  planks: List<Plank>,
  workers: [Worker; 2] = [Worker {}; 2],
  turn: Int = 0,
}

table meters(length: Length) -> Int {
  :short  => 2
  :medium => 3
  :long   => 4
}

fn find_gap(one: Spot, other: Spot) -> Gap? {
  Gap.from_name("{one.name}_{other.name}") else Gap.from_name("{other.name}_{one.name}")
}

fn Model.new(timber: Timber) -> Model {
  Model {
    gaps: Map.of(Gap.all, gap => (gap, timber.gap_lengths[Int(gap)])),
    planks: copy timber.planks[..],
  }
}

fn Model.hands(self) -> Place { :carried(Side.all[@turn]) }

fn Model.held(self) -> Int? { @planks.find_where(plank => plank.place == @hands()) }

fn Model.layers(self, gap: Gap) -> Int { @planks.count(plank => plank.place == :laid(gap)) }

fn Model.can_cross(self, from: Spot, to: Spot, bricks: Int) -> Bool {
  gap = find_gap(from, to) else return false
  is_free = to == :yard or to == :wall or @workers[1 - @turn].spot != to
  is_free and @layers(gap) > 0 and bricks <= @layers(gap) * (6 - meters(@gaps[gap]))
}

fn Model.allows(self, move: Move) -> Bool {
  if @workers.any(worker => worker.pile + worker.barrow == 0) { return false }

  me = @workers[@turn]
  match move {
    :wheel(route, bricks) => {
      for i in 1..route.size {
        if not @can_cross(route[i - 1], route[i], bricks) { return false }
      }

      has_load = if me.spot == :yard { 0 <= bricks <= min(6, me.pile) } else { bricks == me.barrow }
      has_load and route.first() == me.spot and route.last() != me.spot
    }
    :lift(plank) => {
      is_available = match plank.place {
        :rack => me.spot == :yard
        :carried(_) => false
        :laid(gap) => @workers[1 - @turn].span != gap and [Spot.yard, gap.from, gap.to].has(me.spot)
      }

      is_available and @held() is none and @planks.has(plank)
    }
    :lay(gap) => {
      held = @held() else return false
      [gap.from, gap.to].has(me.spot)
        and @layers(gap) < 2
        and meters(@planks[held].length) >= meters(@gaps[gap])
    }
    :wade => true
  }
}

fn Model.play(edit self, move: Move) {
  var me = @workers[@turn]
  match move {
    :wheel(route, bricks) => {
      if me.spot == :yard { me.pile -= bricks }
      me.spot = route[route.size - 1]
      me.span = find_gap(route[route.size - 2], me.spot)
      if me.spot == :yard { me.pile += bricks }
      me.barrow = if me.spot is :yard | :wall { 0 } else { bricks }
    }
    :lift(plank) => {
      @planks[@planks.find(plank) else panic("it was allowed")].place = @hands()
      if me.span is some(gap) and plank.place == :laid(gap) { me.span = none }
    }
    :lay(gap) => {
      @planks[@held() else panic("it was allowed")].place = :laid(gap)
      me.span = gap
    }
    :wade => {
      if @held() is some(held) { @planks[held].place = :rack }
      me = Worker { pile: me.pile + me.barrow, turns_to_miss: 2 }
    }
  }

  @workers[@turn] = me
  @turn = 1 - @turn
  while @workers[@turn].turns_to_miss > 0 {
    @workers[@turn].turns_to_miss -= 1
    @turn = 1 - @turn
  }
}

fn check_same_state(game: Game, model: Model) {
  expect Int(game.mover()) == model.turn
  expect game.timber.planks[..] == model.planks
  for i, builder in [game.ruby, game.otto] {
    worker = model.workers[i]
    expect builder.spot == worker.spot and builder.span_in_use == worker.span
    expect builder.pile == worker.pile and builder.barrow == worker.barrow
  }
}

// Every lift and lay, and every load over one gap, whether or not they make sense.
fn attempts(from: Spot) -> List<Move> {
  var found: List<Move> = [:wade]
  for gap in Gap.all { found.push(:lay(gap)) }
  for place in Gap.all.map(gap => Place.laid(gap)) + [:rack, :carried(:ruby), :carried(:otto)] {
    for length in Length.all { found.push(:lift(Plank { length, place })) }
  }

  for to in Spot.all {
    for bricks in -1..=7 { found.push(:wheel([from, to], bricks)) }
  }

  found
}

test "the rules and the list of moves agree with the model" (seed: Int) {
  var game = Game.new(layout.from_seed(seed)), rng = random.new(seed)
  var model = Model.new(game.timber)
  for _ in 0..150 {
    legal = moves.legal(game)
    expect legal.all(move => model.allows(move))
    for move in attempts(model.workers[model.turn].spot) {
      expect (game.refusal(move) is none) == model.allows(move)
      expect legal.has(move) == model.allows(move)
    }

    // Builders who waded as often as they could would seldom get across.
    choices = legal.filter(move => move != :wade or legal.size == 1 or rng.below(8) == 0)
    chosen = rng.choice(choices) else break
    game.play(chosen)
    model.play(chosen)
    check_same_state(game, model)
  }
}
