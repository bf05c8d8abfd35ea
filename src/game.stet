// The rules. A game only changes through `Game.play`, whoever is playing.
import ./fairness { is_fair, is_fair_step }
import ./site { Gap, Length, Spot, gap_between }
import ./timber { Plank, Side, Timber, plank_count }

pub const full_stack = 12
pub const full_barrow = 6
pub const wading_turns = 3

pub data Builder {
  spot: Spot = :yard,
  pile: Int = full_stack,  // bricks in the yard
  barrow: Int = 0,
  stack: Int = 0,  // bricks at the wall
  span_in_use: Gap? = none,
  turns_spent: Size = 0,
}

// The most bricks that can be loaded, in the yard.
pub fn Builder.largest_load(self) -> Int { min(@pile, full_barrow) }

// A barrow is tipped out at either bank, and stays loaded on a support.
fn Builder.arrive(edit self, spot: Spot) {
  @spot = spot
  if spot == :yard { @pile += replace(edit @barrow, 0) }
  if spot == :wall { @stack += replace(edit @barrow, 0) }
}

spec fn has_every_brick(builder: Builder) -> Bool {
  builder.pile + builder.barrow + builder.stack == 12
    and builder.pile >= 0
    and builder.stack >= 0
    and 0 <= builder.barrow <= if builder.spot.is_support() { 6 } else { 0 }
}

spec fn uses_only_a_span_beside(builder: Builder, timber: Timber) -> Bool {
  gap = builder.span_in_use else return true
  (gap.from == builder.spot or gap.to == builder.spot)
    and timber.planks.count(plank => plank.place == :laid(gap)) > 0
}

// A route lists every spot on the way, from the one where the barrow stands.
pub type Move = wheel(route: List<Spot>, bricks: Int) | lift(Plank) | lay(Gap) | wade

pub type Refusal =
  | game_over
  | not_a_journey
  | load_out_of_range(largest: Int)
  | load_is_fixed(bricks: Int)
  | not_neighbors(Spot, Spot)
  | no_span(Gap)
  | too_heavy(Gap, capacity: Int)
  | blocked(Spot)
  | hands_full
  | no_such_plank
  | in_use
  | out_of_reach
  | hands_empty
  | too_short(plank: Length, gap: Length)
  | already_doubled

pub type Game {
  pub readonly timber: Timber,
  pub readonly ruby: Builder,
  pub readonly otto: Builder,
}
  // No brick vanishes or appears.
  claim has_every_brick(@ruby) and has_every_brick(@otto)
  // A support holds one barrow.
  claim @ruby.spot != @otto.spot or not @ruby.spot.is_support()
  // There's only ever one winner.
  claim @ruby.stack < 12 or @otto.stack < 12
  // The span that a builder is using is never gone, and nobody can hold one from afar.
  claim uses_only_a_span_beside(@ruby, @timber) and uses_only_a_span_beside(@otto, @timber)
  // Nobody has more than three turns in a row. Otto's limit is lower, since Ruby wins a tie.
  claim -2 <= @ruby.turns_spent - @otto.turns_spent <= 3
  // No plank vanishes or appears, and the site stays as it is.
  claim every method {
    @timber.gap_lengths == (old @timber).gap_lengths
      and every i in 0..plank_count { @timber.planks[i].length == (old @timber).planks[i].length }
  }

pub fn Game.new(timber: Timber) -> Game {
  // The builders start level, with all their bricks in the yard.
  claim result.timber == timber and result.ruby == result.otto
  claim result.ruby.spot == :yard and result.ruby.pile == 12

  Game { timber, ruby: Builder {}, otto: Builder {} }
}

pub fn Game.builder(self, side: Side) -> Builder {
  claim result == match side {
    :ruby => @ruby
    :otto => @otto
  }

  if side == :ruby { @ruby } else { @otto }
}

// The turn goes to whoever has spent fewer, and to Ruby if they're level.
pub fn Game.mover(self) -> Side {
  if @ruby.turns_spent <= @otto.turns_spent { :ruby } else { :otto }
}

pub fn Game.winner(self) -> Side? {
  claim every side: Side { (result == side) == (@builder(side).stack == 12) }

  Side.all.first_where(side => @builder(side).stack == full_stack)
}

// Returns why the mover can't make this move, or none if they can.
pub fn Game.refusal(self, move: Move) -> Refusal? {
  claim (result is none) == is_fair(self, @mover(), move)

  if @winner() is not none { return :game_over }

  match move {
    :wheel(route, bricks) => @load_refusal(bricks) else @route_refusal(route, bricks)
    :lift(plank) => @lift_refusal(plank)
    :lay(gap) => @lay_refusal(gap)
    :wade => none
  }
}

pub fn Game.load_refusal(self, bricks: Int) -> Refusal? {
  builder = @builder(@mover())
  if builder.spot == :yard {
    largest = builder.largest_load()
    if 0 <= bricks <= largest { none } else { :load_out_of_range(largest) }
  } else {
    if bricks == builder.barrow { none } else { :load_is_fixed(builder.barrow) }
  }
}

fn Game.route_refusal(self, route: [Spot], bricks: Int) -> Refusal? {
  start = @builder(@mover()).spot
  if route.first() != start or route.last() == start { return :not_a_journey }

  for i in 1..route.size {
    if @step_refusal(route[i - 1], route[i], bricks) is some(refusal) { return refusal }
  }

  none
}

// Returns why the mover can't wheel these bricks over one gap, or none if they can.
pub fn Game.step_refusal(self, from: Spot, to: Spot, bricks: Int) -> Refusal? {
  claim (result is none) == is_fair_step(self, @builder(@mover().rival()), from, to, bricks)

  gap = gap_between(from, to) else return :not_neighbors(from, to)
  if not @timber.bears(gap, bricks) {
    capacity = @timber.capacity(gap)
    return if capacity == 0 { :no_span(gap) } else { :too_heavy(gap, capacity) }
  }

  if to.is_support() and @builder(@mover().rival()).spot == to { :blocked(to) } else { none }
}

fn Game.lift_refusal(self, plank: Plank) -> Refusal? {
  side = @mover()
  if @timber.carried_by(side) is not none { return :hands_full }
  if not @timber.has(plank.length, plank.place) { return :no_such_plank }

  spot = @builder(side).spot
  match plank.place {
    :carried(_) => :in_use
    :laid(gap) if @builder(side.rival()).span_in_use == gap => :in_use
    :laid(gap) if gap.touches(spot) => none
    // The yard has the rack, and a winch that reaches every gap.
    :laid(_) | :rack => if spot == :yard { none } else { :out_of_reach }
  }
}

fn Game.lay_refusal(self, gap: Gap) -> Refusal? {
  side = @mover()
  length = @timber.carried_by(side) else return :hands_empty
  if not gap.touches(@builder(side).spot) { return :out_of_reach }

  gap_length = @timber.gap_length(gap)
  if not length.reaches(gap_length) { return :too_short(length, gap_length) }
  if @timber.has_room(:laid(gap)) { none } else { :already_doubled }
}

pub fn Game.play(edit self, move: Move) {
  spec before = old self
  spec mover = before.mover()
  spec waiting = mover.rival()
  spec was = before.builder(mover)

  // The other claims are only about calls that end, and don't panic.
  claim terminates
  claim never panics except [turn_count_is_full]

  // Every fair move is accepted, and no other.
  claim succeeds == is_fair(before, mover, move)

  // A move that's refused changes nothing, and no move changes the rival.
  claim fails == (before.refusal(move) is not none)
  claim if fails { self == before }
  claim @builder(waiting) == before.builder(waiting)

  // Nobody moves after a stack is full.
  claim if before.ruby.stack == 12 or before.otto.stack == 12 { fails }

  // A builder who has spent more turns has to wait, so the cost of wading is always paid.
  claim if before.ruby.turns_spent > before.otto.turns_spent {
    @ruby == before.ruby
  } else {
    @otto == before.otto
  }

  // A barrow goes from where it stood, and only over spans that bear its load.
  claim if succeeds and move is :wheel(route, bricks) {
    route.first() == was.spot
      and route.last() == @builder(mover).spot
      and every i in 1..route.size {
        gap_between(route[i - 1], route[i]) is some(gap) and before.timber.bears(gap, bricks)
      }
  }

  // No more bricks make the journey than the spans were asked to bear, and only the wall stacks
  // them.
  claim if succeeds and move is :wheel(_, bricks) {
    now = @builder(mover)
    was.barrow <= bricks <= 6
      and now.barrow == (if now.spot.is_support() { bricks } else { 0 })
      and now.stack == was.stack + (if now.spot == :wall { bricks } else { 0 })
      and (was.spot == :yard or bricks == was.barrow)
  }

  // There's no other way for a builder or a brick to get across.
  claim if move is not :wheel(_, _) {
    now = @builder(mover)
    now.stack == was.stack
      and (now.spot == :yard or (now.spot == was.spot and now.barrow == was.barrow))
  }

  // Wheeling moves no plank, not even one that's carried.
  claim if move is :wheel(_, _) { @timber == before.timber }

  // A lift puts the plank that was named in the mover's hands, and moves no other.
  claim if succeeds and move is :lift(plank) {
    any lifted in 0..plank_count {
      before.timber.planks[lifted] == plank
        and @timber.planks[lifted].place == :carried(mover)
        and every i in 0..plank_count {
          i == lifted or @timber.planks[i] == before.timber.planks[i]
        }
    }
  }

  // A lay puts the mover's plank across the gap that was named, and moves no other.
  claim if succeeds and move is :lay(gap) {
    every i, plank in before.timber.planks {
      @timber.planks[i].place
        == if plank.place == :carried(mover) { :laid(gap) } else { plank.place }
    }
  }

  // A builder who lifts or lays stays where they are, with the same load.
  claim if move is :lift(_) | :lay(_) {
    now = @builder(mover)
    now.spot == was.spot and now.pile == was.pile and now.barrow == was.barrow
  }

  // The planks that the rival is using or carrying stay where they are.
  claim every i, plank in before.timber.planks {
    is_in_use = plank.place == :carried(waiting)
      or (plank.place is :laid(gap) and before.builder(waiting).span_in_use == gap)
    if is_in_use { @timber.planks[i] == plank }
  }

  // A span is in use from when it's laid or crossed last, until its user moves on or lifts from it.
  claim if succeeds {
    @builder(mover).span_in_use == match move {
      :wheel(route, _) => gap_between(route[route.size - 2], route[route.size - 1])
      :lay(gap) => some(gap)
      :lift(Plank { place: :laid(gap), .. }) if was.span_in_use == gap => none
      :lift(_) => was.span_in_use
      :wade => none
    }
  }

  // Until someone has won, wading always works, and leaves the builder empty-handed in the yard.
  claim if move is :wade and before.winner() is none {
    succeeds
      and @builder(mover).spot == :yard
      and @builder(mover).pile == was.pile + was.barrow
      and every i, plank in before.timber.planks {
        @timber.planks[i].place == if plank.place == :carried(mover) { :rack } else { plank.place }
      }
  }

  // Wading costs three turns, and any other move costs one.
  claim if succeeds {
    @builder(mover).turns_spent == was.turns_spent + (if move is :wade { 3 } else { 1 })
  }

  if @refusal(move) is some(refusal) { fail refusal }

  side = @mover()
  edit builder = if side == :ruby { @ruby } else { @otto }
  match move {
    :wheel(route, bricks) => {
      builder.pile -= bricks - builder.barrow
      builder.barrow = bricks
      builder.arrive(route[route.size - 1])
      builder.span_in_use = gap_between(route[route.size - 2], builder.spot)

      // The last step was fair, so the span that's now in use has a plank.
      prove is_fair_step(
        before,
        before.builder(waiting),
        route[route.size - 2],
        route[route.size - 1],
        bricks,
      )
      prove uses_only_a_span_beside(builder, @timber)
    }
    :lift(plank) => {
      @timber.move_plank(plank.length, plank.place, :carried(side))
      if plank.place is :laid(gap) and builder.span_in_use == gap { builder.span_in_use = none }
    }
    :lay(gap) => {
      length = @timber.carried_by(side) else panic("laying with empty hands is refused")
      @timber.move_plank(length, :carried(side), :laid(gap))
      builder.span_in_use = gap
    }
    :wade => {
      if @timber.carried_by(side) is some(length) {
        @timber.move_plank(length, :carried(side), :rack)
      }

      builder.arrive(:yard)
      builder.span_in_use = none
    }
  }

  cost = if move is :wade { wading_turns } else { 1 }
  builder.turns_spent = Size.of(builder.turns_spent + cost) else turn_count_is_full()
}

// The position that a fair move leads to.
pub fn Game.after(self, move: Move) -> Game {
  var next = self
  next.play(move) catch _ { panic("only a fair move leads anywhere") }
  next
}

fn turn_count_is_full() -> never { panic("no game lasts 2^56 turns") }
