// The rules. A game only changes through `Game.play`, whoever is playing.
import ./site { Gap, Length, Spot }
import ./timber { Plank, Side, Timber, plank_count }

pub const full_stack = 12

pub data Builder {
  spot: Spot = :yard,
  pile: Int = full_stack,  // bricks in the yard
  barrow: Int = 0,
  stack: Int = 0,  // bricks at the wall
  span_in_use: Gap? = none,
  turns_spent: Size = 0,
}

pub type Move = lift(Plank) | lay(Gap)

pub type Refusal =
  | hands_full
  | no_such_plank
  | in_use
  | out_of_reach
  | hands_empty
  | too_short(plank: Length, gap: Length)
  | already_doubled

pub type Game {
  pub readonly timber: Timber,
  pub readonly ruby: Builder,
  pub readonly otto: Builder,
}
  // No plank vanishes or appears, and the site stays as it is.
  claim every method {
    @timber.gap_lengths == (old @timber).gap_lengths
      and every i in 0..plank_count { @timber.planks[i].length == (old @timber).planks[i].length }
  }

pub fn Game.new(timber: Timber) -> Game { Game { timber, ruby: Builder {}, otto: Builder {} } }

pub fn Game.builder(self, side: Side) -> Builder {
  if side == :ruby { @ruby } else { @otto }
}

// The turn goes to whoever has spent fewer, and to Ruby if they're level.
pub fn Game.mover(self) -> Side {
  if @ruby.turns_spent <= @otto.turns_spent { :ruby } else { :otto }
}

// Returns why the mover can't make this move, or none if they can.
pub fn Game.refusal(self, move: Move) -> Refusal? {
  match move {
    :lift(plank) => @lift_refusal(plank)
    :lay(gap) => @lay_refusal(gap)
  }
}

fn Game.lift_refusal(self, plank: Plank) -> Refusal? {
  side = @mover()
  if @timber.carried_by(side) is not none { return :hands_full }
  if not @timber.has(plank.length, plank.place) { return :no_such_plank }

  spot = @builder(side).spot
  match plank.place {
    :carried(_) => :in_use
    :laid(gap) if @builder(side.rival()).span_in_use == gap => :in_use
    :laid(gap) if gap.touches(spot) => none
    // The yard has the rack, and a winch that reaches every gap.
    :laid(_) | :rack => if spot == :yard { none } else { :out_of_reach }
  }
}

fn Game.lay_refusal(self, gap: Gap) -> Refusal? {
  side = @mover()
  length = @timber.carried_by(side) else return :hands_empty
  if not gap.touches(@builder(side).spot) { return :out_of_reach }

  gap_length = @timber.gap_length(gap)
  if not length.reaches(gap_length) { return :too_short(length, gap_length) }
  if @timber.has_room(:laid(gap)) { none } else { :already_doubled }
}

pub fn Game.play(edit self, move: Move) {
  spec before = old self
  spec waiting = before.mover().rival()

  // A move that's refused changes nothing, and no move changes the rival.
  claim fails == (before.refusal(move) is not none)
  claim if fails { self == before }
  claim @builder(waiting) == before.builder(waiting)

  // The planks that the rival is using or carrying stay where they are.
  claim every i, plank in before.timber.planks {
    is_in_use = plank.place == :carried(waiting)
      or (plank.place is :laid(gap) and before.builder(waiting).span_in_use == gap)
    if is_in_use { @timber.planks[i] == plank }
  }

  if @refusal(move) is some(refusal) { fail refusal }

  side = @mover()
  edit builder = if side == :ruby { @ruby } else { @otto }
  match move {
    :lift(plank) => {
      @timber.move_plank(plank.length, plank.place, :carried(side))
      if plank.place is :laid(gap) and builder.span_in_use == gap { builder.span_in_use = none }
    }
    :lay(gap) => {
      length = @timber.carried_by(side) else panic("laying with empty hands is refused")
      @timber.move_plank(length, :carried(side), :laid(gap))
      builder.span_in_use = gap
    }
  }

  builder.turns_spent += 1
}
