// The common timber: how long each gap is, and where each plank is.
import ./site { Gap, Length, gap_count, max_planks_per_span }

pub table Side | title: Str {
  ruby         | "Ruby"
  otto         | "Otto"
}

pub fn Side.rival(self) -> Side {
  claim result != self

  if self == :ruby { :otto } else { :ruby }
}

// The rack is in the yard.
pub type Place = rack | carried(Side) | laid(Gap)

pub data Plank { length: Length, place: Place }

pub const plank_count = 7

pub type Timber {
  pub readonly gap_lengths: [Length; gap_count],
  pub readonly planks: [Plank; plank_count],
}
  // There are two short planks, three medium ones and two long ones.
  claim every length: Length {
    @planks.count(plank => plank.length == length) == if length == :medium { 3 } else { 2 }
  }
  // A plank only lies across a gap that it can reach.
  claim every plank in @planks {
    if plank.place is :laid(gap) { plank.length.reaches(@gap_lengths[Int(gap)]) }
  }
  // A span has at most two planks, and a builder carries at most one.
  claim every gap: Gap { @planks.count(plank => plank.place == :laid(gap)) <= 2 }
  claim every side: Side { @planks.count(plank => plank.place == :carried(side)) <= 1 }
  // The planks only ever change their places.
  claim every method {
    @gap_lengths == old @gap_lengths
      and every i in 0..plank_count { @planks[i].length == (old @planks)[i].length }
  }

// All the planks start on the rack, and are kept in order of length.
pub fn Timber.new(gap_lengths: [Length; gap_count]) -> Timber {
  short = Plank { length: :short, place: :rack }
  medium = Plank { length: :medium, place: :rack }
  long = Plank { length: :long, place: :rack }
  Timber { gap_lengths, planks: [short, short, medium, medium, medium, long, long] }
}

pub fn Timber.gap_length(self, gap: Gap) -> Length { @gap_lengths[Int(gap)] }

pub fn Timber.count_at(self, place: Place) -> Int { @planks.count(plank => plank.place == place) }

pub fn Timber.has(self, length: Length, place: Place) -> Bool {
  @planks.has(Plank { length, place })
}

// Returns the lengths of the planks in a place, shortest first.
pub fn Timber.lengths_at(self, place: Place) -> List<Length> {
  @planks.filter(plank => plank.place == place).map(plank => plank.length)
}

pub fn Timber.carried_by(self, side: Side) -> Length? {
  @planks.first_where(plank => plank.place == :carried(side))?.length
}

pub fn Timber.capacity(self, gap: Gap) -> Int {
  site.capacity(@gap_length(gap), @count_at(:laid(gap)))
}

// Even an empty barrow needs a plank.
pub fn Timber.bears(self, gap: Gap, bricks: Int) -> Bool {
  spec laid = @planks.count(plank => plank.place == :laid(gap))
  claim result == (laid > 0 and bricks <= site.capacity(@gap_lengths[Int(gap)], laid))

  @capacity(gap) >= max(bricks, 1)
}

pub fn Timber.has_room(self, place: Place) -> Bool {
  match place {
    :rack => true
    :carried(_) => @count_at(place) == 0
    :laid(_) => @count_at(place) < max_planks_per_span
  }
}

pub fn Timber.move_plank(edit self, length: Length, from: Place, to: Place) {
  proved require @has(length, from) and @has_room(to)
  proved require if to is :laid(gap) { length.reaches(@gap_length(gap)) }

  // One plank moves, and the rest stay where they are.
  claim any moved in 0..plank_count {
    (old @planks)[moved] == Plank { length, place: from }
      and @planks[moved] == Plank { length, place: to }
      and every i in 0..plank_count { i == moved or @planks[i] == (old @planks)[i] }
  }

  index =
    @planks.find(Plank { length, place: from }) else panic("the plank is required to be there")
  @planks[index].place = to
}
