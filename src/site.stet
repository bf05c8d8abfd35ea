// The ground that every game is played on, and what a span can bear.
//
//          .-- a --- d --.
//          |   |     |   |
//     yard +-- b --- e --+ wall
//          |   |     |   |
//          '-- c --- f --'

// The yard and the wall are the two banks. The rest are the firm supports in the mud.
pub type Spot = yard | a | b | c | d | e | f | wall

pub const spot_count = 8

pub fn Spot.is_support(self) -> Bool {
  claim result == (self is :a | :b | :c | :d | :e | :f)

  self != :yard and self != :wall
}

// The gaps are listed by column, from the yard to the wall, and then the sideways ones.
pub table Gap | from: Spot | to: Spot {
  yard_a      | :yard      | :a
  yard_b      | :yard      | :b
  yard_c      | :yard      | :c
  a_d         | :a         | :d
  b_e         | :b         | :e
  c_f         | :c         | :f
  d_wall      | :d         | :wall
  e_wall      | :e         | :wall
  f_wall      | :f         | :wall
  a_b         | :a         | :b
  b_c         | :b         | :c
  d_e         | :d         | :e
  e_f         | :e         | :f
}

pub const gap_count = 13

pub fn Gap.touches(self, spot: Spot) -> Bool { @from == spot or @to == spot }

pub fn Gap.joins(self, one: Spot, other: Spot) -> Bool {
  (@from == one and @to == other) or (@from == other and @to == one)
}

// Returns where the gap leads from `spot`, or none if it isn't beside it.
pub fn Gap.across_from(self, spot: Spot) -> Spot? {
  if @from == spot { @to } else if @to == spot { @from } else { none }
}

pub fn gap_between(one: Spot, other: Spot) -> Gap? {
  claim every gap: Gap { (result == gap) == gap.joins(one, other) }

  Gap.all.first_where(gap => gap.joins(one, other))
}

// Planks and gaps come in the same three lengths.
pub table Length | bricks_per_plank: Int {
  short          | 4
  medium         | 3
  long           | 2
}

pub fn Length.reaches(self, gap: Length) -> Bool {
  claim result == (self == gap or self == :long or gap == :short)

  Int(self) >= Int(gap)
}

pub const max_planks_per_span = 2

// The most bricks that a span bears. It's the gap's length that counts, and not the planks'.
pub fn capacity(gap: Length, planks: Int) -> Int {
  require 0 <= planks <= max_planks_per_span
  claim result
    == planks * match gap {
      :short => 4
      :medium => 3
      :long => 2
    }

  planks * gap.bricks_per_plank
}
