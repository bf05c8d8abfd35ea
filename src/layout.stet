// Lays out a new site from a seed.
import random
import ./site { Gap, Length, gap_count }
import ./timber { Timber, plank_count }

const columns: [[Gap; 3]; 3] = [
  [:yard_a, :yard_b, :yard_c],
  [:a_d, :b_e, :c_f],
  [:d_wall, :e_wall, :f_wall],
]

const sideways_gaps: [Gap; 4] = [:a_b, :b_c, :d_e, :e_f]

// The rest start on the rack.
const planks_laid = 5

// Each column has a gap of each length, and no sideways gap is long. No plank reaches the wall, so
// whoever goes first isn't handed a finished road.
pub fn from_seed(seed: Int) -> Timber {
  var rng = random.new(seed)
  var timber = Timber.new(draw_gap_lengths(edit rng))

  // The short planks go first, before longer ones take the few gaps that they can reach.
  for index in rng.sample(List.filled_by(plank_count, i => i), planks_laid).sorted() {
    plank = timber.planks[index]
    gaps = Gap.all.filter(gap => {
      not gap.touches(:wall)
        and timber.count_at(:laid(gap)) == 0
        and plank.length.reaches(timber.gap_length(gap))
    })

    timber.move_plank(plank.length, plank.place, :laid(gaps[rng.below(gaps.size)]))
  }

  timber
}

fn draw_gap_lengths(edit rng: random.Rng) -> [Length; gap_count] {
  var lengths = [Length.short; gap_count]
  for column in columns {
    for row, length in rng.sample(Length.all, 3) { lengths[Int(column[row])] = length }
  }

  for gap in sideways_gaps {
    lengths[Int(gap)] = if rng.below(2) == 0 { :short } else { :medium }
  }

  lengths
}
