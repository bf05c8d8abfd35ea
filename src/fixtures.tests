// A fixed site for the tests, whose gaps are short, medium and long like this:
//
//          .--S-- a --M-- d --L--.
//          |      S       M      |
//     yard +--M-- b --L-- e --S--+ wall
//          |      M       S      |
//          '--L-- c --S-- f --M--'
import ./site { Gap, Length }
import ./timber { Timber }

pub fn timber_with(laid: [(Gap, Length)]) -> Timber {
  var timber = Timber.new([
    :short,
    :medium,
    :long,
    :medium,
    :long,
    :short,
    :long,
    :short,
    :medium,
    :short,
    :medium,
    :medium,
    :short,
  ])
  for (gap, length) in laid { timber.move_plank(length, :rack, :laid(gap)) }
  timber
}
