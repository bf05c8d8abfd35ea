expect Spot.all.size == spot_count
expect Gap.all.size == gap_count

test "a gap is found from either end, and is named for its ends" {
  gap = each(Gap.all)
  expect gap.name == "{gap.from.name}_{gap.to.name}"
  expect gap_between(gap.from, gap.to) == gap and gap_between(gap.to, gap.from) == gap
  expect gap.across_from(gap.from) == gap.to and gap.across_from(gap.to) == gap.from
}

test "spots that aren't neighbors have no gap" {
  expect gap_between(:yard, :wall) is none
  expect gap_between(:a, :e) is none
  expect gap_between(:a, :a) is none
  expect Gap.a_d.across_from(:b) is none
}

test "longer spans bear less, unless they're doubled" {
  expect Length.all.map(gap => capacity(gap, 1)) == [4, 3, 2]
  expect Length.all.map(gap => capacity(gap, 2)) == [8, 6, 4]
}
