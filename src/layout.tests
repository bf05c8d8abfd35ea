fn check_layout(timber: Timber) {
  expect timber.count_at(:rack) == 2
  for gap in Gap.all {
    expect timber.count_at(:laid(gap)) <= if gap.to == :wall { 0 } else { 1 }
  }

  for column in columns {
    expect Length.all.all(length => column.any(gap => timber.gap_length(gap) == length))
  }
}

test "any seed lays five single planks, and none to the wall" (seed: Int) {
  check_layout(from_seed(seed))
}

test "the first ten thousand seeds each lay five single planks, and none to the wall" {
  for seed in 0..10_000 { check_layout(from_seed(seed)) }
}

test "a seed repeats its site, and another seed gives another" {
  expect from_seed(1) == from_seed(1)
  expect from_seed(1) != from_seed(2)
}

test "a column's gaps come in every order" {
  length = each(Length.all)
  expect List.filled_by(30, seed => from_seed(seed).gap_length(:yard_a)).has(length)
}
