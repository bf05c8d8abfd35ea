import ./fixtures { timber_with }

test "a bare gap doesn't bear even an empty barrow" { expect not timber_with([]).bears(:yard_a, 0) }

test "a long plank on a short gap bears as much as a short one" {
  timber = timber_with([(:yard_a, :long)])
  expect timber.bears(:yard_a, 4) and not timber.bears(:yard_a, 5)
}

test "a doubled span bears twice as much, and takes no third plank" {
  timber = timber_with([(:yard_c, :long), (:yard_c, :long)])
  expect timber.bears(:yard_c, 4) and not timber.bears(:yard_c, 5)
  expect not timber.has_room(:laid(:yard_c))
}

test "a plank that's carried has left the rack" {
  var timber = timber_with([])
  timber.move_plank(:medium, :rack, :carried(:otto))
  expect timber.carried_by(:otto) == :medium and timber.carried_by(:ruby) is none
  expect timber.lengths_at(:rack) == [:short, :short, :medium, :medium, :long, :long]
}
