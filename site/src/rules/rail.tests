import ./helpers { arch }

test "a rail at exactly the limit can be built, whichever way it bows" {
  rail = arch().with_bow(each(48, -48))
  expect not rail.is_too_tight(30)
  expect rail.is_too_tight(31)
}

expect arch().with_bow(49).is_too_tight(30)
expect not arch().with_bow(0).is_too_tight(600)

test "a bow stops at half a circle" {
  expect arch().with_bow(500).bow == 96
  expect arch().with_bow(-500).bow == -96
}

test "a rail's ends are at least three inches apart" {
  expect Rail.between(Spot { x: 0, y: 0 }, Spot { x: 11, y: 0 }) is none
  expect Rail.between(Spot { x: 0, y: 0 }, Spot { x: 12, y: 0 }) is not none
}

test "easing keeps as much of the bend as the material allows" {
  // 40² = 24² + 32², which leaves a bow of 8 inches.
  expect arch().eased(40).bow == 32
  expect arch().reversed().eased(40).bow == -32
}
