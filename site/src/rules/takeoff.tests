import ./helpers { board, ten_footer }
import ./materials { Materials }

// The second rail has a radius of 30 inches.
fn hook() -> Layout {
  rails = [board(10, 20, 100, 20), board(100, 20, 100, 68, bow: -12)]
  Layout { ..ten_footer(rails), materials: Materials { bend_limit: 36 } }
}

test "the cut list has the length along each bend" {
  [straight, bent] = cut_list(hook()) else panic("there are two rails")
  expect straight.length == `7' 6"`
    and straight.radius == "straight"
    and not straight.is_unbuildable
  expect bent == Cut {
    rail: "B",
    stakes: "2 to 3",
    length: `4' 7⅝"`,
    span: `4' 0"`,
    bow: `12"`,
    radius: `2' 6"`,
    is_unbuildable: true,
  }

  expect total_length(hook()) == `12' 1⅝"`
}

test "a curve has an offset every so often, and says which side they're on" {
  [curve] = curves(hook()) else panic("one rail is curved")
  expect curve.directions == "Walk from stake 2 to stake 3, and measure to your right."
  expect curve.stations[0].along == `6"` and curve.stations[6].along == `3' 6"`

  // Each is √(30² - d²) - 18, at d inches from the middle.
  offsets = curve.stations.map(station => station.offset)
  expect offsets == [`6"`, `9½"`, `11⅜"`, `12"`, `11⅜"`, `9½"`, `6"`]
}

expect places(hook()).last() == Place { mark: "Stake 3", from_left: `8' 4"`, from_top: `5' 8"` }
