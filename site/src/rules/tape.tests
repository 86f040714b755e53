import ./helpers { read_tape }

expect short(55.6377) == `55⅝"` and long(55.6377) == `4' 7⅝"`
expect long(0.0) == `0"` and long(0.26) == `¼"` and short(-1e-12) == `0"`

// Rounding carries into the inches and the feet.
expect long(23.95) == `2' 0"` and long(6.99) == `7"` and long(12.5) == `1' ½"`

test "every length up to sixty feet reads back as its nearest eighth" {
  for eighths in 0..=60 * 12 * 8 {
    exact = F64(eighths) / 8.0
    for length in [exact - 0.062, exact, exact + 0.062] {
      expect read_tape(long(length)) == exact and read_tape(short(length)) == exact
    }
  }
}

expect radius(23.99) == `1' 11⅞"` and radius(24.0) == `2' 0"`

expect degrees(39) == "9.75°" and degrees(8) == "2°"
expect aim(719) == "0.25° left of the cup" and aim(1080) == "90° right of the cup"
expect aim(720) == "straight at the cup"
expect strength(0) == "4 ft/s" and strength(11) == "9.5 ft/s" and strength(24) == "16 ft/s"
