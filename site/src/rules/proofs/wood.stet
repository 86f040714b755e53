// Why a check of a piece's two ends covers every point between them.
part of wood

proof fn ends_are_enough(wood: Wood, piece: Segment) {
  require wood.is_beside_string(piece.from) and wood.is_beside_string(piece.to)
  require if wood.ring is some(ring) { ring.is_followed_by(piece) }

  claim wood.has_all_of(piece)

  prove every n: Int {
    every i in 0..=n {
      wood.has_point(
        piece.from.x * (n - i) + piece.to.x * i,
        piece.from.y * (n - i) + piece.to.y * i,
        n,
      )
    }
  } by {
    point_is_in_wood(wood, piece, i, n)
  }
}

proof fn point_is_in_wood(wood: Wood, piece: Segment, i: Int, n: Int) {
  require wood.is_beside_string(piece.from) and wood.is_beside_string(piece.to) and 0 <= i <= n
  require if wood.ring is some(ring) { ring.is_followed_by(piece) }

  spec x = piece.from.x * (n - i) + piece.to.x * i
  spec y = piece.from.y * (n - i) + piece.to.y * i
  claim wood.has_point(x, y, n)

  // The point is measured along the string, and then square to it.
  Segment { from, to } = wood.string
  measure_is_between(to.x - from.x, to.y - from.y, from, piece, i, n)
  measure_is_between(to.y - from.y, from.x - to.x, from, piece, i, n)
  if wood.ring is some(ring) { point_is_near_ring(ring, piece, i, n) }
}

// Measured in any direction, a point of the piece is between its ends.
proof fn measure_is_between(across: Int, down: Int, origin: Point, piece: Segment, i: Int, n: Int) {
  require 0 <= i <= n

  spec x = piece.from.x * (n - i) + piece.to.x * i
  spec y = piece.from.y * (n - i) + piece.to.y * i
  spec first = across * (piece.from.x - origin.x) + down * (piece.from.y - origin.y)
  spec second = across * (piece.to.x - origin.x) + down * (piece.to.y - origin.y)
  spec measure = across * (x - origin.x * n) + down * (y - origin.y * n)
  claim if first >= 0 and second >= 0 { measure >= 0 }
  claim if first <= 0 and second <= 0 { measure <= 0 }
  claim if max(first, second) <= squares(across, down) { measure <= squares(across, down) * n }
}

proof fn point_is_near_ring(ring: Ring, piece: Segment, i: Int, n: Int) {
  require ring.is_followed_by(piece) and 0 <= i <= n

  spec x = piece.from.x * (n - i) + piece.to.x * i
  spec y = piece.from.y * (n - i) + piece.to.y * i
  claim ring.is_near(x, y, n)

  (inner, outer) = (ring.radius - leeway, ring.radius + leeway)
  (first, second) = (ring.squared_distance(piece.from), ring.squared_distance(piece.to))
  chord = squared_length(piece)

  // This is Stewart's theorem.
  prove squares(x - ring.x * n, y - ring.y * n)
    == (first * (n - i) + second * i) * n - i * (n - i) * chord
  sag_is_bounded(first, second, chord, inner * inner, outer * outer, i, n)
}

proof fn sag_is_bounded(first: Int, second: Int, chord: Int, low: Int, high: Int, i: Int, n: Int) {
  require 0 <= i <= n and chord >= 0
  require 4 * min(first, second) - chord >= 4 * low and max(first, second) <= high

  spec mean = first * (n - i) + second * i
  claim low * n * n <= mean * n - i * (n - i) * chord <= high * n * n

  product_is_not_negative((n - 2 * i) * (n - 2 * i), chord)
}

proof fn product_is_not_negative(a: Int, b: Int) {
  require a >= 0 and b >= 0

  claim a * b >= 0
}
