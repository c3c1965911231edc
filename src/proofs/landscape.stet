// Why a landscape's length, and the potential that a point feels, have bounds.
part of landscape

proof fn widths_add_up(pieces: [Piece]) {
  require pieces.size <= 1_000_000_000
  claim 0.0 <= pieces.sum(piece => F64(piece.width)) <= 2e9 * F64(pieces.size)

  if pieces.size > 0 { widths_add_up(pieces[..pieces.size - 1]) }
}

// What's known of `potential_near` once it has done some pieces, which end at `start`.
spec fn is_felt(
  line: Landscape,
  position: F64,
  spacing: F64,
  done: Int,
  start: F64,
  felt: F64,
) -> Bool {
  opaque
  0 <= done <= line.pieces.size
    and identical(start, line.pieces[..done].sum(piece => F64(piece.width)))
    and (if is_clear_of(start, position, spacing) { felt == 0.0 })
    and every limit: F64 {
      if line.is_within(limit) {
        is_bounded(felt, limit, swing((start - position) / spacing), done)
      }
    }
}

// The pieces so far can't add more than the swing of their weights, and a little rounding each.
spec fn is_bounded(felt: F64, limit: F64, swing: F64, pieces: Int) -> Bool {
  opaque
  -1e-12 <= swing <= 1.17 and felt.abs() <= limit * (swing + 1e-11 * F64(pieces + 1))
}

spec fn weight_at(offset: F64) -> F64 {
  opaque
  weight_up_to(offset)
}

// How far `weight_up_to` has moved in all, up and down, on its way to `offset` from the far left.
spec fn swing(offset: F64) -> F64 {
  opaque
  swing_to(offset, weight_at(offset))
}

// It dips from -1/2 to -13/24 at -1, rises to 13/24 at 1, and falls back to 1/2. That makes 7/6.
spec fn swing_to(offset: F64, weight: F64) -> F64 {
  if offset <= -1.0 {
    -0.5 - weight
  } else if offset < 1.0 {
    7.0 / 12.0 + weight
  } else {
    5.0 / 3.0 - weight
  }
}

proof fn nothing_is_felt(line: Landscape, position: F64, spacing: Quantity) {
  require position.abs() <= 1e30
  claim is_felt(line, position, spacing, 0, 0.0, 0.0)

  offsets_are_in_order(0.0, 0.0, position, spacing)
  offset = (0.0 - position) / spacing
  weight_is_within_swing(offset, offset)
}

proof fn piece_is_felt(
  line: Landscape,
  position: F64,
  spacing: Quantity,
  done: Int,
  start: F64,
  felt: F64,
) {
  require position.abs() <= 1e30, 0 <= done < line.pieces.size
  require is_felt(line, position, spacing, done, start, felt)

  spec piece = line.pieces[done]
  spec end = start + piece.width
  spec more = felt + weight_between(start, end, position, spacing) * piece.potential()
  claim is_felt(line, position, spacing, done + 1, end, more)

  unfold is_felt(line, position, spacing, done, start, felt)
  widths_add_up(line.pieces[..done])
  prove 0.0 <= start <= 2e18
  prove start <= end <= 3e18
  prove identical(end, line.pieces[..done + 1].sum(it => F64(it.width)))
  offsets_are_in_order(start, end, position, spacing)
  (a, b) = ((start - position) / spacing, (end - position) / spacing)
  weight = weight_at(b) - weight_at(a)
  prove identical(weight, weight_between(start, end, position, spacing)) by {
    unfold weight_at(a)
    unfold weight_at(b)
  }

  prove if is_clear_of(end, position, spacing) { more == 0.0 } by {
    far_weight_is_zero(a, b)
    prove felt == 0.0 and weight == 0.0
  }

  weight_is_within_swing(a, b)
  prove every limit: F64 {
    if line.is_within(limit) { is_bounded(more, limit, swing(b), done + 1) }
  } by {
    piece_keeps_bound(felt, limit, weight, piece.potential(), swing(a), swing(b), done)
  }

  unfold is_felt(line, position, spacing, done + 1, end, more)
}

proof fn all_is_felt(line: Landscape, position: F64, spacing: Quantity, start: F64, felt: F64) {
  require is_felt(line, position, spacing, line.pieces.size, start, felt)
  claim if is_clear_of(line.length(), position, spacing) { felt == 0.0 }
  claim every limit: F64 {
    if line.is_within(limit) { felt.abs() <= 1.2 * limit }
  }

  prove identical(start, line.length())
}

proof fn offsets_are_in_order(start: F64, end: F64, position: F64, spacing: Quantity) {
  require 0.0 <= start <= end <= 3e18, position.abs() <= 1e30
  claim -1e50 <= (0.0 - position) / spacing <= (start - position) / spacing
  claim (start - position) / spacing <= (end - position) / spacing <= 1e50
}

proof fn piece_keeps_bound(
  felt: F64,
  limit: F64,
  weight: F64,
  potential: F64,
  before: F64,
  after: F64,
  pieces: Int,
) {
  require 1e-30 <= limit <= 1e30, potential.abs() <= limit, 0 <= pieces <= 1_000_000_000
  require is_bounded(felt, limit, before, pieces)
  require -1e-12 <= after <= 1.17, weight.abs() <= after - before + 5e-12
  claim is_bounded(felt + weight * potential, limit, after, pieces + 1)
}

proof fn far_weight_is_zero(a: F64, b: F64) {
  require a <= b, a >= 2.0 or b <= -2.0
  claim weight_at(b) - weight_at(a) == 0.0
}

proof fn near_rises(a: F64, b: F64) {
  require 0.0 <= a <= b <= 1.0
  claim near_integral(a) <= near_integral(b) + 2e-13

  slope = 1.0 - (a + b) / 4.0 - (a * a + a * b + b * b) / 3.0 + (a + b) * (a * a + b * b) / 8.0
  prove slope >= -1e-13
}

proof fn far_rises(a: F64, b: F64) {
  require 0.0 <= a <= b <= 1.0
  claim far_integral(a) <= far_integral(b) + 2e-13

  // Their difference is this times b - a.
  slope = (a + b) * (2.0 - a * a - b * b) / 24.0
  prove slope >= -1e-13
}

// The size of `weight_at` is this function of the distance.
spec fn size_at(distance: F64) -> F64 {
  opaque
  if distance < 1.0 {
    near_integral(distance)
  } else if distance < 2.0 {
    far_integral(2.0 - distance)
  } else {
    0.5
  }
}

proof fn size_rises_and_falls(a: F64, b: F64) {
  require 0.0 <= a <= b <= 1e50
  claim if b < 1.0 { size_at(a) <= size_at(b) + 2e-13 }
  claim if a >= 1.0 { size_at(b) <= size_at(a) + 3e-13 }

  unfold size_at(a)
  unfold size_at(b)
  if b < 1.0 {
    near_rises(a, b)
  } else if 1.0 <= a and b < 2.0 {
    far_rises(2.0 - b, 2.0 - a)
  } else if 1.0 <= a < 2.0 {
    far_rises(0.0, 2.0 - a)
  }
}

proof fn size_is_in_range(distance: F64) {
  require 0.0 <= distance <= 1e50
  claim -3e-13 <= size_at(distance) <= 13.0 / 24.0 + 3e-13
  claim if distance >= 1.0 { size_at(distance) >= 0.5 - 3e-13 }
  claim if distance == 0.0 { size_at(distance) == 0.0 }

  if distance < 1.0 {
    near_rises(0.0, distance)
    near_rises(distance, 1.0)
  } else if distance < 2.0 {
    far_rises(0.0, 2.0 - distance)
    far_rises(2.0 - distance, 1.0)
  }
}

proof fn weight_has_size(offset: F64) {
  require offset.abs() <= 1e50

  spec size = size_at(offset.abs())
  claim weight_at(offset) == if offset < 0.0 { -size.abs() } else { size.abs() }

  sign_is_copied(size, offset)
}

proof fn sign_is_copied(size: F64, offset: F64) {
  require size.abs() <= 1.0, offset.abs() <= 1e50, if offset == 0.0 { size == 0.0 }
  claim size.copysign(offset) == if offset < 0.0 { -size.abs() } else { size.abs() } by {
    cases offset < 0.0, offset > 0.0, size < 0.0, size > 0.0
  }
}

// All that the swing needs to know of one weight.
spec fn is_in_range(offset: F64, weight: F64) -> Bool {
  weight.abs() <= 13.0 / 24.0 + 5e-13
    and (if offset <= -1.0 { weight <= -0.5 + 5e-13 })
    and (if offset >= 1.0 { weight >= 0.5 - 5e-13 })
}

proof fn weight_is_in_range(offset: F64) {
  require offset.abs() <= 1e50
  claim is_in_range(offset, weight_at(offset))

  size_is_in_range(offset.abs())
  weight_has_size(offset)
}

proof fn weight_rises_and_falls(a: F64, b: F64) {
  require -1e50 <= a <= b <= 1e50
  claim if -1.0 < a and b < 1.0 { weight_at(a) <= weight_at(b) + 1e-12 }
  claim if b <= -1.0 or a >= 1.0 { weight_at(b) <= weight_at(a) + 1e-12 }

  size_is_in_range(a.abs())
  size_is_in_range(b.abs())
  weight_has_size(a)
  weight_has_size(b)
  if a >= 0.0 {
    size_rises_and_falls(a.abs(), b.abs())
  } else if b < 0.0 {
    size_rises_and_falls(b.abs(), a.abs())
  }
}

proof fn weight_is_within_swing(a: F64, b: F64) {
  require -1e50 <= a <= b <= 1e50
  claim (weight_at(b) - weight_at(a)).abs() <= swing(b) - swing(a) + 5e-12
  claim -1e-12 <= swing(b) <= 1.17

  weight_is_in_range(a)
  weight_rises_and_falls(a, b)
  swings_cover(a, b, weight_at(a), weight_at(b))
}

proof fn swings_cover(a: F64, b: F64, from: F64, to: F64) {
  require a <= b, is_in_range(a, from), is_in_range(b, to)
  require if -1.0 < a and b < 1.0 { from <= to + 1e-12 }
  require if b <= -1.0 or a >= 1.0 { to <= from + 1e-12 }
  claim (to - from).abs() <= swing_to(b, to) - swing_to(a, from) + 5e-12 by {
    cases a <= -1.0, a < 1.0, b <= -1.0, b < 1.0, to - from >= 0.0
  }

  claim -1e-12 <= swing_to(b, to) <= 1.17
}
