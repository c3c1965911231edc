// A stretch of the line, laid out for the vector loop.
//
// The stretch is cut into eight strips, which lie side by side in the lanes of a list of rows. So a
// point's neighbors are in its own lane of the rows before and after it, and need no shuffles.
//
//   row:      halo     |  strip   |   halo
//   lane 0:   x  y  z  |  a b c d |  e f g
//   lane 1:   b  c  d  |  e f g h |  i j k     The halo repeats the ends of the adjoining strips.
//
// The claims here say that each row has what the plain scheme has at its points (src/scheme.stet).
// A `ProofOnly` parameter says at which moment, and isn't compiled.
import ./leapfrog { Media, Medium, Row, Strip, Value, Values, coupling, halo, lanes, pass, times }
import ./scheme { Now, agrees, medium_in }

part proofs/segment

// A segment's size is a multiple of this, and its strips are long enough to fill a halo.
pub const granule = lanes * leapfrog.rows_at_once
pub const min_size = lanes * halo

// Most of a long line is level: it has one weight, and absorbs nothing. There a step takes a
// quarter less arithmetic, and half the memory.
type Ground = level(weight: F64) | varied(List<Media>)

pub type Segment {
  pub readonly from: Int,
  strip_size: Size,
  rows: List<Values>,
  ground: Ground,
  pub readonly media: ProofOnly<List<Medium>>,  // the whole line's
}
  claim @strip_size >= halo and @strip_size % leapfrog.rows_at_once == 0
  claim @rows.size == @strip_size + 2 * halo
  claim if @ground is :varied(own) { own.size == @rows.size }
  claim is_ground_of(@media, @from, @strip_size, @ground)

// The point that a row has in one lane.
spec fn place(from: Int, strip_size: Int, row: Int, lane: Int) -> Int {
  from + lane * strip_size + row - halo
}

spec fn is_ground_of(media: [Medium], from: Int, strip_size: Int, ground: Ground) -> Bool {
  opaque
  every row in 0..strip_size + 2 * halo {
    every lane in 0..lanes {
      is_medium(ground, row, lane, medium_in(media, place(from, strip_size, row, lane)))
    }
  }
}

spec fn is_medium(ground: Ground, row: Int, lane: Int, medium: Medium) -> Bool {
  match ground {
    :level(weight) => agrees(weight, medium.weight) and medium.survival == 1.0
    :varied(own) => 0 <= row < own.size
      and 0 <= lane < lanes
      and identical(own[row].weight[lane], medium.weight)
      and identical(own[row].survival[lane], medium.survival)
  }
}

// Whether each lane of a row has the plain run's value for its point.
spec fn is_row_of(now: Now, from: Int, strip_size: Int, row: Int, values: Values) -> Bool {
  opaque
  every lane in 0..lanes {
    now.has(place(from, strip_size, row, lane), values.get(lane))
  }
}

spec fn Segment.has_rows(self, now: Now, first: Int, end: Int) -> Bool {
  identical(@media, now.cone.line.media)
    and 0 <= first
    and end <= @rows.size
    and every row in first..end { is_row_of(now, @from, @strip_size, row, @rows[row]) }
}

// Whether it has the plain run's values at its own points, and then whether its halo does too.
pub spec fn Segment.has_own(self, now: Now) -> Bool {
  opaque
  @has_rows(now, halo, halo + @strip_size)
}

pub spec fn Segment.has_all(self, now: Now) -> Bool {
  opaque
  @has_rows(now, 0, @rows.size)
}

pub spec fn Segment.end(self) -> Int { @from + lanes * @strip_size }

pub spec fn Segment.is_in_place_of(self, other: Segment) -> Bool {
  @from == other.from and @end() == other.end()
}

// Whether each begins where the one before it ends, so that they have each point once.
pub spec fn is_chain(segments: [Segment], from: Int, to: Int) -> Bool {
  segments.size > 0
    and segments[0].from == from
    and segments[segments.size - 1].end() == to
    and every i in 1..segments.size { segments[i - 1].end() == segments[i].from }
}

// The line has to be level for a halo beyond each end too.
pub fn Segment.level(from: Int, to: Int, weight: F64, blank: ProofOnly<Now>) -> Segment {
  proved require blank.is_blank(),
    from <= to,
    is_level(blank.cone.line.media, from - halo, to + halo, weight)
  claim result.from == from and result.end() == to and result.has_all(blank)

  Segment.empty(from, to, :level(weight), blank)
}

pub spec fn is_level(media: [Medium], from: Int, to: Int, weight: F64) -> Bool {
  every at in from..to {
    medium = medium_in(media, at)
    medium.survival == 1.0 and (weight == medium.weight or identical(weight, medium.weight))
  }
}

pub fn Segment.varied(
  from: Int,
  to: Int,
  medium: fn(Int) -> Medium,
  blank: ProofOnly<Now>,
) -> Segment {
  proved require blank.is_blank(), from <= to
  proved require every at: Int { identical(medium(at), blank.cone.line.medium(at)) }
  claim result.from == from and result.end() == to and result.has_all(blank)

  strip_size = (to - from) / lanes
  spec line = blank.cone.line
  var media = List.filled(strip_size + 2 * halo, Media {})
  for row in 0..media.size {
    invariant every done in 0..row {
      has_media(line.media, from, strip_size, done, media[done], lanes)
    }

    var row_media = Media {}
    for lane in 0..lanes {
      invariant has_media(line.media, from, strip_size, row, row_media, lane)

      row_media.set(lane, medium(from + lane * strip_size + row - halo))
    }

    media[row] = row_media
  }

  Segment.empty(from, to, :varied(media), blank)
}

fn Segment.empty(from: Int, to: Int, take ground: Ground, blank: ProofOnly<Now>) -> Segment {
  require to - from >= min_size, (to - from) % granule == 0
  proved require blank.is_blank(),
    is_ground_of(blank.cone.line.media, from, (to - from) / lanes, ground)
  proved require if ground is :varied(own) { own.size == (to - from) / lanes + 2 * halo }
  claim result.from == from and result.end() == to and result.has_all(blank)

  strip_size = (to - from) / lanes
  proof zeros_are_blank(blank, from, strip_size)
  Segment {
    from,
    strip_size,
    rows: List.filled(strip_size + 2 * halo, Values {}),
    ground,
    media: proof_only(blank.cone.line.media),
  }
}

pub fn Segment.to(self) -> Int { @from + lanes * @strip_size }

// Takes that many steps in one pass, and leaves the halo to be refreshed.
pub simd fn Segment.advance<steps>(edit self, now: ProofOnly<Now>) {
  proved require @has_all(now)
  claim @is_in_place_of(old self) and @has_own(now.after(steps))

  first = halo - 2 * steps
  end = @rows.size - first
  spec strips = strips_of(now, @from, @strip_size, first)
  proof rows_are_strips(self, now, first)
  match @ground {
    :level(weight) => {
      proof level_is_medium(now, @from, @strip_size, first, weight)
      pass<steps>(edit @rows[first..end], _ => [weight; lanes], (_, row) => row, proof_only(strips))
    }
    :varied(all_media) => {
      proof varied_is_medium(now, @from, @strip_size, first, all_media)
      media = all_media[first..end]
      pass<steps>(
        edit @rows[first..end],
        at => media[at].weight,
        (at, row) => times(media[at].survival, row),
        proof_only(strips),
      )
    }
  }

  proof strips_are_rows(self, now, first, steps)
}

// The segments have to adjoin. The halo beyond the first and the last is zero.
pub simd fn refresh_halos(edit segments: [Segment], now: ProofOnly<Now>) {
  require segments.size > 0
  spec from = (old segments)[0].from
  spec to = (old segments)[(old segments).size - 1].end()
  proved require is_chain(segments, from, to), now.is_within(from, to)
  proved require every segment in segments { segment.has_own(now) }
  claim every i, segment in segments {
    segment.is_in_place_of((old segments)[i]) and segment.has_all(now)
  }

  proof zeros_are_outside(now, from, to)
  segments[0].refresh_left_halo(_ => Values {}, now)
  for i in 1..segments.size {
    invariant every j, segment in segments {
      segment.is_in_place_of((old segments)[j]) and segment.has_own(now)
    }

    invariant every j in 0..i - 1 { segments[j].has_all(now) }

    join(edit segments[i - 1], edit segments[i], now)
  }

  segments[segments.size - 1].refresh_right_halo(_ => Values {}, now)
}

inline fn join(edit left: Segment, edit right: Segment, now: ProofOnly<Now>) {
  proved require left.end() == right.from, left.has_own(now), left.has_left(now), right.has_own(now)
  claim left.is_in_place_of(old left) and left.has_own(now) and left.has_all(now)
  claim right.is_in_place_of(old right) and right.has_own(now) and right.has_left(now)

  proof ends_are_known(left, now)
  ends = left.rows[left.strip_size..left.strip_size + halo]
  right.refresh_left_halo(row => ends[row], now)
  proof ends_are_known(right, now)
  starts = right.rows[halo..2 * halo]
  left.refresh_right_halo(row => starts[row], now)
}

// Each strip gets the end of the one before it, and the first gets the end of `neighbor`'s last.
inline fn Segment.refresh_left_halo(edit self, neighbor: fn(Int) -> Values, now: ProofOnly<Now>) {
  proved require @has_own(now)
  proved require every row in 0..halo { now.has(@from - halo + row, neighbor(row).get(lanes - 1)) }
  claim @is_in_place_of(old self) and @has_own(now) and @has_left(now)

  strip_size = @strip_size
  edit rows = @rows[..strip_size + halo]
  for row in 0..halo {
    rows[row] = window<lanes - 1>(neighbor(row), rows[strip_size + row])
  }
}

inline fn Segment.refresh_right_halo(edit self, neighbor: fn(Int) -> Values, now: ProofOnly<Now>) {
  proved require @has_own(now), @has_left(now)
  proved require every row in 0..halo { now.has(@end() + row, neighbor(row).get(0)) }
  claim @is_in_place_of(old self) and @has_own(now) and @has_all(now)

  strip_size = @strip_size
  edit rows = @rows[halo..strip_size + 2 * halo]
  for row in 0..halo { rows[strip_size + row] = window<1>(rows[row], neighbor(row)) }
}

// Sets two rows side by side, and takes a row's worth of lanes from `first` on.
inline fn window<first>(left: Values, right: Values) -> Values {
  claim every k in 0..lanes {
    identical(
      result.get(k),
      if first + k < lanes { left.get(first + k) } else { right.get(first + k - lanes) },
    )
  }

  var out = Values {}
  for k in 0..lanes {
    out.real[k] = if first + k < lanes {
      left.real[first + k]
    } else {
      right.real[first + k - lanes]
    }
  }

  for k in 0..lanes {
    out.imaginary[k] = if first + k < lanes {
      left.imaginary[first + k]
    } else {
      right.imaginary[first + k - lanes]
    }
  }

  out
}

// Copies the points that are within a halo of the start of `at` into one lane of `rows`.
pub fn Segment.copy_around(self, at: Int, edit rows: [Values; 2 * halo], lane: Int) {
  (own_lane, first) = ((at - @from) / @strip_size, (at - @from) % @strip_size)
  around = @rows[first..first + 2 * halo]
  for row in 0..2 * halo { rows[row].set(lane, around[row].get(own_lane)) }
}

// Where a lane's strip begins, and the first and the end of what it has of `from..to`.
inline fn Segment.overlap(self, lane: Int, from: Int, to: Int) -> (Int, Int, Int) {
  start = @from + lane * @strip_size
  (start, max(from, start), min(to, start + @strip_size))
}

// This too leaves the halo to be refreshed. It takes the segment from one cone to the `next`.
pub fn Segment.write(
  edit self,
  from: Int,
  to: Int,
  value: fn(Int) -> Value,
  now: ProofOnly<Now>,
  next: ProofOnly<Now>,
) {
  proved require @has_all(now), now.carries_over(next, @from, @end(), from, to)
  proved require every at in from..to { next.has(at, value(at)) }
  claim @is_in_place_of(old self) and @has_own(next)

  proof start_writing(self, now, next, from, to)
  for lane in 0..lanes {
    invariant every k in 0..lanes {
      has_strip(next, @from, @strip_size, @rows, k, if k < lane { to } else { from }, to)
    }

    (start, first, end) = @overlap(lane, from, to)
    for at in first..end { @rows[halo + at - start].set(lane, value(at)) }
  }
}

pub fn Segment.read(self, from: Int, edit values: [Value], now: ProofOnly<Now>) {
  proved require @has_all(now)
  claim every i, value in values {
    if @from <= from + i < @end() {
      now.has(from + i, value)
    } else {
      identical(value, (old values)[i])
    }
  }

  for lane in 0..lanes {
    invariant every i, value in values {
      if @from <= from + i < @from + lane * @strip_size {
        now.has(from + i, value)
      } else {
        identical(value, (old values)[i])
      }
    }

    (start, first, end) = @overlap(lane, from, from + values.size)
    for at in first..end { values[at - from] = @rows[halo + at - start].get(lane) }
  }
}

// Adds the probability at points outside the absorbers. In place of the imaginary part's square, it
// has the product of its values half a step before and after the real part's time.
pub fn Segment.add_probability(self, from: Int, to: Int, edit total: F64, now: ProofOnly<Now>) {
  proved require @has_all(now), now.can_measure(from, to)
  claim now.adds(max(from, @from), min(to, @end()), old total, total)

  for lane in 0..lanes {
    invariant now.adds(max(from, @from), min(to, @from + lane * @strip_size), old total, total)

    (start, first, end) = @overlap(lane, from, to)
    @add_strip(lane, start, first, end, edit total, now)
  }
}

inline fn Segment.add_strip(
  self,
  lane: Int,
  start: Int,
  from: Int,
  to: Int,
  edit total: F64,
  now: ProofOnly<Now>,
) {
  proved require @has_all(now), now.can_measure(from, to), 0 <= lane < lanes
  proved require start == @from + lane * @strip_size, start <= from, to <= start + @strip_size
  claim now.adds(from, to, old total, total)

  spec line = now.cone.line
  for at in from..to {
    invariant now.adds(from, min(at, to), old total, total)

    density = @density(halo + at - start, lane)
    proof {
      density_is_plain(self, now, halo + at - start, lane)
      scheme.point_adds(line, now.steps(), at, total, density)
    }

    total += density
  }
}

inline fn Segment.density(self, row: Int, lane: Int) -> F64 {
  Value { real, imaginary: later } = @rows[row].get(lane)
  neighbors = @rows[row - 1].real[lane] + @rows[row + 1].real[lane]
  earlier = later + @weight(row, lane) * real - coupling * neighbors
  real * real + earlier * later
}

fn Segment.weight(self, row: Int, lane: Int) -> F64 {
  match @ground {
    :level(weight) => weight
    :varied(media) => media[row].weight[lane]
  }
}

pub fn Segment.scale(edit self, factor: F64, now: ProofOnly<Now>) {
  proved require @has_all(now), now.can_scale(factor)
  claim @is_in_place_of(old self) and @has_all(now.scaled(factor))

  spec (from, strip_size) = (@from, @strip_size)
  edit rows = @rows[..]
  for row in 0..rows.size {
    invariant every i in 0..row { is_row_of(now.scaled(factor), from, strip_size, i, rows[i]) }

    proof scaled_is_row(now, from, strip_size, row, rows[row], factor)
    rows[row] = scaled(rows[row], factor)
  }
}

inline fn scaled(row: Values, factor: F64) -> Values {
  Values {
    real: times(row.real, [factor; lanes]),
    imaginary: times(row.imaginary, [factor; lanes]),
  }
}
