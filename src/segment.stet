// A stretch of the line, laid out for the vector loop.
//
// The stretch is cut into eight strips, which lie side by side in the lanes of a list of rows. So a
// point's neighbors are in its own lane of the rows before and after it, and need no shuffles.
//
//   row:      halo     |  strip   |   halo
//   lane 0:   x  y  z  |  a b c d |  e f g
//   lane 1:   b  c  d  |  e f g h |  i j k     The halo repeats the ends of the adjoining strips.
import ./leapfrog { Media, Medium, Row, Value, Values, coupling, halo, lanes, pass, times }

// A segment's size is a multiple of this, and its strips are long enough to fill a halo.
pub const granule = lanes * leapfrog.rows_at_once
pub const min_size = lanes * halo

// Most of a long line is level: it has one weight, and absorbs nothing. There a step takes a
// quarter less arithmetic, and half the memory.
type Ground = level(weight: F64) | varied(List<Media>)

pub type Segment { pub readonly from: Int, strip_size: Size, rows: List<Values>, ground: Ground }
  claim @strip_size >= halo and @strip_size % leapfrog.rows_at_once == 0
  claim @rows.size == @strip_size + 2 * halo

// The line has to be level for a halo beyond each end too.
pub fn Segment.level(from: Int, to: Int, weight: F64) -> Segment {
  Segment.empty(from, to, :level(weight))
}

pub fn Segment.varied(from: Int, to: Int, medium: fn(Int) -> Medium) -> Segment {
  strip_size = (to - from) / lanes
  var media = List.filled(strip_size + 2 * halo, Media {})
  for row in 0..media.size {
    for lane in 0..lanes {
      media[row].set(lane, medium(from + lane * strip_size + row - halo))
    }
  }

  Segment.empty(from, to, :varied(media))
}

fn Segment.empty(from: Int, to: Int, take ground: Ground) -> Segment {
  require to - from >= min_size, (to - from) % granule == 0

  strip_size = (to - from) / lanes
  Segment { from, strip_size, rows: List.filled(strip_size + 2 * halo, Values {}), ground }
}

pub fn Segment.to(self) -> Int { @from + lanes * @strip_size }

// Takes that many steps in one pass, and leaves the halo to be refreshed.
pub simd fn Segment.advance<steps>(edit self) {
  first = halo - 2 * steps
  end = @rows.size - first
  match @ground {
    :level(weight) =>
      pass<steps>(edit @rows[first..end], _ => [weight; lanes], (_, row) => row, proof_only([]))
    :varied(all_media) => {
      media = all_media[first..end]
      pass<steps>(
        edit @rows[first..end],
        at => media[at].weight,
        (at, row) => times(media[at].survival, row),
        proof_only([]),
      )
    }
  }
}

// The segments have to adjoin. The halo beyond the first and the last is zero.
pub simd fn refresh_halos(edit segments: [Segment]) {
  require segments.size > 0

  segments[0].refresh_left_halo(_ => Values {})
  for i in 1..segments.size { join(edit segments[i - 1], edit segments[i]) }
  segments[segments.size - 1].refresh_right_halo(_ => Values {})
}

inline fn join(edit left: Segment, edit right: Segment) {
  ends = left.rows[left.strip_size..left.strip_size + halo]
  right.refresh_left_halo(row => ends[row])
  starts = right.rows[halo..2 * halo]
  left.refresh_right_halo(row => starts[row])
}

// Each strip gets the end of the one before it, and the first gets the end of `neighbor`'s last.
inline fn Segment.refresh_left_halo(edit self, neighbor: fn(Int) -> Values) {
  strip_size = @strip_size
  edit rows = @rows[..strip_size + halo]
  for row in 0..halo {
    rows[row] = window<lanes - 1>(neighbor(row), rows[strip_size + row])
  }
}

inline fn Segment.refresh_right_halo(edit self, neighbor: fn(Int) -> Values) {
  strip_size = @strip_size
  edit rows = @rows[halo..strip_size + 2 * halo]
  for row in 0..halo { rows[strip_size + row] = window<1>(rows[row], neighbor(row)) }
}

// Sets two rows side by side, and takes a row's worth of lanes from `first` on.
inline fn window<first>(left: Values, right: Values) -> Values {
  var out = Values {}
  for k in 0..lanes {
    out.real[k] = if first + k < lanes {
      left.real[first + k]
    } else {
      right.real[first + k - lanes]
    }
  }

  for k in 0..lanes {
    out.imaginary[k] = if first + k < lanes {
      left.imaginary[first + k]
    } else {
      right.imaginary[first + k - lanes]
    }
  }

  out
}

// Copies the points that are within a halo of the start of `at` into one lane of `rows`.
pub fn Segment.copy_around(self, at: Int, edit rows: [Values; 2 * halo], lane: Int) {
  (own_lane, first) = ((at - @from) / @strip_size, (at - @from) % @strip_size)
  around = @rows[first..first + 2 * halo]
  for row in 0..2 * halo { rows[row].set(lane, around[row].get(own_lane)) }
}

// Visits the point, row and lane of all that a segment has of `from..to`, from left to right.
inline fn each_place(first: Int, strip_size: Size, from: Int, to: Int, visit: fn(Int, Int, Int)) {
  if max(from, first) >= min(to, first + lanes * strip_size) { return }

  for lane in 0..lanes {
    start = first + lane * strip_size
    for at in max(from, start)..min(to, start + strip_size) { visit(at, halo + at - start, lane) }
  }
}

// This too leaves the halo to be refreshed.
pub fn Segment.write(edit self, from: Int, to: Int, value: fn(Int) -> Value) {
  edit rows = @rows[..]
  each_place(@from, @strip_size, from, to, (at, row, lane) => rows[row].set(lane, value(at)))
}

pub fn Segment.read(self, from: Int, edit values: [Value]) {
  each_place(@from, @strip_size, from, from + values.size, (at, row, lane) => {
    values[at - from] = @rows[row].get(lane)
  })
}

// Adds the probability at points outside the absorbers. In place of the imaginary part's square, it
// has the product of its values half a step before and after the real part's time.
pub fn Segment.add_probability(self, from: Int, to: Int, edit total: F64) {
  each_place(@from, @strip_size, from, to, (_, row, lane) => {
    Value { real, imaginary: later } = @rows[row].get(lane)
    neighbors = @rows[row - 1].real[lane] + @rows[row + 1].real[lane]
    earlier = later + @weight(row, lane) * real - coupling * neighbors
    total += real * real + earlier * later
  })
}

fn Segment.weight(self, row: Int, lane: Int) -> F64 {
  match @ground {
    :level(weight) => weight
    :varied(media) => media[row].weight[lane]
  }
}

pub fn Segment.scale(edit self, factor: F64) {
  for edit row in @rows {
    row.real = times(row.real, [factor; lanes])
    row.imaginary = times(row.imaginary, [factor; lanes])
  }
}
