// The wave's values along the line, as a chain of segments that are either level or varied.
//
//   |   varied   |        level        |            varied            |
//   |  absorber  |      approach       | barriers | margin | absorber |
import ./detector { Detector }
import ./leapfrog { Medium, Value, halo, steps_per_pass }
import ./scheme { Now }
import ./segment { Segment, granule, is_chain, is_level }

// Every segment repeats some work at its ends, so a shorter level stretch isn't worth one.
const min_level_size = 512

// A survival of zero holds the wave at zero.
pub const off_the_line = Medium { weight: 0.0, survival: 0.0 }

// The segments' halos are up to date between calls.
pub type Field {
  segments: List<Segment>,
  detectors: List<Detector>,
  pub readonly now: ProofOnly<Now>,
  pub readonly from: ProofOnly<Int>,
  pub readonly to: ProofOnly<Int>,
}
  // The segments have each of the points `from..to` once, with the plain run's value.
  claim is_chain(@segments, @from, @to) and @now.is_within(@from, @to)
  claim every segment in @segments { segment.has_all(@now) }

pub spec fn Field.is_in_place_of(self, other: Field) -> Bool {
  @from == other.from and @to == other.to
}

// An empty field for the points `from..to`, and perhaps a few more. It asks for the `medium` a
// little way beyond both ends.
pub fn Field.new(
  from: Int,
  to: Int,
  detectors: [Int],
  medium: fn(Int) -> Medium,
  blank: ProofOnly<Now>,
) -> Field {
  proved require blank.is_blank(), blank.is_within(from, to)
  proved require every at: Int { identical(medium(at), blank.cone.line.medium(at)) }
  claim result.from == from and result.to >= to and identical(result.now, blank)

  segments = cut_into_segments(from, to, medium, blank)
  end = segments[segments.size - 1].to()
  Field {
    segments,
    detectors: detectors.map(at => Detector.new(at, medium)),
    now: blank,
    from: proof_only(from),
    to: proof_only(end),
  }
}

fn cut_into_segments(
  from: Int,
  to: Int,
  medium: fn(Int) -> Medium,
  blank: ProofOnly<Now>,
) -> List<Segment> {
  proved require blank.is_blank()
  proved require every at: Int { identical(medium(at), blank.cone.line.medium(at)) }
  claim result.size > 0
    and is_chain(result, from, result[result.size - 1].end())
    and result[result.size - 1].end() >= to
  claim every segment in result { segment.has_all(blank) }

  end = segment_end(from, to)
  var segments = List<Segment>(), covered = from

  // A stretch that's long enough has one of these points in it.
  for at in from..end by min_level_size {
    invariant if segments.size == 0 { covered == from } else { is_chain(segments, from, covered) }

    if at < covered { continue }

    here = medium(at)
    if here.survival != 1.0 { continue }

    (first, last) = level_stretch(at, covered - halo, end + halo, medium, blank)

    // A level segment keeps a halo away from both ends of its stretch.
    level_from = if first + halo > covered { segment_end(covered, first + halo) } else { covered }
    level_size = (last + 1 - halo - level_from) / granule * granule
    if level_size >= min_level_size {
      if level_from > covered {
        segments.push(Segment.varied(covered, level_from, medium, blank))
      }

      covered = level_from + level_size
      segments.push(Segment.level(level_from, covered, here.weight, blank))
    }
  }

  if covered < end {
    segments.push(Segment.varied(covered, segment_end(covered, end), medium, blank))
  }

  segments
}

// The first and the last of the points around `at` that have its medium, within `from..to`.
fn level_stretch(
  at: Int,
  from: Int,
  to: Int,
  medium: fn(Int) -> Medium,
  blank: ProofOnly<Now>,
) -> (Int, Int) {
  spec line = blank.cone.line
  proved require every any_at: Int { identical(medium(any_at), line.medium(any_at)) }
  proved require line.medium(at).survival == 1.0
  claim is_level(line.media, result.0, result.1 + 1, line.medium(at).weight)

  here = medium(at)
  var first = at, last = at
  while first > from and medium(first - 1) == here { first -= 1 }
  while last + 1 < to and medium(last + 1) == here { last += 1 }

  (first, last)
}

// Where the shortest segment that covers `from..to` ends.
fn segment_end(from: Int, to: Int) -> Int {
  from + max(to - from, segment.min_size).round_up(granule)
}

pub fn Field.advance(edit self, steps: Size) {
  claim @is_in_place_of(old self) and identical(@now, (old @now).after(steps))

  for done in 0..steps / steps_per_pass {
    invariant @is_in_place_of(old self) and identical(@now, (old @now).after(done * steps_per_pass))

    @pass<steps_per_pass>()
  }

  for _ in 0..steps % steps_per_pass { @pass<1>() }
}

fn Field.pass<steps>(edit self) {
  claim @is_in_place_of(old self) and identical(@now, (old @now).after(steps))

  now = @now
  for edit segment in @segments {
    for edit detector in @detectors {
      if segment.from <= detector.at < segment.to() { detector.watch(segment, steps) }
    }

    segment.advance<steps>(now)
  }

  @now = proof_only(now.after(steps))
  segment.refresh_halos(edit @segments, @now)
}

// What has flowed to the right through the detector at `at`, since this was last called.
pub fn Field.take_flow(edit self, at: Int) -> F64 {
  edit detector = @detectors.first_where(it => it.at == at) else panic("there's a detector there")
  detector.take_flow()
}

// Sets the points `from..to`, from left to right. That may widen its cone to the `next`.
pub fn Field.write(edit self, from: Int, to: Int, value: fn(Int) -> Value, next: ProofOnly<Now>) {
  proved require @now.carries_over(next, @from, @to, from, to), next.is_within(@from, @to)
  proved require every at in from..to { next.has(at, value(at)) }
  claim @is_in_place_of(old self) and identical(@now, next)

  now = @now
  proof segment.chain_is_within(@segments, @from, @to)
  for edit segment in @segments { segment.write(from, to, value, now, next) }

  @now = next
  segment.refresh_halos(edit @segments, next)
}

// Fills `values` with the points from `from` on.
pub fn Field.read(self, from: Int, edit values: [Value]) {
  claim every i, value in values {
    if @from <= from + i < @to { @now.has(from + i, value) }
  }

  for done, segment in @segments {
    invariant done == 0 or every i, value in values {
      if @from <= from + i < @segments[done - 1].end() { @now.has(from + i, value) }
    }

    segment.read(from, edit values, @now)
  }
}

// Adds the probability at the points `from..to`, which have to be outside the absorbers.
pub fn Field.add_probability(self, from: Int, to: Int, edit total: F64) {
  proved require @now.can_measure(from, to)
  claim @now.adds(max(from, @from), min(to, @to), old total, total)

  for done, it in @segments {
    invariant @now.adds(
      max(from, @from),
      min(to, if done == 0 { @from } else { @segments[done - 1].end() }),
      old total,
      total,
    )

    it.add_probability(from, to, edit total, @now)
  }
}

pub fn Field.scale(edit self, factor: F64) {
  proved require @now.can_scale(factor)
  claim @is_in_place_of(old self) and identical(@now, (old @now).scaled(factor))

  now = @now
  for edit segment in @segments { segment.scale(factor, now) }

  @now = proof_only(now.scaled(factor))
}
