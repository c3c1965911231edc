// The wave's values along the line, as a chain of segments that are either level or varied.
//
//   |   varied   |        level        |            varied            |
//   |  absorber  |      approach       | barriers | margin | absorber |
import ./detector { Detector }
import ./leapfrog { Medium, Value, halo, steps_per_pass }
import ./segment { Segment, granule }

// Every segment repeats some work at its ends, so a shorter level stretch isn't worth one.
const min_level_size = 512

// A survival of zero holds the wave at zero.
pub const off_the_line = Medium { weight: 0.0, survival: 0.0 }

// The segments' halos are up to date between calls.
pub type Field { segments: List<Segment>, detectors: List<Detector> }

// An empty field for the points `from..to`, and perhaps a few more. It asks for the `medium` a
// little way beyond both ends.
pub fn Field.new(from: Int, to: Int, detectors: [Int], medium: fn(Int) -> Medium) -> Field {
  Field {
    segments: cut_into_segments(from, to, medium),
    detectors: detectors.map(at => Detector.new(at, medium)),
  }
}

fn cut_into_segments(from: Int, to: Int, medium: fn(Int) -> Medium) -> List<Segment> {
  end = segment_end(from, to)
  var segments = List<Segment>(), covered = from

  // A stretch that's long enough has one of these points in it.
  for at in from..end by min_level_size {
    if at < covered { continue }

    here = medium(at)
    if here.survival != 1.0 { continue }

    var first = at, last = at
    while first > covered - halo and medium(first - 1) == here { first -= 1 }
    while last + 1 < end + halo and medium(last + 1) == here { last += 1 }

    // A level segment keeps a halo away from both ends of its stretch.
    level_from = if first + halo > covered { segment_end(covered, first + halo) } else { covered }
    level_size = (last + 1 - halo - level_from) / granule * granule
    if level_size >= min_level_size {
      if level_from > covered { segments.push(Segment.varied(covered, level_from, medium)) }
      covered = level_from + level_size
      segments.push(Segment.level(level_from, covered, here.weight))
    }
  }

  if covered < end {
    segments.push(Segment.varied(covered, segment_end(covered, end), medium))
  }

  segments
}

// Where the shortest segment that covers `from..to` ends.
fn segment_end(from: Int, to: Int) -> Int {
  from + max(to - from, segment.min_size).round_up(granule)
}

pub fn Field.advance(edit self, steps: Int) {
  for _ in 0..steps / steps_per_pass { @pass<steps_per_pass>() }
  for _ in 0..steps % steps_per_pass { @pass<1>() }
}

fn Field.pass<steps>(edit self) {
  for edit segment in @segments {
    for edit detector in @detectors {
      if segment.from <= detector.at < segment.to() { detector.watch(segment, steps) }
    }

    segment.advance<steps>()
  }

  segment.refresh_halos(edit @segments)
}

// What has flowed to the right through the detector at `at`, since this was last called.
pub fn Field.take_flow(edit self, at: Int) -> F64 {
  edit detector = @detectors.first_where(it => it.at == at) else panic("there's a detector there")
  detector.take_flow()
}

// Sets the points `from..to`, from left to right.
pub fn Field.write(edit self, from: Int, to: Int, value: fn(Int) -> Value) {
  for edit segment in @segments { segment.write(from, to, value) }
  segment.refresh_halos(edit @segments)
}

// Fills `values` with the points from `from` on.
pub fn Field.read(self, from: Int, edit values: [Value]) {
  for segment in @segments { segment.read(from, edit values) }
}

// Adds the probability at the points `from..to`, which have to be outside the absorbers.
pub fn Field.add_probability(self, from: Int, to: Int, edit total: F64) {
  for segment in @segments { segment.add_probability(from, to, edit total) }
}

pub fn Field.scale(edit self, factor: F64) {
  for edit segment in @segments { segment.scale(factor) }
}
