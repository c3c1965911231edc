import random
import ./plain { Point }

// The wave is as rough as it can be, so that a spoiled point would show.
fn rough_line(size: Size, seed: u64) -> plain.Line {
  var rng = random.new(seed), points = List<Point>()
  for at in 0..size {
    points.push(Point {
      real: rng.float(),
      imaginary: rng.float(),
      weight: if 1500 <= at < 1600 { 0.95 } else { 0.9 },
      survival: if at < 300 { 0.999 } else { 1.0 },
    })
  }

  plain.Line { points }
}

fn split_of(line: plain.Line, cores: Cores, detectors: [Int]) -> Split {
  Split.new(
    line.points.size,
    cores,
    detectors,
    at => Medium { weight: line.points[at].weight, survival: line.points[at].survival },
    at => Value { real: line.real(at), imaginary: line.imaginary(at) },
    proof_only(Line { values: [], media: [] }),
  )
}

// There's a detector on each side of every cut.
fn expect_same_as_plain(take line: plain.Line, cores: Cores, advances: [Int]) {
  size = line.points.size
  places = split_of(line, cores, []).blocks.flat_map(block => [block.from, block.to - 1])
  var split = split_of(line, cores, places)
  for steps in advances {
    split.advance(steps)
    expect places.map(at => split.take_flow(at)) == line.advance(steps, places)
    expect split.probability(0, size) == line.probability(0, size)
    for at in places {
      expect split.probability(at, at + 1) == line.probability(at, at + 1)
    }
  }
}

test "any number of cores gives the plain line's bits" {
  cores = Cores(each(1..=4))
  line = rough_line(4100, 1)
  expect split_of(line, cores, []).blocks.size == cores
  expect_same_as_plain(line, cores, [steps_per_round, 1, 2 * steps_per_round + 3])
}

test "a line of any size gives the plain line's bits" (
  extra: u8,
  cores: Cores,
  steps: (u8, u8),
  seed: u64,
) {
  expect_same_as_plain(rough_line(1900 + 9 * Int(extra), seed), cores, [Int(steps.0), Int(steps.1)])
}

test block_count {
  1999, 4      => 1
  3500, 4      => 3
  23_244, 4    => 4
  23_244, 1    => 1
  120_000, 1   => 3
  1_000_000, 8 => 24
}
