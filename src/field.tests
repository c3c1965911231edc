import random
import ./plain { Line, Point }

fn field_of(points: [Point], detectors: [Int] = []) -> Field {
  // Only proofs read this, and tests aren't proved.
  cone: ProofOnly<Now> = proof_only(
    Now {
      cone: scheme.Cone { line: scheme.Line { values: [], media: [] }, since: 0, from: 0, to: 0 },
      taken: 0,
    }
  )

  var field = Field.new(0, points.size, detectors, at => {
    point = points.get(at) else return off_the_line
    Medium { weight: point.weight, survival: point.survival }
  }, cone)

  field.write(
    0,
    points.size,
    at => Value { real: points[at].real, imaginary: points[at].imaginary },
    cone,
  )

  field
}

// Seven steps are a whole pass and three short ones. With 39, a detector fills all its lanes.
fn expect_same_steps(take points: List<Point>, places: List<Int>) {
  var field = field_of(points, places), line = Line { points }
  for steps in [7, 39] {
    field.advance(steps)
    expect places.map(at => field.take_flow(at)) == line.advance(steps, places)
  }

  size = line.points.size
  var values = List.filled(size, Value {})
  field.read(0, edit values)
  expect values == line.points.map(point => Value { real: point.real, imaginary: point.imaginary })

  var probability = 0.0
  field.add_probability(0, size, edit probability)
  expect probability == line.probability(0, size)
}

fn level_points(size: Int, seed: u64) -> List<Point> {
  var rng = random.new(seed), points = List<Point>()
  for _ in 0..size {
    points.push(Point { real: rng.float(), imaginary: rng.float(), weight: 0.9, survival: 1.0 })
  }

  points
}

fn every_point(size: Int) -> List<Int> { List.filled_by(size, at => at) }

test "the vector step equals the plain one, on short lines of every size" {
  size = each(0..100)
  expect_same_steps(level_points(size, 1), every_point(size))
}

test "the vector step equals the plain one, wherever a level segment ends" {
  var points = level_points(1300, 1)
  points[640 + each(0..granule)].weight = 0.95
  expect field_of(points).segments.size == 5
  expect_same_steps(points, every_point(1300))
}

type Feature = step_up(from: u16) | absorbing(at: u16)

test "the vector step equals the plain one, wherever the line changes" (
  extra: u8,
  features: List<Feature>,
  detectors: (u16, u16),
  seed: u64,
) {
  var points = level_points(200 + 11 * Int(extra), seed)
  for feature in features {
    match feature {
      :step_up(from) => for at in Int(from) % points.size..points.size {
        points[at].weight += 0.001
      }
      :absorbing(at) => points[Int(at) % points.size].survival = 0.9
    }
  }

  var places = [Int(detectors.0) % points.size, Int(detectors.1) % points.size].sorted()
  places.dedup()
  expect_same_steps(points, places)
}

// The ends of the line are varied, and what's between them is level.
expect field_of(level_points(1000, 1)).segments.map(segment => segment.from) == [0, 64, 992]
