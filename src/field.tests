import random

// The same step, a point at a time. It rounds in the same order, so the answers have to be equal.
fn plain_step(edit points: List<Point>) {
  for at in 0..points.size {
    point = points[at]
    neighbors = (points.get(at - 1)?.imaginary else 0.0) + (points.get(at + 1)?.imaginary else 0.0)
    points[at].real = point.survival
      * neighbors.mul_add(-coupling, point.imaginary.mul_add(point.weight, point.real))
  }

  for at in 0..points.size {
    point = points[at]
    neighbors = (points.get(at - 1)?.real else 0.0) + (points.get(at + 1)?.real else 0.0)
    points[at].imaginary = point.survival
      * neighbors.mul_add(coupling, point.real.mul_add(-point.weight, point.imaginary))
  }
}

fn expect_same_steps(take points: List<Point>) {
  var field = Field.new(points)
  for _ in 0..5 {
    field.step()
    plain_step(edit points)
  }

  for at, point in points {
    link = field.link(at)
    expect link.real == [points.get(at - 1)?.real else 0.0, point.real]
    expect link.imaginary == [points.get(at - 1)?.imaginary else 0.0, point.imaginary]
  }
}

fn level_points(size: Int, seed: u64) -> List<Point> {
  var rng = random.new(seed), points = List<Point>()
  for _ in 0..size {
    points.push(Point { real: rng.float(), imaginary: rng.float(), weight: 0.9, survival: 1.0 })
  }

  points
}

test "the vector step equals the plain one, on short lines of every size" {
  expect_same_steps(level_points(each(0..100), 1))
}

type Feature = step_up(from: u16) | absorbing(at: u16)

test "the vector step equals the plain one, wherever the line changes" (
  extra: u8,
  features: List<Feature>,
  seed: u64,
) {
  var points = level_points(200 + Int(extra), seed)
  for feature in features {
    match feature {
      :step_up(from) => for at in Int(from) % points.size..points.size {
        points[at].weight += 0.001
      }
      :absorbing(at) => points[Int(at) % points.size].survival = 0.9
    }
  }

  expect_same_steps(points)
}

expect Field.new(level_points(200, 1)).stretches.map(stretch => stretch.is_level)
  == [false, true, false]
