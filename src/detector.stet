// Totals the probability that flows to the right into one point, from the point before it.
//
// That takes the wave at every step, and a pass doesn't keep the steps in between. So a detector
// copies the few points that can reach it in a pass, and takes those steps again. It saves up a
// pass for each lane, and then does them all at once.
import ./leapfrog { Media, Medium, Values, coupling, halo, lanes, steps_per_pass, taper, times }
import ./segment { Segment }

pub type Detector {
  pub readonly at: Int,
  media: [Media; 2 * halo],
  saved: [Values; 2 * halo] = [Values {}; 2 * halo],
  saved_steps: [Int; lanes] = [0; lanes],
  saved_count: Size = 0,
  flow: F64 = 0.0,
}

pub fn Detector.new(at: Int, medium: fn(Int) -> Medium) -> Detector {
  var media = [Media {}; 2 * halo]
  for row in 0..2 * halo {
    Medium { weight, survival } = medium(at - halo + row)
    media[row] = Media { weight: [weight; lanes], survival: [survival; lanes] }
  }

  Detector { at, media }
}

// Call this just before the segment that has the point takes a pass of that many steps.
pub fn Detector.watch(edit self, segment: Segment, steps: Int) {
  if @saved_count == lanes { @catch_up() }
  segment.copy_around(@at, edit @saved, @saved_count)
  @saved_steps[@saved_count] = steps
  @saved_count += 1
}

// The flow since this was last called.
pub fn Detector.take_flow(edit self) -> F64 {
  @catch_up()
  replace(edit @flow, 0.0)
}

// A current pairs the imaginary part, which is timed in the middle of the step, with the real part
// at both of its ends.
simd fn Detector.catch_up(edit self) {
  (left, right) = (halo - 1, halo)
  var currents = [[0.0; lanes]; steps_per_pass]
  taper<steps_per_pass>(
    @saved,
    at => @media[at].weight,
    (at, row) => times(@media[at].survival, row),
    proof_only([]),
    (stage, before, imaginary, after) => {
      if stage % 2 == 0 {
        for k in 0..lanes {
          left_real = before[left][k] + after[left][k]
          right_real = before[right][k] + after[right][k]
          currents[stage / 2][k] =
            coupling * (left_real * imaginary[right][k] - right_real * imaginary[left][k])
        }
      }
    },
  )

  var flow = @flow
  for lane in 0..@saved_count {
    for step in 0..@saved_steps[lane] { flow += currents[step][lane] }
  }

  @flow = flow
  @saved_count = 0
}
