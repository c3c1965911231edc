// Picks the resonances out of a list of heights, which are logarithms of a transmission.

// What a height loses when the transmission falls by a hundredth.
const least_fall = 0.01005033585350145

// The places of a top, and of the nearest height on each side that's far enough below it.
pub data Hill { left: Size, top: Size, right: Size }

// Whether the heights fall by a hundredth on both sides of `top`, at `left` and `right`, before
// they get any higher. Of equal tops with no such fall between them, only the first counts.
pub spec fn is_hill(heights: [F64], left: Int, top: Int, right: Int) -> Bool {
  0 <= left < top < right < heights.size
    and heights[left] <= heights[top] - 0.01005033585350145
    and heights[right] <= heights[top] - 0.01005033585350145
    and (every at in left..top { heights[at] < heights[top] })
    and every at in top + 1..right + 1 { heights[at] <= heights[top] }
}

pub fn find(heights: [F64]) -> List<Hill> {
  // Every hill is found once, and nothing else is.
  claim every hill in result { is_hill(heights, hill.left, hill.top, hill.right) }
  claim every top in 0..heights.size {
    if any left in 0..top {
      any right in top..heights.size { is_hill(heights, left, top, right) }
    } {
      any hill in result { hill.top == top }
    }
  }

  claim every i in 1..result.size { result[i - 1].top < result[i].top }

  var hills = List<Hill>()
  for top in 1..heights.size - 1 {
    if heights[top + 1] <= heights[top]
        and left_foot(heights, top) is some(left)
        and right_foot(heights, top) is some(right) {
      hills.push(Hill { left, top, right })
    }
  }

  hills
}

fn left_foot(heights: [F64], top: Size) -> Size? {
  for at in reverse 0..top {
    if not (heights[at] < heights[top]) { return none }
    if heights[at] <= heights[top] - least_fall { return at }
  }

  none
}

fn right_foot(heights: [F64], top: Size) -> Size? {
  for at in top + 1..heights.size {
    if not (heights[at] <= heights[top]) { return none }
    if heights[at] <= heights[top] - least_fall { return at }
  }

  none
}
