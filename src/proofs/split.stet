// Why a block's margins are wide enough for a round, and can be filled from its neighbors' edges.
part of split

proof fn line_can_be_written(run: Run, start: Int, end: Int, beyond: Int) {
  require run.steps == 0, 0 <= start <= end <= run.line.media.size

  spec next = run.within(start, end)
  claim run.within(end, end).carries_over(next, start, beyond, start, end) by {
    unfold run.within(end, end).carries_over(next, start, beyond, start, end)
  }

  claim every at in start..end { next.has(at, run.line.start(at)) } by {
    Value { real, imaginary } = run.line.start(at)
    unfold run.line.part(0, at)
    unfold run.line.part(1, at)
    scheme.equals_agree(real, real)
    scheme.equals_agree(imaginary, imaginary)
    unfold next.cone.fits(0, at, real)
    unfold next.cone.fits(1, at, imaginary)
  }
}

// What a round has spoiled never reaches a block's own points.
proof fn own_points_are_plain(block: Block, run: Run, from: Int, values: [Value]) {
  require block.follows(run),
    0 <= block.from <= from,
    from + values.size <= block.to <= run.line.media.size
  require every i, value in values {
    if block.field.from <= from + i < block.field.to { block.field.now.has(from + i, value) }
  }

  claim run.has_all(from, values)

  unfold block.follows(run)
  Now { cone, taken } = block.field.now
  prove every i, value in values { run.has(from + i, value) } by {
    prove cone.covers(2 * taken, from + i) and cone.covers(2 * taken + 1, from + i)
    unfold cone.fits(2 * taken, from + i, value.real)
    unfold cone.fits(2 * taken + 1, from + i, value.imaginary)
  }

  unfold run.has_all(from, values)
}

proof fn plain_points_fit(run: Run, next: Now, from: Int, values: [Value]) {
  require run.has_all(from, values), identical(next, run.within(next.cone.from, next.cone.to))
  claim every at in from..from + values.size { next.has(at, values[at - from]) } by {
    unfold run.has_all(from, values)
    prove run.has(at, values[at - from])
    unfold next.cone.fits(0, at, values[at - from].real)
    unfold next.cone.fits(1, at, values[at - from].imaginary)
  }
}

// The left margin is filled first, and then the right.
proof fn margins_can_be_filled(block: Block, run: Run) {
  spec from = block.from
  spec to = block.to
  spec field = block.field
  spec size = run.line.media.size

  require block.follows(run), 0 <= from < to <= size

  spec half = run.within(from - margin, to)
  spec whole = run.within(max(from - margin, 0), to + margin)
  claim field.from == max(from - margin, 0) and field.to >= min(to + margin, size)
  claim if from > margin {
    field.now.carries_over(half, field.from, field.to, from - margin, from)
  }

  claim if from > margin and to + margin < size {
    half.carries_over(whole, field.from, field.to, to, to + margin)
  }

  claim if from == 0 and to + margin < size {
    field.now.carries_over(whole, field.from, field.to, to, to + margin)
  }

  unfold block.follows(run)
  unfold field.now.carries_over(half, field.from, field.to, from - margin, from)
  unfold half.carries_over(whole, field.from, field.to, to, to + margin)
  unfold field.now.carries_over(whole, field.from, field.to, to, to + margin)
}

proof fn bounds_make_blocks(bounds: [Int], blocks: [Block], size: Int) {
  require blocks.size >= 1,
    bounds.size == blocks.size + 1,
    bounds[0] == 0,
    bounds[blocks.size] == size
  require every bound in bounds { 0 <= bound <= size }
  require bounds.size == 2 or every i in 1..bounds.size { bounds[i] - bounds[i - 1] > margin }
  require every i, block in blocks { block.from == bounds[i] and block.to == bounds[i + 1] }
  claim are_blocks_of(blocks, size)
}

spec fn is_made(block: Block, bounds: [Int], i: Int, run: Run) -> Bool {
  0 <= i < bounds.size - 1
    and block.from == bounds[i]
    and block.to == bounds[i + 1]
    and block.follows(run)
}
