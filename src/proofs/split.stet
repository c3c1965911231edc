// Why new blocks cover the line, and start with its values.
part of split

proof fn line_can_be_written(run: Run, start: Int, end: Int, beyond: Int) {
  require run.steps == 0, 0 <= start <= end <= run.line.media.size

  spec next = run.within(start, end)
  claim run.within(end, end).carries_over(next, start, beyond, start, end)

  claim every at in start..end { next.has(at, run.line.start(at)) }
}

proof fn bounds_make_blocks(bounds: [Int], blocks: [Block], size: Int) {
  require blocks.size >= 1,
    bounds.size == blocks.size + 1,
    bounds[0] == 0,
    bounds[blocks.size] == size
  require every bound in bounds { 0 <= bound <= size }
  require bounds.size == 2 or every i in 1..bounds.size { bounds[i] - bounds[i - 1] > margin }
  require every i, block in blocks { block.from == bounds[i] and block.to == bounds[i + 1] }
  claim are_blocks_of(blocks, size)
}
