// The line, split into blocks that separate cores can advance.
//
// Each block also holds a margin of its neighbors' points, so it can take a round of steps alone.
// What it doesn't know spoils two more of the margin's points with each step, and never reaches its
// own. Then the margins are copied afresh. So the answer is the same for any number of blocks.
import parallel
import ./field { Field, off_the_line }
import ./leapfrog { Medium, Value }
import ./scheme { Cone, Line, Now }
import ./segment { granule }

part proofs/split

const steps_per_round = 64
const margin = 2 * steps_per_round

// A smaller block spends too much on its margins, and a larger one doesn't fit in a core's cache.
const min_block_size = 1000
const max_block_size = 50_000

pub type Cores = Int where 1 <= it <= 256

// For proofs, the plain run that a Split stands for.
pub spec data Run { line: Line, steps: Int } where steps >= 0

pub type Split {
  blocks: List<Block>,
  edges: List<Edges>,  // from the last round
  next_edges: List<Edges>,
  pub readonly run: ProofOnly<Run>,
}
  claim are_blocks_of(@blocks, @run.line.media.size)
  claim every block in @blocks { block.follows(@run) }
  claim @blocks.size == 1
    or (@next_edges.size == @blocks.size and are_edges_of(@edges, @blocks, @run))

// Whether each of the line's points is just one block's own, and a block can fill a margin.
spec fn are_blocks_of(blocks: [Block], size: Int) -> Bool {
  blocks.size > 0
    and blocks[0].from == 0
    and blocks[blocks.size - 1].to == size
    and (every i in 1..blocks.size { blocks[i - 1].to == blocks[i].from })
    and every block in blocks {
      0 <= block.from <= block.to <= size and (blocks.size == 1 or block.to - block.from > margin)
    }
}

// The points `from..to` are the block's own.
type Block { from: Int, to: Int, field: Field }

// Whether its field has followed the run from its margins, for so few steps that each step can have
// spoiled two of their points. A block that's the whole line has nothing to spoil it.
spec fn Block.follows(self, run: Run) -> Bool {
  opaque
  Now { cone, taken } = @field.now
  size = run.line.media.size
  identical(cone.line, run.line)
    and cone.since >= 0
    and cone.since + taken == run.steps
    and cone.from == max(@from - margin, 0)
    and cone.to == min(@to + margin, size)
    and @field.from == cone.from
    and (2 * taken <= margin or (@from == 0 and @to == size))
}

// A block's own first and last points, which are its neighbors' margins.
data Edges { first: [Value; margin], last: [Value; margin] }

spec fn are_edges_of(edges: [Edges], blocks: [Block], run: Run) -> Bool {
  edges.size == blocks.size and every i, block in blocks {
    run.has_all(block.from, edges[i].first) and run.has_all(block.to - margin, edges[i].last)
  }
}

// Whether that's the plain run's value at the point, with no cone to excuse it.
pub spec fn Run.has(self, at: Int, value: Value) -> Bool {
  scheme.agrees(value.real, @line.part(2 * @steps, at))
    and scheme.agrees(value.imaginary, @line.part(2 * @steps + 1, at))
}

spec fn Run.has_all(self, from: Int, values: [Value]) -> Bool {
  opaque
  every i, value in values { @has(from + i, value) }
}

pub spec fn Run.after(self, steps: Int) -> Run {
  Run { line: @line, steps: @steps + max(steps, 0) }
}

// The cone that starts now, from the points `from..to`.
spec fn Run.within(self, from: Int, to: Int) -> Now {
  Now { cone: Cone { line: @line, since: @steps, from, to }, taken: 0 }
}

pub fn Split.new(
  size: Size,
  cores: Cores,
  detectors: [Int],
  medium: pure fn(Int) -> Medium,
  value: pure fn(Int) -> Value,
  line: ProofOnly<Line>,
) -> Split {
  proved require line.media.size == size
  proved require every at in 0..size { identical(medium(at), line.medium(at)) }
  proved require every at in 0..size { identical(value(at), line.start(at)) }
  claim result.run.steps == 0
  claim identical(result.run.line, line)

  run: ProofOnly<Run> = proof_only(Run { line, steps: 0 })
  bounds = even_bounds(size, block_count(size, cores), medium)

  // `parallel.filled_by` would do, but a proof can't tell that its calls returned.
  var made: List<Block?> = List.filled_by(bounds.size - 1, _ => none)
  parallel.each_index(made.size, i => {
    made[i] = Block.new(bounds[i], bounds[i + 1], size, detectors, medium, value, run)
  })

  var blocks = List<Block>()
  for i in 0..made.size {
    blocks.push(made[i].take() else panic("every block was made"))
  }

  proof bounds_make_blocks(bounds, blocks, size)
  edges = edges_of(blocks, run)
  Split { blocks, edges, next_edges: edges, run }
}

fn Block.new(
  from: Int,
  to: Int,
  size: Size,
  detectors: [Int],
  medium: fn(Int) -> Medium,
  value: fn(Int) -> Value,
  run: ProofOnly<Run>,
) -> Block {
  proved require 0 <= from <= to <= size, run.steps == 0, run.line.media.size == size
  proved require every at in 0..size { identical(medium(at), run.line.medium(at)) }
  proved require every at in 0..size { identical(value(at), run.line.start(at)) }
  claim result.from == from and result.to == to and result.follows(run)

  (start, end) = (max(from - margin, 0), min(to + margin, size))
  var field = Field.new(
    start,
    end,
    detectors.filter(at => from <= at < to),
    at => if 0 <= at < size { medium(at) } else { off_the_line },
    proof_only(run.within(end, end)),
  )

  proof line_can_be_written(run, start, end, field.to)
  field.write(start, end, value, proof_only(run.within(start, end)))
  Block { from, to, field }
}

fn block_count(size: Size, cores: Cores) -> Int {
  for_cache = size.ceil_div(max_block_size).round_up(cores)
  max(min(for_cache, size / min_block_size), 1)
}

// Gives each block about the same amount of arithmetic.
fn even_bounds(size: Size, count: Int, medium: fn(Int) -> Medium) -> List<Int> {
  claim result.size >= 2 and result[0] == 0 and result[result.size - 1] == size
  claim every bound in result { 0 <= bound <= size }
  claim result.size == 2 or every i in 1..result.size { result[i] - result[i - 1] > margin }

  if count == 1 { return [0, size] }

  costs = List.filled_by(size / granule, i => cost(medium(i * granule)))
  total = costs.sum()
  var bounds: List<Int> = [0], so_far = 0
  for i, granule_cost in costs {
    // A fair share is always wider than a margin today, but that rests on `cost`'s numbers.
    at = i * granule
    has_room = bounds[bounds.size - 1] + margin < at < size - margin
    if has_room and so_far * count >= total * bounds.size { bounds.push(at) }
    so_far += granule_cost
  }

  bounds.push(size)
  bounds
}

// The operations in half a step.
fn cost(medium: Medium) -> Int {
  if medium.survival == 1.0 { 3 } else { 4 }
}

// A lone block has no neighbors to need them.
fn edges_of(blocks: [Block], run: ProofOnly<Run>) -> List<Edges> {
  proved require are_blocks_of(blocks, run.line.media.size),
    every block in blocks { block.follows(run) }
  claim blocks.size == 1 or are_edges_of(result, blocks, run)

  if blocks.size > 1 { blocks.map(block => block.edges(run)) } else { [] }
}

fn Block.edges(self, run: ProofOnly<Run>) -> Edges {
  proved require @follows(run), 0 <= @from, @from + margin <= @to <= run.line.media.size
  claim run.has_all(@from, result.first) and run.has_all(@to - margin, result.last)

  var edges = Edges { first: [Value {}; margin], last: [Value {}; margin] }
  @field.read(@from, edit edges.first)
  @field.read(@to - margin, edit edges.last)
  edges
}

pub fn Split.advance(edit self, steps: Size) {
  claim identical(@run, (old @run).after(steps))

  if @blocks.size == 1 {
    @blocks[0].field.advance(steps)
    @run = proof_only(@run.after(steps))
  } else {
    var taken: Size = 0
    while taken < steps {
      more = Size(min(steps - taken, steps_per_round))
      @round(more)
      taken += more
    }
  }
}

fn Split.round(edit self, steps: Size) {
  proved require @blocks.size > 1, 2 * steps <= margin
  claim @blocks.size > 1 and identical(@run, (old @run).after(steps))

  run = @run
  next: ProofOnly<Run> = proof_only(run.after(steps))
  edges = @edges[..]
  edit blocks = @blocks[..]
  edit next_edges = @next_edges[..]
  parallel.each_index(edges.size, i => {
    invariant every j, block in blocks {
      block.from == (old @blocks)[j].from
        and block.to == (old @blocks)[j].to
        and block.follows(if j < i { next } else { run })
    }

    invariant every j in 0..i {
      next.has_all((old @blocks)[j].from, next_edges[j].first)
        and next.has_all((old @blocks)[j].to - margin, next_edges[j].last)
    }

    edit block = blocks[i]
    block.advance(edges.get(i - 1), edges.get(i + 1), steps, run)
    next_edges[i] = block.edges(next)
  })

  swap(edit @edges, edit @next_edges)
  @run = next
}

// Fills its margins from its neighbors' edges, and takes a round of steps.
fn Block.advance(
  edit self,
  before: read Edges?,
  after: read Edges?,
  steps: Size,
  run: ProofOnly<Run>,
) {
  spec size = run.line.media.size
  proved require @follows(run),
    2 * steps <= margin,
    @from < @to,
    before is not none or after is not none
  proved require if before is some(edges) {
    @from > margin and run.has_all(@from - margin, edges.last)
  } else {
    @from == 0
  }

  proved require if after is some(edges) {
    @to + margin < size and run.has_all(@to, edges.first)
  } else {
    @to == size
  }

  claim @from == old @from and @to == old @to and @follows(run.after(steps))

  if before is some(edges) {
    fill_margin(
      edit @field,
      @from - margin,
      edges.last,
      run,
      proof_only(run.within(@from - margin, @to)),
    )
  }

  if after is some(edges) {
    fill_margin(
      edit @field,
      @to,
      edges.first,
      run,
      proof_only(run.within(max(@from - margin, 0), @to + margin)),
    )
  }

  @field.advance(steps)
}

fn fill_margin(
  edit field: Field,
  from: Int,
  values: [Value; margin],
  run: ProofOnly<Run>,
  next: ProofOnly<Now>,
) {
  proved require run.has_all(from, values),
    identical(next, run.within(next.cone.from, next.cone.to))
  proved require field.now.carries_over(next, field.from, field.to, from, from + margin),
    next.is_within(field.from, field.to)
  claim field.is_in_place_of(old field) and identical(field.now, next)

  field.write(from, from + margin, at => values[at - from], next)
}

// What has flowed to the right through the detector at `at`, since this was last called.
pub fn Split.take_flow(edit self, at: Int) -> F64 {
  edit block = @blocks.first_where(block => at < block.to) else panic("it's on the line")
  block.field.take_flow(at)
}

// The probability at the points `from..to`, which have to be outside the absorbers. A point's
// probability needs the real part beside it, which a round leaves unspoiled for one point more.
pub fn Split.probability(self, from: Int, to: Int) -> F64 {
  spec line = @run.line
  claim scheme.agrees(result, line.probability(@run.steps, max(from, 0), min(to, line.media.size)))

  var total = 0.0
  for done, block in @blocks {
    invariant line.adds(
      @run.steps,
      max(from, 0),
      min(to, if done == 0 { 0 } else { @blocks[done - 1].to }),
      0.0,
      total,
    )

    proof unfold block.follows(@run)
    block.field.add_probability(max(from, block.from), min(to, block.to), edit total)
  }

  proof scheme.adds_from_zero(line, @run.steps, max(from, 0), min(to, line.media.size), total)
  total
}

pub fn Split.scale(edit self, factor: F64) {
  require factor.is_finite()
  proved require @run.steps == 0
  claim @run.steps == 0 and identical(@run.line, (old @run).line.scaled(factor))

  run = @run
  scaled: ProofOnly<Run> = proof_only(Run { line: run.line.scaled(factor), steps: 0 })
  for edit block in @blocks { block.field.scale(factor) }

  @run = scaled
  @edges = edges_of(@blocks, scaled)
}

pub fn Split.value(self, at: Int) -> Value {
  claim if at >= 0 { @run.has(at, result) }

  var found = [Value {}]
  block = @blocks.first_where(it => at < it.to) else panic("it's on the line")
  block.field.read(at, edit found)
  found[0]
}
