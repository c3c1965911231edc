// The line, split into blocks that separate cores can advance.
//
// Each block also holds a margin of its neighbors' points, so it can take a round of steps alone.
// What it doesn't know spoils two more of the margin's points with each step, and never reaches its
// own. Then the margins are copied afresh. So the answer is the same for any number of blocks.
import parallel
import ./field { Field }
import ./leapfrog { Medium, Value }
import ./segment { granule }

const steps_per_round = 64
const margin = 2 * steps_per_round

// A smaller block spends too much on its margins, and a larger one doesn't fit in a core's cache.
const min_block_size = 1000
const max_block_size = 50_000

pub type Cores = Int where 1 <= it <= 256

pub type Split {
  blocks: List<Block>,
  edges: List<Edges> = [],  // from the last round
  next_edges: List<Edges> = [],
}

// The points `from..to` are the block's own.
type Block { from: Int, to: Int, field: Field }

// A block's own first and last points, which are its neighbors' margins.
data Edges { first: [Value; margin], last: [Value; margin] }

pub fn Split.new(
  size: Size,
  cores: Cores,
  detectors: [Int],
  medium: pure fn(Int) -> Medium,
  value: pure fn(Int) -> Value,
) -> Split {
  bounds = even_bounds(size, block_count(size, cores), medium)
  var split = Split {
    blocks: parallel.filled_by(bounds.size - 1, i => {
      (from, to) = (bounds[i], bounds[i + 1])
      (start, end) = (max(from - margin, 0), min(to + margin, size))
      var field = Field.new(start, end, detectors.filter(at => from <= at < to), medium)
      field.write(start, end, value)
      Block { from, to, field }
    }),
  }

  split.copy_edges()
  split
}

fn block_count(size: Size, cores: Cores) -> Int {
  for_cache = size.ceil_div(max_block_size).round_up(cores)
  max(min(for_cache, size / min_block_size), 1)
}

// Gives each block about the same amount of arithmetic.
fn even_bounds(size: Size, count: Int, medium: fn(Int) -> Medium) -> List<Int> {
  if count == 1 { return [0, size] }

  costs = List.filled_by(size / granule, i => cost(medium(i * granule)))
  total = costs.sum()
  var bounds: List<Int> = [0], so_far = 0
  for i, granule_cost in costs {
    if so_far * count >= total * bounds.size { bounds.push(i * granule) }
    so_far += granule_cost
  }

  bounds.push(size)
  bounds
}

// The operations in half a step.
fn cost(medium: Medium) -> Int {
  if medium.survival == 1.0 { 3 } else { 4 }
}

fn Split.copy_edges(edit self) {
  if @blocks.size > 1 {
    @edges = @blocks.map(block => block.edges())
    @next_edges = @edges
  }
}

fn Block.edges(self) -> Edges {
  var edges = Edges { first: [Value {}; margin], last: [Value {}; margin] }
  @field.read(@from, edit edges.first)
  @field.read(@to - margin, edit edges.last)
  edges
}

pub fn Split.advance(edit self, steps: Int) {
  if @blocks.size == 1 {
    @blocks[0].field.advance(steps)
  } else {
    for taken in 0..steps by steps_per_round { @round(min(steps - taken, steps_per_round)) }
  }
}

fn Split.round(edit self, steps: Int) {
  edges = @edges[..]
  edit blocks = @blocks[..]
  edit next_edges = @next_edges[..]
  parallel.each_index(edges.size, i => {
    edit block = blocks[i]
    if edges.get(i - 1) is some(before) { block.fill_margin(block.from - margin, before.last) }
    if edges.get(i + 1) is some(after) { block.fill_margin(block.to, after.first) }
    block.field.advance(steps)
    next_edges[i] = block.edges()
  })

  swap(edit @edges, edit @next_edges)
}

fn Block.fill_margin(edit self, from: Int, values: [Value; margin]) {
  @field.write(from, from + margin, at => values[at - from])
}

// What has flowed to the right through the detector at `at`, since this was last called.
pub fn Split.take_flow(edit self, at: Int) -> F64 {
  edit block = @blocks.first_where(block => at < block.to) else panic("it's on the line")
  block.field.take_flow(at)
}

// The probability at the points `from..to`, which have to be outside the absorbers. A point's
// probability needs the real part beside it, which a round leaves unspoiled for one point more.
pub fn Split.probability(self, from: Int, to: Int) -> F64 {
  var total = 0.0
  for block in @blocks {
    block.field.add_probability(max(from, block.from), min(to, block.to), edit total)
  }

  total
}

pub fn Split.scale(edit self, factor: F64) {
  for edit block in @blocks { block.field.scale(factor) }
  @copy_edges()
}

pub fn Split.value(self, at: Int) -> Value {
  var found = [Value {}]
  block = @blocks.first_where(it => at < it.to) else panic("it's on the line")
  block.field.read(at, edit found)
  found[0]
}
