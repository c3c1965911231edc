// Runs one experiment until its wave has left or its time is up, and says where the particle went.
import parallel
import ./grid { Grid, Layout }
import ./packet { Packet }
import ./places { Places }
import ./precise { Precise }
import ./scheme
import ./split { Cores }
import ./tally { Tally }
import ./units { Quantity }
import ./wave { Outflow, Wave }

// A run is finished once no more than this remains between the detectors. That takes in the
// approach as well as the barriers, or a run would be finished before its packet had arrived.
pub const finish_threshold = 1e-5

// Unless the student sets a time limit, a trapped wave gets this many round trips to leak out.
const round_trips_allowed = 10.0

// By this many, even the slowest part of a packet has left, unless the barriers have held it up.
const round_trips_needed = 2.0

// A run is asked this often whether it's done.
const steps_per_look = 256

// Its total is checked this often on the way, so that a run which has gone wrong stops soon.
const steps_per_check = 32 * steps_per_look

const not_conserved = "probability wasn't conserved, so this run can't be trusted"

pub type Outcome {
  pub readonly tally: Tally,
  pub readonly trapped: F64,  // the part of what remains that's in the barriers' cells
  pub readonly time: F64,
  pub readonly is_finished: Bool,
  pub readonly is_cut_short: Bool,  // so soon that what remains needn't ever have been trapped
}
  claim @is_finished == (@tally.remaining <= 1e-5)

// Whether a run is finished, and yet more time could add to its transmission.
pub fn Outcome.is_unsettled(self) -> Bool {
  @is_finished and @trapped >= tally.tolerance and @trapped > @tally.transmitted / 100.0
}

// Either answer can be smaller than the threshold. So a finished run goes on, if it has time, while
// what's left could still add a thousandth to one. Only what's trapped can still be transmitted.
fn can_stop(gone: Outflow, remaining: F64, trapped: F64) -> Bool {
  negligible = tally.tolerance / 10.0
  remaining <= finish_threshold
    and trapped <= max(gone.right / 1000.0, negligible)
    and remaining <= max(gone.left / 1000.0, negligible)
}

pub type Bench {
  pub readonly wave: Wave,
  pub readonly time_limit: F64,
  steps: Size = 0,

  // In a long wait, what leaks between two looks is less than a float's last digit of these.
  reflected: Precise = Precise(0.0),
  transmitted: Precise = Precise(0.0),
}
  claim @steps == @wave.run().steps

// All that has left through the detectors so far.
fn Bench.gone(self) -> Outflow { Outflow { left: @reflected.high, right: @transmitted.high } }

pub fn Bench.new(grid: Grid, time_limit: Quantity?, cores: Cores = 1) -> Bench {
  Bench {
    wave: Wave.launch(grid, cores),
    time_limit: if time_limit is some(given) {
      given
    } else {
      round_trips_allowed * round_trip(grid)
    },
  }
}

// How long a free packet takes from the left detector to the far side of the barriers and back.
fn round_trip(grid: Grid) -> F64 {
  2.0 * (2.0 * grid.packet.reach(grid.mass()) + grid.landscape.length())
    / grid.packet.speed(grid.mass())
}

// About how many times a point will be advanced, if nothing is trapped.
pub fn expected_work(grid: Grid, time_limit: Quantity?) -> F64 {
  time = if time_limit is some(given) {
    min(F64(given), round_trip(grid))
  } else {
    round_trip(grid)
  }

  work_for(grid, time)
}

// How many times a point is advanced in a run that lasts this long.
pub fn work_for(grid: Grid, time: F64) -> F64 {
  F64(grid.layout.size) * time / wave.time_step(grid)
}

pub fn Bench.time(self) -> F64 { F64(@steps) * wave.time_step(@wave.grid) }

// Advances to the next look, or to the first step at or after `time` if that comes sooner.
fn Bench.advance_toward(edit self, time: F64) {
  // No run gets past a multiple of 8,192 steps without a total of one.
  claim old @steps < @steps <= (old @steps / 8192 + 1) * 8192
  claim if @steps % 8192 == 0 { @is_conserved() }

  needed = ((time - @time()) / wave.time_step(@wave.grid)).ceil()
  steps = needed.to_int_clamped(1, steps_per_look - @steps.floor_mod(steps_per_look))
  outflow = @wave.advance(steps)
  @reflected = @reflected.plus(Precise(outflow.left))
  @transmitted = @transmitted.plus(Precise(outflow.right))
  @steps += steps
  if @steps % steps_per_check == 0 { _ = @measure() }
}

pub fn Bench.advance_to(edit self, time: F64) {
  while @time() < time { @advance_toward(time) }
}

pub fn Bench.finish(edit self) -> Outcome {
  claim result.is_finished == (@near_the_barriers() <= 1e-5)
  claim @is_plain(result.tally.remaining)
  claim result.is_finished or not (result.time < @time_limit)

  // A transmission is unsettled only if the time is up, so a longer --time always runs it further.
  claim result.is_unsettled()
    == (result.is_finished
      and not (result.time < @time_limit)
      and @trapped() >= 1e-9
      and @trapped() > result.tally.transmitted / 100.0)

  while @time() < @time_limit and not @is_done() { @advance_toward(@time_limit) }
  @measure()
}

// Measuring what remains costs a dozen steps. But it's within the tolerance of what hasn't left,
// and that's nearly always enough to show that the run has to go on.
fn Bench.is_done(self) -> Bool {
  // If the total is right, the shortcut changes no answer. If it's wrong, no run ends early.
  spec is_measured_done = can_stop(@gone(), @near_the_barriers(), @trapped())
  claim if @is_conserved() { result == is_measured_done }
  claim if result { @is_conserved() and is_measured_done }

  least_remaining = 1.0 - @gone().left - @gone().right - 2.0 * tally.tolerance
  prove if @is_conserved() { least_remaining <= @near_the_barriers() }
  if least_remaining > finish_threshold { return false }

  trapped = @trapped()
  can_stop(@gone(), least_remaining, trapped)
    and can_stop(@gone(), @measure().tally.remaining, trapped)
}

// What's in the cells that the barriers touch, with all of the last one. It decides whether a run
// can stop and whether it's settled, and there it's safer to count too much. A caption has to be
// right even for a wall that's far thinner than a cell, so `places` shares that cell out.
fn Bench.trapped(self) -> F64 {
  @wave.probability(@wave.grid.layout.origin, @wave.grid.layout.barriers_end)
}

// All that's between the detectors, which is the whole approach and all of the barriers.
spec fn Bench.near_the_barriers(self) -> F64 {
  @wave.probability(@wave.grid.layout.left_detector, @wave.grid.layout.right_detector)
}

// Whether the plain scheme has that much between the detectors, after as many steps.
spec fn Bench.is_plain(self, remaining: F64) -> Bool {
  Layout { left_detector, right_detector, .. } = @wave.grid.layout
  scheme.agrees(remaining, @wave.run().line.probability(@steps, left_detector, right_detector))
}

spec fn Bench.is_conserved(self) -> Bool {
  Tally.of(@gone().left, @gone().right, @near_the_barriers()) is not none
}

fn Bench.measure(self) -> Outcome {
  claim @is_conserved() and @is_plain(result.tally.remaining)
  claim result.tally.remaining == @near_the_barriers()
  claim result.tally.reflected == @gone().left and result.tally.transmitted == @gone().right

  layout = @wave.grid.layout
  remaining = @wave.probability(layout.left_detector, layout.right_detector)
  tally = Tally.of(@gone().left, @gone().right, remaining) else panic(not_conserved)
  is_finished = tally.remaining <= finish_threshold
  Outcome {
    tally,
    trapped: @trapped(),
    time: @time(),
    is_finished,
    is_cut_short: not is_finished and @time() < round_trips_needed * round_trip(@wave.grid),
  }
}

// Divides the probability at the barriers' two edges, and not at the detectors. They begin where a
// cell does, but they can end anywhere in one, and its probability is then shared.
pub fn Bench.places(self) -> Places {
  grid = @wave.grid
  Layout { left_detector, origin, right_detector, .. } = grid.layout
  end = grid.landscape.length()
  last = grid.index_at(end)
  overlap = (end - grid.cell_start(last)) / grid.spacing * @wave.probability(last, last + 1)
  Places.of(
    left: @gone().left + @wave.probability(left_detector, origin),
    right: @gone().right + @wave.probability(last, right_detector) - overlap,
    among: @wave.probability(origin, last) + overlap,
  ) else panic(not_conserved)
}

pub fn run(grid: Grid, time_limit: Quantity?, cores: Cores = 1) -> Outcome {
  var bench = Bench.new(grid, time_limit, cores)
  bench.finish()
}

pub data Trial { packet: Packet, outcome: Outcome }

// Runs them side by side. One that's over a core's share of the work is split among several.
pub fn run_all(grids: [Grid], time_limit: Quantity?, cores: Cores = 1) -> List<Trial> {
  claim result.size == grids.size
  claim every i, trial in result { identical(trial.packet, grids[i].packet) }

  work_per_core = grids.sum(grid => expected_work(grid, time_limit)) / F64(cores)
  parallel.map(grids, grid => {
    share = (expected_work(grid, time_limit) / work_per_core).ceil().to_int_clamped(1, cores)
    Trial { packet: grid.packet, outcome: run(grid, time_limit, Cores(share)) }
  })
}
