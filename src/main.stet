// The command line. Only this module prints.
import cli
import cores
import io
import system
import ./bench { Bench }
import ./exact
import ./grid { Grid }
import ./grid_picker { GridPicker }
import ./landscape { Landscape, Piece }
import ./packet { Packet, Spread }
import ./picture { View }
import ./report
import ./sifting
import ./spectrum { Spectrum }
import ./sweep { Count, Plan }
import ./units { Mass, Quantity }

// Sends a particle's wave packet at barriers, and measures what passes, reflects or stays trapped.
// List the pieces from left to right, as in: wall:2eV:0.3nm gap:1nm well:0.5eV:2nm
// A packet blurs resonances, so a sweep's peaks can merge, shift or miss those of a plane wave.
// The resonances command lists those exactly, with their widths and lifetimes, on a line of up to
// 1,000 wavelengths. It takes no notice of --grid or --time. A sweep says if it would list more.
data Options {
  mass: Mass = 1.0,      // the particle's mass, in electron masses, from 0.001 to 10000
  spread: Spread = 5.0,  // the standard deviation of a packet's energy, in percent, up to 20
  grid: Quantity?,       // the distance between points (default: 1/40 of a wavelength, or less)
  time: Quantity?,       // when to stop an unfinished run (default: ten round trips of the line)
  command: Command,
}

type Command =
  | run(piece: Pieces, Run)            // send one packet at the barriers
  | sweep(piece: Pieces, Sweep)        // try a range of energies, and find the resonances
  | resonances(piece: Pieces, Range)   // list a plane wave's exact resonances, and send no packet
  | compare(piece: Barriers, Compare)  // check any line with a wall or well against theory

type Pieces = List<Piece> where it.size > 0

type Barriers = Pieces
  where it.any(piece => piece.shape is not :gap), "at least one has to be a wall or a well"

data Run {
  energy: Quantity,    // the packet's energy
  snapshots: u16 = 5,  // how many pictures to print
  zoom: Bool,          // show the collision close up
}

data Sweep {
  from: Quantity,  // the lowest energy
  to: Quantity,    // the highest energy
  points: Count?,  // how many energies to try (default: enough that their packets overlap)
} where from < to, "--from has to be below --to"

data Range {
  from: Quantity,  // the lowest energy
  to: Quantity,    // the highest energy
} where from < to, "--from has to be below --to"

data Compare {
  // an energy to try (default: from 1/4 to 3 times the largest height or depth)
  energies: List<Quantity>,
}

Options is cli.Cli {
  mass as "--mass M",
  spread as "--spread PERCENT",
  grid as "--grid NM",
  time as "--time FS",
  command as "COMMAND"
}

Run is cli.Cli { energy as "-e --energy EV", snapshots as "--snapshots N" }
Sweep is cli.Cli { from as "--from EV", to as "--to EV", points as "--points N" }
Range is cli.Cli { from as "--from EV", to as "--to EV" }
Compare is cli.Cli { energies as "-e --energy EV" }

fn Options.line(self, pieces: Pieces) -> Landscape { Landscape { pieces, mass: @mass } }

fn Options.grid_picker(self, line: Landscape, runway: F64 = 0.0) -> GridPicker {
  GridPicker { line, spread: @spread, spacing: @grid, runway }
}

fn run(options: Options, line: Landscape, request: Run) {
  packet = Packet { energy: request.energy, spread: options.spread }
  view = View.new(line, packet, request.zoom)
  runway = if request.snapshots > 0 { view.runway() } else { 0.0 }
  grid = options.grid_picker(line, runway).grids([request.energy])[0]
  Console.print("{report.setup(grid)}\n")
  warn_if_slow(options, [grid])

  var experiment = Bench.new(grid, options.time, cores.count())
  pictures = view.draw(line, view.watch(edit experiment, request.snapshots))
  Console.print(pictures + report.outcome(experiment.finish()))
}

fn run_sweep(options: Options, line: Landscape, request: Sweep) {
  picker = options.grid_picker(line)
  plan = Plan.new(picker, request.from, request.to, request.points)
  grids = picker.grids(plan.energies())
  Console.print("{report.series_setup(line, options.spread)}\n")
  warn_if_slow(options, grids)

  trials = bench.run_all(grids, options.time, cores.count())
  peaks = plan.rerun_peaks(picker, grids, trials, options.time, cores.count())
  findings = sifting.sift(line, plan, options.spread, trials, peaks)
  Console.print("{report.sweep_table(plan, trials, findings)}\n")
  Console.print(report.sweep_summary(plan, options.spread, trials, findings))
  if would_list_more(line, plan, findings.size) { Console.print(report.more_resonances) }
}

// Whether the resonances command would list more rows than a sweep has `shown` peaks.
fn would_list_more(line: Landscape, plan: Plan, shown: Size) -> Bool {
  listed = Spectrum.new(line, plan.from, plan.to) catch spectrum.TooLong(_) { return false }
  listed.row_count() > shown
}

fn list_resonances(options: Options, line: Landscape, range: Range) {
  claim Bench.new never called

  listed = Spectrum.new(line, range.from, range.to)
  Console.print("{report.series_setup(line, options.spread)}\n")
  Console.print(report.exact_resonances(listed.rows(options.spread)))
}

fn compare(options: Options, line: Landscape, request: Compare) {
  energies = if request.energies.is_empty() { line.telling_energies() } else { request.energies }

  grids = options.grid_picker(line).grids(energies)
  Console.print("{report.series_setup(line, options.spread)}\n")
  warn_if_slow(options, grids)
  trials = bench.run_all(grids, options.time, cores.count())
  Console.print(report.comparison(trials, exact.answers(line, energies, options.spread)))
}

// No command advances a wave until it has had the chance to warn.
claim before bench.run_all(_, _, _) { warn_if_slow returned _ }
claim before View.watch(_, _, _) { warn_if_slow returned _ }

// A core advances about four billion points in a second, or half as many without AVX-512.
const slow_work = 2.5e11

fn warn_if_slow(options: Options, grids: [Grid]) {
  if grids.sum(grid => bench.expected_work(grid, options.time)) > slow_work {
    Log.line("tunnel: this may take minutes or more. A larger --spread or --grid would be quicker")
  } else if options.time is some(limit)
      and grids.sum(grid => bench.work_for(grid, limit)) > slow_work {
    Log.line(
      "tunnel: if the wave stays trapped, this may take minutes or more. A shorter --time would be quicker"
    )
  }
}

fn main() -> u8 {
  options = cli.read<Options>("tunnel") catch e { return cli.report(e) }
  {
    match options.command {
      :run(pieces, request) => run(options, options.line(pieces), request)
      :sweep(pieces, request) => run_sweep(options, options.line(pieces), request)
      :resonances(pieces, range) => list_resonances(options, options.line(pieces), range)
      :compare(pieces, request) => compare(options, options.line(pieces), request)
    }
  } catch e {
    message = match e {
      grid_picker.Refusal(reason) => report.refusal(reason)
      spectrum.TooLong(reason) => report.too_long(reason)
    }

    return io.report(2, "tunnel: {system.unquoted_line(message)}")
  }

  0
}
