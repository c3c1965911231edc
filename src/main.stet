// The command line. Only this module prints.
import cli
import io
import system
import ./bench { Bench }
import ./grid { Grid }
import ./landscape { Landscape, Piece }
import ./packet { Packet, Spread }
import ./picture { View }
import ./report
import ./units { Quantity }

// Sends an electron's wave packet at barriers, and measures what passes, reflects or stays trapped.
// List the pieces from left to right, as in: wall:2eV:0.3nm gap:1nm well:0.5eV:2nm
data Options {
  spread: Spread = 5.0,  // the standard deviation of a packet's energy, in percent, up to 20
  grid: Quantity?,       // the distance between points (default: 1/40 of the shortest wavelength)
  time: Quantity?,       // when to stop an unfinished run (default: ten round trips of the line)
  command: Command,
}

type Command =
  | run(piece: Pieces, Run)  // send one packet at the barriers

type Pieces = List<Piece> where it.size > 0

data Run {
  energy: Quantity,    // the packet's energy
  snapshots: u16 = 5,  // how many pictures to print
  zoom: Bool,          // show the collision close up
}

Options is cli.Cli {
  spread as "--spread PERCENT", grid as "--grid NM", time as "--time FS", command as "COMMAND"
}

Run is cli.Cli { energy as "-e --energy EV", snapshots as "--snapshots N" }

fn run(options: Options, line: Landscape, request: Run) {
  packet = Packet { energy: request.energy, spread: options.spread }
  view = View.new(line, packet, request.zoom)
  grid =
    Grid.new(line, packet, options.grid, if request.snapshots > 0 { view.runway() } else { 0.0 })
  Console.print("{report.setup(grid)}\n")

  var experiment = Bench.new(grid, options.time)
  pictures = view.draw(line, view.watch(edit experiment, request.snapshots))
  Console.print(pictures + report.outcome(experiment.finish()))
}

fn main() -> u8 {
  options = cli.read<Options>("tunnel") catch e { return cli.report(e) }
  {
    match options.command {
      :run(pieces, request) => run(options, Landscape { pieces }, request)
    }
  } catch refusal {
    return io.report(2, "tunnel: {system.unquoted_line(report.refusal(refusal))}")
  }

  0
}
