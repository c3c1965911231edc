// Snapshots of the probability density, drawn with block characters.
import ./bench { Bench }
import ./landscape { Landscape }
import ./packet { Packet }
import ./places { Places }
import ./report

const columns = 78
const rows = 6
const blocks = ["▁", "▂", "▃", "▄", "▅", "▆", "▇", "█"]

// A wave that's too faint for the lowest block is dotted, down to this fraction of the full height.
const faintest = 1e-4

// The part of the line that's shown, in nm, and of the run, in fs.
pub data View { left: F64, right: F64, first_time: F64, last_time: F64 }

// The whole journey, or with `zoom`, a close look at the collision.
pub fn View.new(line: Landscape, packet: Packet, zoom: Bool) -> View {
  (width, reach, speed) =
    (packet.width(line.mass), packet.reach(line.mass), packet.speed(line.mass))
  margin = if zoom { 1.5 * packet.wavelength(line.mass) } else { reach + 3.0 * width }

  // How far the packet's center is before the barriers at first, and past them at last.
  lead = if zoom { 2.0 * width } else { reach }
  View {
    left: -margin,
    right: line.length() + margin,
    first_time: (reach - lead) / speed,
    last_time: (reach + line.length() + lead) / speed,
  }
}

// How far the grid has to reach past the barriers.
pub fn View.runway(self) -> F64 { -@left }

fn View.column_start(self, column: Int) -> F64 {
  @left + (@right - @left) * F64(column) / F64(columns)
}

pub data Snapshot { time: F64, densities: List<F64>, places: Places }

// Advances the bench, and takes `count` evenly spaced snapshots within its time limit.
pub fn View.watch(self, edit bench: Bench, count: Size) -> List<Snapshot> {
  last = min(@last_time, bench.time_limit)
  first = if @first_time < last { @first_time } else { 0.0 }
  var snapshots = List<Snapshot>()
  for i in 0..count {
    progress = if count == 1 { 0.5 } else { F64(i) / F64(count - 1) }
    bench.advance_to(first + (last - first) * progress)
    snapshots.push(Snapshot {
      time: bench.time(),
      densities: List.filled_by(columns, column => @mean_density(bench, column)),
      places: bench.places(),
    })
  }

  snapshots
}

fn View.mean_density(self, bench: Bench, column: Int) -> F64 {
  grid = bench.wave.grid
  from = grid.index_at(@column_start(column))
  to = max(grid.index_at(@column_start(column + 1)), from + 1)
  bench.wave.probability(from, to) / (F64(to - from) * grid.spacing)
}

// All the snapshots share one vertical scale, so that their heights can be compared.
pub fn View.draw(self, line: Landscape, snapshots: [Snapshot]) -> Text {
  peak = snapshots.flat_map(snapshot => snapshot.densities).max() else return ""
  floor = List.filled_by(columns, column => @ground(line, column))
  var text = "|ψ|² from {report.number(@left)} to {report.number(@right)} nm. "
    + "Full height is {report.number(peak)} per nm. # is a wall, U a well.\n\n"
  for snapshot in snapshots {
    text.add("{caption(snapshot)}\n")
    heights = snapshot.densities.map(density => if peak > 0.0 { density / peak } else { 0.0 })
    for row in reverse 0..rows {
      cells = List.filled_by(columns, column => cell(heights[column], row, floor[column]))
      text.add("{cells.join("").trim_end()}\n")
    }

    text.add("{floor.map(ground => ground.base).join("")}\n\n")
  }

  text
}

fn caption(snapshot: Snapshot) -> Text {
  shares = snapshot.places.percentages()
  "t = {report.number(snapshot.time)} fs: {shares.left}% to the left, "
    + "{shares.among}% among the barriers, {shares.right}% to the right"
}

table Ground | base: Str | sky: Str {
  level      | "─"       | " "
  wall       | "#"       | "░"
  well       | "U"       | "┆"
}

// A column shows any wall that it touches, or else any well, however thin that is.
fn View.ground(self, line: Landscape, column: Int) -> Ground {
  var ground = Ground.level, start = 0.0
  for piece in line.pieces {
    end = start + piece.width
    if start < @column_start(column + 1) and end > @column_start(column) {
      if piece.shape is :wall(_) { return :wall }
      if piece.shape is :well(_) { ground = :well }
    }

    start = end
  }

  ground
}

// `height` is a fraction of the picture's, and row 0 is at the bottom.
fn cell(height: F64, row: Int, ground: Ground) -> Text {
  eighths = (height * F64(8 * rows)).round().to_int_clamped(0, 8 * rows) - 8 * row
  if eighths > 0 {
    blocks[min(eighths, 8) - 1]
  } else if row == 0 and height >= faintest {
    "."
  } else {
    ground.sky
  }
}
