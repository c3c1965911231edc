import ./grid { Grid }
import ./samples { landscape_of, short_packet }
import ./units { Quantity, electron }

const thin_wall = "wall:2eV:0.3nm"

fn bench_for(view: View, time_limit: Quantity?) -> Bench {
  Bench.new(Grid.new(landscape_of(thin_wall), short_packet, 0.04, view.runway()), time_limit)
}

test "the pictures show the packet arrive and split, and their area is its probability" {
  view = View.new(landscape_of(thin_wall), short_packet, zoom: false)
  var bench = bench_for(view, none)
  [first, middle, last] = view.watch(edit bench, 3) else panic("there are three")
  column_width = (view.right - view.left) / F64(columns)

  expect first.time == 0.0 and first.places.left.is_near(1.0, 1e-9)
  expect (first.densities.sum() * column_width).is_near(1.0, 0.02)
  expect middle.places.among > 0.05
  expect (last.densities[columns / 2..].sum() * column_width).is_near(last.places.right, 0.01)
}

test "snapshots are in order, and keep to the time limit" {
  view = View.new(landscape_of(thin_wall), short_packet, zoom: each(false, true))
  limit = each(0.5, 8.0)
  count = each(0, 1, 2, 7)
  var bench = bench_for(view, Quantity(limit))
  times = view.watch(edit bench, count).map(snapshot => snapshot.time)
  expect times.size == count
  expect every i in 1..times.size { times[i - 1] < times[i] }
  expect bench.time() < limit + 0.02
}

test "watching doesn't change the answer" {
  view = View.new(landscape_of(thin_wall), short_packet, zoom: each(false, true))
  var watched = bench_for(view, none)
  _ = view.watch(edit watched, 9)
  unwatched = bench.run(Grid.new(landscape_of(thin_wall), short_packet, 0.04), none)
  expect watched.finish().tally.transmitted.is_near(unwatched.tally.transmitted, 1e-7)
}

type Picometers = Int where 1 <= it <= 200
type TenThousandths = Int where 200 <= it <= 470

// A free packet stays a Gaussian, and this one is caught as its center reaches the barriers.
test "the share among the barriers is what lies between their edges, on any grid" (
  width: Picometers,
  spacing: TenThousandths,
) {
  set_time_limit(120s)
  line = landscape_of("gap:{F64(width) / 1000.0}nm")
  grid = Grid.new(line, short_packet, Quantity(F64(spacing) / 10_000.0))
  var bench = Bench.new(grid, none)
  bench.advance_to(short_packet.reach(electron) / short_packet.speed(electron))

  first_width = short_packet.width(electron)
  growth = units.kinetic_scale(electron) * bench.time() / (units.hbar * first_width)
  exact = (line.length() / first_width.hypot(growth) / (2.0).sqrt()).erf() / 2.0
  expect (bench.places().among / exact).is_near(1.0, 0.03)
}

test "a barrier that's thinner than a column is still drawn" {
  view = View { left: 0.0, right: 78.0, first_time: 0.0, last_time: 1.0 }
  line = landscape_of("gap:1.5nm wall:1eV:0.001nm gap:1nm well:1eV:1nm")
  expect List.filled_by(5, column => view.ground(line, column).base).join("") == "─#UU─"
}

test "a caption's percentages total 100, where rounding each by itself wouldn't" {
  places = Places.of(left: 0.599996, right: 0.399997, among: 0.000007) else panic("they total one")
  expect caption(Snapshot { time: 2.0, densities: [], places })
    == "t = 2 fs: 59.999% to the left, 0.001% among the barriers, 40.000% to the right"
}

test cell {
  1.0, 5, :wall     => "█"
  0.5, 2, :level    => "█"
  0.5, 3, :wall     => "░"
  0.25, 1, :level   => "▄"
  0.001, 0, :level  => "."
  -1e-20, 0, :level => " "
}
