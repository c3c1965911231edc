// Finds every resonance of a plane wave in a range of energies. The samples are spaced by the
// wave's phase and not by its energy, so each resonance gets dozens of them, whatever its width.
import parallel
import ./average
import ./hills
import ./landscape { Landscape }
import ./packet { Spread }
import ./precise { Precise }
import ./transfer { Sample }
import ./units { Quantity }

// A peak that lay unseen between samples this close would fall by less than twice the square of
// this, which is under a hundredth.
const usual_turn = 0.07

// Twins that are closer than this have a dip of under 1e-12 between them.
const finest_turn = 1e-3

// The range is first cut into parts of a few resonances each, for the cores to share.
const turn_per_part = 10.0

// Peaks whose heights differ by no more than this are equal.
const tie = 1e-9

// As a fraction of a resonance's energy, this is the least width that's shown. Another resonance
// that's no further away shares its row.
const resolution = 1e-10

// `samples` has the bottom of every valley, and `tops` has a resonance for each row. Both are in
// order of energy.
pub type Spectrum { line: Landscape, samples: List<Sample>, tops: List<Sample> }

pub const max_wavelengths = 1000

pub data TooLong { length: F64, wavelength: F64 }

fn shortest_wavelength(line: Landscape, from: Quantity, to: Quantity) -> F64 {
  units.wavelength(line.largest_kinetic_energy(from, to), line.mass)
}

pub fn Spectrum.new(line: Landscape, from: Quantity, to: Quantity) -> Spectrum {
  require from < to
  claim fails == (line.length() > 1000.0 * shortest_wavelength(line, from, to))

  wavelength = shortest_wavelength(line, from, to)
  if line.length() > F64(max_wavelengths) * wavelength {
    fail TooLong { length: line.length(), wavelength }
  }

  ends = [transfer.sample(line, Precise(from)), transfer.sample(line, Precise(to))]
  parts = subdivide(line, ends, (a, b) => a.turn_to(b) > turn_per_part)
  var samples = subdivide(line, parts, (a, b) => a.turn_to(b) > usual_turn)

  // A fall is measured from the very top to the very bottom.
  samples.append(extremes(line, samples, :peak, 1e-12) + extremes(line, samples, :valley, 1e-12))
  samples.sort_by(sample => sample.energy.sort_key())
  samples.dedup_by(sample => sample.energy.sort_key())

  found = hills.find(samples.map(sample => sample.height()))
  tops = parallel.map(found, hill => {
    summit(line, samples[hill.left..hill.right + 1], samples[hill.top].height())
  })

  Spectrum { line, samples, tops: one_for_each_row(tops) }
}

pub fn Spectrum.row_count(self) -> Size { @tops.size }

pub data Row { energy: Quantity, measures: Measures? }  // It has none if it's too narrow.

// There's no `width` if another resonance or an end of the range comes before half of the height.
pub data Measures { plane_wave: F64, packet: F64, width: F64? }

pub fn Spectrum.rows(self, spread: Spread) -> List<Row> {
  energies = @tops.map(top => Quantity(top.energy.high))
  widths = parallel.filled_by(@tops.size, index => @width(index))
  packets = average.transmissions(@line, energies, spread)
  List.filled_by(@tops.size, i => {
    (energy, width) = (energies[i], widths[i])
    if width is some(found) and found < resolution * energy {
      return Row { energy, measures: none }
    }

    plane_wave = @tops[i].transmission()
    Row { energy, measures: Measures { plane_wave, packet: packets[i], width } }
  })
}

fn Spectrum.width(self, index: Int) -> F64? {
  top = @tops[index]
  from = if @tops.get(index - 1) is some(previous) { @place_of(previous) } else { 0 }
  to = if @tops.get(index + 1) is some(next) { @place_of(next) } else { @samples.size }
  left = try @samples[from..@place_of(top)].last_where(sample => is_halved(top, sample))
  right = try @samples[@place_of(top)..to].first_where(sample => is_halved(top, sample))
  half_way_down(@line, top, left).distance_to(half_way_down(@line, top, right))
}

// How many of the samples come before a top.
fn Spectrum.place_of(self, top: Sample) -> Size {
  @samples.partition_point(sample => sample.energy.sort_key() < top.energy.sort_key())
}

fn is_halved(top: Sample, sample: Sample) -> Bool { top.rise_to(sample) <= (0.5).ln() }

// Where the transmission is half of the top's, on the way to a sample where it's no more than that.
fn half_way_down(line: Landscape, top: Sample, beyond: Sample) -> Sample {
  var above = top, below = beyond
  while below.rise_to(above) > 1e-8 and transfer.has_room(line, above, below) {
    middle = transfer.sample_between(line, above, below)
    if is_halved(top, middle) { below = middle } else { above = middle }
  }

  below
}

// Halves the steps between samples for as long as they're too long.
fn subdivide(
  line: Landscape,
  samples: [Sample],
  is_too_long: pure fn(Sample, Sample) -> Bool,
) -> List<Sample> {
  steps = parallel.filled_by(samples.size - 1, i => {
    var done = List<Sample>(), last = samples[i], ahead: List<Sample> = [samples[i + 1]]
    while ahead.pop() is some(next) {
      if is_too_long(last, next) and transfer.has_room(line, last, next) {
        ahead.extend([next, transfer.sample_between(line, last, next)])
      } else {
        done.push(next)
        last = next
      }
    }

    done
  })

  var all: List<Sample> = [samples[0]]
  for step in steps { all.extend(step) }
  all
}

table Extreme | sign: F64 {
  peak        | 1.0
  valley      | -1.0
}

fn Extreme.prefers(self, sample: Sample, other: Sample) -> Bool {
  @sign * other.rise_to(sample) > 0.0
}

// The peak or the valley around each sample that outdoes its neighbors, with a height that's right
// to within the tolerance. One at an end has a single neighbor to outdo.
fn extremes(line: Landscape, samples: [Sample], kind: Extreme, tolerance: F64) -> List<Sample> {
  var brackets = List<Bracket>()
  for i, best in samples {
    (left, right) = (samples.get(i - 1) else best, samples.get(i + 1) else best)
    if (i == 0 or kind.prefers(best, left)) and not kind.prefers(right, best) {
      brackets.push(Bracket { left, best, right })
    }
  }

  parallel.map(brackets, bracket => bracket.close_in(line, kind, tolerance))
}

data Bracket { left: Sample, best: Sample, right: Sample }

const golden_section = 0.381966

fn Bracket.close_in(self, line: Landscape, kind: Extreme, tolerance: F64) -> Sample {
  var best = @best, near = @left, far = @right
  while max(best.rise_to(near).abs(), best.rise_to(far).abs()) > tolerance
      and transfer.has_room(line, near, far) {
    if best.distance_to(near) > best.distance_to(far) { swap(edit near, edit far) }
    probe = transfer.sample_between(line, best, far, golden_section)
    if kind.prefers(probe, best) { near = replace(edit best, probe) } else { far = copy probe }
  }

  best
}

// The peak that counts on one hill, whose samples are up to `height` high.
fn summit(line: Landscape, hill: [Sample], height: F64) -> Sample {
  // Twins that have all but merged can lie between two samples, wherever there's room for the top.
  samples = subdivide(line, hill, (a, b) => {
    turn = a.turn_to(b)
    turn > finest_turn and max(a.height(), b.height()) + turn * turn / 4.0 >= height - tie
  })

  // A peak is level, so it takes 26 digits of its height to place it to 13. Even a wide one's
  // energy can be shown with 11, if it's listed with narrow twins.
  peaks = extremes(line, samples, :peak, 1e-26)
  highest = peaks.max_by(peak => peak.height()) else panic("a hill has a top")
  peaks.first_where(peak => peak.rise_to(highest) <= tie) else panic("the highest equals itself")
}

fn one_for_each_row(tops: [Sample]) -> List<Sample> {
  // No resonance is left out, unless it's within one part in 1e10 of a row, and none is made up.
  claim every top in tops {
    any row in result {
      identical(row, top) or row.distance_to(top) <= 1e-10 * row.energy.high
    }
  }

  claim every row in result {
    any top in tops { identical(row, top) }
  }

  var rows = List<Sample>()
  for top in tops {
    is_shared = rows.last() is some(row) and row.distance_to(top) <= resolution * row.energy.high
    if not is_shared { rows.push(top) }
  }

  rows
}
