// The words and numbers that the student reads.
import printf
import unicode
import ./bench { Outcome, Trial }
import ./exact { Answer }
import ./grid { Grid }
import ./grid_picker { Advice, Refusal }
import ./landscape { Landscape }
import ./packet { Spread }
import ./percent { Percent }
import ./sifting { Finding, Standing }
import ./spectrum { Row, TooLong }
import ./sweep { Plan }
import ./tally { Tally }
import ./units

// Up to four significant digits.
pub fn number(value: F64) -> Text { printf.format_double(value, 'g', 4) }

// Anything under the tolerance could be numerical noise, so its digits aren't shown.
pub fn probability(value: F64) -> Text {
  if value < tally.tolerance {
    "< {tally.tolerance}"
  } else if value < 0.001 {
    printf.format_double(value, 'e', 2)
  } else {
    value.to_fixed(5)
  }
}

pub fn setup(grid: Grid) -> Text {
  packet = grid.packet
  (wavelength, width) = (packet.wavelength(grid.mass()), packet.width(grid.mass()))
  lines = [
    line_setup(grid.landscape),
    "packet    {packet.energy} eV ± {packet.spread}%, wavelength {number(wavelength)} nm, "
      + "width {number(width)} nm",
    "grid      {grid.layout.size.with_commas()} points, {grid.spacing} nm apart",
  ]
  lines.join("\n")
}

pub fn series_setup(line: Landscape, spread: Spread) -> Text {
  "{line_setup(line)}\npackets   one for each energy, ± {spread}%"
}

fn line_setup(line: Landscape) -> Text {
  barriers = "barriers  {line.description()}"
  if line.mass == units.electron {
    barriers
  } else {
    "{barriers}\nmass      {line.mass} electron masses"
  }
}

pub fn outcome(measured: Outcome) -> Text {
  rows = outcome_rows(measured.tally)
  "{unicode.format_table(rows, [:left, :right, :right])}\n{verdict(measured)}"
}

fn outcome_rows(counts: Tally) -> List<List<Text>> {
  claim result is [_, [first, reflected, _], [second, transmitted, _], [third, remaining, _], _]
    and (first, second, third) == ("reflected", "transmitted", "remaining")
    and counts.is_shown_as(reflected, transmitted, remaining)

  shares = counts.percentages()
  [
    ["", "share", "probability"],
    ["reflected", "{shares.reflected}%", probability(counts.reflected)],
    ["transmitted", "{shares.transmitted}%", probability(counts.transmitted)],
    ["remaining", "{shares.remaining}%", probability(counts.remaining)],
    [
      "total",
      "{shares.reflected + shares.transmitted + shares.remaining}%",
      "1 ± {tally.tolerance}",
    ],
  ]
}

fn verdict(measured: Outcome) -> Text {
  claim result.starts_with("Finished") == (measured.tally.remaining <= 1e-5)
  claim result.ends_with("\nThe transmission is not settled, and a longer --time could add to it.")
    == measured.is_unsettled()

  time = number(measured.time)
  if measured.is_finished {
    finished = "Finished after {time} fs, with at most 0.001% left near the barriers."
    if not measured.is_unsettled() { return finished }
    return finished + "\nThe transmission is not settled, and a longer --time could add to it."
  }

  trapped_percent = (100.0 * measured.trapped / measured.tally.remaining).abs().to_fixed(0)
  "Not finished after {time} fs. Of what remains, {trapped_percent}% is trapped among the barriers.\n"
    + "A longer --time would let more of it leave."
}

pub fn refusal(reason: Refusal) -> Text {
  match reason {
    :too_coarse(spacing, wavelength, advice) => {
      "a wavelength of {number(wavelength)} nm is too short for a grid of {spacing} nm, since it "
        + "needs {grid.min_points_per_wavelength} points. {finer_grid(advice)}"
    }
    :far_off(spacing, energy, advice) => {
      "a grid of {spacing} nm would put the transmission at {number(energy)} eV too far from the "
        + "exact one. {finer_grid(advice)}"
    }
    :too_many_points(spacing, length) => {
      "a line of {number(length)} nm with points {spacing} nm apart would have over "
        + "{grid.max_points.with_commas()} of them. Try a larger --spread or --grid, or smaller barriers"
    }
  }
}

fn finer_grid(advice: Advice) -> Text {
  match advice {
    :at_most(spacing) => "Use --grid {spacing} or less, or leave --grid out"
    :needs_too_many_points => {
      "A --grid that's fine enough would have over {grid.max_points.with_commas()} points. Try a "
        + "larger --spread or smaller barriers, or leave --grid out"
    }
  }
}

pub fn too_long(reason: TooLong) -> Text {
  "a line of {number(reason.length)} nm is over {spectrum.max_wavelengths.with_commas()} wavelengths "
    + "long, since the shortest is {number(reason.wavelength)} nm. Try a narrower range, or smaller barriers"
}

pub fn comparison(trials: [Trial], answers: [Answer]) -> Text {
  require answers.size == trials.size
  claim result.ends_with("\nWhere it's not settled, a longer --time could add to the transmission.")
    == trials.any(trial => trial.outcome.is_unsettled())

  var rows: List<List<Text>> = [["energy", "measured", "textbook", "off by", "plane wave"]]
  for index, Trial { packet, outcome } in trials {
    expected = answers[index].packet
    rows.push([
      "{number(packet.energy)} eV",
      probability(outcome.tally.transmitted),
      probability(expected),
      discrepancy(outcome, expected),
      probability(answers[index].plane_wave),
    ])
  }

  text = unicode.format_table(rows, [unicode.Align.right; 5])
    + "\nEach is the probability of transmission. \"textbook\" averages the formula over the\n"
    + "packet's energies, and \"plane wave\" is the formula at the one energy."
  if not trials.any(trial => trial.outcome.is_unsettled()) { return text }
  text + "\nWhere it's not settled, a longer --time could add to the transmission."
}

fn discrepancy(measured: Outcome, expected: F64) -> Text {
  claim (result == "not settled") == measured.is_unsettled()

  if not measured.is_finished { return "not finished" }
  if measured.is_unsettled() { return "not settled" }
  if min(measured.tally.transmitted, expected) < tally.tolerance { return "-" }

  percent = 100.0 * (measured.tally.transmitted / expected - 1.0)
  "{if percent < 0.0 { "-" } else { "+" }}{percent.abs().to_fixed(2)}%"
}

const bar_columns = 20

pub fn sweep_table(plan: Plan, trials: [Trial], findings: [Finding]) -> Text {
  var rows: List<List<Text>> = [["energy", "reflected", "transmitted", "remaining"]]
  for index, trial in trials {
    rows.push(sweep_row(plan, trial, is_peak: findings.any(it => it.peak.index == index)))
  }

  unicode.format_table(rows, [unicode.Align.right; 4])
    + "\nIn each row, the probabilities total 1 ± {tally.tolerance}."
}

fn sweep_row(plan: Plan, trial: Trial, is_peak: Bool) -> List<Text> {
  claim result is [_, reflected, transmitted, remaining, _]
    and trial.outcome.tally.is_shown_as(reflected, transmitted, remaining)

  shares = trial.outcome.tally.percentages()
  var notes = List<Str>()
  if is_peak { notes.push("peak") }
  if not trial.outcome.is_finished { notes.push("not finished") }
  [
    sweep_energy(plan, trial),
    "{shares.reflected}%",
    "{shares.transmitted}%",
    "{shares.remaining}%",
    "│{bar(shares.transmitted)} {notes.join(", ")}".trim_end(),
  ]
}

// Has one more decimal place than it takes to tell the two closest energies apart.
fn sweep_energy(plan: Plan, trial: Trial) -> Text {
  step = min(plan.energy_at(1.0) - plan.from, plan.from)
  "{trial.packet.energy.to_fixed((1.0 - step.log10()).ceil().to_int_clamped(0, 20))} eV"
}

fn bar(share: Percent) -> Text {
  eighths = share.units * 8 * bar_columns / 100_000
  "█".repeat(eighths / 8) + ["", "▏", "▎", "▍", "▌", "▋", "▊", "▉"][eighths % 8]
}

// What a sweep says under its table: the peaks that it found, and what it could have missed.
pub fn sweep_summary(plan: Plan, spread: Spread, trials: [Trial], findings: [Finding]) -> Text {
  var lines = findings.map(it => peak_line(plan, it.peak.trial, it.standing))
  if lines.is_empty() { lines.push("No resonance stands out in this range.") }
  if findings.any(it => it.standing is :unconfirmed(:echo)) {
    lines.push("On barriers this long, that could be just an echo. A longer --time would tell.")
  }

  if trials.any(it => it.outcome.is_cut_short)
      or findings.any(it => it.peak.trial.outcome.is_cut_short) {
    lines.push(
      "Packets still on their way can hide a peak or make one. A longer --time would tell."
    )
  }

  if plan.has_gaps(spread) {
    lines.push("The packets are too far apart to overlap, so a resonance could lie between them.")
  }

  lines.join("\n")
}

fn peak_line(plan: Plan, trial: Trial, standing: Standing) -> Text {
  shares = trial.outcome.tally.percentages()
  unfinished = if trial.outcome.is_finished {
    ""
  } else {
    ", and {shares.remaining}% remains (not finished)"
  }

  name = match standing {
    :resonance => "Resonance"
    :unconfirmed(_) => "Unconfirmed peak"
  }

  "{name} near {sweep_energy(plan, trial)}: {shares.transmitted}% is transmitted{unfinished}."
}

pub const more_resonances =
  "A plane wave has more resonances here. The resonances command lists them."

pub fn exact_resonances(found: [Row]) -> Text {
  if found.is_empty() { return "There is no resonance in this range." }

  energies = told_apart(found.map(row => F64(row.energy)))
  var rows: List<List<Text>> = [["energy", "plane wave", "packet", "width", "lifetime"]]
  for i, row in found { rows.push(exact_row(energies[i], row)) }

  unicode.format_table(rows, [unicode.Align.right; 5])
    + "\n\"plane wave\" is the transmission at the one energy, and \"packet\" is its average\n"
    + "over a packet's energies. A width is taken at half of the peak's height."
}

fn exact_row(energy: Str, row: Row) -> List<Text> {
  measures = row.measures else return ["{energy} eV", "-", "-", "too narrow", "-"]
  [
    "{energy} eV",
    probability(measures.plane_wave),
    probability(measures.packet),
    measures.width.map(width => "{number(width)} eV") else "-",
    measures.width.map(width => "{number(units.hbar / width)} fs") else "-",
  ]
}

// Gives rising energies six significant digits, or the fewest that let no two read alike.
fn told_apart(energies: [F64]) -> List<Text> {
  claim result.size == energies.size
  claim every i in 1..result.size { result[i - 1] != result[i] }

  for digits in 6..=17 {
    texts = energies.map(energy => with_digits(energy, digits))
    if every i in 1..texts.size { texts[i - 1] != texts[i] } { return texts }
  }

  panic("no two rows have the same energy")
}

// Keeps trailing zeros.
fn with_digits(value: F64, digits: Int) -> Text {
  text = printf.format("%#.{digits}g", [:float(value)]) catch _ { panic("the format is valid") }
  text.trim_suffix(".")
}
