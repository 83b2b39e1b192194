// Chooses the scale for a column, from a sample of its numbers. A poor choice only costs bytes.

import ./figures { Figure, ShownPlaces, max_shown_places }
import ./lines { Coordinate }
import ./sampling { spread }
import ./styles { Precision, Scale, Step, code_count, last_place, whole_step }

const sample_size = 512
const run_size = 32

// Some runs of numbers that came one after another.
pub type Sample = List<Figure> where it.size <= sample_size

// Fewer different values than this may be evenly spaced by chance.
const fewest_values = 8

// A gap of more steps than this is likely to end at a wild value, and any step seems to fit it.
const longest_gap = 64.0

// Roughly the bits that it takes to change a scale, and to say that a number isn't on one.
const switch_penalty = 200
const miss_penalty = 12

// The runs are from all through the numbers, since one part of a sweep may be unlike the rest.
pub fn sample_from(numbers: [Figure]) -> Sample {
  var sample: Sample = []
  for done, nth in spread(numbers.size.ceil_div(run_size), sample_size / run_size) {
    invariant sample.size <= done * run_size

    sample.extend(numbers[nth * run_size..].first_items(run_size))
  }

  sample
}

pub fn choose(current: Scale?, sample: Sample) -> Scale {
  plain = Scale { places: column_places(sample) }
  var values = sample.filter_map(figure => plain.units_of(figure))
  values.sort()
  values.dedup()

  var candidates: List<Scale> = [plain]
  if step_of(values) is some(step) { candidates.push(Scale { ..plain, step }) }
  if values.size <= code_count { candidates.push(Scale { ..plain, has_codes: true }) }
  if with_precision(sample) is some(scale) { candidates.push(scale) }

  var best = current else plain
  var least = penalty(best, sample) - if current is none { 0 } else { switch_penalty }
  for candidate in candidates {
    if candidate == best { continue }

    bits = penalty(candidate, sample)
    if bits < least {
      best = candidate
      least = bits
    }
  }

  best
}

// Looks for levels that were rounded to a count of significant digits, so that the smaller numbers
// have more places.
fn with_precision(sample: Sample) -> Scale? {
  if sample.all(figure => figure.shown == sample[0].shown) { return none }

  // As with places, a few wild numbers have no say.
  counts = sample.map(figure => figure.digit_count()).sorted()
  precision = try Precision.of(counts[19 * counts.size / 20])
  usual = sample.filter(figure => figure.digits > 0 and figure.digit_count() <= precision)
  last_places = usual.map(figure => last_place(figure, precision)).sorted()
  if usual.all(figure => figure.needed <= last_places[0]) { return none }

  // At the places of the largest numbers, it's a column like any other.
  coarsest = last_places[last_places.size / 20]
  var values: List<Coordinate> = usual.filter_map(figure => {
    size = try Coordinate.of(try size_at(figure, coarsest).round().to_int())
    Coordinate(if figure.is_negative { -size } else { size })
  })

  values.sort()
  values.dedup()
  rough = F64(try step_of(values)) / F64(whole_step)

  // The lowest level needs the most places.
  more = max(precision - 1 - (try rough.log10().floor().to_int(0, 20)), 0)
  places = try ShownPlaces.of(coarsest + more)
  step = try agreed_step(usual, places, precision, rough * 10.0.powi(more))
  Scale { places, step: try Step.of(try (step * F64(whole_step)).round().to_int()), precision }
}

// Each number allows a narrow range of steps. This returns one that's in the most of them.
fn agreed_step(numbers: [Figure], places: Int, precision: Precision, rough: F64) -> F64? {
  var lows = List<F64>(), highs = List<F64>()
  for figure in numbers {
    size = size_at(figure, places)
    slack = 0.5 * 10.0.powi(places - last_place(figure, precision))
    level = max((size / rough).round(), 1.0)
    lows.push((size - slack) / level)
    highs.push((size + slack) / level)
  }

  lows.sort()
  highs.sort()
  low = try lows.max_by(
    step => lows.partition_point(each => each <= step) - highs.partition_point(each => each < step)
  )
  (low + try highs.first_where(high => high >= low)) / 2.0
}

// In units of the last of these places.
fn size_at(figure: Figure, places: Int) -> F64 {
  F64(figure.digits) * 10.0.powi(places - figure.needed)
}

// Looks for a step that the values are all multiples of, but for rounding. They're sorted, and no
// two are the same.
fn step_of(values: [Coordinate]) -> Step? {
  if values.size < fewest_values { return none }

  var gaps = List.filled_by(values.size - 1, at => F64(values[at + 1] - values[at]))
  gaps.sort()
  rough = try step_between(gaps)

  // That may leave a value's level out by a few, but only the right one puts the others on steps.
  sizes = values.filter(value => value != 0).map(value => F64(value).abs()).sorted()
  pivot = try sizes.get(3 * sizes.size / 4)
  steps = List
    .filled_by(17, at => pivot / max((pivot / rough).round() + F64(at - 8), 1.0))
    .filter(each => (each - rough).abs() < rough / 8.0)
  step = try steps.min_by(each => sizes.sum(size => min(miss_of(size, each), 2.0)))

  var ratios = sizes.map(size => size / max((size / step).round(), 1.0))
  ratios.sort()
  Step.of(try ((try ratios.get(ratios.size / 2)) * F64(whole_step)).round().to_int())
}

inline fn miss_of(size: F64, step: F64) -> F64 { (size - (size / step).round() * step).abs() }

// Returns none if the sorted gaps show no step that's worth having.
fn step_between(gaps: [F64]) -> F64? {
  // In a thin sample, gaps of two or three steps are about as common as those of one.
  most = try gaps.map(gap => gaps_like(gaps, gap).size).max()
  shortest = gaps_like(gaps, try gaps.first_where(gap => gaps_like(gaps, gap).size > most / 2))
  singles = gaps_like(gaps, try shortest.get(shortest.size / 2))
  var length = singles.sum(), steps = F64(singles.size)
  if length < 2.0 * steps { return none }

  // Each gap that's a whole number of steps makes the step sharper, ready for the longer ones.
  for gap in gaps {
    step = length / steps
    count = (gap / step).round()
    if 2.0 <= count <= longest_gap and miss_of(gap, step) <= 1.0 + count / steps.sqrt() {
      length += gap
      steps += count
    }
  }

  length / steps
}

// Rounding makes one length come out as two gaps, a unit apart.
fn gaps_like(gaps: [F64], gap: F64) -> [F64] {
  rest = gaps[gaps.partition_point(other => other < gap - 1.0)..]
  rest[..rest.partition_point(other => other <= gap + 1.0)]
}

// Returns the fewest places that suit 95% of the sample. Each further place is paid for by all of
// the numbers, and one that's missing only by those that need it.
fn column_places(sample: Sample) -> ShownPlaces {
  for places in 0..max_shown_places {
    if 20 * sample.count(figure => figure.needed > places) <= sample.size { return u8(places) }
  }

  max_shown_places
}

// Roughly the bits that the sample would take.
fn penalty(scale: Scale, sample: Sample) -> Int {
  claim 0 <= result <= 200 * sample_size

  if scale.has_codes { return code_penalty(scale, sample) }

  var bits = 0, last: styles.Level? = none
  for at, figure in sample {
    invariant 0 <= bits <= 200 * at

    if scale.units_of(figure) is some(units) {
      level = scale.level_near(units)
      miss = u64((units - scale.units_at(level)).abs())
      bits += u64((level - (last else level)).abs()).bit_width()
      bits += if miss == 0 { 0 } else { miss_penalty + miss.bit_width() }
      last = level
    } else {
      bits += miss_penalty + u64(figure.digits).bit_width()
    }
  }

  bits
}

// Each code is spelled out once, and then each change takes a jump across part of the list.
fn code_penalty(scale: Scale, sample: Sample) -> Int {
  claim 0 <= result <= 200 * sample_size

  var bits = 0, codes = List<Figure>()
  for at, figure in sample {
    if at > 0 and figure != sample[at - 1] { bits += u64(codes.size).bit_width() }
    if not codes.has(figure) {
      bits += miss_penalty + u64(figure.digits).bit_width()
      if codes.size < code_count and scale.units_of(figure) is not none { codes.push(figure) }
    }
  }

  bits
}
