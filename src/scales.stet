// Chooses the scale for a column, from a sample of its numbers. A poor choice only costs bytes.

import ./lines { Figure }
import ./styles { Scale }

pub const sample_size = 512

// Roughly the bits that it takes to change a scale, and to say that a number isn't on one.
const switch_penalty = 200
const miss_penalty = 12

// The sample is some numbers that came one after another.
pub fn choose(current: Scale?, sample: [Figure]) -> Scale {
  require 0 < sample.size <= sample_size

  best = Scale { places: usual_places(sample) }
  if current is some(kept)
      and (kept == best or penalty(kept, sample) <= penalty(best, sample) + switch_penalty) {
    return kept
  }

  best
}

// Returns the fewest places that suit 95% of the sample. Each further place is paid for by all of
// the numbers, and one that's missing only by those that need it.
fn usual_places(sample: [Figure]) -> lines.ShownPlaces {
  require sample.size <= sample_size

  for places in 0..25 {
    if 20 * sample.count(figure => figure.needed > places) <= sample.size { return places }
  }

  25
}

// Roughly the bits that the sample would take.
fn penalty(scale: Scale, sample: [Figure]) -> Int {
  require sample.size <= sample_size
  claim 0 <= result <= 100 * sample_size

  var bits = 0, last: styles.Level? = none
  for at, figure in sample {
    invariant 0 <= bits <= 100 * at

    if scale.units_of(figure) is some(level) {
      bits += u64((level - (last else level)).abs()).bit_width()
      last = level
    } else {
      bits += miss_penalty + u64(figure.digits).bit_width()
    }
  }

  bits
}
