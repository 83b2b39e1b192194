// Cosines and sines from integer tables, which are themselves worked out with integers alone.
// Every machine therefore gets the same bits. They're part of the archive's format.

// A whole turn is 2 ^ 64, so wrapping arithmetic goes around the circle.
pub type Angle = u64

// A cosine, a sine or a part of a direction counts in units of 2 ^ -40.
pub const ratio_bits = 40
pub const one = 1 << ratio_bits

pub type Ratio = Int where -one <= it <= one

pub data Turn { cos: Ratio, sin: Ratio }

const table_bits = 10
const table_size = 1 << table_bits

// 2 pi, in units of 2 ^ -60.
const whole_turn = 0x6487_ed51_10b4_611a

// An angle's top ten bits choose from the first table, and its next ten from the second.
const coarse: [Turn; table_size] = table_of_turns(table_bits)
const fine: [Turn; table_size] = table_of_turns(2 * table_bits)

// The result is within 2 ^ -35 of the truth.
pub inline fn turn(angle: Angle) -> Turn {
  // What the tables leave is so small that its cosine is 1, and its sine is itself.
  rest = angle & ((1 << (64 - 2 * table_bits)) - 1)
  last = Turn { cos: one, sin: Int((i128(rest) * whole_turn) >> (64 + 60 - ratio_bits)) }
  middle = fine[(angle >> (64 - 2 * table_bits)) % table_size]
  coarse[angle >> (64 - table_bits)].plus(middle.plus(last))
}

// Rounding can take a sum just past 1, which no cosine or sine is.
inline fn Turn.plus(self, other: Turn) -> Turn {
  Turn {
    cos: (times(@cos, other.cos) - times(@sin, other.sin)).clamp(-one, one),
    sin: (times(@sin, other.cos) + times(@cos, other.sin)).clamp(-one, one),
  }
}

pub inline fn times(a: Ratio, b: Ratio) -> Ratio { Int((i128(a) * b) >> ratio_bits) }

// Returns the turns by the first multiples of 2 ^ -bits of the circle.
fn table_of_turns(bits: Int) -> [Turn; table_size] {
  var turns = [Turn { cos: one, sin: 0 }; table_size]
  for index in 0..table_size {
    turns[index] = by_series((i128(whole_turn) * index) >> (bits + 4))
  }

  turns
}

// Sums the Taylor series, for radians in units of 2 ^ -56.
fn by_series(radians: i128) -> Turn {
  var sums = [i128(0); 4], term = i128(1) << 56
  for power in 0..48 {
    sums[power % 4] += term
    term = ((term * radians) >> 56) / (power + 1)
  }

  dropped = 56 - ratio_bits
  half = 1 << (dropped - 1)
  Turn {
    cos: Int((sums[0] - sums[2] + half) >> dropped),
    sin: Int((sums[1] - sums[3] + half) >> dropped),
  }
}
