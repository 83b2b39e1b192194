part of number_coder

// The format of a number, which both `put` and `get` are proved to follow.
pub spec fn NumberCoder.coded(self, number: Number) -> Coded<NumberCoder> {
  opaque

  var coder = self
  coder.is_zero = @is_zero.after(number == 0)
  if number == 0 { return Coded { decisions: [@is_zero.decision(true)], coder } }

  coder.is_negative = @is_negative.after(number < 0)
  rest = coder.coded_magnitude(u64(number.abs()))
  Coded {
    decisions: [@is_zero.decision(false)] + [@is_negative.decision(number < 0)] + rest.decisions,
    coder: rest.coder,
  }
}

spec fn NumberCoder.coded_magnitude(self, magnitude: Magnitude) -> Coded<NumberCoder> {
  opaque

  width = magnitude.bit_width()
  unary = coded_width(@is_wider, width, 1)
  bits = coded_bits(@next_bit[width], magnitude, width - 1)
  var coder = NumberCoder { ..self, is_wider: unary.coder }
  coder.next_bit[width] = bits.coder
  Coded { decisions: unary.decisions + bits.decisions, coder }
}

// A width that's known to be at least `least`.
spec fn coded_width(is_wider: WidthOdds, width: Int, least: Int) -> Coded<WidthOdds> {
  decreases max_width - least

  if not 1 <= least < max_width { return Coded { decisions: [], coder: is_wider } }

  var coder = is_wider
  coder[least] = is_wider[least].after(width > least)
  first = is_wider[least].decision(width > least)
  if width <= least { return Coded { decisions: [first], coder } }

  rest = coded_width(coder, width, least + 1)
  Coded { decisions: [first] + rest.decisions, coder: rest.coder }
}

// The lowest `count` bits.
spec fn coded_bits(next_bit: BitOdds, magnitude: u64, count: Int) -> Coded<BitOdds> {
  if not 0 < count < max_width { return Coded { decisions: [], coder: next_bit } }

  so_far = magnitude >> count
  bit = (magnitude >> (count - 1)) & 1 == 1
  if so_far >= 1 << learned_bits {
    rest = coded_bits(next_bit, magnitude, count - 1)
    return Coded { decisions: [even_decision(bit)] + rest.decisions, coder: rest.coder }
  }

  var coder = next_bit
  coder[so_far] = next_bit[so_far].after(bit)
  rest = coded_bits(coder, magnitude, count - 1)
  Coded { decisions: [next_bit[so_far].decision(bit)] + rest.decisions, coder: rest.coder }
}

proof fn takes_a_bit(count: Int) {
  require 0 < count < max_width
  claim every n: u64 {
    n >> (count - 1) == 2 * (n >> count) + Int((n >> (count - 1)) & 1 == 1)
  }
}
