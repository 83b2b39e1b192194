// Codes whole numbers, and learns which sizes are common.
//
// A number is coded as: whether it's zero, its sign, its width in bits (in unary), and then the
// bits after its leading one. The first two of those are learned, and the rest cost a bit each.

import ./range_coder { Decoder, Encoder, Odds }

const max_width = 62
const learned_bits = 2

pub type Number = Int where -(1 << max_width) < it < 1 << max_width

pub type NumberCoder {
  is_zero: Odds = Odds.new(),
  is_negative: Odds = Odds.new(),
  is_wider: [Odds; max_width] = [Odds.new(); max_width],
  // This is indexed by the width, and then by the bits so far.
  next_bit: [[Odds; 1 << learned_bits]; max_width + 1] =
    [[Odds.new(); 1 << learned_bits]; max_width + 1],
}

pub fn NumberCoder.new() -> NumberCoder { NumberCoder {} }

pub fn NumberCoder.put(edit self, edit encoder: Encoder, number: Number) {
  encoder.put(edit @is_zero, number == 0)
  if number == 0 { return }

  encoder.put(edit @is_negative, number < 0)
  magnitude = u64(number.abs())
  width = magnitude.bit_width()
  for narrower in 1..width { encoder.put(edit @is_wider[narrower], true) }
  if width < max_width { encoder.put(edit @is_wider[width], false) }

  for position in reverse 0..width - 1 {
    so_far = magnitude >> (position + 1)
    bit = (magnitude >> position) & 1 == 1
    if so_far < 1 << learned_bits {
      encoder.put(edit @next_bit[width][so_far], bit)
    } else {
      encoder.put_even(bit)
    }
  }
}

pub fn NumberCoder.get(edit self, edit decoder: Decoder) -> Number {
  if decoder.get(edit @is_zero) { return 0 }

  is_negative = decoder.get(edit @is_negative)
  var width = 1
  while width < max_width and decoder.get(edit @is_wider[width]) { width += 1 }

  var magnitude = 1
  for known in 1..width {
    invariant 0 < magnitude < 1 << known

    bit = if magnitude < 1 << learned_bits {
      decoder.get(edit @next_bit[width][magnitude])
    } else {
      decoder.get_even()
    }

    magnitude = 2 * magnitude + Int(bit)
  }

  if is_negative { -magnitude } else { magnitude }
}
