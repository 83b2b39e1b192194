// Codes whole numbers, and learns which sizes are common.
//
// A number is coded as: whether it's zero, its sign, its width in bits (in unary), and then the
// bits after its leading one. The first two of those are learned, and the rest cost a bit each.

part proofs/number_coder

import ./range_coder { Coded, Decoder, Encoder, Odds, even_decision }

const max_width = 62
const learned_bits = 2

pub type Number = Int where -(1 << max_width) < it < 1 << max_width
type Magnitude = u64 where 0 < it < 1 << max_width
type Width = Int where 1 <= it <= max_width

type WidthOdds = [Odds; max_width]
type BitOdds = [Odds; 1 << learned_bits]

pub type NumberCoder {
  is_zero: Odds = Odds.new(),
  is_negative: Odds = Odds.new(),
  is_wider: WidthOdds = [Odds.new(); max_width],
  // This is indexed by the width, and then by the bits so far.
  next_bit: [BitOdds; max_width + 1] = [[Odds.new(); 1 << learned_bits]; max_width + 1],
}

pub fn NumberCoder.new() -> NumberCoder { NumberCoder {} }

pub fn NumberCoder.put(edit self, edit encoder: Encoder, number: Number) {
  spec coded = (old self).coded(number)
  claim encoder.decisions == old encoder.decisions + coded.decisions and self == coded.coder

  encoder.put(edit @is_zero, number == 0)
  if number == 0 { return }

  encoder.put(edit @is_negative, number < 0)
  @put_magnitude(edit encoder, u64(number.abs()))
}

pub fn NumberCoder.get(edit self, edit decoder: Decoder) -> Number {
  // It gives back what `put` took, and learns the same from it.
  claim every number: Number {
    spec coded = (old self).coded(number)
    if (old decoder).expects(coded.decisions) {
      result == number and self == coded.coder and decoder.has_read(coded.decisions, old decoder)
    }
  }

  if decoder.get(edit @is_zero) { return 0 }

  is_negative = decoder.get(edit @is_negative)
  magnitude = @get_magnitude(edit decoder)
  if is_negative { -magnitude } else { magnitude }
}

inline fn NumberCoder.put_magnitude(edit self, edit encoder: Encoder, magnitude: Magnitude) {
  spec coded = (old self).coded_magnitude(magnitude)
  claim encoder.decisions == old encoder.decisions + coded.decisions and self == coded.coder

  width = magnitude.bit_width()
  put_width(edit @is_wider, edit encoder, width)
  put_bits(edit @next_bit[width], edit encoder, magnitude, width)
}

inline fn NumberCoder.get_magnitude(edit self, edit decoder: Decoder) -> Number {
  claim every magnitude: Magnitude {
    spec coded = (old self).coded_magnitude(magnitude)
    if (old decoder).expects(coded.decisions) {
      result == magnitude and self == coded.coder and decoder.has_read(coded.decisions, old decoder)
    }
  }

  width = get_width(edit @is_wider, edit decoder)
  get_bits(edit @next_bit[width], edit decoder, width)
}

inline fn put_width(edit is_wider: WidthOdds, edit encoder: Encoder, width: Width) {
  spec whole = coded_width(old is_wider, width, 1)
  claim encoder.decisions == old encoder.decisions + whole.decisions and is_wider == whole.coder

  for narrower in 1..width {
    spec rest = coded_width(is_wider, width, narrower)

    invariant encoder.decisions + rest.decisions == old encoder.decisions + whole.decisions
    invariant rest.coder == whole.coder

    encoder.put(edit is_wider[narrower], true)
  }

  if width < max_width { encoder.put(edit is_wider[width], false) }
}

inline fn get_width(edit is_wider: WidthOdds, edit decoder: Decoder) -> Width {
  claim every written: Width {
    spec whole = coded_width(old is_wider, written, 1)
    if (old decoder).expects(whole.decisions) {
      result == written
        and is_wider == whole.coder
        and decoder.has_read(whole.decisions, old decoder)
    }
  }

  var width = 1
  while width < max_width {
    invariant 1 <= width <= max_width
    invariant every written: Width {
      spec whole = coded_width(old is_wider, written, 1)
      if (old decoder).expects(whole.decisions) {
        spec rest = coded_width(is_wider, written, width)
        width <= written
          and rest.coder == whole.coder
          and decoder.is_partway(rest.decisions, whole.decisions, old decoder)
      }
    }

    if not decoder.get(edit is_wider[width]) { break }
    width += 1
  }

  width
}

// Codes the bits after the leading one.
inline fn put_bits(edit next_bit: BitOdds, edit encoder: Encoder, magnitude: u64, width: Width) {
  spec whole = coded_bits(old next_bit, magnitude, width - 1)
  claim encoder.decisions == old encoder.decisions + whole.decisions and next_bit == whole.coder

  for position in reverse 0..width - 1 {
    spec rest = coded_bits(next_bit, magnitude, position)

    invariant encoder.decisions + rest.decisions == old encoder.decisions + whole.decisions
    invariant rest.coder == whole.coder

    so_far = magnitude >> (position + 1)
    bit = (magnitude >> position) & 1 == 1
    if so_far < 1 << learned_bits {
      encoder.put(edit next_bit[so_far], bit)
    } else {
      encoder.put_even(bit)
    }
  }
}

inline fn get_bits(edit next_bit: BitOdds, edit decoder: Decoder, width: Width) -> Number {
  claim result > 0
  claim every written: u64 {
    spec whole = coded_bits(old next_bit, written, width - 1)
    if written >> (width - 1) == 1 and (old decoder).expects(whole.decisions) {
      result == written
        and next_bit == whole.coder
        and decoder.has_read(whole.decisions, old decoder)
    }
  }

  var magnitude = 1
  for known in 1..width {
    invariant 0 < magnitude < 1 << known
    invariant every written: u64 {
      spec whole = coded_bits(old next_bit, written, width - 1)
      if written >> (width - 1) == 1 and (old decoder).expects(whole.decisions) {
        spec rest = coded_bits(next_bit, written, width - known)
        magnitude == written >> (width - known)
          and rest.coder == whole.coder
          and decoder.is_partway(rest.decisions, whole.decisions, old decoder)
      }
    }

    proof takes_a_bit(width - known)
    bit = if magnitude < 1 << learned_bits {
      decoder.get(edit next_bit[magnitude])
    } else {
      decoder.get_even()
    }

    magnitude = 2 * magnitude + Int(bit)
  }

  magnitude
}
