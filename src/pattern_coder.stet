// Codes each line's pattern against the one before it, which is usually the same.

import ./lines { max_line_size }
import ./number_coder { NumberCoder }
import ./range_coder { Decoder, Encoder, Odds }

const columns = 64

pub type PatternCoder {
  pub readonly pattern: List<u8> = [],
  is_repeated: Odds = Odds.new(),
  size: NumberCoder = NumberCoder.new(),
  column_is_repeated: [Odds; columns] = [Odds.new(); columns],
  // This is indexed by the byte before, and then by a one followed by this byte's bits so far.
  next_bit: Box<[[Odds; 256]; 256]> = Box.of([[Odds.new(); 256]; 256]),
}

pub fn PatternCoder.new() -> PatternCoder { PatternCoder {} }

pub fn PatternCoder.put(edit self, edit encoder: Encoder, pattern: [u8]) {
  require pattern.size <= max_line_size

  is_repeated = pattern == @pattern
  encoder.put(edit @is_repeated, is_repeated)
  if is_repeated { return }

  @size.put(edit encoder, pattern.size)
  @resize(pattern.size)
  var before = u8(0)
  for column, byte in pattern {
    encoder.put(edit @column_is_repeated[min(column, columns - 1)], byte == @pattern[column])
    if byte != @pattern[column] {
      for position in reverse 0..8 {
        so_far = (256 + Int(byte)) >> (position + 1)
        encoder.put(edit @next_bit[before][so_far], (byte >> position) & 1 == 1)
      }
    }

    @pattern[column] = byte
    before = byte
  }
}

// Reads the next pattern into `pattern`. Returns false if its size is impossible.
pub fn PatternCoder.advance(edit self, edit decoder: Decoder) -> Bool {
  if decoder.get(edit @is_repeated) { return true }

  size = @size.get(edit decoder)
  if size < 0 or size > max_line_size { return false }

  @resize(size)
  var before = u8(0)
  for column, edit byte in @pattern {
    if not decoder.get(edit @column_is_repeated[min(column, columns - 1)]) {
      var so_far = 1
      while so_far < 256 {
        so_far = 2 * so_far + Int(decoder.get(edit @next_bit[before][so_far]))
      }

      byte = u8(so_far - 256)
    }

    before = byte
  }

  true
}

fn PatternCoder.resize(edit self, size: Size) {
  @pattern.truncate(size)
  @pattern.grow_to(size, 0)
}
