// Codes each line's pattern against the one before it, which is usually the same.

part proofs/pattern_coder

import ./lines { max_line_size }
import ./number_coder { NumberCoder }
import ./range_coder { Coded, Decoder, Encoder, Odds }

const columns = 64

type ByteOdds = [Odds; 256]

pub type PatternCoder {
  pub readonly pattern: List<u8> = [],
  is_repeated: Odds = Odds.new(),
  size: NumberCoder = NumberCoder.new(),
  column_is_repeated: [Odds; columns] = [Odds.new(); columns],
  // This is indexed by the byte before, and then by a one followed by this byte's bits so far.
  next_bit: Box<[ByteOdds; 256]> = Box.of([[Odds.new(); 256]; 256]),
}
  claim @pattern.size <= max_line_size

pub fn PatternCoder.new() -> PatternCoder { PatternCoder {} }

pub fn PatternCoder.put(edit self, edit encoder: Encoder, pattern: [u8]) {
  require pattern.size <= max_line_size
  spec coded = (old self).coded(pattern)
  claim encoder.decisions == old encoder.decisions + coded.decisions and self == coded.coder

  is_repeated = pattern == @pattern
  encoder.put(edit @is_repeated, is_repeated)
  if is_repeated { return }

  @size.put(edit encoder, pattern.size)
  @resize(pattern.size)
  @put_columns(edit encoder, pattern)
}

// Reads the next pattern into `pattern`. Returns false if its size is impossible.
pub fn PatternCoder.advance(edit self, edit decoder: Decoder) -> Bool {
  // It gives back what `put` took, and learns the same from it.
  claim every written: List<u8> {
    if written.size <= max_line_size {
      spec coded = (old self).coded(written)
      if (old decoder).expects(coded.decisions) {
        result
          and @pattern == written
          and self == coded.coder
          and decoder.has_read(coded.decisions, old decoder)
      }
    }
  }

  if decoder.get(edit @is_repeated) { return true }

  size = @size.get(edit decoder)
  if size < 0 or size > max_line_size { return false }

  @resize(size)
  @get_columns(edit decoder)
  true
}

fn PatternCoder.resize(edit self, size: Size) {
  require size <= max_line_size
  claim self == (old self).resized(size)

  @pattern.truncate(size)
  @pattern.grow_to(size, 0)
}

inline fn PatternCoder.put_columns(edit self, edit encoder: Encoder, pattern: [u8]) {
  require pattern.size == @pattern.size
  spec whole = (old self).coded_columns(pattern, 0)
  claim encoder.decisions == old encoder.decisions + whole.decisions and self == whole.coder

  var before = u8(0)
  for column, byte in pattern {
    spec rest = @coded_columns(pattern, column)

    invariant @pattern.size == pattern.size and before == byte_before(pattern, column)
    invariant encoder.decisions + rest.decisions == old encoder.decisions + whole.decisions
    invariant rest.coder == whole.coder

    encoder.put(edit @column_is_repeated[min(column, columns - 1)], byte == @pattern[column])
    if byte != @pattern[column] { put_byte(edit @next_bit[before], edit encoder, byte) }
    @pattern[column] = byte
    before = byte
  }
}

inline fn PatternCoder.get_columns(edit self, edit decoder: Decoder) {
  claim every written: List<u8> {
    spec whole = (old self).coded_columns(written, 0)
    if written.size == old @pattern.size and (old decoder).expects(whole.decisions) {
      self == whole.coder and decoder.has_read(whole.decisions, old decoder)
    }
  }

  var before = u8(0)
  for column in 0..@pattern.size {
    invariant @pattern.size == old @pattern.size
    invariant every written: List<u8> {
      spec whole = (old self).coded_columns(written, 0)
      if written.size == @pattern.size and (old decoder).expects(whole.decisions) {
        spec rest = @coded_columns(written, column)
        before == byte_before(written, column)
          and rest.coder == whole.coder
          and decoder.is_partway(rest.decisions, whole.decisions, old decoder)
      }
    }

    if not decoder.get(edit @column_is_repeated[min(column, columns - 1)]) {
      @pattern[column] = get_byte(edit @next_bit[before], edit decoder)
    }

    before = @pattern[column]
  }
}

inline fn put_byte(edit next_bit: ByteOdds, edit encoder: Encoder, byte: u8) {
  spec whole = coded_byte(old next_bit, byte, 8)
  claim encoder.decisions == old encoder.decisions + whole.decisions and next_bit == whole.coder

  for position in reverse 0..8 {
    spec rest = coded_byte(next_bit, byte, position)

    invariant encoder.decisions + rest.decisions == old encoder.decisions + whole.decisions
    invariant rest.coder == whole.coder

    so_far = (256 + Int(byte)) >> (position + 1)
    encoder.put(edit next_bit[so_far], (byte >> position) & 1 == 1)
  }
}

inline fn get_byte(edit next_bit: ByteOdds, edit decoder: Decoder) -> u8 {
  claim every written: u8 {
    spec whole = coded_byte(old next_bit, written, 8)
    if (old decoder).expects(whole.decisions) {
      result == written
        and next_bit == whole.coder
        and decoder.has_read(whole.decisions, old decoder)
    }
  }

  var so_far = 1
  for known in 0..8 {
    invariant 1 << known <= so_far < 2 << known
    invariant every written: u8 {
      spec whole = coded_byte(old next_bit, written, 8)
      if (old decoder).expects(whole.decisions) {
        spec rest = coded_byte(next_bit, written, 8 - known)
        so_far == (256 + Int(written)) >> (8 - known)
          and rest.coder == whole.coder
          and decoder.is_partway(rest.decisions, whole.decisions, old decoder)
      }
    }

    proof takes_a_bit(8 - known)
    so_far = 2 * so_far + Int(decoder.get(edit next_bit[so_far]))
  }

  u8(so_far - 256)
}
