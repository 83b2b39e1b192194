part of pattern_coder

// The format of a pattern, which both `put` and `advance` are proved to follow.
pub spec fn PatternCoder.coded(self, pattern: [u8]) -> Coded<PatternCoder> {
  opaque

  require pattern.size <= max_line_size
  claim result.coder.pattern == pattern

  var coder = self
  coder.is_repeated = @is_repeated.after(pattern == @pattern)
  if pattern == @pattern {
    return Coded { decisions: [@is_repeated.decision(true)], coder }
  }

  size = @size.coded(pattern.size)
  coder.size = size.coder
  bytes = coder.resized(pattern.size).coded_columns(pattern, 0)
  Coded {
    decisions: [@is_repeated.decision(false)] + size.decisions + bytes.decisions,
    coder: bytes.coder,
  }
}

spec fn PatternCoder.resized(self, size: Size) -> PatternCoder {
  require size <= max_line_size
  claim result.pattern.size == size

  var coder = self
  coder.pattern.truncate(size)
  coder.pattern.grow_to(size, 0)
  coder
}

spec fn byte_before(pattern: [u8], column: Int) -> u8 { pattern.get(column - 1) else 0 }

// The bytes from this column on.
spec fn PatternCoder.coded_columns(self, pattern: [u8], column: Int) -> Coded<PatternCoder> {
  decreases pattern.size - column
  claim if 0 <= column <= pattern.size and pattern.size == @pattern.size {
    result.coder.pattern == @pattern[..column] + pattern[column..]
  }

  if not 0 <= column < min(pattern.size, @pattern.size) {
    return Coded { decisions: [], coder: self }
  }

  byte = pattern[column]
  odds = @column_is_repeated[min(column, columns - 1)]
  var coder = self
  coder.column_is_repeated[min(column, columns - 1)] = odds.after(byte == @pattern[column])
  if byte == @pattern[column] {
    rest = coder.coded_columns(pattern, column + 1)
    return Coded { decisions: [odds.decision(true)] + rest.decisions, coder: rest.coder }
  }

  bits = coded_byte(@next_bit[byte_before(pattern, column)], byte, 8)
  coder.next_bit[byte_before(pattern, column)] = bits.coder
  coder.pattern[column] = byte
  rest = coder.coded_columns(pattern, column + 1)
  Coded { decisions: [odds.decision(false)] + (bits.decisions + rest.decisions), coder: rest.coder }
}

// The lowest `count` bits.
spec fn coded_byte(next_bit: ByteOdds, byte: u8, count: Int) -> Coded<ByteOdds> {
  if not 0 < count <= 8 { return Coded { decisions: [], coder: next_bit } }

  so_far = (256 + Int(byte)) >> count
  bit = (byte >> (count - 1)) & 1 == 1
  var coder = next_bit
  coder[so_far] = next_bit[so_far].after(bit)
  rest = coded_byte(coder, byte, count - 1)
  Coded { decisions: [next_bit[so_far].decision(bit)] + rest.decisions, coder: rest.coder }
}

proof fn takes_a_bit(count: Int) {
  require 0 < count <= 8
  claim every byte: u8 {
    (256 + Int(byte)) >> (count - 1)
      == 2 * ((256 + Int(byte)) >> count) + Int((byte >> (count - 1)) & 1 == 1)
  }
}
