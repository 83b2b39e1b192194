// Returns the size in bytes.
fn expect_round_trip(patterns: [List<u8>]) -> Size {
  var encoder = Encoder.new(), writing = PatternCoder.new()
  for pattern in patterns { writing.put(edit encoder, pattern) }
  coded = encoder.finish()

  var decoder = Decoder.new(coded), reading = PatternCoder.new()
  for pattern in patterns {
    expect reading.advance(edit decoder)
    expect reading.pattern == pattern
  }

  coded.size
}

// `lines.line_end` cuts a longer line into pieces, so no caller has a longer pattern.
data Line { pattern: List<u8> } where pattern.size <= max_line_size

test "patterns come back" (sample: List<Line>) {
  _ = expect_round_trip(sample.map(line => line.pattern))
}

test "the longest pattern comes back" {
  _ = expect_round_trip([List.filled_by(max_line_size, column => u8.wrap(column * column / 7))])
}

test "a repeated pattern costs almost nothing" {
  expect expect_round_trip(List.filled(10_000, copy "d d d\r\n".bytes)) < 24
}

test "an impossible size is refused" {
  var encoder = Encoder.new(), writing = PatternCoder.new()
  encoder.put(edit writing.is_repeated, false)
  writing.size.put(edit encoder, each(-1, max_line_size + 1))
  coded = encoder.finish()

  var decoder = Decoder.new(coded), reading = PatternCoder.new()
  expect not reading.advance(edit decoder)
}
