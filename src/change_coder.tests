// Each pair is what's expected, and what's there. Returns the size in bytes.
fn expect_round_trip(pairs: [([Part; 3], [Part; 3])]) -> Size {
  var encoder = Encoder.new(), writing = ChangeCoder<3>.new()
  for (expected, parts) in pairs { writing.put(edit encoder, expected, parts) }
  coded = encoder.finish()

  var decoder = Decoder.new(coded), reading = ChangeCoder<3>.new()
  for (expected, parts) in pairs { expect reading.get(edit decoder, expected) == parts }
  expect decoder.is_at_end()
  coded.size
}

test "parts come back" (pairs: List<([Part; 3], [Part; 3])>) { _ = expect_round_trip(pairs) }

test "parts that are as expected cost almost nothing" {
  expect expect_round_trip(List.filled_by(10_000, at => ([at, 2, 3], [at, 2, 3]))) < 12
}

test "a part that's out of range is refused" {
  var encoder = Encoder.new(), writing = ChangeCoder<1>.new(), reading = ChangeCoder<1>.new()
  writing.put(edit encoder, [0], [1])
  coded = encoder.finish()

  var decoder = Decoder.new(coded)
  expect reading.get(edit decoder, [1 << 60]) is none
}
