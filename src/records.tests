test "any scanner comes back" (device: Scanner) {
  var writing = RecordCoder.new(), reading = RecordCoder.new(), encoder = Encoder.new()
  writing.put_scanner(edit encoder, device)
  coded = encoder.finish()
  var decoder = Decoder.new(coded)
  expect reading.get(edit decoder) == :scanner(device)
}

test "a hit with no scanner is refused" {
  var writing = RecordCoder.new(), reading = RecordCoder.new(), encoder = Encoder.new()
  writing.put_kind(edit encoder, :hit)
  coded = encoder.finish()
  var decoder = Decoder.new(coded)
  expect reading.get(edit decoder) fails :bad_record
}
