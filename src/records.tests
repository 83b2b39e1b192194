test "any scanner comes back" (device: Scanner) {
  var writing = RecordCoder.new(), reading = RecordCoder.new(), encoder = Encoder.new()
  writing.put_scanner(edit encoder, device)
  coded = encoder.finish()
  var decoder = Decoder.new(coded)
  expect reading.get(edit decoder) == :scanner(device)
}

test "a hit with no scanner is refused" {
  var writing = RecordCoder.new(), reading = RecordCoder.new(), encoder = Encoder.new()
  writing.put_kind(edit encoder, :hit)
  coded = encoder.finish()
  var decoder = Decoder.new(coded)
  expect reading.get(edit decoder) fails :bad_record
}

// An origin, a part of an axis or a count of beams.
test "a scanner with a number that's out of range is refused" {
  (wrong, value) = each((0, 1 << 59), (2, -(1 << 59)), (3, 1 << 41), (11, -(1 << 41)), (12, 0))
  var writing = RecordCoder.new(), reading = RecordCoder.new(), encoder = Encoder.new()
  writing.put_kind(edit encoder, :scanner)
  for at in 0..13 {
    if at == 12 {
      for _ in 0..1 + 4 * 64 { encoder.put_even(false) }
    }

    writing.settings.put(edit encoder, if at == wrong { value } else { 1 })
  }

  coded = encoder.finish()
  var decoder = Decoder.new(coded)
  expect reading.get(edit decoder) fails :bad_record
}

test "plain points come back with any rows and scales" (lines: List<(Scaling, Point, Row)>) {
  var written: List<Written> = [:plain([1, 2, 3], [], Row {}), :rows]
  for (scaling, point, row) in lines { written.extend([:scale(scaling), :plain(point, [], row)]) }
  expect records_come_back(RecordCoder.new(), written)
}

test "a setting that's out of range is refused" {
  var writing = RecordCoder.new(), reading = RecordCoder.new(), encoder = Encoder.new()
  (tag, wrong, value) = each(
    (10, 0, 0),
    (-3, 0, 0),
    (scale_tag, 0, 2),
    (scale_tag, 1, 21),
    (scale_tag, 2, 26),
    (scale_tag, 3, 0),
    (scale_tag, 4, -1),
    (scale_tag, 4, 32),
  )
  var parts = Scaling { storage: :hit, column: 0, scale: Scale {} }.parts()
  parts[wrong] = value
  writing.put_kind(edit encoder, :setting)
  writing.settings.put(edit encoder, tag)
  writing.scalings.put(edit encoder, [0; scaling_parts], parts)
  coded = encoder.finish()
  var decoder = Decoder.new(coded)
  expect reading.get(edit decoder) fails :bad_record
}
