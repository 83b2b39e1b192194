import random

// Returns the size in bytes.
fn expect_round_trip(scale: Scale, cells: [(Clue, Cell)]) -> Size {
  var encoder = Encoder.new(), writing = ColumnCoder.new(), reading = ColumnCoder.new()
  writing.set_scale(scale, 256)
  for (clue, cell) in cells { writing.put(edit encoder, clue, cell) }
  coded = encoder.finish()

  var decoder = Decoder.new(coded)
  reading.set_scale(scale, 256)
  for (clue, cell) in cells { expect reading.get(edit decoder, clue) == cell }
  expect decoder.is_at_end()
  coded.size
}

test "any cells come back, whatever the scale" (scale: Scale, cells: List<(Clue, Cell)>) {
  _ = expect_round_trip(scale, cells)
}

test "a number costs little more than its noise, however it's written" {
  var rng = random.new(1)
  spelling = each("kept", "dropped", "padded")
  cells = List.filled_by(8000, at => {
    fixed = (10.0 + 0.04 * rng.normal()).to_fixed(2)
    text = if spelling == "dropped" { copy fixed.without_trailing_zeros() } else { fixed }
    padding = if spelling == "padded" { 8 - text.size } else { 1 }
    figure = figures.read_figure(text) else panic("{text} is a number")
    indexes = BeamIndexes { index: at % 256, next: (at + 1) % 256 }
    (Clue.beam(indexes), some(Field { gap: 0, padding: u16(padding), figure }))
  })

  // The noise has 4.05 bits, or 4,050 bytes.
  expect expect_round_trip(Scale { places: 2 }, cells) < 4500
}

test "a field with a part that's out of range is refused" {
  var parts: [Part; part_count] = [0; part_count]
  expect field_of(parts) is not none
  (wrong, value) = each((0, 4097), (1, -1), (2, 2), (3, -1), (4, 26), (5, 26))
  parts[wrong] = value

  var encoder = Encoder.new(), writing = ColumnCoder.new(), reading = ColumnCoder.new()
  encoder.put(edit writing.is_number, true)
  writing.put_level(edit encoder, :nothing, writing.trend.forecast(:nothing), 0)
  writing.fields.put(edit encoder, [0; part_count], parts)
  coded = encoder.finish()

  var decoder = Decoder.new(coded)
  expect reading.get(edit decoder, :nothing) fails :bad_record
}
