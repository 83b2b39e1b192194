import random

// Returns the size in bytes.
fn expect_round_trip(numbers: [Number]) -> Size {
  var encoder = Encoder.new(), writing = NumberCoder.new()
  for number in numbers { writing.put(edit encoder, number) }
  coded = encoder.finish()

  var decoder = Decoder.new(coded), reading = NumberCoder.new()
  for number in numbers { expect reading.get(edit decoder) == number }
  expect decoder.is_at_end()
  coded.size
}

test "numbers come back" (numbers: List<Number>) { _ = expect_round_trip(numbers) }

test "the ends of every width come back" {
  for width in 1..=max_width {
    smallest = 1 << (width - 1)
    largest = (1 << width) - 1
    _ = expect_round_trip([smallest, -smallest, largest, -largest])
  }
}

test "noise costs little more than its entropy" {
  var rng = random.new(1)
  noise: List<Number> =
    List.filled_by(8000, _ => (4.0 * rng.normal()).round().to_int_clamped(-99, 99))
  expect expect_round_trip(noise) < 4150  // The entropy is 4.05 bits each, or 4,050 bytes.
}
