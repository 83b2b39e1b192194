import random

fn encode(bits: [Bool]) -> List<u8> {
  var encoder = Encoder.new(), odds = Odds.new()
  for bit in bits { encoder.put(edit odds, bit) }
  encoder.finish()
}

fn expect_round_trip(bits: [Bool]) {
  coded = encode(bits)
  var decoder = Decoder.new(coded), odds = Odds.new()
  for bit in bits { expect decoder.get(edit odds) == bit }
  expect decoder.is_at_end()
}

test "decisions come back, at any odds" (decisions: List<(Chance, Bool)>) {
  var encoder = Encoder.new()
  for (chance, bit) in decisions { encoder.put_with(chance, bit) }
  coded = encoder.finish()
  var decoder = Decoder.new(coded)
  for (chance, bit) in decisions { expect decoder.get_with(chance) == bit }
  expect decoder.is_at_end()
}

test "a biased coin costs little more than its entropy" {
  chance = each(0.001, 0.1, 0.5, 0.97)
  var rng = random.new(1)
  bits = List.filled_by(50_000, _ => rng.chance(chance))
  entropy = -chance * chance.log2() - (1.0 - chance) * (1.0 - chance).log2()
  expect F64(8 * encode(bits).size) < 50_000.0 * (entropy + 0.01)
  expect_round_trip(bits)
}

test "a surprise after a long run comes back" {
  usual = each(false, true)
  expect_round_trip(List.filled(10_000, usual) + [not usual, usual])
}

// Choosing whichever half holds the midpoint keeps any byte from settling until the interval has
// shrunk to almost nothing.
test "decisions come back when the interval straddles a byte's boundary" {
  var encoder = Encoder.new(), bits = List<Bool>()
  for _ in 0..200 {
    bit = encoder.interval.middle(certainty / 3) >= 1 << 63
    encoder.put_with(certainty / 3, bit)
    bits.push(bit)
  }

  coded = encoder.finish()
  var decoder = Decoder.new(coded)
  for bit in bits { expect decoder.get_with(certainty / 3) == bit }
}

test "a decoder says when its input was too short" {
  coded = encode([true, false, true])
  expect Decoder.new(coded[..7]).has_overrun
}
