part of range_coder

// Decisions that may follow, however many.
spec data Script { decisions: List<Decision> }

// Between decisions, every settled byte has been taken.
spec fn Interval.is_open(self) -> Bool { @low < @high and not @has_settled_byte() }

spec fn Interval.narrowed(self, decision: Decision) -> Interval {
  var narrowed = self
  narrowed.narrow(@middle(decision.chance), decision.bit)
  narrowed
}

spec fn Interval.shifted(self) -> Interval {
  Interval { low: @low <<% 8, high: (@high <<% 8) | 0xff }
}

// The bytes that an encoder with this interval has yet to write, if it's given these decisions.
spec fn code_of(interval: Interval, decisions: [Decision]) -> [u8] {
  decreases (decisions.size, (1 << 65) + interval.low - interval.high)

  if interval.low <= interval.high and interval.has_settled_byte() {
    proof shift_widens(interval)
    return [u8(interval.low >> 56)] + code_of(interval.shifted(), decisions)
  }

  if decisions.size == 0 { return interval.low.be_bytes() }
  code_of(interval.narrowed(decisions[0]), decisions[1..])
}

proof fn shift_widens(interval: Interval) {
  require interval.low <= interval.high, interval.has_settled_byte()
  claim Int(interval.shifted().high) - interval.shifted().low > Int(interval.high) - interval.low

  prove interval.low >> 56 == interval.high >> 56
}

proof fn middle_is_inside(interval: Interval, chance: Chance) {
  require interval.low < interval.high
  claim interval.low <= interval.middle(chance) < interval.high
}

// The first eight bytes, as a number.
spec fn front(code: [u8]) -> Int {
  require code.size >= 8

  (Int(code[0]) << 56)
    + (Int(code[1]) << 48)
    + (Int(code[2]) << 40)
    + (Int(code[3]) << 32)
    + (Int(code[4]) << 24)
    + (Int(code[5]) << 16)
    + (Int(code[6]) << 8)
    + code[7]
}

// Whatever is decided later, the code stays inside the interval.
proof fn code_is_inside(interval: Interval, decisions: [Decision]) {
  require interval.low <= interval.high
  decreases (decisions.size, (1 << 65) + interval.low - interval.high)
  claim code_of(interval, decisions).size >= 8
  claim interval.low <= front(code_of(interval, decisions)) <= interval.high

  if interval.has_settled_byte() {
    shift_widens(interval)
    code_is_inside(interval.shifted(), decisions)
    rest = code_of(interval.shifted(), decisions)
    prove front(code_of(interval, decisions)) == (Int(interval.low >> 56) << 56) + front(rest) / 256
  } else if decisions.size > 0 {
    middle_is_inside(interval, decisions[0].chance)
    code_is_inside(interval.narrowed(decisions[0]), decisions[1..])
  }
}

// So its side of the middle tells the first decision.
proof fn first_is_decided(interval: Interval, decisions: [Decision]) {
  require interval.is_open(), decisions.size > 0

  spec narrowed = interval.narrowed(decisions[0])
  spec code = code_of(interval, decisions)
  claim narrowed.low <= narrowed.high and code == code_of(narrowed, decisions[1..])
  claim code.size >= 8 and decisions[0].bit == (front(code) <= interval.middle(decisions[0].chance))

  code_is_inside(narrowed, decisions[1..])
}

// The input from the eight bytes in `value` on.
spec fn Decoder.unread(self) -> [u8] {
  if 8 <= @at <= @input.size { @input[@at - 8..] } else { [] }
}

spec fn Decoder.is_reading(self, code: [u8]) -> Bool {
  not @has_overrun and @unread() == code and code.size >= 8 and @value == front(code)
}

// These let the other coders' proofs read a run of decisions a part at a time.

pub proof fn expects_first_part(decoder: Decoder, first: [Decision], second: [Decision]) {
  about decoder.expects(first + second)
  claim if decoder.expects(first + second) { decoder.expects(first) }
}

pub proof fn expects_second_part(
  before: Decoder,
  now: Decoder,
  first: [Decision],
  second: [Decision],
) {
  about before.expects(first + second), now.has_read(first, before)
  claim if before.expects(first + second) and now.has_read(first, before) { now.expects(second) }
}

pub proof fn has_read_both(
  before: Decoder,
  between: Decoder,
  now: Decoder,
  first: [Decision],
  second: [Decision],
) {
  about between.has_read(first, before), now.has_read(second, between)
  claim if between.has_read(first, before) and now.has_read(second, between) {
    now.has_read(first + second, before)
  }
}

pub proof fn begins_partway(decoder: Decoder, whole: [Decision]) {
  about decoder.is_partway(whole, whole, decoder)
  claim if decoder.expects(whole) { decoder.is_partway(whole, whole, decoder) }
}

pub proof fn expects_the_rest(before: Decoder, now: Decoder, rest: [Decision], whole: [Decision]) {
  about now.is_partway(rest, whole, before)
  claim if now.is_partway(rest, whole, before) { now.expects(rest) }
  claim if now.is_partway(rest, whole, before) and before.expects(whole) and rest.size == 0 {
    now.has_read(whole, before)
  }
}

pub proof fn goes_further(
  before: Decoder,
  between: Decoder,
  now: Decoder,
  first: [Decision],
  second: [Decision],
  whole: [Decision],
) {
  about between.is_partway(first + second, whole, before), now.has_read(first, between)
  claim if between.is_partway(first + second, whole, before) and now.has_read(first, between) {
    now.is_partway(second, whole, before)
  }
}
