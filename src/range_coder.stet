// A binary range coder, which spends less than a bit on a decision that it can guess.
//
// Both sides keep an interval. Each decision narrows it in proportion to its odds, and a byte is
// written, or read, as soon as the two ends of the interval begin with the same one.

part proofs/range_coder

const chance_bits = 24
const certainty = 1 << chance_bits
const longest_memory = 255

// The nth outcome moves the odds by 1 / (n + 2), so they start as a plain average.
const learning_rates: [u16; longest_memory + 1] = rates_by_count()

fn rates_by_count() -> [u16; longest_memory + 1] {
  var rates = [u16(0); longest_memory + 1]
  for seen in 0..=longest_memory { rates[seen] = u16(65536 / (seen + 2)) }
  rates
}

type Chance = u32 where 0 < it < certainty

pub data Decision { chance: Chance, bit: Bool }

// What coding a value comes to: some decisions, and a coder that has learned from them.
pub spec data Coded<T> { decisions: List<Decision>, coder: T }

// How likely one kind of decision is to be true, going by its earlier outcomes.
pub type Odds { chance: Chance = certainty / 2, seen: u8 = 0 }

pub fn Odds.new() -> Odds { Odds {} }

pub spec fn Odds.decision(self, bit: Bool) -> Decision { Decision { chance: @chance, bit } }

pub spec fn even_decision(bit: Bool) -> Decision { Decision { chance: certainty / 2, bit } }

pub spec fn Odds.after(self, bit: Bool) -> Odds {
  opaque

  var odds = self
  odds.learn(bit)
  odds
}

inline fn Odds.learn(edit self, bit: Bool) {
  rate = Int(learning_rates[@seen])
  chance = Int(@chance)
  raised = chance + (certainty - chance) * rate / 65536
  lowered = chance - chance * rate / 65536
  @chance = u32(if bit { raised } else { lowered })
  @seen += u8(@seen < longest_memory)
}

type Interval { low: u64 = 0, high: u64 = u64.max_value() }

// Values up to this one mean true.
inline fn Interval.middle(self, chance: Chance) -> u64 {
  @low +% ((@high -% @low) >> chance_bits) *% u64(chance)
}

inline fn Interval.narrow(edit self, middle: u64, bit: Bool) {
  @low = if bit { @low } else { middle +% 1 }
  @high = if bit { middle } else { @high }
}

inline fn Interval.has_settled_byte(self) -> Bool { (@low ^ @high) >> 56 == 0 }

inline fn Interval.take_byte(edit self) -> u8 {
  byte = u8(@low >> 56)
  @low = @low <<% 8
  @high = (@high <<% 8) | 0xff
  byte
}

// The payload that stands for these decisions.
pub spec fn payload_of(decisions: [Decision]) -> [u8] { code_of(Interval {}, decisions) }

pub type Encoder {
  interval: Interval = Interval {},
  output: List<u8> = [],
  pub readonly decisions: ProofOnly<List<Decision>> = proof_only([]),
}
  claim @interval.is_open()
  claim every rest: Script {
    payload_of(@decisions + rest.decisions) == @output + code_of(@interval, rest.decisions)
  }

pub fn Encoder.new() -> Encoder {
  claim result.decisions.size == 0

  Encoder {}
}

pub fn Encoder.size(self) -> Size { @output.size }

pub inline fn Encoder.put(edit self, edit odds: Odds, bit: Bool) {
  claim @decisions == old @decisions + [(old odds).decision(bit)] and odds == (old odds).after(bit)

  @put_with(odds.chance, bit)
  odds.learn(bit)
}

// Spends one whole bit, on a decision that can't be guessed.
pub fn Encoder.put_even(edit self, bit: Bool) {
  claim @decisions == old @decisions + [even_decision(bit)]

  @put_with(certainty / 2, bit)
}

inline fn Encoder.put_with(edit self, chance: Chance, bit: Bool) {
  claim @decisions == old @decisions + [Decision { chance, bit }]

  @interval.narrow(@interval.middle(chance), bit)
  spec narrowed = @interval
  while @interval.has_settled_byte() {
    invariant @interval.low <= @interval.high
    invariant every rest: Script {
      old @output + code_of(narrowed, rest.decisions)
        == @output + code_of(@interval, rest.decisions)
    }

    @output.push(@interval.take_byte())
  }

  @decisions = proof_only(@decisions + [Decision { chance, bit }])
  prove every rest: Script {
    payload_of(@decisions + rest.decisions) == @output + code_of(@interval, rest.decisions)
  } by {
    longer = Script { decisions: [Decision { chance, bit }] + rest.decisions }
    prove payload_of(old @decisions + longer.decisions)
      == old @output + code_of(old @interval, longer.decisions)
    prove code_of(old @interval, longer.decisions) == code_of(narrowed, rest.decisions)
    prove @decisions + rest.decisions == old @decisions + longer.decisions
  }
}

pub fn Encoder.finish(take self) -> List<u8> {
  claim result == payload_of(@decisions)

  prove payload_of(@decisions + Script { decisions: [] }.decisions)
    == @output + code_of(@interval, [])
  var output = take @output
  output.put_be64(@interval.low)
  output
}

// Past the end of its input, a decoder reads zeros. Its caller has to ask `has_overrun`.
pub type Decoder {
  input: [u8],
  interval: Interval = Interval {},
  value: u64 = 0,
  at: Size = 0,
  pub readonly has_overrun: Bool = false,

  // The decisions that a proof supposes are still to come. They don't exist at run time.
  pub readonly expected: ProofOnly<List<Decision>>,
}

// Whether what's left of the input is the code for the expected decisions.
pub spec fn Decoder.is_in_step(self) -> Bool {
  opaque

  @interval.is_open() and @is_reading(code_of(@interval, @expected))
}

// Whether these decisions come next.
pub spec fn Decoder.expects(self, decisions: [Decision]) -> Bool {
  opaque

  @is_in_step() and decisions.is_prefix_of(@expected)
}

// Whether the decoder has gone past just these decisions since it was `before`.
pub spec fn Decoder.has_read(self, decisions: [Decision], before: Decoder) -> Bool {
  opaque

  @is_in_step() and before.expected == decisions + @expected
}

// Whether the decoder began `whole` when it was `before`, and has just `rest` of it left.
pub spec fn Decoder.is_partway(self, rest: [Decision], whole: [Decision], before: Decoder) -> Bool {
  opaque

  @is_in_step()
    and whole.size <= before.expected.size
    and @expected == rest + before.expected[whole.size..]
}

pub fn Decoder.new(input: [u8]) -> Decoder { Decoder.expecting(input, proof_only([])) }

// At run time, this is the same as `new`.
pub fn Decoder.expecting(input: [u8], expected: ProofOnly<List<Decision>>) -> Decoder {
  claim result.expected == expected
  claim if input == payload_of(expected) { result.is_in_step() }

  proof code_is_inside(Interval {}, expected)
  var decoder = Decoder { input, expected }
  for _ in 0..8 { decoder.read_byte() }
  decoder
}

// After the encoder's last decision, this is true.
pub fn Decoder.is_at_end(self) -> Bool {
  claim if @is_in_step() and @expected.size == 0 { result }

  @at == @input.size and not @has_overrun
}

pub inline fn Decoder.get(edit self, edit odds: Odds) -> Bool {
  claim every bit: Bool {
    if (old self).expects([(old odds).decision(bit)]) {
      result == bit and @has_read([(old odds).decision(bit)], old self)
    }
  }

  claim odds == (old odds).after(result)

  bit = @get_with(odds.chance)
  odds.learn(bit)
  bit
}

pub fn Decoder.get_even(edit self) -> Bool {
  claim every bit: Bool {
    if (old self).expects([even_decision(bit)]) {
      result == bit and @has_read([even_decision(bit)], old self)
    }
  }

  @get_with(certainty / 2)
}

inline fn Decoder.get_with(edit self, chance: Chance) -> Bool {
  spec is_expected = (old self).is_in_step()
    and (old self).expected.size > 0
    and (old self).expected[0].chance == chance
  claim if is_expected {
    result == (old @expected)[0].bit and @is_in_step() and @expected == (old @expected)[1..]
  }

  proof if is_expected {
    unfold @is_in_step()
    first_is_decided(@interval, @expected)
  }

  middle = @interval.middle(chance)
  bit = @value <= middle
  @interval.narrow(middle, bit)
  @expected = proof_only(@expected[min(1, @expected.size)..])
  while @interval.has_settled_byte() {
    invariant if is_expected {
      @expected == (old @expected)[1..]
        and @interval.low <= @interval.high
        and @is_reading(code_of(@interval, @expected))
    }

    _ = @interval.take_byte()
    proof if is_expected { code_is_inside(@interval, @expected) }
    @read_byte()
  }

  bit
}

inline fn Decoder.read_byte(edit self) {
  claim if (old self).is_reading((old self).unread()) and old @at < @input.size {
    @is_reading((old self).unread()[1..])
  }

  @value = @value <<% 8
  if @at < @input.size {
    @value |= u64(@input[@at])
    @at += 1
  } else {
    @has_overrun = true
  }
}
