// A binary range coder, which spends less than a bit on a decision that it can guess.
//
// Both sides keep an interval. Each decision narrows it in proportion to its odds, and a byte is
// written, or read, as soon as the two ends of the interval begin with the same one.

const chance_bits = 24
const certainty = 1 << chance_bits
const longest_memory = 255

// The nth outcome moves the odds by 1 / (n + 2), so they start as a plain average.
const learning_rates: [u16; longest_memory + 1] = rates_by_count()

fn rates_by_count() -> [u16; longest_memory + 1] {
  var rates = [u16(0); longest_memory + 1]
  for seen in 0..=longest_memory { rates[seen] = u16(65536 / (seen + 2)) }
  rates
}

type Chance = u32 where 0 < it < certainty

// How likely one kind of decision is to be true, going by its earlier outcomes.
pub type Odds { chance: Chance = certainty / 2, seen: u8 = 0 }

pub fn Odds.new() -> Odds { Odds {} }

inline fn Odds.learn(edit self, bit: Bool) {
  rate = Int(learning_rates[@seen])
  chance = Int(@chance)
  raised = chance + (certainty - chance) * rate / 65536
  lowered = chance - chance * rate / 65536
  @chance = u32(if bit { raised } else { lowered })
  @seen += u8(@seen < longest_memory)
}

type Interval { low: u64 = 0, high: u64 = u64.max_value() }

// Values up to this one mean true.
inline fn Interval.middle(self, chance: Chance) -> u64 {
  @low +% ((@high -% @low) >> chance_bits) *% u64(chance)
}

inline fn Interval.narrow(edit self, middle: u64, bit: Bool) {
  @low = if bit { @low } else { middle +% 1 }
  @high = if bit { middle } else { @high }
}

inline fn Interval.has_settled_byte(self) -> Bool { (@low ^ @high) >> 56 == 0 }

inline fn Interval.take_byte(edit self) -> u8 {
  byte = u8(@low >> 56)
  @low = @low <<% 8
  @high = (@high <<% 8) | 0xff
  byte
}

pub type Encoder { interval: Interval = Interval {}, output: List<u8> = [] }

pub fn Encoder.new() -> Encoder { Encoder {} }

pub fn Encoder.size(self) -> Size { @output.size }

pub inline fn Encoder.put(edit self, edit odds: Odds, bit: Bool) {
  @put_with(odds.chance, bit)
  odds.learn(bit)
}

// Spends one whole bit, on a decision that can't be guessed.
pub fn Encoder.put_even(edit self, bit: Bool) { @put_with(certainty / 2, bit) }

inline fn Encoder.put_with(edit self, chance: Chance, bit: Bool) {
  @interval.narrow(@interval.middle(chance), bit)
  while @interval.has_settled_byte() { @output.push(@interval.take_byte()) }
}

pub fn Encoder.finish(take self) -> List<u8> {
  var output = take @output
  output.put_be64(@interval.low)
  output
}

// Past the end of its input, a decoder reads zeros. Its caller has to ask `has_overrun`.
pub type Decoder {
  input: [u8],
  interval: Interval = Interval {},
  value: u64 = 0,
  at: Size = 0,
  pub readonly has_overrun: Bool = false,
}

pub fn Decoder.new(input: [u8]) -> Decoder {
  var decoder = Decoder { input }
  for _ in 0..8 { decoder.read_byte() }
  decoder
}

// After the encoder's last decision, this is true.
pub fn Decoder.is_at_end(self) -> Bool { @at == @input.size and not @has_overrun }

pub inline fn Decoder.get(edit self, edit odds: Odds) -> Bool {
  bit = @get_with(odds.chance)
  odds.learn(bit)
  bit
}

pub fn Decoder.get_even(edit self) -> Bool { @get_with(certainty / 2) }

inline fn Decoder.get_with(edit self, chance: Chance) -> Bool {
  middle = @interval.middle(chance)
  bit = @value <= middle
  @interval.narrow(middle, bit)
  while @interval.has_settled_byte() {
    _ = @interval.take_byte()
    @read_byte()
  }

  bit
}

inline fn Decoder.read_byte(edit self) {
  @value = @value <<% 8
  if @at < @input.size {
    @value |= u64(@input[@at])
    @at += 1
  } else {
    @has_overrun = true
  }
}
