// Turns a further number into a level, which is what's predicted, and a level back into a field.
//
// The way back is only a guess, which the coder corrects. So a style that's wrong only costs bytes.

import ./figures { Digits, Figure, ShownPlaces }
import ./lines { Coordinate, max_coordinate }
import ./rows { ByteCount, Field }

pub type Level = Coordinate

// A step is a count of units, with this many bits of fraction.
const step_bits = 24
pub const whole_step = 1 << step_bits
pub type Step = Int where whole_step <= it <= 1 << 60

// A count of significant digits.
pub type Precision = Int where 1 <= it <= 15

// The decimal place of the last of these significant digits.
pub fn last_place(figure: Figure, precision: Precision) -> Int {
  figure.needed + precision - figure.digit_count()
}

// A column's unit is the last of this many decimal places, and its levels are a step apart. An
// intensity that was divided by 4,095 and written to six places has a step of 244.2 units.
pub data Scale {
  places: ShownPlaces = 0,
  step: Step = whole_step,
  has_codes: Bool = false,  // If so, a level is a place in the list of the values that were seen.
  precision: Precision? = none,  // What the numbers were rounded to, as by C's %g.
}

pub const code_count = 16

// Returns none if the figure has too many places for the scale, or too many digits.
pub fn Scale.units_of(self, figure: Figure) -> Coordinate? { figure.in_units(@places) }

// Returns the nearest level.
pub fn Scale.level_near(self, units: Coordinate) -> Level {
  if @step == whole_step { return units }

  level = min((i128(units.abs()) * whole_step + @step / 2) / @step, max_coordinate)
  if units < 0 { -Int(level) } else { Int(level) }
}

// Rounds to the nearest units that a figure could have.
pub fn Scale.units_at(self, level: Level) -> Coordinate {
  exact = i128(level.abs()) * @step
  nearest = match @precision {
    some(digits) => rounded(exact, digits)
    none => (exact + whole_step / 2) >> step_bits
  }

  units = min(nearest, max_coordinate)
  if level < 0 { -Int(units) } else { Int(units) }
}

// Returns whole units, with no more significant digits than these. A tie goes to the even digit.
fn rounded(exact: i128, digits: Precision) -> i128 {
  require 0 <= exact < 1 << 112
  claim result >= 0

  var grain = i128(1), rest = min(exact >> step_bits, max_coordinate)
  limit = 10.pow(digits)
  for done in 0..15 {
    invariant 1 <= grain <= 1 << (4 * done) and 0 <= rest <= max_coordinate

    if rest < limit { break }

    rest /= 10
    grain *= 10
  }

  left_over = exact - rest * grain * whole_step
  goes_up = 2 * left_over + rest % 2 > grain * whole_step
  (rest + Int(goes_up)) * grain
}

// How a column's last number was written.
pub type Style {
  pub readonly scale: Scale = Scale {},
  fewest_shown: ShownPlaces = 0,
  gap: ByteCount = 0,
  padding: ByteCount = 0,

  // If the numbers line up on the right, each is padded to this size.
  width: ByteCount? = none,
  last: Figure = Figure { is_negative: false, digits: 0, needed: 0, shown: 0 },

  // A new code takes the place of the oldest. Zero is known from the start.
  codes: [Coordinate; code_count] = [0; code_count],
  oldest_code: Int where 0 <= it < code_count = 1,
}

pub fn Style.new(scale: Scale) -> Style { Style { scale } }

pub fn Style.level_of(self, figure: Figure) -> Level? {
  units = try @scale.units_of(figure)
  if @scale.has_codes { @codes.find(units) else @oldest_code } else { @scale.level_near(units) }
}

// Returns how the column would be expected to write this level.
pub fn Style.field_at(self, level: Level) -> Field {
  units = if @scale.has_codes {
    @codes[level.floor_mod(code_count)]
  } else {
    @scale.units_at(level)
  }

  var digits: Digits = units.abs(), needed = @scale.places
  while needed > 0 and digits % 10 == 0 {
    digits /= 10
    needed -= 1
  }

  var figure = Figure { is_negative: units < 0, digits, needed, shown: needed }
  figure.shown = @places_shown(figure)
  padding = if @width is some(width) {
    u16(max(width - figure.printed_size(), 0))
  } else {
    @padding
  }

  Field { gap: @gap, padding, figure }
}

// Zeros that are kept only go as far as the last significant digit.
inline fn Style.places_shown(self, figure: Figure) -> ShownPlaces {
  precision = @scale.precision else return max(figure.needed, @fewest_shown)
  u8(max(Int(figure.needed), min(Int(@fewest_shown), last_place(figure, precision))))
}

// Takes in a field, and what `field_at` had made of its level.
pub fn Style.learn(edit self, field: Field, expected: Field) {
  figure = field.figure
  if figure.shown != @places_shown(figure) { @fewest_shown = figure.shown }
  if field.padding != expected.padding {
    width = field.padding + figure.printed_size()
    @width = if width == @padding + @last.printed_size() { ByteCount.of(width) } else { none }
  }

  if @scale.has_codes and @scale.units_of(figure) is some(units) and not @codes.has(units) {
    @codes[@oldest_code] = units
    @oldest_code = (@oldest_code + 1) % code_count
  }

  @gap = field.gap
  @padding = field.padding
  @last = figure
}
