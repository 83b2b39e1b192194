// Reads and prints numbers exactly as they're written, whether they're coordinates or not.

part proofs/figures

// A number has up to 15 digits, not counting the zeros that lead it or end its decimals.
pub const max_digits = 999_999_999_999_999
pub type Digits = Int where 0 <= it <= max_digits
pub type SignedDigits = Int where -max_digits <= it <= max_digits

// A line's pattern gives a count of places as a letter, from `a` for none to `z` for this many.
pub const max_shown_places = 25
pub type ShownPlaces = u8 where it <= max_shown_places

// A number as it's written. Its size is `digits` / 10 ^ `needed`.
pub data Figure {
  is_negative: Bool,
  digits: Digits,
  needed: ShownPlaces,  // This leaves out trailing zeros.
  shown: ShownPlaces,
}

// A figure, and where it was found.
pub data Located { figure: Figure, start: Size, end: Size }

// Reads the number that begins at `start`, unless printing couldn't give the same text again.
pub inline fn read_at(text: [u8], start: Size) -> Located? {
  proved require start <= text.size
  claim if result is some(found) { found.start == start and found.is_written_in(text) }

  is_negative = text.get(start) == '-'
  first = start + Int(is_negative)
  var at = first, digits = 0
  while at < text.size and text[at].is_digit() {
    invariant first <= at <= text.size and 0 <= digits <= max_digits
    invariant if at == first { digits == 0 }
    invariant if at == first + 1 or (at > first and text[first] != '0') {
      text[first..at] == whole_part(digits) and (digits > 0 or text[first] == '0')
    }

    digits = 10 * digits + Int(text[at] - '0')
    if digits > max_digits { return none }
    at += 1
  }

  if at == first or (at > first + 1 and text[first] == '0') { return none }

  var shown = 0, needed = 0
  if at + 1 < text.size and text[at] == '.' and text[at + 1].is_digit() {
    at += 1
    while at < text.size and text[at].is_digit() {
      invariant first < at <= text.size and 0 <= digits <= max_digits and 0 <= needed <= shown < at
      invariant needed == 0 or digits % 10 != 0
      invariant text[first..at] == with_point(scaled(digits, shown - needed), shown)

      shown += 1
      if text[at] != '0' {
        digits = try with_zeros(digits, shown - needed)
        digits += Int(text[at] - '0')
        needed = shown
      }

      at += 1
    }
  }

  if shown > max_shown_places { return none }
  figure = Figure { is_negative, digits, needed: u8(needed), shown: u8(shown) }
  Located { figure, start, end: at }
}

// Returns none unless the whole field is a number, which printing would spell the same way.
pub fn read_figure(field: [u8]) -> Figure? {
  claim if result is some(figure) { figure.spelling() == field and field.size > 0 }

  found = try read_at(field, 0)
  if found.end < field.size { none } else { found.figure }
}

// Returns how many of the last of these places it is, unless it needs more places or digits.
pub inline fn Figure.in_units(self, places: ShownPlaces) -> SignedDigits? {
  claim if result is some(units) { @has_value(units, places) }

  if @needed > places { return none }
  units = try with_zeros(@digits, places - @needed)
  if @is_negative { -units } else { units }
}

inline fn with_zeros(digits: Int, count: Int) -> SignedDigits? {
  proved require 0 <= digits <= max_digits and count >= 0
  claim if result is some(units) { units == scaled(digits, count) }

  var units = digits
  for done in 0..count {
    invariant units == scaled(digits, done) and units <= max_digits

    units *= 10
    if units > max_digits { return none }
  }

  units
}

// How many significant digits it has. Zero has one.
pub fn Figure.digit_count(self) -> Int {
  claim 0 < result <= 19

  max(@digits, 1).ilog10() + 1
}

// How many bytes it takes to print.
pub fn Figure.printed_size(self) -> Int {
  claim 0 < result <= 64

  fraction = if @shown > 0 { 1 + Int(@shown) } else { 0 }
  Int(@is_negative) + max(@digit_count() - @needed, 1) + fraction
}

pub fn Figure.print(self, edit output: List<u8>) {
  claim output == old output + @spelling()

  if @is_negative { output.push('-') }
  print_decimal(@digits, @needed, @shown, edit output)
}

// Appends `units` / 10 ^ `places`. Zeros that end it are dropped or added, so as to come as near as
// possible to `fewest_shown` places.
pub fn print_decimal(
  units: SignedDigits,
  places: ShownPlaces,
  fewest_shown: ShownPlaces,
  edit output: List<u8>,
) {
  spec unsigned = printed_units(units.abs(), places, fewest_shown)
  claim output == old output + printed(units, places, fewest_shown)

  var rest = u64(units.abs()), shown: Int = places
  while shown > fewest_shown and rest % 10 == 0 {
    invariant printed_units(rest, shown, fewest_shown) == unsigned
      and rest <= max_digits
      and 0 <= shown <= places

    rest /= 10
    shown -= 1
  }

  // The digits are written backward, from the end of the buffer.
  var buffer = [u8('0'); 64], at = 64 - max(fewest_shown - shown, 0) - shown
  proof pads_with_zeros(rest, shown, max(fewest_shown - shown, 0))
  for index in reverse at..at + shown {
    invariant unsigned
      == if at < 64 { with_point(rest, index - at) + buffer[index..] } else { whole_part(rest) }

    buffer[index] = u8(rest % 10) + '0'
    rest /= 10
  }

  if at < 64 {
    at -= 1
    buffer[at] = '.'
  }

  for done in 0..15 {
    invariant done < 15 and 15 - done <= at <= 64 and rest < 10.power(15 - done)
    invariant unsigned == whole_part(rest) + buffer[at..]

    at -= 1
    buffer[at] = u8(rest % 10) + '0'
    rest /= 10
    if rest == 0 { break }
  }

  if units < 0 { output.push('-') }
  output.extend(buffer[at..])
}
