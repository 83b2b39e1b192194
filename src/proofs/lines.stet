part of lines

spec fn digit_byte(number: Int) -> u8 { u8(number.floor_mod(10)) + '0' }

// Returns `digits` with this many zeros after it.
spec fn scaled(digits: Int, zeros: Int) -> Int {
  claim (result > 0) == (digits > 0) and (result < 0) == (digits < 0)

  if zeros <= 0 { digits } else { 10 * scaled(digits, zeros - 1) }
}

// As in "150".
spec fn whole_part(number: Int) -> [u8] {
  if number < 10 { [digit_byte(number)] } else { whole_part(number / 10) + [digit_byte(number)] }
}

// As in "1.50", or "150." for no places.
spec fn with_point(number: Int, places: Int) -> [u8] {
  if places <= 0 { return whole_part(number) + ['.'] }
  with_point(number / 10, places - 1) + [digit_byte(number)]
}

spec fn spelled(number: Int, places: Int) -> [u8] {
  if places <= 0 { whole_part(number) } else { with_point(number, places) }
}

// Trailing zeros are dropped or added, so as to come as near as possible to `fewest` places.
spec fn printed_units(units: Int, places: Int, fewest: Int) -> [u8] {
  decreases places - fewest

  if places > fewest and units % 10 == 0 { return printed_units(units / 10, places - 1, fewest) }
  spelled(scaled(units, fewest - places), max(places, fewest))
}

spec fn printed(coordinate: Int, places: Int, fewest: Int) -> [u8] {
  opaque

  unsigned = printed_units(coordinate.abs(), places, fewest)
  if coordinate < 0 { ['-'] + unsigned } else { unsigned }
}

pub spec fn Figure.spelling(self) -> [u8] {
  opaque

  (if @is_negative { ['-'] } else { [] }) + printed(@digits, @needed, @shown)
}

pub spec fn letters_in(pattern: [u8]) -> Int { pattern.count(byte => byte is 'a'..='z') }

// The size of the shortest start of the pattern that has three letters, or else of all of it.
pub spec fn end_of_point(pattern: [u8]) -> Int {
  claim 0 <= result <= pattern.size
  claim letters_in(pattern[..result]) == min(letters_in(pattern), 3)
  claim result == 0 or letters_in(pattern[..result - 1]) < 3

  if pattern.size == 0 { return 0 }
  before = pattern[..pattern.size - 1]
  if letters_in(before) >= 3 { end_of_point(before) } else { pattern.size }
}

// The line that a pattern and a point stand for.
pub spec fn joined(pattern: [u8], point: Point, places: Places) -> [u8] {
  last = pattern.last() else return []
  before = pattern[..pattern.size - 1]
  axis = letters_in(before)
  joined(before, point, places)
    + if axis < 3 and last is 'a'..='z' { printed(point[axis], places, last - 'a') } else { [last] }
}

// Whether the line has only separators after `from`, and then this numeral.
spec fn Numeral.is_written_in(self, line: [u8], from: Int) -> Bool {
  first = @start + Int(@is_negative)
  0 <= from <= @start
    and first < @end <= line.size
    and @digits >= 0
    and @needed <= @shown
    and (@needed == 0 or @digits % 10 != 0)
    and (every at in from..@start { line[at] is not 'a'..='z' })
    and (not @is_negative or line[@start] == '-')
    and line[first..@end] == spelled(scaled(@digits, @shown - @needed), @shown)
}

spec fn are_written_in(numerals: [Numeral; 3], line: [u8]) -> Bool {
  every axis in 0..3 {
    numerals[axis].is_written_in(line, if axis == 0 { 0 } else { numerals[axis - 1].end })
  }
}

spec fn Numeral.has_value(self, coordinate: Int, places: Places) -> Bool {
  units = scaled(@digits, places - @needed)
  @needed <= places and coordinate == if @is_negative { -units } else { units }
}

// What a pattern keeps in front of a numeral's letter.
spec fn kept_before(numeral: Numeral, line: [u8], from: Int) -> [u8] {
  require 0 <= from <= numeral.start <= line.size

  line[from..numeral.start] + if numeral.is_negative and numeral.digits == 0 { ['-'] } else { [] }
}

proof fn scales_twice(digits: Int, first: Int, second: Int) {
  require first >= 0, second >= 0
  claim scaled(scaled(digits, first), second) == scaled(digits, first + second)
}

proof fn pads_with_zeros(number: Int, places: Int, zeros: Int) {
  require number >= 0, places >= 0, zeros >= 0
  claim with_point(scaled(number, zeros), places + zeros)
    == with_point(number, places) + repeated_byte('0', zeros)

  if zeros > 0 { pads_with_zeros(number, places, zeros - 1) }
}

proof fn drops_zeros(digits: Int, needed: Int, zeros: Int, fewest: Int) {
  require digits >= 0, needed >= 0, zeros >= 0, fewest >= 0, needed == 0 or digits % 10 != 0

  spec shown = max(needed, fewest)
  claim printed_units(scaled(digits, zeros), needed + zeros, fewest)
    == spelled(scaled(digits, shown - needed), shown)

  if needed + zeros <= fewest {
    scales_twice(digits, zeros, fewest - needed - zeros)
  } else if zeros > 0 {
    drops_zeros(digits, needed, zeros - 1, fewest)
  }
}

proof fn prints_as_written(
  numeral: Numeral,
  line: [u8],
  from: Int,
  coordinate: Int,
  places: Places,
  fewest: ShownPlaces,
) {
  require numeral.is_written_in(line, from), numeral.has_value(coordinate, places)
  require numeral.shown == max(numeral.needed, fewest)

  spec kept = kept_before(numeral, line, from)
  claim kept + printed(coordinate, places, fewest) == line[from..numeral.end]
  claim letters_in(kept) == 0 and kept.size < numeral.end - from

  drops_zeros(numeral.digits, numeral.needed, places - numeral.needed, fewest)
}

proof fn keeps_other_bytes(pattern: [u8], more: [u8], point: Point, places: Places) {
  require letters_in(pattern) >= 3 or letters_in(more) == 0
  decreases more.size
  claim joined(pattern + more, point, places) == joined(pattern, point, places) + more

  if more.size > 0 {
    keeps_other_bytes(pattern, more[..more.size - 1], point, places)
  }
}

proof fn adds_a_coordinate(
  pattern: [u8],
  kept: [u8],
  fewest: ShownPlaces,
  point: Point,
  places: Places,
) {
  require letters_in(pattern) < 3, letters_in(kept) == 0

  spec longer = pattern + kept + [u8(fewest) + 'a']
  claim letters_in(longer) == letters_in(pattern) + 1
  claim joined(longer, point, places)
    == joined(pattern, point, places) + (kept + printed(point[letters_in(pattern)], places, fewest))

  keeps_other_bytes(pattern, kept, point, places)
}

// What follows z is only text, and may be swapped for any other.
pub proof fn ends_with_z(pattern: [u8], other: [u8], point: Point, places: Places) {
  require letters_in(pattern) >= 3

  spec end = end_of_point(pattern)
  claim end_of_point(pattern[..end] + other) == end
  claim joined(pattern, point, places) == joined(pattern[..end], point, places) + pattern[end..]
}
