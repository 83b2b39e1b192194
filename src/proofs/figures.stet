part of figures

spec fn digit_byte(number: Int) -> u8 { u8(number.floor_mod(10)) + '0' }

// Returns `digits` with this many zeros after it.
spec fn scaled(digits: Int, zeros: Int) -> Int {
  claim (result > 0) == (digits > 0) and (result < 0) == (digits < 0)

  if zeros <= 0 { digits } else { 10 * scaled(digits, zeros - 1) }
}

// As in "150".
spec fn whole_part(number: Int) -> [u8] {
  if number < 10 { [digit_byte(number)] } else { whole_part(number / 10) + [digit_byte(number)] }
}

// As in "1.50", or "150." for no places.
spec fn with_point(number: Int, places: Int) -> [u8] {
  if places <= 0 { return whole_part(number) + ['.'] }
  with_point(number / 10, places - 1) + [digit_byte(number)]
}

spec fn spelled(number: Int, places: Int) -> [u8] {
  if places <= 0 { whole_part(number) } else { with_point(number, places) }
}

// Trailing zeros are dropped or added, so as to come as near as possible to `fewest` places.
spec fn printed_units(units: Int, places: Int, fewest: Int) -> [u8] {
  decreases places - fewest

  if places > fewest and units % 10 == 0 { return printed_units(units / 10, places - 1, fewest) }
  spelled(scaled(units, fewest - places), max(places, fewest))
}

pub spec fn printed(units: Int, places: Int, fewest: Int) -> [u8] {
  opaque

  unsigned = printed_units(units.abs(), places, fewest)
  if units < 0 { ['-'] + unsigned } else { unsigned }
}

pub spec fn Figure.spelling(self) -> [u8] {
  opaque

  (if @is_negative { ['-'] } else { [] }) + printed(@digits, @needed, @shown)
}

// Whether the text has this figure between its start and its end.
pub spec fn Located.is_written_in(self, text: [u8]) -> Bool {
  Figure { is_negative, digits, needed, shown } = @figure
  first = @start + Int(is_negative)
  first < @end <= text.size
    and needed <= shown
    and (needed == 0 or digits % 10 != 0)
    and (not is_negative or text[@start] == '-')
    and text[first..@end] == spelled(scaled(digits, shown - needed), shown)
}

pub spec fn Figure.has_value(self, units: Int, places: Int) -> Bool {
  size = scaled(@digits, places - @needed)
  @needed <= places and units == if @is_negative { -size } else { size }
}

proof fn scales_twice(digits: Int, first: Int, second: Int) {
  require first >= 0, second >= 0
  claim scaled(scaled(digits, first), second) == scaled(digits, first + second)
}

proof fn pads_with_zeros(number: Int, places: Int, zeros: Int) {
  require number >= 0, places >= 0, zeros >= 0
  claim with_point(scaled(number, zeros), places + zeros)
    == with_point(number, places) + repeated_byte('0', zeros)

  if zeros > 0 { pads_with_zeros(number, places, zeros - 1) }
}

pub proof fn drops_zeros(digits: Int, needed: Int, zeros: Int, fewest: Int) {
  require digits >= 0, needed >= 0, zeros >= 0, fewest >= 0, needed == 0 or digits % 10 != 0

  spec shown = max(needed, fewest)
  claim printed_units(scaled(digits, zeros), needed + zeros, fewest)
    == spelled(scaled(digits, shown - needed), shown)

  if needed + zeros <= fewest {
    scales_twice(digits, zeros, fewest - needed - zeros)
  } else if zeros > 0 {
    drops_zeros(digits, needed, zeros - 1, fewest)
  }
}
