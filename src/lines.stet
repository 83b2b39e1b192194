// Splits a line of text into a point and a pattern, and puts them together again.
//
// A pattern is the line with each of its three coordinates replaced by a letter. The letter gives
// the fewest decimal places to print: `a` is none, `b` is one, and so on. So "1.500 -2.031 0.250\n"
// has the pattern "d d d\n", as nearly every other line of its file does. The minus of "-0.000"
// stays in the pattern, and so does all that follows z. A line with no point is its own pattern.

part proofs/lines

import ./fields
import ./sampling { spread }

pub const max_coordinate = 999_999_999_999_999
const max_places = 9

// A longer line is handled in pieces, so that unpacking needs only a small buffer.
pub const max_line_size = 4096

// A count of units. With three decimal places, 1.5 is 1,500 units.
pub type Coordinate = Int where -max_coordinate <= it <= max_coordinate
pub type Point = [Coordinate; 3]

// How many decimal places one unit stands for.
pub type Places = Int where 0 <= it <= max_places

pub type ShownPlaces = Int where 0 <= it <= 25

const separators = ascii_set(" \t,;+")

// Returns where the line that begins at `start` ends, just after its newline.
pub fn line_end(text: [u8], start: Size) -> Size {
  require start < text.size
  claim start < result <= min(text.size, start + max_line_size)

  rest = text[start..min(start + max_line_size, text.size)]
  start + min(rest.find_or_end('\n') + 1, rest.size)
}

// A number as it's written. Its value is `digits` / 10 ^ `needed`.
data Numeral {
  start: Size,
  end: Size,
  is_negative: Bool,
  digits: Coordinate,
  shown: ShownPlaces,
  needed: ShownPlaces,  // This leaves out trailing zeros.
}

// Reads the number that follows any separators, unless printing couldn't give the same text again.
inline fn read_numeral(line: [u8], from: Size) -> Numeral? {
  proved require from <= line.size
  claim if result is some(numeral) { numeral.is_written_in(line, from) }

  start = line.skip(from, separators)
  is_negative = line.get(start) == '-'
  first = start + Int(is_negative)
  var at = first, digits = 0
  while at < line.size and line[at].is_digit() {
    invariant first <= at <= line.size and 0 <= digits <= max_coordinate
    invariant if at == first { digits == 0 }
    invariant if at == first + 1 or (at > first and line[first] != '0') {
      line[first..at] == whole_part(digits) and (digits > 0 or line[first] == '0')
    }

    digits = 10 * digits + Int(line[at] - '0')
    if digits > max_coordinate { return none }
    at += 1
  }

  if at == first or (at > first + 1 and line[first] == '0') { return none }

  var shown = 0, needed = 0
  if at + 1 < line.size and line[at] == '.' and line[at + 1].is_digit() {
    at += 1
    while at < line.size and line[at].is_digit() {
      invariant first < at <= line.size
        and 0 <= digits <= max_coordinate
        and 0 <= needed <= shown < at
      invariant needed == 0 or digits % 10 != 0
      invariant line[first..at] == with_point(scaled(digits, shown - needed), shown)

      shown += 1
      if line[at] != '0' {
        digits = try with_zeros(digits, shown - needed)
        digits += Int(line[at] - '0')
        needed = shown
      }

      at += 1
    }
  }

  if shown > 25 { return none }
  Numeral { start, end: at, is_negative, digits, shown, needed }
}

pub type Digits = Int where 0 <= it <= max_coordinate
pub type FigurePlaces = u8 where it <= 25

// A number that isn't a coordinate, and so has no unit but its own. Its parts are a Numeral's.
pub data Figure { is_negative: Bool, digits: Digits, needed: FigurePlaces, shown: FigurePlaces }

// Returns none unless the whole field is a number, which printing would spell the same way.
pub fn read_figure(field: [u8]) -> Figure? {
  claim if result is some(figure) { figure.spelling() == field and field.size > 0 }

  numeral = try read_numeral(field, 0)
  if numeral.start > 0 or numeral.end < field.size { return none }

  Numeral { is_negative, digits, needed, shown, .. } = numeral
  Figure { is_negative, digits, needed: u8(needed), shown: u8(shown) }
}

pub fn Figure.print(self, edit output: List<u8>) {
  claim output == old output + @spelling()

  if @is_negative { output.push('-') }
  print_coordinate(@digits, @needed, @shown, edit output)
}

pub inline fn with_zeros(digits: Int, count: Int) -> Coordinate? {
  proved require 0 <= digits <= max_coordinate and count >= 0
  claim if result is some(units) { units == scaled(digits, count) }

  var units = digits
  for done in 0..count {
    invariant units == scaled(digits, done) and units <= max_coordinate

    units *= 10
    if units > max_coordinate { return none }
  }

  units
}

inline fn read_numerals(line: [u8]) -> [Numeral; 3]? {
  claim if result is some(numerals) { are_written_in(numerals, line) }

  x = try read_numeral(line, 0)
  y = try read_numeral(line, x.end)
  z = try read_numeral(line, y.end)
  if y.start == x.end or z.start == y.end { return none }
  [x, y, z]
}

// Returns the fewest places that suit 99% of a sample of the text's points, so that one odd line
// can't make all the others dearer.
pub fn usual_places(text: [u8], skip: fields.Skip = 0) -> Places {
  var counts = [0; max_places + 1], start = 0
  for at in spread(text.size, 2048) {
    if at > start { start = line_end(text, at - 1) }
    if start == text.size { break }

    end = line_end(text, start)
    line = text[start..end]
    if read_numerals(line[fields.lead_end(line, skip)..]) is some([x, y, z]) {
      if Places.of(max(x.needed, max(y.needed, z.needed))) is some(places) { counts[places] += 1 }
    }

    start = end
  }

  for places in 0..max_places {
    if 100 * counts[..places + 1].sum() >= 99 * counts.sum() { return places }
  }

  max_places
}

pub type Splitter {
  pub readonly places: Places,
  // The letters last used. They're kept while they still fit, so that the pattern seldom changes
  // even in a file that drops trailing zeros.
  fewest_shown: [ShownPlaces; 3] = [0; 3],
}

pub fn Splitter.new(places: Places) -> Splitter { Splitter { places } }

// Returns the line's point, if it has one, and sets `pattern`, which is never longer than the line.
pub inline fn Splitter.split(edit self, line: [u8], edit pattern: List<u8>) -> Point? {
  // Joining undoes splitting.
  claim if result is some(point) {
    joined(pattern, point, @places) == line and letters_in(pattern) >= 3
  } else {
    pattern == line
  }

  claim pattern.size <= line.size and @places == old @places

  pattern.clear()
  if read_numerals(line) is some(numerals) and @point_of(numerals) is some(point) {
    var at = 0
    for axis, numeral in numerals {
      invariant at == if axis == 0 { 0 } else { numerals[axis - 1].end }
      invariant @places == old @places and pattern.size <= at <= line.size
      invariant letters_in(pattern) == axis and joined(pattern, point, @places) == line[..at]

      if numeral.shown != max(numeral.needed, @fewest_shown[axis]) {
        @fewest_shown[axis] = numeral.shown
      }

      proof prints_as_written(numeral, line, at, point[axis], @places, @fewest_shown[axis])
      proof adds_a_coordinate(
        pattern,
        kept_before(numeral, line, at),
        @fewest_shown[axis],
        point,
        @places,
      )
      spec before = pattern
      for byte in line[at..numeral.start] { pattern.push(byte) }
      if numeral.is_negative and numeral.digits == 0 { pattern.push('-') }
      prove pattern == before + kept_before(numeral, line, at)
      pattern.push(u8(@fewest_shown[axis]) + 'a')
      at = numeral.end
    }

    proof keeps_other_bytes(pattern, line[at..], point, @places)
    pattern.extend(line[at..])
    return point
  }

  pattern.extend(line)
  none
}

fn Splitter.point_of(self, numerals: [Numeral; 3]) -> Point? {
  proved require every numeral in numerals { numeral.digits >= 0 }
  claim if result is some(point) {
    every axis in 0..3 { numerals[axis].has_value(point[axis], @places) }
  }

  var point: Point = [0; 3]
  for axis, numeral in numerals {
    if numeral.needed > @places { return none }
    units = try with_zeros(numeral.digits, @places - numeral.needed)
    point[axis] = if numeral.is_negative { -units } else { units }
  }

  point
}

// Returns how much of a pattern there is up to and including the letter for z.
pub fn point_end(pattern: [u8]) -> Size {
  claim result == end_of_point(pattern)

  var letters = 0
  for at, byte in pattern {
    invariant letters == letters_in(pattern[..at]) < 3

    letters += Int(byte is 'a'..='z')
    if letters == 3 { return at + 1 }
  }

  pattern.size
}

// Appends the line that was split into this pattern and point.
pub fn join(pattern: [u8], point: Point, places: Places, edit output: List<u8>) {
  claim output == old output + joined(pattern, point, places)

  var axis = 0
  for at, byte in pattern {
    invariant axis == min(letters_in(pattern[..at]), 3)

    // So far, the output is what the pattern's first bytes stand for.
    invariant output == old output + joined(pattern[..at], point, places)

    if axis < 3 and byte is 'a'..='z' {
      print_coordinate(point[axis], places, Int(byte - 'a'), edit output)
      axis += 1
    } else {
      output.push(byte)
    }
  }
}

fn print_coordinate(
  coordinate: Coordinate,
  places: ShownPlaces,
  fewest_shown: ShownPlaces,
  edit output: List<u8>,
) {
  spec unsigned = printed_units(coordinate.abs(), places, fewest_shown)
  claim output == old output + printed(coordinate, places, fewest_shown)

  var rest = u64(coordinate.abs()), shown: Int = places
  while shown > fewest_shown and rest % 10 == 0 {
    invariant printed_units(rest, shown, fewest_shown) == unsigned
      and rest <= max_coordinate
      and 0 <= shown <= places

    rest /= 10
    shown -= 1
  }

  // The digits are written backward, from the end of the buffer.
  var buffer = [u8('0'); 64], at = 64 - max(fewest_shown - shown, 0) - shown
  proof pads_with_zeros(rest, shown, max(fewest_shown - shown, 0))
  for index in reverse at..at + shown {
    invariant unsigned
      == if at < 64 { with_point(rest, index - at) + buffer[index..] } else { whole_part(rest) }

    buffer[index] = u8(rest % 10) + '0'
    rest /= 10
  }

  if at < 64 {
    at -= 1
    buffer[at] = '.'
  }

  for done in 0..15 {
    invariant done < 15 and 15 - done <= at <= 64 and rest < 10.power(15 - done)
    invariant unsigned == whole_part(rest) + buffer[at..]

    at -= 1
    buffer[at] = u8(rest % 10) + '0'
    rest /= 10
    if rest == 0 { break }
  }

  if coordinate < 0 { output.push('-') }
  output.extend(buffer[at..])
}
