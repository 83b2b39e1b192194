// Splits a line of text into a point and a pattern, and puts them together again.
//
// A pattern is the line with each of its three coordinates replaced by a letter. The letter gives
// the fewest decimal places to print: `a` is none, `b` is one, and so on. So "1.500 -2.031 0.250\n"
// has the pattern "d d d\n", as nearly every other line of its file does. The minus of "-0.000"
// stays in the pattern, and so does all that follows z. A line with no point is its own pattern.

part proofs/lines

import ./fields
import ./figures { Located, ShownPlaces, print_decimal, printed }
import ./sampling { spread }

pub const max_coordinate = figures.max_digits
const max_places = 9

// A longer line is handled in pieces, so that unpacking needs only a small buffer.
pub const max_line_size = 4096

// A count of units. With three decimal places, 1.5 is 1,500 units.
pub type Coordinate = Int where -max_coordinate <= it <= max_coordinate
pub type Point = [Coordinate; 3]

// How many decimal places one unit stands for.
pub type Places = Int where 0 <= it <= max_places

// What may come before a coordinate. A plus parts no fields, but it stays in the pattern just as a
// separator does, so that a line such as "+1.5 -2.0 +0.3" still has a point.
const before_coordinate = ascii_set_where(byte => fields.separators.has(byte) or byte == '+')

// Returns where the line that begins at `start` ends, just after its newline.
pub fn line_end(text: [u8], start: Size) -> Size {
  require start < text.size
  claim start < result <= min(text.size, start + max_line_size)

  rest = text[start..min(start + max_line_size, text.size)]
  start + min(rest.find_or_end('\n') + 1, rest.size)
}

inline fn read_coordinate(line: [u8], from: Size) -> Located? {
  proved require from <= line.size
  claim if result is some(found) { comes_next(found, line, from) }

  figures.read_at(line, line.skip(from, before_coordinate))
}

inline fn read_coordinates(line: [u8]) -> [Located; 3]? {
  claim if result is some(written) { are_written_in(written, line) }

  x = try read_coordinate(line, 0)
  y = try read_coordinate(line, x.end)
  z = try read_coordinate(line, y.end)
  if y.start == x.end or z.start == y.end { return none }
  [x, y, z]
}

// Returns the unit's places: the fewest that suit 99% of a sample of the text's points, so that one
// odd line can't make all the others dearer.
pub fn unit_places(text: [u8], skip: fields.Skip = 0) -> Places {
  var counts = [0; max_places + 1], start = 0
  for at in spread(text.size, 2048) {
    if at > start { start = line_end(text, at - 1) }
    if start == text.size { break }

    end = line_end(text, start)
    line = text[start..end]
    if read_coordinates(line[fields.lead_end(line, skip)..]) is some([x, y, z]) {
      needed = max(x.figure.needed, max(y.figure.needed, z.figure.needed))
      if Places.of(needed) is some(places) { counts[places] += 1 }
    }

    start = end
  }

  for places in 0..max_places {
    if 100 * counts[..places + 1].sum() >= 99 * counts.sum() { return places }
  }

  max_places
}

pub type PointSplitter {
  pub readonly places: Places,
  // The letters last used. They're kept while they still fit, so that the pattern seldom changes
  // even in a file that drops trailing zeros.
  fewest_shown: [ShownPlaces; 3] = [0; 3],
}

pub fn PointSplitter.new(places: Places) -> PointSplitter { PointSplitter { places } }

// Returns the line's point, if it has one, and sets `pattern`, which is never longer than the line.
pub inline fn PointSplitter.split(edit self, line: [u8], edit pattern: List<u8>) -> Point? {
  // Joining undoes splitting.
  claim if result is some(point) {
    joined(pattern, point, @places) == line and letters_in(pattern) >= 3
  } else {
    pattern == line
  }

  claim pattern.size <= line.size and @places == old @places

  pattern.clear()
  if read_coordinates(line) is some(written) and @point_of(written) is some(point) {
    var at = 0
    for axis, found in written {
      invariant at == if axis == 0 { 0 } else { written[axis - 1].end }
      invariant letters_in(pattern) == axis and joined(pattern, point, @places) == line[..at]

      figure = found.figure
      if figure.shown != max(figure.needed, @fewest_shown[axis]) {
        @fewest_shown[axis] = figure.shown
      }

      proof prints_as_written(found, line, at, point[axis], @places, @fewest_shown[axis])
      proof adds_a_coordinate(
        pattern,
        kept_before(found, line, at),
        @fewest_shown[axis],
        point,
        @places,
      )
      spec before = pattern
      for byte in line[at..found.start] { pattern.push(byte) }
      if figure.is_negative and figure.digits == 0 { pattern.push('-') }
      prove pattern == before + kept_before(found, line, at)
      pattern.push(@fewest_shown[axis] + 'a')
      at = found.end
    }

    proof keeps_other_bytes(pattern, line[at..], point, @places)
    pattern.extend(line[at..])
    return point
  }

  pattern.extend(line)
  none
}

fn PointSplitter.point_of(self, written: [Located; 3]) -> Point? {
  claim if result is some(point) {
    every axis in 0..3 { written[axis].figure.has_value(point[axis], @places) }
  }

  var point: Point = [0; 3]
  for axis, found in written { point[axis] = try found.figure.in_units(u8(@places)) }

  point
}

// Returns how much of a pattern there is up to and including the letter for z.
pub fn point_end(pattern: [u8]) -> Size {
  claim result == end_of_point(pattern)

  var letters = 0
  for at, byte in pattern {
    invariant letters == letters_in(pattern[..at]) < 3

    letters += Int(byte is 'a'..='z')
    if letters == 3 { return at + 1 }
  }

  pattern.size
}

// Appends the line that was split into this pattern and point.
pub fn join(pattern: [u8], point: Point, places: Places, edit output: List<u8>) {
  claim output == old output + joined(pattern, point, places)

  var axis = 0
  for at, byte in pattern {
    invariant axis == min(letters_in(pattern[..at]), 3)

    // So far, the output is what the pattern's first bytes stand for.
    invariant output == old output + joined(pattern[..at], point, places)

    if axis < 3 and byte is 'a'..='z' {
      print_decimal(point[axis], u8(places), byte - 'a', edit output)
      axis += 1
    } else {
      output.push(byte)
    }
  }
}
