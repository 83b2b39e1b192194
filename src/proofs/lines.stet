part of lines

pub spec fn letters_in(pattern: [u8]) -> Int { pattern.count(byte => byte is 'a'..='z') }

// The size of the shortest start of the pattern that has three letters, or else of all of it.
pub spec fn end_of_point(pattern: [u8]) -> Int {
  claim 0 <= result <= pattern.size
  claim letters_in(pattern[..result]) == min(letters_in(pattern), 3)
  claim result == 0 or letters_in(pattern[..result - 1]) < 3

  if pattern.size == 0 { return 0 }
  before = pattern[..pattern.size - 1]
  if letters_in(before) >= 3 { end_of_point(before) } else { pattern.size }
}

// The line that a pattern and a point stand for.
pub spec fn joined(pattern: [u8], point: Point, places: Places) -> [u8] {
  last = pattern.last() else return []
  before = pattern[..pattern.size - 1]
  axis = letters_in(before)
  joined(before, point, places)
    + if axis < 3 and last is 'a'..='z' { printed(point[axis], places, last - 'a') } else { [last] }
}

// Whether the line has no letter after `from`, and then this figure.
spec fn comes_next(found: Located, line: [u8], from: Int) -> Bool {
  0 <= from <= found.start
    and found.is_written_in(line)
    and every at in from..found.start { line[at] is not 'a'..='z' }
}

spec fn are_written_in(written: [Located; 3], line: [u8]) -> Bool {
  every axis in 0..3 {
    comes_next(written[axis], line, if axis == 0 { 0 } else { written[axis - 1].end })
  }
}

// What a pattern keeps in front of a coordinate's letter.
spec fn kept_before(found: Located, line: [u8], from: Int) -> [u8] {
  require 0 <= from <= found.start <= line.size

  line[from..found.start]
    + if found.figure.is_negative and found.figure.digits == 0 { ['-'] } else { [] }
}

proof fn prints_as_written(
  found: Located,
  line: [u8],
  from: Int,
  coordinate: Int,
  places: Places,
  fewest: ShownPlaces,
) {
  require comes_next(found, line, from), found.figure.has_value(coordinate, places)
  require found.figure.shown == max(found.figure.needed, fewest)

  spec kept = kept_before(found, line, from)
  claim kept + printed(coordinate, places, fewest) == line[from..found.end]
  claim letters_in(kept) == 0 and kept.size < found.end - from

  figures.drops_zeros(
    found.figure.digits,
    found.figure.needed,
    places - found.figure.needed,
    fewest,
  )
}

proof fn keeps_other_bytes(pattern: [u8], more: [u8], point: Point, places: Places) {
  require letters_in(pattern) >= 3 or letters_in(more) == 0
  decreases more.size
  claim joined(pattern + more, point, places) == joined(pattern, point, places) + more

  if more.size > 0 {
    keeps_other_bytes(pattern, more[..more.size - 1], point, places)
  }
}

proof fn adds_a_coordinate(
  pattern: [u8],
  kept: [u8],
  fewest: ShownPlaces,
  point: Point,
  places: Places,
) {
  require letters_in(pattern) < 3, letters_in(kept) == 0

  spec longer = pattern + kept + [fewest + 'a']
  claim letters_in(longer) == letters_in(pattern) + 1
  claim joined(longer, point, places)
    == joined(pattern, point, places) + (kept + printed(point[letters_in(pattern)], places, fewest))

  keeps_other_bytes(pattern, kept, point, places)
}

// What follows z is only text, and may be swapped for any other.
pub proof fn ends_with_z(pattern: [u8], other: [u8], point: Point, places: Places) {
  require letters_in(pattern) >= 3

  spec end = end_of_point(pattern)
  claim end_of_point(pattern[..end] + other) == end
  claim joined(pattern, point, places) == joined(pattern[..end], point, places) + pattern[end..]
}
