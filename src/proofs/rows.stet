part of rows

spec fn gap_of(cell: Cell) -> Int {
  if cell is some(field) { field.gap } else { 0 }
}

spec fn gaps(cells: [Cell]) -> Int {
  claim result >= 0

  cells.sum(cell => gap_of(cell))
}

spec fn Field.spelling(self) -> [u8] { repeated_byte(' ', @padding) + @figure.spelling() }

// The text as far as the last number, where `between` is just what's in the gaps.
spec fn filled(between: [u8], cells: [Cell]) -> [u8] {
  decreases cells.size

  if cells.size == 0 { return [] }
  others = cells[..cells.size - 1]
  field = cells[cells.size - 1] else return filled(between, others)
  start = max(between.size - field.gap, 0)
  filled(between[..start], others) + between[start..] + field.spelling()
}

spec fn with_numbers(text: [u8], cells: [Cell]) -> [u8] {
  end = min(gaps(cells), text.size)
  filled(text[..end], cells) + text[end..]
}

spec fn stands_for(kept: [u8], cells: [Cell], text: [u8]) -> Bool {
  gaps(cells) <= kept.size and with_numbers(kept, cells) == text
}

spec fn are_alike(a: [Cell], b: [Cell]) -> Bool {
  gaps(a) == gaps(b) and every between: List<u8> { filled(between, a) == filled(between, b) }
}

spec fn has_room(cells: [Cell]) -> Bool {
  numbers = cells.count(cell => cell is not none)
  numbers <= max_numbers and cells.size - numbers <= max_names
}

// Whether each of the row's positions is inside the pattern.
pub spec fn Row.fits(self, pattern: [u8]) -> Bool {
  @lead.bytes <= pattern.size
    and @lead.cells <= @cells.size
    and gaps(@cells[..@lead.cells]) <= @lead.bytes
    and gaps(@cells[@lead.cells..])
      <= pattern.size - @lead.bytes - lines.end_of_point(pattern[@lead.bytes..])
}

// The line that a pattern, a point and a row stand for.
pub spec fn joined(pattern: [u8], point: Point, places: Places, row: Row) -> [u8] {
  require row.fits(pattern)

  from_x = pattern[row.lead.bytes..]
  z_end = lines.end_of_point(from_x)
  with_numbers(pattern[..row.lead.bytes], row.cells[..row.lead.cells])
    + lines.joined(from_x[..z_end], point, places)
    + with_numbers(from_x[z_end..], row.cells[row.lead.cells..])
}

proof fn adds_a_number(between: [u8], cells: [Cell], gap: [u8], field: Field) {
  require field.gap == gap.size
  claim filled(between + gap, cells + [some(field)])
    == filled(between, cells) + gap + field.spelling()
}

proof fn puts_together(
  line: [u8],
  x_start: Int,
  from_x: [u8],
  point: Point,
  places: Places,
  lead: [u8],
  kept: [u8],
  row: Row,
) {
  spec z_end = lines.end_of_point(from_x)

  require 0 <= x_start <= line.size, row.lead.bytes == lead.size, row.lead.cells <= row.cells.size
  require lines.letters_in(from_x) >= 3, lines.joined(from_x, point, places) == line[x_start..]
  require stands_for(lead, row.cells[..row.lead.cells], line[..x_start])
  require stands_for(kept, row.cells[row.lead.cells..], from_x[z_end..])

  spec pattern = lead + (from_x[..z_end] + kept)
  claim row.fits(pattern) and joined(pattern, point, places, row) == line

  lines.ends_with_z(from_x, kept, point, places)
}

proof fn is_joined_bare(pattern: [u8], point: Point, places: Places) {
  require lines.letters_in(pattern) >= 3
  claim Row {}.fits(pattern)
  claim joined(pattern, point, places, Row {}) == lines.joined(pattern, point, places)
}
