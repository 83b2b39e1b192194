// Takes the further numbers out of a point's line, and puts them back.
//
// What's left is the line's pattern, as in lines.stet, except that names may come before x. So
// "7,1.500,-2.031,0.250,bolt,  64\n" has the pattern ",d,d,d,bolt,\n", and the row 7, a name, 64.

part proofs/rows

import ./fields { FieldSet, Skip, field_end, lead_end, max_skip, separators, without_line_end }
import ./figures { Figure }
import ./lines { Places, Point, max_line_size }

const max_numbers = 12

// This many names keep a column, so that an odd field doesn't move the numbers after it to others.
const max_names = max_skip
pub const max_columns = max_numbers + max_names

pub type ColumnCount = Int where 0 <= it <= max_columns
pub type LeadCells = u8 where it <= max_columns
pub type ByteCount = u16 where it <= max_line_size

// A number comes after `gap` more bytes of the pattern, and then `padding` spaces.
pub data Field { gap: ByteCount, padding: ByteCount, figure: Figure }

// None stands for a field that stays text.
pub type Cell = Field?
pub type Cells = List<Cell> where it.size <= max_columns

// How much comes before x: bytes of the pattern, and cells.
pub data Lead { bytes: ByteCount = 0, cells: LeadCells = 0 }

// The gaps count from the start of the pattern in the lead, and from z after it.
pub data Row { lead: Lead = Lead {}, cells: Cells = [] }

pub fn Row.is_bare(self) -> Bool { @lead == Lead {} and @cells.is_empty() }

pub type RowSplitter {
  points: lines.PointSplitter,
  skip: Skip,
  as_text: FieldSet,
  from_x: List<u8> = [],
}

// The fields in `as_text` stay text, even if they're numbers.
pub fn RowSplitter.new(places: Places, skip: Skip, as_text: FieldSet = 0) -> RowSplitter {
  RowSplitter { points: lines.PointSplitter.new(places), skip, as_text }
}

pub fn RowSplitter.places(self) -> Places { @points.places }

// Returns the line's point, if it has one, and sets `pattern` and `row`.
pub inline fn RowSplitter.split(
  edit self,
  line: [u8],
  edit pattern: List<u8>,
  edit row: Row,
) -> Point? {
  require line.size <= max_line_size

  // Joining undoes splitting.
  claim if result is some(point) {
    row.fits(pattern) and joined(pattern, point, @places(), row) == line
  } else {
    pattern == line
  }

  claim pattern.size <= line.size and @places() == (old self).places()

  row.cells.clear()
  row.lead = Lead {}
  x_start = lead_end(line, @skip)
  point = @points.split(line[x_start..], edit pattern) else {
    pattern.clear()
    pattern.extend(line)
    return none
  }

  // Most lines of a bare scan end here.
  if x_start == 0 and not pattern.any(byte => byte.is_digit()) {
    proof is_joined_bare(pattern, point, @places())
    return point
  }

  swap(edit pattern, edit @from_x)
  pattern.clear()
  take_numbers(line[..x_start], 0, x_start, @as_text, edit pattern, edit row.cells)
  row.lead = Lead { bytes: u16(pattern.size), cells: u8(row.cells.size) }
  spec lead = pattern

  z_end = lines.point_end(@from_x)
  pattern.extend(@from_x[..z_end])

  // Whatever is joined to z, as in "1e5", is part of its field.
  rest = @from_x[z_end..]
  take_numbers(
    rest,
    field_end(rest, 0),
    without_line_end(rest).size,
    @as_text >> (@skip + 3),
    edit pattern,
    edit row.cells,
  )
  spec kept = pattern[lead.size + z_end..]
  drop_last_names(edit row.cells, row.lead.cells)

  // Each end of the line is given back by what was kept of it, and its own cells.
  prove stands_for(lead, row.cells[..row.lead.cells], line[..x_start])
    and stands_for(kept, row.cells[row.lead.cells..], rest)
  proof puts_together(line, x_start, @from_x, point, @places(), lead, kept, row)
  point
}

// Adds a cell for each field between `from` and `to`, and adds all other text to the pattern.
// `as_text` counts from the first of those fields.
fn take_numbers(
  text: [u8],
  from: Size,
  to: Size,
  as_text: FieldSet,
  edit pattern: List<u8>,
  edit cells: Cells,
) {
  require max(from, to) <= text.size <= max_line_size
  proved require has_room(cells)
  claim has_room(cells) and pattern.size <= old pattern.size + text.size
  claim (old pattern).is_prefix_of(pattern) and (old cells).is_prefix_of(cells)
  claim stands_for(pattern[old pattern.size..], cells[old cells.size..], text)

  body = text[..to]
  var numbers = cells.count(cell => cell is not none), at = from, done = 0, texts = as_text
  while at < body.size and numbers < max_numbers {
    invariant 0 <= done <= at <= text.size and pattern.size <= old pattern.size + done
    invariant has_room(cells) and numbers == cells.count(cell => cell is not none)
    invariant (old pattern).is_prefix_of(pattern) and (old cells).is_prefix_of(cells)
    invariant gaps(cells[old cells.size..]) == pattern.size - old pattern.size
    invariant filled(pattern[old pattern.size..], cells[old cells.size..]) == text[..done]

    start = body.skip(at, separators)
    end = field_end(body, start)
    if texts & 1 == 0 and figures.read_figure(text[start..end]) is some(figure) {
      padded = padding_start(text, at, start)
      field = Field { gap: u16(padded - done), padding: u16(start - padded), figure }
      proof adds_a_number(
        pattern[old pattern.size..],
        cells[old cells.size..],
        text[done..padded],
        field,
      )
      pattern.extend(text[done..padded])
      cells.push(field)
      numbers += 1
      done = end
    } else if cells.size - numbers < max_names {
      cells.push(none)
    }

    at = end
    texts >>= 1
  }

  pattern.extend(text[done..])
}

// Returns where the spaces before `end` begin, looking no further back than `from`.
fn padding_start(text: [u8], from: Size, end: Size) -> Size {
  require from <= end <= text.size
  claim from <= result <= end and text[result..end] == repeated_byte(' ', end - result)

  var start = end
  while start > from and text[start - 1] == ' ' { start -= 1 }

  start
}

// No number comes after these, so they needn't keep their columns.
fn drop_last_names(edit cells: Cells, keep: ColumnCount) {
  require keep <= cells.size
  claim keep <= cells.size and cells[..keep] == (old cells)[..keep]
  claim are_alike(cells[keep..], (old cells)[keep..])

  while cells.size > keep and cells[cells.size - 1] is none { _ = cells.pop() }
}

// Appends the line that was split into this pattern, point and row. Returns false if the row has a
// position that's past the end of the pattern.
pub fn join(pattern: [u8], point: Point, places: Places, row: Row, edit output: List<u8>) -> Bool {
  claim result == row.fits(pattern)
  claim if result { output == old output + joined(pattern, point, places, row) }

  if row.lead.bytes > pattern.size or row.lead.cells > row.cells.size { return false }
  if not put_back(pattern[..row.lead.bytes], row.cells[..row.lead.cells], edit output) {
    return false
  }

  from_x = pattern[row.lead.bytes..]
  z_end = lines.point_end(from_x)
  lines.join(from_x[..z_end], point, places, edit output)
  put_back(from_x[z_end..], row.cells[row.lead.cells..], edit output)
}

fn put_back(text: [u8], cells: [Cell], edit output: List<u8>) -> Bool {
  claim result == (gaps(cells) <= text.size)
  claim if result { output == old output + with_numbers(text, cells) }

  var done = 0
  for at, cell in cells {
    invariant done == gaps(cells[..at]) <= text.size
    invariant output == old output + filled(text[..done], cells[..at])

    field = cell else continue
    if field.gap > text.size - done { return false }

    output.extend(text[done..done + field.gap])
    output.grow_by(field.padding, ' ')
    field.figure.print(edit output)
    done += field.gap
  }

  output.extend(text[done..])
  true
}
