// Cuts the input into batches, and takes a batch's lines apart.

import ./fields { FieldSet, Skip }
import ./lines { Places, Point }
import ./rows { Cell, Lead, Row, Splitter, max_columns }

// How much text is studied at once. It's some 700,000 points, or dozens of the finest sweeps.
pub const batch_size = 1 << 24

// Returns how much of `text` makes a batch: all of it if it's short, or else its whole lines.
pub fn batch_end(text: [u8], limit: Size = batch_size) -> Size {
  claim result <= min(text.size, limit) and (result > 0 or min(text.size, limit) == 0)

  if text.size < limit { return text.size }
  text[..limit].find_last('\n').map(newline => newline + 1) else limit
}

pub data Line {
  end: u32,
  pattern_start: u32,
  pattern_end: u32,
  cells_start: u32,
  cell_count: u8,
  lead: Lead,
  has_point: Bool,
}

// A batch's lines, taken apart. A pattern is kept once for each run of lines that has it.
pub data Batch {
  lines: List<Line> = [],
  points: List<Point> = [],
  patterns: List<u8> = [],
  cells: List<Cell> = [],
}

spec fn Batch.is_within(self, text_size: Int) -> Bool {
  @lines.count(line => line.has_point) == @points.size
    and (every line in @lines {
      line.end <= text_size
        and line.pattern_start <= line.pattern_end <= @patterns.size
        and line.pattern_end - line.pattern_start <= lines.max_line_size
        and Int(line.cells_start) + line.cell_count <= @cells.size
        and line.cell_count <= max_columns
    })
    and every at in 1..@lines.size { @lines[at - 1].end <= @lines[at].end }
}

pub fn split_lines(text: [u8], places: Places, skip: Skip, as_text: FieldSet) -> Batch {
  require text.size <= batch_size
  claim result.is_within(text.size)

  var batch = Batch {}, splitter = Splitter.new(places, skip, as_text)
  var pattern = List<u8>(), row = Row {}, pattern_start = 0, start = 0

  // Lists that grow side by side leave holes in the heap.
  line_count = text.count(byte => byte == '\n') + 1
  batch.lines.reserve(line_count)
  batch.points.reserve(line_count)
  while start < text.size {
    invariant batch.is_within(start) and pattern_start <= batch.patterns.size <= start <= text.size
    invariant batch.cells.size <= max_columns * start

    end = lines.line_end(text, start)
    found = splitter.split(text[start..end], edit pattern, edit row)
    if found is some(point) { batch.points.push(point) }
    if pattern != batch.patterns[pattern_start..] {
      pattern_start = batch.patterns.size
      batch.patterns.extend(pattern)
    }

    batch.lines.push(Line {
      end: u32(end),
      pattern_start: u32(pattern_start),
      pattern_end: u32(batch.patterns.size),
      cells_start: u32(batch.cells.size),
      cell_count: u8(row.cells.size),
      lead: row.lead,
      has_point: found is not none,
    })

    batch.cells.extend(row.cells)
    start = end
  }

  batch
}

pub inline fn Batch.cells_of(self, line: Line) -> [Cell] {
  @cells[line.cells_start..Int(line.cells_start) + line.cell_count]
}
