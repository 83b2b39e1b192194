// Cuts the input into batches, and takes a batch's lines apart.

import ./fields { FieldSet, Skip }
import ./lines { Places, Point }
import ./rows { Cell, Lead, Row, RowSplitter, max_columns }

// How much text is studied at once. It's some 700,000 points, or dozens of the finest sweeps.
pub const batch_size = 1 << 24

// Returns how much of `text` makes a batch: all of it if it's short, or else its whole lines.
pub fn batch_end(text: [u8], limit: Size = batch_size) -> Size {
  claim result <= min(text.size, limit) and (result > 0 or min(text.size, limit) == 0)

  if text.size < limit { return text.size }
  text[..limit].find_last('\n').map(newline => newline + 1) else limit
}

// A line that was taken apart. The positions are in its batch's text, patterns and cells.
pub type Line {
  pub readonly end: u32,
  pattern_start: u32,
  pattern_end: u32,
  cells_start: u32,
  cell_count: u8,
  lead: Lead,
  pub readonly has_point: Bool,
}

// The patterns and cells of a batch's lines. A pattern is kept once for each run that has it.
data Pool { patterns: List<u8> = [], cells: List<Cell> = [] }

spec fn Pool.holds(self, line: Line) -> Bool {
  line.pattern_start <= line.pattern_end <= @patterns.size
    and line.pattern_end - line.pattern_start <= lines.max_line_size
    and Int(line.cells_start) + line.cell_count <= @cells.size
    and line.cell_count <= max_columns
}

// Whether the lines come one after another, between these positions in the text.
spec fn lie_between(run: [Line], start: Int, end: Int) -> Bool {
  (every line in run { start <= line.end <= end })
    and every at in 1..run.size { run[at - 1].end <= run[at].end }
}

pub type Batch { text: [u8], lines: List<Line>, pub readonly points: List<Point>, pool: Pool }
  claim @lines.count(line => line.has_point) == @points.size
  claim lie_between(@lines, 0, @text.size) and every line in @lines { @pool.holds(line) }

// The fields in `as_text` stay text, even if they're numbers.
pub fn Batch.new(text: [u8], places: Places, skip: Skip, as_text: FieldSet) -> Batch {
  require text.size <= batch_size

  var split = List<Line>(), points = List<Point>(), pool = Pool {}
  var splitter = RowSplitter.new(places, skip, as_text)
  var pattern = List<u8>(), row = Row {}, pattern_start = 0, start = 0

  // Lists that grow side by side leave holes in the heap.
  line_count = text.count(byte => byte == '\n') + 1
  split.reserve(line_count)
  points.reserve(line_count)
  while start < text.size {
    invariant split.count(line => line.has_point) == points.size
    invariant lie_between(split, 0, start) and every line in split { pool.holds(line) }
    invariant pattern_start <= pool.patterns.size <= start <= text.size
    invariant pool.cells.size <= max_columns * start

    end = lines.line_end(text, start)
    found = splitter.split(text[start..end], edit pattern, edit row)
    if found is some(point) { points.push(point) }
    if pattern != pool.patterns[pattern_start..] {
      pattern_start = pool.patterns.size
      pool.patterns.extend(pattern)
    }

    split.push(Line {
      end: u32(end),
      pattern_start: u32(pattern_start),
      pattern_end: u32(pool.patterns.size),
      cells_start: u32(pool.cells.size),
      cell_count: u8(row.cells.size),
      lead: row.lead,
      has_point: found is not none,
    })

    pool.cells.extend(row.cells)
    start = end
  }

  Batch { text, lines: split, points, pool }
}

// Some of a batch's lines, one after another, and the points that they have.
pub type Stretch {
  pub readonly batch_text: [u8],
  pub readonly start: Size,  // Where its lines begin and end in that text.
  pub readonly end: Size,
  pub readonly lines: [Line],
  pub readonly points: [Point],
  pool: read Pool,
}
  claim @start <= @end <= @batch_text.size
  claim @lines.count(line => line.has_point) == @points.size
  claim lie_between(@lines, @start, @end) and every line in @lines { @pool.holds(line) }

pub fn Batch.whole(self) -> Stretch {
  Stretch {
    batch_text: @text,
    start: 0,
    end: @text.size,
    lines: @lines,
    points: @points,
    pool: @pool,
  }
}

// Returns the lines that come before the point at this position, and then the rest.
pub fn Stretch.cut_before(self, point_at: Size) -> (Stretch, Stretch) {
  require point_at <= @points.size
  claim result.0.points == @points[..point_at] and result.1.points == @points[point_at..]

  line_at = @line_of(point_at)
  cut = if line_at == 0 { @start } else { Int(@lines[line_at - 1].end) }
  (
    Stretch { ..self, end: cut, lines: @lines[..line_at], points: @points[..point_at] },
    Stretch { ..self, start: cut, lines: @lines[line_at..], points: @points[point_at..] },
  )
}

// Returns the position of a point's line, or the count of lines if it's one past the last point.
fn Stretch.line_of(self, point_at: Size) -> Size {
  require point_at <= @points.size
  claim result <= @lines.size and @lines[..result].count(line => line.has_point) == point_at

  // This only saves time, in a batch of many lines and no points.
  if point_at == @points.size { return @lines.size }

  var passed = 0
  for at, line in @lines {
    invariant passed == @lines[..at].count(each => each.has_point) <= point_at

    if line.has_point and passed == point_at { return at }
    passed += Int(line.has_point)
  }

  @lines.size
}

// Whether any line of the whole batch has cells.
pub fn Stretch.may_have_cells(self) -> Bool { not @pool.cells.is_empty() }

pub inline fn Stretch.pattern_of(self, line: Line) -> [u8] {
  @pool.patterns[line.pattern_start..line.pattern_end]
}

pub inline fn Stretch.cells_of(self, line: Line) -> [Cell] {
  @pool.cells[line.cells_start..Int(line.cells_start) + line.cell_count]
}

// Sets `row` to the line's, so that one row's memory serves for all of them.
pub inline fn Stretch.copy_row(self, line: Line, edit row: Row) {
  row.lead = line.lead
  row.cells.clear()
  row.cells.extend(@cells_of(line))
}
