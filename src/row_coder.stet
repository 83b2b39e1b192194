// Codes each line's row: its layout, which is usually that of the row before, and then its cells.

part proofs/row_coder

import ./change_coder { ChangeCoder, Part }
import ./column_coder { ColumnCoder }
import ./frames { Damage }
import ./range_coder { Coded, Decoder, Encoder }
import ./rows { ByteCount, Cell, ColumnCount, Lead, LeadCells, Row, max_columns }
import ./scanner { BeamCount }
import ./styles { Scale }
import ./trends { BeamIndexes, Clue }

pub type ColumnIndex = Int where 0 <= it < max_columns

// A hit has its beam's index. Any other point has the cells of the last hit to go by.
pub data Clues { indexes: BeamIndexes? = none, last_hit: [Cell] = [] }

data Layout { lead: Lead, size: ColumnCount }

pub type RowCoder {
  pub readonly row: Row = Row {},
  beam_count: BeamCount?,
  layouts: ChangeCoder<3> = ChangeCoder.new(),
  columns: List<ColumnCoder> = [],  // Only as many as a row or a scale has called for.
}
  claim @row.cells.size <= @columns.size <= max_columns

// The rows of points that aren't on beams have no count of beams.
pub fn RowCoder.new(beam_count: BeamCount?) -> RowCoder { RowCoder { beam_count } }

pub fn RowCoder.scale(self, column: ColumnIndex) -> Scale? { (try @columns.get(column)).scale() }

pub fn RowCoder.set_scale(edit self, column: ColumnIndex, scale: Scale) {
  claim self == (old self).with_scale(column, scale)

  add_columns(edit @columns, column + 1)
  @columns[column].set_scale(scale, @beam_count)
}

pub fn RowCoder.put(edit self, edit encoder: Encoder, clues: Clues, row: Row) {
  spec coded = (old self).coded(clues, row)
  claim encoder.decisions == old encoder.decisions + coded.decisions and self == coded.coder

  @put_layout(edit encoder, layout_of(row))
  @put_cells(edit encoder, clues, row.cells)
}

// Reads the next row into `row`.
pub fn RowCoder.advance(edit self, edit decoder: Decoder, clues: Clues) fails Damage {
  // It gives back what `put` took, and learns the same from it.
  claim every written: Row {
    spec coded = (old self).coded(clues, written)
    if (old decoder).expects(coded.decisions) {
      succeeds
        and @row == written
        and self == coded.coder
        and decoder.has_read(coded.decisions, old decoder)
    }
  }

  @get_layout(edit decoder)
  @get_cells(edit decoder, clues)
}

inline fn RowCoder.put_layout(edit self, edit encoder: Encoder, layout: Layout) {
  spec coded = (old self).coded_layout(layout)
  claim encoder.decisions == old encoder.decisions + coded.decisions and self == coded.coder

  @layouts.put(edit encoder, layout_of(@row).parts(), layout.parts())
  @set_layout(layout)
}

inline fn RowCoder.get_layout(edit self, edit decoder: Decoder) fails Damage {
  claim every layout: Layout {
    spec coded = (old self).coded_layout(layout)
    if (old decoder).expects(coded.decisions) {
      succeeds and self == coded.coder and decoder.has_read(coded.decisions, old decoder)
    }
  }

  parts = @layouts.get(edit decoder, layout_of(@row).parts()) else fail :bad_record
  @set_layout(Layout.of_parts(parts) else fail :bad_record)
}

inline fn RowCoder.set_layout(edit self, layout: Layout) {
  claim self == (old self).with_layout(layout)

  add_columns(edit @columns, layout.size)
  @row.lead = layout.lead
  @row.cells.truncate(layout.size)
  @row.cells.grow_to(layout.size, none)
}

inline fn add_columns(edit columns: List<ColumnCoder>, count: ColumnCount) {
  claim columns == widened(old columns, count)

  if columns.size < count { columns.grow_to(count, ColumnCoder.new()) }
}

inline fn RowCoder.put_cells(edit self, edit encoder: Encoder, clues: Clues, cells: [Cell]) {
  require cells.size == @row.cells.size
  spec whole = (old self).coded_cells(clues, cells, 0)
  claim encoder.decisions == old encoder.decisions + whole.decisions and self == whole.coder

  for at, cell in cells {
    spec rest = @coded_cells(clues, cells, at)

    invariant encoder.decisions + rest.decisions == old encoder.decisions + whole.decisions
    invariant rest.coder == whole.coder

    clue = clues.for_column(@columns[at], at)
    @columns[at].put(edit encoder, clue, cell)
    @row.cells[at] = cell
  }
}

fn RowCoder.get_cells(edit self, edit decoder: Decoder, clues: Clues) fails Damage {
  // However many numbers there are, they use only the memory that their columns began with.
  claim never allocates

  claim every written: List<Cell> {
    spec whole = (old self).coded_cells(clues, written, 0)
    if written.size == old @row.cells.size and (old decoder).expects(whole.decisions) {
      succeeds and self == whole.coder and decoder.has_read(whole.decisions, old decoder)
    }
  }

  for at in 0..@row.cells.size {
    invariant every written: List<Cell> {
      spec whole = (old self).coded_cells(clues, written, 0)
      if written.size == @row.cells.size and (old decoder).expects(whole.decisions) {
        spec rest = @coded_cells(clues, written, at)
        rest.coder == whole.coder
          and decoder.is_partway(rest.decisions, whole.decisions, old decoder)
      }
    }

    clue = clues.for_column(@columns[at], at)
    @row.cells[at] = @columns[at].get(edit decoder, clue)
  }
}

inline fn Clues.for_column(self, column: ColumnCoder, at: Int) -> Clue {
  column.clue(@indexes, @last_hit.get(at) else none)
}

inline fn layout_of(row: Row) -> Layout { Layout { lead: row.lead, size: row.cells.size } }

inline fn Layout.parts(self) -> [Part; 3] { [@lead.bytes, @lead.cells, @size] }

// Returns none if a part is out of range.
inline fn Layout.of_parts(parts: [Part; 3]) -> Layout? {
  Layout {
    lead: Lead { bytes: try ByteCount.of(parts[0]), cells: try LeadCells.of(parts[1]) },
    size: try ColumnCount.of(parts[2]),
  }
}
