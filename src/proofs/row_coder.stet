part of row_coder

// The format of a row, which both `put` and `advance` are proved to follow.
pub spec fn RowCoder.coded(self, clues: Clues, row: Row) -> Coded<RowCoder> {
  opaque

  claim result.coder.row == row

  shape = @coded_shape(shape_of(row))
  cells = shape.coder.coded_cells(clues, row.cells, 0)
  Coded { decisions: shape.decisions + cells.decisions, coder: cells.coder }
}

pub spec fn RowCoder.with_scale(self, column: ColumnIndex, scale: Scale) -> RowCoder {
  opaque

  var columns = widened(@columns, column + 1)
  columns[column] = columns[column].with_scale(scale, @beam_count)
  RowCoder { ..self, columns }
}

spec fn widened(columns: List<ColumnCoder>, count: ColumnCount) -> List<ColumnCoder> {
  claim result.size == max(columns.size, count)

  var wider = columns
  if wider.size < count { wider.grow_to(count, ColumnCoder.new()) }
  wider
}

spec fn RowCoder.reshaped(self, shape: Shape) -> RowCoder {
  claim shape_of(result.row) == shape

  var cells = @row.cells
  cells.truncate(shape.size)
  cells.grow_to(shape.size, none)
  RowCoder { ..self, row: Row { lead: shape.lead, cells }, columns: widened(@columns, shape.size) }
}

spec fn RowCoder.coded_shape(self, shape: Shape) -> Coded<RowCoder> {
  opaque

  claim shape_of(result.coder.row) == shape

  change = @shapes.coded(shape_of(@row).parts(), shape.parts())
  coder = RowCoder { ..self, shapes: change.coder }
  Coded { decisions: change.decisions, coder: coder.reshaped(shape) }
}

// The cells from this column on.
spec fn RowCoder.coded_cells(self, clues: Clues, cells: [Cell], at: Int) -> Coded<RowCoder> {
  decreases cells.size - at
  claim result.coder.row.lead == @row.lead
  claim if 0 <= at <= cells.size and cells.size == @row.cells.size {
    result.coder.row.cells == @row.cells[..at] + cells[at..]
  }

  if not 0 <= at < min(cells.size, @row.cells.size) { return Coded { decisions: [], coder: self } }

  first = @columns[at].coded(clues.for_column(@columns[at], at), cells[at])
  var coder = self
  coder.columns[at] = first.coder
  coder.row.cells[at] = cells[at]
  rest = coder.coded_cells(clues, cells, at + 1)
  Coded { decisions: first.decisions + rest.decisions, coder: rest.coder }
}
