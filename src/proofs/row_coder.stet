part of row_coder

// The format of a row, which both `put` and `advance` are proved to follow.
pub spec fn RowCoder.coded(self, clues: Clues, row: Row) -> Coded<RowCoder> {
  opaque

  claim result.coder.row == row

  layout = @coded_layout(layout_of(row))
  cells = layout.coder.coded_cells(clues, row.cells, 0)
  Coded { decisions: layout.decisions + cells.decisions, coder: cells.coder }
}

pub spec fn RowCoder.with_scale(self, column: ColumnIndex, scale: Scale) -> RowCoder {
  opaque

  var columns = widened(@columns, column + 1)
  columns[column] = columns[column].with_scale(scale, @beam_count)
  RowCoder { ..self, columns }
}

spec fn widened(columns: List<ColumnCoder>, count: ColumnCount) -> List<ColumnCoder> {
  claim result.size == max(columns.size, count)

  var wider = columns
  if wider.size < count { wider.grow_to(count, ColumnCoder.new()) }
  wider
}

spec fn RowCoder.with_layout(self, layout: Layout) -> RowCoder {
  claim layout_of(result.row) == layout

  var cells = @row.cells
  cells.truncate(layout.size)
  cells.grow_to(layout.size, none)
  RowCoder {
    ..self,
    row: Row { lead: layout.lead, cells },
    columns: widened(@columns, layout.size),
  }
}

spec fn RowCoder.coded_layout(self, layout: Layout) -> Coded<RowCoder> {
  opaque

  claim layout_of(result.coder.row) == layout

  change = @layouts.coded(layout_of(@row).parts(), layout.parts())
  coder = RowCoder { ..self, layouts: change.coder }
  Coded { decisions: change.decisions, coder: coder.with_layout(layout) }
}

// The cells from this column on.
spec fn RowCoder.coded_cells(self, clues: Clues, cells: [Cell], at: Int) -> Coded<RowCoder> {
  decreases cells.size - at
  claim result.coder.row.lead == @row.lead
  claim if 0 <= at <= cells.size and cells.size == @row.cells.size {
    result.coder.row.cells == @row.cells[..at] + cells[at..]
  }

  if not 0 <= at < min(cells.size, @row.cells.size) { return Coded { decisions: [], coder: self } }

  first = @columns[at].coded(clues.for_column(@columns[at], at), cells[at])
  var coder = self
  coder.columns[at] = first.coder
  coder.row.cells[at] = cells[at]
  rest = coder.coded_cells(clues, cells, at + 1)
  Coded { decisions: first.decisions + rest.decisions, coder: rest.coder }
}
