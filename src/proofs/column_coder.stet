part of column_coder

pub spec fn ColumnCoder.with_scale(self, scale: Scale, beam_count: BeamCount?) -> ColumnCoder {
  opaque

  trend = if @has_scale { @trend } else { Trend.new(beam_count) }
  ColumnCoder { ..self, has_scale: true, style: Style.new(scale), trend }
}

// The format of a cell, which both `put` and `get` are proved to follow.
pub spec fn ColumnCoder.coded(self, clue: Clue, cell: Cell) -> Coded<ColumnCoder> {
  opaque

  var coder = self
  coder.is_number = @is_number.after(cell is not none)
  field = cell else return Coded { decisions: [@is_number.decision(false)], coder }
  number = coder.coded_number(clue, field)
  Coded { decisions: [@is_number.decision(true)] + number.decisions, coder: number.coder }
}

spec fn ColumnCoder.coded_number(self, clue: Clue, field: Field) -> Coded<ColumnCoder> {
  opaque

  forecast = @trend.forecast(clue)
  level = @style.level_of(field.figure) else forecast.level
  first = @coded_level(clue, forecast, level)
  rest = first.coder.coded_field(level, field)
  Coded { decisions: first.decisions + rest.decisions, coder: rest.coder }
}

spec fn ColumnCoder.coded_level(
  self,
  clue: Clue,
  forecast: Forecast,
  level: Level,
) -> Coded<ColumnCoder> {
  opaque

  error = @errors[forecast.doubt].coded(level - forecast.level)
  var coder = self
  coder.errors[forecast.doubt] = error.coder
  coder.trend.learn(clue, forecast, level)
  Coded { decisions: error.decisions, coder }
}

spec fn ColumnCoder.coded_field(self, level: Level, field: Field) -> Coded<ColumnCoder> {
  opaque

  expected = @style.field_at(level)
  change = @fields.coded(parts_of(expected), parts_of(field))
  var coder = ColumnCoder { ..self, fields: change.coder }
  coder.style.learn(field, expected)
  Coded { decisions: change.decisions, coder }
}
