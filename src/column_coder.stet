// Codes the cells of one column. Each takes three things:
//
// 1. Whether it's a number.
// 2. The error in its predicted level.
// 3. How its field differs from what the column's style makes of that level. It seldom does.

part proofs/column_coder

import ./change_coder { ChangeCoder, Part }
import ./figures { Digits, Figure, ShownPlaces }
import ./frames { Damage }
import ./number_coder { NumberCoder }
import ./range_coder { Coded, Decoder, Encoder, Odds }
import ./rows { ByteCount, Cell, Field }
import ./scanner { BeamCount }
import ./styles { Level, Scale, Style }
import ./trends { BeamIndexes, Clue, Forecast, Trend, doubt_levels }

const part_count = 6

pub type ColumnCoder {
  has_scale: Bool = false,
  style: Style = Style.new(Scale {}),
  trend: Trend = Trend.new(none),
  is_number: Odds = Odds.new(),
  errors: [NumberCoder; doubt_levels] = [NumberCoder.new(); doubt_levels],
  fields: ChangeCoder<part_count> = ChangeCoder.new(),
}

pub fn ColumnCoder.new() -> ColumnCoder { ColumnCoder {} }

pub fn ColumnCoder.scale(self) -> Scale? {
  if @has_scale { @style.scale } else { none }
}

// A column only gets a sweep along with its first scale, so that one of names has none.
pub fn ColumnCoder.set_scale(edit self, scale: Scale, beam_count: BeamCount?) {
  claim self == (old self).with_scale(scale, beam_count)

  if not @has_scale { @trend = Trend.new(beam_count) }
  @has_scale = true
  @style = Style.new(scale)
}

// `beside` is this column's cell in the last hit, for a point that has no beam of its own.
pub inline fn ColumnCoder.clue(self, indexes: BeamIndexes?, beside: Cell) -> Clue {
  if indexes is some(known) { return :beam(known) }
  if beside is some(field) and @style.level_of(field.figure) is some(level) {
    return :beside(level)
  }

  :nothing
}

pub fn ColumnCoder.put(edit self, edit encoder: Encoder, clue: Clue, cell: Cell) {
  spec coded = (old self).coded(clue, cell)
  claim encoder.decisions == old encoder.decisions + coded.decisions and self == coded.coder

  encoder.put(edit @is_number, cell is not none)
  if cell is some(field) { @put_number(edit encoder, clue, field) }
}

pub fn ColumnCoder.get(edit self, edit decoder: Decoder, clue: Clue) -> Cell fails Damage {
  // It gives back what `put` took, and learns the same from it.
  claim every cell: Cell {
    spec coded = (old self).coded(clue, cell)
    if (old decoder).expects(coded.decisions) {
      succeeds
        and result == cell
        and self == coded.coder
        and decoder.has_read(coded.decisions, old decoder)
    }
  }

  if not decoder.get(edit @is_number) { return none }
  field = @get_number(edit decoder, clue) else fail :bad_record
  field
}

inline fn ColumnCoder.put_number(edit self, edit encoder: Encoder, clue: Clue, field: Field) {
  spec coded = (old self).coded_number(clue, field)
  claim encoder.decisions == old encoder.decisions + coded.decisions and self == coded.coder

  // A number that the scale has no level for is all correction, and leaves the trend undisturbed.
  forecast = @trend.forecast(clue)
  level = @style.level_of(field.figure) else forecast.level
  @put_level(edit encoder, clue, forecast, level)
  @put_field(edit encoder, level, field)
}

inline fn ColumnCoder.get_number(edit self, edit decoder: Decoder, clue: Clue) -> Field? {
  claim every field: Field {
    spec coded = (old self).coded_number(clue, field)
    if (old decoder).expects(coded.decisions) {
      result == field and self == coded.coder and decoder.has_read(coded.decisions, old decoder)
    }
  }

  level = try @get_level(edit decoder, clue, @trend.forecast(clue))
  @get_field(edit decoder, level)
}

inline fn ColumnCoder.put_level(
  edit self,
  edit encoder: Encoder,
  clue: Clue,
  forecast: Forecast,
  level: Level,
) {
  spec coded = (old self).coded_level(clue, forecast, level)
  claim encoder.decisions == old encoder.decisions + coded.decisions and self == coded.coder

  @errors[forecast.doubt].put(edit encoder, level - forecast.level)
  @trend.learn(clue, forecast, level)
}

inline fn ColumnCoder.get_level(
  edit self,
  edit decoder: Decoder,
  clue: Clue,
  forecast: Forecast,
) -> Level? {
  claim every written: Level {
    spec coded = (old self).coded_level(clue, forecast, written)
    if (old decoder).expects(coded.decisions) {
      result == written and self == coded.coder and decoder.has_read(coded.decisions, old decoder)
    }
  }

  level = try Level.of(forecast.level + @errors[forecast.doubt].get(edit decoder))
  @trend.learn(clue, forecast, level)
  level
}

inline fn ColumnCoder.put_field(edit self, edit encoder: Encoder, level: Level, field: Field) {
  spec coded = (old self).coded_field(level, field)
  claim encoder.decisions == old encoder.decisions + coded.decisions and self == coded.coder

  expected = @style.field_at(level)
  @fields.put(edit encoder, parts_of(expected), parts_of(field))
  @style.learn(field, expected)
}

inline fn ColumnCoder.get_field(edit self, edit decoder: Decoder, level: Level) -> Field? {
  claim every written: Field {
    spec coded = (old self).coded_field(level, written)
    if (old decoder).expects(coded.decisions) {
      result == written and self == coded.coder and decoder.has_read(coded.decisions, old decoder)
    }
  }

  expected = @style.field_at(level)
  field = try field_of(try @fields.get(edit decoder, parts_of(expected)))
  @style.learn(field, expected)
  field
}

inline fn parts_of(field: Field) -> [Part; part_count] {
  Figure { is_negative, digits, needed, shown } = field.figure
  [field.gap, field.padding, Int(is_negative), digits, needed, shown]
}

// Returns none if a part is out of range.
inline fn field_of(parts: [Part; part_count]) -> Field? {
  [gap, padding, sign, digits, needed, shown] = parts
  if sign is not (0 | 1) { return none }

  figure = Figure {
    is_negative: sign == 1,
    digits: try Digits.of(digits),
    needed: try ShownPlaces.of(needed),
    shown: try ShownPlaces.of(shown),
  }

  Field { gap: try ByteCount.of(gap), padding: try ByteCount.of(padding), figure }
}
