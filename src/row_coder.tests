import ./figures { Digits, Figure }
import ./rows { Field }

// Returns the size in bytes.
fn expect_round_trip(written: [(BeamIndexes?, Row)]) -> Size {
  var encoder = Encoder.new(), writing = RowCoder.new(256), reading = RowCoder.new(256)
  writing.set_scale(1, Scale { places: 2 })
  for (indexes, row) in written { writing.put(edit encoder, Clues { indexes }, row) }
  coded = encoder.finish()

  var decoder = Decoder.new(coded)
  reading.set_scale(1, Scale { places: 2 })
  for (indexes, row) in written {
    reading.advance(edit decoder, Clues { indexes })
    expect reading.row == row
  }

  expect decoder.is_at_end()
  coded.size
}

fn whole_number(digits: Digits) -> Cell {
  Field { gap: 0, padding: 1, figure: Figure { is_negative: false, digits, needed: 0, shown: 0 } }
}

test "rows come back, whatever their layouts" (written: List<(BeamIndexes?, Row)>) {
  _ = expect_round_trip(written)
}

test "a count, a constant and a name cost almost nothing" {
  written: List<(BeamIndexes?, Row)> = List.filled_by(10_000, at => {
    (none, Row { lead: Lead { cells: 1 }, cells: [whole_number(at), none, whole_number(255)] })
  })

  expect expect_round_trip(written) < 50
}

test "only the columns that are called for are set up" {
  var encoder = Encoder.new(), coder = RowCoder.new(256)
  coder.put(edit encoder, Clues {}, Row {})
  expect coder.columns.size == 0
  coder.put(edit encoder, Clues {}, Row { cells: [none, whole_number(1)] })
  expect coder.columns.size == 2 and coder.scale(0) is none and coder.scale(5) is none
  coder.set_scale(2, Scale {})
  expect coder.columns.size == 3 and coder.scale(2) == Scale {}
}

test "an impossible layout is refused" {
  var encoder = Encoder.new(), writing = RowCoder.new(none), reading = RowCoder.new(none)
  parts: [Part; 3] = each([4097, 0, 0], [0, -1, 0], [0, 0, max_columns + 1])
  writing.layouts.put(edit encoder, [0; 3], parts)
  coded = encoder.finish()

  var decoder = Decoder.new(coded)
  expect reading.advance(edit decoder, Clues {}) fails :bad_record
}
