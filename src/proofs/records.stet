part of records

// A record as it's put, with all that goes into it.
pub type Written =
  | hit(Beam, Point, List<u8>, Row)
  | plain(Point, List<u8>, Row)
  | text(List<u8>)
  | places(Places)
  | scanner(Scanner)
  | rows
  | scale(Scaling)
  | end_of_frame

spec fn Written.kind(self) -> Kind {
  match self {
    :hit(_, _, _, _) => :hit
    :plain(_, _, _) => :plain
    :text(_) => :text
    :places(_) | :rows | :scale(_) => :setting
    :scanner(_) => :scanner
    :end_of_frame => :end_of_frame
  }
}

fn Written.record(self) -> Record {
  match self {
    :hit(_, point, _, _) => :hit(point)
    :plain(point, _, _) => :plain(point)
    :text(_) => :text
    :places(places) => :places(places)
    :scanner(device) => :scanner(device)
    :rows => :rows
    :scale(scaling) => :scale(scaling)
    :end_of_frame => :end_of_frame
  }
}

fn Written.pattern(self) -> [u8]? {
  match self {
    :hit(_, _, pattern, _) | :plain(_, pattern, _) | :text(pattern) => pattern
    :places(_) | :scanner(_) | :rows | :scale(_) | :end_of_frame => none
  }
}

spec fn Written.row(self) -> Row {
  if self is :hit(_, _, _, row) | :plain(_, _, row) { row } else { Row {} }
}

pub fn Written.is_read_as(self, record: Record, pattern: [u8], row: read Row?) -> Bool {
  record == @record()
    and pattern == (@pattern() else pattern)
    and if self is :hit(_, _, _, written) | :plain(_, _, written) {
      if row is some(read) { read == written } else { written.is_bare() }
    } else {
      true
    }
}

pub spec fn RecordCoder.can_code(self, written: Written) -> Bool {
  (written.pattern() else []).size <= max_line_size
    and (@has_rows or written.row().is_bare())
    and if written is :hit(beam, point, _, _) {
      @hits is some(hits) and hits.scanner().can_hit(beam, point)
    }
}

// The format of a record, which both the `put` methods and `get` are proved to follow.
pub spec fn RecordCoder.coded(self, written: Written) -> Coded<RecordCoder> {
  opaque

  require @can_code(written)
  claim result.coder.scanner()
    == if written is :scanner(device) { some(device) } else { @scanner() }
  claim result.coder.has_rows == (@has_rows or written is :rows)

  kind = @coded_kind(written.kind(), 0)
  body = kind.coder.coded_body(written)
  if written.pattern() is none {
    return Coded { decisions: kind.decisions + body.decisions, coder: body.coder }
  }

  end = body.coder.coded_line(written.kind(), written)
  Coded { decisions: kind.decisions + body.decisions + end.decisions, coder: end.coder }
}

spec fn RecordCoder.coded_line(self, kind: Kind, written: Written) -> Coded<RecordCoder> {
  opaque

  spec pattern = written.pattern() else []

  require pattern.size <= max_line_size

  claim identical(result.coder.hits, @hits) and result.coder.patterns.pattern == pattern
  claim result.coder.has_rows == @has_rows and result.coder.last_kind == @last_kind
  claim if @has_rows and kind is :hit { result.coder.hit_rows.row == written.row() }
  claim if @has_rows and kind is :plain { result.coder.plain_rows.row == written.row() }

  text = @patterns.coded(written.pattern() else [])
  row = RecordCoder { ..self, patterns: text.coder }.coded_row(kind, written.row())
  Coded { decisions: text.decisions + row.decisions, coder: row.coder }
}

spec fn RecordCoder.coded_row(self, kind: Kind, row: Row) -> Coded<RecordCoder> {
  opaque

  claim identical(result.coder, RecordCoder {
    ..self,
    hit_rows: result.coder.hit_rows,
    plain_rows: result.coder.plain_rows,
  })

  claim if @has_rows and kind is :hit { result.coder.hit_rows.row == row }
  claim if @has_rows and kind is :plain { result.coder.plain_rows.row == row }

  if @has_rows and kind is :hit {
    coded = @hit_rows.coded(hit_clues(@hits), row)
    Coded { decisions: coded.decisions, coder: RecordCoder { ..self, hit_rows: coded.coder } }
  } else if @has_rows and kind is :plain {
    coded = @plain_rows.coded(plain_clues(@hit_rows), row)
    Coded { decisions: coded.decisions, coder: RecordCoder { ..self, plain_rows: coded.coder } }
  } else {
    Coded { decisions: [], coder: self }
  }
}

// A kind that's none of those before `asked`.
spec fn RecordCoder.coded_kind(self, kind: Kind, asked: Int) -> Coded<RecordCoder> {
  decreases kind_count - asked
  claim identical(result.coder.hits, @hits)
  claim result.coder.has_rows == @has_rows and result.coder.last_kind == kind

  if not 0 <= asked <= min(Int(kind), kind_count - 2) {
    return Coded { decisions: [], coder: RecordCoder { ..self, last_kind: kind } }
  }

  odds = @is_kind[Int(@last_kind)][asked]
  var coder = self
  coder.is_kind[Int(@last_kind)][asked] = odds.after(asked == Int(kind))
  rest = coder.coded_kind(kind, asked + 1)
  Coded { decisions: [odds.decision(asked == Int(kind))] + rest.decisions, coder: rest.coder }
}

spec fn RecordCoder.coded_body(self, written: Written) -> Coded<RecordCoder> {
  opaque

  require @can_code(written)
  claim result.coder.scanner()
    == if written is :scanner(device) { some(device) } else { @scanner() }
  claim result.coder.has_rows == (@has_rows or written is :rows)
  claim result.coder.last_kind == @last_kind

  match written {
    :hit(beam, point, _, _) => {
      hit = (@hits else never).coded(beam, point)
      Coded { decisions: hit.decisions, coder: RecordCoder { ..self, hits: hit.coder } }
    }
    :plain(point, _, _) => {
      steps = coded_steps(@plain_steps, @last_plain, point)
      Coded {
        decisions: steps.decisions,
        coder: RecordCoder { ..self, plain_steps: steps.coder, last_plain: point },
      }
    }
    :places(_) | :rows | :scale(_) => @coded_setting(written)
    :scanner(device) => {
      numbers = scanner_coder.coded(@settings, device)
      Coded {
        decisions: numbers.decisions,
        coder: RecordCoder {
          ..self,
          settings: numbers.coder,
          hits: HitCoder.new(device),
          hit_rows: RowCoder.new(device.beam_count),
        },
      }
    }
    :text(_) | :end_of_frame => Coded { decisions: [], coder: self }
  }
}

spec fn RecordCoder.coded_setting(self, written: Written) -> Coded<RecordCoder> {
  opaque

  claim identical(result.coder.hits, @hits) and result.coder.last_kind == @last_kind
  claim result.coder.has_rows == (@has_rows or written is :rows)

  tag = @settings.coded(match written {
    :places(places) => places
    :rows => rows_tag
    else => scale_tag
  })

  var coder = RecordCoder { ..self, settings: tag.coder, has_rows: @has_rows or written is :rows }
  :scale(scaling) = written else return Coded { decisions: tag.decisions, coder }
  parts = @scalings.coded([0; scaling_parts], scaling.parts())
  coder.scalings = parts.coder
  Coded { decisions: tag.decisions + parts.decisions, coder: coder.with_scale(scaling) }
}

spec fn RecordCoder.with_scale(self, scaling: Scaling) -> RecordCoder {
  Scaling { storage, column, scale } = scaling
  match storage {
    :hit => RecordCoder { ..self, hit_rows: @hit_rows.with_scale(column, scale) }
    :plain => RecordCoder { ..self, plain_rows: @plain_rows.with_scale(column, scale) }
  }
}

spec fn coded_steps(steps: StepCoders, from: Point, to: Point) -> Coded<StepCoders> {
  opaque

  x = steps[0].coded(to[0] - from[0])
  y = steps[1].coded(to[1] - from[1])
  z = steps[2].coded(to[2] - from[2])
  Coded { decisions: x.decisions + y.decisions + z.decisions, coder: [x.coder, y.coder, z.coder] }
}

// This puts the coders' claims together, from the records to a frame's bytes and back. Any records
// come back, in order, and leave the reader as they left the writer, ready for the next frame.
pub fn records_come_back(start: RecordCoder, records: [Written]) -> Bool {
  proved require start.can_code_all(records)
  claim succeeds and result

  spec whole = start.coded_all(records)
  var writing = copy start, encoder = Encoder.new()
  for at, written in records {
    invariant writing.can_code_all(records[at..])
    invariant encoder.decisions + writing.coded_all(records[at..]).decisions == whole.decisions
    invariant writing.coded_all(records[at..]).coder == whole.coder

    writing.put(edit encoder, written)
  }

  decisions = encoder.decisions
  payload = encoder.finish()
  var reading = copy start, decoder = Decoder.expecting(payload, decisions)
  spec first = decoder
  prove first.expects(whole.decisions)
  for at, written in records {
    invariant reading.can_code_all(records[at..])
    invariant decoder.is_partway(reading.coded_all(records[at..]).decisions, whole.decisions, first)
    invariant reading.coded_all(records[at..]).coder == whole.coder

    record = reading.get(edit decoder)
    if not written.is_read_as(record, reading.pattern(), reading.row()) { return false }
  }

  prove reading == writing  // This line is part of what's shown, and no mere step.
  decoder.is_at_end()
}

fn RecordCoder.put(edit self, edit encoder: Encoder, written: Written) {
  proved require @can_code(written)
  spec coded = (old self).coded(written)
  claim encoder.decisions == old encoder.decisions + coded.decisions and self == coded.coder

  match written {
    :hit(beam, point, pattern, row) => @put_hit(edit encoder, beam, point, pattern, row)
    :plain(point, pattern, row) => @put_plain(edit encoder, point, pattern, row)
    :text(line) => @put_text(edit encoder, line)
    :places(places) => @put_places(edit encoder, places)
    :scanner(device) => @put_scanner(edit encoder, device)
    :rows => @put_rows(edit encoder)
    :scale(scaling) => @put_scale(edit encoder, scaling)
    :end_of_frame => @put_end_of_frame(edit encoder)
  }
}

pub spec fn RecordCoder.can_code_all(self, records: [Written]) -> Bool {
  decreases records.size

  records.size == 0
    or (@can_code(records[0]) and @coded(records[0]).coder.can_code_all(records[1..]))
}

spec fn RecordCoder.coded_all(self, records: [Written]) -> Coded<RecordCoder> {
  decreases records.size

  if records.size == 0 or not @can_code(records[0]) { return Coded { decisions: [], coder: self } }

  first = @coded(records[0])
  rest = first.coder.coded_all(records[1..])
  Coded { decisions: first.decisions + rest.decisions, coder: rest.coder }
}
