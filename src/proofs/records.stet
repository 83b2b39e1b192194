part of records

// A record as it's put, with all that goes into it.
pub type Written =
  | hit(Beam, Point, List<u8>)
  | plain(Point, List<u8>)
  | text(List<u8>)
  | places(Places)
  | scanner(Scanner)
  | end_of_frame

spec fn Written.kind(self) -> Kind {
  match self {
    :hit(_, _, _) => :hit
    :plain(_, _) => :plain
    :text(_) => :text
    :places(_) => :places
    :scanner(_) => :scanner
    :end_of_frame => :end_of_frame
  }
}

fn Written.record(self) -> Record {
  match self {
    :hit(_, point, _) => :hit(point)
    :plain(point, _) => :plain(point)
    :text(_) => :text
    :places(places) => :places(places)
    :scanner(device) => :scanner(device)
    :end_of_frame => :end_of_frame
  }
}

fn Written.pattern(self) -> [u8]? {
  match self {
    :hit(_, _, pattern) | :plain(_, pattern) | :text(pattern) => pattern
    :places(_) | :scanner(_) | :end_of_frame => none
  }
}

pub fn Written.is_read_as(self, record: Record, pattern: [u8]) -> Bool {
  record == @record() and pattern == (@pattern() else pattern)
}

pub spec fn RecordCoder.can_code(self, written: Written) -> Bool {
  (written.pattern() else []).size <= max_line_size
    and if written is :hit(beam, point, _) {
      @hits is some(hits) and hits.scanner().can_hit(beam, point)
    }
}

// The format of a record, which both the `put` methods and `get` are proved to follow.
pub spec fn RecordCoder.coded(self, written: Written) -> Coded<RecordCoder> {
  opaque

  require @can_code(written)
  claim result.coder.scanner()
    == if written is :scanner(device) { some(device) } else { @scanner() }

  kind = @coded_kind(written.kind(), 0)
  body = kind.coder.coded_body(written)
  pattern = written.pattern()
    else return Coded { decisions: kind.decisions + body.decisions, coder: body.coder }
  end = body.coder.patterns.coded(pattern)
  Coded {
    decisions: kind.decisions + body.decisions + end.decisions,
    coder: RecordCoder { ..body.coder, patterns: end.coder },
  }
}

// A kind that's none of those before `asked`.
spec fn RecordCoder.coded_kind(self, kind: Kind, asked: Int) -> Coded<RecordCoder> {
  decreases kind_count - asked
  claim identical(result.coder.hits, @hits)

  if not 0 <= asked <= min(Int(kind), kind_count - 2) {
    return Coded { decisions: [], coder: RecordCoder { ..self, last_kind: kind } }
  }

  odds = @is_kind[Int(@last_kind)][asked]
  var coder = self
  coder.is_kind[Int(@last_kind)][asked] = odds.after(asked == Int(kind))
  rest = coder.coded_kind(kind, asked + 1)
  Coded { decisions: [odds.decision(asked == Int(kind))] + rest.decisions, coder: rest.coder }
}

spec fn RecordCoder.coded_body(self, written: Written) -> Coded<RecordCoder> {
  opaque

  require @can_code(written)
  claim result.coder.scanner()
    == if written is :scanner(device) { some(device) } else { @scanner() }

  match written {
    :hit(beam, point, _) => {
      hit = (@hits else never).coded(beam, point)
      Coded { decisions: hit.decisions, coder: RecordCoder { ..self, hits: hit.coder } }
    }
    :plain(point, _) => {
      steps = coded_steps(@plain_steps, @last_plain, point)
      Coded {
        decisions: steps.decisions,
        coder: RecordCoder { ..self, plain_steps: steps.coder, last_plain: point },
      }
    }
    :places(places) => {
      number = @settings.coded(places)
      Coded { decisions: number.decisions, coder: RecordCoder { ..self, settings: number.coder } }
    }
    :scanner(device) => {
      numbers = scanner_coder.coded(@settings, device)
      Coded {
        decisions: numbers.decisions,
        coder: RecordCoder { ..self, settings: numbers.coder, hits: HitCoder.new(device) },
      }
    }
    :text(_) | :end_of_frame => Coded { decisions: [], coder: self }
  }
}

spec fn coded_steps(steps: StepCoders, from: Point, to: Point) -> Coded<StepCoders> {
  opaque

  x = steps[0].coded(to[0] - from[0])
  y = steps[1].coded(to[1] - from[1])
  z = steps[2].coded(to[2] - from[2])
  Coded { decisions: x.decisions + y.decisions + z.decisions, coder: [x.coder, y.coder, z.coder] }
}

// This puts the coders' claims together, from the records to a frame's bytes and back. Any records
// come back, in order, and leave the reader as they left the writer, ready for the next frame.
pub fn records_come_back(start: RecordCoder, records: [Written]) -> Bool {
  proved require start.can_code_all(records)
  claim succeeds and result

  spec whole = start.coded_all(records)
  var writing = copy start, encoder = Encoder.new()
  for at, written in records {
    invariant writing.can_code_all(records[at..])
    invariant encoder.decisions + writing.coded_all(records[at..]).decisions == whole.decisions
    invariant writing.coded_all(records[at..]).coder == whole.coder

    writing.put(edit encoder, written)
  }

  decisions = encoder.decisions
  payload = encoder.finish()
  var reading = copy start, decoder = Decoder.expecting(payload, decisions)
  spec first = decoder
  prove first.expects(whole.decisions)
  for at, written in records {
    invariant reading.can_code_all(records[at..])
    invariant decoder.is_partway(reading.coded_all(records[at..]).decisions, whole.decisions, first)
    invariant reading.coded_all(records[at..]).coder == whole.coder

    record = reading.get(edit decoder)
    if not written.is_read_as(record, reading.pattern()) { return false }
  }

  prove reading == writing  // This line is part of what's shown, and no mere step.
  decoder.is_at_end()
}

fn RecordCoder.put(edit self, edit encoder: Encoder, written: Written) {
  proved require @can_code(written)
  spec coded = (old self).coded(written)
  claim encoder.decisions == old encoder.decisions + coded.decisions and self == coded.coder

  match written {
    :hit(beam, point, pattern) => @put_hit(edit encoder, beam, point, pattern)
    :plain(point, pattern) => @put_plain(edit encoder, point, pattern)
    :text(line) => @put_text(edit encoder, line)
    :places(places) => @put_places(edit encoder, places)
    :scanner(device) => @put_scanner(edit encoder, device)
    :end_of_frame => @put_end_of_frame(edit encoder)
  }
}

pub spec fn RecordCoder.can_code_all(self, records: [Written]) -> Bool {
  decreases records.size

  records.size == 0
    or (@can_code(records[0]) and @coded(records[0]).coder.can_code_all(records[1..]))
}

spec fn RecordCoder.coded_all(self, records: [Written]) -> Coded<RecordCoder> {
  decreases records.size

  if records.size == 0 or not @can_code(records[0]) { return Coded { decisions: [], coder: self } }

  first = @coded(records[0])
  rest = first.coder.coded_all(records[1..])
  Coded { decisions: first.decisions + rest.decisions, coder: rest.coder }
}
