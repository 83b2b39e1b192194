// The records in a frame's payload. There's one for each line, and others that set the scene.
//
// A record begins with its kind, and a line's record ends with its pattern. Once rows have begun, a
// point's row follows that. What the coders have learned carries on from one frame to the next.

part proofs/records

import ./change_coder { ChangeCoder, Part }
import ./figures { ShownPlaces }
import ./frames { Damage }
import ./hit_coder { HitCoder }
import ./lines { Coordinate, Places, Point, max_line_size }
import ./number_coder { NumberCoder }
import ./pattern_coder { PatternCoder }
import ./range_coder { Coded, Decoder, Encoder, Odds }
import ./row_coder { Clues, ColumnIndex, RowCoder }
import ./rows { Row }
import ./scanner { Beam, Scanner }
import ./scanner_coder
import ./styles { Precision, Scale, Step }

pub type Record =
  | hit(Point)        // A line whose point is on a beam.
  | plain(Point)      // A line whose point is stored without the help of a beam.
  | text              // A line with no point.
  | places(Places)    // The unit of the points that follow.
  | scanner(Scanner)  // The scanner whose beams the following hits are on.
  | rows              // Each point that follows has a row.
  | scale(Scaling)    // The scale of the numbers that follow in one column.
  | end_of_frame

// The rows of hits and of plain points are coded apart, each with scales of their own.
pub type Storage = hit | plain

pub data Scaling { storage: Storage, column: ColumnIndex, scale: Scale }

const scaling_parts = 5

spec fn Record.bears_on_hit_rows(self) -> Bool {
  self is :hit(_) | :scanner(_) | :scale(Scaling { storage: :hit, .. })
}

type Kind = hit | plain | text | setting | scanner | end_of_frame

// A setting begins with a count of places, or else with one of these. The first release had only
// places, so its archives are ones in which rows never begin.
const rows_tag = -1
const scale_tag = -2

const kind_count = Kind.all.size

type StepCoders = [NumberCoder; 3]

pub type RecordCoder {
  // This is indexed by the last record's kind, and then by the kind that's asked about.
  is_kind: [[Odds; kind_count]; kind_count] = [[Odds.new(); kind_count]; kind_count],
  last_kind: Kind = :end_of_frame,
  patterns: PatternCoder = PatternCoder.new(),
  settings: NumberCoder = NumberCoder.new(),
  plain_steps: StepCoders = [NumberCoder.new(); 3],
  last_plain: Point = [0; 3],
  hits: HitCoder? = none,
  pub readonly has_rows: Bool = false,
  scalings: ChangeCoder<scaling_parts> = ChangeCoder.new(),
  hit_rows: RowCoder = RowCoder.new(none),
  plain_rows: RowCoder = RowCoder.new(none),
}

pub fn RecordCoder.new() -> RecordCoder { RecordCoder {} }

pub spec fn RecordCoder.scanner(self) -> Scanner? { @hits.map(hits => hits.scanner()) }

// The pattern of the line that was last read.
pub fn RecordCoder.pattern(self) -> [u8] { @patterns.pattern }

// The row of the point that was last read, if rows have begun.
pub fn RecordCoder.row(self) -> read Row? {
  if not @has_rows { return none }
  if @last_kind is :hit { @hit_rows.row } else { @plain_rows.row }
}

pub fn RecordCoder.scale(self, storage: Storage, column: ColumnIndex) -> Scale? {
  match storage {
    :hit => @hit_rows.scale(column)
    :plain => @plain_rows.scale(column)
  }
}

pub fn RecordCoder.put_hit(
  edit self,
  edit encoder: Encoder,
  beam: Beam,
  point: Point,
  pattern: [u8],
  row: Row = Row {},
) {
  require pattern.size <= max_line_size
  proved require @can_code(:hit(beam, point, pattern, row))
  spec coded = (old self).coded(:hit(beam, point, pattern, row))
  claim encoder.decisions == old encoder.decisions + coded.decisions and self == coded.coder

  @put_kind(edit encoder, :hit)
  edit hits = @hits else panic("a scanner comes before its hits")
  hits.put(edit encoder, beam, point)
  @patterns.put(edit encoder, pattern)
  @put_row(edit encoder, :hit, row)
}

// A plain point is stored as its difference from the last plain one.
pub fn RecordCoder.put_plain(
  edit self,
  edit encoder: Encoder,
  point: Point,
  pattern: [u8],
  row: Row = Row {},
) {
  require pattern.size <= max_line_size
  proved require @can_code(:plain(point, pattern, row))
  spec coded = (old self).coded(:plain(point, pattern, row))
  claim encoder.decisions == old encoder.decisions + coded.decisions and self == coded.coder

  // It changes nothing that a hit, or a hit's further numbers, are predicted from.
  claim identical(@hits, old @hits) and identical(@hit_rows, old @hit_rows)

  @put_kind(edit encoder, :plain)
  put_steps(edit @plain_steps, edit encoder, @last_plain, point)
  @last_plain = point
  @patterns.put(edit encoder, pattern)
  @put_row(edit encoder, :plain, row)
}

pub fn RecordCoder.put_text(edit self, edit encoder: Encoder, line: [u8]) {
  require line.size <= max_line_size
  spec coded = (old self).coded(:text(line))
  claim encoder.decisions == old encoder.decisions + coded.decisions and self == coded.coder

  @put_kind(edit encoder, :text)
  @patterns.put(edit encoder, line)
}

pub fn RecordCoder.put_places(edit self, edit encoder: Encoder, places: Places) {
  spec coded = (old self).coded(:places(places))
  claim encoder.decisions == old encoder.decisions + coded.decisions and self == coded.coder

  @put_kind(edit encoder, :setting)
  @settings.put(edit encoder, places)
}

pub fn RecordCoder.put_rows(edit self, edit encoder: Encoder) {
  spec coded = (old self).coded(:rows)
  claim encoder.decisions == old encoder.decisions + coded.decisions and self == coded.coder

  @put_kind(edit encoder, :setting)
  @settings.put(edit encoder, rows_tag)
  @has_rows = true
}

pub fn RecordCoder.put_scale(edit self, edit encoder: Encoder, scaling: Scaling) {
  spec coded = (old self).coded(:scale(scaling))
  claim encoder.decisions == old encoder.decisions + coded.decisions and self == coded.coder

  // The plain points' scales have no bearing on the hits' numbers either.
  claim if scaling.storage is :plain { identical(@hit_rows, old @hit_rows) }

  @put_kind(edit encoder, :setting)
  @settings.put(edit encoder, scale_tag)
  @scalings.put(edit encoder, [0; scaling_parts], scaling.parts())
  @set_scale(scaling)
}

pub fn RecordCoder.put_scanner(edit self, edit encoder: Encoder, device: Scanner) {
  spec coded = (old self).coded(:scanner(device))
  claim encoder.decisions == old encoder.decisions + coded.decisions and self == coded.coder

  @put_kind(edit encoder, :scanner)
  scanner_coder.put(edit @settings, edit encoder, device)
  @start_hits(device)
}

pub fn RecordCoder.put_end_of_frame(edit self, edit encoder: Encoder) {
  spec coded = (old self).coded(:end_of_frame)
  claim encoder.decisions == old encoder.decisions + coded.decisions and self == coded.coder

  @put_kind(edit encoder, :end_of_frame)
}

pub fn RecordCoder.get(edit self, edit decoder: Decoder) -> Record fails Damage {
  // It gives back the record that was put, with its pattern and row, and learns the same from it.
  claim every written: Written {
    if (old self).can_code(written) {
      spec coded = (old self).coded(written)
      if (old decoder).expects(coded.decisions) {
        succeeds
          and written.is_read_as(result, @pattern(), @row())
          and self == coded.coder
          and decoder.has_read(coded.decisions, old decoder)
      }
    }
  }

  // Only a hit or a new scanner changes what hits are predicted from.
  claim if succeeds and result is not (:hit(_) | :scanner(_)) { identical(@hits, old @hits) }

  // Nor does anything else change what their numbers are predicted from, but a scale of their own.
  claim if succeeds and not result.bears_on_hit_rows() { identical(@hit_rows, old @hit_rows) }

  kind = @get_kind(edit decoder)
  record = @get_body(edit decoder, kind) else fail :bad_record
  if kind is :hit | :plain | :text { @get_line(edit decoder, kind) }
  record
}

// Reads a line's pattern and row.
inline fn RecordCoder.get_line(edit self, edit decoder: Decoder, kind: Kind) fails Damage {
  claim every written: Written {
    if written.pattern() is some(pattern) and pattern.size <= max_line_size {
      spec coded = (old self).coded_line(kind, written)
      if (old decoder).expects(coded.decisions) {
        succeeds and self == coded.coder and decoder.has_read(coded.decisions, old decoder)
      }
    }
  }

  claim if kind is not :hit { identical(@hit_rows, old @hit_rows) }

  if not @patterns.advance(edit decoder) { fail :bad_record }
  @get_row(edit decoder, kind)
}

// Reads what's between a record's kind and its pattern.
inline fn RecordCoder.get_body(edit self, edit decoder: Decoder, kind: Kind) -> Record? {
  claim every written: Written {
    if written.kind() == kind and (old self).can_code(written) {
      spec coded = (old self).coded_body(written)
      if (old decoder).expects(coded.decisions) {
        result == written.record()
          and self == coded.coder
          and decoder.has_read(coded.decisions, old decoder)
      }
    }
  }

  claim if result is some(record) and not record.bears_on_hit_rows() {
    kind is not :hit and identical(@hit_rows, old @hit_rows)
  }

  match kind {
    :hit => {
      edit hits = @hits else return none
      :hit(try hits.get(edit decoder))
    }
    :plain => {
      @last_plain = try get_steps(edit @plain_steps, edit decoder, @last_plain)
      :plain(@last_plain)
    }
    :text => :text
    :setting => @get_setting(edit decoder)
    :scanner => {
      device = try scanner_coder.get(edit @settings, edit decoder)
      @start_hits(device)
      :scanner(device)
    }
    :end_of_frame => :end_of_frame
  }
}

fn RecordCoder.get_setting(edit self, edit decoder: Decoder) -> Record? {
  claim every written: Written {
    if written.kind() == :setting {
      spec coded = (old self).coded_setting(written)
      if (old decoder).expects(coded.decisions) {
        result == written.record()
          and self == coded.coder
          and decoder.has_read(coded.decisions, old decoder)
      }
    }
  }

  claim if result is some(record) and not record.bears_on_hit_rows() {
    identical(@hit_rows, old @hit_rows)
  }

  tag = @settings.get(edit decoder)
  if tag == rows_tag {
    @has_rows = true
    :rows
  } else if tag == scale_tag {
    scaling = try Scaling.of_parts(try @scalings.get(edit decoder, [0; scaling_parts]))
    @set_scale(scaling)
    :scale(scaling)
  } else {
    :places(try Places.of(tag))
  }
}

inline fn RecordCoder.set_scale(edit self, scaling: Scaling) {
  claim self == (old self).with_scale(scaling)

  match scaling.storage {
    :hit => @hit_rows.set_scale(scaling.column, scaling.scale)
    :plain => @plain_rows.set_scale(scaling.column, scaling.scale)
  }
}

// A precision shares the last part, so that the scales of older archives are ones that have none.
inline fn Scaling.parts(self) -> [Part; scaling_parts] {
  form = Int(@scale.has_codes) + 2 * (@scale.precision else 0)
  [Int(@storage), @column, @scale.places, @scale.step, form]
}

// Returns none if a part is out of range.
inline fn Scaling.of_parts(parts: [Part; scaling_parts]) -> Scaling? {
  [storage, column, places, step, form] = parts
  if form < 0 { return none }

  Scaling {
    storage: try Storage.all.get(storage),
    column: try ColumnIndex.of(column),
    scale: Scale {
      places: try ShownPlaces.of(places),
      step: try Step.of(step),
      has_codes: form % 2 == 1,
      precision: if form < 2 { none } else { try Precision.of(form / 2) },
    },
  }
}

inline fn RecordCoder.put_row(edit self, edit encoder: Encoder, kind: Kind, row: Row) {
  spec coded = (old self).coded_row(kind, row)
  claim encoder.decisions == old encoder.decisions + coded.decisions and self == coded.coder

  if not @has_rows { return }
  if kind is :hit {
    @hit_rows.put(edit encoder, hit_clues(@hits), row)
  } else if kind is :plain {
    @plain_rows.put(edit encoder, plain_clues(@hit_rows), row)
  }
}

inline fn RecordCoder.get_row(edit self, edit decoder: Decoder, kind: Kind) fails Damage {
  claim every row: Row {
    spec coded = (old self).coded_row(kind, row)
    if (old decoder).expects(coded.decisions) {
      succeeds and self == coded.coder and decoder.has_read(coded.decisions, old decoder)
    }
  }

  if not @has_rows { return }
  if kind is :hit {
    @hit_rows.advance(edit decoder, hit_clues(@hits))
  } else if kind is :plain {
    @plain_rows.advance(edit decoder, plain_clues(@hit_rows))
  }
}

inline fn hit_clues(hits: HitCoder?) -> Clues {
  Clues { indexes: hits.map(coder => coder.beam_indexes()) }
}

inline fn plain_clues(hit_rows: RowCoder) -> Clues { Clues { last_hit: hit_rows.row.cells } }

inline fn put_steps(edit steps: StepCoders, edit encoder: Encoder, from: Point, to: Point) {
  spec coded = coded_steps(old steps, from, to)
  claim encoder.decisions == old encoder.decisions + coded.decisions and steps == coded.coder

  for axis in 0..3 { steps[axis].put(edit encoder, to[axis] - from[axis]) }
}

inline fn get_steps(edit steps: StepCoders, edit decoder: Decoder, from: Point) -> Point? {
  claim every to: Point {
    spec coded = coded_steps(old steps, from, to)
    if (old decoder).expects(coded.decisions) {
      result == to and steps == coded.coder and decoder.has_read(coded.decisions, old decoder)
    }
  }

  [
    try Coordinate.of(from[0] + steps[0].get(edit decoder)),
    try Coordinate.of(from[1] + steps[1].get(edit decoder)),
    try Coordinate.of(from[2] + steps[2].get(edit decoder)),
  ]
}

fn RecordCoder.start_hits(edit self, device: Scanner) {
  @hits = none  // The old scanner's sweeps are freed before the new ones are made.
  @hit_rows = RowCoder.new(device.beam_count)
  @hits = HitCoder.new(device)
}

inline fn RecordCoder.put_kind(edit self, edit encoder: Encoder, kind: Kind) {
  spec whole = (old self).coded_kind(kind, 0)
  claim encoder.decisions == old encoder.decisions + whole.decisions and self == whole.coder

  for asked in 0..min(Int(kind) + 1, kind_count - 1) {
    spec rest = @coded_kind(kind, asked)

    invariant encoder.decisions + rest.decisions == old encoder.decisions + whole.decisions
    invariant rest.coder == whole.coder

    encoder.put(edit @is_kind[Int(@last_kind)][asked], asked == Int(kind))
  }

  @last_kind = kind
}

inline fn RecordCoder.get_kind(edit self, edit decoder: Decoder) -> Kind {
  claim every kind: Kind {
    spec whole = (old self).coded_kind(kind, 0)
    if (old decoder).expects(whole.decisions) {
      result == kind and self == whole.coder and decoder.has_read(whole.decisions, old decoder)
    }
  }

  var asked = 0
  while asked < kind_count - 1 {
    invariant 0 <= asked < kind_count
    invariant every kind: Kind {
      spec whole = (old self).coded_kind(kind, 0)
      if (old decoder).expects(whole.decisions) {
        spec rest = @coded_kind(kind, asked)
        asked <= Int(kind)
          and rest.coder == whole.coder
          and decoder.is_partway(rest.decisions, whole.decisions, old decoder)
      }
    }

    if decoder.get(edit @is_kind[Int(@last_kind)][asked]) { break }
    asked += 1
  }

  @last_kind = Kind.all[asked]
  @last_kind
}
