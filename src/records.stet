// The records in a frame's payload. There's one for each line, and others that set the scene.
//
// A record begins with its kind, and a line's record ends with its pattern. What the coders have
// learned carries on from one frame to the next.

part proofs/records

import ./frames { Damage }
import ./hit_coder { HitCoder }
import ./lines { Coordinate, Places, Point, max_line_size }
import ./number_coder { NumberCoder }
import ./pattern_coder { PatternCoder }
import ./range_coder { Coded, Decoder, Encoder, Odds }
import ./scanner { Beam, Scanner }
import ./scanner_coder

pub type Record =
  | hit(Point)        // A line whose point is on a beam.
  | plain(Point)      // A line whose point is stored without the help of a beam.
  | text              // A line with no point.
  | places(Places)    // The unit of the points that follow.
  | scanner(Scanner)  // The scanner whose beams the following hits are on.
  | end_of_frame

type Kind = hit | plain | text | places | scanner | end_of_frame

const kind_count = Kind.all.size

type StepCoders = [NumberCoder; 3]

pub type RecordCoder {
  // This is indexed by the last record's kind, and then by the kind that's asked about.
  is_kind: [[Odds; kind_count]; kind_count] = [[Odds.new(); kind_count]; kind_count],
  last_kind: Kind = :end_of_frame,
  patterns: PatternCoder = PatternCoder.new(),
  settings: NumberCoder = NumberCoder.new(),
  plain_steps: StepCoders = [NumberCoder.new(); 3],
  last_plain: Point = [0; 3],
  hits: HitCoder? = none,
}

pub fn RecordCoder.new() -> RecordCoder { RecordCoder {} }

pub spec fn RecordCoder.scanner(self) -> Scanner? { @hits.map(hits => hits.scanner()) }

// The pattern of the line that was last read.
pub fn RecordCoder.pattern(self) -> [u8] { @patterns.pattern }

pub fn RecordCoder.put_hit(
  edit self,
  edit encoder: Encoder,
  beam: Beam,
  point: Point,
  pattern: [u8],
) {
  require pattern.size <= max_line_size
  proved require @can_code(:hit(beam, point, pattern))
  spec coded = (old self).coded(:hit(beam, point, pattern))
  claim encoder.decisions == old encoder.decisions + coded.decisions and self == coded.coder

  @put_kind(edit encoder, :hit)
  edit hits = @hits else panic("a scanner comes before its hits")
  hits.put(edit encoder, beam, point)
  @patterns.put(edit encoder, pattern)
}

// A plain point is stored as its difference from the last plain one.
pub fn RecordCoder.put_plain(edit self, edit encoder: Encoder, point: Point, pattern: [u8]) {
  require pattern.size <= max_line_size
  spec coded = (old self).coded(:plain(point, pattern))
  claim encoder.decisions == old encoder.decisions + coded.decisions and self == coded.coder

  // It changes nothing that a hit is predicted from.
  claim identical(@hits, old @hits)

  @put_kind(edit encoder, :plain)
  put_steps(edit @plain_steps, edit encoder, @last_plain, point)
  @last_plain = point
  @patterns.put(edit encoder, pattern)
}

pub fn RecordCoder.put_text(edit self, edit encoder: Encoder, line: [u8]) {
  require line.size <= max_line_size
  spec coded = (old self).coded(:text(line))
  claim encoder.decisions == old encoder.decisions + coded.decisions and self == coded.coder

  @put_kind(edit encoder, :text)
  @patterns.put(edit encoder, line)
}

pub fn RecordCoder.put_places(edit self, edit encoder: Encoder, places: Places) {
  spec coded = (old self).coded(:places(places))
  claim encoder.decisions == old encoder.decisions + coded.decisions and self == coded.coder

  @put_kind(edit encoder, :places)
  @settings.put(edit encoder, places)
}

pub fn RecordCoder.put_scanner(edit self, edit encoder: Encoder, device: Scanner) {
  spec coded = (old self).coded(:scanner(device))
  claim encoder.decisions == old encoder.decisions + coded.decisions and self == coded.coder

  @put_kind(edit encoder, :scanner)
  scanner_coder.put(edit @settings, edit encoder, device)
  @start_hits(device)
}

pub fn RecordCoder.put_end_of_frame(edit self, edit encoder: Encoder) {
  spec coded = (old self).coded(:end_of_frame)
  claim encoder.decisions == old encoder.decisions + coded.decisions and self == coded.coder

  @put_kind(edit encoder, :end_of_frame)
}

pub fn RecordCoder.get(edit self, edit decoder: Decoder) -> Record fails Damage {
  // It gives back the record that was put, with its pattern, and learns the same from it.
  claim every written: Written {
    if (old self).can_code(written) {
      spec coded = (old self).coded(written)
      if (old decoder).expects(coded.decisions) {
        succeeds
          and written.is_read_as(result, @pattern())
          and self == coded.coder
          and decoder.has_read(coded.decisions, old decoder)
      }
    }
  }

  // Only a hit or a new scanner changes what hits are predicted from.
  claim if succeeds and result is not (:hit(_) | :scanner(_)) { identical(@hits, old @hits) }

  kind = @get_kind(edit decoder)
  record = @get_body(edit decoder, kind) else fail :bad_record
  if kind is :hit | :plain | :text and not @patterns.advance(edit decoder) { fail :bad_record }
  record
}

// Reads what's between a record's kind and its pattern.
inline fn RecordCoder.get_body(edit self, edit decoder: Decoder, kind: Kind) -> Record? {
  claim every written: Written {
    if written.kind() == kind and (old self).can_code(written) {
      spec coded = (old self).coded_body(written)
      if (old decoder).expects(coded.decisions) {
        result == written.record()
          and self == coded.coder
          and decoder.has_read(coded.decisions, old decoder)
      }
    }
  }

  match kind {
    :hit => {
      edit hits = @hits else return none
      :hit(try hits.get(edit decoder))
    }
    :plain => {
      @last_plain = try get_steps(edit @plain_steps, edit decoder, @last_plain)
      :plain(@last_plain)
    }
    :text => :text
    :places => :places(try Places.of(@settings.get(edit decoder)))
    :scanner => {
      device = try scanner_coder.get(edit @settings, edit decoder)
      @start_hits(device)
      :scanner(device)
    }
    :end_of_frame => :end_of_frame
  }
}

inline fn put_steps(edit steps: StepCoders, edit encoder: Encoder, from: Point, to: Point) {
  spec coded = coded_steps(old steps, from, to)
  claim encoder.decisions == old encoder.decisions + coded.decisions and steps == coded.coder

  for axis in 0..3 { steps[axis].put(edit encoder, to[axis] - from[axis]) }
}

inline fn get_steps(edit steps: StepCoders, edit decoder: Decoder, from: Point) -> Point? {
  claim every to: Point {
    spec coded = coded_steps(old steps, from, to)
    if (old decoder).expects(coded.decisions) {
      result == to and steps == coded.coder and decoder.has_read(coded.decisions, old decoder)
    }
  }

  [
    try Coordinate.of(from[0] + steps[0].get(edit decoder)),
    try Coordinate.of(from[1] + steps[1].get(edit decoder)),
    try Coordinate.of(from[2] + steps[2].get(edit decoder)),
  ]
}

fn RecordCoder.start_hits(edit self, device: Scanner) {
  @hits = none  // The old scanner's sweeps are freed before the new ones are made.
  @hits = HitCoder.new(device)
}

inline fn RecordCoder.put_kind(edit self, edit encoder: Encoder, kind: Kind) {
  spec whole = (old self).coded_kind(kind, 0)
  claim encoder.decisions == old encoder.decisions + whole.decisions and self == whole.coder

  for asked in 0..min(Int(kind) + 1, kind_count - 1) {
    spec rest = @coded_kind(kind, asked)

    invariant encoder.decisions + rest.decisions == old encoder.decisions + whole.decisions
    invariant rest.coder == whole.coder

    encoder.put(edit @is_kind[Int(@last_kind)][asked], asked == Int(kind))
  }

  @last_kind = kind
}

inline fn RecordCoder.get_kind(edit self, edit decoder: Decoder) -> Kind {
  claim every kind: Kind {
    spec whole = (old self).coded_kind(kind, 0)
    if (old decoder).expects(whole.decisions) {
      result == kind and self == whole.coder and decoder.has_read(whole.decisions, old decoder)
    }
  }

  var asked = 0
  while asked < kind_count - 1 {
    invariant 0 <= asked < kind_count
    invariant every kind: Kind {
      spec whole = (old self).coded_kind(kind, 0)
      if (old decoder).expects(whole.decisions) {
        spec rest = @coded_kind(kind, asked)
        asked <= Int(kind)
          and rest.coder == whole.coder
          and decoder.is_partway(rest.decisions, whole.decisions, old decoder)
      }
    }

    if decoder.get(edit @is_kind[Int(@last_kind)][asked]) { break }
    asked += 1
  }

  @last_kind = Kind.all[asked]
  @last_kind
}
