// The records in a frame's payload. There's one for each line, and others that set the scene.
//
// A record begins with its kind, and a line's record ends with its pattern. What the coders have
// learned carries on from one frame to the next.

import ./frames { Damage }
import ./hit_coder { HitCoder }
import ./lines { Coordinate, Places, Point }
import ./number_coder { NumberCoder }
import ./pattern_coder { PatternCoder }
import ./range_coder { Decoder, Encoder, Odds }
import ./scanner { Beam, Scanner }
import ./scanner_coder

pub type Record =
  | hit(Point)        // A line whose point is on a beam.
  | plain(Point)      // A line whose point is stored without the help of a beam.
  | text              // A line with no point.
  | places(Places)    // The unit of the points that follow.
  | scanner(Scanner)  // The scanner whose beams the following hits are on.
  | end_of_frame

type Kind = hit | plain | text | places | scanner | end_of_frame

const kind_count = Kind.all.size

pub type RecordCoder {
  // This is indexed by the last record's kind, and then by the kind that's asked about.
  is_kind: [[Odds; kind_count]; kind_count] = [[Odds.new(); kind_count]; kind_count],
  last_kind: Kind = :end_of_frame,
  patterns: PatternCoder = PatternCoder.new(),
  settings: NumberCoder = NumberCoder.new(),
  plain_steps: [NumberCoder; 3] = [NumberCoder.new(); 3],
  last_plain: Point = [0; 3],
  hits: HitCoder? = none,
}

pub fn RecordCoder.new() -> RecordCoder { RecordCoder {} }

// The pattern of the line that was last read.
pub fn RecordCoder.pattern(self) -> [u8] { @patterns.pattern }

pub fn RecordCoder.put_hit(
  edit self,
  edit encoder: Encoder,
  beam: Beam,
  point: Point,
  pattern: [u8],
) {
  @put_kind(edit encoder, :hit)
  edit hits = @hits else panic("a scanner comes before its hits")
  hits.put(edit encoder, beam, point)
  @patterns.put(edit encoder, pattern)
}

// A plain point is stored as its difference from the last plain one.
pub fn RecordCoder.put_plain(edit self, edit encoder: Encoder, point: Point, pattern: [u8]) {
  // It changes nothing that a hit is predicted from.
  claim identical(@hits, old @hits)

  @put_kind(edit encoder, :plain)
  for axis in 0..3 {
    @plain_steps[axis].put(edit encoder, point[axis] - @last_plain[axis])
  }

  @last_plain = point
  @patterns.put(edit encoder, pattern)
}

pub fn RecordCoder.put_text(edit self, edit encoder: Encoder, line: [u8]) {
  @put_kind(edit encoder, :text)
  @patterns.put(edit encoder, line)
}

pub fn RecordCoder.put_places(edit self, edit encoder: Encoder, places: Places) {
  @put_kind(edit encoder, :places)
  @settings.put(edit encoder, places)
}

pub fn RecordCoder.put_scanner(edit self, edit encoder: Encoder, device: Scanner) {
  @put_kind(edit encoder, :scanner)
  scanner_coder.put(edit @settings, edit encoder, device)
  @start_hits(device)
}

pub fn RecordCoder.put_end_of_frame(edit self, edit encoder: Encoder) {
  @put_kind(edit encoder, :end_of_frame)
}

pub fn RecordCoder.get(edit self, edit decoder: Decoder) -> Record fails Damage {
  // Only a hit or a new scanner changes what hits are predicted from.
  claim if succeeds and result is not (:hit(_) | :scanner(_)) { identical(@hits, old @hits) }

  record: Record = match @get_kind(edit decoder) {
    :hit => {
      edit hits = @hits else fail :bad_record
      :hit(hits.get(edit decoder) else fail :bad_record)
    }
    :plain => :plain(@get_plain(edit decoder))
    :text => :text
    :places => return :places(Places.of(@settings.get(edit decoder)) else fail :bad_record)
    :scanner => return :scanner(@get_scanner(edit decoder) else fail :bad_record)
    :end_of_frame => return :end_of_frame
  }

  if not @patterns.advance(edit decoder) { fail :bad_record }
  record
}

fn RecordCoder.get_plain(edit self, edit decoder: Decoder) -> Point fails Damage {
  for axis in 0..3 {
    step = @plain_steps[axis].get(edit decoder)
    @last_plain[axis] = Coordinate.of(@last_plain[axis] + step) else fail :bad_record
  }

  @last_plain
}

fn RecordCoder.get_scanner(edit self, edit decoder: Decoder) -> Scanner? {
  device = try scanner_coder.get(edit @settings, edit decoder)
  @start_hits(device)
  device
}

fn RecordCoder.start_hits(edit self, device: Scanner) {
  @hits = none  // The old scanner's sweeps are freed before the new ones are made.
  @hits = HitCoder.new(device)
}

inline fn RecordCoder.put_kind(edit self, edit encoder: Encoder, kind: Kind) {
  for asked in 0..min(Int(kind) + 1, kind_count - 1) {
    encoder.put(edit @is_kind[Int(@last_kind)][asked], asked == Int(kind))
  }

  @last_kind = kind
}

inline fn RecordCoder.get_kind(edit self, edit decoder: Decoder) -> Kind {
  var asked = 0
  while asked < kind_count - 1 and not decoder.get(edit @is_kind[Int(@last_kind)][asked]) {
    asked += 1
  }

  @last_kind = Kind.all[asked]
  @last_kind
}
