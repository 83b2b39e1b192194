// Turns text into an archive, a batch of lines at a time.

import crc
import ./frames { Frame }
import ./lines { Point, Splitter }
import ./planner { Plan, Planner, are_near }
import ./range_coder { Encoder }
import ./records { RecordCoder }
import ./unpack { Unpacker }

// How much text is studied at once. It's some 700,000 points, or dozens of the finest sweeps.
pub const batch_size = 1 << 24

// A frame ends with the line that takes it past this. One line has under 40,000 decisions, at no
// more than 16 bits each, so the frame stays below `frames.max_payload_size`.
const full_payload_size = 1 << 15

// Returns how much of `text` makes a batch: all of it if it's short, or else its whole lines.
pub fn batch_end(text: [u8], limit: Size = batch_size) -> Size {
  claim result <= min(text.size, limit) and (result > 0 or min(text.size, limit) == 0)

  if text.size < limit { return text.size }
  text[..limit].find_last('\n').map(newline => newline + 1) else limit
}

data Line { end: u32, pattern_start: u32, pattern_end: u32, has_point: Bool }

// A batch's lines, taken apart. A pattern is kept once for each run of lines that has it.
data Batch { lines: List<Line> = [], points: List<Point> = [], patterns: List<u8> = [] }

spec fn Batch.is_within(self, text_size: Int) -> Bool {
  @lines.count(line => line.has_point) == @points.size
    and (every line in @lines {
      line.end <= text_size
        and line.pattern_start <= line.pattern_end <= @patterns.size
        and line.pattern_end - line.pattern_start <= lines.max_line_size
    })
    and every at in 1..@lines.size { @lines[at - 1].end <= @lines[at].end }
}

fn split_lines(text: [u8], places: lines.Places) -> Batch {
  require text.size <= batch_size
  claim result.is_within(text.size)

  var batch = Batch {}, splitter = Splitter.new(places)
  var pattern = List<u8>(), pattern_start = 0, start = 0
  while start < text.size {
    invariant batch.is_within(start) and pattern_start <= batch.patterns.size <= start <= text.size

    end = lines.line_end(text, start)
    found = splitter.split(text[start..end], edit pattern)
    if found is some(point) { batch.points.push(point) }
    if pattern != batch.patterns[pattern_start..] {
      pattern_start = batch.patterns.size
      batch.patterns.extend(pattern)
    }

    batch.lines.push(Line {
      end: u32(end),
      pattern_start: u32(pattern_start),
      pattern_end: u32(batch.patterns.size),
      has_point: found is not none,
    })

    start = end
  }

  batch
}

pub type Packer {
  frames: frames.Writer = frames.Writer.new(),
  records: RecordCoder = RecordCoder.new(),
  planner: Planner = Planner.new(),
  checker: Unpacker = Unpacker.new(),
  text_checksum: u32 = 0,
}
  // The beams that are planned are those of the scanner that was last written.
  claim @planner.scanner() is none or @planner.scanner() == @records.scanner()

pub fn Packer.new() -> Packer { Packer {} }

// Returns the next part of the archive, which holds all of `text`.
pub fn Packer.pack(edit self, text: [u8]) -> List<u8> {
  require 0 < text.size <= batch_size
  claim last unpacks_to(_, checked, original) returned true
    and checked == result
    and original == text

  // People delete a scan once it's packed, so a bug has to show up now and not when it's unpacked.
  output = @encode(text)
  if not unpacks_to(edit @checker, output, text) { refuse_own_archive() }
  output
}

pub fn refuse_own_archive() -> never { panic("a batch wouldn't unpack to its own text") }

fn unpacks_to(edit checker: Unpacker, archive: [u8], text: [u8]) -> Bool {
  var at = 0, matched = 0, is_same = true
  while at < archive.size {
    at += checker.read_frame(
      archive[at..],
      piece => {
        is_same = is_same and text[matched..].starts_with(piece)
        if is_same { matched += piece.size }
      },
      _ => {},
    ) catch _ {
      return false
    }
  }

  is_same and matched == text.size
}

fn Packer.encode(edit self, text: [u8]) -> List<u8> {
  require text.size <= batch_size

  places = lines.usual_places(text)
  batch = split_lines(text, places)
  var output = List<u8>(), encoder = Encoder.new(), frame_start = 0, next_point = 0
  var plan = Plan {}, plan_start = 0
  @records.put_places(edit encoder, places)
  for at, line in batch.lines {
    invariant next_point == batch.lines[..at].count(each => each.has_point)
    invariant 0 <= frame_start <= if at == 0 { 0 } else { batch.lines[at - 1].end }
    invariant 0 <= plan_start <= next_point <= plan_start + plan.beams.size <= batch.points.size
    invariant are_near(@planner.scanner(), plan.beams, batch.points[plan_start..])
    invariant @planner.scanner() is none or @planner.scanner() == @records.scanner()

    pattern = batch.patterns[line.pattern_start..line.pattern_end]
    if line.has_point {
      if next_point == plan_start + plan.beams.size {
        plan = @planner.plan(batch.points[next_point..])
        plan_start = next_point
        if plan.new_scanner is some(device) { @records.put_scanner(edit encoder, device) }
      }

      point = batch.points[next_point]
      match plan.beams[next_point - plan_start] {
        some(beam) => @records.put_hit(edit encoder, beam, point, pattern)
        none => @records.put_plain(edit encoder, point, pattern)
      }

      next_point += 1
    } else {
      @records.put_text(edit encoder, pattern)
    }

    if encoder.size() >= full_payload_size or line.end == text.size {
      @end_frame(replace(edit encoder, Encoder.new()), text[frame_start..line.end], edit output)
      frame_start = line.end
    }
  }

  output
}

// Returns the last part of the archive.
pub fn Packer.finish(take self) -> List<u8> {
  var output = List<u8>()
  @frames.write(Frame { payload: [], text_checksum: @text_checksum }, edit output)
  output
}

fn Packer.end_frame(edit self, take encoder: Encoder, text: [u8], edit output: List<u8>) {
  claim @planner.scanner() == (old @planner).scanner()

  @records.put_end_of_frame(edit encoder)
  @text_checksum = crc.crc32(@text_checksum, text)
  payload = encoder.finish()
  if payload.size > frames.max_payload_size { refuse_own_archive() }
  @frames.write(Frame { payload, text_checksum: @text_checksum }, edit output)
}
