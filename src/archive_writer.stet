// Writes records, and groups them into frames. What to write is for pack.stet to decide.

import crc
import ./batches { Stretch }
import ./frames { Frame }
import ./lines { Places, Point }
import ./range_coder { Encoder }
import ./records { RecordCoder, Scaling }
import ./rows { Row }
import ./scanner { Beam, Scanner }
import ./self_check

// A frame ends with the line that takes it past this. One line has under 48,000 learned decisions,
// at no more than 16 bits each, so the frame stays below `frames.max_payload_size`.
pub const full_payload_size = 1 << 15

pub type ArchiveWriter {
  pub readonly records: RecordCoder = RecordCoder.new(),
  encoder: Encoder = Encoder.new(),  // The records of the frame that's still open.
  text_checksum: u32 = 0,
  frames: frames.Writer = frames.Writer.new(),
  output: List<u8> = [],  // The frames that have ended, until they're taken.
}

pub fn ArchiveWriter.new() -> ArchiveWriter { ArchiveWriter {} }

pub spec fn ArchiveWriter.scanner(self) -> Scanner? { @records.scanner() }

pub fn ArchiveWriter.put_places(edit self, places: Places) {
  claim @scanner() == (old self).scanner()

  @records.put_places(edit @encoder, places)
}

pub fn ArchiveWriter.put_scanner(edit self, device: Scanner) {
  claim @scanner() == device

  @records.put_scanner(edit @encoder, device)
}

pub fn ArchiveWriter.put_scales(edit self, scalings: [Scaling]) {
  claim @scanner() == (old self).scanner() and @records.has_rows == old @records.has_rows

  for scaling in scalings { @records.put_scale(edit @encoder, scaling) }
}

spec fn can_store(device: Scanner?, beam: Beam?, point: Point) -> Bool {
  if beam is some(known) { device is some(current) and current.can_hit(known, point) }
}

// Writes a stretch whose points have these beams. The batch's last line always ends a frame.
pub fn ArchiveWriter.put_lines(edit self, stretch: Stretch, beams: [Beam?]) {
  require beams.size == stretch.points.size
  proved require every at in 0..beams.size { can_store(@scanner(), beams[at], stretch.points[at]) }
  claim @scanner() == (old self).scanner()

  text = stretch.batch_text
  var row = Row {}, next_point = 0, summed_to = stretch.start
  for at, line in stretch.lines {
    invariant next_point == stretch.lines[..at].count(each => each.has_point)
    invariant 0 <= summed_to <= if at == 0 { stretch.start } else { stretch.lines[at - 1].end }
    invariant @scanner() == (old self).scanner()

    if line.has_point {
      // This test only saves time. In a batch with no cells, every row is as bare as the first.
      if stretch.may_have_cells() { stretch.copy_row(line, edit row) }
      @put_point(stretch.points[next_point], beams[next_point], stretch.pattern_of(line), row)
      next_point += 1
    } else {
      @records.put_text(edit @encoder, stretch.pattern_of(line))
    }

    if @encoder.size() >= full_payload_size or line.end == text.size {
      @add_to_checksum(text[summed_to..line.end])
      summed_to = line.end
      @end_frame()
    }
  }

  @add_to_checksum(text[summed_to..stretch.end])
}

inline fn ArchiveWriter.put_point(edit self, point: Point, beam: Beam?, pattern: [u8], row: Row) {
  require pattern.size <= lines.max_line_size
  proved require can_store(@scanner(), beam, point)
  claim @scanner() == (old self).scanner()

  if not @records.has_rows and not row.is_bare() { @records.put_rows(edit @encoder) }
  match beam {
    some(known) => @records.put_hit(edit @encoder, known, point, pattern, row)
    none => @records.put_plain(edit @encoder, point, pattern, row)
  }
}

fn ArchiveWriter.add_to_checksum(edit self, text: [u8]) {
  @text_checksum = crc.crc32(@text_checksum, text)
}

fn ArchiveWriter.end_frame(edit self) {
  claim @scanner() == (old self).scanner()

  @records.put_end_of_frame(edit @encoder)
  payload = replace(edit @encoder, Encoder.new()).finish()
  if payload.size > frames.max_payload_size { self_check.refuse_own_archive() }
  @frames.write(Frame { payload, text_checksum: @text_checksum }, edit @output)
}

// This spoils the archive, so it's only for a copy that measures what the next lines would take.
pub fn ArchiveWriter.drop_open_frame(edit self) { @encoder = Encoder.new() }

// Returns the frames that have ended since the last call.
pub fn ArchiveWriter.take_frames(edit self) -> List<u8> { replace(edit @output, []) }

// Returns the last part of the archive.
pub fn ArchiveWriter.finish(take self) -> List<u8> {
  @frames.write(Frame { payload: [], text_checksum: @text_checksum }, edit @output)
  take @output
}
