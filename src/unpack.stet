// Turns an archive back into text, a frame at a time.

import crc
import ./frames { Damage }
import ./lines { Places, Point }
import ./range_coder { Decoder }
import ./records { Record, RecordCoder }
import ./rows { Row }

const output_buffer_size = 1 << 16

pub type Unpacker {
  frames: frames.Reader = frames.Reader.new(),
  records: RecordCoder = RecordCoder.new(),
  places: Places = 0,
  output: List<u8> = [],
  text_checksum: u32 = 0,
  pub readonly is_finished: Bool = false,
}

pub fn Unpacker.new() -> Unpacker { Unpacker {} }

// Decodes the frame that `input` begins with, and returns its size. It passes the text to `emit` in
// pieces, and each record to `observe`, with the last point's row. `input` has to be all the rest
// of the archive, or `frames.lookahead` bytes of it.
pub fn Unpacker.read_frame<E>(
  edit self,
  input: [u8],
  emit: fn([u8]) fails E,
  observe: fn(Record, read Row?) = ignore_record,
) -> Size {
  claim if succeeds { 0 < result <= input.size }

  // Nothing is decoded from a frame that hasn't passed its check.
  claim before Unpacker.read_records(_, payload, _, _) {
    any frames.Reader.read(_, _) returned checked { checked.0.payload == payload }
  }

  (frame, size) = @frames.read(input)
  @is_finished = frame.payload.is_empty()
  if not @is_finished { @read_records(frame.payload, emit, observe) }
  if frame.text_checksum != @text_checksum { fail Damage.wrong_text }
  size
}

pub fn ignore_record(_record: Record, _row: read Row?) {}

// Like `read_frame`, but only checks the frame, which is far quicker. The frames after it depend on
// its records, so they have to be skipped too.
pub fn Unpacker.skip_frame(edit self, input: [u8]) -> Size {
  claim if succeeds { 0 < result <= input.size }

  // Nothing is skipped that hasn't passed its check.
  claim if succeeds {
    any frames.Reader.read(_, bytes) returned checked { bytes == input and checked.1 == result }
  }

  (frame, size) = @frames.read(input)
  @is_finished = frame.payload.is_empty()
  size
}

fn Unpacker.read_records<E>(
  edit self,
  payload: [u8],
  emit: fn([u8]) fails E,
  observe: fn(Record, read Row?),
) {
  var decoder = Decoder.new(payload)
  loop {
    record = @records.get(edit decoder)
    if decoder.has_overrun { fail Damage.bad_record }

    observe(record, @records.row())
    match record {
      :hit(point) | :plain(point) => @add_line(point)
      :text => @output.extend(@records.pattern())
      :places(places) => @places = places
      :scanner(_) | :rows | :scale(_) => {}
      :end_of_frame => break
    }

    if @output.size >= output_buffer_size { @flush(emit) }
  }

  if not decoder.is_at_end() { fail Damage.bad_record }
  @flush(emit)
}

inline fn Unpacker.add_line(edit self, point: Point) fails Damage {
  if @records.row() is some(row) {
    if not rows.join(@records.pattern(), point, @places, row, edit @output) { fail :bad_record }
  } else {
    lines.join(@records.pattern(), point, @places, edit @output)
  }
}

fn Unpacker.flush<E>(edit self, emit: fn([u8]) fails E) {
  @text_checksum = crc.crc32(@text_checksum, @output)
  emit(@output)
  @output.clear()
}
