// Turns text into an archive, a batch of lines at a time.

import crc
import ./batches
import ./fields { FieldSet, Skip }
import ./frames { Frame }
import ./lines { Figure, Places, Point }
import ./mixed
import ./planner { Plan, Planner, are_near }
import ./range_coder { Encoder }
import ./records { RecordCoder, Scaling, Storage }
import ./rows { Cell, Lead, Row, Splitter, max_columns }
import ./scales
import ./scanner { Beam }
import ./self_check
import ./unpack { Unpacker }

// A frame ends with the line that takes it past this. One line has under 48,000 learned decisions,
// at no more than 16 bits each, so the frame stays below `frames.max_payload_size`.
const full_payload_size = 1 << 15

pub type Packer {
  skip: Skip,
  frames: frames.Writer = frames.Writer.new(),
  records: RecordCoder = RecordCoder.new(),
  planner: Planner = Planner.new(),
  checker: Unpacker = Unpacker.new(),
  text_checksum: u32 = 0,
}
  // The beams that are planned are those of the scanner that was last written.
  claim @planner.scanner() is none or @planner.scanner() == @records.scanner()

pub fn Packer.new(skip: Skip = 0) -> Packer { Packer { skip } }

// Returns the next part of the archive, which holds all of `text`.
pub fn Packer.pack(edit self, text: [u8]) -> List<u8> {
  require 0 < text.size <= batches.batch_size
  claim last self_check.unpacks_to(_, checked, original) returned true
    and checked == result
    and original == text

  output = @encode(text)
  if not self_check.unpacks_to(edit @checker, output, text) { self_check.refuse_own_archive() }
  output
}

fn Packer.encode(edit self, text: [u8]) -> List<u8> {
  require text.size <= batches.batch_size

  places = lines.usual_places(text, @skip)
  var encoder = Encoder.new()
  @records.put_places(edit encoder, places)
  as_text = @text_fields(edit encoder, text, places)
  @encode_lines(encoder, text, places, as_text)
}

// Returns the fields that take less as text, going by how a copy of the packer does on a sample.
fn Packer.text_fields(edit self, edit encoder: Encoder, text: [u8], places: Places) -> FieldSet {
  require text.size <= batches.batch_size

  // A copy's searches would be paid for with credits that the packer then still had.
  claim before Packer.encode_lines(copied, _, _, _, _) { not copied.planner.may_search }

  sample = mixed.sample_of(text)
  candidates = mixed.fields_in(sample, places, @skip)
  if candidates == 0 { return 0 }

  // Numbers are predicted from the last sweep, so they need a scanner to be judged fairly.
  if not @planner.has_scanner() {
    points = batches.split_lines(text, places, @skip, candidates).points
    if not points.is_empty() { _ = @plan_stretch(edit encoder, points) }
  }

  mixed.best_as_text(candidates, as_text => {
    var trial = copy self
    trial.planner.stop_searching()
    trial.encode_lines(Encoder.new(), sample, places, as_text).size
  })
}

inline fn Packer.plan_stretch(edit self, edit encoder: Encoder, points: [Point]) -> Plan {
  plan = @planner.plan(points)
  if plan.new_scanner is some(device) { @records.put_scanner(edit encoder, device) }
  plan
}

// Returns the frames for the text's lines. The first begins with what's in `encoder`.
fn Packer.encode_lines(
  edit self,
  take encoder: Encoder,
  text: [u8],
  places: Places,
  as_text: FieldSet,
) -> List<u8> {
  require text.size <= batches.batch_size

  batch = batches.split_lines(text, places, @skip, as_text)
  var output = List<u8>(), frame_start = 0, next_point = 0
  var plan = Plan {}, plan_start = 0, row = Row {}
  for at, line in batch.lines {
    invariant next_point == batch.lines[..at].count(each => each.has_point)
    invariant 0 <= frame_start <= if at == 0 { 0 } else { batch.lines[at - 1].end }
    invariant 0 <= plan_start <= next_point <= plan_start + plan.beams.size <= batch.points.size
    invariant are_near(@planner.scanner(), plan.beams, batch.points[plan_start..])
    invariant @planner.scanner() is none or @planner.scanner() == @records.scanner()
    invariant @records.has_rows or row.is_bare()

    pattern = batch.patterns[line.pattern_start..line.pattern_end]
    if line.has_point {
      if next_point == plan_start + plan.beams.size {
        plan = @plan_stretch(edit encoder, batch.points[next_point..])
        plan_start = next_point
        put_scales(edit @records, edit encoder, batch, batch.lines[at..], plan.beams)
      }

      if not batch.cells.is_empty() {
        row.lead = line.lead
        row.cells.clear()
        row.cells.extend(batch.cells_of(line))
        if not @records.has_rows and not row.is_bare() { @records.put_rows(edit encoder) }
      }

      point = batch.points[next_point]
      match plan.beams[next_point - plan_start] {
        some(beam) => @records.put_hit(edit encoder, beam, point, pattern, row)
        none => @records.put_plain(edit encoder, point, pattern, row)
      }

      next_point += 1
    } else {
      @records.put_text(edit encoder, pattern)
    }

    if encoder.size() >= full_payload_size or line.end == text.size {
      @end_frame(replace(edit encoder, Encoder.new()), text[frame_start..line.end], edit output)
      frame_start = line.end
    }
  }

  output
}

// Gives each column a scale that suits a stretch, which begins with `ahead` and has these beams.
// The hits' numbers are sampled apart from the others, so that no stray has a say in their scales.
fn put_scales(
  edit coder: RecordCoder,
  edit encoder: Encoder,
  batch: batches.Batch,
  ahead: [batches.Line],
  beams: [Beam?],
) {
  claim coder.scanner() == (old coder).scanner() and coder.has_rows == old coder.has_rows

  if batch.cells.is_empty() { return }

  for storage in Storage.all {
    for column, numbers in numbers_of(batch, ahead, beams, storage) {
      if numbers.is_empty() { continue }

      current = coder.scale(storage, column)
      scale = scales.choose(current, scales.sample_from(numbers))
      if current != scale {
        coder.put_scale(edit encoder, Scaling { storage, column, scale })
      }
    }
  }
}

// Returns the numbers in each column, from the stretch's points that are stored in this way.
fn numbers_of(
  batch: batches.Batch,
  ahead: [batches.Line],
  beams: [Beam?],
  storage: Storage,
) -> List<List<Figure>> {
  claim result.size == max_columns

  var columns: List<List<Figure>> = List.filled(max_columns, []), next_point = 0
  for line in ahead {
    if next_point == beams.size { break }
    if not line.has_point { continue }

    is_hit = beams[next_point] is not none
    next_point += 1
    if is_hit != (storage is :hit) { continue }

    for column, cell in batch.cells_of(line) {
      if cell is some(field) { columns[column].push(field.figure) }
    }
  }

  columns
}

// Returns the last part of the archive.
pub fn Packer.finish(take self) -> List<u8> {
  var output = List<u8>()
  @frames.write(Frame { payload: [], text_checksum: @text_checksum }, edit output)
  output
}

fn Packer.end_frame(edit self, take encoder: Encoder, text: [u8], edit output: List<u8>) {
  claim @planner.scanner() == (old @planner).scanner()

  @records.put_end_of_frame(edit encoder)
  @text_checksum = crc.crc32(@text_checksum, text)
  payload = encoder.finish()
  if payload.size > frames.max_payload_size { self_check.refuse_own_archive() }
  @frames.write(Frame { payload, text_checksum: @text_checksum }, edit output)
}
