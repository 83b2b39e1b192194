// Turns text into an archive, a batch of lines at a time.

import ./archive_writer { ArchiveWriter }
import ./batches { Batch, batch_size }
import ./fields { FieldSet, Skip }
import ./lines { Places, Point }
import ./mixed { Candidates }
import ./planner { Planner, are_near }
import ./scalings
import ./scanner { Beam }
import ./self_check
import ./unpack { Unpacker }

pub type Packer {
  skip: Skip,
  planner: Planner = Planner.new(),
  writer: ArchiveWriter = ArchiveWriter.new(),
  checker: Unpacker = Unpacker.new(),
}
  // The beams that are planned are those of the scanner that was last written.
  claim @planner.scanner() is none or @planner.scanner() == @writer.scanner()

pub fn Packer.new(skip: Skip = 0) -> Packer { Packer { skip } }

// Returns the next part of the archive, which holds all of `text`.
pub fn Packer.pack(edit self, text: [u8]) -> List<u8> {
  require 0 < text.size <= batch_size
  claim last self_check.unpacks_to(_, checked, original) returned true
    and checked == result
    and original == text

  output = @encode(text)
  if not self_check.unpacks_to(edit @checker, output, text) { self_check.refuse_own_archive() }
  output
}

// Returns the last part of the archive.
pub fn Packer.finish(take self) -> List<u8> { @writer.finish() }

fn Packer.encode(edit self, text: [u8]) -> List<u8> {
  require text.size <= batch_size

  places = lines.unit_places(text, @skip)
  @writer.put_places(places)
  var as_text: FieldSet = 0
  if mixed.candidates_in(text, places, @skip) is some(candidates) {
    // Numbers are predicted from the last sweep, so they need a scanner to be judged fairly.
    if not @planner.has_scanner() {
      @search_ahead(Batch.new(text, places, @skip, candidates.fields).points)
    }

    as_text = @text_fields(candidates, places)
  }

  @encode_batch(Batch.new(text, places, @skip, as_text))
}

// Plans a batch's first stretch just for its scanner, which is written if one is found. The stretch
// is planned again when its turn comes.
fn Packer.search_ahead(edit self, points: [Point]) {
  if not points.is_empty() { _ = @plan_stretch(points) }
}

// Returns the fields that take less as text, going by how a copy of the packer does on the sample.
fn Packer.text_fields(self, candidates: Candidates, places: Places) -> FieldSet {
  // A copy's searches would be paid for with credits that the packer then still had.
  claim before Packer.encode_batch(copied, _) { not copied.planner.may_search }

  mixed.best_as_text(candidates.fields, as_text => {
    var trial = copy self
    trial.planner.stop_searching()
    trial.writer.drop_open_frame()
    trial.encode_batch(Batch.new(candidates.sample, places, @skip, as_text)).size
  })
}

// Writes the batch a stretch at a time, and returns its frames. A stretch's scanner and scales come
// just before its first point, so any lines before the batch's first point are written apart.
fn Packer.encode_batch(edit self, batch: Batch) -> List<u8> {
  (opening, from_first_point) = batch.whole().cut_before(0)
  @writer.put_lines(opening, [])

  var rest = from_first_point
  while not rest.points.is_empty() {
    beams = @plan_stretch(rest.points)
    (stretch, later) = rest.cut_before(beams.size)
    @writer.put_scales(scalings.needed_for(stretch, beams, @writer.records))
    @writer.put_lines(stretch, beams)
    rest = later
  }

  @writer.take_frames()
}

// Returns the beams for the first stretch of the points, and writes their scanner if it's new.
fn Packer.plan_stretch(edit self, points: [Point]) -> List<Beam?> {
  require points.size > 0
  claim are_near(@planner.scanner(), result, points)

  plan = @planner.plan(points)
  if plan.new_scanner is some(device) { @writer.put_scanner(device) }
  take plan.beams
}
