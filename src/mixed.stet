// Decides which of a line's fields stay text, even where they could be numbers.
//
// Some columns have a number on one line and text on the next, as colours in hex do. Each is
// predicted only from its own kind, so such a column may take less if all of it is text. A poor
// choice only costs bytes.

import ./fields { FieldSet, Skip, field_end, separators, without_line_end }
import ./figures
import ./lines { Places }
import ./rows { Row, RowSplitter }
import ./sampling { spread }

// A sample has a few sweeps' worth of lines, and is a 32nd of a batch.
const run_count = 16
const run_size = 1 << 15
pub type SampleLines = List<u8> where it.size <= run_count * run_size

// A field that changes its kind fewer times than this in a sample has little to gain.
const fewest_changes = 32

// The fields that are worth trying both ways, and the lines to try them on.
pub data Candidates { fields: FieldSet, sample: SampleLines }

// Returns none if the batch has no mixed field.
pub fn candidates_in(text: [u8], places: Places, skip: Skip) -> Candidates? {
  sample = sample_of(text)
  mixed = fields_in(sample, places, skip)
  if mixed == 0 { none } else { Candidates { fields: mixed, sample } }
}

// Returns some runs of whole lines, from all through the text.
fn sample_of(text: [u8]) -> SampleLines {
  var sample: SampleLines = []
  for done, nth in spread(text.size.ceil_div(run_size), run_count) {
    invariant sample.size <= done * run_size

    run = text[nth * run_size..].first_items(run_size)
    start = run.find('\n') else continue
    end = run.find_last('\n') else continue
    sample.extend(run[start + 1..end + 1])
  }

  sample
}

// Returns the further fields that often change between a number and text, from point to point.
fn fields_in(sample: [u8], places: Places, skip: Skip) -> FieldSet {
  var splitter = RowSplitter.new(places, skip), pattern = List<u8>(), row = Row {}
  var was_number: [Bool?; fields.set_size] = [none; fields.set_size]
  var changes = [0; fields.set_size], start = 0
  while start < sample.size {
    end = lines.line_end(sample, start)
    line = sample[start..end]
    start = end
    if splitter.split(line, edit pattern, edit row) is none { continue }

    body = without_line_end(line)
    var at = body.skip(0, separators)
    for nth in 0..fields.set_size {
      if at == body.size { break }

      field = body[at..field_end(body, at)]
      at = body.skip(at + field.size, separators)
      if fields.is_coordinate(nth, skip) { continue }

      is_number = figures.read_figure(field) is not none
      if was_number[nth] == not is_number { changes[nth] += 1 }
      was_number[nth] = is_number
    }
  }

  var mixed: FieldSet = 0
  for nth, count in changes {
    if count >= fewest_changes { mixed |= 1 << nth }
  }

  mixed
}

// Returns those of the mixed fields that are best kept as text. `size_with` tries a choice.
pub fn best_as_text(mixed: FieldSet, size_with: fn(FieldSet) -> Size) -> FieldSet {
  // Fields often change together, and then it takes all of them to show a gain either way.
  (as_numbers, as_text) = (size_with(0), size_with(mixed))
  var best: FieldSet = if as_text < as_numbers { mixed } else { 0 }
  var least = min(as_text, as_numbers)
  for nth in 0..fields.set_size {
    other = best ^ (mixed & (1 << nth))
    if other == best or other == 0 or other == mixed { continue }

    size = size_with(other)
    if size < least { (best, least) = (other, size) }
  }

  best
}
