// Decides which columns need a new scale for a stretch.
//
// The hits' numbers are sampled apart from the others, so that no stray has a say in their scales.

import ./batches { Stretch }
import ./figures { Figure }
import ./records { RecordCoder, Scaling, Storage }
import ./rows { max_columns }
import ./scales
import ./scanner { Beam }

// Returns the scales that suit the stretch and that `coder` doesn't have yet.
pub fn needed_for(stretch: Stretch, beams: [Beam?], coder: RecordCoder) -> List<Scaling> {
  require beams.size == stretch.points.size

  // This only saves time. A bare scan has no numbers to look for.
  if not stretch.may_have_cells() { return [] }

  var needed = List<Scaling>()
  for storage in Storage.all {
    for column, numbers in numbers_of(stretch, beams, storage) {
      if numbers.is_empty() { continue }

      current = coder.scale(storage, column)
      scale = scales.choose(current, scales.sample_from(numbers))
      if current != scale { needed.push(Scaling { storage, column, scale }) }
    }
  }

  needed
}

// Returns the numbers in each column, from the points that are stored in this way.
fn numbers_of(stretch: Stretch, beams: [Beam?], storage: Storage) -> List<List<Figure>> {
  require beams.size == stretch.points.size
  claim result.size == max_columns

  var columns: List<List<Figure>> = List.filled(max_columns, []), next_point = 0
  for at, line in stretch.lines {
    invariant next_point == stretch.lines[..at].count(each => each.has_point)

    if not line.has_point { continue }

    is_hit = beams[next_point] is not none
    next_point += 1
    if is_hit != (storage is :hit) { continue }

    for column, cell in stretch.cells_of(line) {
      if cell is some(field) { columns[column].push(field.figure) }
    }
  }

  columns
}
