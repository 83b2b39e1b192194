// Spots fillers. Some exporters write one fixed point, such as 0 0 0, for each missed beam.
//
// There are two ways, since neither would do the other's job. Every stretch is judged, so that test
// has to be quick and look only nearby, and it may miss scattered fillers. A search is misled by
// each one that's left, but is rare enough to afford a pass over the rest of the batch.

import ./lines { Point }
import ./sampling { spread }

const lag = 32

// For judging a stretch: whether the point is the same as the one `lag` before it.
pub inline fn is_repeat(points: [Point], at: Size) -> Bool {
  require at < points.size

  at >= lag and points[at] == points[at - lag]
}

// For a search: leaves out a point that turns up all through the scan, and would be many strays.
pub fn leave_out(points: [Point]) -> List<Point> {
  samples = spread(points.size, 256).map(at => points[at])
  filler =
    samples.first_where(point => samples.count(other => other == point) >= 4) else return points
  points.filter(point => point != filler)
}
