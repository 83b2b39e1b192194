// Tells fillers from measured points. Some exporters write one, such as 0 0 0, for each missed
// beam.
//
// There are two ways, since neither would do for the other's job. Every stretch is judged, which
// calls for a test that's quick and only looks nearby, and that may miss scattered fillers.
// Searches are rare, but each filler misleads them, so they can afford a pass over the rest of the
// batch.

import ./lines { Point }
import ./sampling { spread }

const lag = 32

// For judging a stretch: whether the point is the same as the one `lag` before it.
pub inline fn is_repeat(points: [Point], at: Size) -> Bool {
  require at < points.size

  at >= lag and points[at] == points[at - lag]
}

// For a search: leaves out a point that turns up all through the scan, and would be many strays.
pub fn leave_out(points: [Point]) -> List<Point> {
  samples = spread(points.size, 256).map(at => points[at])
  filler =
    samples.first_where(point => samples.count(other => other == point) >= 4) else return points
  points.filter(point => point != filler)
}
