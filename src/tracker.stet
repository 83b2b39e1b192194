// Follows a scan from point to point, and says which beam each one is on.
//
// Its choices only affect the archive's size. A point comes back exactly from any beam.

import ./grid { Grid, vector_of }
import ./lines { Point }
import ./scanner { Beam, Distance, Head, Scanner, beams_between, index_after, near_beams, unit }
import ./sweeps { Heading }

// How many of the following points may confirm a jump.
const witnesses = 4

// A point's beam, and how well it fits.
pub data Hit {
  beam: Beam,
  distance: Distance,
  excess: Int,  // As in `Ray.excess`.
}

pub type Tracker {
  grid: Grid,
  head: Head,
  last: Beam = Beam { sweep: 0, index: 0 },
  heading: Heading = 1,

  // How far the beams wander, as a standard deviation, and the distance at which they do.
  wander: Distance,
  reach: Distance,
}

// `jitter` and `reach` are in units, as in `search.Estimate`.
pub fn Tracker.new(estimate: Grid, jitter: F64, reach: F64) -> Tracker? {
  Tracker {
    grid: estimate,
    head: Head.new(try estimate.scanner()),
    wander: try (jitter * F64(unit)).to_int(0, scanner.max_distance),
    reach: (reach * F64(unit)).to_int_clamped(0, scanner.max_distance),
  }
}

// A point whose excess is past this is too far from its beam. An error in an angle moves a distant
// point further. The estimate may be poor, so it can only widen the tolerance so far.
inline fn Tracker.tolerance(self, distance: Distance) -> Int {
  if @wander == 0 { return 2 * unit }

  wander = i128(@wander) * max(distance, @reach) / max(@reach, 1)
  2 * unit + Int(min(6 * wander, distance / 256))
}

// Whether both side coordinates are close to the ray, whatever is thought of the beams' wander:
// within one unit for rounding, two more, and a 256th of the distance, which is 0.22°.
pub spec fn is_near(device: Scanner, beam: Beam, point: Point) -> Bool {
  beam.index < device.beam_count
    and device.ray(beam) is some(ray)
    and ray.distance_to(point[ray.main.axis]) is some(distance)
    and every side in ray.sides {
      side.guess(distance).miss(point[side.axis]) <= 3 * unit + distance / 256
    }
}

pub fn Tracker.scanner(self) -> Scanner { @head.scanner }

pub fn Tracker.next_beam(self) -> Beam { @beam_after(@last) }

inline fn Tracker.beam_after(self, beam: Beam) -> Beam {
  Beam { ..beam, index: index_after(beam.index, @heading, @head.scanner.beam_count) }
}

pub fn Tracker.is_snug(self, hit: Hit) -> Bool { hit.excess <= unit / 16 + 3 * @wander }

// Gives the first of the points a beam, or returns none if it should be stored plainly.
pub fn Tracker.assign(edit self, points: [Point]) -> Hit? {
  require points.size > 0
  claim if result is some(hit) { hit.excess <= @tolerance(hit.distance) }

  // A point that's far from every beam is never given one.
  claim if result is some(hit) { is_near(@scanner(), hit.beam, points[0]) }
  claim @scanner() == (old self).scanner()

  // A point that's given no beam has no say in where the next is looked for.
  claim if result is none { @last == old @last and @heading == old @heading }

  found = try @find(@last, points[0])

  // Where beams are dense, a stray point may be on one by chance. So a jump needs a witness.
  if not @are_neighbors(@last, found.beam) and not @is_confirmed(found.beam, points[1..]) {
    return none
  }

  step = beams_between(@last.index, found.beam.index, @head.scanner.beam_count)
  if 0 < step.abs() <= near_beams { @heading = step.sign() }
  @last = found.beam
  found
}

fn Tracker.is_confirmed(edit self, beam: Beam, following: [Point]) -> Bool {
  for point in following.first_items(witnesses) {
    if @find(beam, point) is some(next) and next.beam != beam and @are_neighbors(beam, next.beam) {
      return true
    }
  }

  false
}

fn Tracker.are_neighbors(self, a: Beam, b: Beam) -> Bool {
  (Int(a.sweep) - b.sweep).abs() <= 1
    and beams_between(a.index, b.index, @head.scanner.beam_count).abs() <= near_beams
}

// Near the axis, sweeps are closer together than rounding can tell. So this takes the first beam
// that fits snugly, trying the cheapest to code first, and not just the closest.
fn Tracker.find(edit self, from: Beam, point: Point) -> Hit? {
  claim if result is some(hit) { @accepts(hit, point) }
  claim @head.scanner == old @head.scanner

  if @try_beam(@beam_after(from), point) is some(next) and @is_snug(next) { return next }

  count = @head.scanner.beam_count
  bearing = @grid.pose.bearing(vector_of(point), @grid.sweep_angle(F64(from.sweep)))
  index = index_after(0, try @grid.beams_to(bearing.beam).round().to_int(0, count), count)
  var best: Hit? = none
  for step in [0, 1, -1] {
    sweep = i32.of(Int(from.sweep) + step) else continue
    hit = @try_beam(Beam { sweep, index }, point) else continue
    if @is_snug(hit) { return hit }
    if hit.excess < (best?.excess else Int.max_value()) { best = hit }
  }

  if best is not none { return best }
  sweep = try i32.of(try @grid.sweeps_to(bearing.sweep).round().to_int())
  @try_beam(Beam { sweep, index }, point)
}

spec fn Tracker.accepts(self, hit: Hit, point: Point) -> Bool {
  hit.excess <= @tolerance(hit.distance) and is_near(@scanner(), hit.beam, point)
}

inline fn Tracker.try_beam(edit self, beam: Beam, point: Point) -> Hit? {
  proved require beam.index < @head.scanner.beam_count
  claim if result is some(hit) { @accepts(hit, point) }
  claim @head.scanner == old @head.scanner

  ray = try @head.ray(beam)
  distance = try ray.distance_to(point[ray.main.axis])
  excess = ray.excess(point, distance)

  // Some programs write the origin for a missed beam. It's on every beam, but it isn't a hit.
  if excess > @tolerance(distance) or distance < 4 * unit + 6 * @wander { return none }
  Hit { beam, distance, excess }
}
