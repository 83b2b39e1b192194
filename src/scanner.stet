// Where a scanner's beams go, in integers alone.

import ./angles { Angle, Ratio, Turn, one, ratio_bits, times }
import ./lines { Coordinate, Point }

// Positions and distances count in 256ths of a coordinate's unit.
pub const fine_bits = 8
pub const unit = 1 << fine_bits

pub const max_beams = 1 << 20
pub const max_distance = 1 << 44

pub type Position = Int where -(1 << 58) <= it <= 1 << 58
pub type Distance = Int where 0 <= it <= max_distance
pub type BeamCount = Int where 1 <= it <= max_beams
pub type BeamIndex = Int where 0 <= it < max_beams

// In a fan, the elevation changes from beam to beam, and the azimuth from sweep to sweep. In a
// cone, it's the other way around.
pub type Shape = fan | cone

pub data Scanner {
  origin: [Position; 3],
  axes: [[Ratio; 3]; 3],  // The directions of azimuth 0, of azimuth 90°, and of the zenith.
  shape: Shape,
  first_sweep: Angle,
  sweep_step: Angle,
  first_beam: Angle,
  beam_step: Angle,
  beam_count: BeamCount,  // Enough to go all the way around, even if the scanner didn't.
}

pub data Beam { sweep: i32, index: BeamIndex }

// Beams that are no more than this far apart are neighbors.
pub const near_beams = 32

// Returns how many beams lead from one index to another, the shorter way around the circle.
pub inline fn beams_between(from: BeamIndex, to: BeamIndex, count: BeamCount) -> Int {
  claim if from < count and to < count { index_after(from, result, count) == to }

  step = to - from
  if 2 * step > count { step - count } else if 2 * step <= -count { step + count } else { step }
}

// Returns the index that's `step` beams on, around the circle.
pub inline fn index_after(from: BeamIndex, step: Int, count: BeamCount) -> BeamIndex {
  to = from + step
  if 0 <= to < count { to } else { to.floor_mod(count) }
}

// The beam of a sweep at the angle a has the direction center + cos(a) * first + sin(a) * second.
data Circle { center: Ratio, first: Int where -2 * one <= it <= 2 * one, second: Ratio }

// A scanner that's turned to one sweep, so that its beams are quick to work out.
pub type Head { pub readonly scanner: Scanner, sweep: i32, circle: [Circle; 3] }
  claim @circle == @scanner.circle(@sweep)

pub fn Head.new(scanner: Scanner) -> Head { Head { scanner, sweep: 0, circle: scanner.circle(0) } }

// Returns one Circle for each of x, y and z.
fn Scanner.circle(self, sweep: i32) -> [Circle; 3] {
  Turn { cos, sin } = angles.turn(@first_sweep +% u64.wrap(sweep) *% @sweep_step)
  [ahead, left, up] = @axes
  var circle = [Circle { center: 0, first: 0, second: 0 }; 3]
  for axis in 0..3 {
    circle[axis] = match @shape {
      :fan => Circle {
        center: 0,
        first: times(cos, ahead[axis]) + times(sin, left[axis]),
        second: up[axis],
      }
      :cone => Circle {
        center: times(sin, up[axis]),
        first: times(cos, ahead[axis]),
        second: times(cos, left[axis]),
      }
    }
  }

  circle
}

// Returns none if the scanner's axes are so far from square that the beam has no direction.
pub fn Scanner.ray(self, beam: Beam) -> Ray? { @ray_on(@circle(beam.sweep), beam.index) }

// Whether the point can be coded on this beam. It may be any way off the beam, but its distance
// along it has to be in range.
pub spec fn Scanner.can_hit(self, beam: Beam, point: Point) -> Bool {
  beam.index < @beam_count
    and @ray(beam) is some(ray)
    and ray.distance_to(point[ray.main.axis]) is not none
}

pub spec fn Head.turned_to(self, sweep: i32) -> Head {
  Head { scanner: @scanner, sweep, circle: @scanner.circle(sweep) }
}

pub inline fn Head.ray(edit self, beam: Beam) -> Ray? {
  // The beams that came before make no difference.
  claim result == @scanner.ray(beam) and self == (old self).turned_to(beam.sweep)

  if beam.sweep != @sweep {
    @sweep = beam.sweep
    @circle = @scanner.circle(beam.sweep)
  }

  @scanner.ray_on(@circle, beam.index)
}

inline fn Scanner.ray_on(self, circle: [Circle; 3], index: BeamIndex) -> Ray? {
  Turn { cos, sin } = angles.turn(@first_beam +% u64(index) *% @beam_step)
  var direction = [0; 3]
  for axis, Circle { center, first, second } in circle {
    direction[axis] = center + Int((i128(cos) * first + i128(sin) * second) >> ratio_bits)
  }

  Ray.new(@origin, direction)
}

pub type Axis = Int where 0 <= it < 3
type Stride = Int where -2 * one <= it <= 2 * one

// A ray as seen on one axis: where it starts, and how far it moves for each unit of distance.
pub data Course { axis: Axis, start: Position, stride: Stride }

// The main axis is the one that the ray runs most nearly along. A point's coordinate on it tells
// its distance, and that tells its two side coordinates, except for rounding.
pub data Ray { main: Course, sides: [Course; 2] }
  where main.stride.abs() >= max(one / 2, max(sides[0].stride.abs(), sides[1].stride.abs()))
    and main.axis != sides[0].axis
    and main.axis != sides[1].axis
    and sides[0].axis != sides[1].axis

inline fn Ray.new(origin: [Position; 3], direction: [Int; 3]) -> Ray? {
  [x, y, z] = [
    Course { axis: 0, start: origin[0], stride: try Stride.of(direction[0]) },
    Course { axis: 1, start: origin[1], stride: try Stride.of(direction[1]) },
    Course { axis: 2, start: origin[2], stride: try Stride.of(direction[2]) },
  ]

  (main, sides) = if x.stride.abs() >= max(y.stride.abs(), z.stride.abs()) {
    (x, [y, z])
  } else if y.stride.abs() >= z.stride.abs() {
    (y, [x, z])
  } else {
    (z, [x, y])
  }

  if main.stride.abs() < one / 2 { return none }
  Ray { main, sides }
}

// Returns how far along the ray its main coordinate has this value, if it's in range.
pub inline fn Ray.distance_to(self, coordinate: Coordinate) -> Distance? {
  distance = i128(coordinate * unit - @main.start) * one / @main.stride
  if 0 <= distance <= max_distance { Int(distance) } else { none }
}

// Returns where the ray is on this axis, at that distance.
pub inline fn Course.guess(self, distance: Distance) -> Guess {
  position = @start + Int((i128(distance) * @stride) >> ratio_bits) + unit / 2
  Guess { nearest: position >> fine_bits, lean: (position & (unit - 1)) - unit / 2 }
}

// A position, as a whole coordinate and the 256ths that rounding took off.
pub data Guess {
  nearest: Int where -(1 << 51) <= it <= 1 << 51,
  lean: Int where -unit / 2 <= it < unit / 2,
}

// How far a coordinate is from the exact position, in 256ths of a unit.
pub spec fn Guess.miss(self, actual: Coordinate) -> Int {
  (actual * unit - (@nearest * unit + @lean)).abs()
}

// An error is positive on the side that the guess leans to, where it's likelier.
pub inline fn Guess.error(self, actual: Coordinate) -> Int {
  claim @corrected(result) == actual

  if @lean < 0 { @nearest - actual } else { actual - @nearest }
}

pub inline fn Guess.corrected(self, error: Int) -> Coordinate? {
  Coordinate.of(
    try if @lean < 0 { @nearest.checked_sub(error) } else { @nearest.checked_add(error) }
  )
}

// Returns how much further the point is from the ray than rounding could explain, in 256ths of a
// unit. It's zero or less for a point that was rounded from the ray.
pub inline fn Ray.excess(self, point: Point, distance: Distance) -> Int {
  claim every side in @sides { side.guess(distance).miss(point[side.axis]) <= result + unit }

  var excess = -unit
  for side in @sides {
    guess = side.guess(distance)
    offset = (point[side.axis] - guess.nearest) * unit - guess.lean

    // Rounding the main coordinate moved the guess too, by up to half a unit times the slope.
    slope = side.stride.abs() * unit / @main.stride.abs()
    excess = max(excess, offset.abs() - (unit + slope) / 2)
  }

  excess
}
