// Codes a hit, which is a point on one of a scanner's beams. It takes three things:
//
// 1. Which beam it is. That's nearly always the next, and otherwise some were missed.
// 2. The error in its predicted distance, counted along the ray's main axis.
// 3. A correction for each of the other two coordinates, to undo rounding. Most are zero.

part proofs/hit_coder

import ./lines { Coordinate, Point }
import ./number_coder { Number, NumberCoder }
import ./range_coder { Coded, Decoder, Encoder, Odds }
import ./scanner { Beam, BeamIndex, Course, Distance, Guess, Head, Ray, Scanner, unit }
import ./scanner { beams_between, index_after, near_beams }
import ./sweeps { Sweeps, doubt_levels }
import ./trends { BeamIndexes }

const lean_levels = 16
const slope_levels = 8

pub type HitCoder {
  head: Head,
  sweeps: Sweeps,
  sweep: i32 = 0,

  // Where the last long jump landed. The next is likely to land nearby, as each sweep begins.
  landing: BeamIndex = 0,
  is_next_beam: Odds = Odds.new(),
  is_long_jump: [Odds; 2] = [Odds.new(); 2],
  sweep_steps: NumberCoder = NumberCoder.new(),
  short_jumps: NumberCoder = NumberCoder.new(),
  long_jumps: NumberCoder = NumberCoder.new(),

  distance_errors: [NumberCoder; doubt_levels] = [NumberCoder.new(); doubt_levels],
  needs_correction: [Odds; situations] = [Odds.new(); situations],
  corrections: NumberCoder = NumberCoder.new(),
}
  // It holds one history for each of the scanner's beams, and no more.
  claim @landing < @sweeps.beam_count() == @head.scanner.beam_count

pub fn HitCoder.new(device: Scanner) -> HitCoder {
  claim result.scanner() == device

  HitCoder { head: Head.new(device), sweeps: Sweeps.new(device.beam_count) }
}

pub fn HitCoder.scanner(self) -> Scanner { @head.scanner }

// Where the last hit was.
pub fn HitCoder.beam_indexes(self) -> BeamIndexes {
  BeamIndexes { index: @sweeps.index, next: @sweeps.next_index() }
}

pub fn HitCoder.put(edit self, edit encoder: Encoder, beam: Beam, point: Point) {
  proved require @scanner().can_hit(beam, point)
  spec coded = (old self).coded(beam, point)
  claim encoder.decisions == old encoder.decisions + coded.decisions and self == coded.coder

  @put_beam(edit encoder, beam)
  ray = @head.ray(beam) else panic("a hit's beam has a ray")
  distance = ray.distance_to(point[ray.main.axis]) else panic("a hit is in range")
  @put_point(edit encoder, ray, distance, point)
}

// Returns none if the input describes an impossible beam or point.
pub fn HitCoder.get(edit self, edit decoder: Decoder) -> Point? {
  // However many hits there are, they use only the memory that the scanner began with.
  claim never allocates

  // It gives back what `put` took, and learns the same from it.
  claim every hit: Hit {
    if (old self).scanner().can_hit(hit.beam, hit.point) {
      spec coded = (old self).coded(hit.beam, hit.point)
      if (old decoder).expects(coded.decisions) {
        result == hit.point
          and self == coded.coder
          and decoder.has_read(coded.decisions, old decoder)
      }
    }
  }

  ray = try @get_ray(edit decoder)
  @get_point(edit decoder, ray)
}

inline fn HitCoder.get_ray(edit self, edit decoder: Decoder) -> Ray? {
  claim every beam: Beam {
    if beam.index < (old self).scanner().beam_count {
      spec coded = (old self).coded_ray(beam)
      if (old decoder).expects(coded.decisions) {
        result == (old self).scanner().ray(beam)
          and self == coded.coder
          and decoder.has_read(coded.decisions, old decoder)
      }
    }
  }

  @head.ray(try @get_beam(edit decoder))
}

inline fn HitCoder.put_point(
  edit self,
  edit encoder: Encoder,
  ray: Ray,
  distance: Distance,
  point: Point,
) {
  spec coded = (old self).coded_point(ray, distance, point)
  claim encoder.decisions == old encoder.decisions + coded.decisions and self == coded.coder

  @put_distance(edit encoder, ray, point[ray.main.axis], distance)
  pull = @put_side(edit encoder, ray, ray.sides[0], distance, 0, point[ray.sides[0].axis])
  _ = @put_side(edit encoder, ray, ray.sides[1], distance, pull, point[ray.sides[1].axis])
}

inline fn HitCoder.get_point(edit self, edit decoder: Decoder, ray: Ray) -> Point? {
  claim every written: Point {
    if ray.distance_to(written[ray.main.axis]) is some(distance) {
      spec coded = (old self).coded_point(ray, distance, written)
      if (old decoder).expects(coded.decisions) {
        result == written and self == coded.coder and decoder.has_read(coded.decisions, old decoder)
      }
    }
  }

  (main, distance) = try @get_distance(edit decoder, ray)
  (first, pull) = try @get_side(edit decoder, ray, ray.sides[0], distance, 0)
  (second, _) = try @get_side(edit decoder, ray, ray.sides[1], distance, pull)

  var point: Point = [0; 3]
  point[ray.main.axis] = main
  point[ray.sides[0].axis] = first
  point[ray.sides[1].axis] = second
  point
}

inline fn HitCoder.put_distance(
  edit self,
  edit encoder: Encoder,
  ray: Ray,
  main: Coordinate,
  distance: Distance,
) {
  spec coded = (old self).coded_distance(ray, main, distance)
  claim encoder.decisions == old encoder.decisions + coded.decisions and self == coded.coder

  forecast = @sweeps.forecast()
  error = ray.main.guess(forecast.distance).error(main)
  @distance_errors[forecast.doubt].put(edit encoder, error)
  @sweeps.learn(forecast, distance)
}

// Returns the main coordinate, and the distance that it tells.
inline fn HitCoder.get_distance(
  edit self,
  edit decoder: Decoder,
  ray: Ray,
) -> (Coordinate, Distance)? {
  claim every main: Coordinate {
    if ray.distance_to(main) is some(distance) {
      spec coded = (old self).coded_distance(ray, main, distance)
      if (old decoder).expects(coded.decisions) {
        result == (main, distance)
          and self == coded.coder
          and decoder.has_read(coded.decisions, old decoder)
      }
    }
  }

  forecast = @sweeps.forecast()
  error = @distance_errors[forecast.doubt].get(edit decoder)
  main = try ray.main.guess(forecast.distance).corrected(error)
  distance = try ray.distance_to(main)
  @sweeps.learn(forecast, distance)
  (main, distance)
}

// Returns the side's pull, which is 0 if it needed no correction.
inline fn HitCoder.put_side(
  edit self,
  edit encoder: Encoder,
  ray: Ray,
  side: Course,
  distance: Distance,
  other_pull: Int,
  actual: Coordinate,
) -> Int {
  spec coded = (old self).coded_side(ray, side, distance, other_pull, actual)
  claim encoder.decisions == old encoder.decisions + coded.decisions and self == coded.coder
  claim result == pull_after(side, distance, actual)

  guess = side.guess(distance)
  correction = guess.error(actual)
  encoder.put(edit @needs_correction[situation(ray, side, guess, other_pull)], correction != 0)
  if correction == 0 { return 0 }

  @corrections.put(edit encoder, if correction > 0 { correction - 1 } else { correction })
  pull_of(side, guess)
}

// Returns the side's coordinate and its pull.
inline fn HitCoder.get_side(
  edit self,
  edit decoder: Decoder,
  ray: Ray,
  side: Course,
  distance: Distance,
  other_pull: Int,
) -> (Coordinate, Int)? {
  claim every actual: Coordinate {
    spec coded = (old self).coded_side(ray, side, distance, other_pull, actual)
    if (old decoder).expects(coded.decisions) {
      result == (actual, pull_after(side, distance, actual))
        and self == coded.coder
        and decoder.has_read(coded.decisions, old decoder)
    }
  }

  guess = side.guess(distance)
  if not decoder.get(edit @needs_correction[situation(ray, side, guess, other_pull)]) {
    return (try guess.corrected(0), 0)
  }

  stored = @corrections.get(edit decoder)
  (try guess.corrected(if stored >= 0 { stored + 1 } else { stored }), pull_of(side, guess))
}

const situations = 3 * lean_levels * slope_levels

// Rounding the main coordinate slid the point along the ray. That takes a side coordinate past a
// halfway mark more often if its guess was near one, if the ray is steep on that side, and if the
// other side's correction shows that the point slid the right way.
inline fn situation(ray: Ray, side: Course, guess: Guess, other_pull: Int) -> Int {
  claim 0 <= result < situations

  lean = min(guess.lean.abs() * lean_levels / (unit / 2), lean_levels - 1)
  slope = min(side.stride.abs() * slope_levels / ray.main.stride.abs(), slope_levels - 1)
  agreement = if other_pull == 0 { 0 } else if other_pull == pull_of(side, guess) { 1 } else { 2 }
  (agreement * lean_levels + lean) * slope_levels + slope
}

// Which way along the ray a point has to slide for this side to need its likelier correction.
inline fn pull_of(side: Course, guess: Guess) -> Int {
  if (side.stride < 0) == (guess.lean < 0) { 1 } else { -1 }
}

inline fn HitCoder.put_beam(edit self, edit encoder: Encoder, beam: Beam) {
  proved require beam.index < @sweeps.beam_count()
  spec coded = (old self).coded_beam(beam)
  claim encoder.decisions == old encoder.decisions + coded.decisions and self == coded.coder

  is_next = beam == Beam { sweep: @sweep, index: @sweeps.next_index() }
  encoder.put(edit @is_next_beam, is_next)
  if not is_next { @put_jump(edit encoder, beam) }
  @move_to(beam)
}

inline fn HitCoder.get_beam(edit self, edit decoder: Decoder) -> Beam? {
  claim every written: Beam {
    if written.index < (old self).sweeps.beam_count() {
      spec coded = (old self).coded_beam(written)
      if (old decoder).expects(coded.decisions) {
        result == written and self == coded.coder and decoder.has_read(coded.decisions, old decoder)
      }
    }
  }

  var beam = Beam { sweep: @sweep, index: @sweeps.next_index() }
  if not decoder.get(edit @is_next_beam) { beam = try @get_jump(edit decoder) }
  @move_to(beam)
  beam
}

inline fn HitCoder.move_to(edit self, beam: Beam) {
  proved require beam.index < @sweeps.beam_count()
  claim self == (old self).moved_to(beam)

  @sweep = beam.sweep
  @sweeps.move_to(beam.index)
}

inline fn HitCoder.put_jump(edit self, edit encoder: Encoder, beam: Beam) {
  proved require beam.index < @sweeps.beam_count()
  spec coded = (old self).coded_jump(beam)
  claim encoder.decisions == old encoder.decisions + coded.decisions and self == coded.coder

  @sweep_steps.put(edit encoder, Int(beam.sweep) - @sweep)
  @put_index(edit encoder, beam.sweep != @sweep, beam.index)
}

inline fn HitCoder.get_jump(edit self, edit decoder: Decoder) -> Beam? {
  claim if result is some(beam) { beam.index < @sweeps.beam_count() }
  claim every written: Beam {
    if written.index < (old self).sweeps.beam_count() {
      spec coded = (old self).coded_jump(written)
      if (old decoder).expects(coded.decisions) {
        result == written and self == coded.coder and decoder.has_read(coded.decisions, old decoder)
      }
    }
  }

  sweep = try i32.of(@sweep_steps.get(edit decoder) + @sweep)
  Beam { sweep, index: @get_index(edit decoder, sweep != @sweep) }
}

inline fn HitCoder.put_index(
  edit self,
  edit encoder: Encoder,
  is_new_sweep: Bool,
  index: BeamIndex,
) {
  proved require index < @sweeps.beam_count()
  spec coded = (old self).coded_index(is_new_sweep, index)
  claim encoder.decisions == old encoder.decisions + coded.decisions and self == coded.coder

  step = beams_between(@sweeps.index, index, @sweeps.beam_count())
  encoder.put(edit @is_long_jump[Int(is_new_sweep)], step.abs() > near_beams)
  if step.abs() > near_beams {
    @long_jumps.put(edit encoder, beams_between(@landing, index, @sweeps.beam_count()))
    @landing = index
  } else {
    @short_jumps.put(edit encoder, step * @sweeps.heading)
  }
}

inline fn HitCoder.get_index(edit self, edit decoder: Decoder, is_new_sweep: Bool) -> BeamIndex {
  claim result < @sweeps.beam_count()
  claim every index: BeamIndex {
    if index < (old self).sweeps.beam_count() {
      spec coded = (old self).coded_index(is_new_sweep, index)
      if (old decoder).expects(coded.decisions) {
        result == index and self == coded.coder and decoder.has_read(coded.decisions, old decoder)
      }
    }
  }

  if decoder.get(edit @is_long_jump[Int(is_new_sweep)]) {
    @landing = index_after(@landing, @long_jumps.get(edit decoder), @sweeps.beam_count())
    return @landing
  }

  step = @short_jumps.get(edit decoder) * @sweeps.heading
  index_after(@sweeps.index, step, @sweeps.beam_count())
}
