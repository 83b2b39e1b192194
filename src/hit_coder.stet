// Codes a hit, which is a point on one of a scanner's beams. It takes three things:
//
// 1. Which beam it is. That's nearly always the next, and otherwise some were missed.
// 2. The error in its predicted distance, counted along the ray's main axis.
// 3. A correction for each of the other two coordinates, to undo rounding. Most are zero.

import ./lines { Point }
import ./number_coder { Number, NumberCoder }
import ./range_coder { Decoder, Encoder, Odds }
import ./scanner { Beam, BeamIndex, Guess, Head, Ray, Scanner, unit }
import ./scanner { beams_between, index_after, near_beams }
import ./sweeps { Sweeps, doubt_levels }

const lean_levels = 16
const slope_levels = 8

pub type HitCoder {
  head: Head,
  sweeps: Sweeps,
  sweep: i32 = 0,

  // Where the last long jump landed. The next is likely to land nearby, as each sweep begins.
  landing: BeamIndex = 0,
  is_next_beam: Odds = Odds.new(),
  is_long_jump: [Odds; 2] = [Odds.new(); 2],
  sweep_steps: NumberCoder = NumberCoder.new(),
  short_jumps: NumberCoder = NumberCoder.new(),
  long_jumps: NumberCoder = NumberCoder.new(),

  distance_errors: [NumberCoder; doubt_levels] = [NumberCoder.new(); doubt_levels],
  needs_correction: [Odds; situations] = [Odds.new(); situations],
  corrections: NumberCoder = NumberCoder.new(),
}

pub fn HitCoder.new(device: Scanner) -> HitCoder {
  HitCoder { head: Head.new(device), sweeps: Sweeps.new(device.beam_count) }
}

// The point may be any way off the beam, but its distance along it has to be in range.
pub fn HitCoder.put(edit self, edit encoder: Encoder, beam: Beam, point: Point) {
  ray = @head.ray(beam) else panic("a hit's beam has a ray")
  distance = ray.distance_to(point[ray.main.axis]) else panic("a hit is in range")

  @put_beam(edit encoder, beam)
  forecast = @sweeps.forecast()
  error = ray.main.guess(forecast.distance).error(point[ray.main.axis])
  @distance_errors[forecast.doubt].put(edit encoder, error)
  @sweeps.learn(forecast, distance)

  var pull = 0
  for side in ray.sides {
    guess = side.guess(distance)
    correction = guess.error(point[side.axis])
    encoder.put(edit @needs_correction[situation(ray, side, guess, pull)], correction != 0)
    if correction != 0 {
      @corrections.put(edit encoder, if correction > 0 { correction - 1 } else { correction })
      pull = pull_of(side, guess)
    }
  }
}

// Returns none if the input describes an impossible beam or point.
pub fn HitCoder.get(edit self, edit decoder: Decoder) -> Point? {
  // However many hits there are, they use only the memory that the scanner began with.
  claim never allocates

  ray = try @head.ray(try @get_beam(edit decoder))
  forecast = @sweeps.forecast()
  error = @distance_errors[forecast.doubt].get(edit decoder)
  var point: Point = [0; 3]
  point[ray.main.axis] = try ray.main.guess(forecast.distance).corrected(error)
  distance = try ray.distance_to(point[ray.main.axis])
  @sweeps.learn(forecast, distance)

  var pull = 0
  for side in ray.sides {
    guess = side.guess(distance)
    var correction = 0
    if decoder.get(edit @needs_correction[situation(ray, side, guess, pull)]) {
      coded = @corrections.get(edit decoder)
      correction = if coded >= 0 { coded + 1 } else { coded }
      pull = pull_of(side, guess)
    }

    point[side.axis] = try guess.corrected(correction)
  }

  point
}

const situations = 3 * lean_levels * slope_levels

// Rounding the main coordinate slid the point along the ray. That takes a side coordinate past a
// halfway mark more often if its guess was near one, if the ray is steep on that side, and if the
// other side's correction shows that the point slid the right way.
inline fn situation(ray: Ray, side: scanner.Course, guess: Guess, other_pull: Int) -> Int {
  claim 0 <= result < situations

  lean = min(guess.lean.abs() * lean_levels / (unit / 2), lean_levels - 1)
  slope = min(side.stride.abs() * slope_levels / ray.main.stride.abs(), slope_levels - 1)
  agreement = if other_pull == 0 { 0 } else if other_pull == pull_of(side, guess) { 1 } else { 2 }
  (agreement * lean_levels + lean) * slope_levels + slope
}

// Which way along the ray a point has to slide for this side to need its likelier correction.
inline fn pull_of(side: scanner.Course, guess: Guess) -> Int {
  if (side.stride < 0) == (guess.lean < 0) { 1 } else { -1 }
}

inline fn HitCoder.put_beam(edit self, edit encoder: Encoder, beam: Beam) {
  is_next = beam == Beam { sweep: @sweep, index: @sweeps.next_index() }
  encoder.put(edit @is_next_beam, is_next)
  if not is_next {
    @sweep_steps.put(edit encoder, Int(beam.sweep) - @sweep)
    step = beams_between(@sweeps.index, beam.index, @sweeps.beam_count())
    encoder.put(edit @is_long_jump[Int(beam.sweep != @sweep)], step.abs() > near_beams)
    if step.abs() > near_beams {
      @long_jumps.put(edit encoder, beams_between(@landing, beam.index, @sweeps.beam_count()))
      @landing = beam.index
    } else {
      @short_jumps.put(edit encoder, step * @sweeps.heading)
    }
  }

  @sweep = beam.sweep
  @sweeps.move_to(beam.index)
}

inline fn HitCoder.get_beam(edit self, edit decoder: Decoder) -> Beam? {
  var beam = Beam { sweep: @sweep, index: @sweeps.next_index() }
  if not decoder.get(edit @is_next_beam) {
    beam.sweep = try i32.of(@sweep_steps.get(edit decoder) + @sweep)
    if decoder.get(edit @is_long_jump[Int(beam.sweep != @sweep)]) {
      beam.index = index_after(@landing, @long_jumps.get(edit decoder), @sweeps.beam_count())
      @landing = beam.index
    } else {
      step = @short_jumps.get(edit decoder) * @sweeps.heading
      beam.index = index_after(@sweeps.index, step, @sweeps.beam_count())
    }
  }

  @sweep = beam.sweep
  @sweeps.move_to(beam.index)
  beam
}
