// A scanner in floating point, as the packer estimates it. None of this is used to unpack.
//
// Lengths are in a coordinate's units, and angles are in radians.

import math { pi, tau }
import vectors { Vec3, vec3 }
import ./angles { Angle, Ratio }
import ./lines { Point }
import ./scanner { BeamCount, BeamIndex, Position, Scanner, Shape }

pub type Vector = Vec3<F64>

pub fn vector_of(point: Point) -> Vector { vec3(F64(point[0]), F64(point[1]), F64(point[2])) }

// Returns the same angle, between -pi and pi.
pub inline fn shorter_way(angle: F64) -> F64 { angle - tau * (angle / tau).round() }

pub data Pose { origin: Vector, axes: [Vector; 3], shape: Shape }

// Where a point is, as the two angles that would aim a beam at it.
pub data Bearing { beam: F64, sweep: F64 }

pub fn Pose.local(self, point: Vector) -> Vector {
  offset = point - @origin
  vec3(offset.dot(@axes[0]), offset.dot(@axes[1]), offset.dot(@axes[2]))
}

// A fan may go over the zenith and down the far side, so every point has two bearings, half a turn
// of azimuth apart. This returns the one whose sweep angle is closest to `near`.
pub fn Pose.bearing(self, point: Vector, near: F64) -> Bearing {
  Vec3 { x, y, z } = @local(point)
  azimuth = y.atan2(x)
  elevation = z.atan2((x * x + y * y).sqrt())
  if @shape is :cone { return Bearing { beam: azimuth, sweep: elevation } }

  half_turns = ((near - azimuth) / pi).round()
  is_far_side = (half_turns / 2.0).floor() != half_turns / 2.0
  Bearing {
    beam: if is_far_side { pi - elevation } else { elevation },
    sweep: azimuth + half_turns * pi,
  }
}

// The beam step is positive, whichever way the scanner went.
pub data Grid { pose: Pose, first_sweep: F64, sweep_step: F64, first_beam: F64, beam_step: F64 }

pub fn Grid.sweep_angle(self, sweep: F64) -> F64 { @first_sweep + sweep * @sweep_step }

// These two return how many steps lead to the angle, with any fraction.
pub fn Grid.sweeps_to(self, angle: F64) -> F64 { (angle - @first_sweep) / @sweep_step }

pub fn Grid.beams_to(self, angle: F64) -> F64 {
  turns = (angle - @first_beam + @beam_step / 2.0) / tau
  (turns - turns.floor()) * tau / @beam_step - 0.5
}

// Returns none if a number is out of the format's range.
pub fn Grid.scanner(self) -> Scanner? {
  Scanner {
    origin: try origin_of(@pose.origin),
    axes: [ratios_of(@pose.axes[0]), ratios_of(@pose.axes[1]), ratios_of(@pose.axes[2])],
    shape: @pose.shape,
    first_sweep: try angle_of(@first_sweep),
    sweep_step: try angle_of(@sweep_step),
    first_beam: try angle_of(@first_beam),
    beam_step: try angle_of(@beam_step),
    // If the step all but divides the circle, the beam after the last is the first again.
    beam_count: try BeamCount.of(try (tau / @beam_step - 0.25).ceil().to_int()),
  }
}

fn origin_of(origin: Vector) -> [Position; 3]? {
  [try position_of(origin.x), try position_of(origin.y), try position_of(origin.z)]
}

fn position_of(units: F64) -> Position? {
  Position.of(try units.ldexp(scanner.fine_bits).round().to_int())
}

fn ratios_of(axis: Vector) -> [Ratio; 3] { [ratio_of(axis.x), ratio_of(axis.y), ratio_of(axis.z)] }

// A part of a unit vector can only pass 1 by a rounding error.
fn ratio_of(part: F64) -> Ratio {
  part.ldexp(angles.ratio_bits).round().to_int_clamped(-angles.one, angles.one)
}

fn angle_of(radians: F64) -> Angle? {
  turns = radians / tau
  u64.wrap(try (turns - turns.round()).ldexp(63).to_int()) <<% 1
}
