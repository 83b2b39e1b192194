// A simulated scanner in a tunnel, for the other tests. Its points owe nothing to the program's
// geometry.

import random
import vectors { Vec3, vec3 }
import ./grid { Grid, Pose }
import ./lines { Point }
import ./scanner { Shape }

// Lengths are in millimeters, and angles are in degrees.
pub data Rig {
  origin: Vec3<F64> = vec3(512_345_678.3, 5_412_345_678.6, 431_500.2),
  tilt: F64 = 0.0,  // The scanner is rolled about the x axis.
  shape: Shape = :fan,
  sweeps: Int = 60,
  first_sweep: F64 = 40.0,
  sweep_step: F64 = 0.9,
  beams: Int = 150,
  first_beam: F64 = -60.0,
  beam_step: F64 = 0.7,
  goes_back_and_forth: Bool = false,
  noise: F64 = 1.5,   // in each distance
  jitter: F64 = 0.0,  // in each coordinate
  wobble: F64 = 0.0,  // in each angle, in arc seconds
  missed: F64 = 0.02,
}

pub data Shot { sweep: Int, beam: Int, point: Point }

pub fn Rig.axes(self) -> [Vec3<F64>; 3] {
  (cos, sin) = (@tilt.to_radians().cos(), @tilt.to_radians().sin())
  [vec3(1.0, 0.0, 0.0), vec3(0.0, cos, sin), vec3(0.0, -sin, cos)]
}

// What a perfect search would find.
pub fn true_grid(rig: Rig) -> Grid {
  Grid {
    pose: Pose { origin: rig.origin, axes: rig.axes(), shape: rig.shape },
    first_sweep: rig.first_sweep.to_radians(),
    sweep_step: rig.sweep_step.to_radians(),
    first_beam: rig.first_beam.to_radians(),
    beam_step: rig.beam_step.to_radians(),
  }
}

fn Rig.direction(self, sweep: Int, beam: Int, edit shake: random.Rng) -> Vec3<F64> {
  slow = (@first_sweep + F64(sweep) * @sweep_step + @wobble / 3600.0 * shake.normal()).to_radians()
  fast = (@first_beam + F64(beam) * @beam_step + @wobble / 3600.0 * shake.normal()).to_radians()
  (azimuth, elevation) = if @shape is :fan { (slow, fast) } else { (fast, slow) }
  [ahead, left, up] = @axes()
  level = ahead.scale(azimuth.cos()) + left.scale(azimuth.sin())
  level.scale(elevation.cos()) + up.scale(elevation.sin())
}

// The tunnel runs along x. It's 4 m in radius, with a flat floor and a rough lining, and the
// scanner stands off its center line. Nothing comes back from beyond 60 m.
fn distance_to_wall(direction: Vec3<F64>) -> F64? {
  Vec3 { x, y, z } = direction
  across = y * y + z * z
  toward = 700.0 * y - 300.0 * z
  lining = ((toward * toward + across * (4000.0 * 4000.0 - 580_000.0)).sqrt() - toward) / across
  smooth = if z < 0.0 { min(lining, -1500.0 / z) } else { lining }
  if not (smooth < 60_000.0) { return none }
  smooth + 12.0 * (smooth * x / 900.0).sin() * (smooth * (y + z) / 700.0).cos()
}

pub fn Rig.shots(self) -> List<Shot> {
  var rng = random.new(1), shake = random.new(3), shots = List<Shot>()
  for sweep in 0..@sweeps {
    for count in 0..@beams {
      beam = if @goes_back_and_forth and sweep % 2 == 1 { @beams - 1 - count } else { count }
      direction = @direction(sweep, beam, edit shake)
      distance = distance_to_wall(direction) else continue
      if rng.chance(@missed) { continue }

      wander = vec3(rng.normal(), rng.normal(), rng.normal()).scale(@jitter)
      exact = @origin + direction.scale(distance + @noise * rng.normal()) + wander
      shots.push(Shot {
        sweep,
        beam,
        point: [rounded(exact.x), rounded(exact.y), rounded(exact.z)],
      })
    }
  }

  shots
}

pub fn Rig.points(self) -> List<Point> { @shots().map(shot => shot.point) }

fn rounded(exact: F64) -> lines.Coordinate {
  exact.round().to_int() else panic("a point is finite")
}

// Puts a point that's anywhere near the scanner after every `period` points.
pub fn Rig.with_strays(self, points: [Point], period: Int) -> List<Point> {
  var rng = random.new(2), mixed = List<Point>()
  for run in points.chunks(period) {
    mixed.extend(run)
    stray = @origin + vec3(rng.normal(), rng.normal(), rng.normal()).scale(2000.0)
    mixed.push([rounded(stray.x), rounded(stray.y), rounded(stray.z)])
  }

  mixed
}

pub fn text_of(points: [Point]) -> Text {
  var text = ""
  for [x, y, z] in points { text.add("{in_meters(x)} {in_meters(y)} {in_meters(z)}\n") }
  text
}

fn in_meters(millimeters: Int) -> Text { (F64(millimeters) / 1000.0).to_fixed(3) }
