import math { tau }

const upright: [[Ratio; 3]; 3] = [[one, 0, 0], [0, one, 0], [0, 0, one]]

// It stands at (10, 20, 30.5), and has 16 beams and 8 sweeps to the circle.
fn small_scanner(shape: Shape) -> Scanner {
  Scanner {
    origin: [10 * unit, 20 * unit, 30 * unit + unit / 2],
    axes: upright,
    shape,
    first_sweep: 0,
    sweep_step: 1 << 61,
    first_beam: 0,
    beam_step: 1 << 60,
    beam_count: 16,
  }
}

fn ray_of(scanner: Scanner, beam: Beam) -> Ray {
  var head = Head.new(scanner)
  head.ray(beam) else panic("an upright scanner has every ray")
}

fn rounded(exact: F64) -> Coordinate { exact.round().to_int() else panic("the range is finite") }

test "a ray, worked by hand" {
  // This beam is level, and a quarter turn to the left.
  ray = ray_of(small_scanner(:fan), Beam { sweep: 2, index: 0 })
  expect ray.main.axis == 1
  expect ray.distance_to(120) == 100 * unit and ray.distance_to(19) is none
  expect ray.sides[1].guess(100 * unit) == Guess { nearest: 31, lean: -unit / 2 }
  expect ray.excess([10, 120, 30], 100 * unit) == 0
  expect ray.excess([13, 120, 30], 100 * unit) == 5 * unit / 2
}

test "a point that was rounded from a beam is on its ray" (
  shape: Shape,
  sweep: i8,
  index: u8,
  far: u32,
) {
  sweep_angle = tau * F64(sweep) / 8.0
  beam_angle = tau * F64(index) / 16.0
  (azimuth, elevation) = if shape is :fan {
    (sweep_angle, beam_angle)
  } else {
    (beam_angle, sweep_angle)
  }

  range = 5.0 + F64(far) / 1000.0
  point: Point = [
    rounded(10.0 + range * elevation.cos() * azimuth.cos()),
    rounded(20.0 + range * elevation.cos() * azimuth.sin()),
    rounded(30.5 + range * elevation.sin()),
  ]

  ray = ray_of(small_scanner(shape), Beam { sweep, index })
  distance = ray.distance_to(point[ray.main.axis]) else panic("the point is in range")
  expect (F64(distance) / 256.0 - range).abs() < 0.88
  expect ray.excess(point, distance) <= 3
}

test "a scanner with flat axes has no rays" {
  var head = Head.new(Scanner { ..small_scanner(:fan), axes: [[0; 3]; 3] })
  expect head.ray(Beam { sweep: 0, index: 0 }) is none
}
