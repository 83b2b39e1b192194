import random
import vectors { vec3 }
import ./scanner { Shape }
import ./tracker { Tracker }
import ./tunnel { Rig }

fn search_fully(points: [Point]) -> Estimate? {
  var attempts: Size = 1000
  find_scanner(points, edit attempts)
}

// Returns the share of the points that fit the found scanner's beams snugly.
fn snug_share(points: [Point]) -> F64 {
  found = search_fully(points) else return 0.0
  var follower = Tracker.new(found.grid, found.jitter, found.reach) else return 0.0
  var snug = 0
  for at in 0..points.size {
    if follower.assign(points[at..]) is some(hit) and follower.is_snug(hit) { snug += 1 }
  }

  F64(snug) / F64(points.size)
}

test "the origin and both steps are recovered" {
  rig = Rig { shape: each(Shape.all), tilt: each(0.0, 4.0), first_sweep: 30.0 }
  found = search_fully(rig.points()) else panic("no scanner was found")
  expect (found.grid.pose.origin - rig.origin).length() < 0.2
  expect (found.grid.beam_step.to_degrees() - rig.beam_step).abs() < 1e-4
  expect (found.grid.sweep_step.to_degrees() - rig.sweep_step).abs() < 1e-4
  expect found.jitter == 0.0
}

test "every kind of scan is followed" {
  rig = each(
    Rig { first_sweep: 0.0, sweep_step: 6.0, origin: vec3(0.0, 0.0, 0.0) },
    Rig { first_sweep: 170.0, sweep_step: -3.0, first_beam: 90.0, beam_step: -1.0 },
    Rig { sweeps: 30, sweep_step: 6.0, beams: 428 },
    Rig { sweeps: 30, sweep_step: 6.0, beams: 360, first_beam: 10.0, beam_step: 1.0 },
    Rig { shape: :cone, sweeps: 30, first_sweep: -90.0, sweep_step: 6.0, beams: 514 },
    Rig {
      shape: :cone,
      sweeps: 16,
      first_sweep: -15.0,
      sweep_step: 2.0,
      beams: 900,
      beam_step: 0.4,
    },
    Rig { tilt: 90.0 },
    Rig { tilt: 135.0 },
    Rig { goes_back_and_forth: true },
    Rig { missed: 0.3 },
    Rig { noise: 20.0 },
    Rig { jitter: 1.0 },
    Rig { sweeps: 3 },
    // In these two, neighbors are only 3 mm apart, and a flat wall fits many origins nearly as
    // well.
    Rig { first_sweep: 88.0, sweep_step: 0.05, beams: 300, first_beam: -5.0, beam_step: 0.05 },
    Rig { first_sweep: 0.0, sweep_step: 0.1, beams: 300, first_beam: -70.0, beam_step: 0.1 },
    Rig { sweeps: 20, beams: 20, first_beam: -40.0, beam_step: 2.0 },
    Rig { first_sweep: 80.0, sweep_step: 0.3, first_beam: -10.0, beam_step: 0.2 },
    Rig { sweeps: 8, first_sweep: 90.0, sweep_step: 0.036, beams: 8000, beam_step: 0.036 },
  )
  expect snug_share(rig.points()) > 0.98
}

// Its last four sweeps have elevations above 90°, which no bearing has.
test "a cone that leans past the zenith is followed as far as the zenith" {
  expect snug_share(Rig { shape: :cone, first_sweep: 40.0 }.points()) > 0.92
}

test "one stray in ten doesn't hide the scanner" {
  rig = Rig {}
  expect snug_share(rig.with_strays(rig.points(), 9)) > 0.89
}

test "points in no order have no scanner" {
  var points = Rig {}.points(), rng = random.new(1)
  rng.shuffle(edit points)
  expect search_fully(points) is none
}

test "any points at all can be searched" (points: List<Point>) { _ = search_fully(points) }

// An arch looks nearly as regular from several other origins. A batch of a fine scan is such a
// slice.
test "a thin slice of the tunnel is followed, whichever way it faces" {
  facing = 23.0 * F64(each(0..16))
  rig = Rig { sweeps: 10, first_sweep: facing, sweep_step: 0.2, beams: 750, beam_step: 0.2 }
  expect snug_share(rig.points()) > 0.98
}

test "a plain scan takes two attempts, and a search stops when they run out" {
  points = Rig {}.points()
  allowed = each(0..4)
  var attempts: Size = allowed
  expect (find_scanner(points, edit attempts) is not none) == (allowed >= 2)
  expect attempts == if allowed >= 2 { allowed - 2 } else { allowed }
}

fn expect_recovered(rig: Rig) {
  found = search_fully(rig.points()) else panic("no scanner was found")
  expect (found.grid.pose.origin - rig.origin).length() < 1.0
  expect (found.grid.beam_step.to_degrees() / rig.beam_step - 1.0).abs() < 1e-3
  expect (found.grid.sweep_step.to_degrees() / rig.sweep_step - 1.0).abs() < 1e-2
}

test "a fine scan that misses one beam in ten is recovered" {
  expect_recovered(Rig {
    sweeps: 20,
    sweep_step: 0.036,
    beams: 4000,
    beam_step: 0.036,
    missed: 0.1,
  })
}

// Each scan is as wide as one batch of a whole scan with its step, but has only 20 of the sweeps.
test "the scanner is recovered at any step, with up to a fifth of its beams missed" {
  set_time_limit(120s)
  (beam_step, beams, width) =
    each((0.036, 4000, 6.0), (0.072, 2000, 24.0), (0.15, 1000, 100.0), (0.3, 500, 360.0))
  expect_recovered(Rig {
    sweeps: 20,
    first_sweep: each(0.0, 45.0, 90.0),
    sweep_step: width / 20.0,
    beams,
    beam_step,
    missed: each(0.05, 0.1, 0.2),
  })
}

// So thin a slice of a fan is nearly a slice of a cone too, so this doesn't ask for its sweep step.
test "the origin of a thin slice is found, with a fifth of its beams missed" {
  (step, beams) = each((0.036, 4000), (0.072, 2000), (0.15, 1000))
  rig = Rig {
    sweeps: 20,
    first_sweep: each(0.0, 45.0, 90.0),
    sweep_step: step,
    beams,
    beam_step: step,
    missed: 0.2,
  }

  found = search_fully(rig.points()) else panic("no scanner was found")
  expect (found.grid.pose.origin - rig.origin).length() < 1.0
}
