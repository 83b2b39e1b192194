import random
import vectors { vec3 }
import ./tunnel { Rig }

// Returns how many scanners were used, and how many points were left plain.
fn plan_all(points: [Point]) -> (Int, Int) {
  var planner = Planner.new(), at = 0, scanners = 0, plain = 0
  while at < points.size {
    plan = planner.plan(points[at..])
    scanners += Int(plan.new_scanner is not none)
    plain += plan.beams.count(beam => beam is none)
    at += plan.beams.size
  }

  (scanners, plain)
}

test "one scanner serves a whole scan" { expect plan_all(Rig {}.points()) == (1, 0) }

test "each station gets its own scanner, even one that the next outnumbers" {
  second = Rig { origin: vec3(20_000.0, 0.0, 0.0), sweeps: 120, beam_step: 0.6 }
  (scanners, plain) = plan_all(Rig {}.points() + second.points())
  expect scanners == 2 and plain <= stretch_size
}

test "a scan is picked up again after a burst of junk" {
  rig = Rig {}
  points = rig.points()
  var junk = copy points[..5000], rng = random.new(1)
  for edit point in junk { point[2] += rng.between(100_000, 200_000) }
  expect plan_all(points[..4000] + junk + points[4000..]) == (1, 5000)
}

test "a few points aren't worth a scanner" { expect plan_all(Rig {}.points()[..40]) == (0, 40) }

test "two short scans in a row are both found" {
  first = Rig { sweeps: 15, sweep_step: 3.0 }
  second = Rig {
    ..first,
    origin: vec3(0.0, 0.0, 0.0),
    shape: :cone,
    first_sweep: -30.0,
    beam_step: 2.0,
  }

  (scanners, plain) = plan_all(first.points() + second.points())
  expect scanners == 2 and plain <= first.points().size - stretch_size
}
