import vectors
import ./tunnel { Rig, true_grid }

fn beams_of(rig: Rig, points: [Point]) -> List<Beam?> {
  var follower = Tracker.new(true_grid(rig), rig.jitter, 3000.0) else panic("the rig is in range")
  List.filled_by(points.size, at => follower.assign(points[at..])?.beam)
}

test "every point is given the beam that measured it" {
  rig = each(
    Rig { sweeps: 20 },
    Rig { sweeps: 20, shape: :cone, first_sweep: -20.0, tilt: 30.0 },
    Rig { sweeps: 20, goes_back_and_forth: true, missed: 0.3 },
    Rig { sweeps: 20, jitter: 1.0 },
    // This goes over the zenith, where all the sweeps meet.
    Rig { sweeps: 9, sweep_step: -20.0, first_sweep: 170.0, beams: 430 },
  )
  shots = rig.shots()
  for at, beam in beams_of(rig, rig.points()) {
    expect beam == Beam { sweep: i32(shots[at].sweep), index: shots[at].beam }
  }
}

test "stray points are left out, and the others keep their beams" {
  // With the finer steps, nearly every stray is within the tolerance of some beam.
  step = each(0.7, 0.05)
  rig = Rig { sweeps: 20, sweep_step: step, beam_step: step, first_beam: 0.0 }
  points = rig.points()
  var expected = List<Beam?>()
  for run in beams_of(rig, points).chunks(10) {
    expected.extend(run)
    expected.push(none)
  }

  expect beams_of(rig, rig.with_strays(points, 10)) == expected
}

test "a point is too far once it's more than two units outside its rounding" {
  // The first sweep is level, and this beam runs along y.
  rig = Rig {
    shape: :cone,
    first_sweep: 0.0,
    first_beam: 90.0,
    origin: vectors.vec3(0.0, 0.0, 0.0),
  }

  expect beams_of(rig, [[2, 3000, -2]]) == [Beam { sweep: 0, index: 0 }]
  expect beams_of(rig, [[3, 3000, 0]]) == [none]
  expect beams_of(rig, [[0, 0, 0]]) == [none]
}

test "wander widens the tolerance by six deviations, more with distance, and never past 0.22°" {
  (jitter, distance, furthest) = each((1.0, 2500, 8), (1.0, 9000, 20), (100.0, 2560, 12))
  rig = Rig {
    shape: :cone,
    first_sweep: 0.0,
    sweep_step: 5.0,
    first_beam: 90.0,
    beam_step: 5.0,
    origin: vectors.vec3(0.0, 0.0, 0.0),
    jitter,
  }

  expect beams_of(rig, [[furthest, distance, 0]]) == [Beam { sweep: 0, index: 0 }]
  expect beams_of(rig, [[furthest + 1, distance, 0]]) == [none]
}
