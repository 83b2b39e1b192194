import random
import ./tunnel { Rig }

test "the origin, the lean and the beam step are found" {
  rig = each(Rig {}, Rig { tilt: 15.0 }, Rig { shape: :cone, first_sweep: -30.0, beam_step: 2.3 })
  points = rig.points()
  found = sharpened(rough_answers(points, 2)[0], points).grid
  expect found.pose.shape == rig.shape
  expect (found.pose.origin - rig.origin).length() < 0.5
  expect found.pose.axes[2].cross(rig.axes()[2]).length() < 1e-4
  expect (found.beam_step.to_degrees() / rig.beam_step - 1.0).abs() < 1e-4
}

test "points in no order, or all in one place, have no answer" {
  var points = Rig { sweeps: 10 }.points(), rng = random.new(1)
  rng.shuffle(edit points)
  expect rough_answers(points, 2).is_empty()
  expect rough_answers(List.filled(100, points[0]), 2).is_empty()
}
