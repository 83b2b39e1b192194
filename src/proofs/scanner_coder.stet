part of scanner_coder

// The format of a scanner, which both `put` and `get` are proved to follow.
pub spec fn coded(numbers: NumberCoder, device: Scanner) -> Coded<NumberCoder> {
  opaque

  posed = coded_pose(numbers, pose_of(device), 0)
  counted = posed.coder.coded(device.beam_count)
  Coded {
    decisions: posed.decisions + coded_aiming(aiming_of(device)) + counted.decisions,
    coder: counted.coder,
  }
}

// The numbers from `at` on.
spec fn coded_pose(numbers: NumberCoder, pose: PoseNumbers, at: Int) -> Coded<NumberCoder> {
  decreases pose.size - at

  if not 0 <= at < pose.size { return Coded { decisions: [], coder: numbers } }

  first = numbers.coded(pose[at])
  rest = coded_pose(first.coder, pose, at + 1)
  Coded { decisions: first.decisions + rest.decisions, coder: rest.coder }
}

spec fn coded_aiming(aiming: Aiming) -> [Decision] {
  opaque

  [even_decision(aiming.is_cone)]
    + coded_angle(aiming.angles[0], 64)
    + coded_angle(aiming.angles[1], 64)
    + coded_angle(aiming.angles[2], 64)
    + coded_angle(aiming.angles[3], 64)
}

// The lowest `count` bits.
spec fn coded_angle(angle: Angle, count: Int) -> [Decision] {
  opaque

  if not 0 < count <= 64 { return [] }
  [even_decision((angle >> (count - 1)) & 1 == 1)] + coded_angle(angle, count - 1)
}

spec fn top_bits(angle: Angle, count: Int) -> Angle {
  if 0 < count <= 64 { angle >> (64 - count) } else { 0 }
}

proof fn takes_a_bit(known: Int) {
  require 0 <= known < 64
  claim every angle: Angle {
    top_bits(angle, known + 1)
      == (top_bits(angle, known) <<% 1) | u64((angle >> (63 - known)) & 1 == 1)
  }
}
