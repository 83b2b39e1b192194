// Codes a scanner: its origin and axes, its shape, its four angles, and its count of beams.

part proofs/scanner_coder

import ./angles { Angle, Ratio }
import ./number_coder { Number, NumberCoder }
import ./range_coder { Coded, Decision, Decoder, Encoder, even_decision }
import ./scanner { BeamCount, Position, Scanner }

// The origin, and then each axis.
type PoseNumbers = [Number; 12]

pub fn put(edit numbers: NumberCoder, edit encoder: Encoder, device: Scanner) {
  spec whole = coded(old numbers, device)
  claim encoder.decisions == old encoder.decisions + whole.decisions and numbers == whole.coder

  put_pose(edit numbers, edit encoder, pose_of(device))
  put_aiming(edit encoder, aiming_of(device))
  numbers.put(edit encoder, device.beam_count)
}

// Returns none if a number is out of range.
pub fn get(edit numbers: NumberCoder, edit decoder: Decoder) -> Scanner? {
  // It gives back what `put` took, and learns the same from it.
  claim every device: Scanner {
    spec whole = coded(old numbers, device)
    if (old decoder).expects(whole.decisions) {
      result == device and numbers == whole.coder and decoder.has_read(whole.decisions, old decoder)
    }
  }

  pose = get_pose(edit numbers, edit decoder)
  aiming = get_aiming(edit decoder)
  assemble(pose, aiming, numbers.get(edit decoder))
}

fn pose_of(device: Scanner) -> PoseNumbers {
  [x, y, z] = device.origin
  [ahead, left, up] = device.axes
  [x, y, z, ahead[0], ahead[1], ahead[2], left[0], left[1], left[2], up[0], up[1], up[2]]
}

// The part that's stored a bit at a time.
data Aiming { is_cone: Bool, angles: [Angle; 4] }

fn aiming_of(device: Scanner) -> Aiming {
  Aiming {
    is_cone: device.shape is :cone,
    angles: [device.first_sweep, device.sweep_step, device.first_beam, device.beam_step],
  }
}

fn assemble(pose: PoseNumbers, aiming: Aiming, beam_count: Number) -> Scanner? {
  [first_sweep, sweep_step, first_beam, beam_step] = aiming.angles
  Scanner {
    origin: [try Position.of(pose[0]), try Position.of(pose[1]), try Position.of(pose[2])],
    axes: [try axis_at(pose, 3), try axis_at(pose, 6), try axis_at(pose, 9)],
    shape: if aiming.is_cone { :cone } else { :fan },
    first_sweep,
    sweep_step,
    first_beam,
    beam_step,
    beam_count: try BeamCount.of(beam_count),
  }
}

fn axis_at(pose: PoseNumbers, at: Int) -> [Ratio; 3]? {
  [try Ratio.of(pose[at]), try Ratio.of(pose[at + 1]), try Ratio.of(pose[at + 2])]
}

fn put_pose(edit numbers: NumberCoder, edit encoder: Encoder, pose: PoseNumbers) {
  spec whole = coded_pose(old numbers, pose, 0)
  claim encoder.decisions == old encoder.decisions + whole.decisions and numbers == whole.coder

  for number in pose { numbers.put(edit encoder, number) }
}

fn get_pose(edit numbers: NumberCoder, edit decoder: Decoder) -> PoseNumbers {
  claim every written: PoseNumbers {
    spec whole = coded_pose(old numbers, written, 0)
    if (old decoder).expects(whole.decisions) {
      result == written
        and numbers == whole.coder
        and decoder.has_read(whole.decisions, old decoder)
    }
  }

  var pose: PoseNumbers = [0; 12]
  for at in 0..pose.size {
    invariant every written: PoseNumbers {
      spec whole = coded_pose(old numbers, written, 0)
      if (old decoder).expects(whole.decisions) {
        spec rest = coded_pose(numbers, written, at)
        (every done in 0..at { pose[done] == written[done] })
          and rest.coder == whole.coder
          and decoder.is_partway(rest.decisions, whole.decisions, old decoder)
      }
    }

    pose[at] = numbers.get(edit decoder)
  }

  pose
}

fn put_aiming(edit encoder: Encoder, aiming: Aiming) {
  claim encoder.decisions == old encoder.decisions + coded_aiming(aiming)

  encoder.put_even(aiming.is_cone)
  put_angle(edit encoder, aiming.angles[0])
  put_angle(edit encoder, aiming.angles[1])
  put_angle(edit encoder, aiming.angles[2])
  put_angle(edit encoder, aiming.angles[3])
}

fn get_aiming(edit decoder: Decoder) -> Aiming {
  claim every written: Aiming {
    if (old decoder).expects(coded_aiming(written)) {
      result == written and decoder.has_read(coded_aiming(written), old decoder)
    }
  }

  Aiming {
    is_cone: decoder.get_even(),
    angles: [
      get_angle(edit decoder),
      get_angle(edit decoder),
      get_angle(edit decoder),
      get_angle(edit decoder),
    ],
  }
}

fn put_angle(edit encoder: Encoder, angle: Angle) {
  claim encoder.decisions == old encoder.decisions + coded_angle(angle, 64)

  for position in reverse 0..64 { encoder.put_even((angle >> position) & 1 == 1) }
}

fn get_angle(edit decoder: Decoder) -> Angle {
  claim every written: Angle {
    if (old decoder).expects(coded_angle(written, 64)) {
      result == written and decoder.has_read(coded_angle(written, 64), old decoder)
    }
  }

  var angle: Angle = 0
  for known in 0..64 {
    invariant every written: Angle {
      if (old decoder).expects(coded_angle(written, 64)) {
        angle == top_bits(written, known)
          and decoder.is_partway(
            coded_angle(written, 64 - known),
            coded_angle(written, 64),
            old decoder,
          )
      }
    }

    proof takes_a_bit(known)
    angle = (angle <<% 1) | u64(decoder.get_even())
  }

  angle
}
