import crc
import math { tau }

fn expect_accurate(angle: Angle) {
  radians = tau * F64(angle).ldexp(-64)
  expect (F64(turn(angle).cos) - radians.cos() * F64(one)).abs() <= 32.0
  expect (F64(turn(angle).sin) - radians.sin() * F64(one)).abs() <= 32.0
}

test "any angle agrees with floating point" (angle: Angle) { expect_accurate(angle) }

test "both ends of every table entry agree with floating point" {
  for index in 0..table_size {
    start = (u64(index) << 54) | (u64(index) << 44)
    expect_accurate(start)
    expect_accurate(start -% 1)
  }
}

test "right angles are exact" {
  expect turn(0) == Turn { cos: one, sin: 0 }
  expect turn(1 << 62) == Turn { cos: 0, sin: one }
  expect turn(2 << 62) == Turn { cos: -one, sin: 0 }
  expect turn(3 << 62) == Turn { cos: 0, sin: -one }
}

test "the tables never change, since archives depend on every bit" {
  var bytes = List<u8>()
  for step in 0..4096 {
    Turn { cos, sin } = turn(u64(step) *% 0x9e37_79b9_7f4a_7c15)
    bytes.put_le64(u64.wrap(cos))
    bytes.put_le64(u64.wrap(sin))
  }

  expect crc.crc32(0, bytes) == 3515873834
}
