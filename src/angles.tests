import math { tau }

fn expect_accurate(angle: Angle) {
  radians = tau * F64(angle).ldexp(-64)
  expect (F64(turn(angle).cos) - radians.cos() * F64(one)).abs() <= 32.0
  expect (F64(turn(angle).sin) - radians.sin() * F64(one)).abs() <= 32.0
}

test "any angle agrees with floating point" (angle: Angle) { expect_accurate(angle) }

test "both ends of every table entry agree with floating point" {
  for index in 0..table_size {
    start = (u64(index) << 54) | (u64(index) << 44)
    expect_accurate(start)
    expect_accurate(start -% 1)
  }
}

test "right angles are exact" {
  expect turn(0) == Turn { cos: one, sin: 0 }
  expect turn(1 << 62) == Turn { cos: 0, sin: one }
  expect turn(2 << 62) == Turn { cos: -one, sin: 0 }
  expect turn(3 << 62) == Turn { cos: 0, sin: -one }
}
