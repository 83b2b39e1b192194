test "spread positions are in range, and never repeat" (size: u16, count: u8) {
  positions = spread(size, count)
  expect positions.size == min(Int(size), Int(count))
  for nth, at in positions {
    expect 0 <= at < size and (nth == 0 or positions[nth - 1] < at)
  }
}
