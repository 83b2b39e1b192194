// Picks a few places that stand for the whole of a scan.

// Returns up to `count` different positions below `size`, in order. They're spread by the golden
// ratio, since even spacing could fall in step with the sweeps.
pub fn spread(size: Size, count: u16) -> List<Int> {
  claim result.size <= count and every at in result { 0 <= at < size }

  if size <= count { return List.filled_by(size, at => at) }
  List.filled_by(
    count,
    nth => Int((i128(nth) * size) / count + i128(size / count) * (nth * 40503 % 65536) / 65536),
  )
}
