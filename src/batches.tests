test "a batch ends with a whole line if it can" {
  expect batch_end("ab\ncd\nef", 7) == 6
  expect batch_end("ab\ncd", 7) == 5
  expect batch_end("abcdefgh", 7) == 7
}

test "a stretch is cut just before a point's line" {
  text = "X Y Z\n1 2 3\n# moved\n4 5 6\n# end\n"
  (point_at, line_count, size) = each((0, 1, 6), (1, 3, 20), (2, 5, text.size))
  batch = Batch.new(text, 0, 0, 0)
  (first, rest) = batch.whole().cut_before(point_at)
  expect (first.points.size, first.lines.size, first.end) == (point_at, line_count, size)
  expect (rest.points.size, rest.lines.size, rest.start) == (2 - point_at, 5 - line_count, size)
}
