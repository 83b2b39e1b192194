test "a batch ends with a whole line if it can" {
  expect batch_end("ab\ncd\nef", 7) == 6
  expect batch_end("ab\ncd", 7) == 5
  expect batch_end("abcdefgh", 7) == 7
}
