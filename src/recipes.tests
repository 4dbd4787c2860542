test "only the backslashes at the very end of a line are counted" {
  (start, count) = (each("", "a", `a\b`, `\ `), each(0..4))
  expect final_backslashes(start + `\`.repeat(count)) == count
}
