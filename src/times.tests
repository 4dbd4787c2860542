test "a time is shown with all of its digits" {
  expect show(from_parts(1_799_366_400, 0)) == "2027-01-08T00:00:00Z"
  expect show(from_parts(1_799_366_400, 50)) == "2027-01-08T00:00:00.000000050Z"
  expect show(-1) == "1969-12-31T23:59:59.999999999Z"
}

test "a time beyond the calendar is shown in seconds" {
  expect show(from_parts(253_402_300_799, 0)) == "9999-12-31T23:59:59Z"
  expect show(from_parts(253_402_300_800, 0)) == "@253402300800"
  expect show(round_up(from_parts(Int.max_value(), 1))) == "@9223372036854775808"
}

test "rounding works on both sides of 1970" {
  expect round_down(second + 1) == second and round_up(second + 1) == 2 * second
  expect round_down(-1) == -second and round_up(-1) == 0
  expect is_rounded(-second) and not is_rounded(-1)
}

test "a span is shown in its two largest units" {
  expect show_span(1) == "1s"
  expect show_span(61 * second) == "1m 1s"
  expect show_span(7200 * second) == "2h"
  expect show_span(7205 * second) == "2h 1m"
  expect show_span(86_399 * second) == "1d"
  expect show_span(90_061 * second) == "1d 2h"
}

test "a span reads back as no shorter, and little longer" (seconds: u32, nanos: u32) {
  span = from_parts(seconds, nanos) + 1
  lengths = Map.of_pairs([("s", 1), ("m", 60), ("h", 3600), ("d", 86_400)])
  shown = show_span(span)
    .words()
    .list()
    .sum(word => (word[..word.size - 1].to_int() else 0) * lengths[word.last_bytes(1)])
  expect span <= shown * second <= span + max(second, span / 24)
}
