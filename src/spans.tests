fn seconds(start: u8, length: u8) -> Span {
  Span { start: Moment.from_seconds(start), end: Moment.from_seconds(Int(start) + length) }
}

test "a span that only touches a period is covered" {
  index = SpanIndex([seconds(10, 10)])
  expect index.covers(seconds(5, 5)) and index.covers(seconds(20, 5))
  expect not index.covers(seconds(5, 4)) and not index.covers(seconds(21, 5))
}

test "a long period isn't hidden by shorter ones inside it" {
  expect SpanIndex([seconds(30, 1), seconds(0, 100), seconds(10, 1)]).covers(seconds(50, 5))
}

test "an instant in the middle of a span covers it" {
  expect SpanIndex([seconds(12, 0)]).covers(seconds(10, 5))
}

test "matches a search of every second" (periods: List<(u8, u8)>, start: u8, length: u8) {
  var is_shared = false
  for second in Int(start)..=Int(start) + length {
    if periods.any(((from, lasts)) => from <= second <= Int(from) + lasts) { is_shared = true }
  }

  index = SpanIndex(periods.map(((from, lasts)) => seconds(from, lasts)))
  expect index.covers(seconds(start, length)) == is_shared
}
