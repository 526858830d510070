fn minute(n: Int) -> Moment { Moment.epoch() + 1m * n }

fn minutes(start: Int, end: Int) -> Period { Period { start: minute(start), end: minute(end) } }

test "a period has its start, but not its end" {
  line = Timeline([minute(20), minute(10), minute(15), minute(10), minute(9)])
  expect line.during(minutes(10, 20)) == [minute(10), minute(10), minute(15)]
  expect line.during(minutes(10, 10)).is_empty()
  expect line.during(minutes(20, 10)).is_empty()
}

test "periods that only meet don't overlap" {
  expect minutes(0, 11).overlaps(minutes(10, 20))
  expect not minutes(0, 10).overlaps(minutes(10, 20))
  expect not minutes(15, 15).overlaps(minutes(10, 20))
}
