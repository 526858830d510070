import ./test_times { minute, minutes }

test "a period has its start, but not its end" {
  line = Timeline([minute(20), minute(10), minute(15), minute(10), minute(9)])
  expect line.during(minutes(10, 20)) == [minute(10), minute(10), minute(15)]
  expect line.during(minutes(10, 10)).is_empty()
  expect line.during(minutes(20, 10)).is_empty()
}

test "periods that only meet don't overlap" {
  expect minutes(0, 11).overlaps(minutes(10, 20))
  expect not minutes(0, 10).overlaps(minutes(10, 20))
  expect not minutes(15, 15).overlaps(minutes(10, 20))
}

test "an instant is within a lead of the nights if it's in one, or at most that long before one" {
  nights = Nights([minutes(10, 20), minutes(20, 30), minutes(50, 60)])
  expect [9, 10, 20, 29, 30, 50, 60].filter(n => nights.has(minute(n))) == [10, 20, 29, 50]
  expect [4, 5, 29, 30, 44, 45, 60].filter(n => nights.has_within(minute(n), 5m)) == [5, 29, 45]
}
