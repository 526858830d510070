test "only working nights, and the visits on them, make the rate" {
  total = tally([
    :counted(2),
    :continued,
    :counted(0),
    :doubted(:unreviewed, true),
    :doubted(:dead, true),
    :doubted(:no_camera, false),
    :doubted(:unchecked, false),
  ])
  expect total == Tally { visits: 2, working_nights: 3, unreviewed_nights: 1, unwatched_nights: 3 }
  expect total.per_hundred_nights() == 66.67
}

test "no visits is a rate of zero, but no working nights is no rate" {
  expect tally([:counted(0)]).per_hundred_nights() == 0
  expect tally([:doubted(:dead, false)]).per_hundred_nights() is none
  expect tally([]).per_hundred_nights() is none
}

test "a rate that's halfway between two hundredths is rounded up" {
  expect Tally { ..tally([]), visits: 1, working_nights: 32 }.per_hundred_nights() == 3.13
}
