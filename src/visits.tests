fn start_minutes(sightings: [Int]) -> List<Int> {
  times = sightings.map(minute => Moment.epoch() + 1m * minute)
  starts(Timeline(times), 30m).times.map(at => at.seconds() / 60)
}

test start_minutes {
  []               => []
  [5, 5, 5]        => [5]
  [0, 30]          => [0]
  [0, 31]          => [0, 31]
  [0, 25, 50, 75]  => [0]
  [100, 0, 110, 1] => [0, 100]
}

test "fifty pictures of one animal are one visit" {
  expect start_minutes(List.filled_by(50, i => i)) == [0]
}
