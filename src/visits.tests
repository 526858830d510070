import ./test_times { minute }

fn start_minutes(sightings: [Int]) -> List<Int> {
  starts(Timeline(sightings.map(n => minute(n))), 30m).times.map(at => (at - minute(0)) / 1m)
}

test start_minutes {
  []               => []
  [5, 5, 5]        => [5]
  [0, 30]          => [0]
  [0, 31]          => [0, 31]
  [0, 25, 50, 75]  => [0]
  [100, 0, 110, 1] => [0, 100]
}

test "fifty pictures of one animal are one visit" {
  expect start_minutes(List.filled_by(50, i => i)) == [0]
}
