import ./test_times { minute, minutes }
import ./timeline { Timeline }

// The minutes from 0 to 200 count, and so do those from 300 to 400.
fn stoat_range(stoats: [Int], unsettled: [Int]) -> (Int, Int) {
  pictures = stoats.map(n => SitePicture { id: "s{n}", at: minute(n), status: :settled(["stoat"]) })
    + unsettled.map(n => SitePicture { id: "u{n}", at: minute(n), status: :unsettled(:split) })
    + [SitePicture { id: "rat", at: minute(25), status: :settled(["rat"]) }]
  candidates = candidates_in(pictures.sorted_by(picture => picture.at), "stoat")
  range = Range(candidates, Nights([minutes(0, 200), minutes(300, 400)]), 30m)
  (range.fewest, range.most)
}

test "settled pictures give one count, of the visits that begin on the nights" {
  expect stoat_range([], []) == (0, 0)
  expect stoat_range([0, 50, 80, 300], []) == (3, 3)
  expect stoat_range([-1, 0, 200, 400], []) == (0, 0)
}

test "an unsettled picture may add a visit" {
  expect stoat_range([0], [31]) == (1, 2)
  expect stoat_range([0], [0, 30, 250]) == (1, 1)
  expect stoat_range([], [0, 25, 50]) == (0, 2)
}

test "an unsettled picture may join two visits" {
  expect stoat_range([0, 50], [25]) == (1, 2)
  expect stoat_range([0, 90], [30, 60]) == (1, 2)
}

test "an unsettled picture may move a visit's start out of the nights, or into them" {
  expect stoat_range([10], [-20]) == (0, 1)
  expect stoat_range([10], [-21]) == (1, 1)
  expect stoat_range([340], [290, 315]) == (0, 1)
  expect stoat_range([210], [190]) == (0, 1)
}

type Minute = Int where 0 <= it < 16
type GapMinutes = Int where 0 <= it <= 6

test "a range is from the fewest to the most that any settling gives" (
  drawn: [(Minute, Bool)?; 9],
  are_counted: [Bool; 4],
  gap: GapMinutes,
) {
  periods = [0, 1, 2, 3].filter(i => are_counted[i]).map(i => minutes(4 * i, 4 * i + 4))
  candidates = drawn
    .filter_map(each_one => each_one)
    .sorted_by(((n, _)) => n)
    .map(((n, is_sure)) => Candidate { at: minute(n), is_sure })

  // Each bit of `choice` settles one picture.
  counts = List.filled_by(1 << candidates.size, choice => {
    shown = List
      .filled_by(candidates.size, i => i)
      .filter(i => candidates[i].is_sure or ((choice >> i) & 1) == 1)
      .map(i => candidates[i].at)
    starts = visits.starts(Timeline(shown), 1m * gap)
    periods.sum(night => starts.during(night).size)
  })

  range = Range(candidates, Nights(periods), 1m * gap)
  expect counts.min() == range.fewest and counts.max() == range.most
}
