import ./sites { Doubt }

fn columns(night_count: Size, length: Length) -> List<(Int, Int)> {
  split(night_count, length).map(occasion => (occasion.start, occasion.end))
}

test "occasions follow each other, and the nights that are too few for one are left over" {
  expect columns(7, 3) == [(0, 3), (3, 6)] and left_over(7, 3) == 1
  expect columns(7, 4) == [(0, 4)] and left_over(7, 4) == 3
  expect columns(7, 7) == [(0, 7)] and left_over(7, 7) == 0
  expect columns(2, 1) == [(0, 1), (1, 2)] and left_over(2, 1) == 0
}

// Returns what the middle three of five nights say, when all but one of the five are absences.
fn detection_with(column: Size, cell: Cell) -> Detection {
  var row = List.filled(5, Cell.counted(0))
  row[column] = cell
  Occasion { start: 1, end: 4 }.detection(row)
}

test "a picture on any night is a detection, even if no visit is counted there" {
  cell: Cell = each(:counted(1), :counted(2), :continued, :doubted(each(Doubt.all), true))
  expect detection_with(each(1..4), cell) is :seen
}

test "one night in doubt is enough to stop an absence, but not a detection" {
  doubted = Cell.doubted(each(Doubt.all), false)
  expect detection_with(each(1..4), doubted) is :unknown
  expect Occasion { start: 0, end: 3 }.detection([doubted, :counted(1), doubted]) is :seen
}

test "the nights on either side have no say" {
  cell: Cell = each(:counted(1), :doubted(:dead, false))
  expect detection_with(each(0, 4), cell) is :absent
}
