const stoat: Answer = ["stoat"]
const rat: Answer = ["rat"]
const nothing: Answer = []

// A label's id is its minute.
fn vote(minute: Int, person: Str, answer: Answer?) -> Label {
  Label { id: minute, person, role: :volunteer, at: Moment.epoch() + 1m * minute, answer }
}

fn ruling(minute: Int, person: Str, answer: Answer?) -> Label {
  Label { ..vote(minute, person, answer), role: :expert }
}

test "agreement takes a quorum, and two thirds of the answers" {
  two = [vote(1, "ana", stoat), vote(2, "ben", stoat)]
  expect settle([], 2) is none
  expect settle(two[..1], 2) is none
  expect settle(two, 2) == stoat
  expect settle(two, 3) is none
  expect settle(two[..] + [vote(3, "cy", rat)], 2) == stoat
  expect settle(two[..] + [vote(3, "cy", rat), vote(4, "di", nothing)], 2) is none
}

test "a tie settles nothing" {
  expect settle([vote(1, "ana", stoat), vote(2, "ben", nothing)], 1) is none
}

test "a picture can be agreed to be empty" {
  expect settle([vote(1, "ana", nothing), vote(2, "ben", nothing)], 2) == nothing
}

test "repeating a label doesn't add a vote" {
  expect settle([vote(1, "ana", stoat), vote(2, "ana", stoat)], 2) is none
}

test "only a volunteer's latest label counts, wherever it comes in the list" {
  labels = [vote(9, "ana", rat), vote(1, "ana", stoat), vote(2, "ben", stoat), vote(3, "cy", rat)]
  expect settle(labels, 2) == rat
  expect settle(labels.reversed(), 2) == rat
}

test "the time decides which label is latest, and then the id" {
  first = vote(5, "ana", stoat)
  expect settle([first, Label { ..first, id: 6, answer: rat }], 1) == rat
  expect settle([Label { ..first, id: 6, answer: rat }, first], 1) == rat
  expect settle([first, Label { ..vote(4, "ana", rat), id: 6 }], 1) == stoat
}

test "a volunteer who can no longer tell has no vote" {
  two = [vote(1, "ana", stoat), vote(2, "ben", stoat)]
  expect settle(two[..] + [vote(3, "ben", none)], 2) is none
  expect settle(two[..] + [vote(3, "cy", none), vote(4, "di", none)], 2) == stoat
}

test "the latest ruling overrides earlier rulings and later votes" {
  later_votes = [vote(7, "ana", rat), vote(8, "ben", rat), vote(9, "cy", rat)]
  expect settle(later_votes[..] + [ruling(1, "eru", stoat)], 2) == stoat
  expect settle(later_votes[..] + [ruling(2, "fay", nothing), ruling(1, "eru", stoat)], 2)
    == nothing
  expect settle(later_votes[..] + [ruling(1, "eru", none)], 2) is none
  expect settle(later_votes[..] + [ruling(1, "ana", stoat)], 2) == stoat
}
