import ./test_times { minute }

const stoat: Answer = ["stoat"]
const rat: Answer = ["rat"]
const nothing: Answer = []

// A label's id is its minute.
fn vote(id: Int, person: Str, answer: Answer?) -> Label {
  Label { id, person, role: :volunteer, at: minute(id), answer }
}

fn ruling(id: Int, person: Str, answer: Answer?) -> Label {
  Label { ..vote(id, person, answer), role: :expert }
}

test "agreement takes a quorum, and two thirds of the answers" {
  two = [vote(1, "ana", stoat), vote(2, "ben", stoat)]
  expect winning_answer([], 2) is none
  expect winning_answer(two[..1], 2) is none
  expect winning_answer(two, 2) == stoat
  expect winning_answer(two, 3) is none
  expect winning_answer(two[..] + [vote(3, "cy", rat)], 2) == stoat
  expect winning_answer(two[..] + [vote(3, "cy", rat), vote(4, "di", nothing)], 2) is none
}

test "a tie settles nothing" {
  expect winning_answer([vote(1, "ana", stoat), vote(2, "ben", nothing)], 1) is none
}

test "a picture can be agreed to be empty" {
  expect winning_answer([vote(1, "ana", nothing), vote(2, "ben", nothing)], 2) == nothing
}

test "repeating a label doesn't add a vote" {
  expect winning_answer([vote(1, "ana", stoat), vote(2, "ana", stoat)], 2) is none
}

test "only a volunteer's latest label counts, wherever it comes in the list" {
  labels = [vote(9, "ana", rat), vote(1, "ana", stoat), vote(2, "ben", stoat), vote(3, "cy", rat)]
  expect winning_answer(labels, 2) == rat
  expect winning_answer(labels.reversed(), 2) == rat
}

test "the time decides which label is latest, and then the id" {
  first = vote(5, "ana", stoat)
  expect winning_answer([first, Label { ..first, id: 6, answer: rat }], 1) == rat
  expect winning_answer([Label { ..first, id: 6, answer: rat }, first], 1) == rat
  expect winning_answer([first, Label { ..vote(4, "ana", rat), id: 6 }], 1) == stoat
}

test "a volunteer who can no longer tell has no vote" {
  two = [vote(1, "ana", stoat), vote(2, "ben", stoat)]
  expect winning_answer(two[..] + [vote(3, "ben", none)], 2) is none
  expect winning_answer(two[..] + [vote(3, "cy", none), vote(4, "di", none)], 2) == stoat
}

test "the latest ruling overrides earlier rulings and later votes" {
  later_votes = [vote(7, "ana", rat), vote(8, "ben", rat), vote(9, "cy", rat)]
  expect winning_answer(later_votes[..] + [ruling(1, "eru", stoat)], 2) == stoat
  expect winning_answer(later_votes[..] + [ruling(2, "fay", nothing), ruling(1, "eru", stoat)], 2)
    == nothing
  expect winning_answer(later_votes[..] + [ruling(1, "eru", none)], 2) is none
  expect winning_answer(later_votes[..] + [ruling(1, "ana", stoat)], 2) == stoat
}

test "a vague answer is still a vote, and only unsettles a picture if it wins" {
  rules = Rules { quorum: 2, vague: ["mustelid"] }
  mustelid: Answer = ["mustelid"]
  three = [vote(1, "ana", stoat), vote(2, "ben", stoat), vote(3, "cy", mustelid)]
  expect settle(three, rules) == :settled(stoat)
  expect settle(three[..] + [vote(4, "di", mustelid)], rules) is :unsettled(:split)
  expect settle(three[..] + [vote(4, "ben", mustelid)], rules) is :unsettled(:vague)
}

fn holdup(labels: [Label], quorum: Quorum = 2) -> Holdup? {
  :unsettled(why) = settle(labels, Rules { quorum, vague: ["mustelid"] }) else return none
  why
}

test "a ruling that settles nothing is the holdup, whatever the vote" {
  volunteers = [vote(1, "ana", stoat), vote(2, "ben", each(stoat, rat))][..each(0..=2)]
  answer: Answer? = each(none, some(["mustelid"]))
  expect holdup(volunteers + [ruling(3, "eru", answer)]) == :ruling
}

test "a vote has too few if fewer than the quorum have an answer, and otherwise it's split" {
  two = [vote(1, "ana", stoat), vote(2, "ben", rat)]
  expect holdup([]) == :too_few
  expect holdup([vote(1, "ana", ["mustelid"])]) == :too_few
  expect holdup([vote(1, "ana", stoat), vote(2, "ana", rat)]) == :too_few
  expect holdup(two[..] + [vote(3, "ben", none)]) == :too_few
  expect holdup(two, quorum: 3) == :too_few
  expect holdup(two) == :split
  expect holdup(two[..] + [vote(3, "cy", stoat)], quorum: 3) == :split
}
