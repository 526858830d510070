import ./labels { Label }
import ./survey { camera }
import ./test_times { hour, minute }

test "a label is only in the future if it's more than 24 hours after the run began" {
  label = Label { id: 1, person: "ana", role: :volunteer, at: hour(24), answer: some([]) }
  labels_by_picture = LabelsByPicture.of_pairs([("p1", [label])])
  expect future_labels(labels_by_picture, hour(0)).is_empty()
  expect future_labels(labels_by_picture, hour(0) - 1us) == [
    "1 label is dated more than 24 hours in the future, "
      + "and can't be corrected by a new label: the lowest id is 1",
  ]
}

test "a card with both a wrong count and a wrong clock gets a warning for each" {
  var muddled = camera("a", "ridge", [-500, -121, -120], on_card: 5)
  for edit picture in muddled.pictures { picture.card = minute(2 * 24 * 60) }
  expect about_records([muddled], Map(), hour(0)) == [
    "deployment a: pictures are missing from the card that went in at 2026-07-01T00:00:00Z: "
      + "the card had 5, and the server has 3",
    "deployment a: the clock was wrong for the card that went in at 2026-07-01T00:00:00Z: "
      + "left out 2 pictures dated more than two hours outside its time",
  ]
}
