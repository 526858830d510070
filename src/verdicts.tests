fn change_of(before: (Size, Size), after: (Size, Size)) -> Change {
  SiteResult {
    pairs: 1,
    before: Range { fewest: before.0, most: before.1 },
    after: Range { fewest: after.0, most: after.1 },
  }.change()
}

test "a site's change is open unless its ranges are apart, or are all one number" {
  expect change_of((3, 4), (1, 2)) == :fell
  expect change_of((1, 2), (3, 4)) == :rose
  expect change_of((2, 2), (2, 2)) == :same
  expect change_of((2, 3), (1, 2)) == :open
  expect change_of((1, 1), (1, 2)) == :open
  expect change_of((1, 2), (1, 2)) == :open
}

fn verdict_for(fell: Size, rose: Size, same: Size, open: Size, unpaired: Size = 0) -> Verdict {
  verdict(
    List.filled(fell, Change.fell)
      + List.filled(rose, Change.rose)
      + List.filled(same, Change.same)
      + List.filled(open, Change.open)
      + List.filled(unpaired, Change.unpaired)
  )
}

test "the verdict goes by how many sites fell, rose, stayed the same or are open" {
  expect verdict_for(5, 0, 0, 0) == :too_few_sites
  expect verdict_for(6, 0, 0, 0) == :rarer
  expect verdict_for(5, 0, 1, 0) == :no_clear_change
  expect verdict_for(7, 0, 0, 1) == :needs_review
  expect verdict_for(8, 0, 0, 1) == :rarer
  expect verdict_for(1, 8, 0, 0) == :commoner
  expect verdict_for(3, 3, 0, 2) == :no_clear_change
  expect verdict_for(1045, 955, 0, 0) == :rarer
  expect verdict_for(1044, 956, 0, 0) == :no_clear_change
}

test "an unpaired site has no say, and sites that are all the same or all open decide nothing" {
  expect verdict_for(0, 0, 0, 0) == :too_few_sites
  expect verdict_for(5, 0, 0, 0, unpaired: 9) == :too_few_sites
  expect verdict_for(6, 0, 0, 0, unpaired: 9) == :rarer
  expect verdict_for(0, 0, 6, 0) == :no_clear_change
  expect verdict_for(0, 0, 0, 6) == :needs_review
  expect verdict_for(0, 7, 0, 1) == :needs_review
}

test "the count that convinces agrees with Pascal's triangle" {
  var row: List<Int> = [1]
  for coins in 0..=56 {
    needed = fewest_to_convince(coins)
    expect 40 * row[needed..].sum() <= row.sum() and 40 * row[needed - 1..].sum() > row.sum()
    row = List.filled_by(row.size + 1, i => (row.get(i - 1) else 0) + (row.get(i) else 0))
  }
}
