// Facts about tossing coins, and what they mean for a verdict.
part of verdicts

spec fn ways_exactly(coins: Int, heads: Int) -> Int { ways(coins, heads) - ways(coins, heads + 1) }

proof fn ways_at_the_ends(coins: Int) {
  require coins >= 0

  claim every heads: Int {
    if heads <= 0 { ways(coins, heads) == big.power(2, coins) }
  }

  claim ways(coins, coins) == 1 and ways(coins, coins + 1) == 0

  prove every heads: Int {
    if heads <= 0 { ways(coins, heads) == big.power(2, coins) }
  } by {
    ways_outside(coins, heads)
  }

  ways_outside(coins, coins + 1)
}

proof fn ways_outside(coins: Int, heads: Int) {
  require coins >= 0

  claim if heads <= 0 { ways(coins, heads) == big.power(2, coins) }
  claim if heads == coins { ways(coins, heads) == 1 }
  claim if heads > coins { ways(coins, heads) == 0 }

  if coins > 0 {
    ways_outside(coins - 1, heads - 1)
    ways_outside(coins - 1, heads)
  }
}

proof fn next_coefficient(coins: Int, heads: Int) {
  require coins >= 0

  claim ways_exactly(coins, heads) * heads == ways_exactly(coins, heads - 1) * (coins - heads + 1)

  if coins > 0 {
    next_coefficient(coins - 1, heads - 1)
    next_coefficient(coins - 1, heads)
  }
}

proof fn exact_quotient(quotient: Int, remainder: Int, divisor: Int, factor: Int) {
  require 0 <= remainder < divisor and quotient * divisor + remainder == factor * divisor

  claim quotient == factor
}

proof fn counts_by_kind(changes: [Change]) {
  claim changes.count(change => change is :fell) == changes.count_of(:fell)
  claim changes.count(change => change is :rose) == changes.count_of(:rose)
  claim changes.count(change => change is :open) == changes.count_of(:open)
  claim changes.count(change => change is not :unpaired)
    == changes.count_of(:fell)
      + changes.count_of(:rose)
      + changes.count_of(:open)
      + changes.count_of(:same)

  if changes.size > 0 { counts_by_kind(changes[..changes.size - 1]) }
}

proof fn more_heads_are_rarer(coins: Int, fewer: Int, more: Int) {
  claim if fewer <= more { ways(coins, more) <= ways(coins, fewer) }

  if coins > 0 {
    more_heads_are_rarer(coins - 1, fewer - 1, more - 1)
    more_heads_are_rarer(coins - 1, fewer, more)
  }
}

// Whatever becomes of the open sites, only a verdict of `needs_review` can change.
pub proof fn verdict_stands(was: [Change], now: [Change]) {
  require only_open_sites_changed(was, now)

  claim verdict_on(was) is :needs_review or verdict_on(now) == verdict_on(was)

  counts_after_review(was, now)
  coins = was.count_of(:fell) + was.count_of(:rose) + was.count_of(:open)
  left = now.count_of(:fell) + now.count_of(:rose) + now.count_of(:open)
  stays_convincing(was.count_of(:fell), coins, now.count_of(:fell), left)
  stays_convincing(was.count_of(:rose), coins, now.count_of(:rose), left)
  stays_convincing(
    now.count_of(:fell) + now.count_of(:open),
    left,
    was.count_of(:fell) + was.count_of(:open),
    coins,
  )
  stays_convincing(
    now.count_of(:rose) + now.count_of(:open),
    left,
    was.count_of(:rose) + was.count_of(:open),
    coins,
  )
  stays_convincing(now.count_of(:fell), left, was.count_of(:fell) + was.count_of(:open), coins)
  stays_convincing(now.count_of(:rose), left, was.count_of(:rose) + was.count_of(:open), coins)
  only_a_majority_convinces(now.count_of(:fell), left)
  only_a_majority_convinces(now.count_of(:rose), left)
}

pub spec fn only_open_sites_changed(was: [Change], now: [Change]) -> Bool {
  now.size == was.size and every i, change in was {
    if change is :open { now[i] is not :unpaired } else { now[i] == change }
  }
}

proof fn counts_after_review(was: [Change], now: [Change]) {
  require only_open_sites_changed(was, now)

  claim now.count_of(:fell) + now.count_of(:rose) + now.count_of(:open) + now.count_of(:same)
    == was.count_of(:fell) + was.count_of(:rose) + was.count_of(:open) + was.count_of(:same)
  claim now.count_of(:fell) >= was.count_of(:fell) and now.count_of(:rose) >= was.count_of(:rose)
  claim now.count_of(:fell) + now.count_of(:rose) + now.count_of(:open)
    <= was.count_of(:fell) + was.count_of(:rose) + was.count_of(:open)

  if was.size > 0 {
    counts_after_review(was[..was.size - 1], now[..now.size - 1])
  }
}

// A count still convinces with no fewer heads and no more tails.
proof fn stays_convincing(count: Int, coins: Int, new_count: Int, new_coins: Int) {
  require coins >= 0 and new_coins >= 0
  decreases (new_coins - coins).abs()

  claim if convinces(count, coins)
      and new_count >= count
      and new_coins - new_count <= coins - count {
    convinces(new_count, new_coins)
  }

  if new_coins == coins {
    more_heads_are_rarer(coins, count, new_count)
  } else if new_coins > coins {
    one_more_coin(count, coins)
    stays_convincing(count + 1, coins + 1, new_count, new_coins)
  } else {
    one_more_coin(count, coins - 1)
    stays_convincing(count, coins - 1, new_count, new_coins)
  }
}

proof fn one_more_coin(count: Int, coins: Int) {
  require coins >= 0

  claim if convinces(count, coins) { convinces(count + 1, coins + 1) }
  claim if convinces(count, coins + 1) { convinces(count, coins) }

  ways_outside(coins, 0)
  ways_outside(coins + 1, 0)
}

proof fn only_a_majority_convinces(count: Int, coins: Int) {
  require coins >= 0

  claim if convinces(count, coins) { 2 * count > coins }

  heads_or_tails(coins, count)
  ways_outside(coins, 0)
}

proof fn heads_or_tails(coins: Int, heads: Int) {
  require coins >= 0

  claim ways(coins, heads) + ways(coins, coins - heads + 1) == big.power(2, coins)

  if coins > 0 {
    heads_or_tails(coins - 1, heads - 1)
    heads_or_tails(coins - 1, heads)
  }
}
