// Says how a species changed at each site, and weighs the sites as a sign test does.
part proofs/verdicts

import big { Integer }
import ./ranges { Range }

pub type Change = unpaired | fell | rose | same | open

// One species' visits at one site, on the nights of the pairs that count.
pub data SiteResult { pairs: Size, before: Range, after: Range }

pub fn SiteResult.change(self) -> Change {
  claim (result is :unpaired) == (@pairs == 0)

  // A site only fell, rose or stayed the same if it did so whatever the true counts are.
  claim every earlier in @before.fewest..=@before.most {
    every later in @after.fewest..=@after.most {
      match result {
        :fell => later < earlier
        :rose => later > earlier
        :same => later == earlier
        :open | :unpaired => true
      }
    }
  }

  if @pairs == 0 { return :unpaired }
  if @after.most < @before.fewest { return :fell }
  if @after.fewest > @before.most { return :rose }
  if @before == @after and @before.fewest == @before.most { :same } else { :open }
}

pub type Verdict = too_few_sites | rarer | commoner | needs_review | no_clear_change

// In how many of the ways that the coins can fall there are at least this many heads.
spec fn ways(coins: Int, heads: Int) -> Int {
  claim result >= 0

  if coins <= 0 {
    return if heads <= 0 { 1 } else { 0 }
  }

  ways(coins - 1, heads - 1) + ways(coins - 1, heads)
}

spec fn convinces(count: Int, coins: Int) -> Bool { 40 * ways(coins, count) <= ways(coins, 0) }

pub spec fn verdict_on(changes: [Change]) -> Verdict {
  (fell, rose, open) = (changes.count_of(:fell), changes.count_of(:rose), changes.count_of(:open))
  coins = fell + rose + open
  if coins + changes.count_of(:same) < 6 { return :too_few_sites }
  if convinces(fell, coins) { return :rarer }
  if convinces(rose, coins) { return :commoner }
  if convinces(fell + open, coins) or convinces(rose + open, coins) { return :needs_review }
  :no_clear_change
}

// Each site weighs the same, so that one busy animal can't decide it.
pub fn verdict(changes: [Change]) -> Verdict {
  claim result == verdict_on(changes)

  proof counts_by_kind(changes)
  if changes.count(change => change is not :unpaired) < 6 { return :too_few_sites }

  fell = changes.count(change => change is :fell)
  rose = changes.count(change => change is :rose)
  open = changes.count(change => change is :open)
  needed = fewest_to_convince(fell + rose + open)
  if fell >= needed { return :rarer }
  if rose >= needed { return :commoner }
  if max(fell, rose) + open >= needed { :needs_review } else { :no_clear_change }
}

// Returns the lowest count of heads that fair coins reach with a chance of 1 in 40 or less. It's
// more than there are coins if even all heads is likelier than that.
fn fewest_to_convince(coins: Size) -> Size {
  claim every count: Int { convinces(count, coins) == (count >= result) }

  // These count the ways that the coins can fall, since a float would round, and overflow.
  one = Integer.from_int(1)
  all_ways = one.shl(coins)
  var heads = coins, exactly = one, at_least = one
  proof ways_at_the_ends(coins)
  while at_least.mul_int(40).compare(all_ways) <= 0 {
    invariant 0 <= heads <= coins and convinces(heads + 1, coins)
    invariant at_least.value() == ways(coins, heads)

    // This is a binomial coefficient, so the division that gives the next one is exact.
    invariant exactly.value() == ways_exactly(coins, heads)

    proof next_coefficient(coins, heads)
    division = exactly.mul_int(heads).div_rem_floor(Integer.from_int(coins - heads + 1))
      else panic("there are no more heads than coins")
    proof exact_quotient(
      division.quotient.value(),
      division.remainder.value(),
      coins - heads + 1,
      ways_exactly(coins, heads - 1),
    )
    exactly = division.quotient
    at_least = at_least.add(exactly)
    heads -= 1
  }

  prove every count: Int { convinces(count, coins) == (count > heads) } by {
    more_heads_are_rarer(coins, count, heads)
    more_heads_are_rarer(coins, heads + 1, count)
  }

  heads + 1
}
