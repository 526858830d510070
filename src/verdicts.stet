// Says how a species changed at each site, and weighs the sites as a sign test does.
import big { Integer }
import ./ranges { Range }

pub type Change = unpaired | fell | rose | same | open

// One species' visits at one site, on the nights of the pairs that count.
pub data SiteResult { pairs: Size, before: Range, after: Range }

pub fn SiteResult.change(self) -> Change {
  if @pairs == 0 { return :unpaired }
  if @after.most < @before.fewest { return :fell }
  if @after.fewest > @before.most { return :rose }
  if @before == @after and @before.fewest == @before.most { :same } else { :open }
}

pub type Verdict = too_few_sites | rarer | commoner | needs_review | no_clear_change

// Each site weighs the same, so that one busy animal can't decide it.
pub fn verdict(changes: [Change]) -> Verdict {
  if changes.count(change => change is not :unpaired) < 6 { return :too_few_sites }

  fell = changes.count(change => change is :fell)
  rose = changes.count(change => change is :rose)
  open = changes.count(change => change is :open)
  needed = fewest_to_convince(fell + rose + open)
  if fell >= needed { return :rarer }
  if rose >= needed { return :commoner }
  if max(fell, rose) + open >= needed { :needs_review } else { :no_clear_change }
}

// Returns the lowest count of heads that fair coins reach with a chance of 1 in 40 or less. It's
// more than there are coins if even all heads is likelier than that.
fn fewest_to_convince(coins: Size) -> Size {
  // These count the ways that the coins can fall, since a float would round, and overflow.
  one = Integer.from_int(1)
  all_ways = one.shl(coins)
  var heads = coins, exactly = one, at_least = one
  while at_least.mul_int(40).compare(all_ways) <= 0 {
    division = exactly.mul_int(heads).div_rem_floor(Integer.from_int(coins - heads + 1))
      else panic("there are no more heads than coins")
    exactly = division.quotient
    at_least = at_least.add(exactly)
    heads -= 1
  }

  heads + 1
}
