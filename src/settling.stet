// Proves what settling more pictures can do to a comparison. Nothing here runs.
import ./pairs { PairedSite }
import ./ranges { Candidate, Outcome, Range }
import ./sites { Picture }
import ./timeline { Nights }
import ./verdicts { SiteResult }
import ./visits { Gap }

// It's the same picture, and if it was settled before, it still has that answer.
spec fn became(was: Picture, now: Picture) -> Bool {
  now.id == was.id
    and now.at == was.at
    and (was.status is :unsettled(_) or now.status == was.status)
}

// Any number of the site's unsettled pictures have been settled, in any way.
spec fn is_later_state(was: PairedSite, now: PairedSite) -> Bool {
  now.before.periods == was.before.periods
    and now.after.periods == was.after.periods
    and was.pictures.all(picture => now.pictures.any(later => became(picture, later)))
    and now.pictures.all(later => was.pictures.any(picture => became(picture, later)))
}

spec fn is_within(inner: Range, outer: Range) -> Bool {
  outer.fewest <= inner.fewest <= inner.most <= outer.most
}

pub proof fn settling_narrows_a_site(was: PairedSite, now: PairedSite, species: Str, gap: Gap) {
  require is_later_state(was, now)
  require was.compare(species, gap) returns _ and now.compare(species, gap) returns _
  require was.to_review(gap) returns _

  spec first = was.compare(species, gap)
  spec second = now.compare(species, gap)
  claim second.pairs == first.pairs
  claim is_within(second.before, first.before) and is_within(second.after, first.after)
  claim if first.change() is :open {
    second.change() is not :unpaired
  } else {
    second.change() == first.change()
  }

  // Settling the pictures that were listed is enough.
  claim if now.pictures.all(
    later => later.status is :settled(_) or was.to_review(gap).all(listed => listed.id != later.id)
  ) {
    second.change() is not :open
  } by {
    prove every later in now.pictures {
      if later.status is :unsettled(_) {
        not was.before.are_near(later.at, gap) and not was.after.are_near(later.at, gap)
      }
    }

    is_one_number(second.before, ranges.candidates_in(now.pictures, species), now.before, gap)
    is_one_number(second.after, ranges.candidates_in(now.pictures, species), now.after, gap)
  }

  wide = ranges.candidates_in(was.pictures, species)
  narrow = ranges.candidates_in(now.pictures, species)
  candidates_narrow(was, now, wide, narrow, species)
  range_narrows(first.before, second.before, wide, narrow, was.before, now.before, gap)
  range_narrows(first.after, second.after, wide, narrow, was.after, now.after, gap)
}

spec fn are_narrowed(wide: [Candidate], narrow: [Candidate]) -> Bool {
  wide.all(candidate => not candidate.is_sure or narrow.has(candidate))
    and narrow.all(candidate => wide.any(other => other.at == candidate.at))
}

proof fn candidates_narrow(
  was: PairedSite,
  now: PairedSite,
  wide: [Candidate],
  narrow: [Candidate],
  species: Str,
) {
  require is_later_state(was, now)
  require ranges.are_candidates_in(wide, was.pictures, species)
  require ranges.are_candidates_in(narrow, now.pictures, species)

  claim are_narrowed(wide, narrow)

  prove every candidate in narrow {
    wide.has(candidate) or wide.has(Candidate { at: candidate.at, is_sure: false })
  }
}

proof fn range_narrows(
  first: Range,
  second: Range,
  wide: [Candidate],
  narrow: [Candidate],
  nights: Nights,
  same_nights: Nights,
  gap: Gap,
) {
  require are_narrowed(wide, narrow) and nights.periods == same_nights.periods
  require first.is_exact(wide, nights, gap) and second.is_exact(narrow, same_nights, gap)

  claim is_within(second, first)

  prove nights == same_nights
  prove every outcome: Outcome {
    if outcome.fits(narrow) { outcome.fits(wide) }
  }
}

proof fn is_one_number(range: Range, candidates: [Candidate], nights: Nights, gap: Gap) {
  require range.is_exact(candidates, nights, gap)
  require candidates.all(candidate => candidate.is_sure or not nights.are_near(candidate.at, gap))

  claim range.fewest == range.most

  prove every one: Outcome {
    every other: Outcome {
      if one.fits(candidates)
          and one.is_counted_on(nights, gap)
          and other.fits(candidates)
          and other.is_counted_on(nights, gap) {
        one.began.size == other.began.size
      }
    }
  } by {
    outcomes_agree(one, other, candidates, nights, gap)
  }
}

proof fn outcomes_agree(
  one: Outcome,
  other: Outcome,
  candidates: [Candidate],
  nights: Nights,
  gap: Gap,
) {
  require candidates.all(candidate => candidate.is_sure or not nights.are_near(candidate.at, gap))
  require one.fits(candidates) and one.is_counted_on(nights, gap)
  require other.fits(candidates) and other.is_counted_on(nights, gap)

  claim one.began == other.began

  prove every at: Moment {
    if nights.are_near(at, gap) { one.shown.has(at) == other.shown.has(at) }
  }

  prove every at: Moment { one.began.has(at) == other.began.has(at) }

  same_members_sorted(one.began, other.began, (a, b) => a < b)
}
