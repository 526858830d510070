// Why a sweep that never looks ahead finds the fewest visits, and the most.
part of ranges

spec fn Outcome.gains_by(self, at: Moment, nights: Nights, gap: Gap) -> Bool {
  nights.include(at) and not (@shown.last() is some(seen) and at - seen <= gap)
}

spec fn Outcome.with_sighting(self, at: Moment, nights: Nights, gap: Gap) -> Outcome {
  Outcome {
    shown: @shown + [at],
    began: if @gains_by(at, nights, gap) { @began + [at] } else { @began },
  }
}

// The outcome that `extreme` counts.
spec fn sweep(aim: Aim, candidates: [Candidate], nights: Nights, gap: Gap) -> Outcome {
  last = candidates.last() else return Outcome { shown: [], began: [] }
  so_far = sweep(aim, candidates[..candidates.size - 1], nights, gap)
  if last.is_sure or so_far.gains_by(last.at, nights, gap) == (aim is :most) {
    so_far.with_sighting(last.at, nights, gap)
  } else {
    so_far
  }
}

spec fn are_sorted(candidates: [Candidate]) -> Bool {
  every j in 0..candidates.size {
    every i in 0..j { candidates[i].at <= candidates[j].at }
  }
}

proof fn sweeps_are_extreme(candidates: Candidates, nights: Nights, gap: Gap) {
  spec low = sweep(:fewest, candidates, nights, gap)
  spec high = sweep(:most, candidates, nights, gap)
  claim is_reached(low.began.size, candidates, nights, gap)
  claim is_reached(high.began.size, candidates, nights, gap)
  claim every outcome: Outcome {
    if outcome.fits(candidates) and outcome.is_counted_on(nights, gap) {
      low.began.size <= outcome.began.size <= high.began.size
    }
  } by {
    none_has_fewer(outcome, candidates, candidates.size, nights, gap)
    none_has_more(outcome, candidates, candidates.size, nights, gap)
    prove every at in outcome.began { is_passed(at, candidates, candidates.size) }
  }

  sweep_is_possible(:fewest, candidates, nights, gap)
  sweep_is_possible(:most, candidates, nights, gap)
}

// ## A sweep is one of the outcomes

spec fn Outcome.ends_with_latest(self) -> Bool {
  every at in @shown { at <= @shown[@shown.size - 1] }
}

proof fn sweep_is_possible(aim: Aim, candidates: [Candidate], nights: Nights, gap: Gap) {
  require are_sorted(candidates)

  spec swept = sweep(aim, candidates, nights, gap)
  claim swept.fits(candidates)
  claim swept.is_counted_on(nights, gap)
  claim swept.ends_with_latest()

  if candidates.last() is some(last) {
    earlier = candidates[..candidates.size - 1]
    sweep_is_possible(aim, earlier, nights, gap)
    sighting_is_counted(sweep(aim, earlier, nights, gap), last.at, nights, gap)
  }
}

proof fn sighting_is_counted(outcome: Outcome, at: Moment, nights: Nights, gap: Gap) {
  require outcome.is_counted_on(nights, gap) and outcome.ends_with_latest()
  require every seen in outcome.shown { seen <= at }

  spec next = outcome.with_sighting(at, nights, gap)
  claim next.is_counted_on(nights, gap) and next.ends_with_latest()
}

// ## No other outcome gets ahead of a sweep

// The instant is no later than the first `done` candidates.
spec fn is_passed(at: Moment, candidates: [Candidate], done: Int) -> Bool {
  0 < done <= candidates.size and at <= candidates[done - 1].at
}

spec fn Outcome.count_after(self, candidates: [Candidate], done: Int) -> Int {
  @began.count(at => is_passed(at, candidates, done))
}

proof fn count_one_more(began: [Moment], candidates: [Candidate], done: Int) {
  require is_rising(began) and are_sorted(candidates) and 0 <= done < candidates.size
  require every at in began { candidates.any(candidate => candidate.at == at) }

  spec next = candidates[done].at
  claim began.count(at => is_passed(at, candidates, done + 1))
    == began.count(at => is_passed(at, candidates, done))
      + Int(began.has(next) and not is_passed(next, candidates, done))

  if began.size > 0 { count_one_more(began[..began.size - 1], candidates, done) }
}

// While the counts are level, the sweep has seen the species as recently as the other has.
proof fn none_has_fewer(
  other: Outcome,
  candidates: [Candidate],
  done: Int,
  nights: Nights,
  gap: Gap,
) {
  require other.fits(candidates) and other.is_counted_on(nights, gap)
  require are_sorted(candidates) and 0 <= done <= candidates.size

  spec swept = sweep(:fewest, candidates[..done], nights, gap)
  claim swept.began.size <= other.count_after(candidates, done)
  claim if swept.began.size == other.count_after(candidates, done) {
    every at in other.shown {
      if is_passed(at, candidates, done) { swept.shown.last() is some(seen) and at <= seen }
    }
  }

  if done > 0 {
    none_has_fewer(other, candidates, done - 1, nights, gap)

    // The other gains a visit just if one begins at the next candidate's time.
    count_one_more(other.began, candidates, done - 1)
  }
}

// While the counts are level, the other has seen the species as recently as the sweep has.
proof fn none_has_more(
  other: Outcome,
  candidates: [Candidate],
  done: Int,
  nights: Nights,
  gap: Gap,
) {
  require other.fits(candidates) and other.is_counted_on(nights, gap)
  require are_sorted(candidates) and 0 <= done <= candidates.size

  spec swept = sweep(:most, candidates[..done], nights, gap)
  claim swept.began.size >= other.count_after(candidates, done)
  claim if swept.began.size == other.count_after(candidates, done)
      and swept.shown.last() is some(seen) {
    any at in other.shown { is_passed(at, candidates, done) and seen <= at }
  }

  if done > 0 {
    none_has_more(other, candidates, done - 1, nights, gap)
    count_one_more(other.began, candidates, done - 1)
    prove candidates[..done][..done - 1] == candidates[..done - 1]
  }
}
