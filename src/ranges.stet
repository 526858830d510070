// Finds the fewest and the most visits that could begin on some nights, however the unsettled
// pictures turn out.
part proofs/ranges

import ./sites { SitePicture }
import ./timeline { Nights }
import ./visits { Gap }

pub data Range { fewest: Size, most: Size }

// A picture that shows the species for sure, or isn't settled and so may.
pub data Candidate { at: Moment, is_sure: Bool }

// All of one site's candidates, of any date, since a visit can run on from outside the nights.
pub type Candidates = List<Candidate> where every i in 1..it.size { it[i - 1].at <= it[i].at }

pub spec fn are_candidates_in(
  candidates: [Candidate],
  pictures: [SitePicture],
  species: Str,
) -> Bool {
  every candidate: Candidate {
    candidates.has(candidate) == any picture in pictures {
      picture.at == candidate.at and match picture.status {
        :settled(answer) => candidate.is_sure and answer.any(name => name == species)
        :unsettled(_) => not candidate.is_sure
      }
    }
  }
}

// The pictures have to be in order of time.
pub fn candidates_in(pictures: [SitePicture], species: Str) -> Candidates {
  claim are_candidates_in(result, pictures, species)

  var candidates = List<Candidate>()
  for picture in pictures {
    if picture.status is :settled(answer) and not answer.any(name => name == species) { continue }
    candidates.push(Candidate { at: picture.at, is_sure: picture.status is :settled(_) })
  }

  candidates
}

// One way for the pictures to turn out: the times when they show the species, and the times when
// its visits begin on the nights.
pub spec data Outcome { shown: List<Moment>, began: List<Moment> }

pub spec fn Outcome.is_counted_on(self, nights: Nights, gap: Gap) -> Bool {
  is_rising(@began) and every at: Moment {
    @began.has(at) == (nights.include(at) and visits.begins_visit(at, @shown, gap))
  }
}

pub spec fn is_rising(times: [Moment]) -> Bool {
  every j in 0..times.size {
    every i in 0..j { times[i] < times[j] }
  }
}

pub spec fn Outcome.fits(self, candidates: [Candidate]) -> Bool {
  candidates.all(candidate => not candidate.is_sure or @shown.has(candidate.at))
    and @shown.all(at => candidates.any(candidate => candidate.at == at))
}

// No outcome is outside the range, and each of its ends is some outcome's count.
pub spec fn Range.is_exact(self, candidates: [Candidate], nights: Nights, gap: Gap) -> Bool {
  (every outcome: Outcome {
    if outcome.fits(candidates) and outcome.is_counted_on(nights, gap) {
      @fewest <= outcome.began.size <= @most
    }
  })
    and is_reached(@fewest, candidates, nights, gap)
    and is_reached(@most, candidates, nights, gap)
}

pub spec fn is_reached(count: Int, candidates: [Candidate], nights: Nights, gap: Gap) -> Bool {
  any outcome: Outcome {
    outcome.fits(candidates) and outcome.is_counted_on(nights, gap) and outcome.began.size == count
  }
}

pub fn Range.new(candidates: Candidates, nights: Nights, gap: Gap) -> Range {
  claim result.is_exact(candidates, nights, gap)

  proof sweeps_are_extreme(candidates, nights, gap)
  Range {
    fewest: extreme(:fewest, candidates, nights, gap),
    most: extreme(:most, candidates, nights, gap),
  }
}

type Aim = fewest | most

// This settles each picture in turn, and never has to look ahead. For the fewest, an unsettled one
// shows the species unless that adds a visit, since it may then join the next. For the most, it
// only does if that adds one. Either choice can cost one visit later on, but no more.
fn extreme(aim: Aim, candidates: Candidates, nights: Nights, gap: Gap) -> Size {
  claim result == sweep(aim, candidates, nights, gap).began.size

  var count = 0, last_seen: Moment? = none
  for i, candidate in candidates {
    // These are all that the rest of the sweep needs to know of the outcome so far.
    invariant count == sweep(aim, candidates[..i], nights, gap).began.size
    invariant last_seen == sweep(aim, candidates[..i], nights, gap).shown.last()

    is_joined = last_seen is some(seen) and candidate.at - seen <= gap
    adds_visit = not is_joined and nights.has(candidate.at)
    if candidate.is_sure or adds_visit == (aim is :most) {
      last_seen = candidate.at
      if adds_visit { count += 1 }
    }
  }

  count
}
