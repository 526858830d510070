// Finds the fewest and the most visits that could begin on some nights, however the unsettled
// pictures turn out.
import ./sites { Picture }
import ./timeline { Nights }
import ./visits { Gap }

pub data Range { fewest: Size, most: Size }

// A picture that shows the species for sure, or isn't settled and so may.
pub data Candidate { at: Moment, is_sure: Bool }

// All of one site's candidates, of any date, since a visit can run on from outside the nights.
pub type Candidates = List<Candidate> where every i in 1..it.size { it[i - 1].at <= it[i].at }

// The pictures have to be in order of time.
pub fn candidates_in(pictures: [Picture], species: Str) -> Candidates {
  var candidates = List<Candidate>()
  for picture in pictures {
    if picture.status is :settled(answer) and not answer.any(name => name == species) { continue }
    candidates.push(Candidate { at: picture.at, is_sure: picture.status is :settled(_) })
  }

  candidates
}

pub fn Range.new(candidates: Candidates, nights: Nights, gap: Gap) -> Range {
  Range { fewest: fewest(candidates, nights, gap), most: most(candidates, nights, gap) }
}

// A run of candidates with no long pause can all be one visit. That needn't count if none of them
// is sure, or if it can begin outside the nights before it has to take in one that is.
fn fewest(candidates: Candidates, nights: Nights, gap: Gap) -> Size {
  var count = 0, has_begun = false
  for i, candidate in candidates {
    if i > 0 and candidate.at - candidates[i - 1].at > gap { has_begun = false }
    if has_begun { continue }
    is_counted = nights.has(candidate.at)
    has_begun = candidate.is_sure or not is_counted
    if candidate.is_sure and is_counted { count += 1 }
  }

  count
}

// An unsettled picture is only taken to show the species if it then begins a visit that counts. It
// may swallow the start of one later visit, but no more, and it leaves more room for the rest.
fn most(candidates: Candidates, nights: Nights, gap: Gap) -> Size {
  var count = 0, last_seen: Moment? = none
  for candidate in candidates {
    is_joined = last_seen is some(seen) and candidate.at - seen <= gap
    adds_visit = not is_joined and nights.has(candidate.at)
    if adds_visit { count += 1 }
    if adds_visit or candidate.is_sure { last_seen = candidate.at }
  }

  count
}
