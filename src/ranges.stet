// Finds the fewest and the most visits that could begin on some nights, however the unsettled
// pictures turn out.
import ./sites { Picture }
import ./timeline { Nights }
import ./visits { Gap }

pub data Range { fewest: Size, most: Size }

// A picture that shows the species for sure, or isn't settled and so may.
pub data Candidate { at: Moment, is_sure: Bool }

// All of one site's candidates, of any date, since a visit can run on from outside the nights.
pub type Candidates = List<Candidate> where every i in 1..it.size { it[i - 1].at <= it[i].at }

// The pictures have to be in order of time.
pub fn candidates_in(pictures: [Picture], species: Str) -> Candidates {
  var candidates = List<Candidate>()
  for picture in pictures {
    if picture.status is :settled(answer) and not answer.any(name => name == species) { continue }
    candidates.push(Candidate { at: picture.at, is_sure: picture.status is :settled(_) })
  }

  candidates
}

pub fn Range.new(candidates: Candidates, nights: Nights, gap: Gap) -> Range {
  Range {
    fewest: extreme(:fewest, candidates, nights, gap),
    most: extreme(:most, candidates, nights, gap),
  }
}

type Aim = fewest | most

// This settles each picture in turn, and never has to look ahead. For the fewest, an unsettled one
// shows the species unless that adds a visit, since it may then join the next. For the most, it
// only does if that adds one. Either choice can cost one visit later on, but no more.
fn extreme(aim: Aim, candidates: Candidates, nights: Nights, gap: Gap) -> Size {
  var count = 0, last_seen: Moment? = none
  for candidate in candidates {
    is_joined = last_seen is some(seen) and candidate.at - seen <= gap
    adds_visit = not is_joined and nights.has(candidate.at)
    if candidate.is_sure or adds_visit == (aim is :most) {
      last_seen = candidate.at
      if adds_visit { count += 1 }
    }
  }

  count
}
