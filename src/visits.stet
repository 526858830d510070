// Joins a burst of pictures into one visit.
import ./timeline { Timeline }

// The longest pause between two pictures of one visit.
pub type Gap = Duration where it >= 0s

pub spec fn begins_visit(at: Moment, sightings: [Moment], gap: Duration) -> Bool {
  sightings.has(at) and every earlier in sightings { not (earlier < at and at - earlier <= gap) }
}

// Returns when each visit began, given all the times when a species was pictured at one site. This
// knows nothing of nights or pages, so neither can split a visit.
pub fn starts(sightings: Timeline, gap: Gap) -> Timeline {
  claim every at: Moment {
    result.times.has(at) == begins_visit(at, sightings.times, gap)
  }

  // No visit counts twice: any two are more than the gap apart.
  claim every i in 1..result.times.size { result.times[i] - result.times[i - 1] > gap }

  times = sightings.times
  var began = List<Moment>()
  for i, at in times {
    if i == 0 or at - times[i - 1] > gap { began.push(at) }
  }

  Timeline(began)
}
