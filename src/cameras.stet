// Works out when a camera was functioning, from its service records and its pictures' times.
import json { Json }
import ./timeline { Period, Timeline }

// How the camera was when someone came to service it. A blocked one still took pictures, but had
// fallen over or couldn't see.
pub type Finding = working | dead | blocked

// `pictures` is how many the camera had taken since it was last left.
pub data Service is Json { at: Moment, found: Finding, pictures: Size }

// One camera's stay at one site. If it was removed, that was at its last service.
pub data Deployment { site: Text, start: Moment, services: List<Service>, is_removed: Bool }
  where are_in_order(start, services)

pub fn are_in_order(start: Moment, services: [Service]) -> Bool {
  every i in 0..services.size {
    start < services[i].at and (i == 0 or services[i - 1].at < services[i].at)
  }
}

pub proof fn all_are_in_order(services: [Service]) {
  require every i in 1..services.size { services[i - 1].at < services[i].at }

  claim every j in 0..services.size {
    every i in 0..j { services[i].at < services[j].at }
  }
}

pub type State =
  | working
  | incomplete  // It worked, but the server doesn't have all of its pictures.
  | surplus     // The server has more pictures than its card had, so they can't be trusted.
  | dead
  | unchecked  // Nobody has serviced it since.

pub data Span { period: Period, state: State }

// Whoever revives a dead camera is soon in its pictures, and by a slow clock that can be hours
// before the service. So pictures this close to a service are no sign that it had been alive.
const distrusted_time: Duration = 24h

const end_of_time = Moment.checked_from_micros(1 << 59) else panic("that's the latest Moment")

// Returns when the camera was last left, before the service with this index.
fn Deployment.left_before(self, service: Size) -> Moment {
  if service == 0 { @start } else { @services[service - 1].at }
}

// Returns the whole time that the camera was, or still is, at its site.
pub fn Deployment.period(self) -> Period {
  claim result.start == @start
  claim if @is_removed {
    result.end == (@services.last()?.at else @start)
  } else {
    every at: Moment { at <= result.end }
  }

  Period {
    start: @start,
    end: if @is_removed { @left_before(@services.size) } else { end_of_time },
  }
}

// There's evidence that the camera worked at this instant, which is in the time before `service`.
spec fn is_shown_alive(at: Moment, service: Service, pictures: [Moment]) -> Bool {
  service.found is :working
    or (service.found is :dead and any later in pictures { at < later < service.at - 24h })
}

// The camera worked at this instant, and the server has just as many pictures as that card had.
pub spec fn was_working(at: Moment, deployment: Deployment, pictures: [Moment]) -> Bool {
  any i in 0..deployment.services.size {
    service = deployment.services[i]
    left = if i == 0 { deployment.start } else { deployment.services[i - 1].at }
    card = Period { start: left, end: service.at }
    card.has(at)
      and is_shown_alive(at, service, pictures)
      and pictures.count(taken => card.has(taken)) == service.pictures
  }
}

// Returns how long a camera that was left at `left` is known to have gone on working.
fn alive_until(left: Moment, service: Service, pictures: Timeline) -> Moment {
  require left < service.at

  claim left <= result <= service.at
  claim every at: Moment {
    if left <= at < service.at { (at < result) == is_shown_alive(at, service, pictures.times) }
  }

  match service.found {
    :working => service.at
    :blocked => left
    :dead =>
      pictures.during(Period { start: left, end: service.at - distrusted_time }).last() else left
  }
}

// Divides the deployment's time by the state that its camera was in. Some spans may be empty.
pub fn Deployment.spans(self, pictures: Timeline) -> List<Span> {
  // A camera is only said to work when there's evidence of that.
  claim every span in result {
    every at: Moment {
      if span.state is :working and span.period.has(at) { was_working(at, self, pictures.times) }
    }
  }

  // Nor is it doubted when there's such evidence, or when it wasn't at its site.
  claim every span in result {
    every at: Moment {
      if span.period.has(at) {
        @period().has(at) and (span.state is :working or not was_working(at, self, pictures.times))
      }
    }
  }

  // No part of the deployment is left out.
  claim every at: Moment {
    if @period().has(at) {
      any span in result { span.period.has(at) }
    }
  }

  var spans = List<Span>()
  proof all_are_in_order(@services)
  for i, service in @services {
    left = @left_before(i)
    died = alive_until(left, service, pictures)
    uploaded = pictures.during(Period { start: left, end: service.at }).size
    state: State = if uploaded < service.pictures {
      :incomplete
    } else if uploaded > service.pictures {
      :surplus
    } else {
      :working
    }

    spans.push(Span { period: Period { start: left, end: died }, state })
    spans.push(Span { period: Period { start: died, end: service.at }, state: :dead })
  }

  if not @is_removed {
    since = @left_before(@services.size)
    spans.push(Span { period: Period { start: since, end: end_of_time }, state: :unchecked })
  }

  spans
}
