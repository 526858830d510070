// Works out when a camera was functioning, from its service records and its pictures.
import json { Json }
import ./timeline { Period, Timeline }

// How the camera was when someone came to service it. A blocked one still took pictures, but had
// fallen over or couldn't see.
pub type Finding = working | dead | blocked

// `pictures` is how many the camera had taken since it was last left.
pub data Service is Json { at: Moment, found: Finding, pictures: Size }

// A picture as the camera server lists it. One that's accepted becomes a `sites.SitePicture`.
// `at` is by the camera's clock. `card` is when its card came out, if the server says so.
pub data Picture { id: Text, at: Moment, card: Moment? = none }

// One camera's stay at one site. If it was removed, that was at its last service.
pub data Deployment { site: Text, start: Moment, services: List<Service>, is_removed: Bool }
  where are_in_order(start, services)

pub fn are_in_order(start: Moment, services: [Service]) -> Bool {
  every i in 0..services.size {
    start < services[i].at and (i == 0 or services[i - 1].at < services[i].at)
  }
}

pub proof fn all_are_in_order(services: [Service]) {
  require every i in 1..services.size { services[i - 1].at < services[i].at }

  claim every j in 0..services.size {
    every i in 0..j { services[i].at < services[j].at }
  }
}

pub type State =
  | working
  | incomplete  // It worked, but the server doesn't have all of its pictures.
  | surplus     // The server has more pictures than its card had, so they can't be trusted.
  | misdated    // The clock was too far out to say which nights its pictures are from.
  | dead
  | unchecked  // Nobody has serviced it since.

pub data Span { period: Period, state: State }

// Whoever revives a dead camera is soon in its pictures, and by a slow clock that can be hours
// before the service. So pictures this close to a service are no sign that it had been alive.
const distrusted_time: Duration = 24h

// A picture that names its card may be dated this long before that went in, or after it came out.
const max_drift: Duration = 2h

const end_of_time = Moment.checked_from_micros(1 << 59) else panic("that's the latest Moment")

// Returns when the camera was last left, before the service with this index.
fn Deployment.left_before(self, service: Size) -> Moment {
  if service == 0 { @start } else { @services[service - 1].at }
}

// Returns the whole time that the camera was, or still is, at its site.
pub fn Deployment.period(self) -> Period {
  claim result.start == @start
  claim if @is_removed {
    result.end == (@services.last()?.at else @start)
  } else {
    every at: Moment { at <= result.end }
  }

  Period {
    start: @start,
    end: if @is_removed { @left_before(@services.size) } else { end_of_time },
  }
}

// Returns the time in the camera of the card that came out at the service with this index.
pub fn Deployment.card(self, service: Size) -> Period {
  require service < @services.size

  claim result.start == if service == 0 { @start } else { @services[service - 1].at }
  claim result.end == @services[service].at

  Period { start: @left_before(service), end: @services[service].at }
}

pub spec fn is_on(picture: Picture, card: Period) -> Bool {
  if picture.card is none { card.has(picture.at) } else { picture.card == card.end }
}

fn is_near(at: Moment, card: Period) -> Bool {
  claim result == (card.start - at <= 2h and at - card.end <= 2h)

  card.start - at <= max_drift and at - card.end <= max_drift
}

// Returns the index of the service when the picture's card came out, if there was one.
pub fn Deployment.service_of(self, picture: Picture) -> Size? {
  claim if result is some(i) { i < @services.size }
  claim every i in 0..@services.size { (result == i) == is_on(picture, @card(i)) }

  proof all_are_in_order(@services)
  if picture.card is some(came_out) {
    named = @services.partition_point(service => service.at < came_out)
    return if @services.get(named)?.at == came_out { named } else { none }
  }

  next = @services.partition_point(service => service.at <= picture.at)
  if picture.at >= @start and next < @services.size { next } else { none }
}

// Any other picture was taken somewhere else, or by a clock that was too far out.
pub fn Deployment.accepts(self, picture: Picture) -> Bool {
  claim result
    == if picture.card is none {
      @period().has(picture.at)
    } else {
      any i in 0..@services.size { is_on(picture, @card(i)) and is_near(picture.at, @card(i)) }
    }

  if picture.card is none { return @period().has(picture.at) }
  @service_of(picture) is some(i) and is_near(picture.at, @card(i))
}

// Returns the times of the pictures on each service's card.
fn Deployment.times_by_card(self, pictures: [Picture]) -> List<List<Moment>> {
  claim result.size == @services.size
  claim every i, times in result { times == times_on(@card(i), pictures) }

  var by_card = List.filled(@services.size, List<Moment>())
  for done, picture in pictures {
    invariant every i, times in by_card { times == times_on(@card(i), pictures[..done]) }

    if @service_of(picture) is some(i) { by_card[i].push(picture.at) }
  }

  by_card
}

spec fn times_on(card: Period, pictures: [Picture]) -> List<Moment> {
  pictures.filter(picture => is_on(picture, card)).map(picture => picture.at)
}

// A card, the service when it came out, and the times of the pictures that the server has from it.
pub data Card { period: Period, service: Service, uploaded: Timeline }

pub fn Deployment.cards(self, pictures: [Picture]) -> List<Card> {
  claim result.size == @services.size
  claim every i, card in result {
    card.period == @card(i)
      and card.service == @services[i]
      and is_permutation(card.uploaded.times, times_on(@card(i), pictures))
  }

  times = @times_by_card(pictures)
  List.filled_by(@services.size, i => {
    Card { period: @card(i), service: @services[i], uploaded: Timeline(times[i]) }
  })
}

pub fn Card.misdated_count(self) -> Size { @uploaded.times.count(at => not is_near(at, @period)) }

// Returns the camera's state for as long as it was alive with this card in it.
fn Card.state(self) -> State {
  if @misdated_count() > 0 { return :misdated }
  if @uploaded.times.size < @service.pictures { return :incomplete }
  if @uploaded.times.size > @service.pictures { return :surplus }
  :working
}

// There's evidence that the camera worked at this instant, from the card that `service` took out.
spec fn is_shown_alive(at: Moment, service: Service, on_card: [Moment]) -> Bool {
  service.found is :working
    or (service.found is :dead and any later in on_card { at < later < service.at - 24h })
}

// The camera worked at this instant. The server has just as many pictures from that card as it had,
// and none is dated far from the card's time.
pub spec fn was_working(at: Moment, deployment: Deployment, pictures: [Picture]) -> Bool {
  any i, service in deployment.services {
    card = deployment.card(i)
    on_card = times_on(card, pictures)
    card.has(at)
      and is_shown_alive(at, service, on_card)
      and on_card.size == service.pictures
      and on_card.all(taken => is_near(taken, card))
  }
}

// Returns how long a camera that was left at `left` is known to have gone on working.
fn alive_until(left: Moment, service: Service, pictures: Timeline) -> Moment {
  require left < service.at

  claim left <= result <= service.at
  claim every at: Moment {
    if left <= at < service.at { (at < result) == is_shown_alive(at, service, pictures.times) }
  }

  match service.found {
    :working => service.at
    :blocked => left
    :dead =>
      pictures.during(Period { start: left, end: service.at - distrusted_time }).last() else left
  }
}

// Divides the deployment's time by the state that its camera was in. Some spans may be empty.
pub fn Deployment.spans(self, pictures: [Picture]) -> List<Span> {
  // A camera is only said to work when there's evidence of that.
  claim every span in result {
    every at: Moment {
      if span.state is :working and span.period.has(at) { was_working(at, self, pictures) }
    }
  }

  // Nor is it doubted when there's such evidence, or when it wasn't at its site.
  claim every span in result {
    every at: Moment {
      if span.period.has(at) {
        @period().has(at) and (span.state is :working or not was_working(at, self, pictures))
      }
    }
  }

  // No part of the deployment is left out.
  claim every at: Moment {
    if @period().has(at) {
      any span in result { span.period.has(at) }
    }
  }

  // Nor is any part in two spans, so a site's spans say how many cameras it had.
  claim every at: Moment {
    result.count(span => span.period.has(at)) == Int(@period().has(at))
  }

  var spans = List<Span>()
  proof all_are_in_order(@services)
  for done, card in @cards(pictures) {
    invariant every at: Moment {
      if @start <= at < @left_before(done) { spans.any(span => span.period.has(at)) }
    }

    invariant every at: Moment {
      spans.count(span => span.period.has(at)) == Int(@start <= at < @left_before(done))
    }

    invariant every span in spans {
      every at: Moment {
        if span.period.has(at) { (span.state is :working) == was_working(at, self, pictures) }
      }
    }

    died = alive_until(card.period.start, card.service, card.uploaded)

    // Only this card has a say in whether the camera worked during its time.
    spec on_card = times_on(@card(done), pictures)
    prove (card.state() is :working)
      == (on_card.size == card.service.pictures
        and on_card.all(taken => is_near(taken, card.period)))
    prove every at: Moment {
      if card.period.has(at) {
        was_working(at, self, pictures) == (at < died and card.state() is :working)
      }
    }

    spans.push(Span { period: Period { start: card.period.start, end: died }, state: card.state() })
    spans.push(Span { period: Period { start: died, end: card.period.end }, state: :dead })
  }

  if not @is_removed {
    since = @left_before(@services.size)
    spans.push(Span { period: Period { start: since, end: end_of_time }, state: :unchecked })
  }

  spans
}
