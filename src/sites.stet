// Decides what each night at one site says about a species.
import ./cameras { Span }
import ./labels { Status }
import ./timeline { Period, Timeline }
import ./visits

pub data Picture { id: Text, at: Moment, status: Status }

// Why a night can't be counted.
pub type Doubt = dead | no_camera | unchecked | unreviewed

pub type Cell =
  | counted(visits: Size)  // The visits that began on a working night. 0 is an absence.
  | continued              // A working night with only the end of the night before's visit.
  | doubted(doubt: Doubt, is_seen: Bool)

// Returns whether a settled picture from the night shows the species.
pub fn Cell.is_seen(self) -> Bool {
  match self {
    :counted(count) => count > 0
    :continued => true
    :doubted(_, is_seen) => is_seen
  }
}

// Some camera worked at every instant of the night, and none at the site was in any other state.
pub spec fn was_watched(night: Period, spans: [Span]) -> Bool {
  is_within_spans(night, spans) and every span in spans {
    if span.period.overlaps(night) { span.state is :working }
  }
}

spec fn is_within_spans(night: Period, spans: [Span]) -> Bool {
  every at: Moment {
    if night.has(at) {
      any span in spans { span.period.has(at) }
    }
  }
}

pub spec fn was_reviewed(night: Period, pictures: [Picture]) -> Bool {
  every picture in pictures {
    if night.has(picture.at) { picture.status is :settled(_) }
  }
}

pub spec fn was_pictured(species: Str, night: Period, pictures: [Picture]) -> Bool {
  any picture in pictures {
    night.has(picture.at)
      and picture.status is :settled(answer)
      and answer.any(name => name == species)
  }
}

fn is_covered(night: Period, spans: [Span]) -> Bool {
  claim result == is_within_spans(night, spans)

  var reached = night.start
  while reached < night.end {
    span = spans.first_where(span => span.period.has(reached)) else return false
    reached = span.period.end
  }

  true
}

fn doubt_about(night: Period, spans: [Span], unsettled: Timeline) -> Doubt? {
  claim (result is none)
    == (was_watched(night, spans) and every at in unsettled.times { not night.has(at) })

  states = spans.filter(span => span.period.overlaps(night)).map(span => span.state)
  if states.has(:dead) { return :dead }
  if not is_covered(night, spans) { return :no_camera }
  if states.has(:unchecked) { return :unchecked }
  if states.any(state => state is :incomplete | :surplus | :misdated) { return :unreviewed }
  if not unsettled.during(night).is_empty() { return :unreviewed }
  none
}

// All of a site's cameras together, so that an animal which passes two of them makes one visit.
pub type Site {
  pub readonly nights: List<Period>,
  pub readonly stays: List<Period>,  // When each camera was here, in whatever state.
  pub readonly spans: List<Span>,
  pub readonly pictures: List<Picture>,
  doubts: List<Doubt?>,  // These are the same for every species, so they're worked out once.
}
  claim @doubts.size == @nights.size
  claim every i, night in @nights {
    (@doubts[i] is none) == (was_watched(night, @spans) and was_reviewed(night, @pictures))
  }

pub fn Site.new(nights: [Period], stays: [Period], spans: [Span], pictures: [Picture]) -> Site {
  claim result.nights == nights and result.stays == stays
  claim result.spans == spans and result.pictures == pictures

  unsettled =
    Timeline(pictures.filter(picture => picture.status is :unsettled(_)).map(picture => picture.at))
  Site {
    nights,
    stays,
    spans,
    pictures,
    doubts: nights.map(night => doubt_about(night, spans, unsettled)),
  }
}

// Returns whether this would be a working night once every picture was settled. It needn't be one
// of the site's own nights.
pub fn Site.is_watched(self, night: Period) -> Bool {
  claim result == was_watched(night, @spans)

  doubt_about(night, @spans, unsettled: Timeline([])) is none
}

pub fn Site.cameras_at(self, at: Moment) -> Size { @stays.count(stay => stay.has(at)) }

fn Site.sightings(self, species: Str) -> Timeline {
  claim every at: Moment {
    result.times.has(at) == any picture in @pictures {
      picture.at == at
        and picture.status is :settled(answer)
        and answer.any(name => name == species)
    }
  }

  seen = @pictures.filter(picture => {
    picture.status is :settled(answer) and answer.any(name => name == species)
  })

  Timeline(seen.map(picture => picture.at))
}

fn cell(doubt: Doubt?, is_seen: Bool, began: Size) -> Cell {
  if doubt is some(reason) { return :doubted(reason, is_seen) }
  if is_seen and began == 0 { :continued } else { :counted(began) }
}

// Returns the site's row in a species' table, which has a cell for each night.
pub fn Site.row(self, species: Str, gap: visits.Gap) -> List<Cell> {
  claim result.size == @nights.size

  // A night counts exactly when it was watched throughout and all its pictures are reviewed.
  claim every i, night in @nights {
    (result[i] is not :doubted(_, _))
      == (was_watched(night, @spans) and was_reviewed(night, @pictures))
  }

  // An absence is recorded exactly when such a night also has no picture of the species.
  claim every i, night in @nights {
    (result[i] is :counted(0))
      == (was_watched(night, @spans)
        and was_reviewed(night, @pictures)
        and not was_pictured(species, night, @pictures))
  }

  // No picture of the species is lost, whether or not its night counts.
  claim every i, night in @nights {
    result[i].is_seen() == was_pictured(species, night, @pictures)
  }

  // A visit counts only on the night when it began.
  claim every i, night in @nights {
    began = visits.starts(@sightings(species), gap).times.count(at => night.has(at))
    match result[i] {
      :counted(count) => count == began
      :continued => began == 0
      :doubted(_, _) => true
    }
  }

  sightings = @sightings(species)
  starts = visits.starts(sightings, gap)
  prove every at in starts.times { sightings.times.has(at) }
  prove every night in @nights {
    was_pictured(species, night, @pictures) == sightings.times.any(at => night.has(at))
  }

  List.filled_by(@nights.size, i => {
    cell(@doubts[i], not sightings.during(@nights[i]).is_empty(), starts.during(@nights[i]).size)
  })
}
