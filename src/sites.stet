// Decides what each night at one site says about a species.
import ./calendar
import ./cameras { Span }
import ./labels { Status }
import ./timeline { Period, Timeline }
import ./visits

// A `cameras.Picture` that isn't left out for its date, with what its labels say of it.
pub data SitePicture { id: Text, at: Moment, status: Status }

// Why a night can't be counted.
pub type Doubt = dead | no_camera | unchecked | unreviewed

pub type Cell =
  | counted(visits: Size)  // The visits that began on a working night. 0 is an absence.
  | continued              // A working night with only the end of the night before's visit.
  | doubted(doubt: Doubt, is_seen: Bool)

// Returns whether a settled picture from the night shows the species.
pub fn Cell.is_seen(self) -> Bool {
  match self {
    :counted(count) => count > 0
    :continued => true
    :doubted(_, is_seen) => is_seen
  }
}

// Some camera worked at every instant of the night, and none at the site was in any other state.
pub spec fn was_watched(night: Period, spans: [Span]) -> Bool {
  is_within_spans(night, spans) and every span in spans {
    if span.period.overlaps(night) { span.state is :working }
  }
}

pub spec fn spans_at(at: Moment, spans: [Span]) -> Int { spans.count(span => span.period.has(at)) }

spec fn is_within_spans(night: Period, spans: [Span]) -> Bool {
  every at: Moment {
    if night.has(at) {
      any span in spans { span.period.has(at) }
    }
  }
}

pub spec fn was_reviewed(night: Period, pictures: [SitePicture]) -> Bool {
  every picture in pictures {
    if night.has(picture.at) { picture.status is :settled(_) }
  }
}

pub spec fn was_pictured(species: Str, night: Period, pictures: [SitePicture]) -> Bool {
  any picture in pictures {
    night.has(picture.at)
      and picture.status is :settled(answer)
      and answer.any(name => name == species)
  }
}

fn is_covered(night: Period, spans: [Span]) -> Bool {
  claim result == is_within_spans(night, spans)

  var reached = night.start
  while reached < night.end {
    span = spans.first_where(span => span.period.has(reached)) else return false
    reached = span.period.end
  }

  true
}

fn spans_during(night: Period, spans: [Span]) -> List<Span> {
  claim every span in result { span.period.overlaps(night) }
  claim was_watched(night, result) == was_watched(night, spans)
  claim every at: Moment {
    if night.has(at) { spans_at(at, result) == spans_at(at, spans) }
  }

  spans.filter(span => span.period.overlaps(night))
}

// Returns why the night can't be counted, whatever its pictures turn out to show.
fn doubt_about_cameras(night: Period, during: [Span]) -> Doubt? {
  proved require every span in during { span.period.overlaps(night) }

  claim (result is none) == was_watched(night, during)

  if during.any(span => span.state is :dead) { return :dead }
  if not is_covered(night, during) { return :no_camera }
  if during.any(span => span.state is :unchecked) { return :unchecked }
  if during.any(span => span.state is :incomplete | :surplus | :misdated) { return :unreviewed }
  none
}

fn doubt_about(night: Period, spans: [Span], unsettled: Timeline) -> Doubt? {
  claim (result is none)
    == (was_watched(night, spans) and every at in unsettled.times { not night.has(at) })

  if doubt_about_cameras(night, spans_during(night, spans)) is some(doubt) { return doubt }
  if unsettled.during(night).is_empty() { none } else { :unreviewed }
}

// All of a site's cameras together, so that an animal which passes two of them makes one visit.
pub type Site {
  pub readonly nights: List<Period>,
  pub readonly spans: List<Span>,  // Each instant is in one span for each camera that was here.
  pub readonly pictures: List<SitePicture>,
  doubts: List<Doubt?>,  // These are the same for every species, so they're worked out once.
}
  claim @doubts.size == @nights.size
  claim every i, night in @nights {
    (@doubts[i] is none) == (was_watched(night, @spans) and was_reviewed(night, @pictures))
  }

pub fn Site.new(nights: [Period], spans: [Span], pictures: [SitePicture]) -> Site {
  claim result.nights == nights and result.spans == spans and result.pictures == pictures

  unsettled =
    Timeline(pictures.filter(picture => picture.status is :unsettled(_)).map(picture => picture.at))
  Site {
    nights,
    spans,
    pictures,
    doubts: nights.map(night => doubt_about(night, spans, unsettled)),
  }
}

// Returns how many cameras the site had at midnight, if this would be a working night once every
// picture was settled. It needn't be one of the site's own nights.
pub fn Site.cameras_watching(self, night: Period) -> Size? {
  require night.has(calendar.midnight(night))

  claim (result is not none) == was_watched(night, @spans)
  claim if result is some(count) { count == spans_at(night.start + 12h, @spans) }

  during = spans_during(night, @spans)
  if doubt_about_cameras(night, during) is not none { return none }
  during.count(span => span.period.has(calendar.midnight(night)))
}

fn Site.sightings(self, species: Str) -> Timeline {
  claim every at: Moment {
    result.times.has(at) == any picture in @pictures {
      picture.at == at
        and picture.status is :settled(answer)
        and answer.any(name => name == species)
    }
  }

  seen = @pictures.filter(picture => {
    picture.status is :settled(answer) and answer.any(name => name == species)
  })

  Timeline(seen.map(picture => picture.at))
}

fn cell(doubt: Doubt?, is_seen: Bool, began: Size) -> Cell {
  if doubt is some(reason) { return :doubted(reason, is_seen) }
  if is_seen and began == 0 { :continued } else { :counted(began) }
}

// Returns the site's row in a species' table, which has a cell for each night.
pub fn Site.row(self, species: Str, gap: visits.Gap) -> List<Cell> {
  claim result.size == @nights.size

  // A night counts exactly when it was watched throughout and all its pictures are reviewed.
  claim every i, night in @nights {
    (result[i] is not :doubted(_, _))
      == (was_watched(night, @spans) and was_reviewed(night, @pictures))
  }

  // An absence is recorded exactly when such a night also has no picture of the species.
  claim every i, night in @nights {
    (result[i] is :counted(0))
      == (was_watched(night, @spans)
        and was_reviewed(night, @pictures)
        and not was_pictured(species, night, @pictures))
  }

  // No picture of the species is lost, whether or not its night counts.
  claim every i, night in @nights {
    result[i].is_seen() == was_pictured(species, night, @pictures)
  }

  // A visit counts only on the night when it began.
  claim every i, night in @nights {
    began = visits.starts(@sightings(species), gap).times.count(at => night.has(at))
    match result[i] {
      :counted(count) => count == began
      :continued => began == 0
      :doubted(_, _) => true
    }
  }

  sightings = @sightings(species)
  starts = visits.starts(sightings, gap)
  prove every at in starts.times { sightings.times.has(at) }
  prove every night in @nights {
    was_pictured(species, night, @pictures) == sightings.times.any(at => night.has(at))
  }

  List.filled_by(@nights.size, i => {
    cell(@doubts[i], not sightings.during(@nights[i]).is_empty(), starts.during(@nights[i]).size)
  })
}
