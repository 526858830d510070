// Brings the two servers' records together, site by site.
import time
import ./calendar { NightDate }
import ./cameras { Deployment, Span }
import ./labels { Label, Quorum }
import ./sites { Site }
import ./timeline { Timeline }

pub data Photo { id: Text, at: Moment }

// A deployment, and all the pictures that the server has from it.
pub data Camera { id: Text, deployment: Deployment, photos: List<Photo> }

pub data Survey {
  dates: List<time.Date>,
  sites: List<(Text, Site)>,  // These are sorted by name.
  species: List<Text>,        // Every species in a settled picture, of any date, sorted.
  warnings: List<Text>,       // What someone could put right in the records.
}

// `labels_by_photo` is keyed by a photo's id.
pub fn Survey.new(
  all_cameras: [Camera],
  labels_by_photo: Map<Text, List<Label>>,
  quorum: Quorum,
  first: NightDate,
  last: NightDate,
) -> Survey {
  nights = calendar.nights(first, last)
  var records = Map<Text, SiteRecords>(), species = Set<Text>(), warnings = List<Text>()
  for camera in all_cameras {
    // A picture from any other time was taken somewhere else, or by a clock that was wrong.
    deployed = camera.deployment.period()
    photos = camera.photos.filter(photo => deployed.has(photo.at))
    spans = camera.deployment.spans(Timeline(photos.map(photo => photo.at)))
    warnings.append(warnings_about(camera.id, spans, strays: camera.photos.size - photos.size))

    edit site = records.get_or_insert(camera.deployment.site, SiteRecords {})
    site.spans.append(spans)
    for photo in photos {
      shows = if labels_by_photo.get(photo.id) is some(given) {
        labels.settle(given, quorum)
      } else {
        none
      }

      if shows is some(answer) { species.extend(answer) }
      site.pictures.push(sites.Picture { at: photo.at, shows })
    }
  }

  named_sites = records.map((name, site) => (copy name, Site(nights, site.spans, site.pictures)))
  Survey {
    dates: first.through(last),
    sites: named_sites.sorted_by(named => named.0[..]),
    species: species.keys().sorted(),
    warnings,
  }
}

type SiteRecords { spans: List<Span> = [], pictures: List<sites.Picture> = [] }

fn warnings_about(id: Str, spans: [Span], strays: Int) -> List<Text> {
  var warnings = List<Text>()
  if strays > 0 {
    pictures = strays.with_noun("picture", "pictures")
    warnings.push("deployment {id}: left out {pictures} dated when the camera wasn't at its site")
  }

  for span in spans {
    if span.state is not :incomplete { continue }
    since = time.Timestamp.of(span.period.start)
    warnings.push("deployment {id}: pictures are missing from the card that went in at {since}")
  }

  warnings
}
