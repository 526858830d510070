// Brings the two servers' records together, site by site.
import time
import ./calendar { NightDate }
import ./cameras { Deployment, Picture, Span }
import ./labels { LabelsByPicture, Rules, Status }
import ./sites { SitePicture, Site }

// A deployment, and all the pictures that the server has from it.
pub data Camera { id: Text, deployment: Deployment, pictures: List<Picture> }

pub spec fn Camera.was_at(self, site: Str, at: Moment) -> Bool {
  @deployment.site == site and @deployment.period().has(at)
}

pub spec fn Camera.was_working(self, at: Moment) -> Bool {
  cameras.was_working(at, @deployment, @pictures)
}

fn Camera.spans(self) -> List<Span> {
  claim every at: Moment {
    @deployment.period().has(at) == any span in result { span.period.has(at) }
  }

  claim every at: Moment {
    sites.spans_at(at, result) == Int(@deployment.period().has(at))
  }

  claim every span in result {
    every at: Moment {
      if span.period.has(at) { (span.state is :working) == @was_working(at) }
    }
  }

  @deployment.spans(@pictures)
}

pub fn status_of(picture: Picture, labels_by_picture: LabelsByPicture, rules: Rules) -> Status {
  // A picture is settled by all of its own labels, and by no others.
  claim if labels_by_picture.has(picture.id) {
    result == labels.settle(labels_by_picture[picture.id], rules)
  } else {
    result is :unsettled(:too_few)
  }

  given = labels_by_picture.get(picture.id) else return :unsettled(:too_few)
  labels.settle(given, rules)
}

fn Camera.site_pictures(
  self,
  labels_by_picture: LabelsByPicture,
  rules: Rules,
) -> List<SitePicture> {
  claim every kept: SitePicture { result.has(kept) == @took(kept, labels_by_picture, rules) }

  var accepted = List<SitePicture>()
  for picture in @pictures {
    if not @deployment.accepts(picture) { continue }
    status = status_of(picture, labels_by_picture, rules)
    accepted.push(SitePicture { id: picture.id, at: picture.at, status })
  }

  accepted
}

spec fn Camera.took(
  self,
  kept: SitePicture,
  labels_by_picture: LabelsByPicture,
  rules: Rules,
) -> Bool {
  any picture in @pictures {
    @deployment.accepts(picture)
      and picture.id == kept.id
      and picture.at == kept.at
      and status_of(picture, labels_by_picture, rules) == kept.status
  }
}

pub data Survey {
  dates: List<time.Date>,
  sites: List<(Text, Site)>,  // These are sorted by name.
  species: List<Text>,        // Every species in a settled picture, of any date, sorted.
}

// The spans cover just the times when the site had a camera, and doubt just those when one of its
// cameras isn't known to have worked.
pub spec fn are_spans_of(site: Str, spans: [Span], all_cameras: [Camera]) -> Bool {
  every at: Moment {
    spans.any(span => span.period.has(at)) == all_cameras.any(camera => camera.was_at(site, at))
      and spans.any(span => span.period.has(at) and span.state is not :working)
        == all_cameras.any(camera => camera.was_at(site, at) and not camera.was_working(at))
  }
}

// At every instant, there's one span for each camera that the site had.
pub spec fn has_a_span_for_each_camera(site: Str, spans: [Span], all_cameras: [Camera]) -> Bool {
  every at: Moment {
    sites.spans_at(at, spans) == cameras_at(site, at, all_cameras)
  }
}

pub spec fn cameras_at(site: Str, at: Moment, all_cameras: [Camera]) -> Int {
  all_cameras.count(camera => camera.was_at(site, at))
}

pub spec fn are_pictures_of(
  site: Str,
  pictures: [SitePicture],
  all_cameras: [Camera],
  labels_by_picture: LabelsByPicture,
  rules: Rules,
) -> Bool {
  every picture: SitePicture {
    pictures.has(picture) == any camera in all_cameras {
      camera.deployment.site == site and camera.took(picture, labels_by_picture, rules)
    }
  }
}

pub fn Survey.new(
  all_cameras: [Camera],
  labels_by_picture: LabelsByPicture,
  rules: Rules,
  first: NightDate,
  last: NightDate,
) -> Survey {
  // Each site has a night for each date, in the same order.
  claim result.dates == first.through(last)
  claim every (_, site) in result.sites {
    site.nights.size == result.dates.size
      and every i, date in result.dates { calendar.is_night_of(site.nights[i], date) }
  }

  claim every (_, site) in result.sites { site.nights == calendar.nights(first, last) }

  // Each site that has had a camera is listed once, by its exact name.
  claim every name: Text {
    result.sites.any(named => named.0 == name)
      == all_cameras.any(camera => camera.deployment.site == name)
  }

  claim every i in 1..result.sites.size { result.sites[i - 1].0 < result.sites[i].0 }

  // A site has the records of all its own cameras, and of no others.
  claim every (name, site) in result.sites {
    has_a_span_for_each_camera(name, site.spans, all_cameras)
  }

  claim every (name, site) in result.sites { are_spans_of(name, site.spans, all_cameras) }
  claim every (name, site) in result.sites {
    are_pictures_of(name, site.pictures, all_cameras, labels_by_picture, rules)
  }

  // The dates have no say in which species are listed.
  claim every name: Text { result.species.has(name) == was_seen(name, result.sites) }

  nights = calendar.nights(first, last)
  var records = Map<Text, SiteRecords>()
  for i, camera in all_cameras {
    invariant every name: Text {
      records.has(name) == all_cameras[..i].any(done => done.deployment.site == name)
    }

    invariant every name, site in records {
      has_a_span_for_each_camera(name, site.spans, all_cameras[..i])
    }

    invariant every name, site in records { are_spans_of(name, site.spans, all_cameras[..i]) }
    invariant every name, site in records {
      are_pictures_of(name, site.pictures, all_cameras[..i], labels_by_picture, rules)
    }

    edit site = records.get_or_insert(camera.deployment.site, SiteRecords {})
    site.spans.append(camera.spans())
    site.pictures.append(camera.site_pictures(labels_by_picture, rules))
  }

  named_sites = records.keys().sorted().map(name => {
    (copy name, Site(nights, records[name].spans, records[name].pictures))
  })

  species = species_at(named_sites)
  Survey { dates: first.through(last), sites: named_sites, species }
}

type SiteRecords { spans: List<Span> = [], pictures: List<SitePicture> = [] }

spec fn is_settled_in(species: Text, pictures: [SitePicture]) -> Bool {
  any picture in pictures { picture.status is :settled(answer) and answer.has(species) }
}

spec fn was_seen(species: Text, named_sites: [(Text, Site)]) -> Bool {
  any (_, site) in named_sites { is_settled_in(species, site.pictures) }
}

fn species_at(named_sites: [(Text, Site)]) -> List<Text> {
  claim every name: Text { result.has(name) == was_seen(name, named_sites) }

  var species = Set<Text>()
  for i, (_, site) in named_sites {
    for j, picture in site.pictures {
      invariant every name: Text {
        species.has(name)
          == (was_seen(name, named_sites[..i]) or is_settled_in(name, site.pictures[..j]))
      }

      if picture.status is :settled(answer) { species.extend(answer) }
    }
  }

  species.keys().sorted()
}
