// Pairs each site's nights with those of an earlier period, so that like is compared with like.
import ./calendar { NightDate }
import ./ranges { Range }
import ./sites { Picture, Site }
import ./survey { Survey }
import ./timeline { Nights, Period }
import ./verdicts { SiteResult }
import ./visits { Gap }

pub type PairedSite {
  pub readonly name: Text,
  pub readonly before: Nights,  // The earlier night of each pair that counts.
  pub readonly after: Nights,   // Their partners, in the same order.
  pictures: List<Picture>,      // These are sorted by time, and then by id.
}

// `against` is the first night of the earlier period.
pub fn paired_sites(found: Survey, against: NightDate) -> List<PairedSite> {
  last = against.plus_days(found.dates.size - 1) else panic("it's before the survey's first date")
  earlier = calendar.nights(against, last)
  found.sites.map(named => PairedSite(named.0, named.1, earlier))
}

// Labels have no say in which pairs count, or a backlog would drop just the nights with animals.
fn PairedSite.new(name: Str, site: Site, earlier: [Period]) -> PairedSite {
  require earlier.size == site.nights.size

  var before = List<Period>(), after = List<Period>()
  for i, night in site.nights {
    if site.is_watched(earlier[i]) and site.is_watched(night) {
      before.push(earlier[i])
      after.push(night)
    }
  }

  PairedSite {
    name,
    before: Nights(before),
    after: Nights(after),
    pictures: site.pictures.sorted_by(picture => (picture.at, picture.id[..])),
  }
}

pub fn PairedSite.compare(self, species: Str, gap: Gap) -> SiteResult {
  candidates = ranges.candidates_in(@pictures, species)
  SiteResult {
    pairs: @after.periods.size,
    before: Range(candidates, @before, gap),
    after: Range(candidates, @after, gap),
  }
}

// Returns the unsettled pictures that could bear on the counts, by time and then by id.
pub fn PairedSite.to_review(self, gap: Gap) -> List<Picture> {
  @pictures.filter(picture => {
    picture.status is :unsettled(_)
      and (@before.has_within(picture.at, gap) or @after.has_within(picture.at, gap))
  })
}
