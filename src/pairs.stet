// Pairs each site's nights with those of an earlier period, so that like is compared with like.
import ./calendar { NightDate }
import ./ranges { Range }
import ./sites { SitePicture, Site }
import ./survey { Survey }
import ./timeline { Nights, Period }
import ./verdicts { SiteResult }
import ./visits { Gap }

pub type PairedSite {
  pub readonly name: Text,
  pub readonly before: Nights,  // The earlier night of each pair that counts.
  pub readonly after: Nights,  // Their partners, in the same order.
  pub readonly pictures: List<SitePicture>,  // These are sorted by time, and then by id.
  pub readonly unequal: Size,  // The pairs that only fail for their numbers of cameras.
}

spec fn were_watched(night: Period, partner: Period, site: Site) -> Bool {
  sites.was_watched(night, site.spans) and sites.was_watched(partner, site.spans)
}

spec fn had_equal_cameras(night: Period, partner: Period, site: Site) -> Bool {
  sites.spans_at(night.start + 12h, site.spans) == sites.spans_at(partner.start + 12h, site.spans)
}

// Those of `nights` before `end` that can be compared with their partners.
pub spec fn counted(nights: [Period], partners: [Period], site: Site, end: Int) -> List<Period> {
  decreases end

  if not (0 < end <= min(nights.size, partners.size)) { return [] }
  so_far = counted(nights, partners, site, end - 1)
  (night, partner) = (nights[end - 1], partners[end - 1])
  counts = were_watched(night, partner, site) and had_equal_cameras(night, partner, site)
  if counts { so_far + [night] } else { so_far }
}

pub spec fn PairedSite.is_from(self, site: Site, earlier: [Period]) -> Bool {
  @before.periods == counted(earlier, site.nights, site, earlier.size)
    and @after.periods == counted(site.nights, earlier, site, earlier.size)
    and is_permutation(@pictures, site.pictures)
}

spec fn PairedSite.has_equal_cameras(self, site: Site) -> Bool {
  @before.periods.size == @after.periods.size
    and every i, night in @after.periods { had_equal_cameras(@before.periods[i], night, site) }
}

// `against` is the first night of the earlier period.
pub fn paired_sites(found: Survey, against: NightDate) -> List<PairedSite> {
  claim result.size == found.sites.size
  claim every i, (name, site) in found.sites {
    result[i].name == name and result[i].is_from(site, nights_from(against, found.dates.size))
  }

  claim every i, (_, site) in found.sites { result[i].has_equal_cameras(site) }

  earlier = nights_from(against, found.dates.size)
  found.sites.map(named => PairedSite(named.0, named.1, earlier))
}

pub fn nights_from(first: NightDate, count: Size) -> List<Period> {
  claim result.size == count
  claim every i, night in result {
    first.plus_days(i) is some(date) and calendar.is_night_of(night, date)
  }

  last = first.plus_days(count - 1) else panic("it's before the survey's first date")
  calendar.nights(first, last)
}

// Labels have no say in which pairs count, or a backlog would drop just the nights with animals.
fn PairedSite.new(name: Str, site: Site, earlier: [Period]) -> PairedSite {
  require earlier.size == site.nights.size

  claim result.name == name and result.is_from(site, earlier)

  // No night is compared unless both it and its partner were watched.
  claim result.before.periods.size == result.after.periods.size
  claim every night in result.before.periods + result.after.periods {
    sites.was_watched(night, site.spans)
  }

  // Nor unless the site had as many cameras for both.
  claim result.has_equal_cameras(site)

  // The warning counts just the pairs that fail for nothing else.
  claim result.unequal + result.after.periods.size
    == range_list(0, earlier.size).count(i => were_watched(earlier[i], site.nights[i], site))

  var before = List<Period>(), after = List<Period>(), unequal: Size = 0
  for i, night in site.nights {
    invariant before == counted(earlier, site.nights, site, i)
    invariant after == counted(site.nights, earlier, site, i)

    cameras_before = site.cameras_watching(earlier[i]) else continue
    cameras_after = site.cameras_watching(night) else continue

    // Two cameras see more visits than one, however many animals there are.
    if cameras_before == cameras_after {
      before.push(earlier[i])
      after.push(night)
    } else {
      unequal += 1
    }
  }

  PairedSite {
    name,
    before: Nights(before),
    after: Nights(after),
    pictures: site.pictures.sorted_by(picture => (picture.at, picture.id[..])),
    unequal,
  }
}

pub fn PairedSite.compare(self, species: Str, gap: Gap) -> SiteResult {
  claim result.pairs == @after.periods.size
  claim result.before.is_exact(ranges.candidates_in(@pictures, species), @before, gap)
  claim result.after.is_exact(ranges.candidates_in(@pictures, species), @after, gap)

  candidates = ranges.candidates_in(@pictures, species)
  SiteResult {
    pairs: @after.periods.size,
    before: Range(candidates, @before, gap),
    after: Range(candidates, @after, gap),
  }
}

// Returns the unsettled pictures that could bear on the counts, by time and then by id.
pub fn PairedSite.to_review(self, gap: Gap) -> List<SitePicture> {
  claim every picture: SitePicture {
    result.has(picture)
      == (@pictures.has(picture)
        and picture.status is :unsettled(_)
        and (@before.are_near(picture.at, gap) or @after.are_near(picture.at, gap)))
  }

  @pictures.filter(picture => {
    picture.status is :unsettled(_)
      and (@before.has_within(picture.at, gap) or @after.has_within(picture.at, gap))
  })
}
