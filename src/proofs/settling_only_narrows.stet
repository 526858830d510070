// Proves what settling more pictures can do to a comparison. Nothing here runs.
import ../calendar { NightDate }
import ../labels { LabelsByPicture, Rules }
import ../pairs { PairedSite }
import ../ranges { Candidate, Outcome, Range }
import ../sites { SitePicture, Site }
import ../survey { Camera, Survey, status_of }
import ../timeline { Nights, Period }
import ../verdicts
import ../visits { Gap }
import ./records { settling_returns }

// It's the same picture, and if it was settled before, it still has that answer.
spec fn became(was: SitePicture, now: SitePicture) -> Bool {
  now.id == was.id
    and now.at == was.at
    and (was.status is :unsettled(_) or now.status == was.status)
}

// Any number of the site's unsettled pictures have been settled, in any way.
spec fn is_later_state(was: PairedSite, now: PairedSite) -> Bool {
  now.before.periods == was.before.periods
    and now.after.periods == was.after.periods
    and was.pictures.all(picture => now.pictures.any(later => became(picture, later)))
    and now.pictures.all(later => was.pictures.any(picture => became(picture, later)))
}

// New labels that leave the settled pictures as they were only move each site to a later state.
pub proof fn labels_only_settle(
  all_cameras: [Camera],
  old_labels: LabelsByPicture,
  new_labels: LabelsByPicture,
  rules: Rules,
  first: NightDate,
  last: NightDate,
  against: NightDate,
) {
  require settling_returns(all_cameras, old_labels, rules)
  require settling_returns(all_cameras, new_labels, rules)
  require keeps_answers(all_cameras, old_labels, new_labels, rules)

  spec old_survey = Survey(all_cameras, old_labels, rules, first, last)
  spec new_survey = Survey(all_cameras, new_labels, rules, first, last)

  require pairs.paired_sites(old_survey, against) returns _
    and pairs.paired_sites(new_survey, against) returns _

  spec was = pairs.paired_sites(old_survey, against)
  spec now = pairs.paired_sites(new_survey, against)
  claim now.size == was.size
  claim every i, site in was { now[i].name == site.name and is_later_state(site, now[i]) } by {
    (name, old_site) = old_survey.sites[i]
    new_site = new_survey.sites[i].1
    earlier = pairs.nights_from(against, old_survey.dates.size)
    prove new_survey.sites[i].0 == name
    same_pairs(name, earlier, old_site.nights, old_site, new_site, all_cameras, earlier.size)
    same_pairs(name, old_site.nights, earlier, old_site, new_site, all_cameras, earlier.size)
    pictures_became(
      name, old_site.pictures, new_site.pictures, all_cameras, old_labels, new_labels, rules,
    )
    pairing_keeps_states(site, now[i], old_site, new_site, earlier)
  }

  same_names(old_survey.sites.map(named => named.0), new_survey.sites.map(named => named.0))
}

spec fn keeps_answers(
  all_cameras: [Camera],
  old_labels: LabelsByPicture,
  new_labels: LabelsByPicture,
  rules: Rules,
) -> Bool {
  every camera in all_cameras {
    every picture in camera.pictures {
      status_of(picture, old_labels, rules) is :unsettled(_)
        or status_of(picture, new_labels, rules) == status_of(picture, old_labels, rules)
    }
  }
}

proof fn pairing_keeps_states(
  was: PairedSite,
  now: PairedSite,
  old_site: Site,
  new_site: Site,
  earlier: [Period],
) {
  require was.is_from(old_site, earlier) and now.is_from(new_site, earlier)
  require old_site.pictures.all(picture => new_site.pictures.any(later => became(picture, later)))
  require new_site.pictures.all(later => old_site.pictures.any(picture => became(picture, later)))
  require now.before.periods == was.before.periods and now.after.periods == was.after.periods

  claim is_later_state(was, now)
}

proof fn same_names(one: [Text], other: [Text]) {
  require every i in 1..one.size { one[i - 1] < one[i] }
  require every i in 1..other.size { other[i - 1] < other[i] }
  require every name: Text { one.has(name) == other.has(name) }

  claim one == other

  same_members_sorted(one, other, (a, b) => a < b)
}

proof fn same_pairs(
  site: Str,
  nights: [Period],
  partners: [Period],
  old_site: Site,
  new_site: Site,
  all_cameras: [Camera],
  end: Int,
) {
  require survey.are_spans_of(site, old_site.spans, all_cameras)
    and survey.are_spans_of(site, new_site.spans, all_cameras)
  require survey.has_a_span_for_each_camera(site, old_site.spans, all_cameras)
    and survey.has_a_span_for_each_camera(site, new_site.spans, all_cameras)
  decreases end

  claim pairs.counted(nights, partners, old_site, end)
    == pairs.counted(nights, partners, new_site, end)

  if 0 < end <= min(nights.size, partners.size) {
    same_pairs(site, nights, partners, old_site, new_site, all_cameras, end - 1)
    records.spans_show_watching(site, nights[end - 1], old_site.spans, all_cameras)
  }
}

proof fn pictures_became(
  site: Str,
  was: [SitePicture],
  now: [SitePicture],
  all_cameras: [Camera],
  old_labels: LabelsByPicture,
  new_labels: LabelsByPicture,
  rules: Rules,
) {
  require settling_returns(all_cameras, old_labels, rules)
  require settling_returns(all_cameras, new_labels, rules)
  require keeps_answers(all_cameras, old_labels, new_labels, rules)
  require survey.are_pictures_of(site, was, all_cameras, old_labels, rules)
  require survey.are_pictures_of(site, now, all_cameras, new_labels, rules)

  claim was.all(picture => now.any(later => became(picture, later)))
  claim now.all(later => was.any(picture => became(picture, later)))

  records.accepted_pictures_are_kept(site, was, all_cameras, old_labels, rules)
  records.accepted_pictures_are_kept(site, now, all_cameras, new_labels, rules)
}

pub proof fn settling_keeps_the_verdict(
  was: [PairedSite],
  now: [PairedSite],
  species: Str,
  gap: Gap,
) {
  require now.size == was.size and every i, site in was { is_later_state(site, now[i]) }
  require every site in was {
    site.compare(species, gap) returns _ and site.to_review(gap) returns _
  }

  require every site in now { site.compare(species, gap) returns _ }

  spec first = was.map(site => site.compare(species, gap).change())
  spec second = now.map(site => site.compare(species, gap).change())
  claim verdicts.verdict_on(first) is :needs_review
    or verdicts.verdict_on(second) == verdicts.verdict_on(first)

  prove every i, change in first {
    if change is :open { second[i] is not :unpaired } else { second[i] == change }
  } by {
    settling_narrows_a_site(was[i], now[i], species, gap)
  }

  verdicts.verdict_stands(first, second)
}

spec fn is_within(inner: Range, outer: Range) -> Bool {
  outer.fewest <= inner.fewest <= inner.most <= outer.most
}

pub proof fn settling_narrows_a_site(was: PairedSite, now: PairedSite, species: Str, gap: Gap) {
  require is_later_state(was, now)
  require was.compare(species, gap) returns _ and now.compare(species, gap) returns _
  require was.to_review(gap) returns _

  spec first = was.compare(species, gap)
  spec second = now.compare(species, gap)
  claim second.pairs == first.pairs
  claim is_within(second.before, first.before) and is_within(second.after, first.after)
  claim if first.change() is :open {
    second.change() is not :unpaired
  } else {
    second.change() == first.change()
  }

  // Settling the pictures that were listed is enough.
  claim if now.pictures.all(
    later => later.status is :settled(_) or was.to_review(gap).all(listed => listed.id != later.id)
  ) {
    second.change() is not :open
  } by {
    prove every later in now.pictures {
      if later.status is :unsettled(_) {
        not was.before.are_near(later.at, gap) and not was.after.are_near(later.at, gap)
      }
    }

    is_one_number(second.before, ranges.candidates_in(now.pictures, species), now.before, gap)
    is_one_number(second.after, ranges.candidates_in(now.pictures, species), now.after, gap)
  }

  wide = ranges.candidates_in(was.pictures, species)
  narrow = ranges.candidates_in(now.pictures, species)
  candidates_narrow(was, now, wide, narrow, species)
  range_narrows(first.before, second.before, wide, narrow, was.before, now.before, gap)
  range_narrows(first.after, second.after, wide, narrow, was.after, now.after, gap)
}

spec fn keeps_sure_and_adds_none(wide: [Candidate], narrow: [Candidate]) -> Bool {
  wide.all(candidate => not candidate.is_sure or narrow.has(candidate))
    and narrow.all(candidate => wide.any(other => other.at == candidate.at))
}

proof fn candidates_narrow(
  was: PairedSite,
  now: PairedSite,
  wide: [Candidate],
  narrow: [Candidate],
  species: Str,
) {
  require is_later_state(was, now)
  require ranges.are_candidates_in(wide, was.pictures, species)
  require ranges.are_candidates_in(narrow, now.pictures, species)

  claim keeps_sure_and_adds_none(wide, narrow)

  prove every candidate in narrow {
    wide.has(candidate) or wide.has(Candidate { at: candidate.at, is_sure: false })
  }
}

proof fn range_narrows(
  first: Range,
  second: Range,
  wide: [Candidate],
  narrow: [Candidate],
  nights: Nights,
  same_nights: Nights,
  gap: Gap,
) {
  require keeps_sure_and_adds_none(wide, narrow) and nights.periods == same_nights.periods
  require first.is_exact(wide, nights, gap) and second.is_exact(narrow, same_nights, gap)

  claim is_within(second, first)
}

proof fn is_one_number(range: Range, candidates: [Candidate], nights: Nights, gap: Gap) {
  require range.is_exact(candidates, nights, gap)
  require candidates.all(candidate => candidate.is_sure or not nights.are_near(candidate.at, gap))

  claim range.fewest == range.most

  prove every one: Outcome {
    every other: Outcome {
      if one.fits(candidates)
          and one.is_counted_on(nights, gap)
          and other.fits(candidates)
          and other.is_counted_on(nights, gap) {
        one.began.size == other.began.size
      }
    }
  } by {
    outcomes_agree(one, other, candidates, nights, gap)
  }
}

proof fn outcomes_agree(
  one: Outcome,
  other: Outcome,
  candidates: [Candidate],
  nights: Nights,
  gap: Gap,
) {
  require candidates.all(candidate => candidate.is_sure or not nights.are_near(candidate.at, gap))
  require one.fits(candidates) and one.is_counted_on(nights, gap)
  require other.fits(candidates) and other.is_counted_on(nights, gap)

  claim one.began == other.began

  same_members_sorted(one.began, other.began, (a, b) => a < b)
}
