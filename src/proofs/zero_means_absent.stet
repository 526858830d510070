// Proves the program's main rule from end to end: from the servers' records to a 0 in a table.
// Nothing here runs.
import ../calendar { NightDate }
import ../cameras { Service }
import ../labels { LabelsByPicture, Rules }
import ../sites { SitePicture }
import ../survey { Camera, Survey, status_of }
import ../tables/night_table { grid_of, night_rows }
import ../timeline { Period }
import ../visits { Gap }
import ./records { settling_returns, was_watched }

// Every picture from that site and night is settled, and as something other than the species.
spec fn was_ruled_out(
  species: Str,
  site: Str,
  night: Period,
  all_cameras: [Camera],
  labels_by_picture: LabelsByPicture,
  rules: Rules,
) -> Bool {
  every camera in all_cameras {
    every picture in camera.pictures {
      if night.has(picture.at)
          and camera.deployment.site == site
          and camera.deployment.accepts(picture) {
        status_of(picture, labels_by_picture, rules) is :settled(answer)
          and answer.all(name => name != species)
      }
    }
  }
}

spec fn is_next(service: Service, camera: Camera, at: Moment) -> Bool {
  at < service.at and camera.deployment.services.all(other => not (at < other.at < service.at))
}

// The camera was next found dead, and may have been dead by this instant, for all that its pictures
// show. Each is dated no later than this, or could be from the service: people may be there for an
// hour before it, and the clock may be two hours slow.
spec fn may_have_been_dead(camera: Camera, at: Moment) -> Bool {
  any service in camera.deployment.services {
    is_next(service, camera, at)
      and service.found is :dead
      and camera.pictures.all(picture => picture.at <= at or picture.at + 2h >= service.at - 1h)
  }
}

// The camera's pictures all name their cards, and the server lacks one from the card that was in
// it.
spec fn lacks_a_picture(camera: Camera, at: Moment) -> Bool {
  camera.pictures.all(picture => picture.card is not none)
    and any service in camera.deployment.services {
      is_next(service, camera, at)
        and camera.pictures.count(picture => picture.card == service.at) < service.pictures
    }
}

spec fn is_in_doubt(camera: Camera, at: Moment) -> Bool {
  may_have_been_dead(camera, at) or lacks_a_picture(camera, at)
}

// A cell is 0 exactly when the site that its row names was watched, and the species ruled out, on
// the night that its column names.
pub proof fn zero_means_absent(
  all_cameras: [Camera],
  labels_by_picture: LabelsByPicture,
  rules: Rules,
  first: NightDate,
  last: NightDate,
  species: Str,
  gap: Gap,
  site_index: Size,
  column: Size,
) {
  spec found = Survey(all_cameras, labels_by_picture, rules, first, last)

  require site_index < found.sites.size and column < found.dates.size

  // A run that crashes saves no table.
  require night_rows(found, grid_of(found, species, gap)) returns _
  require settling_returns(all_cameras, labels_by_picture, rules)

  spec rows = night_rows(found, grid_of(found, species, gap))
  spec row = rows[1 + site_index]
  spec site = found.sites[site_index].1
  spec night = site.nights[column]
  claim rows[0][1 + column] == "{found.dates[column]}"
    and calendar.is_night_of(night, found.dates[column])
  claim (row[1 + column] == "0")
    == (was_watched(row[0], night, all_cameras)
      and was_ruled_out(species, row[0], night, all_cameras, labels_by_picture, rules))

  // Whatever those rules say, neither a dead camera with a slow clock nor a card that lacks a
  // picture ever gives an absence.
  claim every camera in all_cameras {
    every at: Moment {
      if night.has(at) and camera.was_at(row[0], at) and is_in_doubt(camera, at) {
        row[1 + column] != "0"
      }
    }
  }

  // Nor does a picture whose winning answer has a vague name in it.
  claim every camera in all_cameras {
    every picture in camera.pictures {
      if night.has(picture.at)
          and camera.deployment.site == row[0]
          and camera.deployment.accepts(picture)
          and labels_by_picture.get(picture.id) is some(given)
          and labels.winning_answer(given, rules.quorum) is some(answer)
          and rules.vague.any(name => answer.has(name)) {
        row[1 + column] != "0"
      }
    }
  }

  records.spans_show_watching(row[0], night, site.spans, all_cameras)
  pictures_rule_out(species, row[0], night, site.pictures, all_cameras, labels_by_picture, rules)
  prove every camera in all_cameras {
    every at: Moment {
      if camera.was_working(at) { not is_in_doubt(camera, at) }
    }
  } by {
    doubt_is_heeded(camera)
  }
}

proof fn doubt_is_heeded(camera: Camera) {
  claim every at: Moment {
    if camera.was_working(at) { not is_in_doubt(camera, at) }
  }

  cameras.all_are_in_order(camera.deployment.services)
}

proof fn pictures_rule_out(
  species: Str,
  site: Str,
  night: Period,
  pictures: [SitePicture],
  all_cameras: [Camera],
  labels_by_picture: LabelsByPicture,
  rules: Rules,
) {
  require settling_returns(all_cameras, labels_by_picture, rules)
  require survey.are_pictures_of(site, pictures, all_cameras, labels_by_picture, rules)

  claim (sites.was_reviewed(night, pictures) and not sites.was_pictured(species, night, pictures))
    == was_ruled_out(species, site, night, all_cameras, labels_by_picture, rules)

  records.accepted_pictures_are_kept(site, pictures, all_cameras, labels_by_picture, rules)
}
