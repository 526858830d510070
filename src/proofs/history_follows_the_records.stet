// Proves what a detection history says, from the servers' records to its rows. Nothing here runs.
import ../calendar { NightDate }
import ../labels { LabelsByPicture, Rules }
import ../occasions
import ../sites { SitePicture }
import ../survey { Camera, Survey, status_of }
import ../tables/history_table { history_rows }
import ../tables/night_table { grid_of, night_rows }
import ../timeline { Period }
import ../visits { Gap }
import ./records { settling_returns }

// A picture from that site and night is settled as the species, and isn't left out for its date.
spec fn was_pictured(
  species: Str,
  site: Str,
  night: Period,
  all_cameras: [Camera],
  labels_by_picture: LabelsByPicture,
  rules: Rules,
) -> Bool {
  any camera in all_cameras {
    any picture in camera.pictures {
      night.has(picture.at)
        and camera.deployment.site == site
        and camera.deployment.accepts(picture)
        and status_of(picture, labels_by_picture, rules) is :settled(answer)
        and answer.any(name => name == species)
    }
  }
}

pub proof fn history_follows_the_records(
  all_cameras: [Camera],
  labels_by_picture: LabelsByPicture,
  rules: Rules,
  first: NightDate,
  last: NightDate,
  species: Str,
  gap: Gap,
  length: occasions.Length,
  site_index: Size,
  column: Size,
) {
  spec found = Survey(all_cameras, labels_by_picture, rules, first, last)

  require site_index < found.sites.size and column < found.dates.size / length

  // A run that crashes saves no table.
  require night_rows(found, grid_of(found, species, gap)) returns _
  require occasions.split(found.dates.size, length) returns _
  require history_rows(found, grid_of(found, species, gap), length) returns _
  require settling_returns(all_cameras, labels_by_picture, rules)

  spec rows = history_rows(found, grid_of(found, species, gap), length)
  spec row = rows[1 + site_index]
  spec night_row = night_rows(found, grid_of(found, species, gap))[1 + site_index]
  spec site = found.sites[site_index].1
  spec start = column * length
  claim row.size == 1 + found.dates.size / length and row[0] == night_row[0]
  claim rows[0][1 + column] == "{found.dates[start]}"
  claim row[1 + column] == "1" or row[1 + column] == "0" or row[1 + column] == "NA"

  // A settled picture of the species always makes a 1, and nothing else does.
  claim (row[1 + column] == "1") == any i in start..start + length {
    was_pictured(species, row[0], site.nights[i], all_cameras, labels_by_picture, rules)
  }

  // No night becomes an absence by being in an occasion. So all that zero_means_absent.stet proves
  // of a 0 holds for each of this one's nights.
  claim (row[1 + column] == "0") == every i in start..start + length { night_row[1 + i] == "0" }

  spec occasion = occasions.split(found.dates.size, length)[column]
  prove occasion.start == start and occasion.end == start + length
  spec cells = grid_of(found, species, gap)[site_index]
  prove cells.size == found.dates.size
  prove (row[1 + column] == "1") == (occasion.detection(cells) is :seen)
  prove every i in start..start + length { (night_row[1 + i] == "0") == (cells[i] is :counted(0)) }
  prove every night in site.nights {
    sites.was_pictured(species, night, site.pictures)
      == was_pictured(species, row[0], night, all_cameras, labels_by_picture, rules)
  } by {
    pictures_show(species, row[0], night, site.pictures, all_cameras, labels_by_picture, rules)
  }
}

proof fn pictures_show(
  species: Str,
  site: Str,
  night: Period,
  pictures: [SitePicture],
  all_cameras: [Camera],
  labels_by_picture: LabelsByPicture,
  rules: Rules,
) {
  require settling_returns(all_cameras, labels_by_picture, rules)
  require survey.are_pictures_of(site, pictures, all_cameras, labels_by_picture, rules)

  claim sites.was_pictured(species, night, pictures)
    == was_pictured(species, site, night, all_cameras, labels_by_picture, rules)

  records.accepted_pictures_are_kept(site, pictures, all_cameras, labels_by_picture, rules)
}
