// Proves from the cameras' own records that no site's two nights are compared if it had different
// numbers of cameras at their midnights. Nothing here runs.
import ../calendar { NightDate }
import ../labels { LabelsByPicture, Rules }
import ../pairs
import ../survey { Camera, Survey }

pub proof fn pairs_have_equal_cameras(
  all_cameras: [Camera],
  labels_by_picture: LabelsByPicture,
  rules: Rules,
  first: NightDate,
  last: NightDate,
  against: NightDate,
) {
  spec found = Survey(all_cameras, labels_by_picture, rules, first, last)

  require pairs.paired_sites(found, against) returns _

  spec paired = pairs.paired_sites(found, against)
  claim every site in paired {
    every i, night in site.after.periods {
      survey.cameras_at(site.name, night.start + 12h, all_cameras)
        == survey.cameras_at(site.name, site.before.periods[i].start + 12h, all_cameras)
    }
  }
}
