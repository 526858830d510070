// What the proofs that start from the servers' records have in common. Nothing here runs.
import ../cameras { Span }
import ../labels { LabelsByPicture, Rules }
import ../sites { SitePicture }
import ../survey { Camera, status_of }
import ../timeline { Period }

// Settling doesn't crash, as it would if memory ran out. It may still leave a picture unreviewed.
pub spec fn settling_returns(
  all_cameras: [Camera],
  labels_by_picture: LabelsByPicture,
  rules: Rules,
) -> Bool {
  every camera in all_cameras {
    every picture in camera.pictures { status_of(picture, labels_by_picture, rules) returns _ }
  }
}

// At every instant of the night the site had a camera, and all that it had are known to have
// worked.
pub spec fn was_watched(site: Str, night: Period, all_cameras: [Camera]) -> Bool {
  every at: Moment {
    if night.has(at) {
      all_cameras.any(camera => camera.was_at(site, at)) and every camera in all_cameras {
        if camera.was_at(site, at) { camera.was_working(at) }
      }
    }
  }
}

pub proof fn spans_show_watching(site: Str, night: Period, spans: [Span], all_cameras: [Camera]) {
  require survey.are_spans_of(site, spans, all_cameras)

  claim sites.was_watched(night, spans) == was_watched(site, night, all_cameras)
}

// Each picture that one of the site's cameras accepts is among the site's own.
pub proof fn accepted_pictures_are_kept(
  site: Str,
  kept: [SitePicture],
  all_cameras: [Camera],
  labels_by_picture: LabelsByPicture,
  rules: Rules,
) {
  require settling_returns(all_cameras, labels_by_picture, rules)
  require survey.are_pictures_of(site, kept, all_cameras, labels_by_picture, rules)

  claim every camera in all_cameras {
    every picture in camera.pictures {
      if camera.deployment.site == site and camera.deployment.accepts(picture) {
        status = status_of(picture, labels_by_picture, rules)
        kept.has(SitePicture { id: picture.id, at: picture.at, status })
      }
    }
  }
}
