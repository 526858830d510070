// The server that has the deployments, with their service records, and the pictures' times.
import json { Json }
import time
import web
import ./cameras { Deployment, Picture, Service }
import ./pages { Failure }
import ./survey { Camera }

data DeploymentRecord is Json {
  id: Text,
  site: Text,
  start: Moment,
  services: List<Service>,
  removed: Bool = false,
}

data PictureRecord is Json { id: Text, deployment: Text, taken_at: Moment, card: Moment? }

pub fn read(api: web.Client) -> List<Camera> {
  // Pictures come first, so that an upload meanwhile can't bring one with an unknown deployment or
  // card. It can bring a service without its pictures, but the service's count of them shows that.
  pictures = pages.read_all<PictureRecord, Text>(api, "pictures", record => record.id)
  deployments = pages.read_all<DeploymentRecord, Text>(api, "deployments", record => record.id)
  joined(deployments, pictures, Clock.now()).values()
}

fn joined(
  deployments: Map<Text, DeploymentRecord>,
  pictures: Map<Text, PictureRecord>,
  now: Moment,
) -> Map<Text, Camera> {
  // Each deployment is one camera.
  claim if succeeds {
    every id: Text { result.has(id) == deployments.has(id) }
  }

  claim if succeeds {
    every id, camera in result {
      deployments.get(id) is some(record) and is_as_recorded(camera.deployment, record)
    }
  }

  // A camera gets every picture that has its exact id, and no others.
  claim if succeeds {
    every id, record in pictures {
      result.get(record.deployment) is some(camera)
        and camera.pictures.has(Picture { id, at: record.taken_at, card: record.card })
    }
  }

  claim if succeeds {
    every id, camera in result {
      every picture in camera.pictures {
        pictures.get(picture.id) is some(record)
          and record.deployment == id
          and record.taken_at == picture.at
          and record.card == picture.card
      }
    }
  }

  // A card that a picture names is one of its own camera's.
  claim if succeeds {
    every _, camera in result {
      every picture in camera.pictures {
        picture.card is none
          or camera.deployment.services.any(service => picture.card == service.at)
      }
    }
  }

  // A camera gets each picture just once, since they're counted against its cards.
  claim if succeeds {
    every _, camera in result { are_distinct(camera.pictures) }
  }

  var found = Map<Text, Camera>()
  for id, record in deployments {
    found[id] = Camera { id, deployment: checked(record, now), pictures: [] }
  }

  for id, record in pictures {
    invariant every _, known in found {
      are_distinct(known.pictures) and every picture in known.pictures { not _rest.has(picture.id) }
    }

    edit camera = found.get(record.deployment) else fail Failure.contradictory(
      "picture {id} is from an unknown deployment, {record.deployment}"
    )
    picture = Picture { id, at: record.taken_at, card: record.card }
    if picture.card is some(came_out) and camera.deployment.service_of(picture) is none {
      fail Failure.contradictory(
        "picture {id} is from a card that came out at {time.Timestamp.of(came_out)}, "
          + "but deployment {camera.id} has no service then"
      )
    }

    camera.pictures.push(picture)
  }

  found
}

spec fn are_distinct(pictures: [Picture]) -> Bool {
  every j, picture in pictures {
    every i in 0..j { pictures[i].id != picture.id }
  }
}

spec fn is_as_recorded(deployment: Deployment, record: DeploymentRecord) -> Bool {
  deployment.site == record.site
    and deployment.start == record.start
    and deployment.is_removed == record.removed
    and is_permutation(deployment.services, record.services)
}

fn checked(record: DeploymentRecord, now: Moment) -> Deployment {
  claim if succeeds { is_as_recorded(result, record) }

  // A mistyped year would otherwise turn nights that are still to come into absences.
  claim if succeeds {
    every service in result.services { service.at <= now }
  }

  services = record.services.sorted_by(service => service.at)
  if services.any(service => service.at > now) {
    fail Failure.contradictory("deployment {record.id} has a service in the future")
  }

  if not cameras.are_in_order(record.start, services) {
    fail Failure.contradictory(
      "deployment {record.id} has a service that isn't after its start, or two at the same time"
    )
  }

  if record.removed and services.is_empty() {
    fail Failure.contradictory("deployment {record.id} was removed, but no service says when")
  }

  Deployment { site: record.site, start: record.start, services, is_removed: record.removed }
}
