// Every warning that a run can give. It prints those of `about_records`, and then those of
// `about_tables`, in the order that they're listed there. Each kind has a function, whose list
// is empty if there's nothing to warn of.
import time
import ./labels { LabelsByPicture }
import ./occasions
import ./pairs { PairedSite }
import ./survey { Camera, Survey }

// Returns what someone could put right in the servers' records. `began` is when the run began.
pub fn about_records(
  all_cameras: [Camera],
  labels_by_picture: LabelsByPicture,
  began: Moment,
) -> List<Text> {
  claim every warning in unlisted_labels(all_cameras, labels_by_picture) { result.has(warning) }

  future_labels(labels_by_picture, began)
    + unlisted_labels(all_cameras, labels_by_picture)
    + all_cameras.flat_map(camera => stray_pictures(camera) + faulty_cards(camera))
}

// Returns what the tables leave out, or may get wrong. `reported` is the species that get one.
pub fn about_tables(
  found: Survey,
  reported: [Text],
  occasion: occasions.Length?,
  paired: List<PairedSite>?,
) -> List<Text> {
  claim every warning in other_species(found, reported) { result.has(warning) }

  unseen_species(found, reported)
    + left_over_nights(found, occasion)
    + no_species(reported)
    + other_species(found, reported)
    + unequal_cameras(paired)
}

// ## About the records

// Such a label stays its author's latest, so they can't correct it.
fn future_labels(labels_by_picture: LabelsByPicture, began: Moment) -> List<Text> {
  var ids = List<Int>()
  for _, given in labels_by_picture {
    for label in given {
      if label.at - began > 24h { ids.push(label.id) }
    }
  }

  lowest = ids.min() else return []
  [
    "{ids.size.with_noun("label is", "labels are")} dated more than 24 hours in the future, "
      + "and can't be corrected by a new label: the lowest id is {lowest}",
  ]
}

spec fn is_listed(id: Text, all_cameras: [Camera]) -> Bool {
  all_cameras.any(camera => camera.pictures.any(picture => picture.id == id))
}

// Such a label's picture may be a real one, whose id was mistyped.
pub fn unlisted_labels(all_cameras: [Camera], labels_by_picture: LabelsByPicture) -> List<Text> {
  claim result.is_empty()
    == every id, given in labels_by_picture { given.is_empty() or is_listed(id, all_cameras) }

  var listed = Set<Text>()
  for i, camera in all_cameras {
    for j, picture in camera.pictures {
      invariant every id: Text {
        listed.has(id)
          == (is_listed(id, all_cameras[..i]) or camera.pictures[..j].any(done => done.id == id))
      }

      listed.add(picture.id)
    }
  }

  var ignored = List<(Int, Text)>()
  for id, given in labels_by_picture {
    if listed.has(id) { continue }
    for label in given { ignored.push((label.id, id)) }
  }

  (lowest, picture_id) = ignored.min() else return []
  count = ignored.size.with_noun("label", "labels")
  [
    "ignored {count} whose picture the camera server doesn't list: "
      + "the lowest id is {lowest}, for picture \"{picture_id}\"",
  ]
}

fn stray_pictures(camera: Camera) -> List<Text> {
  strays = camera.pictures.count(
    picture => picture.card is none and not camera.deployment.accepts(picture)
  )
  if strays == 0 { return [] }
  ["deployment {camera.id}: {left_out(strays)} dated when the camera wasn't at its site"]
}

// Card by card, these are pictures that are missing or surplus, and then a wrong clock.
fn faulty_cards(camera: Camera) -> List<Text> {
  var faults = List<Text>()
  for card in camera.deployment.cards(camera.pictures) {
    name = "the card that went in at {time.Timestamp.of(card.period.start)}"
    (uploaded, taken) = (card.uploaded.times.size, card.service.pictures)
    counts = "the card had {taken}, and the server has {uploaded}"
    if uploaded < taken { faults.push("pictures are missing from {name}: {counts}") }
    if uploaded > taken {
      faults.push("the server has more pictures than {name}: {counts}")
    }

    misdated = card.misdated_count()
    if misdated > 0 {
      faults.push(
        "the clock was wrong for {name}: "
          + "{left_out(misdated)} dated more than two hours outside its time"
      )
    }
  }

  faults.map(fault => "deployment {camera.id}: {fault}")
}

fn left_out(count: Size) -> Text { "left out {count.with_noun("picture", "pictures")}" }

// ## About the tables

// Such a species was asked for, and its name may be mistyped.
fn unseen_species(found: Survey, reported: [Text]) -> List<Text> {
  unseen = reported.filter(name => not found.species.has(name))
  unseen.map(name => "no settled picture shows \"{name}\"")
}

fn left_over_nights(found: Survey, occasion: occasions.Length?) -> List<Text> {
  length = occasion else return []
  spare = occasions.left_over(found.dates.size, length)
  if spare == 0 { return [] }
  ["{spare.with_noun("night was", "nights were")} left over, too few for an occasion"]
}

fn no_species(reported: [Text]) -> List<Text> {
  if not reported.is_empty() { return [] }
  ["no species gets a table, since no picture is settled as an animal"]
}

// Any other name may be a misspelling of one that's reported.
pub fn other_species(found: Survey, reported: [Text]) -> List<Text> {
  claim result.is_empty() == every name in found.species { reported.has(name) }

  others = found.species.filter(name => not reported.has(name))
  if others.is_empty() { return [] }
  names = others.map(name => "\"{name}\"").join(", ")
  ["these settled names get no table, and are counted as other species: {names}"]
}

fn unequal_cameras(paired: List<PairedSite>?) -> List<Text> {
  paired_sites = paired else return []
  counts = paired_sites.map(site => site.unequal).filter(count => count > 0)
  if counts.is_empty() { return [] }
  [
    "left out {counts.sum().with_noun("pair", "pairs")} of nights "
      + "at {counts.size.with_noun("site", "sites")}, "
      + "for having different numbers of cameras at their midnights",
  ]
}
