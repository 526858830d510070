import ./labels { Label }
import ./test_times { first_night, minute }
import ./warnings

const second_night = time.Date { year: 2026, month: 7, day: 2 }

// Returns a camera that worked for both nights. Each picture's id is its camera and its minute.
pub fn camera(id: Str, site: Str, taken_at: [Int], on_card: Size? = none) -> Camera {
  pictures = on_card else taken_at.size
  services: List<cameras.Service> = [
    cameras.Service { at: minute(2 * 24 * 60), found: :working, pictures },
  ]
  Camera {
    id,
    deployment: Deployment { site, start: minute(0), services, is_removed: true },
    pictures: taken_at.map(n => Picture { id: "{id}{n}", at: minute(n) }),
  }
}

fn survey_with_stoats(all_cameras: [Camera], stoats: [Str]) -> Survey {
  ruling = Label { id: 1, person: "eru", role: :expert, at: minute(0), answer: some(["stoat"]) }
  var rulings = LabelsByPicture()
  for id in stoats { rulings[id] = [ruling] }
  Survey(all_cameras, rulings, Rules { quorum: 2 }, first_night, second_night)
}

fn warnings_about(all_cameras: [Camera]) -> List<Text> {
  warnings.about_records(all_cameras, Map(), began: minute(0))
}

fn Survey.stoat_row(self, site: Size) -> List<sites.Cell> { @sites[site].1.row("stoat", 30m) }

test "a stoat that passes two of a site's cameras makes one visit, but two sites make two" {
  three = [camera("a", "ridge", [60]), camera("b", "creek", [61]), camera("c", "ridge", [62])]
  found = survey_with_stoats(three, ["a60", "b61", "c62"])
  expect found.sites.map(named => named.0[..]) == ["creek", "ridge"]
  expect found.stoat_row(0) == [:counted(1), :counted(0)]
  expect found.stoat_row(1) == [:counted(1), :counted(0)]
  expect found.species == ["stoat"] and warnings_about(three).is_empty()
}

test "a visit that crosses midnight counts once" {
  found = survey_with_stoats([camera("a", "ridge", [719, 720, 721])], ["a719", "a720", "a721"])
  expect found.stoat_row(0) == [:counted(1), :counted(0)]
}

test "a picture that nobody has labeled is unreviewed" {
  found = survey_with_stoats([camera("a", "ridge", [60])], [])
  expect found.stoat_row(0) == [:doubted(:unreviewed, false), :counted(0)]
}

test "a picture that a wrong clock moves out of the deployment leaves no absence behind" {
  slow = camera("a", "ridge", [-5], on_card: 1)
  found = survey_with_stoats([slow], ["a-5"])
  expect found.stoat_row(0) == [:doubted(:unreviewed, false), :doubted(:unreviewed, false)]
  expect warnings_about([slow]) == [
    "deployment a: left out 1 picture dated when the camera wasn't at its site",
    "deployment a: pictures are missing from the card that went in at 2026-07-01T00:00:00Z: "
      + "the card had 1, and the server has 0",
  ]
}

test "a picture that wasn't on a dead camera's card doesn't bring it to life" {
  var dead = camera("a", "ridge", [30 * 60])
  dead.deployment = Deployment {
    ..dead.deployment,
    services: [cameras.Service { at: minute(3 * 24 * 60), found: :dead, pictures: 0 }],
  }

  expect survey_with_stoats([dead], ["a1800"]).stoat_row(0)
    == [:doubted(:unreviewed, false), :doubted(:dead, true)]
}

test "a card's nights don't count if the server has more pictures than it had" {
  // The card had three pictures, and the server has four: its first two, under two ids each.
  var twice = camera("a", "ridge", [60, 61], on_card: 3)
  twice.pictures.append(camera("b", "ridge", [60, 61]).pictures)
  found = survey_with_stoats([twice], ["a60", "a61", "b60", "b61"])
  expect found.stoat_row(0) == [:doubted(:unreviewed, true), :doubted(:unreviewed, false)]
  expect warnings_about([twice]) == [
    "deployment a: the server has more pictures than the card that went in at 2026-07-01T00:00:00Z: "
      + "the card had 3, and the server has 4",
  ]
}
