// Puts records on the fake servers. A scene starts with none, and adds them by `add_camera` and
// `add_label`. The other functions here only describe what to add.
import json
import server/scenarios { Peers }
import ./fake_servers { Servers }

with Peers = Servers {}

pub fn july(day: Int, clock_time: Str, year: Int = 2026) -> Text {
  "{year}-07-{day.zero_pad(2)}T{clock_time}:00+12:00"
}

// ## Cameras and their pictures

pub data Picture {
  at: Text,
  votes: List<Text> = [],  // Each is JSON, and is from a different volunteer.
  id: Text? = none,        // Without one, a scene's pictures are p0, p1 and so on.
  card: Text? = none,      // This is JSON too.
}

// Two volunteers agree that it shows these species.
pub fn agreed(at: Str, species: Str, id: Text? = none, card: Text? = none) -> Picture {
  Picture { at, votes: [species, species], id, card }
}

pub fn stoat(at: Str) -> Picture { agreed(at, `["stoat"]`) }

pub fn unlabeled(id: Str, at: Str) -> Picture { Picture { at, id } }

// Returns the JSON that names the card which came out at 14:00 on that day.
pub fn card_of(day: Int) -> Text { json.quote(july(day, "14:00")) }

// Unless `on_card` is given, the card had just as many pictures as its camera is given.
pub data Service { at: Text, found: Text = "working", on_card: Int? = none }

pub data Camera {
  id: Text? = none,  // Without one, a scene's cameras are d1, d2 and so on.
  site: Text = "ridge",
  start: Text = july(1, "09:00"),
  services: List<Service> = [Service { at: july(6, "14:00") }],
  is_removed: Bool = false,
  pictures: List<Picture> = [],
}

// It's put out at 09:00 on 1 July, and is found working and removed at 14:00 on the 6th.
pub fn camera_in(year: Int, pictures: [Picture] = [], site: Str = "ridge") -> Camera {
  services = [Service { at: july(6, "14:00", year) }]
  Camera { site, start: july(1, "09:00", year), services, is_removed: true, pictures }
}

pub fn add_camera(camera: Camera) {
  id = camera.id else "d{Peers.deployments.size + 1}"
  services = camera.services.map(service => {
    fake_servers.service(service.at, service.found, service.on_card else camera.pictures.size)
  })

  Peers.deployments.push(
    fake_servers.deployment(id, camera.site, camera.start, services, camera.is_removed)
  )
  for picture in camera.pictures {
    picture_id = picture.id else "p{Peers.pictures.size}"
    Peers.pictures.push(fake_servers.picture(picture_id, id, picture.at, picture.card))
    for i, species in picture.votes { add_label(vote(picture_id, "v{i}", species)) }
  }
}

// ## Labels

pub data Label {
  picture: Text,
  person: Text,
  role: Text,
  species: Text,  // This is JSON.
  at: Text = july(30, "19:00"),
  id: Int? = none,  // Without one, a scene's labels are 0, 1 and so on.
}

pub fn vote(picture: Str, person: Str, species: Str) -> Label {
  Label { picture, person, role: "volunteer", species }
}

pub fn ruling(picture: Str, species: Str) -> Label {
  Label { picture, person: "eru", role: "expert", species }
}

pub fn Label.record(self) -> Text {
  fake_servers.label(@id else Peers.labels.size, @picture, @person, @role, @at, @species)
}

pub fn add_label(label: Label) { Peers.labels.push(label.record()) }
