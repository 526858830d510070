// A slow, plain model of README.md's rules, which goes hour by hour and calls none of the program.
// Hour 0 is noon on 1 July 2026 in New Zealand.
import random
import time
import ./fake_servers { Servers }

pub const night_count = 5
pub const gap_hours = 6

type Service { hour: Int, found: Text, pictures: Int }
type Label { person: Text, hour: Int, species: Text }
type Picture { hour: Int, labels: List<Label> }

type Camera {
  site: Text,
  start: Int,
  services: List<Service>,
  removed: Bool,
  pictures: List<Picture>,
}

pub type World { cameras: List<Camera> }

// ## Making a world

fn pick(edit rng: random.Rng, choices: [Str]) -> Text { choices[rng.below(choices.size)] }

// Most people give a picture's true answer, so that many nights can be counted.
fn random_picture(edit rng: random.Rng, hour: Int) -> Picture {
  answers: List<Str> = [`["stoat"]`, `["stoat"]`, `["rat"]`, `["rat","stoat"]`, "[]", "null"]
  truth = pick(edit rng, answers[..5])
  var labels = List<Label>()
  for _ in 0..rng.below(12) {
    person = pick(edit rng, ["ana", "ana", "ben", "ben", "cy", "cy", "di", "di", "expert"])
    species = if rng.below(6) == 0 { pick(edit rng, answers) } else { copy truth }
    labels.push(Label { person, hour: 200 + rng.below(4), species })
  }

  Picture { hour, labels }
}

fn random_camera(edit rng: random.Rng) -> Camera {
  start = 6 * (rng.below(8) - 5)
  var pictures = List<Picture>(), hour = start - 2
  for _ in 0..rng.below(14) {
    hour += if rng.below(2) == 0 { rng.below(8) } else { rng.below(40) }
    pictures.push(random_picture(edit rng, hour))
  }

  var services = List<Service>(), left = start
  for _ in 0..1 + rng.below(4) {
    at = left + 6 * (1 + rng.below(18))
    found = pick(edit rng, ["working", "working", "working", "working", "dead", "dead", "blocked"])
    lost = if rng.below(10) == 0 { 1 } else { 0 }
    taken = pictures.count(picture => left <= picture.hour < at)
    services.push(Service { hour: at, found, pictures: taken + lost })
    left = at
  }

  site = pick(edit rng, ["creek", "ridge", "saddle"])
  Camera { site, start, services, removed: rng.below(3) > 0, pictures }
}

pub fn World.new(seed: u32) -> World {
  var rng = random.new(seed), cameras = List<Camera>()
  for _ in 0..4 { cameras.push(random_camera(edit rng)) }
  World { cameras }
}

fn timestamp(hour: Int) -> Text {
  time.format(time.Date { year: 2026, month: 7, day: 1 }.start_of_day() + 1h * hour)
}

// Returns servers that list this world's records in no order.
pub fn World.servers(self, seed: u32) -> Servers {
  var rng = random.new(seed)
  var servers = Servers { page_size: 5 + rng.below(40) }
  for i, camera in @cameras {
    services = camera.services.map(service => {
      fake_servers.service(timestamp(service.hour), service.found, service.pictures)
    })

    start = timestamp(camera.start)
    servers.deployments.push(
      fake_servers.deployment("d{i}", camera.site, start, services, camera.removed)
    )
    for j, picture in camera.pictures {
      id = "p{i}-{j}"
      servers.pictures.push(fake_servers.picture(id, "d{i}", timestamp(picture.hour)))
      for label in picture.labels {
        role = if label.person == "expert" { "expert" } else { "volunteer" }
        at = timestamp(label.hour)
        servers.labels.push(
          fake_servers.label(servers.labels.size, id, label.person, role, at, label.species)
        )
      }
    }
  }

  rng.shuffle(edit servers.pictures)
  rng.shuffle(edit servers.labels)
  servers
}

// ## The rules

// Returns "null" for a picture that isn't settled.
fn Picture.shows(self) -> Text {
  var answers = Map<Text, Text>()
  for label in @labels.sorted_by(label => label.hour) { answers[label.person] = label.species }
  if answers.get("expert") is some(ruling) { return ruling }

  votes = answers.values().filter(vote => vote != "null")
  for vote in votes {
    backers = votes.count(other => other == vote)
    if backers >= 2 and backers >= 2 * (votes.size - backers) { return vote }
  }

  "null"
}

fn Camera.state(self, hour: Int) -> Text {
  if hour < @start { return "away" }
  var left = @start
  for service in @services {
    if hour < service.hour {
      is_alive = service.found == "working"
        or (service.found == "dead"
          and @pictures.any(later => hour < later.hour < service.hour - 1))
      if not is_alive { return "dead" }
      uploaded = @pictures.count(picture => left <= picture.hour < service.hour)
      return if uploaded < service.pictures { "unreviewed" } else { "working" }
    }

    left = service.hour
  }

  if @removed { "away" } else { "unchecked" }
}

fn cell(cameras: [Camera], night: Int, species: Str) -> Text {
  var sightings = Set<Int>(), doubts = Set<Text>()
  for camera in cameras {
    for picture in camera.pictures {
      if camera.state(picture.hour) == "away" { continue }
      if picture.shows().contains(species) { sightings.add(picture.hour) }
      if picture.shows() == "null" and picture.hour.floor_div(24) == night {
        doubts.add("unreviewed")
      }
    }
  }

  var visits = 0, is_seen = false
  for hour in 24 * night..24 * (night + 1) {
    for camera in cameras { doubts.add(camera.state(hour)) }
    if cameras.all(camera => camera.state(hour) == "away") { doubts.add("no camera") }
    if sightings.has(hour) {
      is_seen = true
      if not sightings.any(earlier => hour - gap_hours <= earlier < hour) { visits += 1 }
    }
  }

  for doubt in ["dead", "no camera", "unchecked", "unreviewed"] {
    if doubts.has(doubt) {
      return if is_seen { "seen ({doubt})" } else { "{doubt}" }
    }
  }

  if is_seen and visits == 0 { "continued" } else { "{visits}" }
}

// Returns each site's name and then its cells.
pub fn World.rows(self, species: Str) -> List<List<Text>> {
  Set.of(@cameras.map(camera => camera.site)).keys().sorted().map(site => {
    cameras = @cameras.filter(camera => camera.site == site)
    [site] + List.filled_by(night_count, night => cell(cameras, night, species))
  })
}

pub fn World.rate_line(self, species: Str) -> Text {
  cells = @rows(species).flat_map(row => copy row[1..])
  counts = cells.filter_map(text => if text == "continued" { some(0) } else { text.to_int() })
  unreviewed = cells.count(text => text.contains("unreviewed"))
  rate = if counts.is_empty() {
    "NA"
  } else {
    (100.0 * F64(counts.sum()) / F64(counts.size)).to_fixed(2)
  }

  "{species},{counts.sum()},{counts.size},{rate},{unreviewed},{cells.size - counts.size - unreviewed}"
}
