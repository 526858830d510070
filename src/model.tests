// A slow, plain model of README.md's rules, which calls none of the program and has no time zone
// data.
import random
import time { Date }
import zone
import ./fake_servers { Servers }

type Service { at: Moment, found: Text, pictures: Int }
type Label { person: Text, role: Text, at: Moment, species: Text }
type Picture { at: Moment, labels: List<Label>, card: Moment? = none }

type Camera {
  site: Text,
  start: Moment,
  services: List<Service>,
  removed: Bool,
  pictures: List<Picture>,
}

pub type World {
  pub readonly dates: List<Date>,
  gap: Duration,
  quorum: Int,
  vague: List<Text>,
  cameras: List<Camera>,
}

// ## Making a world

fn pick<T: Copy>(edit rng: random.Rng, choices: [T]) -> T { choices[rng.below(choices.size)] }

// Mistakes show at the edges, so this returns the time itself, or one that's a second away.
fn near(edit rng: random.Rng, at: Moment) -> Moment { at + 1s * (rng.below(3) - 1) }

// Returns a time that's up to some hours later. It's often on the edge between two nights.
fn later(edit rng: random.Rng, since: Moment, hours: Int) -> Moment {
  at = since + 1s * (1 + rng.below(3600 * hours))
  edge = near(edit rng, noon(time.date(at)))
  if edge > since and rng.below(3) == 0 { edge } else { at }
}

// Most people give a picture's true answer, so that many nights can be counted.
fn random_picture(edit rng: random.Rng, at: Moment) -> Picture {
  answers: List<Str> = [`["stoat"]`, `["stoat"]`, `["rat"]`, `["rat","stoat"]`, "[]", "null"]
  rare: List<Str> = [`["weka"]`, `["mustelid"]`, `["mustelid","rat"]`, `["stoat","unknown"]`]
  truth = pick(edit rng, if rng.below(5) == 0 { rare } else { answers[..5] })
  var labels = List<Label>()
  label_count = if rng.below(6) == 0 { rng.below(3) } else { 4 + rng.below(8) }
  for _ in 0..label_count {
    // Di has labeled both as a volunteer and as an expert, and Ana isn't ana.
    (person, role) = if rng.below(8) == 0 {
      (pick(edit rng, ["di", "eru", "fay"]), "expert")
    } else {
      (pick(edit rng, ["ana", "Ana", "ben", "cy", "di"]), "volunteer")
    }

    species = if rng.below(6) == 0 { pick(edit rng, answers + rare[1..2]) } else { truth }
    labels.push(Label { person, role, at: at + 1h * rng.below(4), species })
  }

  Picture { at, labels }
}

fn random_camera(edit rng: random.Rng, dates: [Date], odd_night: Date, gap: Duration) -> Camera {
  start = later(edit rng, noon(dates[0]) - 48h, 72)
  var pictures = List<Picture>(), taken_at = start - 2h
  for _ in 0..rng.below(14) {
    taken_at = match rng.below(8) {
      0 => later(edit rng, noon(odd_night) - 2h, 4)
      1 | 2 => later(edit rng, taken_at, 8 * dates.size)
      3 => later(edit rng, taken_at, 12)
      else => near(edit rng, taken_at + gap)
    }

    pictures.push(random_picture(edit rng, taken_at))
  }

  // None of a camera's pictures name their cards, or some of them, or all.
  named_halves = rng.below(3)
  var services = List<Service>(), left = start
  for _ in 0..1 + rng.below(4) {
    at = later(edit rng, left, 48 + 30 * dates.size)
    if rng.below(4) == 0 {
      handled_at = at - pick(edit rng, [0h, 1h, 3h, 24h])
      pictures.push(random_picture(edit rng, near(edit rng, handled_at)))
    }

    for edit picture in pictures {
      if picture.is_on(left, at) and rng.below(2) < named_halves { picture.card = at }
    }

    if rng.below(2) < named_halves {
      drift = pick(edit rng, [0m, 0m, 5m, 5m, 90m, 90m, 2h, 2h, 30h])
      dated = near(edit rng, pick(edit rng, [left - drift, at + drift]))
      pictures.push(Picture { ..random_picture(edit rng, dated), card: at })
    }

    found = if rng.below(3) == 0 { pick(edit rng, ["dead", "dead", "blocked"]) } else { "working" }
    miscount = if rng.below(8) == 0 { pick(edit rng, [-1, 1]) } else { 0 }
    taken = pictures.count(picture => picture.is_on(left, at))
    services.push(Service { at, found, pictures: max(0, taken + miscount) })
    left = at
  }

  site = pick(edit rng, ["creek", "ridge", "Ridge"])
  Camera { site, start, services, removed: rng.below(3) > 0, pictures }
}

// Each world's nights include one of these.
pub const odd_nights = [
  Date { year: 2024, month: 2, day: 29 },
  Date { year: 2025, month: 4, day: 5 },   // The clocks go back.
  Date { year: 2025, month: 9, day: 27 },  // The clocks go forward.
  Date { year: 2025, month: 12, day: 31 },
  Date { year: 2025, month: 7, day: 1 },
]

pub fn World.new(seed: u32) -> World {
  var rng = random.new(seed), cameras = List<Camera>()
  night_count = if rng.below(4) == 0 { 60 + rng.below(40) } else { 1 + rng.below(8) }
  odd_night = pick(edit rng, odd_nights)
  first = days_after(odd_night, -rng.below(night_count))
  dates = List.filled_by(night_count, i => days_after(first, i))
  gap = pick(edit rng, [0s, 90s, 30m, 6h, 30h])
  for _ in 0..4 { cameras.push(random_camera(edit rng, dates, odd_night, gap)) }
  var vague = List<Text>()
  for name in ["mustelid", "unknown"] {
    if rng.below(2) == 0 { vague.push(name) }
  }

  World { dates, gap, quorum: 1 + rng.below(3), vague, cameras }
}

fn days_after(date: Date, days: Int) -> Date { date.plus_days(days) else panic("it's near 2025") }

// An option that has its default is left out.
pub fn World.options(self) -> Text {
  gap = if @gap == 30m { "" } else { " --gap {@gap.seconds()}s" }
  quorum = if @quorum == 2 { "" } else { " --quorum {@quorum}" }
  vague = @vague.map(name => " --vague {name.upper_ascii()}").join("")
  "--from {@dates[0]} --to {@dates[@dates.size - 1]}{gap}{quorum}{vague}"
}

fn timestamp(edit rng: random.Rng, at: Moment) -> Text {
  hours = pick(edit rng, [0, 12, 13])
  "{zone.format("%Y-%m-%dT%H:%M:%S", at + 1h * hours)}+{hours.zero_pad(2)}:00"
}

// Returns servers that list this world's records in no order.
pub fn World.servers(self, seed: u32) -> Servers {
  var rng = random.new(seed)
  var servers = Servers { page_size: 5 + rng.below(40) }
  for i, camera in @cameras {
    var services = camera.services.map(service => {
      fake_servers.service(timestamp(edit rng, service.at), service.found, service.pictures)
    })

    rng.shuffle(edit services)
    start = timestamp(edit rng, camera.start)
    servers.deployments.push(
      fake_servers.deployment("d{i}", camera.site, start, services, camera.removed)
    )
    for j, picture in camera.pictures {
      id = "p{i}-{j}"
      card: Text? = if picture.card is some(came_out) {
        "\"{timestamp(edit rng, came_out)}\""
      } else if rng.below(2) == 0 {
        "null"
      } else {
        none
      }

      servers.pictures.push(fake_servers.picture(id, "d{i}", timestamp(edit rng, picture.at), card))
      for label in picture.labels {
        typed = label.species.replace("stoat", pick(edit rng, ["stoat", "Stoat", " STOAT "]))
        at = timestamp(edit rng, label.at)
        servers.labels.push(
          fake_servers.label(servers.labels.size, id, label.person, label.role, at, typed)
        )
      }
    }
  }

  rng.shuffle(edit servers.pictures)
  rng.shuffle(edit servers.labels)
  servers
}

// ## The rules

// Summer time is from the last Sunday in September to the first in April. In winter, New Zealand's
// noon is midnight in UTC.
fn noon(date: Date) -> Moment {
  sunday = days_after(days_after(date, 1).monday(), -1)
  is_summer = sunday.month < 4 or (sunday.month, sunday.day) >= (9, 24)
  date.start_of_day() - if is_summer { 1h } else { 0h }
}

// Returns "null" for a picture that isn't settled.
fn World.shows(self, picture: Picture) -> Text {
  answer = picture.winner(@quorum)
  if @vague.any(name => answer.contains(name)) { "null" } else { answer }
}

fn Picture.winner(self, quorum: Int) -> Text {
  in_order = @labels.sorted_by(label => label.at)
  if in_order.last_where(label => label.role == "expert") is some(ruling) { return ruling.species }

  var answers = Map<Text, Text>()
  for label in in_order { answers[label.person] = label.species }
  votes = answers.values().filter(vote => vote != "null")
  for vote in votes {
    backers = votes.count(other => other == vote)
    if backers >= quorum and backers >= 2 * (votes.size - backers) { return vote }
  }

  "null"
}

fn Picture.is_on(self, went_in: Moment, came_out: Moment) -> Bool {
  if @card is none { went_in <= @at < came_out } else { @card == came_out }
}

fn Camera.is_left_out(self, picture: Picture) -> Bool {
  came_out = picture.card else return @state(picture.at) == "away"
  went_in = @services.last_where(service => service.at < came_out)?.at else @start
  went_in - picture.at > 2h or picture.at - came_out > 2h
}

fn Camera.state(self, at: Moment) -> Text {
  if at < @start { return "away" }
  var left = @start
  for service in @services {
    if at < service.at {
      on_card = @pictures.filter(picture => picture.is_on(left, service.at))
      is_alive = service.found == "working"
        or (service.found == "dead" and on_card.any(next => at < next.at < service.at - 24h))
      if not is_alive { return "dead" }
      if on_card.any(picture => picture.card is not none and @is_left_out(picture)) {
        return "unreviewed"
      }

      return if on_card.size != service.pictures { "unreviewed" } else { "working" }
    }

    left = service.at
  }

  if @removed { "away" } else { "unchecked" }
}

// A camera's state can only change at one of these times.
fn Camera.events(self) -> List<Moment> {
  [@start] + @services.map(service => service.at) + @pictures.map(picture => picture.at)
}

fn World.cell(self, site: Str, date: Date, species: Str) -> Text {
  cameras = @cameras.filter(camera => camera.site == site)
  (start, end) = (noon(date), noon(days_after(date, 1)))
  var sightings = Set<Moment>(), doubts = Set<Text>()
  for camera in cameras {
    for picture in camera.pictures {
      if camera.is_left_out(picture) { continue }
      shows = @shows(picture)
      if shows.contains(species) { sightings.add(picture.at) }
      if shows == "null" and start <= picture.at < end { doubts.add("unreviewed") }
    }
  }

  var visits = 0, is_seen = false
  for at in Set.of([start] + cameras.flat_map(camera => camera.events())) {
    if at < start or at >= end { continue }
    for camera in cameras { doubts.add(camera.state(at)) }
    if cameras.all(camera => camera.state(at) == "away") { doubts.add("no camera") }
    if sightings.has(at) {
      is_seen = true
      if not sightings.any(earlier => at - @gap <= earlier < at) { visits += 1 }
    }
  }

  for doubt in ["dead", "no camera", "unchecked", "unreviewed"] {
    if doubts.has(doubt) {
      return if is_seen { "seen ({doubt})" } else { "{doubt}" }
    }
  }

  if is_seen and visits == 0 { "continued" } else { "{visits}" }
}

// ## The files

fn World.sites(self) -> List<Text> { Set.of(@cameras.map(camera => camera.site)).keys().sorted() }

pub fn World.was_seen(self, species: Str) -> Bool {
  @cameras.any(camera => camera.pictures.any(picture => {
    not camera.is_left_out(picture) and @shows(picture).contains(species)
  }))
}

// Returns every site's cells for these dates.
pub fn World.cells(self, dates: [Date], species: Str) -> List<Text> {
  @sites().flat_map(site => dates.map(date => @cell(site, date, species)))
}

fn rate_columns(cells: [Text]) -> Text {
  counts = cells.filter_map(text => if text == "continued" { some(0) } else { text.to_int() })
  unreviewed = cells.count(text => text.contains("unreviewed"))
  rate = if counts.is_empty() {
    "NA"
  } else {
    hundredths = (100_000 * counts.sum() / counts.size + 5) / 10
    "{hundredths / 100}.{(hundredths % 100).zero_pad(2)}"
  }

  "{counts.sum()},{counts.size},{rate},{unreviewed},{cells.size - counts.size - unreviewed}"
}

// Returns the lines below each file's heading, by the file's name.
pub fn World.files(self, all_species: [Str]) -> Map<Text, List<Text>> {
  var files = Map<Text, List<Text>>()
  for name in ["rates", "rates-by-site", "rates-by-month"] { files[name] = [] }
  for species in all_species {
    for site in @sites() {
      cells = @dates.map(date => @cell(site, date, species))
      files.get_or_insert("nights-{species}", []).push("{site},{cells.join(",")}")
      files["rates-by-site"].push("{species},{site},{rate_columns(cells)}")
    }

    for month, dates in @dates.group_by(date => "{date.year}-{date.month.zero_pad(2)}") {
      cells = @cells(dates, species)
      files["rates-by-month"].push("{species},{month},{rate_columns(cells)}")
    }

    files["rates"].push("{species},{rate_columns(@cells(@dates, species))}")
  }

  files
}
