// A slow, plain model of README.md's rules, which calls none of the program and has no time zone
// data.
import random
import time { Date }
import zone
import ./fake_servers { Servers }

type Service { at: Moment, found: Text, pictures: Int }
type Label { person: Text, role: Text, at: Moment, species: Text }
type Picture { at: Moment, labels: List<Label>, card: Moment? = none }

type Camera {
  site: Text,
  start: Moment,
  services: List<Service>,
  removed: Bool,
  pictures: List<Picture>,
}

pub type World {
  pub readonly dates: List<Date>,
  gap: Duration,
  quorum: Int,
  vague: List<Text>,
  cameras: List<Camera>,
  earlier: List<Date> = [],  // The nights to compare with, if any.
}

// ## Making a world

fn pick<T: Copy>(edit rng: random.Rng, choices: [T]) -> T { choices[rng.below(choices.size)] }

// Mistakes show at the edges, so this returns the time itself, or one that's a second away.
fn near(edit rng: random.Rng, at: Moment) -> Moment { at + 1s * (rng.below(3) - 1) }

// Returns a time that's up to some hours later. It's often on the edge between two nights.
fn later(edit rng: random.Rng, since: Moment, hours: Int) -> Moment {
  at = since + 1s * (1 + rng.below(3600 * hours))
  edge = near(edit rng, noon(time.date(at)))
  if edge > since and rng.below(3) == 0 { edge } else { at }
}

// Most people give a picture's true answer, so that many nights can be counted.
fn random_picture(edit rng: random.Rng, at: Moment) -> Picture {
  answers: List<Str> = [`["stoat"]`, `["stoat"]`, `["rat"]`, `["rat","stoat"]`, "[]", "null"]
  rare: List<Str> = [`["weka"]`, `["mustelid"]`, `["mustelid","rat"]`, `["stoat","unknown"]`]
  truth = pick(edit rng, if rng.below(5) == 0 { rare } else { answers[..5] })
  var labels = List<Label>()
  label_count = if rng.below(6) == 0 { rng.below(3) } else { 4 + rng.below(8) }
  for _ in 0..label_count {
    // Di has labeled both as a volunteer and as an expert, and Ana isn't ana.
    (person, role) = if rng.below(8) == 0 {
      (pick(edit rng, ["di", "eru", "fay"]), "expert")
    } else {
      (pick(edit rng, ["ana", "Ana", "ben", "cy", "di"]), "volunteer")
    }

    species = if rng.below(6) == 0 { pick(edit rng, answers + rare[1..2]) } else { truth }
    labels.push(Label { person, role, at: at + 1h * rng.below(4), species })
  }

  Picture { at, labels }
}

fn random_camera(edit rng: random.Rng, dates: [Date], odd_night: Date, gap: Duration) -> Camera {
  start = later(edit rng, noon(dates[0]) - 48h, 72)
  var pictures = List<Picture>(), taken_at = start - 2h
  for _ in 0..rng.below(14) {
    taken_at = match rng.below(8) {
      0 => later(edit rng, noon(odd_night) - 2h, 4)
      1 | 2 => later(edit rng, taken_at, 8 * dates.size)
      3 => later(edit rng, taken_at, 12)
      else => near(edit rng, taken_at + gap)
    }

    pictures.push(random_picture(edit rng, taken_at))
  }

  // None of a camera's pictures name their cards, or some of them, or all.
  named_halves = rng.below(3)
  var services = List<Service>(), left = start
  for _ in 0..1 + rng.below(4) {
    at = later(edit rng, left, 48 + 30 * dates.size)
    if rng.below(4) == 0 {
      handled_at = at - pick(edit rng, [0h, 1h, 3h, 24h])
      pictures.push(random_picture(edit rng, near(edit rng, handled_at)))
    }

    for edit picture in pictures {
      if picture.is_on(left, at) and rng.below(2) < named_halves { picture.card = at }
    }

    if rng.below(2) < named_halves {
      drift = pick(edit rng, [0m, 0m, 5m, 5m, 90m, 90m, 2h, 2h, 30h])
      dated = near(edit rng, pick(edit rng, [left - drift, at + drift]))
      pictures.push(Picture { ..random_picture(edit rng, dated), card: at })
    }

    found = if rng.below(3) == 0 { pick(edit rng, ["dead", "dead", "blocked"]) } else { "working" }
    miscount = if rng.below(8) == 0 { pick(edit rng, [-1, 1]) } else { 0 }
    taken = pictures.count(picture => picture.is_on(left, at))
    services.push(Service { at, found, pictures: max(0, taken + miscount) })
    left = at
  }

  site = pick(edit rng, ["creek", "ridge", "Ridge"])
  Camera { site, start, services, removed: rng.below(3) > 0, pictures }
}

// Each world's nights include one of these.
pub const odd_nights = [
  Date { year: 2024, month: 2, day: 29 },
  Date { year: 2025, month: 4, day: 5 },   // The clocks go back.
  Date { year: 2025, month: 9, day: 27 },  // The clocks go forward.
  Date { year: 2025, month: 12, day: 31 },
  Date { year: 2025, month: 7, day: 1 },
]

pub fn World.new(seed: u32) -> World {
  var rng = random.new(seed), cameras = List<Camera>()
  night_count = if rng.below(4) == 0 { 60 + rng.below(40) } else { 1 + rng.below(8) }
  odd_night = pick(edit rng, odd_nights)
  first = days_after(odd_night, -rng.below(night_count))
  dates = List.filled_by(night_count, i => days_after(first, i))
  gap = pick(edit rng, [0s, 90s, 30m, 6h, 30h])
  for _ in 0..4 { cameras.push(random_camera(edit rng, dates, odd_night, gap)) }
  var vague = List<Text>()
  for name in ["mustelid", "unknown"] {
    if rng.below(2) == 0 { vague.push(name) }
  }

  World { dates, gap, quorum: 1 + rng.below(3), vague, cameras }
}

// Returns a camera that worked throughout, and has this many bursts in each period.
fn World.steady_camera(self, edit rng: random.Rng, site: Str, bursts: [Int; 2]) -> Camera {
  var pictures = List<Picture>()
  for i, dates in [@earlier, @dates] {
    for _ in 0..bursts[i] {
      var at = noon(pick(edit rng, dates)) + pick(edit rng, [0h - @gap, 0h, 10h, 24h - @gap])
      for _ in 0..1 + rng.below(4) {
        pictures.push(random_picture(edit rng, near(edit rng, at)))
        at = at + pick(edit rng, [0h, @gap / 2, @gap])
      }
    }
  }

  end = noon(@dates[@dates.size - 1]) + 200h
  services = [Service { at: end, found: "working", pictures: pictures.size }]
  Camera { site, start: noon(@earlier[0]) - 48h, services, removed: true, pictures }
}

// Returns a working camera that comes and goes at one of the nights' midnights, or a second away.
fn visiting_camera(edit rng: random.Rng, site: Str, nights: [Date]) -> Camera {
  came = rng.below(nights.size)
  start = near(edit rng, midnight(nights[came]))
  end = near(edit rng, midnight(days_after(nights[came], 1 + rng.below(nights.size - came))))
  pictures = [random_picture(edit rng, start + 1h)]
  services = [Service { at: end, found: "working", pictures: 1 }]
  Camera { site, start, services, removed: true, pictures }
}

// Splits a world's nights into two periods, and adds enough sites to reach any verdict.
pub fn World.with_two_periods(seed: u32) -> World {
  var world = World(seed), rng = random.new(~seed)
  nights = [days_after(world.dates[0], -1)] + world.dates
  count = 1 + rng.below(nights.size / 2)
  world.earlier = copy nights[..count]
  world.dates = copy nights.last_items(count)
  bursts = pick(edit rng, [[0, 4], [4, 0], [1, 1], [3, 2]])
  for i in 0..rng.below(12) {
    camera = world.steady_camera(edit rng, "site {i}", bursts)
    world.cameras.push(camera)
  }

  for _ in 0..rng.below(6) {
    site = pick(edit rng, world.sites())
    world.cameras.push(visiting_camera(edit rng, site, nights))
  }

  world
}

fn days_after(date: Date, days: Int) -> Date { date.plus_days(days) else panic("it's near 2025") }

// An option that has its default is left out.
pub fn World.options(self) -> Text {
  gap = if @gap == 30m { "" } else { " --gap {@gap.seconds()}s" }
  quorum = if @quorum == 2 { "" } else { " --quorum {@quorum}" }
  vague = @vague.map(name => " --vague {name.upper_ascii()}").join("")
  against = if @earlier.is_empty() { "" } else { " --against {@earlier[0]}" }
  "--from {@dates[0]} --to {@dates[@dates.size - 1]}{against}{gap}{quorum}{vague}"
}

fn timestamp(edit rng: random.Rng, at: Moment) -> Text {
  hours = pick(edit rng, [0, 12, 13])
  "{zone.format("%Y-%m-%dT%H:%M:%S", at + 1h * hours)}+{hours.zero_pad(2)}:00"
}

// Returns servers that list this world's records in no order.
pub fn World.servers(self, seed: u32) -> Servers {
  var rng = random.new(seed)
  var servers = Servers { page_size: 5 + rng.below(40) }
  for i, camera in @cameras {
    var services = camera.services.map(service => {
      fake_servers.service(timestamp(edit rng, service.at), service.found, service.pictures)
    })

    rng.shuffle(edit services)
    start = timestamp(edit rng, camera.start)
    servers.deployments.push(
      fake_servers.deployment("d{i}", camera.site, start, services, camera.removed)
    )
    for j, picture in camera.pictures {
      id = "p{i}-{j}"
      card: Text? = if picture.card is some(came_out) {
        "\"{timestamp(edit rng, came_out)}\""
      } else if rng.below(2) == 0 {
        "null"
      } else {
        none
      }

      servers.pictures.push(fake_servers.picture(id, "d{i}", timestamp(edit rng, picture.at), card))
      for label in picture.labels {
        typed = label.species.replace("stoat", pick(edit rng, ["stoat", "Stoat", " STOAT "]))
        at = timestamp(edit rng, label.at)
        servers.labels.push(
          fake_servers.label(servers.labels.size, id, label.person, label.role, at, typed)
        )
      }
    }
  }

  rng.shuffle(edit servers.pictures)
  rng.shuffle(edit servers.labels)
  servers
}

// ## The rules

// Summer time is from the last Sunday in September to the first in April. In winter, New Zealand's
// noon is midnight in UTC.
fn noon(date: Date) -> Moment {
  sunday = days_after(days_after(date, 1).monday(), -1)
  is_summer = sunday.month < 4 or (sunday.month, sunday.day) >= (9, 24)
  date.start_of_day() - if is_summer { 1h } else { 0h }
}

// The clocks change in the small hours, so the evening is always twelve hours long.
fn midnight(evening: Date) -> Moment { noon(evening) + 12h }

// Returns "null" for a picture that isn't settled.
fn World.shows(self, picture: Picture) -> Text {
  answer = picture.winner(@quorum)
  if @vague.any(name => answer.contains(name)) { "null" } else { answer }
}

fn Picture.votes(self) -> List<Text> {
  var answers = Map<Text, Text>()
  for label in @labels.sorted_by(label => label.at) { answers[label.person] = label.species }
  answers.values().filter(vote => vote != "null")
}

fn Picture.winner(self, quorum: Int) -> Text {
  in_order = @labels.sorted_by(label => label.at)
  if in_order.last_where(label => label.role == "expert") is some(ruling) { return ruling.species }

  votes = @votes()
  for vote in votes {
    backers = votes.count(other => other == vote)
    if backers >= quorum and backers >= 2 * (votes.size - backers) { return vote }
  }

  "null"
}

fn Picture.is_on(self, went_in: Moment, came_out: Moment) -> Bool {
  if @card is none { went_in <= @at < came_out } else { @card == came_out }
}

fn Camera.is_left_out(self, picture: Picture) -> Bool {
  came_out = picture.card else return @state(picture.at) == "away"
  went_in = @services.last_where(service => service.at < came_out)?.at else @start
  went_in - picture.at > 2h or picture.at - came_out > 2h
}

fn Camera.state(self, at: Moment) -> Text {
  if at < @start { return "away" }
  var left = @start
  for service in @services {
    if at < service.at {
      on_card = @pictures.filter(picture => picture.is_on(left, service.at))
      is_alive = service.found == "working"
        or (service.found == "dead" and on_card.any(next => at < next.at < service.at - 24h))
      if not is_alive { return "dead" }
      if on_card.any(picture => picture.card is not none and @is_left_out(picture)) {
        return "unreviewed"
      }

      return if on_card.size != service.pictures { "unreviewed" } else { "working" }
    }

    left = service.at
  }

  if @removed { "away" } else { "unchecked" }
}

// A camera's state can only change at one of these times.
fn Camera.events(self) -> List<Moment> {
  [@start] + @services.map(service => service.at) + @pictures.map(picture => picture.at)
}

fn World.cell(self, site: Str, date: Date, species: Str) -> Text {
  cameras = @cameras.filter(camera => camera.site == site)
  (start, end) = (noon(date), noon(days_after(date, 1)))
  var sightings = Set<Moment>(), doubts = Set<Text>()
  for camera in cameras {
    for picture in camera.pictures {
      if camera.is_left_out(picture) { continue }
      shows = @shows(picture)
      if shows.contains(species) { sightings.add(picture.at) }
      if shows == "null" and start <= picture.at < end { doubts.add("unreviewed") }
    }
  }

  var visits = 0, is_seen = false
  for at in Set.of([start] + cameras.flat_map(camera => camera.events())) {
    if at < start or at >= end { continue }
    for camera in cameras { doubts.add(camera.state(at)) }
    if cameras.all(camera => camera.state(at) == "away") { doubts.add("no camera") }
    if sightings.has(at) {
      is_seen = true
      if not sightings.any(earlier => at - @gap <= earlier < at) { visits += 1 }
    }
  }

  for doubt in ["dead", "no camera", "unchecked", "unreviewed"] {
    if doubts.has(doubt) {
      return if is_seen { "seen ({doubt})" } else { "{doubt}" }
    }
  }

  if is_seen and visits == 0 { "continued" } else { "{visits}" }
}

// ## The files

fn World.sites(self) -> List<Text> { Set.of(@cameras.map(camera => camera.site)).keys().sorted() }

pub fn World.was_seen(self, species: Str) -> Bool {
  @cameras.any(camera => camera.pictures.any(picture => {
    not camera.is_left_out(picture) and @shows(picture).contains(species)
  }))
}

// Returns every site's cells for these dates.
pub fn World.cells(self, dates: [Date], species: Str) -> List<Text> {
  @sites().flat_map(site => dates.map(date => @cell(site, date, species)))
}

fn rate_columns(cells: [Text]) -> Text {
  counts = cells.filter_map(text => if text == "continued" { some(0) } else { text.to_int() })
  unreviewed = cells.count(text => text.contains("unreviewed"))
  rate = if counts.is_empty() {
    "NA"
  } else {
    hundredths = (100_000 * counts.sum() / counts.size + 5) / 10
    "{hundredths / 100}.{(hundredths % 100).zero_pad(2)}"
  }

  "{counts.sum()},{counts.size},{rate},{unreviewed},{cells.size - counts.size - unreviewed}"
}

// Returns the lines below each file's heading, by the file's name.
pub fn World.files(self, all_species: [Str]) -> Map<Text, List<Text>> {
  var files = Map<Text, List<Text>>()
  for name in ["rates", "rates-by-site", "rates-by-month"] { files[name] = [] }
  for species in all_species {
    for site in @sites() {
      cells = @dates.map(date => @cell(site, date, species))
      files.get_or_insert("nights-{species}", []).push("{site},{cells.join(",")}")
      files["rates-by-site"].push("{species},{site},{rate_columns(cells)}")
    }

    for month, dates in @dates.group_by(date => "{date.year}-{date.month.zero_pad(2)}") {
      cells = @cells(dates, species)
      files["rates-by-month"].push("{species},{month},{rate_columns(cells)}")
    }

    files["rates"].push("{species},{rate_columns(@cells(@dates, species))}")
  }

  files
}

// ## Detection histories

fn World.detection(self, site: Str, dates: [Date], species: Str) -> Text {
  (start, end) = (noon(dates[0]), noon(days_after(dates[dates.size - 1], 1)))
  for (_, picture) in @pictures_at(site) {
    if start <= picture.at < end and @shows(picture).contains(species) { return "1" }
  }

  if dates.all(date => @cell(site, date, species) == "0") { "0" } else { "NA" }
}

// Returns the lines of a species' detection history, with its heading.
pub fn World.history(self, species: Str, length: Size) -> List<Text> {
  var whole = List<List<Date>>(), partial = List<Date>()
  for date in @dates {
    partial.push(date)
    if partial.size == length { whole.push(replace(edit partial, [])) }
  }

  heading = "site," + whole.map(dates => "{dates[0]}").join(",")
  [heading] + @sites().map(site => {
    "{site}," + whole.map(dates => @detection(site, dates, species)).join(",")
  })
}

// ## Comparing two periods

// Returns the pictures that aren't left out, with their ids, by time and then id.
fn World.pictures_at(self, site: Str) -> List<(Text, Picture)> {
  var found = List<(Text, Picture)>()
  for i, camera in @cameras {
    for j, picture in camera.pictures {
      if camera.site == site and not camera.is_left_out(picture) {
        found.push(("p{i}-{j}", picture))
      }
    }
  }

  found.sorted_by(((id, picture)) => (picture.at, copy id))
}

pub fn World.unsettled_ids(self) -> List<Text> {
  @sites()
    .flat_map(site => @pictures_at(site))
    .filter(((_, picture)) => @shows(picture) == "null")
    .map(((id, _)) => copy id)
}

// Returns the earlier and the later night of each pair whose nights were both watched.
fn World.watched_pairs(self, site: Str) -> List<[Date; 2]> {
  var settled = World { ..self, cameras: @cameras.filter(camera => camera.site == site) }
  for edit camera in settled.cameras {
    for edit picture in camera.pictures {
      picture.labels = [Label { person: "eru", role: "expert", at: picture.at, species: "[]" }]
    }
  }

  List
    .filled_by(@dates.size, i => [@earlier[i], @dates[i]])
    .filter(pair => pair.all(date => settled.cell(site, date, "stoat") == "0"))
}

fn World.has_equal_cameras(self, site: Str, pair: [Date; 2]) -> Bool {
  counts = pair.map(date => {
    @cameras.count(camera => camera.site == site and camera.state(midnight(date)) != "away")
  })

  counts[0] == counts[1]
}

// Returns the earlier and the later nights of the pairs that count.
fn World.pairs(self, site: Str) -> (List<Date>, List<Date>) {
  counted = @watched_pairs(site).filter(pair => @has_equal_cameras(site, pair))
  (counted.map(pair => pair[0]), counted.map(pair => pair[1]))
}

// Returns how many pairs only fail for their numbers of cameras, at each site that has any.
pub fn World.unequal_pairs(self) -> List<Int> {
  @sites()
    .map(site => @watched_pairs(site).count(pair => not @has_equal_cameras(site, pair)))
    .filter(count => count > 0)
}

// This follows every way of settling the pictures, by its count so far and its latest sighting.
fn World.range(self, site: Str, dates: [Date], species: Str) -> List<Int> {
  var ways = Set<(Int, Moment)>()
  ways.add((0, Moment.epoch()))
  for (_, picture) in @pictures_at(site) {
    shows = @shows(picture)
    if shows != "null" and not shows.contains(species) { continue }
    counts = dates.any(date => noon(date) <= picture.at < noon(days_after(date, 1)))
    seen = ways.map(((visits, latest)) => {
      (if counts and picture.at - latest > @gap { visits + 1 } else { visits }, picture.at)
    })

    if shows != "null" { ways = Set() }
    ways.extend(seen)
  }

  totals = ways.map(((visits, _)) => visits).sorted()
  [totals[0], totals[totals.size - 1]]
}

fn change_of(numbers: [Int]) -> Text {
  [pairs, before_fewest, before_most, after_fewest, after_most] = numbers else panic("five numbers")
  if pairs == 0 { return "unpaired" }
  if after_most < before_fewest { return "fell" }
  if after_fewest > before_most { return "rose" }
  if Set.of(numbers[1..]).size == 1 { "same" } else { "open" }
}

// This tosses the coins in every way.
fn convinces(count: Int, coins: Int) -> Bool {
  tosses = List.filled_by(1 << coins, toss => u32(toss).count_ones())
  40 * tosses.count(heads => heads >= count) <= tosses.size
}

fn verdict_of(fell: Int, rose: Int, same: Int, open: Int) -> Text {
  coins = fell + rose + open
  if coins + same < 6 { return "too few sites" }
  if convinces(fell, coins) { return "rarer" }
  if convinces(rose, coins) { return "commoner" }
  if convinces(fell + open, coins) or convinces(rose + open, coins) { return "needs review" }
  "no clear change"
}

fn World.why(self, picture: Picture) -> Text {
  if picture.labels.any(label => label.role == "expert") { return "ruling" }
  if picture.winner(@quorum) != "null" { return "vague" }
  if picture.votes().size < @quorum { "too few" } else { "split" }
}

fn World.review_rows(self, site: Str) -> List<Text> {
  (before, after) = @pairs(site)
  @pictures_at(site)
    .filter(
      ((_, picture)) => @shows(picture) == "null" and (before + after).any(date => {
        noon(date) - @gap <= picture.at < noon(days_after(date, 1))
      })
    )
    .map(((id, picture)) => "{site},{id},{@why(picture)}")
}

fn joined(numbers: [Int]) -> Text { numbers.map(n => "{n}").join(",") }

// Returns the lines below each file's heading, by the file's name.
pub fn World.comparison(self, all_species: [Str]) -> Map<Text, List<Text>> {
  var by_site = List<Text>(), overall = List<Text>(), open_sites = Set<Text>()
  for species in all_species {
    var sums = [0; 5], changes = List<Text>()
    for site in @sites() {
      (before, after) = @pairs(site)
      numbers = [before.size] + @range(site, before, species) + @range(site, after, species)
      change = change_of(numbers)
      by_site.push("{species},{site},{joined(numbers)},{change}")
      for i, number in numbers { sums[i] += number }
      if change == "open" { open_sites.add(site) }
      changes.push(change)
    }

    counts = ["fell", "rose", "same", "open"].map(kind => changes.count(change => change == kind))
    verdict = verdict_of(counts[0], counts[1], counts[2], counts[3])
    overall.push("{species},{joined(sums)},{joined(counts)},{verdict}")
  }

  in_order = open_sites.keys().sorted_by(site => (@review_rows(site).size, copy site))
  review = in_order.flat_map(site => @review_rows(site))
  Map.of_pairs([("change-by-site", by_site), ("change", overall), ("review", review)])
}
