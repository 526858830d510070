// These tests run the real main against two fake servers, on a simulated machine.
import codec
import json
import random
import server/scenarios {
  CommandResult, Peers, checkpoint, peer_address, read_file, run_command, set_peer, write_file,
}
import sha256
import ./fake_servers { Servers, deployment, label, picture, service }
import ./model
import ./scenes/comparisons { two_years }
import ./scenes/warnings { others_warning, unequal_warning }

with scenarios

fn july(day: Int, clock_time: Str) -> Text { "2026-07-{day.zero_pad(2)}T{clock_time}:00+12:00" }

// One camera, which is put out on the 1st and found dead on the 7th.
fn ridge_camera(on_card: Int) -> Text {
  deployment("d1", "ridge", july(1, "09:00"), [service(july(7, "10:00"), "dead", on_card)], true)
}

fn sample_servers() -> Servers {
  var servers = Servers { deployments: [ridge_camera(on_card: 6)] }

  // The stoat's visit crosses both midnight and a page boundary.
  times = [july(1, "23:40"), july(1, "23:55"), july(2, "00:10"), july(2, "21:00")]
  for i, at in times[..] + [july(3, "22:00"), july(5, "15:00")] {
    servers.pictures.push(picture("p{i}", "d1", at))
  }

  given: List<(Str, Str, Str)> = [
    ("p0", "ana", `["stoat"]`),
    ("p0", "ben", `["Stoat"]`),
    ("p1", "ana", `["rat"]`),
    ("p1", "ben", `["stoat"]`),
    ("p1", "ana", `["stoat"]`),
    ("p2", "ana", `["stoat"]`),
    ("p2", "ben", `["stoat"]`),
    ("p3", "eru", `["rat"]`),
    ("p3", "ana", `["stoat"]`),
    ("p3", "ben", `["stoat"]`),
    ("p4", "ana", "[]"),
    ("p5", "ana", "[]"),
    ("p5", "ben", "[]"),
  ]
  for id, (picture_id, person, species) in given {
    role = if person == "eru" { "expert" } else { "volunteer" }
    servers.labels.push(label(id, picture_id, person, role, july(10 + id, "19:00"), species))
  }

  servers
}

with Peers = sample_servers()

pub fn with_servers(scene: fn()) {
  variables: [Str] = [
    "CAMERAS_URL={peer_address("cameras")}",
    "LABELS_URL={peer_address("labels")}",
  ]
  scenarios.run(main, autostart: false, settings: variables, scene)
}

// Returns the text of every file in the folder, in the order of their names.
pub fn saved_files(folder: Str = "out") -> Map<Text, Text> {
  paths = scenarios.main_host().edit_disk(disk => disk.files.keys())
  var files = Map<Text, Text>()
  for path in paths.sorted() {
    name = path.strip_prefix("{folder}/") else continue
    files[name] = read_file(path) else panic("{path} was listed")
  }

  files
}

// Returns the lines below a table's headings.
pub fn rows_of(name: Str, folder: Str = "out") -> List<Text> {
  text = read_file("{folder}/{name}.csv") else panic("{name} wasn't saved")
  text.lines()[1..].map(line => copy line)
}

// Returns the fields of each row of one of the tables in a folder.
pub fn fields_of(name: Str, folder: Str = "out") -> List<List<Text>> {
  rows_of(name, folder).map(row => row.split(',').map(field => copy field))
}

// Runs the command with no server's address set, so one whose options are right is refused for
// CAMERAS_URL.
pub fn expect_refusal(arguments: Str, message: Str) {
  scenarios.run(main, autostart: false, () => {
    outcome = run_command(arguments)
    expect outcome.exit_code == 2 and outcome.stdout == "" and outcome.stderr.contains(message)
  })
}

pub const week = "out --from 2026-07-01 --to 2026-07-07"
pub const five_nights = "out --from 2026-07-01 --to 2026-07-05 --species stoat"

pub fn ridge_row(species: Str) -> Text? {
  table_text = try read_file("out/nights-{species}.csv")
  copy table_text.lines()[1]
}

// Adds an expert's ruling on a picture that had shown no animal.
fn add_ruling(names: List<Text>) {
  Peers.labels.push(label(99, "p5", "eru", "expert", july(30, "19:00"), json.encode(names)))
}

// Replaces the sample with one camera, which is put out on the 1st and has no pictures yet.
fn start_over(services: [Text], removed: Bool = false) {
  Peers.deployments = [deployment("d1", "ridge", july(1, "09:00"), services, removed)]
  Peers.pictures = []
  Peers.labels = []
}

// Adds a picture from that camera, which two volunteers agree on.
fn add_agreed(at: Str, species: Str, card: Text? = none) {
  id = "p{Peers.pictures.size}"
  Peers.pictures.push(picture(id, "d1", at, card))
  for person in ["ana", "ben"] {
    Peers.labels.push(label(Peers.labels.size, id, person, "volunteer", july(30, "19:00"), species))
  }
}

// Returns the JSON that names the card which came out at 14:00 on that day.
fn card_of(day: Int) -> Text { json.quote(july(day, "14:00")) }

fn in_july(year: Int, day: Int, clock_time: Str) -> Text {
  july(day, clock_time).replace("2026", "{year}")
}

type Shot { id: Text, at: Text, answers: List<Text> }

fn stoat(year: Int, day: Int, clock_time: Str = "22:00") -> Shot {
  at = in_july(year, day, clock_time)
  Shot { id: at, at, answers: [`["stoat"]`, `["stoat"]`] }
}

fn unlabeled(id: Str, year: Int, day: Int, clock_time: Str) -> Shot {
  Shot { id, at: in_july(year, day, clock_time), answers: [] }
}

// When a camera was put out and removed, and how it was found then.
type Stay { start: Text, end: Text, found: Text = "working" }

fn whole_stay(year: Int) -> Stay {
  Stay { start: in_july(year, 1, "09:00"), end: in_july(year, 6, "14:00") }
}

// Each answer is from a different volunteer.
fn add_camera(id: Str, site: Str, stay: Stay, shots: [Shot]) {
  services = [service(stay.end, stay.found, shots.size)]
  Peers.deployments.push(deployment(id, site, stay.start, services, true))
  for shot in shots {
    Peers.pictures.push(picture(shot.id, id, shot.at))
    for i, answer in shot.answers {
      Peers.labels.push(
        label(Peers.labels.size, shot.id, "v{i}", "volunteer", july(30, "19:00"), answer)
      )
    }
  }
}

// Gives the site a camera from the 1st to the 6th of July in each year.
fn add_site(site: Str, shots: [Shot]) {
  for year in [2025, 2026] {
    taken = shots.filter(shot => shot.at.starts_with("{year}"))
    add_camera("{site} {year}", site, whole_stay(year), taken)
  }
}

fn clear_servers() {
  Peers.deployments = []
  Peers.pictures = []
  Peers.labels = []
}

fn only_ridge(shots: [Shot]) {
  clear_servers()
  add_site("ridge", shots)
}

fn three_stoats_then_one() {
  only_ridge([stoat(2025, 1), stoat(2025, 2), stoat(2025, 4), stoat(2026, 2)])
}

// ## Detection histories

const stoat_week = "{week} --species stoat"

// Ridge is watched all week, and has a stoat at each of these times. Creek's camera left in June.
fn stoats_at(times: [Text]) {
  start_over([service(july(8, "14:00"), "working", times.size)], removed: true)
  for at in times { add_agreed(at, `["stoat"]`) }
  services = [service("2026-06-20T14:00:00+12:00", "working", 0)]
  Peers.deployments.push(deployment("d2", "creek", "2026-06-01T09:00:00+12:00", services, true))
}

// Runs the command on that week, and returns the last site's history.
fn ridge_history(options: Str = "--occasion 3") -> Text {
  expect run_command("{stoat_week} {options}").exit_code == 0
  rows_of("detections-stoat").last() else panic("there's no site")
}

test "a history has a row for each site, and a column for each whole occasion" {
  stoats_at([july(2, "22:00"), july(3, "22:00")])
  with_servers(() => {
    outcome = run_command("{stoat_week} --occasion 3")
    expect outcome.exit_code == 0
    expect outcome.stderr == "nights: warning: 1 night was left over, too few for an occasion\n"
    expect read_file("out/detections-stoat.csv")
      == "\u{feff}site,2026-07-01,2026-07-04\ncreek,NA,NA\nridge,1,0\n"
  })
}

test "occasions meet at noon, and a visit that crosses it is a detection in both" {
  (times, row): (List<Str>, Str) =
    each((["11:59"], "ridge,1,0"), (["12:00"], "ridge,0,1"), (["11:50", "12:10"], "ridge,1,1"))
  stoats_at(times.map(at => july(4, at)))
  with_servers(() => {
    expect ridge_history() == row
    expect rows_of("rates")[0].starts_with("stoat,1,")
  })
}

test "the nights that are left over are in no occasion, and get a warning" {
  (length, row, spare) = each(
    (3, "ridge,0,0", "1 night was"),
    (4, "ridge,0", "3 nights were"),
    (7, "ridge,1", ""),
    (1, "ridge,0,0,0,0,0,0,1", ""),
  )
  stoats_at([july(7, "22:00")])
  with_servers(() => {
    warning = "nights: warning: {spare} left over, too few for an occasion\n"
    expect run_command("{stoat_week} --occasion {length}").stderr
      == if spare == "" { "" } else { warning }
    expect rows_of("detections-stoat")[1] == row
  })
}

test "a history follows the experts' rulings" {
  start_over([service(july(8, "14:00"), "working", 2)], removed: true)
  add_agreed(july(2, "22:00"), `["stoat"]`)
  add_agreed(july(5, "22:00"), `["rat"]`)
  Peers.labels.push(label(98, "p0", "eru", "expert", july(31, "19:00"), `["rat"]`))
  Peers.labels.push(label(99, "p1", "eru", "expert", july(31, "19:00"), `["stoat"]`))
  with_servers(() => expect ridge_history() == "ridge,0,1")
}

test "an occasion isn't an absence if one of its nights wasn't watched, but can be a detection" {
  // The camera is only in doubt for a few hours on the night of the 2nd.
  (found, on_card) = each(("dead", 0), ("blocked", 0), ("working", 1))
  (species, row) = each((`["rat"]`, "ridge,NA,0"), (`["stoat"]`, "ridge,1,0"))
  start_over([
    service(july(2, "14:00"), "working", 0),
    service(july(2, "18:00"), found, on_card),
    service(july(8, "14:00"), "working", 1),
  ])
  add_agreed(july(2, "22:00"), species)
  with_servers(() => expect ridge_history() == row)
}

test "nor is it one if its camera was removed or left unchecked partway through" {
  start_over([service(july(7, "11:59"), "working", 0)], removed: each(false, true))
  with_servers(() => expect ridge_history() == "ridge,0,NA")
}

test "nor if one of its pictures is unlabeled or vague" {
  start_over([service(july(8, "14:00"), "working", 1)])
  add_agreed(july(6, "22:00"), `["mustelid"]`)
  if each(false, true) { Peers.labels = [] }
  with_servers(() => expect ridge_history("--occasion 3 --vague mustelid") == "ridge,0,NA")
}

test "a picture that's left out for its date isn't a detection" {
  // Without a card it's from before the camera came. With one, that card's clock was wrong.
  (card, row): (Text?, Str) = each((none, "ridge,0,0"), (some(card_of(8)), "ridge,0,NA"))
  start_over([service(july(8, "14:00"), "working", 0)])
  services = [service(july(8, "14:00"), "working", if card is none { 0 } else { 1 })]
  Peers.deployments[0] = Peers.deployments[0].replace("d1", "d2")
  Peers.deployments.push(deployment("d1", "ridge", july(5, "09:00"), services, true))
  add_agreed(july(2, "22:00"), `["stoat"]`, card)
  with_servers(() => expect ridge_history() == row)
}

test "histories change nothing else that's saved or printed, and ignore an earlier period" {
  three_stoats_then_one()
  with_servers(() => {
    plain = run_command(two_years.replace("out", "plain"))
    outcome = run_command("{two_years} --occasion 2")
    expect outcome.exit_code == 0 and outcome.stdout == plain.stdout
    expect outcome.stderr.lines().size == 1
    for name in [
      "nights-stoat", "rates", "rates-by-site", "rates-by-month", "change-by-site", "change",
      "review",
    ] {
      expect read_file("out/{name}.csv") == read_file("plain/{name}.csv")
    }

    expect read_file("out/detections-stoat.csv")
      == "\u{feff}site,2026-07-01,2026-07-03\nridge,1,0\n"
    expect read_file("plain/detections-stoat.csv") is none
  })
}

test "a name that just fits a night table's file is cut for its history" {
  name = "a".repeat(each(240, 241, 244))
  add_ruling([name])
  with_servers(() => {
    expect run_command("{week} --occasion 7").exit_code == 0
    expect rows_of("nights-{name}").size == 1
    tag = codec.hex(sha256.sha256(name)[..8])
    cut = if name.size > 240 { "{name[..223]}+{tag}" } else { name }
    expect rows_of("detections-{cut}") == ["ridge,1"]
  })
}

// ## Against the model

test "the tables and rates match a plain model" (seed: u32) {
  set_time_limit(120s)
  world = model.World(seed)
  with Peers = world.servers(seed) {
    with_servers(() => {
      all_species: List<Str> = ["mustelid", "rat", "stoat", "unknown", "weka"]
      is_asked = each(false, true)
      asked = if is_asked {
        "--species weka --species Stoat --species rat --species RAT"
      } else {
        ""
      }

      outcome = run_command("out {world.options()} {asked}")
      expect outcome.exit_code == 0

      reported = all_species.filter(species => {
        if is_asked { species is "rat" | "stoat" | "weka" } else { world.was_seen(species) }
      })

      expect all_species.filter(species => read_file("out/nights-{species}.csv") is not none)
        == reported
      for name, rows in world.files(reported) { expect rows_of(name) == rows }

      others = all_species.filter(species => world.was_seen(species) and not reported.has(species))
      warning = others_warning(others.map(name => "\"{name}\"").join(", "))
      expect outcome.stderr.count("other species") == min(1, others.size)
      expect others.is_empty() or outcome.stderr.contains(warning)
    })
  }
}

test "a comparison matches a plain model" (seed: u32) {
  set_time_limit(120s)
  world = model.World.with_two_periods(seed)
  with Peers = world.servers(seed) {
    with_servers(() => {
      outcome = run_command("out {world.options()} --species stoat --species rat")
      expect outcome.exit_code == 0
      for name, rows in world.comparison(["rat", "stoat"]) { expect rows_of(name) == rows }
      for name, rows in world.files(["rat", "stoat"]) { expect rows_of(name) == rows }

      lost = world.unequal_pairs()
      warning =
        unequal_warning(lost.sum().with_noun("pair", "pairs"), lost.size.with_noun("site", "sites"))
      expect outcome.stderr.count("numbers of cameras") == min(1, lost.size)
      expect lost.is_empty() or outcome.stderr.contains(warning)
    })
  }
}

test "detection histories match a plain model" (seed: u32) {
  set_time_limit(120s)
  world = if seed % 4 == 0 { model.World.with_two_periods(seed) } else { model.World(seed) }
  var rng = random.new(seed)
  length = 1 + rng.below(min(world.dates.size, each(4, 100)))
  with Peers = world.servers(seed) {
    with_servers(() => {
      outcome = run_command("out {world.options()} --occasion {length}")
      expect outcome.exit_code == 0
      expect outcome.stderr.count("left over") == min(1, world.dates.size % length)
      for species in ["mustelid", "rat", "stoat", "unknown", "weka"] {
        saved = read_file("out/detections-{species}.csv")
        if world.was_seen(species) {
          expect saved == "\u{feff}{world.history(species, length).join("\n")}\n"
        } else {
          expect saved is none
        }
      }
    })
  }
}

test "the model's comparisons have every verdict, change and reason" {
  set_time_limit(120s)
  var endings = Set<Text>()
  for seed in 0..100 {
    for _, rows in model.World.with_two_periods(u32(seed)).comparison(["stoat"]) {
      for row in rows { endings.add(row.cut_last(',').1 else "") }
    }
  }

  expect endings.keys().sorted().join(", ")
    == "commoner, fell, needs review, no clear change, open, rarer, rose, ruling, same, split, "
      + "too few, too few sites, unpaired, vague"
}

fn rule_on(ids: [Text], edit rng: random.Rng) {
  answers: List<Str> = [`["stoat"]`, `["rat"]`, `["rat","stoat"]`, "[]"]
  for id in ids {
    answer = answers[rng.below(answers.size)]
    Peers.labels.push(label(Peers.labels.size, id, "eru", "expert", july(30, "19:00"), answer))
  }
}

// This knows none of the program's rules, and only compares two runs.
test "settling pictures only narrows a comparison, and review.csv is enough to close it" (
  seed: u32,
) {
  set_time_limit(120s)
  world = model.World.with_two_periods(seed)
  options = "{world.options()} --species stoat --species rat"
  with Peers = world.servers(seed) {
    with_servers(() => {
      expect run_command("first {options}").exit_code == 0

      var rng = random.new(seed)
      follows_list = each(false, true)
      ids = if follows_list {
        fields_of("review", "first").map(row => row[1])
      } else {
        world.unsettled_ids().filter(_ => rng.below(3) > 0)
      }

      rule_on(ids, edit rng)
      expect run_command("second {options}").exit_code == 0

      sites_after = fields_of("change-by-site", "second")
      for i, was in fields_of("change-by-site", "first") {
        now = sites_after[i]
        expect now[..3] == was[..3]
        for column in [3, 5] {
          nested = [was[column], now[column], now[column + 1], was[column + 1]]
          expect nested.map(text => text.to_int() else panic("it's a count")).is_sorted()
        }

        expect was[7] == "open" or now[7] == was[7]
        expect not (follows_list and now[7] == "open")
      }

      verdicts_after = fields_of("change", "second")
      for i, was in fields_of("change", "first") {
        expect was[10] == "needs review" or verdicts_after[i][10] == was[10]
      }
    })
  }
}

test "the model's worlds have every kind of cell, even as the clocks or the year change" {
  set_time_limit(120s)
  worlds = List.filled_by(1000, seed => model.World(u32(seed)))
  for night in model.odd_nights {
    cells = worlds
      .filter(world => world.dates.has(night))
      .flat_map(world => world.cells([night], "stoat"))
    for kind in [
      "0", "2", "continued", "dead", "no camera", "unchecked", "unreviewed", "seen (dead)",
    ] {
      expect cells.has(kind)
    }
  }
}
