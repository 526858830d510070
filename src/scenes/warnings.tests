// Which warnings a run gives, in what words and in what order.
import json
import server/scenarios { Peers, run_command }
import ../fake_records {
  Camera, Label, Picture, Service, add_camera, add_label, agreed, camera_in, card_of, july, ruling,
  stoat, unlabeled, vote,
}
import ../fake_servers { Servers }
import ../main { five_nights, ridge_row, rows_of, saved_files, week, with_servers }
import ./sample { add_sample }

with scenarios, Peers = Servers {}

// Returns what a run prints for one warning.
pub fn warning(message: Str) -> Text { "nights: warning: {message}\n" }

pub fn unlisted_warning(labels: Str, id: Int, picture_id: Str) -> Text {
  warning(
    "ignored {labels} whose picture the camera server doesn't list: "
      + "the lowest id is {id}, for picture \"{picture_id}\""
  )
}

pub fn others_warning(names: Str) -> Text {
  warning("these settled names get no table, and are counted as other species: {names}")
}

pub fn unequal_warning(pairs: Str, sites: Str) -> Text {
  warning(
    "left out {pairs} of nights at {sites}, "
      + "for having different numbers of cameras at their midnights"
  )
}

pub fn left_over_warning(nights: Str) -> Text {
  warning("{nights} left over, too few for an occasion")
}

fn future_warning(labels: Str, id: Int) -> Text {
  warning(
    "{labels} dated more than 24 hours in the future, "
      + "and can't be corrected by a new label: the lowest id is {id}"
  )
}

const no_animal_warning =
  warning("no species gets a table, since no picture is settled as an animal")

// ## Their order

const muddled_run = "out --from 2026-07-01 --to 2026-07-05 --against 2025-07-01 --occasion 2"

// Returns the warnings about these records, which any run on them begins with.
fn add_muddled_records() -> Text {
  add_camera(camera_in(2025, [stoat(july(2, "22:00", 2025))]))
  add_camera(Camera { ..camera_in(2025), services: [Service { at: july(3, "00:00", 2025) }] })
  add_camera(camera_in(2026, [stoat(july(2, "22:00")), agreed(july(3, "22:00"), `["rat"]`)]))
  add_camera(Camera {
    ..camera_in(2026, site: "creek"),
    services: [Service { at: july(6, "14:00"), on_card: 1 }],
  })

  add_label(Label { ..vote("Q", "ana", `["stoat"]`), id: 99, at: july(30, "19:00", 2062) })

  future_warning("1 label is", 99)
    + unlisted_warning("1 label", 99, "Q")
    + warning(
      "deployment d4: pictures are missing from the card that went in at 2026-06-30T21:00:00Z: "
        + "the card had 1, and the server has 0"
    )
}

test "the warnings about the records come first, and then those about the tables" {
  about_records = add_muddled_records()
  with_servers(() => {
    outcome = run_command("{muddled_run} --species stoat --species weka")
    expect outcome.exit_code == 0
    expect rows_of("change").has("stoat,4,1,1,1,1,0,0,1,0,too few sites")
    expect outcome.stderr
      == about_records
        + warning(`no settled picture shows "weka"`)
        + left_over_warning("1 night was")
        + others_warning(`"rat"`)
        + unequal_warning("1 pair", "1 site")
  })
}

test "a run in which no species gets a table still gives the other warnings" {
  about_records = add_muddled_records()
  with_servers(() => {
    outcome = run_command("{muddled_run} --vague stoat --vague rat")
    expect outcome.exit_code == 0
    names = ["change-by-site", "change", "rates-by-month", "rates-by-site", "rates", "review"]
    expect saved_files().keys() == names.map(name => "{name}.csv")
    expect names.all(name => rows_of(name).is_empty())
    expect outcome.stderr
      == about_records
        + left_over_warning("1 night was")
        + no_animal_warning
        + unequal_warning("1 pair", "1 site")
  })
}

// ## Labels from the future

test "labels from the future still count, and get one warning between them" {
  add_camera(Camera { pictures: [stoat(july(2, "22:00"))] })
  for (id, picture_id) in [(100, "p0"), (20, "unlisted"), (30, "p0")] {
    at = "{Clock.now() + 25h + 1h * id}"
    add_label(Label { ..vote(picture_id, "v0", `["rat"]`), id, at })
  }

  with_servers(() => {
    outcome = run_command("out --from 2026-07-01 --to 2026-07-02 --species stoat")
    expect outcome.exit_code == 0 and ridge_row("stoat") == "ridge,0,unreviewed"
    expect outcome.stderr
      == future_warning("3 labels are", 20)
        + unlisted_warning("1 label", 20, "unlisted")
        + warning(`no settled picture shows "stoat"`)
  })
}

test "the future is measured from when the run began, however long its download takes" {
  Peers.labels_delay = 29s
  (ahead, is_warned) = each((24h - 1m, false), (24h + 1m, true))
  add_sample()
  add_label(Label { ..vote("p0", "ana", `["stoat"]`), at: "{Clock.now() + ahead}" })
  with_servers(() => expect run_command(week).stderr.contains("future") == is_warned)
}

// ## Mistyped names and ids

test "the settled names that get no table are listed, since they may be misspelt" {
  add_camera(camera_in(2026, [
    stoat(july(2, "22:00")),
    agreed(july(3, "22:00"), `["Mustelid"]`),
    unlabeled("ruled", july(4, "22:00")),
  ]))
  add_label(ruling("ruled", `["stoats"]`))
  (options, cell, stderr): (Str, Str, Text) = each(
    ("--species stoat --vague mustelids", "0", others_warning(`"mustelid", "stoats"`)),
    ("--species stoat --vague mustelid", "unreviewed", others_warning(`"stoats"`)),
    ("--vague mustelids", "0", ""),
  )
  with_servers(() => {
    expect run_command("out --from 2026-07-01 --to 2026-07-05 {options}").stderr == stderr
    expect ridge_row("stoat") == "ridge,0,1,{cell},0,0"
  })
}

type OneOfFour = Int where 0 <= it < 4
type OneOfSix = Int where 0 <= it < 6

test "whichever species are asked for, each settled name has either a table or a warning" (
  settled: [OneOfFour; 3],
  asked: [OneOfFour; 2],
  day: OneOfSix,
) {
  names: List<Str> = ["stoat", "stoats", "sto", "kererū"]
  add_camera(Camera {
    services: [Service { at: july(20, "14:00") }],
    pictures: [agreed(july(1 + 3 * day, "22:00"), json.encode(settled.map(i => copy names[i])))],
  })

  options = asked.map(i => "--species {names[i].upper_ascii()}").join(" ")
  with_servers(() => {
    outcome = run_command("out --from 2026-07-02 --to 2026-07-05 {options}")
    listed = outcome.stderr.lines().first_where(line => line.contains("other species")) else ""
    for i, name in names {
      expect listed.contains("\"{name}\"") == (settled.has(i) and ridge_row(name) is none)
    }
  })
}

test "labels for pictures that aren't listed get one warning between them" {
  add_camera(camera_in(2026, [
    stoat(july(2, "22:00")),
    agreed(july(4, "22:00"), `["rat"]`, id: "q"),
  ]))
  add_label(Label { ..vote("A", "ana", "[]"), id: 10 })

  // The server sends this one twice.
  for _ in 0..2 { add_label(Label { ..ruling("Q", `["stoat"]`), id: 9 }) }
  with_servers(() => {
    expect run_command(five_nights).stderr
      == unlisted_warning("2 labels", 9, "Q") + others_warning(`"rat"`)
    expect ridge_row("stoat") == "ridge,0,1,0,0,0"
  })
}

test "if no label's picture is listed, a second warning says why there's no table" {
  add_camera(Camera { pictures: [unlabeled("P0", july(2, "22:00"))] })
  for person in ["ana", "ben"] { add_label(vote("p0", person, `["stoat"]`)) }
  with_servers(() => {
    outcome = run_command(week)
    expect outcome.exit_code == 0 and ridge_row("stoat") is none
    expect outcome.stderr == unlisted_warning("2 labels", 0, "p0") + no_animal_warning
  })
}

test "whatever the labels are for, none is ignored without a warning, and nor is an empty run" (
  given: List<(u8, OneOfSix, OneOfFour)>,
  is_asked: Bool,
) {
  // The server lists just the first three. The second and the third are left out for their dates.
  ids: List<Str> = ["p", "early", "misdated", "P", "p ", ""]
  add_camera(Camera {
    services: [Service { at: july(6, "14:00"), on_card: 2 }],
    pictures: [
      unlabeled("p", july(2, "22:00")),
      unlabeled("early", july(1, "08:00")),
      Picture { id: "misdated", at: july(9, "22:00"), card: card_of(6) },
    ],
  })

  answers: List<Str> = [`["stoat"]`, `["mustelid"]`, "[]", "null"]
  by_id = Map.of(given, ((id, target, answer)) => (Int(id), (target, answer)))
  for id, (target, answer) in by_id {
    role = if id % 2 == 0 { "expert" } else { "volunteer" }
    add_label(Label { id, picture: ids[target], person: "eru", role, species: answers[answer] })
  }

  unlisted = by_id.keys().filter(id => by_id[id].0 >= 3)
  with_servers(() => {
    outcome = run_command("{if is_asked { five_nights } else { week }} --vague mustelid")
    expect outcome.stderr.count("doesn't list") == min(1, unlisted.size)
    if unlisted.min() is some(lowest) {
      count = unlisted.size.with_noun("label", "labels")
      expect outcome.stderr.contains(unlisted_warning(count, lowest, ids[by_id[lowest].0]))
    }

    expect outcome.stderr.contains(no_animal_warning) == rows_of("rates").is_empty()
  })
}
