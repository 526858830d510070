// Detection histories, by --occasion.
import codec
import json
import sha256
import server/scenarios { Peers, read_file, run_command }
import ../fake_records {
  Camera, Picture, Service, add_camera, add_label, agreed, card_of, july, ruling, stoat,
}
import ../fake_servers { Servers }
import ../main { rows_of, week, with_servers }
import ./comparisons { add_site, stoats, two_years }
import ./sample { add_sample }
import ./warnings { left_over_warning }

with scenarios, Peers = Servers {}

const stoat_week = "{week} --species stoat"

const all_week = Camera { services: [Service { at: july(8, "14:00") }] }

// Ridge is watched all week, and has these pictures. Creek's camera left in June.
fn add_two_sites(pictures: [Picture]) {
  add_camera(Camera { ..all_week, is_removed: true, pictures })
  add_camera(Camera {
    site: "creek",
    start: "2026-06-01T09:00:00+12:00",
    services: [Service { at: "2026-06-20T14:00:00+12:00" }],
    is_removed: true,
  })
}

// Runs the command on that week, and returns the last site's history.
fn ridge_history(options: Str = "--occasion 3") -> Text {
  expect run_command("{stoat_week} {options}").exit_code == 0
  rows_of("detections-stoat").last() else panic("there's no site")
}

test "a history has a row for each site, and a column for each whole occasion" {
  add_two_sites(stoats(2026, [2, 3]))
  with_servers(() => {
    outcome = run_command("{stoat_week} --occasion 3")
    expect outcome.exit_code == 0
    expect outcome.stderr == left_over_warning("1 night was")
    expect read_file("out/detections-stoat.csv")
      == "\u{feff}site,2026-07-01,2026-07-04\ncreek,NA,NA\nridge,1,0\n"
  })
}

test "occasions meet at noon, and a visit that crosses it is a detection in both" {
  (times, row): (List<Str>, Str) =
    each((["11:59"], "ridge,1,0"), (["12:00"], "ridge,0,1"), (["11:50", "12:10"], "ridge,1,1"))
  add_two_sites(times.map(at => stoat(july(4, at))))
  with_servers(() => {
    expect ridge_history() == row
    expect rows_of("rates")[0].starts_with("stoat,1,")
  })
}

test "the nights that are left over are in no occasion, and get a warning" {
  (length, row, spare) = each(
    (3, "ridge,0,0", "1 night was"),
    (4, "ridge,0", "3 nights were"),
    (7, "ridge,1", ""),
    (1, "ridge,0,0,0,0,0,0,1", ""),
  )
  add_two_sites(stoats(2026, [7]))
  with_servers(() => {
    expect run_command("{stoat_week} --occasion {length}").stderr
      == if spare == "" { "" } else { left_over_warning(spare) }
    expect rows_of("detections-stoat")[1] == row
  })
}

test "a history follows the experts' rulings" {
  pictures = [stoat(july(2, "22:00")), agreed(july(5, "22:00"), `["rat"]`)]
  add_camera(Camera { ..all_week, is_removed: true, pictures })
  add_label(ruling("p0", `["rat"]`))
  add_label(ruling("p1", `["stoat"]`))
  with_servers(() => expect ridge_history() == "ridge,0,1")
}

test "an occasion isn't an absence if one of its nights wasn't watched, but can be a detection" {
  // The camera is only in doubt for a few hours on the night of the 2nd.
  (found, on_card) = each(("dead", 0), ("blocked", 0), ("working", 1))
  (species, row) = each((`["rat"]`, "ridge,NA,0"), (`["stoat"]`, "ridge,1,0"))
  add_camera(Camera {
    services: [
      Service { at: july(2, "14:00"), on_card: 0 },
      Service { at: july(2, "18:00"), found, on_card },
      Service { at: july(8, "14:00"), on_card: 1 },
    ],
    pictures: [agreed(july(2, "22:00"), species)],
  })

  with_servers(() => expect ridge_history() == row)
}

test "nor is it one if its camera was removed or left unchecked partway through" {
  add_camera(Camera { services: [Service { at: july(7, "11:59") }], is_removed: each(false, true) })
  with_servers(() => expect ridge_history() == "ridge,0,NA")
}

test "nor if one of its pictures is unlabeled or vague" {
  at = july(6, "22:00")
  add_camera(Camera { ..all_week, pictures: [each(agreed(at, `["mustelid"]`), Picture { at })] })
  with_servers(() => expect ridge_history("--occasion 3 --vague mustelid") == "ridge,0,NA")
}

test "a picture that's left out for its date isn't a detection" {
  // Without a card it's from before the camera came. With one, that card's clock was wrong.
  (card, row): (Text?, Str) = each((none, "ridge,0,0"), (some(card_of(8)), "ridge,0,NA"))
  add_camera(all_week)
  add_camera(Camera {
    start: july(5, "09:00"),
    services: [Service { at: july(8, "14:00"), on_card: if card is none { 0 } else { 1 } }],
    is_removed: true,
    pictures: [agreed(july(2, "22:00"), `["stoat"]`, card: card)],
  })

  with_servers(() => expect ridge_history() == row)
}

test "histories change nothing else that's saved or printed, and ignore an earlier period" {
  add_site("ridge", stoats(2025, [1, 2, 4]), stoats(2026, [2]))
  with_servers(() => {
    plain = run_command(two_years.replace("out", "plain"))
    outcome = run_command("{two_years} --occasion 2")
    expect outcome.exit_code == 0 and outcome.stdout == plain.stdout
    expect outcome.stderr.lines().size == 1
    for name in [
      "nights-stoat", "rates", "rates-by-site", "rates-by-month", "change-by-site", "change",
      "review",
    ] {
      expect read_file("out/{name}.csv") == read_file("plain/{name}.csv")
    }

    expect read_file("out/detections-stoat.csv")
      == "\u{feff}site,2026-07-01,2026-07-03\nridge,1,0\n"
    expect read_file("plain/detections-stoat.csv") is none
  })
}

test "a name that just fits a night table's file is cut for its history" {
  name = "a".repeat(each(240, 241, 244))
  add_sample()
  add_label(ruling("p5", json.encode([name])))
  with_servers(() => {
    expect run_command("{week} --occasion 7").exit_code == 0
    expect rows_of("nights-{name}").size == 1
    tag = codec.hex(sha256.sha256(name)[..8])
    cut = if name.size > 240 { "{name[..223]}+{tag}" } else { name }
    expect rows_of("detections-{cut}") == ["ridge,1"]
  })
}
