// Which warnings a run gives, in what words and in what order.
import server/scenarios { Peers, run_command }
import ../fake_records {
  Camera, Label, Service, add_camera, add_label, agreed, camera_in, july, stoat, vote,
}
import ../fake_servers { Servers }
import ../main { rows_of, saved_files, with_servers }

with scenarios, Peers = Servers {}

// Returns what a run prints for one warning.
pub fn warning(message: Str) -> Text { "nights: warning: {message}\n" }

pub fn unlisted_warning(labels: Str, id: Int, picture_id: Str) -> Text {
  warning(
    "ignored {labels} whose picture the camera server doesn't list: "
      + "the lowest id is {id}, for picture \"{picture_id}\""
  )
}

pub fn others_warning(names: Str) -> Text {
  warning("these settled names get no table, and are counted as other species: {names}")
}

pub fn unequal_warning(pairs: Str, sites: Str) -> Text {
  warning(
    "left out {pairs} of nights at {sites}, "
      + "for having different numbers of cameras at their midnights"
  )
}

pub fn left_over_warning(nights: Str) -> Text {
  warning("{nights} left over, too few for an occasion")
}

fn future_warning(labels: Str, id: Int) -> Text {
  warning(
    "{labels} dated more than 24 hours in the future, "
      + "and can't be corrected by a new label: the lowest id is {id}"
  )
}

const no_animal_warning =
  warning("no species gets a table, since no picture is settled as an animal")

// ## Their order

const muddled_run = "out --from 2026-07-01 --to 2026-07-05 --against 2025-07-01 --occasion 2"

// Returns the warnings about these records, which any run on them begins with.
fn add_muddled_records() -> Text {
  add_camera(camera_in(2025, [stoat(july(2, "22:00", 2025))]))
  add_camera(Camera { ..camera_in(2025), services: [Service { at: july(3, "00:00", 2025) }] })
  add_camera(camera_in(2026, [stoat(july(2, "22:00")), agreed(july(3, "22:00"), `["rat"]`)]))
  add_camera(Camera {
    ..camera_in(2026, site: "creek"),
    services: [Service { at: july(6, "14:00"), on_card: 1 }],
  })

  add_label(Label { ..vote("Q", "ana", `["stoat"]`), id: 99, at: july(30, "19:00", 2062) })

  future_warning("1 label is", 99)
    + unlisted_warning("1 label", 99, "Q")
    + warning(
      "deployment d4: pictures are missing from the card that went in at 2026-06-30T21:00:00Z: "
        + "the card had 1, and the server has 0"
    )
}

test "the warnings about the records come first, and then those about the tables" {
  about_records = add_muddled_records()
  with_servers(() => {
    outcome = run_command("{muddled_run} --species stoat --species weka")
    expect outcome.exit_code == 0
    expect rows_of("change").has("stoat,4,1,1,1,1,0,0,1,0,too few sites")
    expect outcome.stderr
      == about_records
        + warning(`no settled picture shows "weka"`)
        + left_over_warning("1 night was")
        + others_warning(`"rat"`)
        + unequal_warning("1 pair", "1 site")
  })
}

test "a run in which no species gets a table still gives the other warnings" {
  about_records = add_muddled_records()
  with_servers(() => {
    outcome = run_command("{muddled_run} --vague stoat --vague rat")
    expect outcome.exit_code == 0
    names = ["change-by-site", "change", "rates-by-month", "rates-by-site", "rates", "review"]
    expect saved_files().keys() == names.map(name => "{name}.csv")
    expect names.all(name => rows_of(name).is_empty())
    expect outcome.stderr
      == about_records
        + left_over_warning("1 night was")
        + no_animal_warning
        + unequal_warning("1 pair", "1 site")
  })
}
