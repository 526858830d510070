// The main job, on a small survey that many other scenes start from.
import server/scenarios { CommandResult, Peers, run_command }
import ../fake_records {
  Camera, Label, Picture, Service, add_camera, add_label, july, ruling, stoat, vote,
}
import ../fake_servers { Servers }
import ../main { ridge_row, week, with_servers }

with scenarios, Peers = Servers {}

// One camera, which is put out on the 1st and found dead on the 7th. It has p0 to p5, and `more`.
pub fn add_sample(more: [Picture] = [], on_card: Int? = none) {
  // The stoat's visit crosses both midnight and a page boundary.
  crossing: List<Text> = [july(1, "23:40"), july(1, "23:55"), july(2, "00:10")]
  times = crossing + [july(2, "21:00"), july(3, "22:00"), july(5, "15:00")]
  add_camera(Camera {
    services: [Service { at: july(7, "10:00"), found: "dead", on_card }],
    is_removed: true,
    pictures: times.map(at => Picture { at }) + more,
  })

  given = [
    vote("p0", "ana", `["stoat"]`),
    vote("p0", "ben", `["Stoat"]`),
    vote("p1", "ana", `["rat"]`),
    vote("p1", "ben", `["stoat"]`),
    vote("p1", "ana", `["stoat"]`),
    vote("p2", "ana", `["stoat"]`),
    vote("p2", "ben", `["stoat"]`),
    ruling("p3", `["rat"]`),
    vote("p3", "ana", `["stoat"]`),
    vote("p3", "ben", `["stoat"]`),
    vote("p4", "ana", "[]"),
    vote("p5", "ana", "[]"),
    vote("p5", "ben", "[]"),
  ]
  for i, label in given { add_label(Label { ..label, at: july(10 + i, "19:00") }) }
}

// These are what `week` saves for the sample's stoats, and what it prints.
pub const stoat_row = "ridge,1,0,unreviewed,0,dead,dead,no camera"

pub const summary = """
  species  visits  working_nights  visits_per_100_nights  unreviewed_nights  unwatched_nights
  rat           1               3                  33.33                  1                 3
  stoat         1               3                  33.33                  1                 3

  """

test "it saves a table for each species, and prints the rates" {
  add_sample()
  with_servers(() => {
    expect run_command(week) == CommandResult { stdout: summary }
    expect ridge_row("stoat") == stoat_row
    expect ridge_row("rat") == "ridge,0,1,unreviewed,0,dead,dead,no camera"
  })
}

test "the quorum and the gap can be changed" {
  add_sample()
  with_servers(() => {
    expect run_command("{week} --quorum 1 --gap 10m").exit_code == 0
    expect ridge_row("stoat") == "ridge,3,0,0,0,dead,dead,no camera"
  })
}

test "unless it's changed, a visit ends at a pause of more than thirty minutes" {
  add_sample(more: [
    stoat("2026-07-04T20:00:00+12:00"),
    stoat("2026-07-04T20:30:00+12:00"),
    stoat("2026-07-04T21:00:00.001+12:00"),
  ])
  with_servers(() => {
    expect run_command(week).exit_code == 0
    expect ridge_row("stoat") == "ridge,1,0,unreviewed,2,dead,dead,no camera"
  })
}
