// How people's labels settle a picture.
import json
import server/scenarios { CommandResult, Peers, run_command }
import ../fake_records {
  Camera, Label, add_camera, add_label, agreed, july, ruling, unlabeled, vote,
}
import ../fake_servers { Servers }
import ../main { five_nights, ridge_row, week, with_servers }
import ./sample { add_sample, summary }
import ./warnings { unlisted_warning }

with scenarios, Peers = Servers {}

test "people whose names differ at all have a vote each" {
  add_sample(more: [unlabeled("p6", july(4, "20:00"))])
  add_label(vote("p6", "ana", `["stoat"]`))
  add_label(vote("p6", each("Ana", "ana ", " ana"), `["stoat"]`))
  with_servers(() => {
    expect run_command(week).exit_code == 0
    expect ridge_row("stoat") == "ridge,1,0,unreviewed,1,dead,dead,no camera"
  })
}

test "a label for a picture that isn't listed is ignored, however close its id" {
  id = each("P4", "p4 ")
  add_sample()
  add_label(Label { ..ruling(id, `["cat"]`), id: 99 })
  stderr = unlisted_warning("1 label", 99, id)
  with_servers(() => expect run_command(week) == CommandResult { stdout: summary, stderr })
}

test "a blank label doesn't count once its author has changed it" {
  add_sample()
  add_label(Label { ..vote("p0", "ana", `[""]`), at: july(9, "19:00") })
  with_servers(() => expect run_command(week) == CommandResult { stdout: summary })
}

test "whatever was typed in a label that doesn't count, the results are the same" (
  names: List<Text>,
) {
  (picture_id, person) = each(
    ("p0", "ana"),  // She has changed it since.
    ("p3", "cy"),   // An expert has ruled on this one.
    ("unlisted", "cy"),
  )
  add_sample()
  add_label(Label { ..vote(picture_id, person, json.encode(names)), id: 99, at: july(9, "19:00") })
  stderr = if picture_id == "unlisted" { unlisted_warning("1 label", 99, picture_id) } else { "" }
  with_servers(() => expect run_command(week) == CommandResult { stdout: summary, stderr })
}

// ## Vague names

test "an answer with a vague name in it leaves its picture unsettled" {
  answer = each(`["Mustelid"]`, `["Mustelid", "stoat"]`)
  add_camera(Camera { pictures: [agreed(july(2, "22:00"), answer)] })
  with_servers(() => {
    vague = each("--vague mustelid", "--vague unknown --vague ' MUSTELID'")
    expect run_command("{five_nights} {vague}").exit_code == 0
    expect ridge_row("stoat") == "ridge,0,unreviewed,0,0,0"
  })
}

test "a name is only vague if --vague gives it" {
  add_camera(Camera { pictures: [agreed(july(2, "22:00"), `["Mustelid"]`)] })
  with_servers(() => {
    expect run_command("{five_nights} {each("", "--vague must")}").exit_code == 0
    expect ridge_row("stoat") == "ridge,0,0,0,0,0"
  })
}

test "an expert can settle a vague vote, and a vague ruling still overrides the vote" {
  (voted, ruled, cell) = each(
    (`["Mustelid"]`, `["stoat"]`, "1"),
    (`["stoat"]`, `["Mustelid"]`, "unreviewed"),
    ("[]", `["Mustelid"]`, "unreviewed"),
  )
  add_camera(Camera { pictures: [agreed(july(2, "22:00"), voted)] })
  add_label(Label { ..ruling("p0", ruled), at: july(31, "19:00") })
  with_servers(() => {
    expect run_command("{five_nights} --vague mustelid").exit_code == 0
    expect ridge_row("stoat") == "ridge,0,{cell},0,0,0"
  })
}
