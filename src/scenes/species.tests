// Which species get a table.
import json
import server/scenarios { CommandResult, Peers, run_command }
import ../fake_records { Picture, add_label, agreed, july, ruling }
import ../fake_servers { Servers }
import ../main { ridge_row, week, with_servers }
import ./sample { add_sample, stoat_row, summary }
import ./warnings { others_warning, warning }

with scenarios, Peers = Servers {}

test "a long note in place of a species doesn't stop the tables from being saved" {
  note = "too blurred, but it may be a young ferret; ".repeat(6)
  add_sample()
  add_label(ruling("p5", json.encode([note])))
  with_servers(() => {
    expect run_command(week).exit_code == 0
    expect ridge_row("stoat") == stoat_row
  })
}

test "whatever species are called, and however alike, each has a table" (name: Text, copies: u8) {
  stem = "x" + name.repeat(copies)
  add_sample()
  add_label(ruling("p5", json.encode(["{stem}1", "{stem}2"])))
  with_servers(() => {
    // A folder can't be saved with two files of one name.
    outcome = run_command(week)
    expect outcome.exit_code == 0 and outcome.stdout.lines().size == summary.lines().size + 2
    expect ridge_row("stoat") == stoat_row
  })
}

test "a species gets a table even if it was only seen before or after those nights" {
  add_sample()
  with_servers(() => {
    (day, rats, stoats) = each((1, 0, 1), (4, 0, 0))
    outcome = run_command("out --from 2026-07-0{day} --to 2026-07-0{day}")
    expect outcome.exit_code == 0 and outcome.stderr == ""
    expect ridge_row("rat") == "ridge,{rats}" and ridge_row("stoat") == "ridge,{stoats}"
  })
}

test "a species gets no table from a picture that's unsettled, or left out with a warning" {
  unsettled = Picture { at: july(3, "23:00"), votes: [`["cat"]`] }
  after_removal = agreed(july(7, "23:00"), `["dog"]`)
  add_sample(more: [unsettled, after_removal], on_card: 7)
  stderr = warning("deployment d1: left out 1 picture dated when the camera wasn't at its site")
  with_servers(() => expect run_command(week) == CommandResult { stdout: summary, stderr })
}

test "a species that was never seen can be asked for, and may be a typing mistake" {
  add_sample()
  with_servers(() => {
    outcome = run_command("{week} --species Ferret")
    expect outcome.stderr
      == warning(`no settled picture shows "ferret"`) + others_warning(`"rat", "stoat"`)
    expect ridge_row("ferret") == "ridge,0,0,unreviewed,0,dead,dead,no camera"
    expect ridge_row("stoat") is none
  })
}
