// Reading the servers: what they send, how long they take, and when they fail.
import server/scenarios { CommandResult, Peers, checkpoint, peer_address, run_command, set_peer }
import ../fake_records { add_label, july, ruling, vote }
import ../fake_servers { Servers }
import ../main { ridge_row, saved_files, week, with_servers }
import ./sample { add_sample, stoat_row, summary }

with scenarios, Peers = Servers {}

test "each token goes only to its own server" {
  add_sample()
  with_servers(() => {
    since = checkpoint()
    expect run_command("CAMERAS_TOKEN=cameras-token LABELS_TOKEN=labels-token {week}").exit_code
      == 0
    expect since.outgoing_calls("GET").all(call => call.contains("-token"))
  })
}

test "a redirect isn't followed" {
  add_sample()
  with_servers(() => {
    outcome = run_command("LABELS_URL={peer_address("labels")}/moved {week}")
    expect outcome.exit_code == 3 and outcome.stderr.contains("302")
  })
}

test "a server that can't be read gives no results" {
  add_sample()
  with_servers(() => {
    set_peer(each("cameras", "labels"), each(:down, :stall, :drop, :status(401), :status(503)))
    outcome = run_command(week)
    expect outcome.exit_code == 3 and outcome.stdout == "" and saved_files().is_empty()
  })
}

test "whatever goes wrong with the servers, the results are right or there are none" {
  add_sample()
  with_servers(() => {
    percent = each(30, 80)
    set_peer("cameras", :flaky(percent))
    set_peer("labels", :flaky(percent))
    outcome = simulate(only: [], () => run_command(week))
    if outcome.exit_code == 0 {
      expect outcome.stdout == summary and ridge_row("stoat") == stoat_row
    } else {
      expect outcome.exit_code == 3 and outcome.stdout == "" and saved_files().is_empty()
    }
  })
}

// ## Records that are refused

test "records that contradict each other give no results" {
  add_sample()
  Peers.pictures.push(fake_servers.picture("p9", "d9", july(2, "01:00")))
  with_servers(() => {
    message = "nights: camera server: picture p9 is from an unknown deployment, d9\n"
    expect run_command(week) == CommandResult { exit_code: 1, stderr: message }
    expect saved_files().is_empty()
  })
}

test "no field but \"removed\" or \"card\" is given a value that its server didn't send" {
  add_sample()
  (list, names) = each(
    ("deployments", "id site start services at found pictures"),
    ("pictures", "id deployment taken_at"),
    ("labels", "id picture person role at species"),
  )
  fields = names.words().list()
  field = fields[each(0..fields.size)]
  edit records = match list {
    "deployments" => Peers.deployments
    "pictures" => Peers.pictures
    else => Peers.labels
  }

  records[0] = records[0].replace("\"{field}\":", `"misspelled":`)
  with_servers(() => {
    outcome = run_command(week)
    expect outcome.exit_code == 3 and outcome.stderr.contains(field) and saved_files().is_empty()
  })
}

// ## Timeouts

test "a page may take up to thirty seconds" {
  add_sample()
  (delay, exit_code) = each((29s, 0), (31s, 3))
  Peers.labels_delay = delay
  with_servers(() => expect run_command(week).exit_code == exit_code)
}

fn timeout_message(server: Str, list: Str, limit: Str) -> Text {
  "nights: {server} server: can't read /{list}: "
    + "a page didn't arrive within {limit}, but --timeout can allow longer\n"
}

test "--timeout says how long a page may take, and is named when time runs out" {
  add_sample()
  Peers.labels_delay = 35s
  with_servers(() => {
    (option, limit) = each(("--timeout 2s", "2 seconds"), ("", "30 seconds"))
    stderr = timeout_message("label", "labels", limit)
    expect run_command("{week} {option}") == CommandResult { exit_code: 3, stderr }

    // This would be refused if that run had left a folder.
    expect run_command("{week} --timeout 1m") == CommandResult { stdout: summary }
  })
}

type Seconds = Int where 2 <= it <= 300

test "whatever the timeout, each server's pages are read just if they arrive within it" (
  seconds: Seconds,
  is_late: Bool,
) {
  add_sample()
  (server, list) = each(("camera", "pictures"), ("label", "labels"))
  edit delay = if server == "camera" { Peers.cameras_delay } else { Peers.labels_delay }
  delay = 1s * seconds + if is_late { 500ms } else { -500ms }
  stderr = timeout_message(server, list, "{seconds} seconds")
  with_servers(() => {
    expect run_command("{week} --timeout {seconds}s")
      == if is_late {
        CommandResult { exit_code: 3, stderr }
      } else {
        CommandResult { stdout: summary }
      }
  })
}

// ## Retries and long lists

test "every page gets its five tries, however many the pages before it took" {
  add_sample()

  // These make the list over a hundred pages long. An expert has ruled on their picture.
  for _ in 0..200 { add_label(vote("p3", "cy", "[]")) }
  Peers.labels_refusals = List.filled(each(1..=4), each(408, 429, 500, 502, 503, 504))
  with_servers(() => expect run_command(week) == CommandResult { stdout: summary })
}

test "a list is given up on once 1,000 pages bring nothing new, unless it ends there" {
  set_time_limit(120s)
  add_sample()
  (idle, has_more, is_read) = each((999, true, true), (1000, false, true), (1000, true, false))
  filler: List<Text> = each([], [Peers.labels[0]])
  Peers.pages_after_labels = List.filled(idle, filler)
  if has_more {
    Peers.pages_after_labels.push([ruling("p4", `["stoat"]`).record()])
  }

  with_servers(() => {
    outcome = run_command(week)
    if is_read {
      expect outcome.exit_code == 0
      expect ridge_row("stoat")
        == if has_more { stoat_row.replace("unreviewed", "1") } else { stoat_row }
    } else {
      stderr = "nights: label server: /labels never ends: 1,000 pages in a row had no new record\n"
      expect outcome == CommandResult { exit_code: 3, stderr } and saved_files().is_empty()
    }
  })
}
