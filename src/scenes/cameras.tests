// What a camera's services, cards and clock mean for its site's nights.
import json
import time
import server/scenarios { Peers, run_command }
import ../fake_records { Camera, Picture, Service, add_camera, agreed, card_of, july }
import ../fake_servers { Servers }
import ../main { five_nights, ridge_row, rows_of, saved_files, week, with_servers }
import ./sample { add_sample, stoat_row }
import ./warnings { others_warning, warning }

with scenarios, Peers = Servers {}

test "sites and deployments whose names differ at all are kept apart" {
  (id, site) = each(("D1", "Ridge"), ("d1 ", "ridge "), (" d1", " ridge"))
  add_sample()
  add_camera(Camera { id, site, services: [Service { at: july(9, "10:00") }], is_removed: true })
  with_servers(() => {
    expect run_command(week).exit_code == 0
    rows = rows_of("nights-stoat").map(row => row.replace(`"`, ""))
    expect rows.size == 2 and rows.has(stoat_row) and rows.has("{site},0,0,0,0,0,0,0")
  })
}

test "a lost camera leaves its site unchecked until it's written off" {
  is_written_off = each(false, true)
  write_off = Service { at: july(2, "10:00"), found: "blocked" }
  services: List<Service> = if is_written_off { [write_off] } else { [] }
  add_sample()
  add_camera(Camera { services, is_removed: is_written_off })
  with_servers(() => {
    expect run_command("out --from 2026-07-01 --to 2026-07-02").exit_code == 0
    expect ridge_row("stoat")
      == if is_written_off { "ridge,seen (dead),0" } else { "ridge,seen (unchecked),unchecked" }
  })
}

// ## Wrong clocks

test "only a picture from more than a day before its service shows a dead camera's life" {
  (at, cells) = each(
    (july(6, "12:55"), "dead,dead,dead,dead,dead"),
    (july(5, "14:00"), "dead,dead,dead,dead,dead"),
    (july(5, "13:59"), "0,0,0,0,dead"),
  )
  add_camera(Camera {
    services: [Service { at: july(6, "14:00"), found: "dead" }],
    pictures: [agreed(at, `["person"]`)],
  })

  with_servers(() => {
    expect run_command(five_nights).exit_code == 0
    expect ridge_row("stoat") == "ridge,{cells}"
  })
}

// The first card has a stoat. The second has whoever put it in, at this time on the 3rd.
fn camera_with_two_cards(person_at: Str, first_card: Text?, second_card: Text?) -> Camera {
  Camera {
    services: [3, 6].map(day => Service { at: july(day, "14:00"), on_card: 1 }),
    pictures: [
      agreed(july(2, "22:00"), `["stoat"]`, card: first_card),
      agreed(july(3, person_at), `["person"]`, card: second_card),
    ],
  }
}

test "a picture that names its card can be dated up to two hours before that went in" {
  second_card = each(card_of(6), `"2026-07-06T02:00:00Z"`)
  add_camera(camera_with_two_cards(each("13:58", "12:00"), card_of(3), second_card))
  with_servers(() => {
    outcome = run_command(five_nights)
    expect outcome.exit_code == 0 and outcome.stderr == others_warning(`"person"`)
    expect ridge_row("stoat") == "ridge,0,1,0,0,0"
  })
}

test "a picture that's dated further out costs just its own card's nights, with a warning" {
  add_camera(camera_with_two_cards("11:59", card_of(3), card_of(6)))
  with_servers(() => {
    expect run_command(five_nights).stderr == warning(
      "deployment d1: the clock was wrong for the card that went in at 2026-07-03T02:00:00Z: "
        + "left out 1 picture dated more than two hours outside its time"
    )
    expect ridge_row("stoat") == "ridge,0,1,unreviewed,unreviewed,unreviewed"
  })
}

test "if a picture's card is left out or null, its time decides" {
  card: Text? = each(none, some("null"))
  add_camera(camera_with_two_cards("13:58", card, card))
  with_servers(() => {
    expect run_command(five_nights).exit_code == 0
    expect ridge_row("stoat")
      == "ridge,unreviewed,seen (unreviewed),unreviewed,unreviewed,unreviewed"
  })
}

test "a card that's no service of the picture's own deployment gives no results" {
  // These are no service at all, the deployment's start, and another deployment's service.
  card = each(july(3, "14:01"), july(1, "09:00"), july(4, "14:00"))
  add_camera(camera_with_two_cards("13:58", card_of(3), json.quote(card)))
  add_camera(Camera { services: [Service { at: july(4, "14:00") }] })
  with_servers(() => {
    outcome = run_command(five_nights)
    expect outcome.exit_code == 1 and outcome.stderr.contains("picture p1 ")
    expect saved_files().is_empty()
  })
}

test "a picture that names its card counts even just after its camera was removed" {
  add_camera(Camera {
    services: [Service { at: july(3, "14:00") }],
    is_removed: true,
    pictures: [agreed(july(3, "14:10"), `["stoat"]`, card: card_of(3))],
  })

  add_camera(Camera { start: july(3, "14:00") })
  with_servers(() => {
    outcome = run_command(five_nights)
    expect outcome.exit_code == 0 and outcome.stderr == ""
    expect ridge_row("stoat") == "ridge,0,0,1,0,0"
  })
}

type MinutesFast = Int where -120 <= it <= 120
type OneOfSix = Int where 0 <= it < 6

// This starts from what really happened, and knows none of the program's rules.
test "however its clock drifts, a card's nights are lost just if one of its pictures is" (
  drifts: [MinutesFast; 6],
  lost: OneOfSix?,
) {
  // Each of three cards has whoever put it in, and whoever took it out.
  changes = [july(1, "09:00"), july(2, "14:00"), july(4, "14:00"), july(6, "14:00")]
  var pictures = List<Picture>()
  for i, drift in drifts {
    if i == lost { continue }
    (went_in, came_out) = (changes[i / 2], changes[i / 2 + 1])
    taken = time.parse(if i % 2 == 0 { went_in } else { came_out }) else panic("it's a time")
    pictures.push(agreed("{taken + 1m * drift}", `["person"]`, card: json.quote(came_out)))
  }

  add_camera(Camera { services: changes[1..].map(at => Service { at, on_card: 2 }), pictures })
  cells = match lost {
    none => "0,0,0,0,0"
    some(0 | 1) => "unreviewed,unreviewed,0,0,0"
    some(2 | 3) => "0,unreviewed,unreviewed,unreviewed,0"
    some(_) => "0,0,0,unreviewed,unreviewed"
  }

  with_servers(() => {
    expect run_command(five_nights).exit_code == 0
    expect ridge_row("stoat") == "ridge,{cells}"
  })
}
