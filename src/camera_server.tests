fn page(items: Str) -> Text { `{"next": null, "items": [` + items + "]\}" }

// Reads a server with one deployment, d1, which was put out on 1 July 2026.
fn read_one(services: [Str], pictures: Str = "") -> Camera {
  deployment = `{"id": "d1", "site": "ridge", "start": "2026-07-01T12:00:00+12:00", "removed": true`
    + ", \"services\": [{services.join(", ")}]\}"
  var http = web.FakeHttp {
    replies: [web.reply(200, page(pictures)), web.reply(200, page(deployment))],
  }

  with Http = edit http { read(pages.client_for("https://cameras.example", 30s))[0] }
}

const july = `{"at": "2026-07-09T00:00:00Z", "found": "working", "pictures": 1}`
const august = `{"at": "2026-08-09T00:00:00Z", "found": "dead", "pictures": 0}`
const picture = `{"id": "p1", "deployment": "d1", "taken_at": "2026-07-02T03:00:00+12:00"}`

test "a deployment gets its pictures, and its services are put in order" {
  camera = read_one([august, july], picture)
  expect camera.deployment.start == time.parse("2026-07-01T00:00:00Z")
  expect camera.deployment.services.map(service => service.found) == [:working, :dead]
  expect camera.pictures.map(taken => "{taken.id} {taken.at}") == ["p1 2026-07-01T15:00:00.000Z"]
}

test "records that can't be true are refused" {
  expect read_one([july, july]) fails Failure.contradictory(_)
  expect read_one([july.replace("2026", "2025")]) fails Failure.contradictory(_)
  expect read_one([july.replace("2026", "2062")]) fails Failure.contradictory(
    "deployment d1 has a service in the future"
  )
  expect read_one([]) fails Failure.contradictory(
    "deployment d1 was removed, but no service says when"
  )
  expect read_one([july], picture.replace("d1", "d2")) fails Failure.contradictory(
    "picture p1 is from an unknown deployment, d2"
  )
}

test "a card has to be a time, with an offset" {
  card = each(`""`, "1", `"2026-07-09T00:00:00"`)
  expect read_one([july], picture.replace("\}", ", \"card\": {card}\}")) fails Failure.unreadable(_)
}

test "a service can be a minute ago, but not a minute from now" {
  july_at = "2026-07-09T00:00:00Z"
  expect read_one([july.replace(july_at, "{Clock.now() - 1m}")]) succeeds
  expect read_one([july.replace(july_at, "{Clock.now() + 1m}")]) fails Failure.contradictory(_)
}

test "nothing is guessed about a record that's malformed" {
  expect read_one([july.replace("working", "ok")]) fails Failure.unreadable(_)
  expect read_one([july.replace(": 1", ": -1")]) fails Failure.unreadable(_)
  expect read_one([july], picture.replace("+12:00", "")) fails Failure.unreadable(_)
}

test "a camera is still out unless its record says that it was removed" {
  record = `{"id": "d1", "site": "ridge", "start": "2026-07-01T00:00:00Z", "services": []}`
  expect not checked(json.decode<DeploymentRecord>(record), Clock.now()).is_removed
}
