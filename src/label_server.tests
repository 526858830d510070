fn read_label(last_field: Str) -> Label {
  label = `{"id": 1, "picture": "p1", "person": "ana", "role": "volunteer", `
    + `"at": "2026-07-09T00:00:00Z", `
    + last_field
  var http = web.FakeHttp { replies: [web.reply(200, `{"next": null, "items": [` + label + `}]}`)] }
  with Http = edit http {
    read(pages.client_for("https://labels.example", 30s))["p1"][0]
  }
}

fn answer_for(species: Str) -> Answer? { read_label(`"species": ` + species).answer }

test "the order, case and spacing of species don't matter" {
  expect answer_for(`["Stoat ", "rat", "stoat"]`) == some(["rat", "stoat"])
  expect answer_for(`["KERERU\u0304"]`) == answer_for(`["kererū"]`)
}

test "an empty list says that there's no animal, and a null says nothing" {
  expect answer_for("[]") is some([])
  expect answer_for("null") is none
}

test "a blank names no species, and isn't a vote for no animal" {
  expect answer_for(`["stoat", ""]`) == some(["stoat"])
  expect answer_for(`[" "]`) is none
}

test "a label with no \"species\" isn't taken for \"can't tell\"" {
  expect read_label(`"Species": ["stoat"]`) fails pages.Failure.unreadable(_)
}
