import ./fake_servers

data Item is Json { id: Int, name: Text = "" }

fn read_ids(edit http: web.FakeHttp, timeout: Timeout = 30s) -> List<Int> {
  api = client_for("https://cameras.example/api", timeout)
  with Http = edit http { read_all<Item, Int>(api, "items", item => item.id).keys() }
}

fn ids_on(pages: [Str]) -> List<Int> {
  var http = web.FakeHttp { replies: pages.map(page => web.reply(200, page)) }
  read_ids(edit http)
}

const first_page = `{"items": [{"id": 1}, {"id": 2}], "next": "a&b"}`
const last_page = `{"items": [{"id": 3}], "next": null}`

test "every page is read, even after an empty one" {
  expect ids_on([first_page, `{"items": [], "next": "c"}`, last_page]) == [1, 2, 3]
}

test "a record that's on two pages is kept once" {
  expect ids_on([first_page, `{"items": [{"id": 2}, {"id": 3}], "next": null}`]) == [1, 2, 3]
}

test "two different records can't share an id" {
  expect ids_on([
    first_page,
    `{"items": [{"id": 2, "name": "x"}], "next": null}`,
  ]) fails Failure.contradictory("/items has two different records with the id 2")
}

test "a list that doesn't say where it ends is refused" {
  expect ids_on([`{"items": []}`]) fails Failure.unreadable(`a page of /items has no "next"`)
  expect ids_on([`{"next": null}`]) fails Failure.unreadable(_)
  expect ids_on([first_page, first_page]) fails Failure.unreadable(
    "the pages of /items go in a circle"
  )
}

fn ids_in(pages: [List<Int>]) -> List<Int> {
  replies = List.filled_by(pages.size, i => {
    items = pages[i].map(id => json.encode(Item { id }))
    web.reply(200, fake_servers.page_text(items, i + 1, pages.size))
  })

  var http = web.FakeHttp { replies }
  read_ids(edit http)
}

test "a list can have any number of pages that each bring something new" {
  pages = List.filled_by(5000, id => List.filled(1, id))
  expect ids_in(pages) == pages.flatten()
}

// A page with a new record, and then about 1,000 or just a few without one.
type Stretch { has_new: Bool, is_long: Bool, spare: Spare, repeats: Bool }
type Spare = Int where 0 <= it <= 3
type Stretches = List<Stretch> where it.size <= 4

test "a list is read to its end just if it has no 1,000 idle pages before its last" (
  stretches: Stretches,
  ends_with_new: Bool,
) {
  set_time_limit(120s)

  // `story` has an n for each page with a new record, and a dot for each without.
  var pages = List<List<Int>>(), story = "", ids = List<Int>()
  for stretch in stretches {
    if stretch.has_new {
      ids.push(ids.size)
      pages.push(ids)
      story.add("n")
    }

    idle = stretch.spare + if stretch.is_long { 998 } else { 0 }
    pages.grow_by(idle, if stretch.repeats { ids } else { [] })
    story.add(".".repeat(idle))
  }

  if ends_with_new { ids.push(ids.size) }
  pages.push(ids)
  if story.contains(".".repeat(1000)) {
    expect ids_in(pages) fails Failure.unreadable(why) and why.starts_with("/items never ends")
  } else {
    expect ids_in(pages) == ids
  }
}

test "a page that fails is asked for again, by the same cursor" {
  var http = web.FakeHttp {
    replies: [web.reply(200, first_page), web.reply(500), web.reply(200, last_page)],
  }

  expect read_ids(edit http) == [1, 2, 3]
  expect http.sent[1..].all(call => call.url.ends_with("/api/items?cursor=a%26b"))
}

test "a page that's gone isn't taken for the end" {
  var http = web.FakeHttp { replies: [web.reply(200, first_page), web.reply(404)] }
  expect read_ids(edit http) fails Failure.unreadable(_)
}

test "a page is tried five times, and no more" {
  refusal = web.reply(each(408, 429, 500, 502, 503, 504))
  var http = web.FakeHttp { replies: List.filled(4, refusal) + [web.reply(200, last_page)] }
  expect read_ids(edit http) == [3]

  http = web.FakeHttp { replies: List.filled(5, refusal) + [web.reply(200, last_page)] }
  expect read_ids(edit http) fails Failure.unreadable(_)
}

test "wherever in a try the time runs out, the message gives just the limit that applied" {
  (timeout, limit) = each((1s, "1 second"), (1500ms, "1.5 seconds"), (20s, "20 seconds"))
  late: web.SendResult = each(:not_sent(:timed_out), :timed_out, :truncated(200, :timed_out))
  var http = web.FakeHttp { replies: List.filled(5, late) }
  message = "can't read /items: a page didn't arrive within {limit}, but --timeout can allow longer"
  expect read_ids(edit http, timeout) fails Failure.unreadable(why) and why == message
  expect http.sent.size == 5
}

test "a handshake that runs out of its own time isn't said to have had longer" {
  expect lateness(:not_sent(:timed_out), 1m, took: 25s)
    == "the TLS handshake took over 25 seconds, which --timeout can't extend"
  expect lateness(:not_sent(:timed_out), 1m, took: 1m)
    == "a page didn't arrive within 60 seconds, but --timeout can allow longer"
}

test "a page that's cut short is asked for again" {
  var http = web.FakeHttp { replies: [:truncated(200, :ended_early), web.reply(200, last_page)] }
  expect read_ids(edit http) == [3]
}

test "a server's own timeout isn't blamed on --timeout" {
  status: u16 = each(408, 504)
  var http = web.FakeHttp { replies: List.filled(5, web.reply(status)) }
  expect read_ids(edit http) fails Failure.unreadable(why)
    and why == "can't read /items: the peer responded with {status}"
}

test "a page is asked for as JSON" {
  var http = web.FakeHttp { replies: [web.reply(200, last_page)] }
  expect read_ids(edit http) == [3]
  expect http.sent[0].header("accept") == "application/json"
}
