// Reads a whole list from a server that sends it a page at a time. Both servers page in this way.
import json { Json }
import system
import web

pub type Failure =
  | unreadable(Text)     // The server didn't send a list.
  | contradictory(Text)  // It did, but its records can't all be true.

// Only a null `next` ends the list. If a missing one did too, a server that called it something
// else would seem to have just one page.
data Page<T> { items: List<T>, next: Text?? }

Page<T: Json> is Json

// How long each try at a page may take.
pub type Timeout = Duration where it >= 1s, "must be at least 1s"

// The HTTP library gives a TLS handshake no longer than this, whatever the timeout.
const max_handshake: Duration = 25s

pub fn client_for(url: Url, timeout: Timeout) -> web.Client {
  // Without this, a handshake would only get 10 seconds.
  network = web.Network { connect_timeout: timeout }
  web.Client { site: web.site(url), timeout, network }
}

// A list is taken never to end once this many pages in a row have brought no new record.
const max_idle_pages = 1000

// Returns every record of the list at /`name`, by its id. A record that slides onto the next page
// while the list grows is sent twice, and is kept once.
pub fn read_all<T: Json + Copy + Owned + Equal, Id: Key + Copy + Owned + Shown>(
  api: web.Client,
  name: Str,
  id_of: fn(T) -> Id,
) -> Map<Id, T> {
  // It begins with the first page, and then asks for the one that the page before named.
  claim before read_page<T>(_, _, asked) {
    if asked is none {
      read_page<T> never called
    } else {
      last read_page<T> returned page and page.next == some(asked)
    }
  }

  // A list is only returned if no page failed, and the last said that there are no more.
  claim if succeeds { read_page<T> never failed }
  claim if succeeds { last read_page<T> returned page and page.next is some(none) }

  // No page's records are lost.
  claim if succeeds {
    every read_page<T> returned page {
      every record in page.items { result.get(id_of(record)) == record }
    }
  }

  var records = Map<Id, T>(), cursors = Set<Text>(), cursor: Text? = none, idle_pages = 0
  loop {
    invariant every read_page<T> returned done {
      every record in done.items { records.get(id_of(record)) == record }
    }

    page = read_page<T>(api, name, cursor)
    had = records.size
    add_page(edit records, take page.items, name, id_of)
    idle_pages = if records.size == had { idle_pages + 1 } else { 0 }

    next = page.next else fail Failure.unreadable("a page of /{name} has no \"next\"")
    following = next else return records
    if idle_pages == max_idle_pages {
      fail Failure.unreadable(
        "/{name} never ends: {max_idle_pages.with_commas()} pages in a row had no new record"
      )
    }

    if not cursors.add(following) {
      fail Failure.unreadable("the pages of /{name} go in a circle")
    }

    cursor = following
  }
}

fn add_page<T: Copy + Owned + Equal, Id: Key + Copy + Owned + Shown>(
  edit records: Map<Id, T>,
  take items: List<T>,
  name: Str,
  id_of: fn(T) -> Id,
) {
  claim if succeeds {
    every id, record in old records { records.get(id) == record }
  }

  claim if succeeds {
    every record in old items { records.get(id_of(record)) == record }
  }

  for record in take items {
    id = id_of(record)
    if records.get(id) is some(known) and known != record {
      fail Failure.contradictory("/{name} has two different records with the id {id}")
    }

    records[id] = record
  }
}

// Reading changes nothing, so any call can be made again, even if its page was cut short.
const retry = web.Retry {
  max_attempts: 5,
  statuses: [408, 429, 500, 502, 503, 504],
  first_delay: 500ms,
  retry_truncated: true,
}

fn read_page<T: Json + Owned>(api: web.Client, name: Str, cursor: Text?) -> Page<T> {
  path: Url = if cursor is some(place) { "/{name}?cursor={place}" } else { "/{name}" }
  timeout = api.timeout else panic("client_for sets it")

  // A page can be as large as its list, which has to fit in memory anyway. It needn't come with its
  // length, since an object that's cut short isn't JSON. A refusal's body may be cut short too.
  call = web.Request {
    headers: [("accept", "application/json")],
    timeout,
    max_body: system.no_limit,
    truncate_body: true,
    decompress: true,
    allow_close_delimited: true,
  }

  var last_began = Clock.monotonic()
  sent = web.with_retries(call, retry, () => {
    last_began = Clock.monotonic()
    api.send(path, call)
  })

  if lateness(sent, timeout, took: Clock.monotonic() - last_began) is some(why) {
    fail Failure.unreadable("can't read /{name}: {why}")
  }

  sent.require_success(call).parse_json<Page<T>>() catch e {
    fail Failure.unreadable("can't read /{name}: {e.operator_message()}")
  }
}

// Says which limit ran out, if one did. The library's own words give its default, whichever
// applied.
fn lateness(sent: web.SendResult, timeout: Duration, took: Duration) -> Text? {
  if sent is not :timed_out | :not_sent(:timed_out) | :truncated(_, :timed_out) { return none }
  if sent is :not_sent(_) and max_handshake <= took < timeout {
    return "the TLS handshake took over {in_seconds(max_handshake)}, which --timeout can't extend"
  }

  "a page didn't arrive within {in_seconds(timeout)}, but --timeout can allow longer"
}

fn in_seconds(limit: Duration) -> Text {
  if limit == 1s { "1 second" } else { "{limit.float_seconds()} seconds" }
}
