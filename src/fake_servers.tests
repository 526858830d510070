// The two servers that README.md describes, for tests that run the real main.
import json
import server/scenarios { FakeResponse, PeerRequest, Peers }

// Each list has its records as JSON.
pub shared type Servers {
  pub deployments: List<Text> = [],
  pub pictures: List<Text> = [],
  pub labels: List<Text> = [],
  pub pages_after_labels: List<List<Text>> = [],  // The list goes on with these, just as they are.
  pub page_size: Size = 2,
  pub cameras_delay: Duration = 0s,
  pub labels_delay: Duration = 0s,
  pub labels_refusals: List<u16> = [],  // Each page of labels gets these statuses before it's sent.
  pub labels_calls: Size = 0,
}

pub Servers is Peers {
  fn respond(edit self, request: PeerRequest) -> FakeResponse {
    if request.header("authorization") is some(token) {
      expect token == "Bearer {request.peer}-token"
    }

    match (request.peer[..], request.route) {
      ("cameras", ["GET", "deployments"]) => @cameras_page(@deployments, request)
      ("cameras", ["GET", "pictures"]) => @cameras_page(@pictures, request)
      ("labels", ["GET", "labels"]) => @labels_page(request)
      (_, ["GET", "moved", name]) => FakeResponse {
        status: 302,
        headers: [("location", "/{name}")],
      }
      else => FakeResponse { status: 404 }
    }
  }
}

fn Servers.cameras_page(self, records: [Text], request: PeerRequest) -> FakeResponse {
  FakeResponse { ..@page(records, [], request), delay_ms: @cameras_delay.ms() }
}

fn Servers.labels_page(edit self, request: PeerRequest) -> FakeResponse {
  attempt = @labels_calls % (@labels_refusals.size + 1)
  @labels_calls += 1
  if @labels_refusals.get(attempt) is some(status) { return FakeResponse { status } }
  FakeResponse { ..@page(@labels, @pages_after_labels, request), delay_ms: @labels_delay.ms() }
}

// A cursor is a page's index. Each page of `records` begins with the last record of the one before,
// as when a list grows while it's read.
fn Servers.page(
  self,
  records: [Text],
  pages_after: [List<Text>],
  request: PeerRequest,
) -> FakeResponse {
  index = (request.query.get("cursor") else "0").to_int() else return FakeResponse { status: 400 }
  page_count = max(1, records.size.ceil_div(@page_size))
  (start, end) = (max(index * @page_size - 1, 0), min((index + 1) * @page_size, records.size))
  items = if index < page_count { records[start..end] } else { pages_after[index - page_count] }
  FakeResponse { body: page_text(items, index + 1, page_count + pages_after.size) }
}

// The page is the last if its `cursor` has reached `end`.
pub fn page_text(items: [Text], cursor: Int, end: Int) -> Text {
  next = if cursor < end { json.quote("{cursor}") } else { "null" }
  "\{\"items\": [{items.join(",")}], \"next\": {next}\}"
}

pub fn service(at: Str, found: Str, pictures: Int) -> Text {
  json.object().put("at", at).put("found", found).put("pictures", pictures).finish()
}

pub fn deployment(id: Str, site: Str, start: Str, services: [Text], removed: Bool) -> Text {
  json.object()
    .put("id", id)
    .put("site", site)
    .put("start", start)
    .raw_list("services", services)
    .put("removed", removed)
    .finish()
}

// `card` is JSON, and is left out if it's none.
pub fn picture(id: Str, deployment_id: Str, at: Str, card: Text? = none) -> Text {
  fields = json.object().put("id", id).put("deployment", deployment_id).put("taken_at", at)
  if card is some(value) { fields.raw("card", value).finish() } else { fields.finish() }
}

// `species` is JSON.
pub fn label(id: Int, picture_id: Str, person: Str, role: Str, at: Str, species: Str) -> Text {
  json.object()
    .put("id", id)
    .put("picture", picture_id)
    .put("person", person)
    .put("role", role)
    .put("at", at)
    .raw("species", species)
    .finish()
}
