import ./test_times { hour }

fn service(at: Int, found: Finding, pictures: Size) -> Service {
  Service { at: hour(at), found, pictures }
}

fn picture(at: Int, card: Int? = none) -> Picture {
  Picture { id: "p{at}", at: hour(at), card: card.map(n => hour(n)) }
}

// Describes the spans of a camera that was put out at hour 0.
fn history(take services: List<Service>, taken_at: [Int], is_removed: Bool = true) -> Text {
  history_of(services, taken_at.map(n => picture(n)), is_removed)
}

fn history_of(take services: List<Service>, pictures: [Picture], is_removed: Bool = true) -> Text {
  deployment = Deployment { site: "ridge", start: hour(0), services, is_removed }
  deployment.spans(pictures)
    .filter(span => span.period.start < span.period.end)
    .map(span => "{span.state.name} from {(span.period.start - hour(0)) / 1h}")
    .join(", ")
}

test "a camera that's found working has worked all along, even with no pictures" {
  expect history([service(100, :working, 0)], []) == "working from 0"
}

test "a camera that's found dead worked until its last picture, and again once it's serviced" {
  expect history([service(100, :dead, 2), service(200, :working, 1)], [10, 40, 150])
    == "working from 0, dead from 40, working from 100"
}

test "a camera that's found dead with no pictures never worked" {
  expect history([service(100, :working, 1), service(200, :dead, 0)], [50])
    == "working from 0, dead from 100"
}

test "a picture of whoever revives a camera doesn't show that it had been working" {
  expect history([service(100, :dead, 2)], [40, 99]) == "working from 0, dead from 40"
}

test "a blocked camera's pictures don't show that it could see" {
  expect history([service(100, :blocked, 1)], [90]) == "dead from 0"
}

test "a card that isn't fully uploaded leaves its time incomplete" {
  expect history([service(100, :working, 2), service(200, :working, 1)], [50, 150])
    == "incomplete from 0, working from 100"
}

test "one card's surplus doesn't make up for another's shortfall" {
  expect history([service(100, :working, 2), service(200, :working, 1)], [50, 150, 160])
    == "incomplete from 0, surplus from 100"
}

test "a picture that names its card can be two hours out either way, and no more" {
  services: List<Service> = [service(100, :working, 0), service(200, :working, 1)]
  expect history_of(services, [picture(each(98, 202), card: 200)])
    == "working from 0, working from 100"

  at = each(hour(98) - 1us, hour(202) + 1us)
  expect history_of(services, [Picture { ..picture(0, card: 200), at }])
    == "working from 0, misdated from 100"
}

test "a picture that names its card is a sign of life for no other" {
  expect history_of([service(100, :dead, 0), service(200, :dead, 1)], [picture(50, card: 200)])
    == "dead from 0, dead from 100"
  expect history_of([service(100, :working, 1), service(200, :dead, 0)], [picture(102, card: 100)])
    == "working from 0, dead from 100"
}

test "a dead camera's card isn't brought to life by a picture dated before it went in" {
  expect history_of([service(100, :working, 0), service(200, :dead, 1)], [picture(99, card: 200)])
    == "working from 0, dead from 100"
}

test "nothing is known of a camera after its last service" {
  expect history([], [5], is_removed: false) == "unchecked from 0"
  expect history([service(100, :working, 0)], [150], is_removed: false)
    == "working from 0, unchecked from 100"
}

test "services have to follow the start and each other" {
  expect are_in_order(hour(0), [service(1, :working, 0), service(2, :dead, 0)])
  expect not are_in_order(hour(0), [service(0, :working, 0)])
  expect not are_in_order(hour(0), [service(1, :working, 0), service(1, :dead, 0)])
}

type Hour = Int where 0 <= it < 100
type Few = Int where 0 <= it <= 2

// This starts from what really happened, and knows none of the program's rules.
test "whatever pictures a server loses or gains, no dead or unseen hour passes for a working one" (
  triggers: List<Hour>,
  died: Hour?,
  lost_count: Few,
  foreign: List<Hour>,
) {
  on_card = triggers.filter(n => n < (died else 100))
  lost = on_card.first_items(lost_count)

  // No count could show that the server has swapped some pictures for as many others.
  if lost.size == foreign.size and not lost.is_empty() { return }

  services = [service(100, if died is none { :working } else { :dead }, on_card.size)]
  deployment = Deployment { site: "ridge", start: hour(0), services, is_removed: true }
  on_server = on_card[lost.size..] + foreign
  for span in deployment.spans(on_server.map(n => picture(n))) {
    if span.state is not :working { continue }
    expect span.period.end <= hour(died else 100)
    expect not lost.any(n => span.period.has(hour(n)))
  }
}
