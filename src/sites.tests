import ./labels { Answer }
import ./test_times { hour, hours }

const stoat: Answer = ["stoat"]

fn span(start: Int, end: Int, state: cameras.State) -> Span {
  Span { period: hours(start, end), state }
}

fn picture(at: Int, shows: Answer?) -> SitePicture {
  status: Status = if shows is some(answer) { :settled(answer) } else { :unsettled(:too_few) }
  SitePicture { id: "p{at}", at: hour(at), status }
}

// Returns two nights of the stoat table. They meet at hour 24.
fn stoat_row(spans: [Span], pictures: [SitePicture] = []) -> List<Cell> {
  Site([hours(0, 24), hours(24, 48)], spans, pictures).row("stoat", 2h)
}

const watched = [span(0, 48, :working)]

test "a watched night with no stoat is an absence" {
  expect stoat_row(watched, [picture(3, ["rat"]), picture(4, [])]) == [:counted(0), :counted(0)]
}

test "a stoat counts in a picture that has other animals too" {
  expect stoat_row(watched, [picture(3, ["rat", "stoat"]), picture(9, stoat)])
    == [:counted(2), :counted(0)]
}

test "a night that's watched only in part isn't counted" {
  expect stoat_row([span(1, 48, :working)]) == [:doubted(:no_camera, false), :counted(0)]
  expect stoat_row([span(0, 30, :working), span(31, 48, :working)])
    == [:counted(0), :doubted(:no_camera, false)]
  expect stoat_row([span(0, 47, :working), span(47, 48, :dead)])
    == [:counted(0), :doubted(:dead, false)]
  expect stoat_row([span(0, 30, :working), span(30, 99, :unchecked)])
    == [:counted(0), :doubted(:unchecked, false)]
}

test "one camera can take over from another" {
  expect stoat_row([span(10, 48, :working), span(0, 10, :working)]) == [:counted(0), :counted(0)]
}

test "a dead camera spoils the night, even beside one that works" {
  expect stoat_row([span(0, 48, :working), span(24, 48, :dead)])
    == [:counted(0), :doubted(:dead, false)]
}

test "a night with a picture that's unreviewed or missing isn't counted" {
  expect stoat_row(watched, [picture(24, none)]) == [:counted(0), :doubted(:unreviewed, false)]
  expect stoat_row([span(0, 24, :incomplete), span(24, 48, :working)])
    == [:doubted(:unreviewed, false), :counted(0)]
}

test "where several reasons apply to a night, its cell gives the first" {
  in_order: List<Doubt> = [:dead, :no_camera, :unchecked, :unreviewed]
  reasons = in_order.filter(_ => each(false, true))
  var spans: List<Span> = [span(1, 48, :working)]
  if not reasons.has(:no_camera) { spans.push(span(0, 1, :working)) }
  if reasons.has(:dead) { spans.push(span(2, 3, :dead)) }
  if reasons.has(:unchecked) { spans.push(span(3, 4, :unchecked)) }
  if reasons.has(:unreviewed) { spans.push(span(4, 5, :incomplete)) }

  expected: Cell = if reasons.first() is some(first) { :doubted(first, false) } else { :counted(0) }
  expect stoat_row(spans)[0] == expected
}

test "a stoat on a night that isn't counted is still shown" {
  expect stoat_row(watched, [picture(3, stoat), picture(9, none)])
    == [:doubted(:unreviewed, true), :counted(0)]
}

test "a visit that runs into the next night counts once, and leaves no absence there" {
  expect stoat_row(watched, [picture(23, stoat), picture(25, stoat)]) == [:counted(1), :continued]
  expect stoat_row(watched, [picture(23, stoat), picture(25, stoat), picture(40, stoat)])
    == [:counted(1), :counted(1)]
  expect stoat_row(watched, [picture(-1, stoat), picture(0, stoat)]) == [:continued, :counted(0)]
}

fn cameras_watching(spans: [Span]) -> Size? { Site([], spans, []).cameras_watching(hours(0, 24)) }

test "a watched night has as many cameras as it has spans at its midnight" {
  expect cameras_watching([span(0, 12, :working), span(12, 12, :dead), span(12, 24, :working)]) == 1
  expect cameras_watching([span(0, 24, :working), span(12, 13, :working)]) == 2
  expect cameras_watching([span(0, 24, :working), span(11, 12, :working)]) == 1
  expect cameras_watching([span(0, 24, :working), span(11, 12, :dead)]) is none
}
