fn date(text: Str) -> NightDate { time.Date.parse(text) else panic("that's a date") }

fn night_in_utc(day: Str) -> Text {
  [night] = nights(date(day), date(day)) else panic("one date has one night")
  "{time.format(night.start)} for {(night.end - night.start) / 1h} hours"
}

test night_in_utc {
  "2026-01-10" => "2026-01-09T23:00:00.000Z for 24 hours"
  "2026-04-04" => "2026-04-03T23:00:00.000Z for 25 hours"
  "2026-07-10" => "2026-07-10T00:00:00.000Z for 24 hours"
  "2026-09-26" => "2026-09-26T00:00:00.000Z for 23 hours"
}

test "there's a night for each date, however far off" {
  expect nights(date("2028-01-01"), date("2028-12-31")).size == 366
  expect nights(date("0000-01-01"), date("0000-01-02")).size == 2
  expect nights(date("9998-12-31"), date("9998-12-31")).size == 1
  expect nights(date("2026-01-09"), date("2026-01-01")).is_empty()
}

test "every date that there is has a noon" {
  set_time_limit(120s)
  last = time.Date { year: 9999, month: 12, day: 31 }
  expect date("0000-01-01").through(last).all(day => {
    clocks.to_local(noon(day)) == zone.LocalTime { date: day, time: twelve }
  })
}

test "every night has its midnight, since New Zealand took up a standard time" {
  set_time_limit(120s)
  expect nights(date("1868-11-02"), date("9998-12-31")).all(night => {
    clocks.to_local(midnight(night)).time == time.TimeOfDay { ..twelve, hour: 0 }
  })
}
