// Says when each night begins and ends.
import time
import tzdata
import zone
import ./timeline { Period }

// A night ends on the day after its date, so that day has to be a date too.
pub type NightDate = time.Date where it.year < 9999, "is too far in the future"

const clocks = tzdata.load("Pacific/Auckland") else panic("the time zone is built in")
const twelve = time.TimeOfDay { hour: 12, minute: 0, second: 0, ms: 0 }

// The zone library claims nothing of the first year or the last, so they only have the bounds.
spec fn is_noon_on(at: Moment, date: time.Date) -> Bool {
  ahead = date.start_of_day() + 12h - at
  11h <= ahead <= 13h and (date.year is 0 | 9999 or ahead == 1s * clocks.offset_at(at).seconds)
}

pub spec fn is_night_of(night: Period, date: time.Date) -> Bool {
  is_noon_on(night.start, date) and date.plus_days(1) is some(next) and is_noon_on(night.end, next)
}

// Returns a period for each date from `first` to `last`. It runs from that day's noon to the next
// day's, on New Zealand's clocks, so it has 23 or 25 hours when they change.
pub fn nights(first: NightDate, last: NightDate) -> List<Period> {
  // Each date has its own night, and there are no others.
  claim result.size == max(0, last.day_number() - first.day_number() + 1)
  claim every i, date in first.through(last) { is_night_of(result[i], date) }

  // Each night begins as the one before it ends, so no picture falls between two, or in both.
  claim every i in 1..result.size { result[i].start == result[i - 1].end }

  // An empty night would pass for an absence, even with no camera.
  claim every night in result { 22h <= night.end - night.start <= 26h }

  day_after = last.plus_days(1) else panic("a night's date isn't the last date")
  noons = first.through(day_after).map(date => noon(date))
  if noons.is_empty() { return [] }
  List.filled_by(noons.size - 1, i => Period { start: noons[i], end: noons[i + 1] })
}

// The clocks change in the small hours, so an evening always has twelve hours.
pub fn midnight(night: Period) -> Moment { night.start + 12h }

fn noon(date: time.Date) -> Moment {
  claim is_noon_on(result, date)

  // A proof can't see into the zone's data, so this checks it. A test tries every date.
  match clocks.to_moment(zone.LocalTime { date, time: twelve }) {
    :unique(at) if 11h <= date.at(twelve) - at <= 13h => at
    else => panic("New Zealand has one noon a day, from 11 to 13 hours before UTC's")
  }
}
