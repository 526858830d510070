// Says when each night begins and ends.
import time
import tzdata
import zone
import ./timeline { Period }

// A night ends on the day after its date, so that day has to be a date too.
pub type NightDate = time.Date where it.year < 9999, "is too far in the future"

// Returns a period for each date from `first` to `last`. It runs from that day's noon to the next
// day's, on New Zealand's clocks, so it has 23 or 25 hours when they change.
pub fn nights(first: NightDate, last: NightDate) -> List<Period> {
  // Each night begins as the one before it ends, so no picture falls between two, or in both.
  claim every i in 1..result.size { result[i].start == result[i - 1].end }

  clocks = tzdata.load("Pacific/Auckland") else panic("the time zone is built in")
  day_after = last.plus_days(1) else panic("a night's date isn't the last date")
  noons = first.through(day_after).map(date => noon(date, clocks))
  if noons.is_empty() { return [] }
  List.filled_by(noons.size - 1, i => Period { start: noons[i], end: noons[i + 1] })
}

fn noon(date: time.Date, clocks: zone.Zone) -> Moment {
  twelve = time.TimeOfDay { hour: 12, minute: 0, second: 0, ms: 0 }
  match clocks.to_moment(zone.LocalTime { date, time: twelve }) {
    :unique(at) | :ambiguous(at, _) | :skipped(_, at) => at
  }
}
