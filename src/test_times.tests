// Short ways to write a time in a test. They count from the noon that begins the night of 1 July
// 2026, which is midnight in UTC.
import time
import ./timeline { Period }

pub const first_night = time.Date { year: 2026, month: 7, day: 1 }

pub fn minute(n: Int) -> Moment { first_night.start_of_day() + 1m * n }

pub fn hour(n: Int) -> Moment { minute(60 * n) }

pub fn minutes(start: Int, end: Int) -> Period { Period { start: minute(start), end: minute(end) } }

pub fn hours(start: Int, end: Int) -> Period { Period { start: hour(start), end: hour(end) } }
