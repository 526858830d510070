import time
import ./calendar
import ./cameras { Span }
import ./sites { SitePicture, Site }
import ./timeline { Period }

fn stoat_at(at: Moment) -> SitePicture {
  SitePicture { id: "{at}", at, status: :settled(["stoat"]) }
}

// Three nights around the end of July. The ridge's camera sees a stoat twice on the first, and is
// dead on the third. The creek has no camera.
fn sample_report(creek: Str = "creek") -> Report {
  first = time.Date { year: 2026, month: 7, day: 30 }
  last = time.Date { year: 2026, month: 8, day: 1 }
  nights = calendar.nights(first, last)
  spans = [
    Span { period: Period { start: nights[0].start, end: nights[1].end }, state: :working },
    Span { period: nights[2], state: :dead },
  ]
  pictures = [1, 5, 50].map(n => stoat_at(nights[0].start + 1h * n))
  found = Survey {
    dates: first.through(last),
    sites: [(creek, Site(nights, [], [])), ("ridge", Site(nights, spans, pictures))],
    species: [],
  }

  Report(found, ["rat", "stoat"], 30m)
}

fn Report.lines(self, name: Str) -> List<Text> {
  file =
    @into_files().first_where(each_file => each_file.name == name) else panic("there's no {name}")
  file.text.trim_prefix("\u{feff}").lines().map(line => copy line)
}

test "each species has a site-by-night table" {
  expect sample_report().lines("nights-stoat.csv") == [
    "site,2026-07-30,2026-07-31,2026-08-01",
    "creek,no camera,no camera,no camera",
    "ridge,2,0,seen (dead)",
  ]
  expect sample_report().lines("nights-rat.csv")[2] == "ridge,0,0,dead"
}

test "rates are given overall, by site and by month" {
  report = sample_report()
  expect report.lines("rates.csv")[1..] == ["rat,0,2,0.00,0,4", "stoat,2,2,100.00,0,4"]
  expect report.lines("rates-by-site.csv")[3..]
    == ["stoat,creek,0,0,NA,0,3", "stoat,ridge,2,2,100.00,0,1"]
  expect report.lines("rates-by-month.csv")[3..]
    == ["stoat,2026-07,2,2,100.00,0,2", "stoat,2026-08,0,0,NA,0,2"]
}

test "each month's rate is from its own nights, through a leap day and two new years" {
  first = time.Date { year: 2023, month: 12, day: 30 }
  last = time.Date { year: 2025, month: 1, day: 2 }
  dates = first.through(last)
  nights = calendar.nights(first, last)
  spans = nights.map(night => Span { period: night, state: :working })

  // A stoat comes on the first night of January, the first two of February, and so on.
  var pictures = List<SitePicture>()
  for i, date in dates {
    if date.day > date.month { continue }
    pictures.push(stoat_at(nights[i].start))
  }

  site = Site(nights, spans, pictures)
  found = Survey { dates, sites: [("ridge", site)], species: [] }
  expect Report(found, ["stoat"], 30m).lines("rates-by-month.csv")[1..] == [
    "stoat,2023-12,0,2,0.00,0,0",
    "stoat,2024-01,1,31,3.23,0,0",
    "stoat,2024-02,2,29,6.90,0,0",
    "stoat,2024-03,3,31,9.68,0,0",
    "stoat,2024-04,4,30,13.33,0,0",
    "stoat,2024-05,5,31,16.13,0,0",
    "stoat,2024-06,6,30,20.00,0,0",
    "stoat,2024-07,7,31,22.58,0,0",
    "stoat,2024-08,8,31,25.81,0,0",
    "stoat,2024-09,9,30,30.00,0,0",
    "stoat,2024-10,10,31,32.26,0,0",
    "stoat,2024-11,11,30,36.67,0,0",
    "stoat,2024-12,12,31,38.71,0,0",
    "stoat,2025-01,1,2,50.00,0,0",
  ]
}

test "each file begins with a byte-order mark and its columns' names" {
  columns = "visits,working_nights,visits_per_100_nights,unreviewed_nights,unwatched_nights"
  expect sample_report().into_files().map(file => "{file.name}: {file.text.cut('\n').0}") == [
    "nights-rat.csv: \u{feff}site,2026-07-30,2026-07-31,2026-08-01",
    "nights-stoat.csv: \u{feff}site,2026-07-30,2026-07-31,2026-08-01",
    "rates.csv: \u{feff}species,{columns}",
    "rates-by-site.csv: \u{feff}species,site,{columns}",
    "rates-by-month.csv: \u{feff}species,month,{columns}",
  ]
}

test "a name can't break a row, or run as a formula" {
  expect sample_report("a,b").lines("nights-rat.csv")[1].starts_with(`"a,b",no camera`)
  expect sample_report("=1+1").lines("nights-rat.csv")[1].contains("'=1+1")
}
