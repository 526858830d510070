import time
import ./calendar
import ./cameras { Span }
import ./sites { Picture, Site }
import ./timeline { Period }

// Three nights around the end of July. The ridge's camera sees a stoat twice on the first, and is
// dead on the third. The creek has no camera.
fn sample_report(creek: Str = "creek") -> Report {
  first = time.Date { year: 2026, month: 7, day: 30 }
  last = time.Date { year: 2026, month: 8, day: 1 }
  nights = calendar.nights(first, last)
  spans = [
    Span { period: Period { start: nights[0].start, end: nights[1].end }, state: :working },
    Span { period: nights[2], state: :dead },
  ]
  pictures = [1, 5, 50].map(n => Picture { at: nights[0].start + 1h * n, shows: some(["stoat"]) })
  found = Survey {
    dates: first.through(last),
    sites: [(creek, Site(nights, [], [])), ("ridge", Site(nights, spans, pictures))],
    species: [],
    warnings: [],
  }

  Report(found, ["rat", "stoat"], 30m)
}

fn Report.lines(self, name: Str) -> List<Text> {
  file = @files.first_where(each_file => each_file.name == name) else panic("there's no {name}")
  file.text.trim_prefix("\u{feff}").lines().map(line => copy line)
}

test "each species has a site-by-night table" {
  expect sample_report().lines("nights-stoat.csv") == [
    "site,2026-07-30,2026-07-31,2026-08-01",
    "creek,no camera,no camera,no camera",
    "ridge,2,0,seen (dead)",
  ]
  expect sample_report().lines("nights-rat.csv")[2] == "ridge,0,0,dead"
}

test "rates are given overall, by site and by month" {
  report = sample_report()
  expect report.lines("rates.csv")[1..] == ["rat,0,2,0.00,0,4", "stoat,2,2,100.00,0,4"]
  expect report.lines("rates-by-site.csv")[3..]
    == ["stoat,creek,0,0,NA,0,3", "stoat,ridge,2,2,100.00,0,1"]
  expect report.lines("rates-by-month.csv")[3..]
    == ["stoat,2026-07,2,2,100.00,0,2", "stoat,2026-08,0,0,NA,0,2"]
}

test "a name can't break a row, or run as a formula" {
  expect sample_report("a,b").lines("nights-rat.csv")[1].starts_with(`"a,b",no camera`)
  expect sample_report("=1+1").lines("nights-rat.csv")[1].contains("'=1+1")
}

test file_name {
  "kererū"         => "kererū"
  "ship rat"       => "ship rat"
  "stoat/weasel"   => "stoat%2Fweasel"
  "stoat%2Fweasel" => "stoat%252Fweasel"
}
