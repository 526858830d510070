// Lays out the results: a site-by-night table for each species, and the rates.
import csv
import time { Date, YearMonth }
import unicode
import ./rates
import ./sites { Cell, Doubt }
import ./survey { Survey }
import ./visits

pub data File { name: Text, text: Text }

// `summary` is for the terminal.
pub data Report { files: List<File>, summary: Text }

type Row = List<Text>

// One species' cells, with a row for each of a survey's sites and a column for each of its dates.
type Grid = List<List<Cell>>

const rate_columns: Row = [
  "visits",
  "working_nights",
  "visits_per_100_nights",
  "unreviewed_nights",
  "unwatched_nights",
]

pub fn Report.new(found: Survey, all_species: [Text], gap: visits.Gap) -> Report {
  var overall: List<Row> = [row_of(["species"], rate_columns)]
  var by_site: List<Row> = [row_of(["species", "site"], rate_columns)]
  var by_month: List<Row> = [row_of(["species", "month"], rate_columns)]
  var files = List<File>()
  for species in all_species {
    grid = found.sites.map(named => named.1.row(species, gap))
    var nights: List<Row> = [row_of(["site"], found.dates.map(date => "{date}"))]
    for i, (site, _) in found.sites {
      nights.push(row_of([site], grid[i].map(cell => cell_text(cell))))
      by_site.push(row_of([species, site], rate_texts(grid[i])))
    }

    by_month.append(month_rows(species, found.dates, grid))
    overall.push(row_of([species], rate_texts(grid.flatten())))
    files.push(csv_file("nights-{file_name(species)}", nights))
  }

  files.push(csv_file("rates", overall))
  files.push(csv_file("rates-by-site", by_site))
  files.push(csv_file("rates-by-month", by_month))
  summary = unicode.format_table(overall, [:left, :right, :right, :right, :right, :right])
  Report { files, summary }
}

fn month_rows(species: Str, dates: [Date], grid: Grid) -> List<Row> {
  // Each month has one row, which pools every site's cells under that month's own dates.
  claim result.size == columns_by_month(dates).size
  claim every i, month in columns_by_month(dates).keys() {
    cells = cells_at(grid, columns_by_month(dates)[month])
    result[i] == row_of([species, "{month}"], rate_texts(cells))
  }

  columns_by_month(dates).map((month, columns) => {
    row_of([species, "{month}"], rate_texts(cells_at(grid, columns)))
  })
}

fn cells_at(grid: Grid, columns: [Int]) -> List<Cell> {
  claim result == grid.flat_map(row => columns.map(column => row[column]))

  grid.flat_map(row => columns.map(column => row[column]))
}

spec fn is_in(date: Date, month: YearMonth) -> Bool {
  date.year == month.year and date.month == month.month
}

// The columns before `end` whose dates are in the month.
spec fn columns_in(month: YearMonth, dates: [Date], end: Int) -> List<Int> {
  range_list(0, end).filter(column => dates.get(column) is some(date) and is_in(date, month))
}

fn columns_by_month(dates: [Date]) -> Map<YearMonth, List<Int>> {
  claim every month: YearMonth { result.has(month) == dates.any(date => is_in(date, month)) }
  claim every month, columns in result { columns == columns_in(month, dates, dates.size) }

  var by_month = Map<YearMonth, List<Int>>()
  for column, date in dates {
    invariant every month: YearMonth {
      by_month.has(month) == dates[..column].any(done => is_in(done, month))
    }

    invariant every month: YearMonth {
      (by_month.get(month) else []) == columns_in(month, dates, column)
    }

    by_month.get_or_insert(date.year_month(), []).push(column)
  }

  by_month
}

fn row_of(keys: [Str], values: [Text]) -> Row { keys.map(key => copy key) + values }

table doubt_text(doubt: Doubt) -> Str {
  :dead       => "dead"
  :no_camera  => "no camera"
  :unchecked  => "unchecked"
  :unreviewed => "unreviewed"
}

// No cell is left blank, since a spreadsheet would take a blank for a zero.
fn cell_text(cell: Cell) -> Text {
  claim (result == "0") == (cell is :counted(0))

  match cell {
    :counted(count) => "{count}"
    :continued => "continued"
    :doubted(doubt, false) => doubt_text(doubt)
    :doubted(doubt, true) => "seen ({doubt_text(doubt)})"
  }
}

fn rate_texts(cells: [Cell]) -> Row {
  total = rates.tally(cells)
  [
    "{total.visits}",
    "{total.working_nights}",
    if total.per_hundred_nights() is some(rate) { rate.text() } else { "NA" },
    "{total.unreviewed_nights}",
    "{total.unwatched_nights}",
  ]
}

// Volunteers choose the species' names. This escapes what a file's name can't safely hold, in a way
// that keeps different species apart, and leaves letters such as ū readable.
fn file_name(species: Str) -> Text {
  var name = ""
  for char in species.chars {
    text = "{char}"
    name.add(if char == ' ' or unicode.is_letter(char) { text } else { text.percent_encode() })
  }

  name
}

// Without the byte-order mark, Excel garbles the macrons in Māori names.
fn csv_file(name: Str, rows: [Row]) -> File {
  var sheet = csv.Writer.for_people(',', line_ending: :lf)
  for row in rows { sheet.write_row(row) }
  File { name: "{name}.csv", text: "\u{feff}" + sheet.take_text() }
}
