// Lays out the results: a site-by-night table for each species, and the rates.
import codec
import csv
import sha256
import time { Date, YearMonth }
import unicode
import ./changes
import ./occasions { Detection }
import ./pairs { PairedSite }
import ./rates
import ./sites { Cell, Doubt }
import ./survey { Survey }
import ./visits

pub data File { name: Text, text: Text }

// `summary` is for the terminal.
pub data Report { files: List<File>, summary: Text }

pub type Row = List<Text>

// One species' cells, with a row for each of a survey's sites and a column for each of its dates.
pub type Grid = List<List<Cell>>

const rate_columns: Row = [
  "visits",
  "working_nights",
  "visits_per_100_nights",
  "unreviewed_nights",
  "unwatched_nights",
]

// `paired` is the sites to compare with an earlier period. `occasion` is how many nights
// each column of a detection history has.
pub fn Report.new(
  found: Survey,
  all_species: [Text],
  gap: visits.Gap,
  paired: List<PairedSite>? = none,
  occasion: occasions.Length? = none,
) -> Report {
  // Each species has its own table, and its rates are made from that table's cells.
  claim result.files.size
    == all_species.size * (if occasion is none { 1 } else { 2 })
      + if paired is none { 3 } else { 6 }
  claim every i, species in all_species {
    result.files[i]
      == csv_file(file_name("nights-", species), night_rows(found, grid_of(found, species, gap)))
  }

  claim result.files[all_species.size] == csv_file(
    "rates",
    rate_table(
      ["species"],
      all_species.map(species => overall_row(species, grid_of(found, species, gap))),
    ),
  )
  claim result.files[all_species.size + 1] == csv_file(
    "rates-by-site",
    rate_table(
      ["species", "site"],
      all_species.flat_map(species => site_rows(species, found, grid_of(found, species, gap))),
    ),
  )
  claim result.files[all_species.size + 2] == csv_file(
    "rates-by-month",
    rate_table(
      ["species", "month"],
      all_species.flat_map(
        species => month_rows(species, found.dates, grid_of(found, species, gap))
      ),
    ),
  )

  // So is its detection history, whether or not there's a comparison.
  claim if occasion is some(length) {
    every i, species in all_species {
      result.files[all_species.size + 3 + i] == history_file(found, species, gap, length)
    }
  }

  // No disk refuses a file for the length of its name.
  claim every file in result.files { file.name.size <= 255 }

  var files = List<File>(), overall = List<Row>(), by_site = List<Row>(), by_month = List<Row>()
  for i, species in all_species {
    invariant overall == all_species[..i].map(done => overall_row(done, grid_of(found, done, gap)))
    invariant by_site
      == all_species[..i].flat_map(done => site_rows(done, found, grid_of(found, done, gap)))
    invariant by_month
      == all_species[..i].flat_map(done => month_rows(done, found.dates, grid_of(found, done, gap)))

    grid = grid_of(found, species, gap)
    files.push(csv_file(file_name("nights-", species), night_rows(found, grid)))
    overall.push(overall_row(species, grid))
    by_site.append(site_rows(species, found, grid))
    by_month.append(month_rows(species, found.dates, grid))
  }

  totals = rate_table(["species"], overall)
  files.push(csv_file("rates", totals))
  files.push(csv_file("rates-by-site", rate_table(["species", "site"], by_site)))
  files.push(csv_file("rates-by-month", rate_table(["species", "month"], by_month)))
  if occasion is some(length) {
    files.append(all_species.map(species => history_file(found, species, gap, length)))
  }

  summary = unicode.format_table(totals, [:left, :right, :right, :right, :right, :right])
  paired_sites = paired else return Report { files, summary }

  compared = comparison(paired_sites, all_species, gap)
  Report { files: files + compared.files, summary: summary + "\n" + compared.summary }
}

fn comparison(paired: [PairedSite], all_species: [Text], gap: visits.Gap) -> Report {
  tables = changes.Tables(paired, all_species, gap)
  Report {
    files: [
      csv_file("change-by-site", tables.by_site),
      csv_file("change", tables.overall),
      csv_file("review", tables.review),
    ],
    summary: unicode.format_table(
      tables.overall,
      [unicode.Align.left] + List.filled(9, unicode.Align.right),
    ),
  }
}

pub fn grid_of(found: Survey, species: Str, gap: visits.Gap) -> Grid {
  claim result.size == found.sites.size
  claim every i, (_, site) in found.sites { result[i] == site.row(species, gap) }

  found.sites.map(named => named.1.row(species, gap))
}

pub fn night_rows(found: Survey, grid: Grid) -> List<Row> {
  // Each cell is beside its own site's name, and under its own date.
  claim result.size == 1 + found.sites.size
  claim result[0].size == 1 + found.dates.size
  claim every column, date in found.dates { result[0][1 + column] == "{date}" }
  claim every i, (name, _) in found.sites {
    row = result[1 + i]
    row.size == 1 + grid[i].size
      and row[0] == name
      and every column, cell in grid[i] { row[1 + column] == cell_text(cell) }
  }

  var rows: List<Row> = [row_of(["site"], found.dates.map(date => "{date}"))]
  for i, (name, _) in found.sites {
    rows.push(row_of([name], grid[i].map(cell => cell_text(cell))))
  }

  rows
}

fn history_file(found: Survey, species: Str, gap: visits.Gap, length: occasions.Length) -> File {
  claim result == csv_file(
    file_name("detections-", species),
    history_rows(found, grid_of(found, species, gap), length),
  )

  rows = history_rows(found, grid_of(found, species, gap), length)
  csv_file(file_name("detections-", species), rows)
}

pub fn history_rows(found: Survey, grid: Grid, length: occasions.Length) -> List<Row> {
  // Each cell is beside its own site's name, and under the date of its occasion's first night.
  spec columns = occasions.split(found.dates.size, length)
  claim result.size == 1 + found.sites.size
  claim result[0].size == 1 + columns.size
  claim every column, occasion in columns {
    result[0][1 + column] == "{found.dates[occasion.start]}"
  }

  claim every i, (name, _) in found.sites {
    row = result[1 + i]
    row.size == 1 + columns.size and row[0] == name and every column, occasion in columns {
      row[1 + column] == detection_text(occasion.detection(grid[i]))
    }
  }

  all_occasions = occasions.split(found.dates.size, length)
  first_dates = all_occasions.map(occasion => "{found.dates[occasion.start]}")
  var rows: List<Row> = [row_of(["site"], first_dates)]
  for i, (name, _) in found.sites {
    cells = all_occasions.map(occasion => copy detection_text(occasion.detection(grid[i])))
    rows.push(row_of([name], cells))
  }

  rows
}

table detection_text(detection: Detection) -> Str {
  :seen    => "1"
  :absent  => "0"
  :unknown => "NA"
}

fn rate_table(keys: [Str], take rows: List<Row>) -> List<Row> {
  claim result == [row_of(keys, rate_columns)] + old rows

  rows.insert(0, row_of(keys, rate_columns))
  rows
}

fn overall_row(species: Str, grid: Grid) -> Row {
  claim result == row_of([species], rate_texts(grid.flatten()))

  row_of([species], rate_texts(grid.flatten()))
}

fn site_rows(species: Str, found: Survey, grid: Grid) -> List<Row> {
  claim result.size == found.sites.size
  claim every i, (name, _) in found.sites {
    result[i] == row_of([species, name], rate_texts(grid[i]))
  }

  List.filled_by(found.sites.size, i => row_of([species, found.sites[i].0], rate_texts(grid[i])))
}

fn month_rows(species: Str, dates: [Date], grid: Grid) -> List<Row> {
  // Each month has one row, which pools every site's cells under that month's own dates.
  claim result.size == columns_by_month(dates).size
  claim every i, month in columns_by_month(dates).keys() {
    cells = cells_at(grid, columns_by_month(dates)[month])
    result[i] == row_of([species, "{month}"], rate_texts(cells))
  }

  columns_by_month(dates).map((month, columns) => {
    row_of([species, "{month}"], rate_texts(cells_at(grid, columns)))
  })
}

fn cells_at(grid: Grid, columns: [Int]) -> List<Cell> {
  claim result == grid.flat_map(row => columns.map(column => row[column]))

  grid.flat_map(row => columns.map(column => row[column]))
}

spec fn is_in(date: Date, month: YearMonth) -> Bool {
  date.year == month.year and date.month == month.month
}

// The columns before `end` whose dates are in the month.
spec fn columns_in(month: YearMonth, dates: [Date], end: Int) -> List<Int> {
  range_list(0, end).filter(column => dates.get(column) is some(date) and is_in(date, month))
}

fn columns_by_month(dates: [Date]) -> Map<YearMonth, List<Int>> {
  claim every month: YearMonth { result.has(month) == dates.any(date => is_in(date, month)) }
  claim every month, columns in result { columns == columns_in(month, dates, dates.size) }

  var by_month = Map<YearMonth, List<Int>>()
  for column, date in dates {
    invariant every month: YearMonth {
      by_month.has(month) == dates[..column].any(done => is_in(done, month))
    }

    invariant every month: YearMonth {
      (by_month.get(month) else []) == columns_in(month, dates, column)
    }

    by_month.get_or_insert(date.year_month(), []).push(column)
  }

  by_month
}

pub fn row_of(keys: [Str], values: [Text]) -> Row {
  claim result.size == keys.size + values.size and result[keys.size..] == values
  claim every i, key in keys { result[i] == key }

  keys.map(key => copy key) + values
}

table doubt_text(doubt: Doubt) -> Str {
  :dead       => "dead"
  :no_camera  => "no camera"
  :unchecked  => "unchecked"
  :unreviewed => "unreviewed"
}

// No cell is left blank, since a spreadsheet would take a blank for a zero.
fn cell_text(cell: Cell) -> Text {
  claim (result == "0") == (cell is :counted(0))

  // A cell is a number only if it's a count of visits.
  claim if cell is :counted(count) {
    result == "{count}"
  } else {
    result.size > 0 and result[0] is 'a'..='z'
  }

  match cell {
    :counted(count) => "{count}"
    :continued => "continued"
    :doubted(doubt, false) => doubt_text(doubt)
    :doubted(doubt, true) => "seen ({doubt_text(doubt)})"
  }
}

spec fn is_figure(text: Str, column: Str, total: rates.Tally) -> Bool {
  match column {
    "visits" => text == "{total.visits}"
    "working_nights" => text == "{total.working_nights}"
    "unreviewed_nights" => text == "{total.unreviewed_nights}"
    "unwatched_nights" => text == "{total.unwatched_nights}"
    "visits_per_100_nights" => if total.per_hundred_nights() is some(rate) {
      text == rate.text()
    } else {
      text == "NA"
    }
    else => false
  }
}

fn rate_texts(cells: [Cell]) -> Row {
  // Each figure is in the place that `rate_columns` gives it.
  claim result.size == rate_columns.size
  claim every i, column in rate_columns { is_figure(result[i], column, rates.tally(cells)) }

  total = rates.tally(cells)
  [
    "{total.visits}",
    "{total.working_nights}",
    if total.per_hundred_nights() is some(rate) { rate.text() } else { "NA" },
    "{total.unreviewed_nights}",
    "{total.unwatched_nights}",
  ]
}

// This is what's left of the 255 bytes that a file's name can have.
const max_name_bytes = 255 - ".csv".size

// Volunteers choose the species' names. This escapes what a file's name can't safely hold, in a way
// that keeps different species apart, and leaves letters such as ū readable.
fn file_name(prefix: Str, species: Str) -> Text {
  claim result.size <= max_name_bytes

  var name = copy prefix
  for char in species.chars {
    text = "{char}"
    name.add(if char == ' ' or unicode.is_letter(char) { text } else { text.percent_encode() })
  }

  if name.size <= max_name_bytes { return name }

  // Any other + has been escaped, so this can't be a shorter species' name.
  tag = "+" + codec.hex(sha256.sha256(species)[..8])
  name.first_bytes(max_name_bytes - tag.size) + tag
}

// Without the byte-order mark, Excel garbles the macrons in Māori names.
fn csv_file(name: Str, rows: [Row]) -> File {
  claim result.name == "{name}.csv"

  var sheet = csv.Writer.for_people(',', line_ending: :lf)
  for row in rows { sheet.write_row(row) }
  File { name: "{name}.csv", text: "\u{feff}" + sheet.take_text() }
}
