// Lays out the rates, from the cells of the night tables.
import time { Date }
import ../months { columns_by_month }
import ../rates
import ../sites { Cell }
import ../survey { Survey }
import ./csv_files { File, csv_file }
import ./layout { Row, row_of }
import ./night_table { Grid }

const rate_columns: Row = [
  "visits",
  "working_nights",
  "visits_per_100_nights",
  "unreviewed_nights",
  "unwatched_nights",
]

// These are the rows below each table's headings.
pub data RateTables { overall: List<Row> = [], by_site: List<Row> = [], by_month: List<Row> = [] }

pub fn RateTables.add(edit self, species: Str, found: Survey, grid: Grid) {
  @overall.push(overall_row(species, grid))
  @by_site.append(site_rows(species, found, grid))
  @by_month.append(month_rows(species, found.dates, grid))
}

pub fn RateTables.files(self) -> List<File> {
  claim result == [
    csv_file("rates", with_headings(["species"], @overall)),
    csv_file("rates-by-site", with_headings(["species", "site"], @by_site)),
    csv_file("rates-by-month", with_headings(["species", "month"], @by_month)),
  ]

  [
    csv_file("rates", with_headings(["species"], @overall)),
    csv_file("rates-by-site", with_headings(["species", "site"], @by_site)),
    csv_file("rates-by-month", with_headings(["species", "month"], @by_month)),
  ]
}

pub fn RateTables.summary(self) -> Text {
  layout.lined_up(with_headings(["species"], @overall), words: ["species"])
}

fn with_headings(keys: [Str], rows: [Row]) -> List<Row> {
  claim result == [row_of(keys, rate_columns)] + rows

  [row_of(keys, rate_columns)] + rows
}

pub fn overall_row(species: Str, grid: Grid) -> Row {
  claim result == row_of([species], rate_texts(grid.flatten()))

  row_of([species], rate_texts(grid.flatten()))
}

pub fn site_rows(species: Str, found: Survey, grid: Grid) -> List<Row> {
  claim result.size == found.sites.size
  claim every i, (name, _) in found.sites {
    result[i] == row_of([species, name], rate_texts(grid[i]))
  }

  List.filled_by(found.sites.size, i => row_of([species, found.sites[i].0], rate_texts(grid[i])))
}

pub fn month_rows(species: Str, dates: [Date], grid: Grid) -> List<Row> {
  // Each month has one row, which pools every site's cells under that month's own dates.
  claim result.size == columns_by_month(dates).size
  claim every i, month in columns_by_month(dates).keys() {
    cells = cells_at(grid, columns_by_month(dates)[month])
    result[i] == row_of([species, "{month}"], rate_texts(cells))
  }

  columns_by_month(dates).map((month, columns) => {
    row_of([species, "{month}"], rate_texts(cells_at(grid, columns)))
  })
}

fn cells_at(grid: Grid, columns: [Int]) -> List<Cell> {
  claim result == grid.flat_map(row => columns.map(column => row[column]))

  grid.flat_map(row => columns.map(column => row[column]))
}

spec fn is_figure(text: Str, column: Str, total: rates.Tally) -> Bool {
  match column {
    "visits" => text == "{total.visits}"
    "working_nights" => text == "{total.working_nights}"
    "unreviewed_nights" => text == "{total.unreviewed_nights}"
    "unwatched_nights" => text == "{total.unwatched_nights}"
    "visits_per_100_nights" => if total.per_hundred_nights() is some(rate) {
      text == rate.text()
    } else {
      text == "NA"
    }
    else => false
  }
}

fn rate_texts(cells: [Cell]) -> Row {
  // Each figure is in the place that `rate_columns` gives it.
  claim result.size == rate_columns.size
  claim every i, column in rate_columns { is_figure(result[i], column, rates.tally(cells)) }

  total = rates.tally(cells)
  [
    "{total.visits}",
    "{total.working_nights}",
    if total.per_hundred_nights() is some(rate) { rate.text() } else { "NA" },
    "{total.unreviewed_nights}",
    "{total.unwatched_nights}",
  ]
}
