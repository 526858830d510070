// Lays out the results: a site-by-night table for each species, and the rates.
import csv
import unicode
import ./rates
import ./sites { Cell, Doubt }
import ./survey { Survey }
import ./visits

pub data File { name: Text, text: Text }

// `summary` is for the terminal.
pub data Report { files: List<File>, summary: Text }

type Row = List<Text>

const rate_columns: Row = [
  "visits",
  "working_nights",
  "visits_per_100_nights",
  "unreviewed_nights",
  "unwatched_nights",
]

pub fn Report.new(found: Survey, all_species: [Text], gap: visits.Gap) -> Report {
  var overall: List<Row> = [row_of(["species"], rate_columns)]
  var by_site: List<Row> = [row_of(["species", "site"], rate_columns)]
  var by_month: List<Row> = [row_of(["species", "month"], rate_columns)]
  var files = List<File>()
  for species in all_species {
    grid = found.sites.map(named => named.1.row(species, gap))
    var nights: List<Row> = [row_of(["site"], found.dates.map(date => "{date}"))]
    for i, (site, _) in found.sites {
      nights.push(row_of([site], grid[i].map(cell => cell_text(cell))))
      by_site.push(row_of([species, site], rate_texts(grid[i])))
    }

    var first = 0
    for month in found.dates.chunks_by(date => date.year_month()) {
      cells = grid.flat_map(row => copy row[first..first + month.size])
      by_month.push(row_of([species, "{month[0].year_month()}"], rate_texts(cells)))
      first += month.size
    }

    overall.push(row_of([species], rate_texts(grid.flatten())))
    files.push(csv_file("nights-{file_name(species)}", nights))
  }

  files.push(csv_file("rates", overall))
  files.push(csv_file("rates-by-site", by_site))
  files.push(csv_file("rates-by-month", by_month))
  summary = unicode.format_table(overall, [:left, :right, :right, :right, :right, :right])
  Report { files, summary }
}

fn row_of(keys: [Str], values: [Text]) -> Row { keys.map(key => copy key) + values }

table doubt_text(doubt: Doubt) -> Str {
  :dead       => "dead"
  :no_camera  => "no camera"
  :unchecked  => "unchecked"
  :unreviewed => "unreviewed"
}

// No cell is left blank, since a spreadsheet would take a blank for a zero.
fn cell_text(cell: Cell) -> Text {
  claim (result == "0") == (cell is :counted(0))

  match cell {
    :counted(count) => "{count}"
    :continued => "continued"
    :doubted(doubt, false) => doubt_text(doubt)
    :doubted(doubt, true) => "seen ({doubt_text(doubt)})"
  }
}

fn rate_texts(cells: [Cell]) -> Row {
  total = rates.tally(cells)
  [
    "{total.visits}",
    "{total.working_nights}",
    if total.per_hundred_nights() is some(rate) { rate.text() } else { "NA" },
    "{total.unreviewed_nights}",
    "{total.unwatched_nights}",
  ]
}

// Volunteers choose the species' names. This escapes what a file's name can't safely hold, in a way
// that keeps different species apart, and leaves letters such as ū readable.
fn file_name(species: Str) -> Text {
  var name = ""
  for char in species.chars {
    text = "{char}"
    name.add(if char == ' ' or unicode.is_letter(char) { text } else { text.percent_encode() })
  }

  name
}

// Without the byte-order mark, Excel garbles the macrons in Māori names.
fn csv_file(name: Str, rows: [Row]) -> File {
  var sheet = csv.Writer.for_people(',', line_ending: :lf)
  for row in rows { sheet.write_row(row) }
  File { name: "{name}.csv", text: "\u{feff}" + sheet.take_text() }
}
