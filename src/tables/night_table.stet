// Lays out a species' site-by-night table.
import ../sites { Cell, Doubt }
import ../survey { Survey }
import ../visits
import ./csv_files { File, csv_file, file_name }
import ./layout { Row, row_of }

// One species' cells, with a row for each of a survey's sites and a column for each of its dates.
pub type Grid = List<List<Cell>>

pub fn grid_of(found: Survey, species: Str, gap: visits.Gap) -> Grid {
  claim result.size == found.sites.size
  claim every i, (_, site) in found.sites { result[i] == site.row(species, gap) }

  found.sites.map(named => named.1.row(species, gap))
}

pub fn night_file(species: Str, found: Survey, grid: Grid) -> File {
  claim result == csv_file(file_name("nights-", species), night_rows(found, grid))

  csv_file(file_name("nights-", species), night_rows(found, grid))
}

pub fn night_rows(found: Survey, grid: Grid) -> List<Row> {
  // Each cell is beside its own site's name, and under its own date.
  claim result.size == 1 + found.sites.size
  claim result[0].size == 1 + found.dates.size
  claim every column, date in found.dates { result[0][1 + column] == "{date}" }
  claim every i, (name, _) in found.sites {
    row = result[1 + i]
    row.size == 1 + grid[i].size
      and row[0] == name
      and every column, cell in grid[i] { row[1 + column] == cell_text(cell) }
  }

  var rows: List<Row> = [row_of(["site"], found.dates.map(date => "{date}"))]
  for i, (name, _) in found.sites {
    rows.push(row_of([name], grid[i].map(cell => cell_text(cell))))
  }

  rows
}

table doubt_text(doubt: Doubt) -> Str {
  :dead       => "dead"
  :no_camera  => "no camera"
  :unchecked  => "unchecked"
  :unreviewed => "unreviewed"
}

// No cell is left blank, since a spreadsheet would take a blank for a zero.
fn cell_text(cell: Cell) -> Text {
  claim (result == "0") == (cell is :counted(0))

  // A cell is a number only if it's a count of visits.
  claim if cell is :counted(count) {
    result == "{count}"
  } else {
    result.size > 0 and result[0] is 'a'..='z'
  }

  match cell {
    :counted(count) => "{count}"
    :continued => "continued"
    :doubted(doubt, false) => doubt_text(doubt)
    :doubted(doubt, true) => "seen ({doubt_text(doubt)})"
  }
}
