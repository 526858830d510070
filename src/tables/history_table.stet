// Lays out a species' detection history, from the cells of its night table.
import ../occasions { Detection }
import ../survey { Survey }
import ./csv_files { File, csv_file, file_name }
import ./layout { Row, row_of }
import ./night_table { Grid }

pub fn history_file(species: Str, found: Survey, grid: Grid, length: occasions.Length) -> File {
  claim result == csv_file(file_name("detections-", species), history_rows(found, grid, length))

  csv_file(file_name("detections-", species), history_rows(found, grid, length))
}

pub fn history_rows(found: Survey, grid: Grid, length: occasions.Length) -> List<Row> {
  // Each cell is beside its own site's name, and under the date of its occasion's first night.
  spec columns = occasions.split(found.dates.size, length)
  claim result.size == 1 + found.sites.size
  claim result[0].size == 1 + columns.size
  claim every column, occasion in columns {
    result[0][1 + column] == "{found.dates[occasion.start]}"
  }

  claim every i, (name, _) in found.sites {
    row = result[1 + i]
    row.size == 1 + columns.size and row[0] == name and every column, occasion in columns {
      row[1 + column] == detection_text(occasion.detection(grid[i]))
    }
  }

  all_occasions = occasions.split(found.dates.size, length)
  first_dates = all_occasions.map(occasion => "{found.dates[occasion.start]}")
  var rows: List<Row> = [row_of(["site"], first_dates)]
  for i, (name, _) in found.sites {
    cells = all_occasions.map(occasion => copy detection_text(occasion.detection(grid[i])))
    rows.push(row_of([name], cells))
  }

  rows
}

table detection_text(detection: Detection) -> Str {
  :seen    => "1"
  :absent  => "0"
  :unknown => "NA"
}
