// Lays out the results: a site-by-night table for each species, and the rates.
import unicode
import ./occasions
import ./pairs { PairedSite }
import ./survey { Survey }
import ./tables/change_tables
import ./tables/csv_files { File, csv_file, file_name }
import ./tables/history_table { history_rows }
import ./tables/layout { Row }
import ./tables/night_table { grid_of, night_rows }
import ./tables/rate_tables { month_rows, overall_row, rate_table, site_rows }
import ./visits

// `summary` is for the terminal.
pub data Report { files: List<File>, summary: Text }

// `paired` is the sites to compare with an earlier period. `occasion` is how many nights
// each column of a detection history has.
pub fn Report.new(
  found: Survey,
  all_species: [Text],
  gap: visits.Gap,
  paired: List<PairedSite>? = none,
  occasion: occasions.Length? = none,
) -> Report {
  // Each species has its own table, and its rates are made from that table's cells.
  claim result.files.size
    == all_species.size * (if occasion is none { 1 } else { 2 })
      + if paired is none { 3 } else { 6 }
  claim every i, species in all_species {
    result.files[i]
      == csv_file(file_name("nights-", species), night_rows(found, grid_of(found, species, gap)))
  }

  claim result.files[all_species.size] == csv_file(
    "rates",
    rate_table(
      ["species"],
      all_species.map(species => overall_row(species, grid_of(found, species, gap))),
    ),
  )
  claim result.files[all_species.size + 1] == csv_file(
    "rates-by-site",
    rate_table(
      ["species", "site"],
      all_species.flat_map(species => site_rows(species, found, grid_of(found, species, gap))),
    ),
  )
  claim result.files[all_species.size + 2] == csv_file(
    "rates-by-month",
    rate_table(
      ["species", "month"],
      all_species.flat_map(
        species => month_rows(species, found.dates, grid_of(found, species, gap))
      ),
    ),
  )

  // So is its detection history, whether or not there's a comparison.
  claim if occasion is some(length) {
    every i, species in all_species {
      result.files[all_species.size + 3 + i] == history_file(found, species, gap, length)
    }
  }

  // No disk refuses a file for the length of its name.
  claim every file in result.files { file.name.size <= 255 }

  var files = List<File>(), overall = List<Row>(), by_site = List<Row>(), by_month = List<Row>()
  for i, species in all_species {
    invariant overall == all_species[..i].map(done => overall_row(done, grid_of(found, done, gap)))
    invariant by_site
      == all_species[..i].flat_map(done => site_rows(done, found, grid_of(found, done, gap)))
    invariant by_month
      == all_species[..i].flat_map(done => month_rows(done, found.dates, grid_of(found, done, gap)))

    grid = grid_of(found, species, gap)
    files.push(csv_file(file_name("nights-", species), night_rows(found, grid)))
    overall.push(overall_row(species, grid))
    by_site.append(site_rows(species, found, grid))
    by_month.append(month_rows(species, found.dates, grid))
  }

  totals = rate_table(["species"], overall)
  files.push(csv_file("rates", totals))
  files.push(csv_file("rates-by-site", rate_table(["species", "site"], by_site)))
  files.push(csv_file("rates-by-month", rate_table(["species", "month"], by_month)))
  if occasion is some(length) {
    files.append(all_species.map(species => history_file(found, species, gap, length)))
  }

  summary = unicode.format_table(totals, [:left, :right, :right, :right, :right, :right])
  paired_sites = paired else return Report { files, summary }

  compared = comparison(paired_sites, all_species, gap)
  Report { files: files + compared.files, summary: summary + "\n" + compared.summary }
}

fn comparison(paired: [PairedSite], all_species: [Text], gap: visits.Gap) -> Report {
  tables = change_tables.Tables(paired, all_species, gap)
  Report {
    files: [
      csv_file("change-by-site", tables.by_site),
      csv_file("change", tables.overall),
      csv_file("review", tables.review),
    ],
    summary: unicode.format_table(
      tables.overall,
      [unicode.Align.left] + List.filled(9, unicode.Align.right),
    ),
  }
}

fn history_file(found: Survey, species: Str, gap: visits.Gap, length: occasions.Length) -> File {
  claim result == csv_file(
    file_name("detections-", species),
    history_rows(found, grid_of(found, species, gap), length),
  )

  rows = history_rows(found, grid_of(found, species, gap), length)
  csv_file(file_name("detections-", species), rows)
}
