// Gathers all that a run saves and prints. The modules in tables/ lay out each part.
import ./occasions
import ./pairs { PairedSite }
import ./survey { Survey }
import ./tables/change_tables { ChangeTables }
import ./tables/csv_files { File }
import ./tables/history_table { history_file }
import ./tables/night_table { grid_of, night_file }
import ./tables/rate_tables { RateTables }
import ./visits { Gap }

// The tables that each species has are kept as files, since their rows would take far more memory.
pub data Report {
  nights: List<File>,
  rates: RateTables,
  histories: List<File>,
  changes: ChangeTables?,
}

// `paired` is the sites to compare with an earlier period. `occasion` is how many nights each
// column of a detection history has.
pub fn Report.new(
  found: Survey,
  all_species: [Text],
  gap: Gap,
  paired: List<PairedSite>? = none,
  occasion: occasions.Length? = none,
) -> Report {
  // Each species has its own table, and its rates are made from that table's cells.
  claim result.nights.size == all_species.size and every i, species in all_species {
    result.nights[i] == night_file(species, found, grid_of(found, species, gap))
  }

  claim result.rates.overall
    == all_species.map(species => rate_tables.overall_row(species, grid_of(found, species, gap)))
  claim result.rates.by_site == all_species.flat_map(
    species => rate_tables.site_rows(species, found, grid_of(found, species, gap))
  )
  claim result.rates.by_month == all_species.flat_map(
    species => rate_tables.month_rows(species, found.dates, grid_of(found, species, gap))
  )

  // So is its detection history, whether or not there's a comparison.
  claim if occasion is some(length) {
    result.histories.size == all_species.size and every i, species in all_species {
      result.histories[i] == history_file(species, found, grid_of(found, species, gap), length)
    }
  } else {
    result.histories.is_empty()
  }

  claim (result.changes is none) == (paired is none)

  var nights = List<File>(), rates = RateTables {}, histories = List<File>()
  for species in all_species {
    grid = grid_of(found, species, gap)
    nights.push(night_file(species, found, grid))
    rates.add(species, found, grid)
    if occasion is some(length) { histories.push(history_file(species, found, grid, length)) }
  }

  changes = paired.map(sites => ChangeTables(sites, all_species, gap))
  Report { nights, rates, histories, changes }
}

pub fn Report.into_files(take self) -> List<File> {
  claim result == old (@nights + @rates.files() + @histories + (@changes?.files() else []))

  var files = take @nights
  files.append(@rates.files())
  files.append(take @histories)
  if @changes is some(changes) { files.append(changes.files()) }
  files
}

// Returns what's printed.
pub fn Report.summary(self) -> Text {
  changes = @changes else return @rates.summary()
  @rates.summary() + "\n" + changes.summary()
}
