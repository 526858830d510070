// Lays out the tables that compare the survey's nights with an earlier period's.
import ./pairs { PairedSite }
import ./report { Row }
import ./verdicts { SiteResult }
import ./visits { Gap }

// Each table begins with its headings.
pub data Tables { by_site: List<Row> }

const count_columns: Row = ["pairs", "before_fewest", "before_most", "after_fewest", "after_most"]

pub fn Tables.new(sites: [PairedSite], all_species: [Text], gap: Gap) -> Tables {
  var by_site: List<Row> = [report.row_of(["species", "site"], count_columns + ["change"])]
  for species in all_species {
    results = sites.map(site => site.compare(species, gap))
    for i, site in sites { by_site.push(site_row(species, site.name, results[i])) }
  }

  Tables { by_site }
}

fn site_row(species: Str, site: Str, found: SiteResult) -> Row {
  report.row_of([species, site], count_texts([found]) + [copy found.change().name])
}

// Returns the sums that go under `count_columns`.
fn count_texts(results: [SiteResult]) -> Row {
  [
    "{results.sum(found => found.pairs)}",
    "{results.sum(found => found.before.fewest)}",
    "{results.sum(found => found.before.most)}",
    "{results.sum(found => found.after.fewest)}",
    "{results.sum(found => found.after.most)}",
  ]
}
