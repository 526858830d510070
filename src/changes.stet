// Lays out the tables that compare the survey's nights with an earlier period's.
import ./pairs { PairedSite }
import ./report { Row }
import ./verdicts { SiteResult, Verdict }
import ./visits { Gap }

// Each table begins with its headings.
pub data Tables { by_site: List<Row>, overall: List<Row> }

const count_columns: Row = ["pairs", "before_fewest", "before_most", "after_fewest", "after_most"]
const verdict_columns: Row = ["fell", "rose", "same", "open", "verdict"]

pub fn Tables.new(sites: [PairedSite], all_species: [Text], gap: Gap) -> Tables {
  var by_site: List<Row> = [report.row_of(["species", "site"], count_columns + ["change"])]
  var overall: List<Row> = [report.row_of(["species"], count_columns + verdict_columns)]
  for species in all_species {
    results = sites.map(site => site.compare(species, gap))
    for i, site in sites { by_site.push(site_row(species, site.name, results[i])) }
    overall.push(overall_row(species, results))
  }

  Tables { by_site, overall }
}

fn site_row(species: Str, site: Str, found: SiteResult) -> Row {
  report.row_of([species, site], count_texts([found]) + [copy found.change().name])
}

fn overall_row(species: Str, results: [SiteResult]) -> Row {
  changes = results.map(found => found.change())
  weighed: Row = [
    "{changes.count(change => change is :fell)}",
    "{changes.count(change => change is :rose)}",
    "{changes.count(change => change is :same)}",
    "{changes.count(change => change is :open)}",
    verdict_text(verdicts.verdict(changes)),
  ]
  report.row_of([species], count_texts(results) + weighed)
}

table verdict_text(verdict: Verdict) -> Str {
  :too_few_sites   => "too few sites"
  :rarer           => "rarer"
  :commoner        => "commoner"
  :needs_review    => "needs review"
  :no_clear_change => "no clear change"
}

// Returns the sums that go under `count_columns`.
fn count_texts(results: [SiteResult]) -> Row {
  [
    "{results.sum(found => found.pairs)}",
    "{results.sum(found => found.before.fewest)}",
    "{results.sum(found => found.before.most)}",
    "{results.sum(found => found.after.fewest)}",
    "{results.sum(found => found.after.most)}",
  ]
}
