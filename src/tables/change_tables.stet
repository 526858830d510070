// Lays out the tables that compare the survey's nights with an earlier period's.
import ../labels { Holdup }
import ../pairs { PairedSite }
import ../verdicts { SiteResult, Verdict }
import ../visits { Gap }
import ./csv_files { File, csv_file }
import ./layout { Row, row_of }

// Each table begins with its headings.
pub data ChangeTables { by_site: List<Row>, overall: List<Row>, review: List<Row> }

const count_columns: Row = ["pairs", "before_fewest", "before_most", "after_fewest", "after_most"]
const verdict_columns: Row = ["fell", "rose", "same", "open", "verdict"]

pub fn ChangeTables.new(sites: [PairedSite], all_species: [Text], gap: Gap) -> ChangeTables {
  var by_site: List<Row> = [row_of(["species", "site"], count_columns + ["change"])]
  var overall: List<Row> = [row_of(["species"], count_columns + verdict_columns)]
  var are_open = List.filled(sites.size, false)
  for species in all_species {
    results = sites.map(site => site.compare(species, gap))
    for i, site in sites {
      by_site.push(site_row(species, site.name, results[i]))
      if results[i].change() is :open { are_open[i] = true }
    }

    overall.push(overall_row(species, results))
  }

  ChangeTables { by_site, overall, review: review_table(sites, are_open, gap) }
}

pub fn ChangeTables.files(self) -> List<File> {
  claim result.size == 3

  [csv_file("change-by-site", @by_site), csv_file("change", @overall), csv_file("review", @review)]
}

pub fn ChangeTables.summary(self) -> Text {
  layout.lined_up(@overall, words: ["species", "verdict"])
}

fn site_row(species: Str, site: Str, found: SiteResult) -> Row {
  row_of([species, site], count_texts([found]) + [copy found.change().name])
}

fn overall_row(species: Str, results: [SiteResult]) -> Row {
  changes = results.map(found => found.change())
  weighed: Row = [
    "{changes.count(change => change is :fell)}",
    "{changes.count(change => change is :rose)}",
    "{changes.count(change => change is :same)}",
    "{changes.count(change => change is :open)}",
    verdict_text(verdicts.verdict(changes)),
  ]
  row_of([species], count_texts(results) + weighed)
}

table verdict_text(verdict: Verdict) -> Str {
  :too_few_sites   => "too few sites"
  :rarer           => "rarer"
  :commoner        => "commoner"
  :needs_review    => "needs review"
  :no_clear_change => "no clear change"
}

// The sites that are quickest to finish come first.
fn review_table(sites: [PairedSite], are_open: [Bool], gap: Gap) -> List<Row> {
  var backlogs = List<List<Row>>()
  for i, site in sites {
    if are_open[i] { backlogs.push(review_rows(site, gap)) }
  }

  // The sort is stable, so ties stay in the order of their names.
  backlogs.sort_by(rows => rows.size)
  [row_of(["site", "picture", "why"], [])] + backlogs.flatten()
}

fn review_rows(site: PairedSite, gap: Gap) -> List<Row> {
  site.to_review(gap).map(picture => {
    :unsettled(holdup) = picture.status else panic("only unsettled pictures are listed")
    row_of([site.name, picture.id, holdup_text(holdup)], [])
  })
}

table holdup_text(holdup: Holdup) -> Str {
  :ruling  => "ruling"
  :vague   => "vague"
  :too_few => "too few"
  :split   => "split"
}

// Returns the sums that go under `count_columns`.
fn count_texts(results: [SiteResult]) -> Row {
  [
    "{results.sum(found => found.pairs)}",
    "{results.sum(found => found.before.fewest)}",
    "{results.sum(found => found.before.most)}",
    "{results.sum(found => found.after.fewest)}",
    "{results.sum(found => found.after.most)}",
  ]
}
