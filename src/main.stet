// nights FOLDER --from DATE --to DATE
//
// Reads the servers at CAMERAS_URL and LABELS_URL, saves the tables in a new folder, and prints
// each species' visits per hundred working nights. README.md has the details.
import cli
import client
import error
import file_trees
import io
import settings
import system
import tasks
import time
import web
import ./calendar { NightDate }
import ./camera_server
import ./label_server
import ./labels { Quorum, Rules }
import ./occasions
import ./pages
import ./pairs
import ./report { Report }
import ./survey { Survey }
import ./tables/csv_files { File }
import ./visits { Gap }
import ./warnings

type SpeciesName = Text where not label_server.species_key(it).is_empty(), "can't be blank"

// Counts animal visits against the nights when each camera was working, and saves the tables in
// FOLDER, which must be new. CAMERAS_URL and LABELS_URL say where the two servers are.
data Options {
  folder: cli.File,
  first: NightDate,              // the first night, by the date of its evening
  last: NightDate,               // the last night
  against: time.Date?,           // compare with as many earlier nights, from this one on
  occasion: occasions.Length?,   // also save detection histories, with N nights to an occasion
  species: List<SpeciesName>,    // report on this species, and not on all that were seen
  vague: List<SpeciesName>,      // leave a picture unsettled if its answer has this name
  quorum: Quorum = 2,            // the fewest volunteers who can settle a picture
  gap: Gap = 30m,                // the longest pause between pictures of one visit
  timeout: pages.Timeout = 30s,  // how long each try at a page may take
}
  where first <= last, "--from is after --to",
    ends_earlier(against, first, last),
    "--against has to begin an earlier period, that ends before --from",
    fits(occasion, first, last), "--occasion is longer than the nights from --from to --to",
    not share_a_name(species, vague), "a name can't be given to both --species and --vague"

Options is cli.Cli {
  folder as "FOLDER",
  first as "--from DATE",
  last as "--to DATE",
  against as "--against DATE",
  occasion as "--occasion N",
  species as "--species NAME",
  vague as "--vague NAME",
  timeout as "--timeout TIME"
}

fn ends_earlier(against: time.Date?, first: time.Date, last: time.Date) -> Bool {
  start = against else return true
  start.day_number() + (last.day_number() - first.day_number()) < first.day_number()
}

fn fits(occasion: Int?, first: time.Date, last: time.Date) -> Bool {
  length = occasion else return true
  length <= last.day_number() - first.day_number() + 1
}

fn share_a_name(species: [Text], vague: [Text]) -> Bool {
  keys = label_server.species_keys(vague)
  label_server.species_keys(species).any(key => keys.has(key))
}

fn Options.rules(self) -> Rules {
  claim result.quorum == @quorum and result.vague == label_server.species_keys(@vague)

  Rules { quorum: @quorum, vague: label_server.species_keys(@vague) }
}

// Returns the species that get a table.
fn Options.reported_species(self, found: Survey) -> List<Text> {
  if @species.is_empty() { found.species } else { label_server.species_keys(@species) }
}

table Problem   | exit_code: u8 {
  contradictory | 1
  bad_setup     | 2
  unreadable    | 3
  not_saved     | 4
}

type Failure { problem: Problem, message: Text }

fn server_failure(server: Str, failure: pages.Failure) -> Failure {
  match failure {
    :contradictory(why) => Failure { problem: :contradictory, message: "{server}: {why}" }
    :unreadable(why) => Failure { problem: :unreadable, message: "{server}: {why}" }
  }
}

// A token is optional, and goes only to its own server.
fn connect(timeout: pages.Timeout) -> (web.Client, web.Client) {
  cameras_url = settings.url("CAMERAS_URL") else fail error.bad_request("CAMERAS_URL isn't set")
  labels_url = settings.url("LABELS_URL") else fail error.bad_request("LABELS_URL isn't set")
  var cameras_api = pages.client_for(cameras_url, timeout)
  var labels_api = pages.client_for(labels_url, timeout)
  if settings.has("CAMERAS_TOKEN") {
    cameras_api.auth = web.bearer_from_env("CAMERAS_TOKEN", cameras_url)
  }

  if settings.has("LABELS_TOKEN") {
    labels_api.auth = web.bearer_from_env("LABELS_TOKEN", labels_url)
  }

  (cameras_api, labels_api)
}

// Returns the survey, and the warnings about the records that it was made from.
fn read_survey(options: Options, began: Moment) -> (Survey, List<Text>) {
  // The survey is of all that both servers sent, with the options that were given.
  claim if succeeds {
    last camera_server.read returned cameras
      and last label_server.read returned labels_by_picture
      and result.0
        == Survey(cameras, labels_by_picture, options.rules(), options.first, options.last)
  }

  // A label whose picture isn't listed always gets its warning.
  claim if succeeds {
    last camera_server.read returned cameras
      and last label_server.read returned labels_by_picture
      and every warning in warnings.unlisted_labels(cameras, labels_by_picture) {
        result.1.has(warning)
      }
  }

  (cameras_api, labels_api) = connect(options.timeout) catch e {
    fail Failure { problem: :bad_setup, message: "{e}" }
  }

  (cameras, labels_by_picture) = tasks.all(
    () => camera_server.read(cameras_api) catch e { fail server_failure("camera server", e) },
    () => label_server.read(labels_api) catch e { fail server_failure("label server", e) },
  )

  about_records = warnings.about_records(cameras, labels_by_picture, began)
  found = Survey(cameras, labels_by_picture, options.rules(), options.first, options.last)
  (found, about_records)
}

// This spares the user a long download that couldn't be saved.
fn refuse_if_taken(folder: Path) {
  is_taken = io.exists(folder) catch e { fail Failure { problem: :not_saved, message: "{e}" } }
  if is_taken {
    fail Failure { problem: :bad_setup, message: "{folder} already exists" }
  }
}

// The folder appears whole or not at all, so it never mixes two runs' tables.
fn save(folder: Path, files: [File]) {
  tree = system.TreeOptions { max_total_bytes: Size.largest(), mode: 0o666 }
  file_trees.save_tree_with(folder, tree, writer => {
    for file in files { writer.add_file(file.name, fill: add => add(file.text)) }
  })
}

fn run(options: Options) {
  // Nothing is saved unless both servers were read to the end.
  claim before save(_, _) { read_survey returned _ }
  claim before save(_, _) { pages.read_all never failed }

  // What's saved is the report on that survey.
  claim before Report.new(reported, _, gap, paired, occasion) {
    last read_survey(options, _) returned (found, _)
      and identical(reported, found)
      and gap == options.gap
      and identical(paired, options.against.map(first => pairs.paired_sites(found, first)))
      and occasion == options.occasion
  }

  claim before save(_, files) {
    last Report.new returned results and files == results.into_files()
  }

  // Each warning about the records is given, and a settled name that gets no table gets its own.
  claim before Report.new(reported, all_species, _, _, _) {
    last read_survey returned (_, about_records)
      and every warning in about_records { warn(warning) called }
      and every warning in warnings.other_species(reported, all_species) { warn(warning) called }
  }

  began = Clock.now()
  folder = options.folder.path()
  refuse_if_taken(folder)

  (found, about_records) = read_survey(options, began)
  all_species = options.reported_species(found)
  paired = options.against.map(first => pairs.paired_sites(found, first))
  about_tables = warnings.about_tables(found, all_species, options.occasion, paired)
  warn_of_all(about_records + about_tables)

  results = Report(found, all_species, options.gap, paired, options.occasion)
  summary = results.summary()
  save(folder, results.into_files()) catch e {
    fail Failure { problem: :not_saved, message: "can't save the tables: {e.operator_message()}" }
  }

  for line in summary.lines() { Console.print(line) }
}

fn warn_of_all(messages: [Text]) {
  claim every message in messages { warn(message) called }

  for message in messages { warn(message) }
}

fn warn(message: Str) { Log.line("nights: warning: {system.unquoted_line(message)}") }

fn main() -> u8 {
  options = cli.read<Options>("nights") catch e { return cli.report(e) }

  // A call that fails for good is reported below, so the client needn't log each attempt.
  with Http = client.new_pool(quiet: true) {
    run(options) catch e {
      return io.report(e.problem.exit_code, "nights: {system.unquoted_line(e.message)}")
    }
  }

  0
}
