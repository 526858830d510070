// A scene runs the real main against two fake servers, on a simulated machine. The scenes are in
// scenes/, with a file for each subject, and scenes/sample.tests has the simplest. Each one:
// 1. adds records to the servers, by fake_records.tests or by the sample's `add_sample`
// 2. calls `run_command` inside `with_servers`
// 3. reads what was saved, by the functions below.
import server/scenarios { peer_address, read_file, run_command }

// ## Running the command

pub const week = "out --from 2026-07-01 --to 2026-07-07"
pub const five_nights = "out --from 2026-07-01 --to 2026-07-05 --species stoat"

pub fn with_servers(scene: fn()) {
  variables: [Str] = [
    "CAMERAS_URL={peer_address("cameras")}",
    "LABELS_URL={peer_address("labels")}",
  ]
  scenarios.run(main, autostart: false, settings: variables, scene)
}

// Runs the command with no server's address set, so one whose options are right is refused for
// CAMERAS_URL.
pub fn expect_refusal(arguments: Str, message: Str) {
  scenarios.run(main, autostart: false, () => {
    outcome = run_command(arguments)
    expect outcome.exit_code == 2 and outcome.stdout == "" and outcome.stderr.contains(message)
  })
}

// ## Reading what it saved

// Returns the text of every file in the folder, in the order of their names.
pub fn saved_files(folder: Str = "out") -> Map<Text, Text> {
  paths = scenarios.main_host().edit_disk(disk => disk.files.keys())
  var files = Map<Text, Text>()
  for path in paths.sorted() {
    name = path.strip_prefix("{folder}/") else continue
    files[name] = read_file(path) else panic("{path} was listed")
  }

  files
}

// Returns the lines below a table's headings.
pub fn rows_of(name: Str, folder: Str = "out") -> List<Text> {
  text = read_file("{folder}/{name}.csv") else panic("{name} wasn't saved")
  text.lines()[1..].map(line => copy line)
}

// Returns the fields of each row of one of the tables in a folder.
pub fn fields_of(name: Str, folder: Str = "out") -> List<List<Text>> {
  rows_of(name, folder).map(row => row.split(',').map(field => copy field))
}

// Returns the first site's row in a species' night table, or none if it has no table.
pub fn ridge_row(species: Str) -> Text? {
  table_text = try read_file("out/nights-{species}.csv")
  copy table_text.lines()[1]
}
