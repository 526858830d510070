// The folder is saved whole or not at all, and never over another.
import tasks
import server/scenarios { CommandResult, Peers, read_file, run_command, write_file }
import ../fake_servers { Servers }
import ../main { ridge_row, saved_files, week, with_servers }
import ./sample { add_sample, stoat_row }

with scenarios, Peers = Servers {}

test "a folder that exists is left alone" {
  add_sample()
  with_servers(() => {
    write_file("out/notes.txt", "mine")
    expect run_command(week)
      == CommandResult { exit_code: 2, stderr: "nights: out already exists\n" }
    expect read_file("out/notes.txt") == "mine"
  })
}

test "a folder that can't be made exits with 4" {
  add_sample()
  with_servers(() => expect run_command("missing/{week}").exit_code == 4)
}

test "after a kill, a power cut or a disk fault, there are all of the tables or none" {
  set_time_limit(120s)
  add_sample()
  with_servers(() => {
    outcome = simulate(() => run_command(week))
    if outcome.exit_code != 0 and saved_files().is_empty() {
      expect run_command(week).exit_code == 0
    }

    expect saved_files().size == 5 and ridge_row("stoat") == stoat_row
    expect saved_files().all((_, text) => text.ends_with("\n"))
  })
}

test "of two runs into one folder, just one saves its tables" {
  add_sample()
  with_servers(() => {
    species = ["rat", "stoat"]
    outcomes = simulate(only: [], () => {
      tasks.map(species, name => run_command("{week} --species {name}"))
    })

    expect outcomes.count(outcome => outcome.exit_code == 0) == 1
    for i, name in species {
      expect (ridge_row(name) is not none) == (outcomes[i].exit_code == 0)
    }
  })
}
