// Runs on the random surveys of model.tests, most of which are compared with its answers.
import random
import server/scenarios { Peers, read_file, run_command }
import ../fake_records { add_label, ruling }
import ../fake_servers { Servers }
import ../main { fields_of, rows_of, with_servers }
import ../model
import ./warnings { others_warning, unequal_warning }

with scenarios, Peers = Servers {}

test "the tables and rates match a plain model" (seed: u32) {
  set_time_limit(120s)
  world = model.World(seed)
  with Peers = world.servers(seed) {
    with_servers(() => {
      all_species: List<Str> = ["mustelid", "rat", "stoat", "unknown", "weka"]
      is_asked = each(false, true)
      asked = if is_asked {
        "--species weka --species Stoat --species rat --species RAT"
      } else {
        ""
      }

      outcome = run_command("out {world.options()} {asked}")
      expect outcome.exit_code == 0

      reported = all_species.filter(species => {
        if is_asked { species is "rat" | "stoat" | "weka" } else { world.was_seen(species) }
      })

      expect all_species.filter(species => read_file("out/nights-{species}.csv") is not none)
        == reported
      for name, rows in world.files(reported) { expect rows_of(name) == rows }

      others = all_species.filter(species => world.was_seen(species) and not reported.has(species))
      warning = others_warning(others.map(name => "\"{name}\"").join(", "))
      expect outcome.stderr.count("other species") == min(1, others.size)
      expect others.is_empty() or outcome.stderr.contains(warning)
    })
  }
}

test "a comparison matches a plain model" (seed: u32) {
  set_time_limit(120s)
  world = model.World.with_two_periods(seed)
  with Peers = world.servers(seed) {
    with_servers(() => {
      outcome = run_command("out {world.options()} --species stoat --species rat")
      expect outcome.exit_code == 0
      for name, rows in world.comparison(["rat", "stoat"]) { expect rows_of(name) == rows }
      for name, rows in world.files(["rat", "stoat"]) { expect rows_of(name) == rows }

      lost = world.unequal_pairs()
      warning =
        unequal_warning(lost.sum().with_noun("pair", "pairs"), lost.size.with_noun("site", "sites"))
      expect outcome.stderr.count("numbers of cameras") == min(1, lost.size)
      expect lost.is_empty() or outcome.stderr.contains(warning)
    })
  }
}

test "detection histories match a plain model" (seed: u32) {
  set_time_limit(120s)
  world = if seed % 4 == 0 { model.World.with_two_periods(seed) } else { model.World(seed) }
  var rng = random.new(seed)
  length = 1 + rng.below(min(world.dates.size, each(4, 100)))
  with Peers = world.servers(seed) {
    with_servers(() => {
      outcome = run_command("out {world.options()} --occasion {length}")
      expect outcome.exit_code == 0
      expect outcome.stderr.count("left over") == min(1, world.dates.size % length)
      for species in ["mustelid", "rat", "stoat", "unknown", "weka"] {
        saved = read_file("out/detections-{species}.csv")
        if world.was_seen(species) {
          expect saved == "\u{feff}{world.history(species, length).join("\n")}\n"
        } else {
          expect saved is none
        }
      }
    })
  }
}

fn rule_on(ids: [Text], edit rng: random.Rng) {
  answers: List<Str> = [`["stoat"]`, `["rat"]`, `["rat","stoat"]`, "[]"]
  for id in ids { add_label(ruling(id, answers[rng.below(answers.size)])) }
}

// This knows none of the program's rules, and only compares two runs.
test "settling pictures only narrows a comparison, and review.csv is enough to close it" (
  seed: u32,
) {
  set_time_limit(120s)
  world = model.World.with_two_periods(seed)
  options = "{world.options()} --species stoat --species rat"
  with Peers = world.servers(seed) {
    with_servers(() => {
      expect run_command("first {options}").exit_code == 0

      var rng = random.new(seed)
      follows_list = each(false, true)
      ids = if follows_list {
        fields_of("review", "first").map(row => row[1])
      } else {
        world.unsettled_ids().filter(_ => rng.below(3) > 0)
      }

      rule_on(ids, edit rng)
      expect run_command("second {options}").exit_code == 0

      sites_after = fields_of("change-by-site", "second")
      for i, was in fields_of("change-by-site", "first") {
        now = sites_after[i]
        expect now[..3] == was[..3]
        for column in [3, 5] {
          nested = [was[column], now[column], now[column + 1], was[column + 1]]
          expect nested.map(text => text.to_int() else panic("it's a count")).is_sorted()
        }

        expect was[7] == "open" or now[7] == was[7]
        expect not (follows_list and now[7] == "open")
      }

      verdicts_after = fields_of("change", "second")
      for i, was in fields_of("change", "first") {
        expect was[10] == "needs review" or verdicts_after[i][10] == was[10]
      }
    })
  }
}

// ## The random surveys reach every answer

test "the model's worlds have every kind of cell, even as the clocks or the year change" {
  set_time_limit(120s)
  worlds = List.filled_by(1000, seed => model.World(u32(seed)))
  for night in model.odd_nights {
    cells = worlds
      .filter(world => world.dates.has(night))
      .flat_map(world => world.cells([night], "stoat"))
    for kind in [
      "0", "2", "continued", "dead", "no camera", "unchecked", "unreviewed", "seen (dead)",
    ] {
      expect cells.has(kind)
    }
  }
}

test "the model's comparisons have every verdict, change and reason" {
  set_time_limit(120s)
  var endings = Set<Text>()
  for seed in 0..100 {
    for _, rows in model.World.with_two_periods(u32(seed)).comparison(["stoat"]) {
      for row in rows { endings.add(row.cut_last(',').1 else "") }
    }
  }

  expect endings.keys().sorted().join(", ")
    == "commoner, fell, needs review, no clear change, open, rarer, rose, ruling, same, split, "
      + "too few, too few sites, unpaired, vague"
}
