// Comparing two periods, by --against.
import server/scenarios { CommandResult, Peers, read_file, run_command }
import ../fake_records {
  Camera, Picture, Service, add_camera, add_label, agreed, camera_in, july, ruling, stoat,
  unlabeled,
}
import ../fake_servers { Servers }
import ../main { fields_of, five_nights, rows_of, with_servers }
import ./warnings { unequal_warning }

with scenarios, Peers = Servers {}

pub const two_years = "{five_nights} --against 2025-07-01"

// Returns a stoat at 22:00 on each of these days in July.
pub fn stoats(year: Int, days: [Int]) -> List<Picture> {
  days.map(day => stoat(july(day, "22:00", year)))
}

// Gives the site a camera in 2025 with the pictures `before`, and one in 2026 with those `after`.
pub fn add_site(site: Str, before: [Picture], after: [Picture]) {
  add_camera(camera_in(2025, before, site))
  add_camera(camera_in(2026, after, site))
}

test "a comparison is printed after the rates, and changes none of the other tables" {
  add_site("ridge", stoats(2025, [1, 2, 4]), stoats(2026, [2]))
  with_servers(() => {
    plain = run_command(five_nights.replace("out", "plain"))
    change = """
      species  pairs  before_fewest  before_most  after_fewest  after_most  fell  rose  same  open  verdict
      stoat        5              3            3             1           1     1     0     0     0  too few sites

      """
    expect run_command(two_years) == CommandResult { stdout: "{plain.stdout}\n{change}" }
    for name in ["nights-stoat", "rates", "rates-by-site", "rates-by-month"] {
      expect read_file("out/{name}.csv") == read_file("plain/{name}.csv")
    }

    counts = "pairs,before_fewest,before_most,after_fewest,after_most"
    expect read_file("out/change-by-site.csv")
      == "\u{feff}species,site,{counts},change\nstoat,ridge,5,3,3,1,1,fell\n"
    expect read_file("out/change.csv")
      == "\u{feff}species,{counts},fell,rose,same,open,verdict\n"
        + "stoat,5,3,3,1,1,1,0,0,0,too few sites\n"
    expect read_file("out/review.csv") == "\u{feff}site,picture,why\n"
    for name in ["change-by-site", "change", "review"] {
      expect read_file("plain/{name}.csv") is none
    }
  })
}

test "the verdict weighs sites, however busy one of them is" {
  (fell, rose, open, row) = each(
    (8, 1, 0, "50,8,8,5,5,8,1,1,0,rarer"),
    (0, 6, 0, "35,0,0,30,30,0,6,1,0,commoner"),
    (7, 0, 1, "45,7,7,0,1,7,0,1,1,needs review"),
    (4, 1, 0, "30,4,4,5,5,4,1,1,0,no clear change"),
  )
  add_site("ridge", [], [])
  for i in 0..fell { add_site("fell {i}", stoats(2025, [2]), []) }
  for i in 0..rose { add_site("rose {i}", [], stoats(2026, [1, 2, 3, 4, 5])) }
  for i in 0..open {
    add_site("open {i}", [], [unlabeled("o{i}", july(2, "22:00"))])
  }

  with_servers(() => {
    expect run_command(two_years).exit_code == 0
    expect rows_of("change") == ["stoat,{row}"]
  })
}

// ## Which pairs count

test "a pair counts only if the camera is known to have worked on both of its nights" {
  (year, found, on_card, row) = each(
    (2026, "working", 1, "5,3,3,1,1,fell"),
    (2026, "dead", 1, "1,1,1,0,0,fell"),
    (2026, "blocked", 1, "0,0,0,0,0,unpaired"),
    (2026, "working", 2, "0,0,0,0,0,unpaired"),
    (2025, "dead", 3, "3,2,2,1,1,fell"),
    (2025, "working", 2, "0,0,0,0,0,unpaired"),
  )
  var cameras = [camera_in(2025, stoats(2025, [1, 2, 4])), camera_in(2026, stoats(2026, [2]))]
  cameras[year - 2025].services = [Service { at: july(6, "14:00", year), found, on_card }]
  for camera in cameras { add_camera(camera) }
  with_servers(() => {
    expect run_command(two_years).exit_code == 0
    expect rows_of("change-by-site") == ["stoat,ridge,{row}"]
  })
}

test "a pair counts only if the site had as many cameras at both midnights" {
  (busy, quiet) = (camera_in(2025, stoats(2025, [4])), camera_in(2025))
  taken_early = Service { at: july(3, "00:00", 2025) }
  blocked = Service { at: july(6, "14:00", 2025), found: "blocked" }
  (second, row, pairs) = each(
    (busy, "0,0,0,0,0,unpaired", "5 pairs"),
    (Camera { ..busy, start: july(4, "00:00", 2025) }, "2,1,1,1,1,same", "3 pairs"),
    (Camera { ..busy, start: july(4, "00:01", 2025) }, "3,1,1,1,1,same", "2 pairs"),
    (Camera { ..quiet, services: [taken_early] }, "4,1,1,1,1,same", "1 pair"),
    (Camera { ..quiet, services: [blocked] }, "0,0,0,0,0,unpaired", ""),
  )
  add_site("ridge", stoats(2025, [2]), stoats(2026, [2]))
  add_camera(second)
  with_servers(() => {
    expect run_command(two_years).stderr
      == if pairs == "" { "" } else { unequal_warning(pairs, "1 site") }
    expect rows_of("change-by-site") == ["stoat,ridge,{row}"]
  })
}

test "two cameras can be compared with two" {
  add_site("ridge", stoats(2025, [2]), stoats(2026, [2]))
  for year in [2025, 2026] { add_camera(camera_in(year, stoats(year, [4]))) }
  with_servers(() => {
    expect run_command(two_years).stderr == ""
    expect rows_of("change-by-site") == ["stoat,ridge,5,2,2,2,2,same"]
  })
}

test "a camera that takes over by day costs no pair, though the two overlap" {
  add_camera(Camera {
    ..camera_in(2026, stoats(2026, [2])),
    services: [Service { at: july(3, "14:10") }],
  })

  add_camera(Camera { ..camera_in(2026), start: july(3, "14:00") })
  add_camera(camera_in(2025, stoats(2025, [2])))
  with_servers(() => {
    expect run_command(two_years).stderr == ""
    expect rows_of("change-by-site") == ["stoat,ridge,5,1,1,1,1,same"]
  })
}

test "taking away each site's second camera doesn't make stoats rarer" {
  for i in 0..6 {
    add_site("site {i}", stoats(2025, [2]), stoats(2026, [2]))
    add_camera(camera_in(2025, stoats(2025, [4]), "site {i}"))
  }

  with_servers(() => {
    outcome = run_command(two_years)
    expect rows_of("change") == ["stoat,0,0,0,0,0,0,0,0,0,too few sites"]
    expect outcome.stderr == unequal_warning("30 pairs", "6 sites")
  })
}

// An extra camera is moved in the afternoon, and is out for some of one year's nights.
type Extra { is_earlier: Bool, one_day: Day, other_day: Day }
type Day = Int where 1 <= it <= 6
type Extras = List<Extra> where it.size <= 6

// This starts from what really happened, and knows none of the program's rules.
test "if every camera sees one stoat a night, no coming or going of cameras shows a change" (
  extras: Extras,
) {
  for year in [2025, 2026] {
    add_camera(camera_in(year, List.filled_by(5, n => stoat(july(1 + n, "17:00", year)))))
  }

  for i, extra in extras {
    year = if extra.is_earlier { 2025 } else { 2026 }
    (came, went) = (min(extra.one_day, extra.other_day), max(extra.one_day, extra.other_day))
    add_camera(Camera {
      start: july(came, "14:00", year),
      services: [Service { at: july(went, "15:00", year) }],
      is_removed: true,
      pictures: List.filled_by(went - came, n => stoat(july(came + n, "{18 + i}:00", year))),
    })
  }

  with_servers(() => {
    expect run_command(two_years).exit_code == 0
    expect fields_of("change-by-site")[0][7][..] is "same" | "unpaired"
  })
}

// ## Unsettled pictures

test "an unsettled picture may join two visits, which only matters if the ranges meet" {
  between = unlabeled("p", july(2, "22:25"))
  (early, late) = (stoat(july(2, "22:00")), stoat(july(2, "22:50")))
  (before, after, row): (List<Picture>, List<Picture>, Str) = each(
    (stoats(2025, [2]), [early, between, late], "5,1,1,1,2,open"),
    ([], [early, between, late], "5,0,0,1,2,rose"),
    ([], [Picture { at: early.at }, between, Picture { at: late.at }], "5,0,0,0,2,open"),
  )
  add_site("ridge", before, after)
  with_servers(() => {
    expect run_command(two_years).exit_code == 0
    expect rows_of("change-by-site") == ["stoat,ridge,{row}"]
    expect rows_of("review").has("ridge,p,too few") == row.ends_with("open")
  })
}

test "an unsettled picture just before the first night may take a visit out of it" {
  (at, row) = each(("11:40", "5,0,0,0,1,open"), ("11:39", "5,0,0,1,1,rose"))
  add_site("ridge", [], [stoat(july(1, "12:10")), unlabeled("p", july(1, at))])
  with_servers(() => {
    expect run_command(two_years).exit_code == 0
    expect rows_of("change-by-site") == ["stoat,ridge,{row}"]
    expect rows_of("review").has("ridge,p,too few") == (at == "11:40")
  })
}

test "the list to review says why, and begins with the site that has the fewest" {
  too_few = Picture { id: "d", at: july(3, "22:00"), votes: [`["stoat"]`, "null"] }
  split = Picture { id: "b", at: july(2, "22:00", 2025), votes: [`["stoat"]`, `["rat"]`] }
  ruled = agreed(july(1, "22:00"), `["stoat"]`, id: "c")
  vague = agreed(july(1, "22:00"), `["mustelid"]`, id: "a")
  add_site("ridge", [], [too_few])
  add_site("creek", [split], [ruled, vague])
  add_label(ruling("c", "null"))
  with_servers(() => {
    expect run_command("{two_years} --vague mustelid").exit_code == 0
    expect rows_of("review")
      == ["ridge,d,too few", "creek,b,split", "creek,a,vague", "creek,c,ruling"]
  })
}

test "a site is listed once if any species is open, with just the pictures that bear on it" {
  // The stoats fell whatever these show, but there may be a rat.
  add_site("ridge", stoats(2025, [1, 2, 3]), [
    unlabeled("too early", july(1, "11:29")),
    unlabeled("p9", july(1, "11:30")),
    unlabeled("p10", july(1, "11:30")),
    unlabeled("between nights", july(3, "11:45")),
    unlabeled("too late", july(6, "12:00")),
  ])
  with_servers(() => {
    (others, ids): (Str, List<Str>) =
      each(("", []), ("--species rat --species weka", ["p10", "p9", "between nights"]))
    expect run_command("{two_years} {others}").exit_code == 0
    expect rows_of("review") == ids.map(id => "ridge,{id},too few")
  })
}
