# Nights the Cameras Watched

A New Zealand conservation group wants to know whether stoats are becoming rarer. Its wildlife cameras
can't simply tell it, because they often fail, and one animal can trigger fifty pictures. This command
counts the separate visits that animals made, against the nights when each camera was really working.

It reads the cameras' service records and picture times from one server, and volunteers' labels from
another. It saves a site-by-night table for each species, and the visits per hundred working nights. It
can also compare two periods, and save detection histories for occupancy models.

Its main rule is that a night with a dead camera or an unreviewed picture is never recorded as an
absence. That rule is proved, so long as the servers' records are true. The section
[What's proved, and what's tested](#whats-proved-and-whats-tested) says what else is.

## Try it
You need Stet and Python 3. Run all of this page's examples in one shell, from the project's top folder.
Type what follows each `$`. The other lines are what it prints.

First build the command, and serve the sample records in demo/, which stand in for both servers.

    $ stet build
    $ python3 -m http.server --bind 127.0.0.1 --directory demo 8000 >/dev/null 2>&1 &
    $ sleep 1
    $ export CAMERAS_URL=http://127.0.0.1:8000 LABELS_URL=http://127.0.0.1:8000

The demo server keeps running until you stop it, which `kill %1` does. Now give the command a folder
for its tables, and the first and last nights to count. It prints each species' rate.

    $ tmp/main tmp/results --from 2026-07-01 --to 2026-07-05
    species  visits  working_nights  visits_per_100_nights  unreviewed_nights  unwatched_nights
    rat           2               6                  33.33                  1                 3
    stoat         1               6                  16.67                  1                 3

The folder has to be new, so remove it before you run an example again. It gets rates.csv,
rates-by-site.csv, rates-by-month.csv for the trend, and a night table for each species.

    $ cat tmp/results/nights-stoat.csv
    site,2026-07-01,2026-07-02,2026-07-03,2026-07-04,2026-07-05
    creek,no camera,0,0,unreviewed,0
    ridge,1,0,0,dead,dead

| Cell | Meaning | A working night? |
|-|-|-|
| a number | The visits that began that night. Only 0 is an absence | yes |
| `continued` | The only pictures end a visit that began the night before | yes |
| `dead` | A camera at the site was dead or blocked for some of the night | no |
| `no camera` | The site had no camera for some of the night | no |
| `unchecked` | A camera hasn't been serviced since, so nobody knows if it worked | no |
| `unreviewed` | A picture isn't settled, or the server has fewer or more pictures than that card had, or its clock was wrong | no |
| `seen (dead)` and so on | The species was pictured, but the night can't be counted | no |

A picture is *settled* once the volunteers agree on what it shows, or an expert has ruled.
[How it counts](#how-it-counts) has the details, with the options `--quorum` and `--gap`.

To report on just some species, give `--species NAME` for each. If people use a name that doesn't rule
other species out, such as "mustelid", give it as `--vague NAME`. No name can be given to both.

    $ tmp/main tmp/stoats --from 2026-07-01 --to 2026-07-05 --species stoat --vague mustelid --vague unknown
    nights: warning: these settled names get no table, and are counted as other species: "rat"
    species  visits  working_nights  visits_per_100_nights  unreviewed_nights  unwatched_nights
    stoat         1               6                  16.67                  1                 3

That warning lists the names that you didn't ask for, so that you can spot a misspelt "stoat".

## Are stoats becoming rarer?
Two years' rates can't safely be compared, since different sites worked, and a backlog looks like a
decline. Instead, give `--against` the first night of an earlier period. That has as many nights as
`--from` to `--to`, and has to end before `--from`. Compare the same season in each year, or the
verdict may only show the time of year.

The command then prints change.csv after the rates. That adds up the sites, and gives a verdict.

    $ tmp/main tmp/change --from 2026-07-01 --to 2026-07-05 --against 2025-07-01 --species stoat
    nights: warning: these settled names get no table, and are counted as other species: "rat"
    species  visits  working_nights  visits_per_100_nights  unreviewed_nights  unwatched_nights
    stoat         1               6                  16.67                  1                 3

    species  pairs  before_fewest  before_most  after_fewest  after_most  fell  rose  same  open  verdict
    stoat        7              3            3             1           2     1     0     0     1  too few sites

The folder also gets a table of each site's change.

    $ cat tmp/change/change-by-site.csv
    species,site,pairs,before_fewest,before_most,after_fewest,after_most,change
    stoat,creek,4,1,1,0,1,open
    stoat,ridge,3,2,2,1,1,fell

- **Pairs.** At each site, the two periods' first nights are a pair, and so on. A pair only counts if
  both would be working nights once every picture was settled, and the site had as many cameras out at
  one's midnight as at the other's. A camera that starts at midnight is out, and one that's removed then
  isn't. A warning says how many pairs fail only for their numbers of cameras, and at how many sites.
- **Ranges.** An unsettled picture may or may not show the species, so it may add a visit, join two, or
  move one's start. A range is the fewest and the most visits that could begin on those pairs' nights.
- **A site's change** is `unpaired` if no pair counts. It's `fell` if the later range is wholly below the
  earlier, `rose` if it's wholly above, `same` if all four numbers are equal, and otherwise `open`.
- **The verdict** weighs sites, so one busy stoat can't decide it. Imagine a fair coin for each site that
  fell, rose or is open. A count of sites convinces if the chance of at least that many heads is 1 in
  40 or less. The first of these that applies is given:

| Verdict | Meaning |
|-|-|
| `too few sites` | Fewer than six sites have a pair that counts |
| `rarer` | The count that fell convinces |
| `commoner` | The count that rose convinces |
| `needs review` | Either would, with the open sites added. No other verdict can change as pictures are settled |
| `no clear change` | None of the above |

**`no clear change` doesn't mean no change.** There may be too few sites or visits to show one. **Nor
does the verdict say why.** Trapping, a mast year or a camera that was moved can all change the visits.

review.csv lists what to review next. Once all of its pictures are settled, no site is open for the
species in this run. One of them may turn out to be a new species, which can have open sites of its own.

    $ cat tmp/change/review.csv
    site,picture,why
    creek,p6,too few

It covers each site that's open for any reported species, and those with the fewest pictures come
first. It has each unsettled picture from a counted pair's nights, or at most `--gap` before one. `why`
is `ruling` if an expert has ruled, else `vague` if a vague answer won, `too few` if fewer than the
quorum have an answer, or `split`.

## Detection histories
Occupancy software wants the nights grouped into occasions. `--occasion N` says how many nights each
has, such as 7 for weeks.

    $ tmp/main tmp/histories --from 2026-07-01 --to 2026-07-05 --occasion 2
    nights: warning: 1 night was left over, too few for an occasion
    species  visits  working_nights  visits_per_100_nights  unreviewed_nights  unwatched_nights
    rat           2               6                  33.33                  1                 3
    stoat         1               6                  16.67                  1                 3

Each species that gets a night table then also gets a detection history, with the same sites in the same
order. Each date is an occasion's first night.

    $ cat tmp/histories/detections-rat.csv
    site,2026-07-01,2026-07-03
    creek,1,NA
    ridge,0,1

| Cell | Meaning |
|-|-|
| `1` | A settled picture from one of its nights shows the species, even if that night can't be counted |
| `0` | Every one of its nights is a 0 in the night table |
| `NA` | Neither: the species wasn't seen, but some night is `dead`, `no camera`, `unchecked` or `unreviewed` |

The first occasion begins with `--from`, and each of the others as the one before ends. Nights at the
end that are too few for an occasion are in none, and a warning says how many were left over: here, just
the 5th. N can't be more than the nights from `--from` to `--to`, and `--against` adds no occasions.

**One night in doubt turns a `0` into `NA`, but leaves a `1`.** So gaps and a review backlog can make a
species look easier to detect, or more widespread, than it is. Clear the backlog before you fit a model.
Shorter occasions lose fewer nights to each gap.

## How it counts
- **Labels.** The latest expert's ruling settles a picture. Without one, it's settled when at least
  two volunteers (`--quorum`) list the same species, and they're at least two thirds of those with an
  answer. So two who saw no animal outvote one who saw a stoat, however many others can't tell. Only
  each volunteer's latest label counts. If the answer that wins, by vote or by ruling, has a `--vague`
  name in it, the picture stays unsettled. Without that option, "mustelid" is a species like any other,
  and leaves a 0 in the stoat's table.
- **Visits.** Pictures of a species at one site are one visit until there's a pause of more than 30
  minutes (`--gap`). A visit belongs to the night when it began.
- **Cameras.** One that's found working has worked since it was last left. One that's found dead
  worked until its last picture that's dated more than 24 hours before the service. A later one may
  be of whoever revived it, by a slow clock. One that's found blocked saw nothing since it was last
  left.
- **Cards.** A card's nights only count if the server has exactly as many pictures from it as its
  service says. A picture with `card` is counted against that card alone, and is a sign of life for
  no other. It may be dated up to two hours before the card went in or after it came out, and its
  night and visit still go by its date. One that's further out is left out, and its card's nights
  are `unreviewed`, with a warning. Without `card`, a picture's time says which card it was on, so a
  clock that's minutes out can cost two cards' nights.
- **Nights** run from noon to noon in New Zealand, and have the date of their evening.

## What to watch for
- **A review backlog makes the rate too low.** Nights with pictures are left out until they're
  reviewed, while nights with none count at once. It can look like a decline: a month's 25.81 falls
  to 14.81 if half of its eight visits await review. Check `unreviewed_nights` beside the rate, and
  compare periods by `--against`, which allows for a backlog.
- **A misspelt name is another species.** A picture that's settled as "stoats" leaves a 0 in the stoat's
  table. So one warning lists every name that's in a settled picture of any date and gets no table.
  Check it for misspellings, and for names that `--vague` should have had.
- **An invisible character in a name makes another species.** A picture that's settled as "stoat" with a
  zero-width space after it leaves a 0 in the stoat's table. That name gets its own table, or is listed
  in the warning, but it looks just like the real one.
- **A picture that no expert can make out can keep its site `open`.** If the site's change turns on it,
  it stays in review.csv, and only a guess can settle it.
- **A label for a picture that the camera server doesn't list is ignored,** so a ruling with a mistyped
  id leaves the vote standing. One warning gives how many there are, the lowest label id and its
  picture's id. A picture that's left out for its date is still listed. If no species gets a table,
  a warning says that no picture is settled as an animal.
- **A wrong clock goes unnoticed while its dates fit the card.** If it's a day slow, each visit is put
  a night early, and its real night can be a 0. If it's more than a day slow on a dead camera, the
  picture of whoever revived it can turn the dead nights into 0s.
- **Two clocks at one site can count a visit twice,** if they differ by more than `--gap` and the animal
  passes both cameras.
- **A card whose clock was wrong can put a `1` in the wrong occasion.** Its pictures that aren't left out
  still go by their dates, even when there's a warning about that clock.
- **A dead camera's fast clock is trusted.** If it died at 11:00 and its last picture is dated 12:30,
  the night that ended at noon counts, and can be a 0 or be compared, though its last hour wasn't
  watched.
- **A wrong start or a swapped picture can't be detected.** If a deployment's `start` is too early, or
  the server has some other picture in place of one from a card, there can be false absences, with
  no warning. Without `card`, a clock that's minutes out can make that swap: a picture from the next
  card hides one that's missing.
- **A picture that's uploaded twice can hide a missing one,** if it has two ids. The card's count is then
  right, even with `card`, and the missing picture's night can be a 0.
- **The servers mustn't delete records during a run.** Another record may then slip between two pages,
  and be missed with no warning.
- **Sites' names must match exactly, even in how a macron is typed.** Ōtari is two sites if its Ō is one
  character in one deployment, and an O with a separate macron in another.
- **A lost camera leaves its site `unchecked`,** even after another is put there. To write it off,
  give it a last service, found `blocked` with 0 pictures, and `"removed": true`. The site's nights
  are then `dead` from when it was last left until that service.
- **A label that's dated in the future can't be corrected** by a new one. If any are dated more than
  24 hours after the run began, a warning gives how many, and the lowest id.

## Using your own servers
Set CAMERAS_URL and LABELS_URL to the two servers' addresses. If a server needs a bearer token, set
CAMERAS_TOKEN or LABELS_TOKEN too.

On a slow connection, give `--timeout TIME`, such as `90s` or `5m`. It's how long each try at a page
may take, on both servers. It's 30 seconds by default, and can't be under a second. Over HTTPS, the
handshake that begins a connection never gets more than 25 seconds.

| Exit code | Meaning |
|-|-|
| 0 | The tables were saved, though there may be warnings |
| 1 | The records contradict each other |
| 2 | An option or a setting is wrong, or the folder already exists |
| 3 | A server can't be read |
| 4 | The tables can't be saved |

All the records are held in memory. A million pictures with three million labels took 10 seconds and
1.4 GB, by test/large.py with SITES=600. A comparison of 20 species took no longer, with those labels or
with none. Saving their detection histories added up to 2 seconds.

### What the servers have to send
Each list is `{"items": […], "next": …}`. `next` is null on the last page, and otherwise a text that's
sent back as `?cursor=`. Times are RFC 3339, with an offset. Only `removed` and `card` may be
left out of a record. demo/ has a sample of each list.

If 1,000 pages in a row bring no new record, and the last still names a next, the list is taken never
to end. The run then stops with exit code 3 and no tables, as it does if a cursor comes round again.
Otherwise a list can have any number of pages.

| List | A record's fields |
|-|-|
| CAMERAS_URL/deployments | `id`, `site`, `start`, `services`, and `"removed": true` if the last service took the camera away |
| each of `services` | `at`, `found` (`working`, `dead` or `blocked`), and `pictures`: how many the camera took from when it was last left until `at` |
| CAMERAS_URL/pictures | `id`, `deployment`, `taken_at`, and `card`: the `at` of the service when its card came out, in any offset, or null |
| LABELS_URL/labels | `id` (a number), `picture`, `person`, `role` (`volunteer` or `expert`), `at`, and `species`: a list of names, `[]` for no animal, or null for "can't tell". A changed label is a new record |

## What's proved, and what's tested
In short, the main rules for counting are proved, and the reading and writing are mostly only tested.
- It's proved that a night is only a 0 if the cameras are known to have worked all night, and each of
  its pictures is settled without the species. A detection history's 0 is made only of such nights.
- It's proved that labels settle a picture as described above, that a visit counts once, and that a
  rate has only working nights in it.
- It's proved that a comparison's ranges are exact, and that settling more pictures can only change a
  verdict of `needs review`. Putting its steps together into its tables is only tested.
- Reading the options and the servers' JSON, the warnings' words, and writing the files are only tested.

The proofs cover every input, but say nothing of a run that crashes, as it would if memory ran out.
They take the servers' times, counts and names as true, so a mistake in those can still give a false 0.
[What to watch for](#what-to-watch-for) has examples. The rest of this section has the details.

### A 0 in a night table
This is proved from the cameras' records and labels through to a table's rows. A cell is 0 exactly when
all of these hold, for the site beside it and the date above it:
- The site was watched. It had a camera all night, and each of its cameras worked, as "How it counts"
  decides that. The server has exactly as many pictures as each of that night's cards had, and none is
  dated more than two hours outside its card's time.
- Each picture from that site and night is settled by its own labels, and none shows the species.
  A picture that's left out for its date plays no part in this.

It's also proved that a cell is never 0 in these cases:
- The winning answer for one of those pictures has a `--vague` name in it.
- A camera there was dead for some of the night, and its next service found it dead. This allows for a
  clock that's up to two hours slow, but not fast, and for people arriving up to an hour before the
  service.
- The server has too few pictures from one of that night's cards. This needs all of that camera's
  pictures to have `card`.

### A comparison
Each of these steps is proved. Putting them together into the three tables is only tested.
- A pair counts exactly when the site was watched, as above, on both nights, and its deployments give
  it as many cameras twelve hours into each. That this is midnight is tested for every night since 1869.
- A range is exact: no way of settling the pictures gives a count outside it, and some way gives each
  of its ends.
- A site only `fell`, `rose` or is the `same` if that's so for all the counts in its ranges. That it's
  never `open` when its ranges don't overlap is only tested.
- Given the sites' changes, the verdict follows the table of verdicts, with no rounding of the chance.
- Settling more pictures keeps the same pairs, and can only narrow a range. It can only change a site
  that's `open`, or a verdict of `needs review`. This assumes that the cameras' records and the answers
  already settled stay the same, so a late card or a changed answer can change any verdict.
- A site's list for review has just the unsettled pictures from its counted pairs' nights, or at most
  `--gap` before one. Once they're settled, the site isn't open.

### A detection history
These are proved from the records through to a history's rows:
- Every occasion has N nights, and is headed by the first one's date. They follow each other from the
  first night, so no night is in two, and fewer than N are left over.
- A cell is `1` exactly when a settled picture from that site and one of those nights shows the species,
  and isn't left out for its date.
- It's `0` exactly when the night table has a 0 for each of those nights, so all that's proved of a 0
  holds for each of them. Any other cell is `NA`.

### The other steps
These are proved a step at a time:
- A list is only used if each page was read in turn, up to the last, and it has every record from
  them. If a list can't be read, nothing is saved.
- Labels go to pictures, pictures to cameras and cameras to sites by their exact ids and names. No
  picture is counted twice against its card, a `card` that's no service is refused, and no person's
  name is altered.
- A warning is given if a label's picture isn't listed, and if a settled name gets no table. What each
  one says, and printing it, are only tested.
- A label is a vote for no animal only if its list of species is empty.
- The latest expert's ruling overrides the vote. Otherwise each volunteer's latest answer is one vote,
  and an answer wins exactly when the votes agree as described above. It settles the picture unless
  it's vague.
- Each date from `--from` to `--to` has one night, which begins as the one before ends. It runs from
  noon to noon by the built-in time zone, though for the years 0 and 9999 that's only tested.
- A night is counted exactly when the site's cameras worked throughout and its pictures are all
  settled.
- A visit begins at each settled picture of the species with no other at that site within the gap
  before it. A working night counts just the visits that began in it.
- Only working nights and their visits go into a rate, which is right to the nearest hundredth. A
  species' rates are from its own table: all of it, a site's row, or the columns of a month's dates.

Every run checks that the time zone gives each date one noon, 11 to 13 hours before UTC's.
The proof that no night is empty rests on that. A test tries every date from the year 0 to 9999.

### What's only tested
- The tests alone cover the reading: the options with their limits and defaults, HTTP with its retries
  and timeouts, when a list is given up on, JSON, handing each list on to be matched, which records are
  refused, and which spellings are one species or blank.
- They cover that the time zone is New Zealand's, which species get a table, which reason a cell gives,
  whether it says `seen`, the other warnings, and the order of all of them.
- In a comparison, they cover that the earlier period ends before `--from`, that the steps get the right
  dates, gap, species and sites, and that their answers are written under the right headings and in the
  right words. They also cover the sums, the order of the rows, which sites' lists go in review.csv,
  and `why`.
- They cover the writing: turning rows into CSV, the files' names, the order of the months, the printed
  rates, and saving the folder.

The tests compare every saved row with a plain model's, on random surveys that cross months, years, a
leap day and both changes of the clocks, with several experts, quorums, gaps, wrong clocks and vague
names. They compare two periods, settle pictures at random or from review.csv, and compare again. They
also run the command through failing servers, kills and power cuts, after which there are all of the
tables or none.

## Working on the code
`stet prove` checks the proofs, and `stet test --scripts` runs all the tests. NOTES.md has the rules that
must always hold, and the smaller ones that this page leaves out.

| Where | What's there |
|-|-|
| src/main.stet | The options, and in `run`, the steps of a run |
| src/camera_server.stet, label_server.stet and pages.stet | Reading the servers |
| src/warnings.stet | Every warning, in the order that they're given |
| src/report.stet and src/tables/ | Laying out what's saved and printed |
| The other modules in src/ | The rules for counting and comparing, each with its claims and tests |
| src/proofs/ | The proofs that span several modules, and the longer lemmas. None of it runs |
| src/scenes/ | Tests of the whole command, by subject. src/main.tests says how to write one |
| src/model.tests | The plain model that the random surveys are compared with |
| test/ | Scripts that try the built command, including this page's examples |
