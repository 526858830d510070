# Nights the Cameras Watched

A command that counts separate animal visits against the nights when each camera was really working.
It reads deployments and picture times from one server, and volunteers' labels from another. It saves
a site-by-night table for each species, and visits per hundred working nights.

## Try it
The folder demo/ stands in for both servers.

    stet build
    timeout 60 python3 -m http.server --bind 127.0.0.1 --directory demo 8000 2>/dev/null &
    sleep 1
    export CAMERAS_URL=http://127.0.0.1:8000 LABELS_URL=http://127.0.0.1:8000
    tmp/main tmp/results --from 2026-07-01 --to 2026-07-05

That prints the rates:

    species  visits  working_nights  visits_per_100_nights  unreviewed_nights  unwatched_nights
    rat           2               6                  33.33                  1                 3
    stoat         1               6                  16.67                  1                 3

The folder has to be new. It gets rates.csv, rates-by-site.csv, rates-by-month.csv for the trend, and
a table for each species, such as nights-stoat.csv:

    site,2026-07-01,2026-07-02,2026-07-03,2026-07-04,2026-07-05
    creek,no camera,0,0,unreviewed,0
    ridge,1,0,0,dead,dead

| Cell | Meaning | A working night? |
|-|-|-|
| a number | The visits that began that night. Only 0 is an absence | yes |
| `continued` | The only pictures end a visit that began the night before | yes |
| `dead` | A camera at the site was dead or blocked for some of the night | no |
| `no camera` | The site had no camera for some of the night | no |
| `unchecked` | A camera hasn't been serviced since, so nobody knows if it worked | no |
| `unreviewed` | A picture isn't settled, or the server has fewer or more pictures than that card had, or its clock was wrong | no |
| `seen (dead)` and so on | The species was pictured, but the night can't be counted | no |

`--species NAME` chooses a species, and can be repeated. `--vague NAME`, which can be too, gives a
name that doesn't rule other species out. No name can be given to both.

    tmp/main tmp/stoats --from 2026-07-01 --to 2026-07-05 --species stoat --vague mustelid --vague unknown

`--quorum` and `--gap` are explained below. If a server needs a bearer token, set CAMERAS_TOKEN or
LABELS_TOKEN. The exit code is 1 if records contradict each other, 2 for a wrong option or setting,
3 if a server can't be read, and 4 if the tables can't be saved.

## How it counts
- **Labels.** The latest expert's ruling settles a picture. Without one, it's settled when at least
  two volunteers (`--quorum`) list the same species, and they're at least two thirds of those with an
  answer. Only each volunteer's latest label counts. If the answer that wins, by vote or by ruling,
  has a `--vague` name in it, the picture stays unsettled. Without that option, "mustelid" is a
  species like any other, and leaves a 0 in the stoat's table.
- **Visits.** Pictures of a species at one site are one visit until there's a pause of more than 30
  minutes (`--gap`). A visit belongs to the night when it began.
- **Cameras.** One that's found working has worked since it was last left. One that's found dead
  worked until its last picture that's dated more than 24 hours before the service. A later one may
  be of whoever revived it, by a slow clock. One that's found blocked saw nothing since it was last
  left.
- **Cards.** A card's nights only count if the server has exactly as many pictures from it as its
  service says. A picture with `card` is counted against that card alone, and is a sign of life for
  no other. It may be dated up to two hours before the card went in or after it came out, and its
  night and visit still go by its date. One that's further out is left out, and its card's nights
  are `unreviewed`, with a warning. Without `card`, a picture's time says which card it was on, so a
  clock that's minutes out can cost two cards' nights.
- **Nights** run from noon to noon in New Zealand, and have the date of their evening.

## What to watch for
- **A review backlog makes the rate too low.** Nights with pictures are left out until they're
  reviewed, while nights with none count at once. It can look like a decline: a month's 25.81 falls
  to 14.81 if half of its eight visits await review. Check `unreviewed_nights` beside the rate.
- **A wrong start or a swapped picture can't be detected.** If a deployment's `start` is too early, or
  the server has some other picture in place of one from a card, there can be false absences, with
  no warning.
- **A lost camera leaves its site `unchecked`,** even after another is put there. To write it off,
  give it a last service, found `blocked` with 0 pictures, and `"removed": true`. The site's nights
  are then `dead` from when it was last left until that service.
- **A label that's dated in the future can't be corrected** by a new one. If any are dated more than
  24 hours after the run began, a warning gives how many, and the lowest id.

## The servers
Each list is `{"items": […], "next": …}`. `next` is null on the last page, and otherwise a text that's
sent back as `?cursor=`. Times are RFC 3339, with an offset. Only `removed` and `card` may be
left out of a record. demo/ has a sample of each list.

| List | A record's fields |
|-|-|
| CAMERAS_URL/deployments | `id`, `site`, `start`, `services`, and `"removed": true` if the last service took the camera away |
| each of `services` | `at`, `found` (`working`, `dead` or `blocked`), and `pictures`: how many the camera took from when it was last left until `at` |
| CAMERAS_URL/pictures | `id`, `deployment`, `taken_at`, and `card`: the `at` of the service when its card came out, in any offset, or null |
| LABELS_URL/labels | `id` (a number), `picture`, `person`, `role` (`volunteer` or `expert`), `at`, and `species`: a list of names, `[]` for no animal, or null for "can't tell". A changed label is a new record |

## What's proved, and what's tested
The proofs cover every input, but say nothing of a run that crashes, as it would if memory ran out.
They take the servers' records as true, and "What to watch for" says which mistakes go unnoticed.

**Proved from the cameras' records and labels through to a table's rows** (src/absences.stet). A cell
is 0 exactly when all of these hold, for the site beside it and the date above it:
- The site had a camera all night. Each of its cameras is shown to have worked, by its own services
  and its card's pictures. The server has exactly as many pictures as that card had, and none is
  dated more than two hours outside the card's time.
- Each picture from that site and night is settled by its own labels, and none shows the species.
  This leaves out a picture that's dated too far outside its card, or with no `card`, outside its
  deployment.

It's also proved that a cell isn't 0 if one of those pictures' winning answers is vague, or if, for
some of the night, one of the site's cameras:
- Was dead, and was next found so. Its clock may be up to two hours slow, though not fast, and people
  may be there for up to an hour before the service.
- Held a card that the server has too few pictures from, if all that camera's pictures have `card`.

**Proved a step at a time:**
- A list is only used if each page was read in turn, up to the last, and it has every record from
  them. If a list can't be read, nothing is saved.
- Labels go to pictures, pictures to cameras and cameras to sites by their exact ids and names. No
  picture is counted twice against its card, a `card` that's no service is refused, and no person's
  name is altered.
- A label is a vote for no animal only if its list of species is empty.
- The latest expert's ruling overrides the vote. Otherwise each volunteer's latest answer is one vote,
  and an answer wins exactly when the votes agree as described above. It settles the picture unless
  it's vague.
- Each date from `--from` to `--to` has one night, which begins as the one before ends. It runs from
  noon to noon by the built-in time zone, though for the years 0 and 9999 that's only tested.
- A night is counted exactly when the site's cameras worked throughout and its pictures are all
  settled.
- A visit begins at just those pictures that have no other within the gap before them. A working
  night counts just the visits that began in it.
- Only working nights and their visits go into a rate, which is right to the nearest hundredth. A
  species' rates are from its own table: all of it, a site's row, or the columns of a month's dates.

**Checked on every run:** that the time zone gives each date one noon, 11 to 13 hours before UTC's.
The proof that no night is empty rests on that. A test tries every date from the year 0 to 9999.

**Only tested:**
- Reading: the options and their defaults, HTTP and its retries, JSON, handing each list on to be
  matched, which records are refused, and which spellings are one species or blank.
- That the time zone is New Zealand's, which species get a table, which reason a cell gives, whether
  it says `seen`, and the warnings.
- Writing: turning rows into CSV, the files' names, the order of the months, the printed rates, and
  saving the folder.

The tests compare every saved row with a plain model's, on random surveys that cross months, years,
a leap day and both changes of the clocks, with several experts, quorums, gaps, wrong clocks and vague
names. They also run the command through failing servers, kills and power cuts, after which there are
all of the tables or none.

All the records are held in memory. A million pictures with three million labels took 10 seconds and
1.4 GB, by test/large.py with SITES=600.
