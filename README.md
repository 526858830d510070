# Nights the Cameras Watched

A command that counts separate animal visits against the nights when each camera was really working.
It reads deployments and picture times from one server, and volunteers' labels from another. It saves
a site-by-night table for each species, and visits per hundred working nights.

## Try it
The folder demo/ stands in for both servers.

    stet build
    timeout 60 python3 -m http.server --bind 127.0.0.1 --directory demo 8000 2>/dev/null &
    sleep 1
    export CAMERAS_URL=http://127.0.0.1:8000 LABELS_URL=http://127.0.0.1:8000
    tmp/main tmp/results --from 2026-07-01 --to 2026-07-05

That prints the rates:

    species  visits  working_nights  visits_per_100_nights  unreviewed_nights  unwatched_nights
    rat           2               6                  33.33                  1                 3
    stoat         1               6                  16.67                  1                 3

The folder has to be new. It gets rates.csv, rates-by-site.csv, rates-by-month.csv for the trend, and
a table for each species, such as nights-stoat.csv:

    site,2026-07-01,2026-07-02,2026-07-03,2026-07-04,2026-07-05
    creek,no camera,0,0,unreviewed,0
    ridge,1,0,0,dead,dead

| Cell | Meaning | A working night? |
|-|-|-|
| a number | The visits that began that night. Only 0 is an absence | yes |
| `continued` | The only pictures end a visit that began the night before | yes |
| `dead` | A camera at the site was dead or blocked for some of the night | no |
| `no camera` | The site had no camera for some of the night | no |
| `unchecked` | A camera hasn't been serviced since, so nobody knows if it worked | no |
| `unreviewed` | A picture isn't settled, or some from that card are missing | no |
| `seen (dead)` and so on | The species was pictured, but the night can't be counted | no |

`--species NAME` chooses a species, and can be repeated. `--quorum` and `--gap` are explained below.
If a server needs a bearer token, set CAMERAS_TOKEN or LABELS_TOKEN. The exit code is 1 if records
contradict each other, 2 for a wrong option or setting, 3 if a server can't be read, and 4 if the
tables can't be saved.

## How it counts
- **Labels.** The latest expert's ruling settles a picture. Without one, it's settled when at least
  two volunteers (`--quorum`) list the same species, and they're at least two thirds of those with an
  answer. Only each volunteer's latest label counts.
- **Visits.** Pictures of a species at one site are one visit until there's a pause of more than 30
  minutes (`--gap`). A visit belongs to the night when it began.
- **Cameras.** One that's found working has worked since it was last left. One that's found dead
  worked until its last picture, not counting the hour before the service, when it may have pictured
  whoever revived it. One that's found blocked saw nothing since it was last left.
- **Nights** run from noon to noon in New Zealand, and have the date of their evening.

## The servers
Each list is `{"items": […], "next": …}`. `next` is null on the last page, and otherwise a text that's
sent back as `?cursor=`. Times are RFC 3339, with an offset. demo/ has a sample of each list.

| List | A record's fields |
|-|-|
| CAMERAS_URL/deployments | `id`, `site`, `start`, `services`, and `"removed": true` if the last service took the camera away |
| each of `services` | `at`, `found` (`working`, `dead` or `blocked`), and `pictures`: how many the camera took from when it was last left until `at` |
| CAMERAS_URL/pictures | `id`, `deployment`, `taken_at` |
| LABELS_URL/labels | `id` (a number), `picture`, `person`, `role` (`volunteer` or `expert`), `at`, and `species`: a list of names, `[]` for no animal, or null for "can't tell". A changed label is a new record |

## What's proved, and what's tested
These steps are proved, each for every input that it's given:
- The latest expert's ruling overrides the vote. Otherwise each volunteer's latest answer is one vote,
  and a picture is settled exactly when the votes agree as described above.
- A camera is only taken to be working when its services and pictures show that, and the server has
  as many pictures as its card had.
- A night is counted exactly when the site's cameras worked throughout and its pictures are all
  settled. It's a 0 exactly when, besides that, none of them shows the species.
- A visit begins at just those pictures that have no other within the gap before them. A working
  night counts just the visits that began in it, and each night begins as the one before ends.
- Only working nights and their visits go into a rate, which is right to the nearest hundredth.

The rest is only tested: reading the servers and their pages, matching labels to pictures and cameras
to sites, when noon is, which reason a cell gives, and laying out and saving the files. The tests
compare the whole command with an hour-by-hour model, and run it through failing servers, kills and
power cuts, after which there are all of the tables or none.

All the records are held in memory. A million pictures with three million labels took 10 seconds and
1.4 GB, by test/large.py with SITES=600.
