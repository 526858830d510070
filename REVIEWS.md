# Reviews

## 2027-01-09, of c688146
**No bug was found in the program.** One promise in README.md was too wide: see the last gap below.

### What was tried
All of it was on the built program, against stand-in servers.
- 3,000 random surveys against a new model, comparing every row of all eight kinds of table. They had
  times on the edge of each rule, tied labels, shared sites, a leap day and both changes of the clocks.
  All matched. They gave `rarer` only once, and never `commoner`.
- Odd names of species and sites, forms of time, cursors, gaps, addresses and tokens. Repeated records.
- Pages that were cut short, stalled, compressed, redirected or refused. Each run gave the right row,
  or exit code 3 and no tables.
- A folder reached through a link, two runs into one folder, and kills followed by another run.
- A million pictures at one site: 4 s unlabelled, 23 s with 300 species, and 4 s and 2.7 GB as one page
  for one species. 5,000 sites, 20,000 votes on a picture and 5,000 years of nights each took under 2 s.

### Gaps for the owner to decide
Each follows the rules as written, but could hurt a user. Unless it says otherwise, the run is from 1 to
5 July 2026 with `--species stoat`, and one camera is out from 09:00 on the 1st to 14:00 on the 6th.

README.md didn't warn of these four, and now does:
1. **A misspelt name is an absence, with no warning.** Two volunteers agree on "stoat" on the 2nd, and
   an expert rules "stoats" on the 4th. The row is `0,1,0,0,0`. It's the same with two votes for
   "mustelid" on the 4th and a mistyped `--vague mustelids`. Should a run warn of the settled names that
   it doesn't report, or of a vague name that no label has?
2. **A clock that's a day slow can make a dead week into absences.** The camera dies at once. Whoever
   revives it is pictured at 13:00 on the 5th, by a clock that's 25 hours slow, with `card`. Its first
   four nights are `0`, with no warning. On a working camera, a clock that's a day slow puts the stoat of
   the 3rd on the 2nd, and the 3rd is `0`.
3. **Without `card`, two minutes of drift can hide a missing picture.** The card's one picture was never
   uploaded, and the next card's picture of a person is dated 13:58 on the 6th. The row is five `0`s,
   and the warning about a missing picture names the next card.
4. **Settling all of review.csv can leave a site open,** without `--species`. Against 2025, ridge had
   two stoats and now has unlabelled picture u, so it `fell`. Creek had none and now has unlabelled v,
   so only v is listed. Settle v as a weasel, and ridge is `open` for weasels. README.md said that no
   site would be open, but the ticket only asked that for the species already reported.

README.md or NOTES.md already names these, and the owner has settled some:
- **A review backlog lowers the rate.** With one of two stoats unlabelled, 40.00 becomes 25.00.
- **A history keeps a doubted occasion only if it's a `1`.** Two sites each have one unreviewed night in
  five. The one with a stoat is `1` and the other `NA`. This is the open question in NOTES.md.
- **Two votes for no animal make a `0`,** even if a third saw a stoat or eight can't tell, and even if
  the two are "Ana" and "ana".
- **An expert's `["stoat", "unknown"]` isn't a sighting,** with `--vague unknown`. The cell is
  `unreviewed`, and the occasion `NA`.
- **A start that's mistyped as 2025** makes up a year of absences. With one stoat, the site `rose`.
- **A dead camera's fast clock is trusted.** A last picture dated 12:30 on the 3rd makes the 2nd a `0`.
- **An expert can't correct a ruling that's dated in the future,** and under 24 hours there's no warning.
  Nor can they correct any ruling by a label in the role of volunteer.
- **A lost camera keeps its site `unchecked`,** with no warning, though another there works.
- **A page that arrives steadily in 35 seconds is never read.** The run ends after 154 s with exit code 3,
  and no option allows longer. The message speaks of a timeout of "10 s by default", though it's 30.

## 2027-01-09, of e7c61e6
**No bug was found.** This review looked where the one above didn't.

### What was tried
All of it was on the built program, against stand-in servers.
- 912 comparisons on either side of the count that convinces, for 0 to 60 sites and for 2,000. They gave
  all five verdicts, with 163 each of `rarer` and `commoner`. All matched exact arithmetic.
- 400 simulated surveys, checked against what happened in them and not against a model of the rules. They
  had dead and blocked cameras, clocks up to two hours slow, lost pictures, a backlog, and `card`. None of
  their 20,965 absent nights or 4,477 absent occasions hid a stoat's date or an unwatched minute.
- Odd JSON: repeated keys, unknown fields, wrong types, bad UTF-8, huge numbers and the years 0 and 9999.
- HTTPS, trusted and not. Resets, chunked pages, `Retry-After` from 4 s to an hour, and one server failing
  while the other is slow.
- Odd folders and option values, a folder that appears during the download, a failed write, few file
  handles, signals, and a run that's suspended for 35 s.
- Ten years at 600 sites with weekly services took 10 s, and at 300 with daily ones 28 s. 200,000 pictures
  and their labels, in pages of ten, took 9 s.

### Gaps for the owner to decide
Each follows the rules as written, but could hurt a user. The run and the camera are as in the review above.

README.md and NOTES.md don't warn of these:
1. **Taking away a second camera can make stoats `rarer`.** Six sites each have a camera that sees one
   stoat in each year. In 2025 each also had a second camera, which saw one on another night. With
   `--against 2025-07-01`, all six `fell` and the verdict is `rarer`, with no warning. Without the second
   cameras it's `no clear change`. README.md mentions a moved camera, but no table shows how many a site
   had. Should a pair need as many cameras on both nights, or get a warning?
2. **Two clocks at one site can count a visit twice.** A stoat passes both cameras at 22:00 on the 2nd, and
   one clock is an hour fast, as if left on summer time. Both pictures have `card`. The row is `0,2,0,0,0`,
   with no warning.
3. **A clock that's known to be wrong still dates a `1`.** It's three days slow, so one picture with `card`
   is left out, with the warning. That card's stoat of the 5th is dated the 2nd, and with `--occasion 1`
   the row is `NA,1,NA,NA,NA`.
4. **A label that's deleted during a run can hide another,** if the server's cursors are offsets. With
   pages of five, an expert's "stoat" on the 4th is the sixth label, and overrules two votes for "rat".
   An unrelated label is deleted from the first page once that's been read. `0,1,0,1,0` becomes
   `0,1,0,0,0`, with no warning. Does the real server ever delete labels?
5. **A list that never ends is read without limit.** If every page is empty and has a new cursor, as in a
   feed of changes, the run asked for 122,651 pages in 15 s and printed nothing, until it was killed.

These are cases of gaps that they already name. None gives a warning:
- **A picture uploaded twice under two ids hides one that's missing,** even with `card`. The card had 2,
  and the server has two stoats with the same time on the 2nd. The other four nights are `0`.
- **A ruling whose picture's id is mistyped is dropped.** Two volunteers call q a rat, and an expert calls
  Q a stoat. Its night is `0`.
- **A misspelling can be invisible.** "stoat" with a zero-width space after it leaves a `0`, and README.md's
  check prints two rows that both read `stoat`. Likewise Ōtari is two sites, both `unpaired`, if its macron
  is typed as a separate character in one year.
- **A picture that no expert can make out keeps its site `open`,** and stays in review.csv, if the site's
  change turns on it. Only a guess can settle it.

One small thing: a 503 isn't tried again if it says that its body is gzip and it isn't. The run ends with
exit code 3 and no tables. That reply is itself broken, so it isn't counted as a bug.
