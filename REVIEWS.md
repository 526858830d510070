# Reviews

## 2027-01-09, of c688146
**No bug was found in the program.** One promise in README.md was too wide: see the last gap below.

### What was tried
All of it was on the built program, against stand-in servers.
- 3,000 random surveys against a new model, comparing every row of all eight kinds of table. They had
  times on the edge of each rule, tied labels, shared sites, a leap day and both changes of the clocks.
  All matched. They gave `rarer` only once, and never `commoner`.
- Odd names of species and sites, forms of time, cursors, gaps, addresses and tokens. Repeated records.
- Pages that were cut short, stalled, compressed, redirected or refused. Each run gave the right row,
  or exit code 3 and no tables.
- A folder reached through a link, two runs into one folder, and kills followed by another run.
- A million pictures at one site: 4 s unlabelled, 23 s with 300 species, and 4 s and 2.7 GB as one page
  for one species. 5,000 sites, 20,000 votes on a picture and 5,000 years of nights each took under 2 s.

### Gaps for the owner to decide
Each follows the rules as written, but could hurt a user. Unless it says otherwise, the run is from 1 to
5 July 2026 with `--species stoat`, and one camera is out from 09:00 on the 1st to 14:00 on the 6th.

README.md didn't warn of these four, and now does:
1. **A misspelt name is an absence, with no warning.** Two volunteers agree on "stoat" on the 2nd, and
   an expert rules "stoats" on the 4th. The row is `0,1,0,0,0`. It's the same with two votes for
   "mustelid" on the 4th and a mistyped `--vague mustelids`. Should a run warn of the settled names that
   it doesn't report, or of a vague name that no label has?
2. **A clock that's a day slow can make a dead week into absences.** The camera dies at once. Whoever
   revives it is pictured at 13:00 on the 5th, by a clock that's 25 hours slow, with `card`. Its first
   four nights are `0`, with no warning. On a working camera, a clock that's a day slow puts the stoat of
   the 3rd on the 2nd, and the 3rd is `0`.
3. **Without `card`, two minutes of drift can hide a missing picture.** The card's one picture was never
   uploaded, and the next card's picture of a person is dated 13:58 on the 6th. The row is five `0`s,
   and the warning about a missing picture names the next card.
4. **Settling all of review.csv can leave a site open,** without `--species`. Against 2025, ridge had
   two stoats and now has unlabelled picture u, so it `fell`. Creek had none and now has unlabelled v,
   so only v is listed. Settle v as a weasel, and ridge is `open` for weasels. README.md said that no
   site would be open, but the ticket only asked that for the species already reported.

README.md or NOTES.md already names these, and the owner has settled some:
- **A review backlog lowers the rate.** With one of two stoats unlabelled, 40.00 becomes 25.00.
- **A history keeps a doubted occasion only if it's a `1`.** Two sites each have one unreviewed night in
  five. The one with a stoat is `1` and the other `NA`. This is the open question in NOTES.md.
- **Two votes for no animal make a `0`,** even if a third saw a stoat or eight can't tell, and even if
  the two are "Ana" and "ana".
- **An expert's `["stoat", "unknown"]` isn't a sighting,** with `--vague unknown`. The cell is
  `unreviewed`, and the occasion `NA`.
- **A start that's mistyped as 2025** makes up a year of absences. With one stoat, the site `rose`.
- **A dead camera's fast clock is trusted.** A last picture dated 12:30 on the 3rd makes the 2nd a `0`.
- **An expert can't correct a ruling that's dated in the future,** and under 24 hours there's no warning.
  Nor can they correct any ruling by a label in the role of volunteer.
- **A lost camera keeps its site `unchecked`,** with no warning, though another there works.
- **A page that arrives steadily in 35 seconds is never read.** The run ends after 154 s with exit code 3,
  and no option allows longer. The message speaks of a timeout of "10 s by default", though it's 30.
