# Notes

## Open questions
SPEC.md is a brief, so each of these is a decision that the owner may want to change.

- **What do the two servers speak?** SPEC.md names no API. README.md defines a small one.
- **What is a night?** Noon to noon on New Zealand's clocks, since stoats also move by day. A night
  that was watched only in part, such as the one when a camera was put out, isn't a working night.
- **What is agreement?** At least two volunteers, who are also two thirds of those with an answer.
- **What if experts differ?** The latest ruling stands.
- **When did a dead camera die?** Just after its last picture, as far as anyone can show.
- **What if one of a site's two cameras is dead?** SPEC.md says that a night with a dead camera is
  never an absence, so the night isn't counted, even though the other camera worked.
- **Is a night with unreviewed pictures a working night?** No: its visits and the night itself are
  both left out of the rate. A night with no pictures needs no review, so a backlog makes the rate
  too low. The number of such nights is shown beside every rate.

## Rules that must always hold
1. A night when a camera was dead, or nobody knows if it worked, is never recorded as an absence.
2. A night with a picture that's unreviewed, or that shows the animal, is never recorded as an
   absence.
3. Each volunteer has one vote on a picture, and it's their latest label.
4. An expert's ruling overrides the vote.
5. A visit counts once, however many pictures it has, and whatever midnight or page it crosses.
6. A rate divides the visits on working nights by those same nights.
7. If a server can't be read to the end, there are no results, and never results from a part.

## Other rules
- Of two labels with the same time, the one with the higher id is the later.
- A volunteer's "can't tell" withdraws their vote. An expert's leaves the picture unreviewed, whatever
  the vote. A ruling stands even if its author later labels the picture as a volunteer.
- Species' names match whatever their case or the spaces around them, and are reported in lower case.
  Ids and the names of sites and people have to match exactly.
- A blank name in a label is skipped. A label with nothing but blanks is a "can't tell".
- Without `--species`, there's a table for each species in a settled picture of any date. A species
  that's asked for and is in none gets its table, and a warning.
- Where several reasons apply to a night, its cell gives the first in README.md's table.
  `unwatched_nights` adds up `dead`, `no camera` and `unchecked`.
- A rate with no working nights is `NA`. An overall or monthly rate pools the nights of all sites.
  A night is in the month of its evening, and half a hundredth is rounded up.
- A visit that began before `--from`, or on a night that isn't counted, adds to no rate.
- Every service but a removal is taken to leave the camera working.
- A picture dated outside its deployment is left out, with a warning. A card with fewer or more
  pictures on the server than its service counted also gets a warning.
- A label for a picture that the camera server doesn't list is ignored.
- A record that's sent twice counts once. These stop the run with exit code 1: two different records
  with one id, a picture from an unknown deployment, a service that's in the future or not after the
  start, two services at one time, and a removal with no service.
- A page is tried up to five times, for 30 seconds each. Redirects aren't followed.
- The CSV files begin with a byte-order mark, for Excel. A name that a spreadsheet could run as a
  formula gets a `'` before it. In a file's name, a species' punctuation is percent-encoded. If
  that name would be over 255 bytes, it's cut, and ends with `+` and a code for the species.
