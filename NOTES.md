# Notes

## Open questions
SPEC.md is a brief, so each of these is a decision that the owner may want to change.

- **What do the two servers speak?** SPEC.md names no API. README.md defines a small one.
- **What is a night?** Noon to noon on New Zealand's clocks, since stoats also move by day. A night
  that was watched only in part, such as the one when a camera was put out, isn't a working night.
- **What is agreement?** At least two volunteers, who are also two thirds of those with an answer.
  So two who saw nothing make an absence, even if a third saw a stoat, or eight more can't tell.
  Such pictures could wait for an expert instead.
- **Can one person have two names?** "Ana" and "ana" are two volunteers, and can settle a picture
  between them. If people type their own names, those should match as species' names do.
- **What if experts differ?** The latest ruling stands.
- **How far can the service records be trusted?** Nothing shows a picture that was swapped for
  another, or a start that's a year too early, and either can make false absences. A longest time
  between services would catch the second.
- **What if one of a site's two cameras is dead?** SPEC.md says that a night with a dead camera is
  never an absence, so the night isn't counted, even though the other camera worked. Likewise a lost
  camera that's never marked as removed leaves its site `unchecked` for good.
- **Is a night with unreviewed pictures a working night?** No: its visits and the night itself are
  both left out of the rate. A night with no pictures needs no review, so a backlog makes the rate
  too low. It can look like a decline: a month's 25.81 falls to 14.81 if half of its eight visits
  await review. The number of such nights is shown beside every rate. The alternative is to count
  none of a card's nights until all of its pictures are reviewed.

## Rules that must always hold
1. A night when a camera was dead, or nobody knows if it worked, is never recorded as an absence,
   even with a clock that's up to two hours slow.
2. A night with a picture that's unreviewed, or that shows the animal, is never recorded as an
   absence.
3. Each volunteer has one vote on a picture, and it's their latest label.
4. An expert's ruling overrides the vote.
5. A visit counts once, however many pictures it has, and whatever midnight or page it crosses.
6. A rate divides the visits on working nights by those same nights.
7. If a server can't be read to the end, there are no results, and never results from a part.
8. Where pictures name their cards, a card with one missing never gives an absence.
9. A picture whose answer is vague never leaves its night an absence.

## Other rules
- Of two labels with the same time, the one with the higher id is the later.
- A volunteer's "can't tell" withdraws their vote. An expert's leaves the picture unreviewed, whatever
  the vote. A ruling stands even if its author later labels the picture as a volunteer.
- Species' names match whatever their case or the spaces around them, and are reported in lower case.
  So do vague names. Ids and the names of sites and people have to match exactly.
- A picture whose answer is vague counts for no species, even one that's named beside the vague name.
- A blank name in a label is skipped. A label with nothing but blanks is a "can't tell".
- Without `--species`, there's a table for each species in a settled picture of any date. A species
  that's asked for and is in none gets its table, and a warning.
- Where several reasons apply to a night, its cell gives the first in README.md's table.
  `unwatched_nights` adds up `dead`, `no camera` and `unchecked`.
- A rate with no working nights is `NA`. An overall or monthly rate pools the nights of all sites.
  A night is in the month of its evening, and half a hundredth is rounded up.
- A visit that began before `--from`, or on a night that isn't counted, adds to no rate.
- Every service but a removal is taken to leave the camera working.
- A picture with no `card` that's dated outside its deployment is left out, with a warning. A card
  with fewer or more pictures on the server than its service counted also gets a warning, with both
  counts.
- A picture that's left out for its card's wrong clock is still counted against that card, so it
  isn't also reported as missing. That card's dead nights stay `dead`.
- A label for a picture that the camera server doesn't list is ignored.
- A label that's dated in the future still counts, and stays its author's latest. If any are more than
  24 hours after the run began, one warning gives how many, and the lowest id. That's of all the
  server's labels, even those that were overruled or whose pictures aren't listed.
- A record that's sent twice counts once. These stop the run with exit code 1: two different records
  with one id, a picture from an unknown deployment, a `card` that's no service of its deployment, a
  service that's in the future or not after the start, two services at one time, and a removal with
  no service.
- A page can be of any size, and is tried up to five times, for 30 seconds each. It's tried again
  after a timeout, a lost connection or a 429, 500, 502, 503 or 504, unless the server asks for a
  wait of minutes. One that's cut short is only tried again if the server had given its length.
  Redirects aren't followed.
- The CSV files begin with a byte-order mark, for Excel. A name that a spreadsheet could run as a
  formula gets a `'` before it. In a file's name, a species' punctuation is percent-encoded. If
  that name would be over 255 bytes, it's cut, and ends with `+` and a code for the species.
