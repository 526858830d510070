# Notes

## Open questions
None.

## Rules that must always hold
1. A night when a camera was dead, or nobody knows if it worked, is never recorded as an absence,
   even with a clock that's up to two hours slow. A dead camera's fast clock is trusted.
2. A night with a picture that's unreviewed, or that shows the animal, is never recorded as an
   absence.
3. Each volunteer has one vote on a picture, and it's their latest label.
4. An expert's ruling overrides the vote.
5. A visit counts once, however many pictures it has, and whatever midnight or page it crosses.
6. A rate divides the visits on working nights by those same nights.
7. If a server can't be read to the end, there are no results, and never results from a part.
   So a list that's given up on never gives any.
8. Where pictures name their cards, a card with one missing never gives an absence.
9. A picture whose answer is vague never leaves its night an absence.
10. However the unsettled pictures are later settled, each count in a comparison stays within its
    range, and only a `needs review` verdict can change.
11. Once every picture in review.csv is settled, no site is open for the reported species.
12. A night when a camera wasn't known to be working is never compared, and nor is its partner.
13. An occasion with a settled picture of the species is always a `1` at that site.
14. Every occasion has as many nights as `--occasion` gives, and no night is in two.
15. An occasion's `0` records each of its nights as an absence, so rules 1, 2, 8 and 9 hold for it too.
    An occasion that was only partly watched or partly reviewed is `NA`, unless it's a `1` by rule 13.
16. Two nights are never compared if the site had different numbers of cameras at their midnights.
17. A settled name that gets no table, or a label whose picture isn't listed, always gets a warning.

## Other rules
- The servers speak the API in README.md.
- A night is from noon to noon. One that was watched only in part, such as the one when a camera was
  put out, isn't a working night.
- Two thirds of the answers are agreement, so two who saw nothing make an absence, even if a third
  saw a stoat, or eight more can't tell. If experts differ, the latest ruling stands.
- People's names are account names, so "Ana" and "ana" are two volunteers.
- One dead camera spoils its site's night, even if another there worked.
- A lost camera leaves its site `unchecked` until it's written off, as README.md describes.
- The records are trusted on a deployment's start, and on which pictures are a card's if the count is
  right.
- Of two labels with the same time, the one with the higher id is the later.
- A volunteer's "can't tell" withdraws their vote. An expert's leaves the picture unreviewed, whatever
  the vote. A ruling stands even if its author later labels the picture as a volunteer.
- Species' names match whatever their case or the spaces around them, and are reported in lower case.
  So do vague names. Ids and the names of sites and people have to match exactly.
- A picture whose answer is vague counts for no species, even one that's named beside the vague name.
- A blank name in a label is skipped. A label with nothing but blanks is a "can't tell".
- Without `--species`, there's a table for each species in a settled picture of any date. A species
  that's asked for and is in none gets its table, and a warning.
- A picture that's left out for its date has a warning of its own. Its names get no table, and aren't
  listed as other species.
- Where several reasons apply to a night, its cell gives the first in README.md's table.
  `unwatched_nights` adds up `dead`, `no camera` and `unchecked`.
- A rate with no working nights is `NA`. An overall or monthly rate pools the nights of all sites.
  A night is in the month of its evening, and half a hundredth is rounded up.
- A visit that began before `--from`, or on a night that isn't counted, adds to no rate.
- A review backlog lowers the rates. Only a comparison, by `--against`, allows for it.
- A comparison pairs nights by their places in the two periods, so a leap day in one shifts the dates
  that are paired after it, and a night of 23 or 25 hours is paired like any other.
- The warning about different numbers of cameras counts each pair once, however many species get a
  table, and is given even if none does.
- Each period's range is found by itself, even if the periods are so close that one unsettled picture
  bears on both.
- change-by-site.csv has every site, even one that had no camera in either period.
- A comparison is of the species that get a table. So without `--species`, if no picture is settled as
  an animal, its tables have only their headings.
- In review.csv, ids are ordered as text, so p10 is before p9. An expert's "can't tell" or vague answer
  is a `ruling`, and a volunteer's "can't tell" isn't an answer.
- The warning about nights that are left over is given once the servers have been read, even if no
  species gets a table.
- Every service but a removal is taken to leave the camera working.
- A picture with no `card` that's dated outside its deployment is left out, with a warning. A card
  with fewer or more pictures on the server than its service counted also gets a warning, with both
  counts.
- A picture that's left out for its card's wrong clock is still counted against that card, so it
  isn't also reported as missing. That card's dead nights stay `dead`.
- The warning about labels whose pictures aren't listed counts all of them, even those that their
  authors have since changed.
- A label that's dated in the future still counts, and stays its author's latest. If any are more than
  24 hours after the run began, one warning gives how many, and the lowest id. That's of all the
  server's labels, even those that were overruled or whose pictures aren't listed.
- A record that's sent twice counts once. These stop the run with exit code 1: two different records
  with one id, a picture from an unknown deployment, a `card` that's no service of its deployment, a
  service that's in the future or not after the start, two services at one time, and a removal with
  no service.
- A page can be of any size, and is tried up to five times. It's tried again after a timeout, a lost
  connection or a 408, 429, 500, 502, 503 or 504, unless the server asks for waits that add up to
  more than about five times `--timeout`, and more than 30 seconds. One that's cut short is only
  tried again if the server had given its length. Redirects aren't followed.
- The CSV files begin with a byte-order mark, for Excel. A name that a spreadsheet could run as a
  formula gets a `'` before it. In a file's name, a species' punctuation is percent-encoded. If
  that name would be over 255 bytes, it's cut, and ends with `+` and a code for the species. Each
  file's name is cut by itself, so a detection history's may be when its night table's isn't.
