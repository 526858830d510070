# Notes

## Open questions
None.

## Rules that must always hold
1. A night is never recorded as an absence, by a `0` in a night table or in a detection history, if:
   - a camera was dead, or nobody knows if it worked. That holds with a clock that's up to two hours
     slow, but a dead camera's fast clock is trusted.
   - one of its pictures is unreviewed, has a vague answer, or shows the animal.
   - a picture is missing from one of its cards, where pictures name their cards.
2. Each volunteer has one vote on a picture, which is their latest label, and an expert's ruling
   overrides the vote.
3. A visit counts once, however many pictures it has, and whatever midnight or page it crosses.
4. A rate divides the visits that began on working nights by those same nights.
5. If a server can't be read to the end, or its list is given up on, there are no results at all.
6. Two nights are never compared unless the site's cameras are known to have worked on both, and it had
   as many of them at one's midnight as at the other's.
7. However the unsettled pictures are later settled, each count in a comparison stays within its range,
   and only a `needs review` verdict can change.
8. Once every picture in review.csv is settled, no site is open for the reported species.
9. An occasion with a settled picture of the species is always a `1` at that site. Any other that was
   only partly watched or partly reviewed is `NA`.
10. Every occasion has as many nights as `--occasion` gives, and no night is in two.
11. A label whose picture isn't listed always gets a warning, and so does a settled name that gets no
    table. The exception is a picture that's left out for its date. That has a warning of its own, and
    its names neither get a table nor are listed as other species.

## Other rules

### Labels and names
- Of two labels with the same time, the one with the higher id is the later.
- A volunteer's "can't tell" withdraws their vote. An expert's leaves the picture unreviewed, whatever
  the vote. A ruling stands even if its author later labels the picture as a volunteer.
- A blank name in a label is skipped. A label with nothing but blanks is a "can't tell".
- Species' names and vague names match whatever their case or the spaces around them, and are reported
  in lower case. Ids and people's names have to match exactly, so "Ana" and "ana" are two volunteers.
- Without `--species`, there's a table for each species in a settled picture of any date. A species
  that's asked for and is in none gets its table, and a warning.

### Cameras
- Every service but a removal is taken to leave the camera working.
- A picture with no `card` that's dated outside its deployment is left out, with a warning.
- A card with fewer or more pictures on the server than its service counted gets a warning, with both
  counts. A picture that's left out for its card's wrong clock is counted against that card, so it
  isn't also reported as missing.

### Tables
- Where several reasons apply to a night, its cell gives the first in README.md's table.
  `unwatched_nights` adds up `dead`, `no camera` and `unchecked`.
- A rate with no working nights is `NA`. An overall or monthly rate pools the nights of all sites.
  A night is in the month of its evening, and half a hundredth is rounded up.
- The CSV files begin with a byte-order mark, for Excel. A name that a spreadsheet could run as a
  formula gets a `'` before it.
- In a file's name, a species' punctuation is percent-encoded. If that name would be over 255 bytes,
  it's cut, and ends with `+` and a code for the species. Each file's name is cut by itself, so a
  detection history's may be when its night table's isn't.

### Comparisons
- Nights are paired by their places in the two periods, so a leap day in one shifts the dates that are
  paired after it, and a night of 23 or 25 hours is paired like any other.
- Each period's range is found by itself, even if the periods are so close that one unsettled picture
  bears on both.
- A comparison is of the species that get a table. If there are none, its tables have only their
  headings. change-by-site.csv has every site, even one that had no camera in either period.
- In review.csv, ids are ordered as text, so p10 is before p9. An expert's "can't tell" or vague answer
  is a `ruling`, and a volunteer's "can't tell" isn't an answer.

### Warnings
- Warnings are given once both servers have been read. Those about nights that are left over and about
  different numbers of cameras are given even if no species gets a table. The second counts each pair
  once, however many species do.
- The warnings about labels in the future and about labels whose pictures aren't listed each look at
  all of the server's labels, even those that were since changed or overruled. A label can be in both.

### Reading the servers
- A record that's sent twice counts once. These stop the run with exit code 1: two different records
  with one id, a picture from an unknown deployment, a `card` that's no service of its deployment, a
  service that's in the future or not after the start, two services at one time, and a removal with
  no service.
- A page can be of any size, and is tried up to five times. It's tried again after a timeout, a lost
  connection or a 408, 429, 500, 502, 503 or 504, unless the server asks for waits that add up to
  more than about five times `--timeout`, and more than 30 seconds. One that's cut short is only
  tried again if the server had given its length. Redirects aren't followed.
