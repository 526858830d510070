# Notes

## Open questions
SPEC.md is a brief, so each of these is a decision that the owner may want to change.

- **What do the two servers speak?** SPEC.md names no API. README.md defines a small one.
- **What is a night?** Noon to noon on New Zealand's clocks, since stoats also move by day. A night
  that was watched only in part, such as the one when a camera was put out, isn't a working night.
- **What is agreement?** At least two volunteers, who are also two thirds of those with an answer.
- **What if experts differ?** The latest ruling stands.
- **When did a dead camera die?** Just after its last picture, as far as anyone can show.
- **What if one of a site's two cameras is dead?** SPEC.md says that a night with a dead camera is
  never an absence, so the night isn't counted, even though the other camera worked.
- **Is a night with unreviewed pictures a working night?** No: its visits and the night itself are
  both left out of the rate. A night with no pictures needs no review, so a backlog makes the rate
  too low. The number of such nights is shown beside every rate.

## Rules that must always hold
1. A night when a camera was dead, or nobody knows if it worked, is never recorded as an absence.
2. A night with a picture that's unreviewed, or that shows the animal, is never recorded as an
   absence.
3. Each volunteer has one vote on a picture, and it's their latest label.
4. An expert's ruling overrides the vote.
5. A visit counts once, however many pictures it has, and whatever midnight or page it crosses.
6. A rate divides the visits on working nights by those same nights.
7. If a server can't be read to the end, there are no results, and never results from a part.
