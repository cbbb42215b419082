# Notes

## Open questions about the spec
- **Which age bands?** The spec names none. These are the usual ones in Australian Masters
  swimming: 72-119, then 120-159 and so on in steps of 40, up to 360-399. A swimmer has to be 18.
- **Who chooses first, when an event has several teams?** Every fixed place is set aside, and then
  the teams are filled from the top of the list. So each is the fastest that the teams above it
  leave, even if a slower choice would have let a later team be filled. The coach can reorder them.
- **Are there women's, men's and mixed relays?** The spec doesn't mention a swimmer's sex, but most
  meets divide relays by it. So it's optional, and an event is open to all unless the coach says
  otherwise.
- **What does the meet want the entries in?** No format is given, so they're a plain text sheet.

## Rules that must always hold
1. A team's ages, in whole years on the meet's stated date, add up to a total in its entered band.
2. Nobody swims twice in one event.
3. No team that could have been picked is faster than the suggested one, given the fixed places and
   the teams above it. If any team could be picked, one is.
4. The form never overrules a place that I fixed.
5. Nobody is entered who isn't coming, or who can't swim that leg.
6. A substitute keeps the team in its band, and isn't already swimming in that event.
7. What I've typed isn't lost, and the written entries are the teams that I saw.
