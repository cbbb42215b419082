# Notes

## Open questions
- Is rxvt ever used? It sends Shift and an arrow as Esc `[a` to Esc `[d`, which are also keys that
  cancel a form, move an event up and go on. They're taken as those keys, so that Esc isn't lost. In
  rxvt, Shift-← would then delete a row, until `u` brought it back.

## Rules that must always hold
1. A team's ages, in whole years on the meet's stated date, add up to a total in its entered band.
2. Nobody swims twice in one event.
3. No team that could have been picked is faster than the suggested one, given the fixed places, the
   limits, and the teams and events above it. If any team could be picked, one is.
4. The form never overrules a place that I fixed.
5. Nobody is entered who isn't coming, or who can't swim that leg.
6. A substitute keeps the team in its band, and isn't already swimming in that event.
7. What I've typed isn't lost, and the written entries are the teams that I saw.
8. A rescue copy holds the meet as I last saw it, and never replaces any file.
9. Every meet file that opened before still opens, with the same swimmers in the same teams.
10. The screen never says "Entries written" when the sheet would now differ from the last one written
    or found.
11. Nobody is entered in more relays than their limit, or in an event that they sit out, even after
    any one listed substitute is swapped in.
12. Nobody is fixed in more events than their limit.
13. `f` changes no team in any event.
14. A meet with no limits and nobody sitting out has the teams and substitutes that each of its
    events would have alone.
15. The program writes only the meet, the sheet and new rescue copies.
16. Copying an event leaves every other event's bands, fixed places and sitting out as they were.
17. A copy is an event of its own. Changing its bands, fixed places or sitting out never changes the
    original's, nor the other way round.
18. After `q`, Ctrl-C, a closed window or a signal that can be caught, every change that I saw is in
    the meet's file or a rescue copy, so long as its folder can be written.
19. The same keys make the same meet, however fast I press them.

## Other rules
- The age bands are 72-119, then 120-159 and so on in steps of 40, up to 360-399. A swimmer has to
  be 18.
- When an event has several teams, every fixed place is set aside, and then the teams are filled from
  the top of the list. So each is the fastest that the teams above it leave, even if a slower choice
  would have let a later team be filled. The coach can reorder them.
- The meet and each swimmer may have a "Max relays" from 1 to 99, and a swimmer's limit is the lower
  of the two. An event counts toward it if they're in one of its teams or are fixed in it, even in an
  entry with no team.
- Every fixed place in the meet is counted first, and then the events are filled from the top, even
  if that leaves a later entry empty. An event moves with all that it has, and the sheet follows.
- An entry's reason mentions the limit exactly if it could be filled by also using swimmers who are
  at theirs, with the teams above it left as they are.
- Someone who's at their limit through suggested teams can be fixed in another event. The teams are
  then picked again from the top, so the lowest of those loses them, unless the fix makes a
  higher event faster without them. The fastest team wins.
- A fix, a copy, a lower limit or a saved file that has someone fixed in more events than their limit
  is refused, and names them. If there are several, it names the one who was added first.
- A copy goes directly below its original. It has the same teams in the same order, with their bands
  and fixed places, and the same people sitting out. Places that were only suggested stay open.
- A fixed place is copied even if its swimmer is away, sits the event out, or doesn't suit the copy's
  For or Relay. That entry then has no team, and says why.
- Someone who sits an event out isn't picked for it or offered as a substitute, and can't be newly
  fixed in it. If they're already fixed, they stay so, the entry has no team, and the event still
  counts toward their limit. The marks follow their people and event through edits, moves and
  deletions.
- A substitute has a relay to spare, counting every other event, above or below. One person may be
  offered in several events. A place's list marks everyone who's at their limit, including those who
  are in this event.
- The Squad page's Swims is the number of teams that a swimmer is in, and any limit, as 2 or 2/3. A
  fixed place in an entry with no team isn't a swim. The page also counts those who are coming and
  have no swim. It fits 80 columns, with 16 to 23 for a name, depending on which strokes have a time
  of a minute or more.
- The sheet ends with SWIMS, which has a line for everyone who's coming, in the Squad page's order.
- A swimmer's sex is optional, and an event is open to all unless the coach makes it women's, men's
  or mixed.
- The entries are a plain text sheet.
- A change to the squad picks every team again. That may take about 0.2 s for 60 swimmers and 60
  entries, and 1.2 s for 200 and 96. With limits, so may a change to an event.
- A swimmer has one time for each stroke, so all of a meet's relays are taken to be one distance. A
  team's entry time is the sum of its four, with no allowance for changeovers.
- A swimmer with no time for a stroke can't swim it, even in a fixed place. Enter an estimate.
- The swimmer's form refuses a time under 10.00, a birth after the meet's date, and an age over 110
  on that date. Such a figure that's already saved, or that a new date produces, stays and counts,
  though it has to be mended before that swimmer's form is accepted again.
- The Squad page puts ! before such a time or age. `w` still writes, and names each swimmer in a team
  whose age, or time for their leg, is one. It doesn't name substitutes.
- A swimmer whose sex is blank can swim only in open events.
- Someone born on 29 February is a year older on 1 March in other years.
- Of teams with the same time, the one with the lowest total age is suggested. A tie in that too is
  settled by the order in which the swimmers were added. The order of a freestyle team's open places
  has no meaning, so fix those that matter.
- If a fixed swimmer pulls out or can no longer swim their leg, they stay fixed, and the entry has no
  team until the coach deals with it. Deleting a swimmer opens their places.
- A swimmer can be fixed out of a suggested team, but not out of another team's fixed place. Choosing
  someone who is fixed in another leg of the same team swaps the two legs, even if the other swimmer
  can't swim their new one. The entry then has no team.
- Each substitute keeps the band if they're the only change. One may be offered to several teams.
  The sheet lists the three fastest for each place, with a tie going to whoever was added first. A
  place's own list has them all.
- If a team has no substitute, but someone would be one for any of its places but for their limit,
  the sheet says "Only swimmers who are at their limit keep the band." They aren't listed, and `s`
  doesn't accept them.
- Swapping in a substitute frees the swimmer who had the place, so another of the event's teams may
  change, unless it's fixed.
- When swapping in a substitute, fixing or opening places, or changing a band alters who swims any leg
  of another team, a message names each such team, and says which now have no team.
- When any change to an event or its teams, including moving, copying or deleting it, alters who
  swims in other events, a message names those events. After a copy, that can include the original.
  Undo, the Squad page and the meet's form give none.
- An entry with no team is listed after the sheet's teams as not entered, with the reason.
- No two swimmers, and no two events, have the same name, whatever the case, the spacing or any
  invisible characters. U+2018, U+2019 and U+02BC count as the plain apostrophe, and U+2010 to U+2014
  as the plain hyphen, though they show as typed. When a name is typed or pasted, any kind of space
  becomes a plain one, and zero-width spaces and direction marks are dropped.
- I, i, İ and ı are one letter in the order of names too.
- If a meet's file has two names that differ only in an unusual space, apostrophe or hyphen, an
  invisible character or the dot of an I, it opens with the odd one numbered, as in "Bea Wu (2)", or
  the later one if they're as odd as each other. No I is odder than another. They count as two until
  one is deleted.
- Esc is a key of its own however soon the next one comes, so Alt and a key count as Esc and then
  that key. The exception is what a terminal sends for keys like the arrows: Esc, then `[` or `O`,
  any digits, and a capital or a sign such as `~` or `;`. So are Esc `O` and `a` to `d`, and Esc `[[`
  and `A` to `E`.
- Undo goes back as far as the start of this run.
- The meet's file is never overwritten if it can't be read, or if something else has changed it. The
  screen then says that the form isn't saved, and it's printed on the way out.
- If a run ends with work that can't be saved, by `q`, Ctrl-C, a closed window or any signal that can
  be caught, it's copied to the first free name of meet.json.unsaved, meet.json.unsaved-2 and so on.
  The last line that's printed names the copy, or says why it couldn't be made. Stet can't catch
  SIGKILL, or a crash's signal such as SIGABRT.
- A run that has saved anything reads the file again as it ends. If it's missing, can't be read or
  holds a different meet, the work counts as unsaved, and the file is left as it was found. The same
  meet in another layout counts as saved. A run that changed nothing leaves no copy.
- After a closed window or a signal, the program finishes the key that it's on, drops those that are
  waiting, and saves. It takes as long as that needs, and only SIGKILL stops it sooner.
- While meet.json.unsaved exists, a run on meet.json says so on its first screen, even for a new
  meet. The later copies aren't looked for, and the program never removes one.
- The entries overwrite only an empty file or an earlier sheet, of any meet. A sheet is known by its
  first three lines, so notes that are added below them are overwritten too.
- The heading says "Entries written" exactly when `w` would write the same text as the sheet that was
  last written, or found at the start. A failed `w` clears it until one succeeds. The file isn't
  watched during the run.
