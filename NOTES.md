# Notes

## Rules that must always hold
1. A team's ages, in whole years on the meet's stated date, add up to a total in its entered band.
2. Nobody swims twice in one event.
3. Nobody is entered who isn't coming, sits the event out or can't swim that leg.
4. Nobody is entered in more relays than their limit, or fixed in more events than it.
5. Those four rules still hold after any one listed substitute is swapped in.
6. No team that could have been picked is faster than the suggested one, given the fixed places, the
   limits, and the teams and events above it. If any team could be picked, one is.
7. The form never overrules a place that the coach fixed, and `f` changes no team in any event.
8. Each event's bands, fixed places and sitting out are its own. Copying an event, or changing a copy
   or its original, changes those of no other event.
9. What the coach typed isn't lost. After `q`, Ctrl-C, a closed window or a signal that can be
   caught, the meet as they last saw it is in its file or a rescue copy, so long as its folder can be
   written.
10. The written entries are the teams that the coach saw. The screen never says "Entries written"
    when the sheet would now differ from the last one written or found.
11. The program writes only the meet, the sheet and rescue copies, and a copy never replaces a file.
12. A meet file that an earlier version opened still opens, with the same swimmers in the same teams.
13. The same keys make the same meet, however fast they're pressed.

## Other rules

### Swimmers
- A swimmer has to be 18, and to have a time for the stroke, even in a fixed place. One whose Sex is
  blank can swim only in open events, though an empty entry's reason says so only if they're fixed.
- Someone born on 29 February is a year older on 1 March in other years.
- The swimmer's form refuses a time under 10.00, a birth after the meet's date, and an age over 110.
  Such a figure that's already saved, or that a new date produces, stays and counts, though it has to
  be mended before that swimmer's form is accepted again. `w` still writes, and names each swimmer in
  a team whose age, or time for their leg, is one. It doesn't name substitutes.
- A slow time is neither refused nor marked, so `30:00` is taken as half an hour.

### Names
- Spacing and invisible characters don't make a different name. U+2018, U+2019 and U+02BC count as
  the plain apostrophe, and U+2010 to U+2014 as the plain hyphen, though they show as typed. Names are
  sorted as they're compared, so I, i, İ and ı are one letter there too.
- When a name is typed or pasted, any kind of space becomes a plain one, and zero-width spaces and
  direction marks are dropped. Dates and times aren't cleaned in that way.
- A meet's file that repeats a name is refused, unless the two differ in the dot of an I, or one has
  an unusual apostrophe, hyphen or space or an invisible character. It then opens with the odder one
  numbered, as in "Bea Wu (2)", or the later one if they're as odd as each other. No I is odder than
  another. They count as two until one is deleted.

### Teams
- A swimmer has one time for each stroke, so all of a meet's relays are taken to be one distance. A
  team's entry time is the sum of its four, with no allowance for changeovers.
- Every fixed place in the meet is set aside first. Then the events, and the teams in each, are filled
  from the top, even if a slower choice would have let a later entry be filled.
- Of teams with the same time, the youngest is suggested. A tie in that too is settled by the order in
  which the swimmers were added. The order of a freestyle team's open places has no meaning.

### Fixed places
- If a fixed swimmer pulls out, sits the event out or can't swim their leg, they stay fixed, even in a
  copy of the event. The entry has no team, and says why, until the coach deals with it. Such a
  swimmer can't be chosen for the place.
- A swimmer can be fixed out of a suggested team, but not out of another team's fixed place. Choosing
  someone who is fixed in another leg of the same team swaps the two legs, even if the other swimmer
  can't swim their new one.

### Limits and sitting out
- A "Max relays" is from 1 to 99. An event counts toward it if the swimmer is in one of its teams or
  is fixed in it, even in an entry with no team. The Swims column counts only the teams.
- A fix, a copy, a lower limit or a saved file that has someone fixed in more events than their limit
  is refused, and names them. If there are several, it names the one who was added first.
- Someone who's at their limit through suggested teams can be fixed in another event. The lowest of
  those teams then loses them, unless the fix makes a higher event faster without them.
- A place's list marks everyone who's at their limit, including those who are in this event.
- Sitting out follows its swimmer and its event through edits, moves and deletions.

### Substitutes
- A substitute has a relay to spare, counting every other event, above or below. One person may be
  offered to several teams, in one event or in several.
- The sheet lists the three fastest for each place, with a tie going to whoever was added first. A
  place's own list has them all.

### Messages and undo
- A change to an event or its teams, including a move, a copy or a deletion, names each other event
  where it alters who swims. After a copy, that can include the original. A change to a team's places
  or band also names each other team of its event that has someone else in any leg, and says which
  now have no team. Undo, the Squad page and the meet's form name none.
- Undo goes back as far as the start of this run.

### The screen and the keys
- The Squad page counts those who are coming and have no swim. It fits 80 columns, with 16 to 23 for
  a name, depending on which strokes have a time of a minute or more. What doesn't fit is cut short.
- Esc is a key of its own however soon the next one comes, unless together they spell what a terminal
  sends for a key like an arrow. That is Esc, then `[` or `O`, any digits, and a capital or a sign
  such as `~` or `;`. So are Esc `O` and `a` to `d`, and Esc `[[` and `A` to `E`.

### The sheet
- The sheet has the teams in the order of the events, and then each entry with no team as not
  entered, with the reason. It ends with SWIMS, which has a line for everyone who's coming, in the
  Squad page's order.
- The entries overwrite only an empty file or an earlier sheet, of any meet. A sheet is known by its
  first three lines, so notes that are added below them are overwritten too.
- "Entries written" goes by the sheet that was last written, or found at the start, and the file
  isn't watched during the run. A failed `w` clears it until one succeeds.

### Saving and rescue copies
- The meet's file is never overwritten if it can't be read, or if something else has changed it, and
  its folder isn't made if it's missing. The screen then says "Not saved".
- As a run ends, what it saved counts as unsaved if the file is now missing, can't be read or holds a
  different meet. The same meet in another layout counts as saved, and a run that changed nothing
  leaves no copy.
- A rescue copy takes the first free name, and has a new file's usual permissions even if the meet's
  file is private. The meet is printed too, and the last line names the copy, or says why it couldn't
  be made.
- After a closed window or a signal, the program finishes the key that it's on, drops those that are
  waiting, and takes as long as it needs to save. Only SIGKILL, or a crash's signal such as SIGABRT,
  stops it sooner.
- While meet.json.unsaved exists, a run on meet.json says so on its first screen, even for a new
  meet. The later copies aren't looked for, and the program never removes one.
