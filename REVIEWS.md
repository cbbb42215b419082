# Reviews

## 8 January 2027: independent review
I read the code, its claims and its guards, and drove the built program on a terminal. I tried pasted names, files that were cut short, linked, changed or removed while in use, each signal and a closed window just after a key, small screens, 30 runs of 400 random keys, clicks and resizes, and squads of up to 600. `stet test --for 3m` passed. I saw no panic and no wrong choice of team.

### Bugs
All three have since been fixed.

1. **The coach's own file is overwritten if it begins with the words RELAY ENTRIES.** Put `RELAY ENTRIES due Friday` and some notes in notes.txt, run `relays meet.json notes.txt` and press `w`. It should be refused, since NOTES.md says that the entries overwrite only an empty file or an earlier sheet. The notes were replaced, with no warning.
2. **One person can be listed twice, and then swims twice in an event.** With Bob Papadopoulos in the squad, add him again by pasting his name with an invisible character in it, such as U+FEFF, U+2060, U+200D or a soft hyphen. It should be refused, as the typed name is. It was accepted, and the sheet had him in legs 1 and 3 of one team. The same happens if the meet's file has his name with a no-break space and it's then typed plainly, which the last author named as a gap. An event can be doubled in the same way, and a name that's wholly invisible is accepted.
3. **A pasted name with a direction mark is refused as if it were blank.** Paste `Zoe Wu` between U+202A and U+202C, as some address books copy it. The field shows Zoe Wu, so she should be added. The form said "Type a name."

### For the owner to decide
I saw each of these, and left it as it is, since the spec allows it. The owner has since decided them all, and NOTES.md has the rules.
- **Work that can't be saved is lost if the window is closed.** Once the meet's file is changed or removed by something else, the screen says "Not saved" for the rest of the run. `q` prints the meet, but a closed window has nowhere to print it. The program could save a second file instead, if it may write beside the first.
- **Notes that are added to a sheet are overwritten by the next `w`,** and so is another meet's sheet. The program could ask first.
- **An impossible time or age is accepted.** `1.04`, meant as 1:04, is 1.04 seconds, and someone born in 1875 is 152. That swimmer was picked, and both figures went on the sheet. Refusing them needs limits from you.
- **A higher team can leave a lower one empty,** as NOTES.md's second question says, and **`s` can change another team** that isn't fixed, with no message. The program could point out either.
- **Swapping two fixed swimmers checks only the one who's chosen.** The other can end up fixed in a stroke that they have no time for. The entry then has no team and says why. Refusing the swap would be safer, but would block some reshuffles that take two swaps.
- **O'Neil and O’Neil are different names,** so someone could be listed once with each apostrophe.
- **"Entries written" follows the meet, and not the file.** It stays on if the sheet is removed during the run, and goes off after `f`, though the sheet would be the same.
- **A change to the squad picks every team again.** That took 0.2 s for 60 swimmers and 60 entries, and 1.2 s for 200 and 96, where everyone has all four times and the events are open or mixed.
