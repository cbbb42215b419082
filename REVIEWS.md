# Reviews

## 8 January 2027: independent review
I read the code, its claims and its guards, and drove the built program on a terminal. I tried pasted names, files that were cut short, linked, changed or removed while in use, each signal and a closed window just after a key, small screens, 30 runs of 400 random keys, clicks and resizes, and squads of up to 600. `stet test --for 3m` passed. I saw no panic and no wrong choice of team.

### Bugs
All three have since been fixed.

1. **The coach's own file is overwritten if it begins with the words RELAY ENTRIES.** Put `RELAY ENTRIES due Friday` and some notes in notes.txt, run `relays meet.json notes.txt` and press `w`. It should be refused, since NOTES.md says that the entries overwrite only an empty file or an earlier sheet. The notes were replaced, with no warning.
2. **One person can be listed twice, and then swims twice in an event.** With Bob Papadopoulos in the squad, add him again by pasting his name with an invisible character in it, such as U+FEFF, U+2060, U+200D or a soft hyphen. It should be refused, as the typed name is. It was accepted, and the sheet had him in legs 1 and 3 of one team. The same happens if the meet's file has his name with a no-break space and it's then typed plainly, which the last author named as a gap. An event can be doubled in the same way, and a name that's wholly invisible is accepted.
3. **A pasted name with a direction mark is refused as if it were blank.** Paste `Zoe Wu` between U+202A and U+202C, as some address books copy it. The field shows Zoe Wu, so she should be added. The form said "Type a name."

### For the owner to decide
I saw each of these, and left it as it is, since the spec allows it. The owner has since decided them all, and NOTES.md has the rules.
- **Work that can't be saved is lost if the window is closed.** Once the meet's file is changed or removed by something else, the screen says "Not saved" for the rest of the run. `q` prints the meet, but a closed window has nowhere to print it. The program could save a second file instead, if it may write beside the first.
- **Notes that are added to a sheet are overwritten by the next `w`,** and so is another meet's sheet. The program could ask first.
- **An impossible time or age is accepted.** `1.04`, meant as 1:04, is 1.04 seconds, and someone born in 1875 is 152. That swimmer was picked, and both figures went on the sheet. Refusing them needs limits from you.
- **A higher team can leave a lower one empty,** as NOTES.md's second question says, and **`s` can change another team** that isn't fixed, with no message. The program could point out either.
- **Swapping two fixed swimmers checks only the one who's chosen.** The other can end up fixed in a stroke that they have no time for. The entry then has no team and says why. Refusing the swap would be safer, but would block some reshuffles that take two swaps.
- **O'Neil and O’Neil are different names,** so someone could be listed once with each apostrophe.
- **"Entries written" follows the meet, and not the file.** It stays on if the sheet is removed during the run, and goes off after `f`, though the sheet would be the same.
- **A change to the squad picks every team again.** That took 0.2 s for 60 swimmers and 60 entries, and 1.2 s for 200 and 96, where everyone has all four times and the events are open or mixed.

## 8 January 2027: second review, after limits, sitting out and copying
I read the code and its claims, and drove the built program on a terminal. I made 60 runs of 120 random actions and resizes, with limits, sitting out, copies and tied times. Each run's sheet was the same after a restart, and each meet passed test/entries.py's check against every team. I also tried pasted text, typing ahead, linked, empty and cut-short files, two runs at once, signals, Ctrl-Z and then a closed window, and ending a run while it was busy, with up to 600 swimmers. I saw no panic and no wrong choice of team.

### Bugs
It has since been fixed.

1. **Unsaved work is lost, with no rescue copy, if the window is closed while the program is catching up with keys.**
   - *Input.* Open a meet of 200 swimmers who each have all four times, and 12 open or mixed events of 8 teams, in bands from 120 to 319. Add a blank line to meet.json from outside. Add a swimmer, Zed, and wait until the screen counts him and says "Not saved". Press ↑ and Space eight times, five times a second, as when ticking off who's away. The screen freezes. Close the window 1.5 s later, or send SIGTERM.
   - *Right answer.* meet.json.unsaved has the meet as it was last shown, with Zed. NOTES.md promises a copy whenever a closed window or a signal ends a run with work that can't be saved, and rule 7 says that what's typed isn't lost.
   - *What it did.* In five runs of five, it ended after 5 s with no copy, and didn't print the meet. Zed was in no file, so all the work since "Not saved" appeared was gone. After SIGTERM it said "stopped: the grace period after a signal ran out".
   - With 60 swimmers and 60 entries, holding Space for 3 to 5 s did the same in three runs of six. The copy was made whenever the program was idle, and Zed was kept when the meet's file could be saved.

### For the owner to decide
I saw each of these, and the spec allows it. The first three use the ticket's meet: Ann to Jan, all aged 45, with free times of 30.00 to 39.00, and three freestyle events. The second has since been changed, and the owner has let the rest stand.
- **Two substitutions from the sheet can take someone over their limit.** With a limit of 2, Eve swims Event 3, and is the first substitute in both Event 1 and Event 2. Using her in both makes three swims. The sheet warns only that "Each may swim only once in the event". It could mention the limit too.
- **The sheet says "No substitute keeps the band" when it's the limit that rules them out.** Delete Ivy and Jan, and set a limit of 2. Event 3 then has that line, though Ann, Bea, Cat and Dee would each keep the band. On the day, a coach might scratch a team that one extra swim would save.
- **A colon in place of the point makes a time 60 times as long, with no warning.** Ann's 30.00, typed as `30:00`, is accepted as half an hour. She drops out of all three teams, and has no ! mark. The Squad page shows `30:00.…`, as it has no room for ten minutes or more. Refusing or marking it needs an upper limit from you.
- **A pasted date or time that looks right can be refused.** `14/3/1975` or `34.56` with a no-break space after it, or the date with direction marks in it, gets "Type a date as day/month/year" or "Type a time like 34.56". Typing it again works. Names are cleaned of those characters, and these could be too.
- **There's no rescue copy if the meet's folder is missing.** `relays no/meet.json entries.txt` starts a new meet and says "Not saved". `q` prints the meet, but a closed window loses it. The program could refuse to start, or put the copy somewhere else.

## 8 January 2027: third review, of what the second left out
I drove the built program on a terminal, and compared it with a separate model of what each key should do. In 48 runs of 150 random actions, with clicks and undo, they agreed on the saved meet, the refusals, and the teams and events that each message named. Twenty meets that two earlier versions saved, with tied times and lookalike names, opened with the same teams and substitutes. I also tried names in other languages, a name of 100,000 characters, pasted spreadsheet rows, odd file names, one file as both meet and sheet, sheets with changed line endings or a byte-order mark, years from 0000 to 9999, 80 kills at about the moment of a save, getting work back from rescue copies, and keys that are pressed while the screen is frozen. I saw no panic. The second review's bug was still open.

### Bugs
Both have since been fixed.

1. **A Turkish name can be listed again in capitals, and that person then swims twice in an event.**
   - *Input.* In the ticket's meet, add `Ayşe Yılmaz`, born 1/1/1982, with a free time of 25. Add her again as `Ayşe YILMAZ`, and press `w`.
   - *Right answer.* The second is refused, as `EVA WEISS` is after `Eva Weiß`. NOTES.md says that no two swimmers have the same name, "whatever the case".
   - *What it did.* It accepted both, and the sheet had her in legs 1 and 2 of Event 1's team, at 1:51.00. `Deniz Çelik` and `Deniz ÇELİK` did the same.
2. **Esc is lost if it and the next key are pressed while the teams are being picked, so later typing goes into the canceled form and is saved.**
   - *Input.* Open a meet of 200 swimmers, S000 to S199, who each have all four times, and 12 open or mixed events of 8 teams, in bands from 120 to 319. At five keys a second, press Space, then Enter as if by mistake, and Esc. Go on to add an event: Tab, `a`, `Event 13`, Enter.
   - *Right answer.* S000 is marked as away, and there's a new Event 13. The form says "Esc cancel", and that's what the same keys do if you wait after Space.
   - *What it did.* In five runs of five, it added no event, renamed the swimmer `S000aEvent 13`, and saved that with no message. `u` brings the name back, if the coach notices before quitting. It happened in one run of five with 100 swimmers and 72 entries, and in none with 60 and 60.

### For the owner to decide
I saw each of these, and the spec allows it. The first has since been changed, and the owner has let the rest stand.
- **Saved work is lost without warning if the meet's file is replaced after the last change.** Add Zed, let it save, and put the older meet.json back from outside, as a syncing folder might. "Not saved" never shows, and `q` prints nothing and makes no copy, so Zed is in no file. If the file is deleted instead, the whole meet is gone. The program could look at the file again on the way out.
- **The reminder names the oldest rescue copy, and not the newest.** One run left Yan in meet.json.unsaved, and the next left Zed in meet.json.unsaved-2, each with its window closed. The third named only the first copy. Once I'd renamed that to meet.json, there was no reminder at all, so nothing had ever said where Zed was. It could name every copy.
- **Keys that the screen hasn't caught up with can be lost when the window is closed, even if the meet can be saved.** In bug 2's meet, tick off eight swimmers, add Zed, and press `w` and `q`, at five keys or ticks a second. Close the window 1.5 s later, or send SIGTERM. In five runs of five there was no Zed and no sheet, and up to seven of the ticks were lost. All that the screen had shown was saved. With the window left open, it finished everything in 13 s.
- **A rescue copy of a private meet isn't private.** With meet.json readable only by its owner (mode 600), saving keeps it so, but the copy, with everyone's birth dates, was readable by all (644).
- **An empty entry's reason points to the band when it's a blank Sex that rules everyone out.** Change the ticket's Event 1 to Women's, and the sheet says "No four available swimmers fit 160-199", though any four of them total 180. It could say that nobody is marked F.
- **An accent makes a different name.** `Zoë Wu` and `Zoe Wu` were both accepted, and picked for one team. So were `O'Neil` and `O´Neil`. The form could warn of a near match.
- **Names are cut short at 80 by 24.** On the heading of an event with six teams and full names, the list of who sits out shrank to one line, with just one of its four names in full. On the Squad page, Alexandra Roberts and Alexandra Robertson both showed as `Alexandra Rober…`.
