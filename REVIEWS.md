# Reviews

## 9 January 2027, after "Postpone a rained-off day with one key"
**No bug found.** The built program was driven on a terminal, with these:
- The ticket's seven cases, and `P` on partly filmed, past and night days, typed ahead, and at the year 9999.
- Breakdowns that were doubled, cut short, wrongly quoted or not breakdowns at all. 37,500 scenes with awkward names went through `o` and `i` unchanged.
- A production.json that was misspelled, cut short, replaced while open or reached through a link. Also a folder that was moved or removed, two copies at once, one production inside another, sheets that couldn't be saved across a restart, and signals.
- 32,000 random keys, on terminals from 1 by 1 to 200 by 50, with resizing. Nothing panicked, and every production reopened unchanged.
- 3,600 scenes with many clashes, or with 3,000 timed moves. With those moves, a change took about 2 s, and approving 4 s.

### For the owner to decide
Each of these was seen, and fits the ticket or NOTES.md, but could hurt. The likeliest loss is first. "The sample" is as in the ticket's cases: approved, on Saturday 9 January.

1. **Should notes in `sheets/` be kept?** On the sample, add a line to `sheets/2027-01-09.txt`, and save a file of your own as `sheets/2026-12-30.txt`. Just opening the program erases the line and deletes the file, with no copy and no message. Files that aren't named for a date are safe.
2. **Should a rained-off day count as a spare day?** Press `P` on Mon 11, and then on Sun 10. Sunday's scenes land on Monday, which was just rained off, since it's the first empty day. Postponing Sunday first avoids that.
3. **Should a hand edit withdraw approval?** With the program closed, change 1-1's minutes from 90 to 300 in production.json. It opens as "Approved", and rewrites Saturday's sheet as an "approved order" that's 165 minutes over, though nobody pressed `a`.
4. **Should `P` pass over days that are over?** (Open in NOTES.md.) Date the first two days 5 and 6 January, and press `P` on the 5th. Its scenes land on the 6th and are still overdue, while every later day slides too. The episodes do show as at risk.
5. **Should a wrong `y` be final?** (Named in README.md.) Date the first two days 2 and 3 January, air episode 1 on the 8th, and mark its scenes today. Each asks whether it was shot on its day, and after `y` the episode is "Ready". If one was really shot today, it can't be unmarked or moved.
6. **Should unscheduled scenes be compared?** (Named in NOTES.md.) Two that each break the same vase for good are approved without a warning. The clash shows once either gets a day, so before it's filmed, but perhaps too late to get a second vase.
7. **Is the last instant of a save worth closing?** (Named in README.md.) Of 400 outside edits to production.json, each timed within 6 ms after a key, 4 were lost with no copy. A person is unlikely to hit that, but a program that syncs the folder could.

## 9 January 2027, a second look at the same code
**No bug found.** The built program was driven on a terminal, with what the first review left out:
- 300 random productions, with night shoots, shortcuts, makeup and filmed scenes, and random edits to each. In 1,100 comparisons with a separate model, the saved sheets' times and "Must match" lists, and the episodes' outlooks and days to spare, all agreed.
- The forms for subjects, states, shortcuts, episodes, scenes, days and moves, with taken names, filmed scenes, huge numbers and odd dates. Also undo at its limit of 100, pastes, Korean input, function keys, and a scene with 32 tags at 80 by 24.
- 200 kills while postponing and approving, a save that failed for size and then recovered, a closed terminal, a linked `sheets/`, odd folder names and three time zones. No saved work was lost, the sheets were never mixed after a restart, and each failed save gave a warning.
- Breakdowns with a million empty rows, 16,384 columns, semicolons or old Mac line ends. 41,340 titles made of quotes, signs and separators went through `o` and `i` unchanged.
- 6,000 scenes with 5,400 filmed, where approving or filming took 5 s.

Midnight passing while the program is open wasn't tried.

### For the owner to decide
The first review's seven questions are still open. These were seen too, and the likeliest loss is first. "The sample" is approved, as above.

8. **Should Alt, or Option on a Mac, close a form?** It counts as Esc and then the other key, which no page says. On the sample, press `e` on 1-1, add to its title, press Alt-Backspace to rub out a word, and type `box`. The form closes and loses what was typed, `o` writes a breakdown, and `x` removes 1-1, which `u` can bring back. Alt-F, which a Mac's terminal can send for Option-Right, asks to mark 1-1 as filmed, and a `y` then does so for good.
9. **Should scenes that are cut be kept somewhere?** (Undo's limits are in NOTES.md.) Bring in a breakdown whose only row is 1-2, press `y` without `c`, and quit. Four scenes and their tags are gone, with no copy, and `u` has nothing to undo after a restart. A scene that's removed by `x`, which doesn't ask, is also gone once any scene is filmed.
10. **Should quitting put back a production.json that has gone?** Delete it while the sample is open, and press `q`. There's no warning, and the next start is an empty production. NOTES.md says that "a missing file is saved afresh", but quitting with no change doesn't save.
11. **Should a move between two days count?** Give the first day a call at 22:45. It wraps at Han River at 08:00, and the next day starts at 08:00 in Bukchon, 60 minutes away. It's approved with no mark, and episodes 1 and 2 stay on track. NOTES.md allows ending exactly at a call, but no page says that the move takes no time.
12. **Should "Must match" lists be shorter?** (They follow rule 5.) They name every filmed scene in that state, even an actor's everyday hair. In a made-up drama of 960 scenes, with 840 filmed and about eight tags each, one day's sheet of 12 scenes had over 1,200 lines, so a match that matters is easy to miss.
