# Reviews

## 9 January 2027, after "Postpone a rained-off day with one key"
**No bug found.** The built program was driven on a terminal, with these:
- The ticket's seven cases, and `P` on partly filmed, past and night days, typed ahead, and at the year 9999.
- Breakdowns that were doubled, cut short, wrongly quoted or not breakdowns at all. 37,500 scenes with awkward names went through `o` and `i` unchanged.
- A production.json that was misspelled, cut short, replaced while open or reached through a link. Also a folder that was moved or removed, two copies at once, one production inside another, sheets that couldn't be saved across a restart, and signals.
- 32,000 random keys, on terminals from 1 by 1 to 200 by 50, with resizing. Nothing panicked, and every production reopened unchanged.
- 3,600 scenes with many clashes, or with 3,000 timed moves. With those moves, a change took about 2 s, and approving 4 s.

### For the owner to decide
Each of these was seen, and fits the ticket or NOTES.md, but could hurt. The likeliest loss is first. "The sample" is as in the ticket's cases: approved, on Saturday 9 January.

1. **Should notes in `sheets/` be kept?** On the sample, add a line to `sheets/2027-01-09.txt`, and save a file of your own as `sheets/2026-12-30.txt`. Just opening the program erases the line and deletes the file, with no copy and no message. Files that aren't named for a date are safe.
2. **Should a rained-off day count as a spare day?** Press `P` on Mon 11, and then on Sun 10. Sunday's scenes land on Monday, which was just rained off, since it's the first empty day. Postponing Sunday first avoids that.
3. **Should a hand edit withdraw approval?** With the program closed, change 1-1's minutes from 90 to 300 in production.json. It opens as "Approved", and rewrites Saturday's sheet as an "approved order" that's 165 minutes over, though nobody pressed `a`.
4. **Should `P` pass over days that are over?** (Open in NOTES.md.) Date the first two days 5 and 6 January, and press `P` on the 5th. Its scenes land on the 6th and are still overdue, while every later day slides too. The episodes do show as at risk.
5. **Should a wrong `y` be final?** (Named in README.md.) Date the first two days 2 and 3 January, air episode 1 on the 8th, and mark its scenes today. Each asks whether it was shot on its day, and after `y` the episode is "Ready". If one was really shot today, it can't be unmarked or moved.
6. **Should unscheduled scenes be compared?** (Named in NOTES.md.) Two that each break the same vase for good are approved without a warning. The clash shows once either gets a day, so before it's filmed, but perhaps too late to get a second vase.
7. **Is the last instant of a save worth closing?** (Named in README.md.) Of 400 outside edits to production.json, each timed within 6 ms after a key, 4 were lost with no copy. A person is unlikely to hit that, but a program that syncs the folder could.
