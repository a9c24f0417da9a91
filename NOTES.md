# Notes

## Open questions
- Should quitting save over a production.json that was edited into something that won't open? For now the edit stays, as it does whenever there's no change to save. To keep rule 16, the program says so and prints the production, and `q` still exits with 0.

## Rules that must always hold
1. No order that I've approved needs an earlier state after an irreversible change.
2. A day's length includes every scene, every reset and every location move, in whole minutes.
3. A scene that's been filmed stays fixed: its day, its place in the order and its tags.
4. An episode is ready only when all of its scenes are shot, and I'm warned if it may miss its broadcast.
5. A daily sheet names every filmed scene that each of its scenes must match, and no other.
6. I don't lose work: moving a scene never drops or doubles one, and what I change is saved, or I'm told that it isn't.
7. No key marks a scene as filmed on a day that hasn't come.
8. An edit that I saved to production.json before the program began its own save is never lost.
9. No episode is "On track" while one of its unfilmed scenes runs into a later day's call.
10. A breakdown is applied whole, exactly as previewed, or not at all.
11. Bringing one in never changes a filmed scene, or the days and order of the scenes that stay.
12. Writing a breakdown and bringing it straight back changes nothing, whatever the names in it are.
13. Postponing never puts a scene on a postponed day, drops or doubles one, or changes the shooting order.
14. However many days slide, postponing is one change, and one `u` takes all of it back.
15. Nothing that I saved in `sheets/` before the program began its own save is lost.
16. Once I've quit, my production is in its folder, or I've been told that it isn't.

## Other rules
- An unscheduled scene holds up approval only if the order would destroy a state that it needs.
- Two unscheduled scenes aren't compared until one has a day, even if both cut the same hair on camera.
- A day that runs over its limit only warns. It's shown in red, and the scenes that end after the limit put their episodes at risk, but it can be approved.
- A scene that ends after the call of a later day that has scenes is marked like one past its day's limit, and puts its episode at risk unless it's filmed. Ending exactly at that call is fine. This only warns: lengths, times and approval don't change.
- Its details and its sheet name the first call that it runs into, even once it's filmed. If it's also past its day's limit, that's the reason that its episode gives.
- Filming is final. A scene can't be unmarked, so marking one asks first.
- A subject is in its first state when filming begins. A scene that doesn't tag it leaves it alone.
- A reset that can't be done adds no time, and later resets are counted as if it had been done. So lengths after a clash are provisional.
- One scene, change or move takes at most 1,440 minutes, and so does a day's limit.
- A change can't be made irreversible once the filmed scenes have undone it.
- Nothing can be scheduled on a day before that of the last filmed scene.
- Any change to the plan withdraws approval, even one that's then undone. Filming doesn't.
- Only the next scene of an approved order can be marked as filmed. If the crew shot another, move that one up and approve again.
- A scene whose day is after today can't be marked. The refusal names its day, and changes nothing. One whose day is over is marked after a question about that date, unless it ran into today.
- A saved production that has filmed scenes on future days still opens, and they stay fixed.
- On the continuity chart, `t` opens at the highlighted subject.
- Undo goes back 100 changes, but not past a filming or the start of the session.
- A scene that ends after midnight counts for the date that it ends on: editing begins a day later, and it isn't overdue until that date is over. One that ends at midnight exactly keeps its own date.
- "Today" is the date in Seoul, whatever the computer's time zone.
- A production.json that says it's approved opens as a draft if its order is impossible, if its plan or filmed scenes were edited since it was saved, or if it was saved as a draft. After an edit, the footer says why until the next key. Any other mistake in the file stops the program, and the file is left alone.
- If an approved order is edited in the file before its sheets could be saved, they're no longer tried, and the ones in `sheets/` stay until the next approval.
- Before the program saves over a production.json that isn't what it last read or wrote, it copies that version, valid or not. The copy takes the first number that's free. If it can't be made, the file is left alone, with the usual warning. The program's own saves never cause a copy, and a missing file is saved afresh.
- An edited production.json stays where it is until there's a change to save. Trying the sheets again, or approving an order that's already approved, isn't one. Nor is quitting, which says that the edit is left there, and doesn't change the exit code.
- However the program ends, by `q`, Ctrl-C or a signal that it handles, it saves a missing production.json afresh. It doesn't make a missing folder again: that's a failed last save, which prints the production and the reason.
- The names of the latest copy of production.json, and of the latest copy of a sheet, stay on the screen until the program ends, which then prints the name of each copy that it made.
- An edited sheet stays where it is until the sheets are next saved, which is at an approval, a filming, or the start with an approved order. A file that already has the right text counts as the program's own.
- If an edited sheet can't be copied, it stays, with the usual warning. If it's copied but can't be replaced, as when it's read-only, it gets no second copy while the first still has its text.
- The saved sheets are always those of the last approved order, so a draft doesn't change them. If they can't be saved, the warning stays and they're tried again, even after a draft and a restart, since production.json keeps that order beside the draft. The sheet of a day that's been dropped is removed at the next approval.
- A day that gets a new date takes its scenes with it. A day that's removed leaves them unscheduled.
- A location is known by its name, whatever its case, so there's no list of them to keep up. That goes for production.json too, where two times for one move are a mistake however they're spelled.
- A name that's typed is trimmed, and its letters are joined into syllables. One that's left alone in a form stays exactly as it was.
- A subject or a state can't be removed while a scene is tagged with it, or renamed once a filmed one is. Its times can always be corrected, which also changes the lengths of days that are over.
- Removing a state adds its change to the next one, which becomes irreversible if either was.

### Postponing
- `P` is refused, with the reason and no change, on Unscheduled, on an empty day, on a day whose scenes are all filmed, and if it would need a day after the year 9999.
- On a day that's partly filmed, `P` moves only the rest. That day isn't left empty, so it isn't marked as postponed.
- `P` doesn't pass over a day just because it's over. Scenes that land on one are overdue, and another `P` moves them on.
- The postponed day keeps its own hours. A spare day that's used loses its own, and the days after it are left alone.
- A postponed day stays so if only its hours are edited. It's an ordinary day once a scene is put on it, even in passing with `H` or `L`, or by hand in production.json. A date that's changed by hand leaves `is_postponed` as it is. Empty days in older files are spare days.
- The cursor goes to the first scene that moved. The footer counts the scenes that moved on all the days, and names the last day that received some.

### Breakdowns
- `o` takes the first free name from breakdown-1.csv on. It has every scene, filmed or not, and a column for every subject.
- A name that a spreadsheet would run as a formula or turn into a date, such as `=1+1` or `3-4`, is written with a `'` before it, which is dropped on the way back in. Any other `'` is part of the name.
- A path that's typed is trimmed, and starts from the folder that the program was started in. `~` isn't expanded. The last one is remembered until the program ends.
- The headings are the first row that isn't empty. The first five go by their position, so a subject can be called Title. A file with only headings changes nothing.
- A column is empty only if its heading is too. A cell under no heading is a mistake, and a row that ends early has empty cells for the rest.
- Any mistake refuses the whole file, even one in a filmed scene's row. The cells under a wrong heading aren't checked, nor are the rows from a broken quote on.
- A title or location that differs from the scene's own only in Unicode form, or in the spaces around it, stays exactly as it was. A location takes the spelling that other scenes, moves or earlier rows give it, as in the form.
- If states have `>` in their names, a cell may have two readings. The scene's present tag is kept if it's one of them, and otherwise the cell is a mistake.
- A new scene goes at the end of Unscheduled. A known one keeps its day and place, and its tags for subjects that have no column.
- A preview always opens with the missing scenes to be cut, and only in episodes that have rows. It lists and counts a filmed scene whose row differs. One that's missing from such an episode is listed and counted only while the missing scenes are to be cut.
- An episode's outlook has changed if the words in the Outlook column have. A scene that was impossible already isn't listed. An open preview follows the date at midnight.
- A breakdown is one change to save and to undo. One that would change nothing keeps the approval and the undo history.
