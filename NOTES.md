# Notes

## Rules that must always hold
1. No order that I've approved needs an earlier state after an irreversible change.
2. A day's length includes every scene, every reset and every location move, in whole minutes.
3. No key marks a scene as filmed on a day that hasn't come. Once it's filmed, it stays fixed: its day, its place in the order and its tags.
4. An episode is ready only when all of its scenes are shot, and I'm warned if it may miss its broadcast, as it may while one of its unfilmed scenes runs into a later day's call.
5. A daily sheet names every filmed scene that each of its scenes must match, and no other.
6. I don't lose work. Moving a scene never drops or doubles one. What I change is saved, and is in its folder once I've quit, or I'm told that it isn't. Nothing that I saved to production.json or in `sheets/` before the program began its own save is lost.
7. A breakdown is applied whole, exactly as previewed, or not at all. It never changes a filmed scene, or the days and order of the scenes that stay. Writing one and bringing it straight back changes nothing, whatever the names in it are.
8. Postponing never puts a scene on a postponed day, drops or doubles one, or changes the shooting order. However many days slide, it's one change, and one `u` takes all of it back.

## Other rules

### States and names
- A subject is in its first state when filming begins. A scene that doesn't tag it leaves it alone.
- After a reset that can't be done, later resets are counted as if it had been done.
- A change can't be made irreversible once the filmed scenes have undone it.
- A subject or a state can't be removed while a scene is tagged with it, or renamed once a filmed one is. Its times can always be corrected, which also changes the lengths of days that are over.
- Removing a state adds its change to the next one, which becomes irreversible if either was.
- On the continuity chart, `t` opens at the highlighted subject.
- A name that's typed or brought in is trimmed, and its letters are joined into syllables. A name stays exactly as it was if it's left alone in a form, or if a breakdown's cell differs from it only in Unicode form or in the spaces around it.
- A location that's changed takes the first spelling that the scenes, the moves or a breakdown's earlier rows give it, so only a scene that's alone there can respell it. If it has several spellings, the form passes over the scene's own, and a breakdown doesn't.

### Days, approval and filming
- One scene, change or move takes at most 1,440 minutes, and so does a day's limit.
- A scene that ends after its day's limit, or after a later day's call, only gets a warning, so the order can be approved. A day that's over its limit is shown in red. The scene's details and sheet name the call even once it's filmed. If it's past both, its episode gives the limit as the reason.
- A scene that ends after midnight isn't overdue until the date that it ends on is over. One that ends at midnight exactly keeps its own date.
- "Today" is the date in Seoul, whatever the computer's time zone.
- A day that gets a new date takes its scenes with it. A day that's removed leaves them unscheduled.
- Nothing can be scheduled on a day before that of the last filmed scene.
- An unscheduled scene holds up approval only if the order would destroy a state that it needs.
- Any change to the plan withdraws approval, even one that's then undone. Filming doesn't.
- Only the next scene of an approved order can be marked as filmed. If the crew shot another, move that one up and approve again.
- Refusing a scene whose day hasn't come names that day. A scene that ran into today is marked with no question about its date.
- Undo goes back 100 changes.

### Saving
- A production.json that says it's approved also opens as a draft if its order is impossible, or if it was saved as a draft. After an edit, the footer says why until the next key. Any other mistake in the file, such as two times for one move however they're spelled, stops the program, and the file is left alone.
- An edited production.json stays where it is until there's a change to save. Trying the sheets again isn't one, nor is approving an order that's already approved. Nor is quitting, even if the file won't open, and that doesn't change the exit code.
- A missing production.json is saved afresh by any save, and by `q`, Ctrl-C or a signal that the program handles. A missing folder isn't made again: that's a failed last save, which prints the production and the reason.
- The sheets are saved at an approval, a filming, or the start with an approved order, and an edited one stays where it is until then. That's also when a dropped day's sheet is removed. A file that already has the right text counts as the program's own.
- Sheets that can't be saved keep their warning and are tried again, even after a draft and a restart, since production.json keeps their order beside the draft. If that order is edited in the file, they're no longer tried.
- An edited file that can't be copied stays, with the usual warning. A sheet that's copied but can't be replaced, as when it's read-only, gets no second copy while the first still has its text.
- The names of the latest copy of production.json, and of the latest copy of a sheet, stay on the screen until the program ends. It then prints the name of each copy that it made, with those of production.json first.

### Postponing
- `P` is refused, with the reason and no change, on Unscheduled, on an empty day, on a day whose scenes are all filmed, and if it would need a day after the year 9999.
- A day that's over takes part in a slide like any other. Scenes that land on one are overdue, and another `P` moves them on.
- A scene that's put on a postponed day makes it ordinary even in passing with `H` or `L`, or by hand in production.json. New hours don't, and nor does a date that's changed by hand in that file.
- The cursor goes to the first scene that moved. The footer counts the scenes that moved on all the days, and names the last day that received some.

### Breakdowns
- `o` takes the first free name from breakdown-1.csv on, and writes a column for every subject.
- A name that a spreadsheet would run as a formula or turn into a date, such as `=1+1` or `3-4`, is written with a `'` before it, which is dropped on the way back in. Any other `'` is part of the name.
- A path that's typed is trimmed, and starts from the folder that the program was started in. `~` isn't expanded. The last one is remembered until the program ends.
- The headings are the first row that isn't empty. The first five go by their position, so a subject can be called Title. A file with only headings changes nothing.
- A column is empty only if its heading is too. A cell under no heading is a mistake, and a row that ends early has empty cells for the rest.
- A mistake counts even in a filmed scene's row. The cells under a wrong heading aren't checked, nor are the rows from a broken quote on.
- If states have `>` in their names, a cell may have two readings. The scene's present tag is kept if it's one of them, and otherwise the cell is a mistake.
- A preview always opens with the missing scenes to be cut, and follows the date at midnight. It lists an episode if the words in its Outlook column would change, and doesn't list a scene that was impossible already.
- A breakdown that would change nothing keeps the undo history.
