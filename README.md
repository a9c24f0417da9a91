# Shooting Out of Order
A terminal board for a script supervisor. A drama's scenes sit in lanes, one for each filming day. Tag each scene with the state of its actors' hair and makeup and of its sets, and say how long each change takes. As you move scenes, it works out the resets, each day's length and the episodes at risk, and marks any scene that needs a state that's gone for good.

    stet build
    tmp/main drama --sample

That keeps a production in the folder `drama`. Leave out `--sample` to start an empty one, and the board will say what to add first. It needs a UTF-8 terminal, of 80 by 24 or more to look its best. Names can be in Korean, but switch to Latin input for the single keys.

## A first minute
The sample films a flashback with long hair on the day after the haircut.

1. Press `a` to approve the order. It's refused, and the cursor goes to the flashback, 3-2.
2. Press `H` three times to move that to the first day. That day grows from 465 to 555 minutes.
3. Press `a` again. The daily sheets are now in `drama/sheets/`.
4. Press `k` four times to reach 1-1, and then `f` and `y` to mark it as filmed.
5. Press `s` for the day's sheet, where the other scenes with long hair now have to match 1-1.

`?` lists the board's keys, and `1` to `5` switch among the board, the episodes, the states, the location moves and a continuity chart. Each change is saved at once, in `drama/production.json`. NOTES.md has the finer rules.

## What's proved
- **No approved order needs an earlier state after an irreversible change,** counting filmed and unscheduled scenes, even if it was read from an edited file. Approval refuses no other order, and filming a scene never leaves another impossible.
- **Filmed scenes stay fixed.** Revising, approving or filming never changes, removes or reorders one. That they come back the same after a restart is only tested.
- **A day's length** is the sum of all its scenes, the moves between them, and each subject's reset from the state that it was left in. Looking up the minutes for one move or one reset is only tested.
- **An episode is ready** exactly when it has scenes and all are filmed. It has a risk listed exactly when a scene is unscheduled, too late to edit, overdue, or marked as impossible or past its day's limit. Setting those two marks is only tested.
- **The scenes to match** for a tag are exactly those that show the subject in one of the tag's states, among the filmed scenes that are looked through. Choosing those, and writing the sheet, are only tested.
- Moving a scene to another day loses and doubles none, and saving a draft writes no sheet.

## What's checked or tested
Every edit and every file is checked as the program runs: ids and names are unique, what a scene names exists, and the order follows the days.

The screens, the forms, undo, saving and loading are only tested. The tests include random keys, a failing disk, power cuts, two copies at once, and a drama of 3,600 scenes, where approving or filming takes about a second.

## Where things are
| In src/ | What they have |
|-|-|
| subject, scene, plan, units | The data, and edits to it |
| production, consistency, continuity | Approval, filming and what makes an order impossible |
| timetable, broadcast, schedule, sheet | What follows from an order |
| app, form, view, dialogs | The interface's state, and what its screens share |
| board, lanes, scene_editing, day_editing, tagging | The board |
| episodes, states, moves, chart | The other screens |
| main, storage, sample | Starting, loading and saving |
