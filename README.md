# Shooting Out of Order
This is a terminal program for a script supervisor who schedules a television drama. Scenes are filmed out of story order, but a cut fringe or a smashed window can't be put back, so some orders can't be filmed at all.

The program shows your scenes on a board, with a lane for each filming day. You tag each scene with the state of its actors' hair and makeup and of its sets, and say how long each change takes. As you move scenes, it works out the resets, each day's length and the episodes at risk, and it marks any scene that needs a state that's gone for good. When you approve an order, it saves a sheet for each day, which names the filmed scenes that the crew must match.

## Running it
You need Stet to build it, and a UTF-8 terminal, of 80 by 24 or more to look its best.

    stet build
    tmp/main drama --sample

That keeps a production in the folder `drama`, and starts it with a sample that begins filming today. Leave out `--sample` to start an empty one, and the board will say what to add first.

### A first minute
The sample films a flashback with long hair on the day after the haircut.

1. Press `a` to approve the order. It's refused, and the cursor goes to the flashback, 3-2.
2. Press `H` three times to move that scene to the first day. That day grows from 465 to 555 minutes.
3. Press `a` again. The order is approved, and the daily sheets are now in `drama/sheets/`.
4. Press `k` four times to reach 1-1, and then `f` and `y` to mark it as filmed.
5. Press `s` to read the day's sheet, where the other scenes with long hair now have to match 1-1.
6. Press Esc to close the sheet, and `q` to quit. Each change was saved as you made it.

### Keys
`?` lists the keys, and `u` undoes a change. `1` to `5` switch among the board, the episodes, the states, the location moves and a continuity chart. Names can be in Korean, but switch to Latin input for the single keys.

Esc by itself cancels a dialog. Alt, or Option on a Mac, edits or moves by words in a text field, as in Alt-Backspace, and does nothing elsewhere.

## Limits
- **Esc and a key that arrive together, within 50 ms, are taken as Alt,** because that's how a terminal sends Alt. This can also happen if you type both while the program is busy.
- **The program can't know when a scene was really shot.** A scene can't be marked as filmed before its day. If you catch up afterwards, the program asks whether it was shot on that day, and takes your word for good. If it was shot on another day, move it there and approve the order before you mark it, or its episode may say "Ready" when it was shot too late.
- **A scene that's removed by `x`, or cut by a breakdown, is gone once you quit or mark a scene as filmed,** since `u` goes back past neither. To keep a record, press `o` beforehand.
- **No move is counted between one day's wrap and the next call,** even if the next day starts somewhere else.
- **Unscheduled scenes aren't compared with each other,** so a clash between two of them shows only once one has a day.
- **A reset that can't be done adds no time,** so a draft with an impossible scene may look too short.

NOTES.md has the finer rules.

## A rained-off day
On the board, `P` postpones the day under the cursor, without a question. Its scenes go to the next filming day, that day's go to the one after, and so on as far as the first spare day, which is one that's empty and wasn't postponed. If there's none, a day is added on the date after the last. The dates stay as they are, so days off stay free, but each day that receives scenes takes their call time and limit.

The postponed day stays on the board, empty but for any scenes that were already filmed. It's one change, which withdraws approval and which one `u` takes back. Press `a` for the new sheets.

A day that `P` leaves empty says "postponed" in its lane. Later slides pass over it, so it stays empty, with its own hours. It becomes an ordinary day when you put a scene on it or change its date.

## Breakdowns
A breakdown is the script as a spreadsheet, with a row for each scene. On the board, `o` writes every scene to a new one, such as `drama/breakdown-1.csv`, and `i` asks for the path of one to bring in. Save it as "CSV UTF-8", with these five headings and then any of your subjects, and add its episodes, subjects and states first. A subject is one thing that has to match, such as an actor's hair or a window.

    Episode,Scene,Title,Location,Minutes,Min-jun's face
    1,1,Opening up,Café,90,
    1,2,Late for the bus,Bukchon,80,unhurt
    1,3,The wrong order,Café,150,bruised
    1,3A,"Wait, come back",Café,40,unhurt > bruised
    1,5,Ramyeon at two,Rooftop,100,unhurt

A subject's cell is its state, or a change on camera, or empty if it isn't in the scene. A subject with no column keeps its tags.

On the sample, that file adds 1-3A to Unscheduled, changes 1-3 where it stands, and cuts 1-4, since episode 1 has rows and 1-4 has none. You see that first, with any scenes that become impossible, and the days and episodes that change. If the file has only a few revised pages, press `c` to keep the missing scenes. Then `y` applies it, as one change that `u` undoes, and `n` leaves everything as it was.

A filmed scene is never changed or cut, but you're told if its row differs, or if it has none while the missing scenes are to be cut. A file with mistakes is refused whole, and they're listed by row and column.

## Editing the files yourself
The production is in `drama/production.json`. The sheets in `drama/sheets/` are those of the last approved order, so a draft doesn't change them.

**If you edit an approved production.json while the program is closed,** it opens as a draft with your edit, and the sheets stay as they were until you press `a`. A change of spacing alone keeps the approval. The program tells by the checksum on the file's `approval` line, so a file that has none, such as an older version's, is taken at its word.

**If you edit production.json while the program is open,** it doesn't read or merge that. Its next save first keeps your version beside it, as `production.edited-1.json` or the next free number, and tells you the name. When the program ends, it puts back a production.json that's missing, and says so. If it leaves an edit there, it tells you that too, and prints your production if the edited file wouldn't open.

**If you write notes on a sheet,** they're kept in the same way. Before the program replaces or removes a file in `sheets/` that's named for a date, and isn't what it last wrote there, it keeps it as `2027-01-09.edited-1.txt` or the next free number. It knows its own sheets by the checksums in `drama/.sheets.json`. After a crash, or with an older version's sheets, it may not be able to tell, and makes a spare copy.

## What's proved, and what's only tested
A rule that's proved holds for every input, and `stet prove` checks that. One that's only tested holds for the cases that `stet test --scripts` tries.

The proofs are about what the program works out, and about keys that finish. A key that panics is dropped, with a message on the screen. Throughout, it's only tested that a key or a form asks for the right edit, and that the answer is worded and drawn properly.

### Continuity and filming
Proved:
- No approved order needs an earlier state after an irreversible change, even if it was read from an edited file. That covers filmed and unscheduled scenes, apart from two that are both unscheduled. Approval refuses no other order.
- A scene is marked as impossible exactly when it needs such a state. Filming a scene never leaves another impossible, and every reset in an approved order can be done.
- No key, on any screen or dialog, changes, removes or reorders a filmed scene, and that includes undo.
- No key marks a scene as filmed on a day that hasn't come.
- A daily sheet has each of its day's scenes. Each tag has a "Must match" list of exactly the filmed scenes that show the subject in one of the tag's states. A scene that's filmed itself lists only those filmed before it.

Only tested:
- Filmed scenes come back the same after a restart.
- Today's date is the one in Seoul, and you're asked about a day that's over.
- The right day's sheet is shown or saved, its times are right, and the rest of its page names no wrong scene.

### Days and episodes
Proved:
- A day's length is the sum of its scenes, the moves between them, and each subject's reset from the state that it was left in, once makeup has washed off overnight. The minutes listed before a scene add up to those that are counted.
- A reset takes its shortcut's time, or else that of every change on the way. A move takes its own time, or else the usual one, and a location is one place whatever its case.
- A scene is marked as past its day's limit exactly when it ends after that limit.
- A scene is marked as running into a later day's call exactly when it ends after the call of a later day that has scenes. The mark names the first such day.
- An episode is ready exactly when it has scenes and all are filmed.
- An episode is at risk exactly when it has no scenes, or one is too late to edit, or one that isn't filmed is unscheduled, overdue, impossible, past its day's limit or running into a later day's call. A scene that ends after midnight counts for the date that it ends on, and a filmed one counts as shot when it was planned.
- The marks, lengths and outlooks that the screen is drawn from are always those of the present plan, on the date that the program last read.

Only tested:
- An episode lists the right scenes and reasons for its risk, and the right number of days to spare.
- The program notices that the date has changed.

### Changing the plan
Proved:
- Moving a scene to another day loses and doubles none. A day that gets a new date or is removed changes only its own scenes' day, and keeps their order.
- Renaming a subject or a state keeps its tags, so it hides no clash among the scenes that are left to film.
- Removing a state never lets you get back past an irreversible change between the states that remain.

Only tested:
- Swapping two scenes in a lane loses neither.
- Undo brings back the plan from before the change. That's proved only for postponing.

### Postponing
Proved:
- Postponing never drops or doubles a scene, or changes the shooting order.
- However many days slide, `P` is one change, which withdraws approval, and the next undo goes back to the plan from before it.
- The slide stops at the first later day that's spare, or at one that's added after the last. Each sliding day's unfilmed scenes go to the next filming day that isn't postponed, with their call time and limit. No other scene, hours or date changes, so no scene is brought forward, and no day gets two days' work.
- Postponing never puts a scene on a postponed day, or changes its hours. It marks the day that you postpone unless a filmed scene stays there, and it marks no other.

The last two rely on the days being in order, and on each scene's day existing and not being postponed, which is checked as the program runs.

Only tested:
- `P` and `u` are refused when they should be, and only then.
- A day's mark is saved, and comes off when the day gets a scene or a new date.

### Breakdowns
Proved:
- The scenes that stay keep their days and their order, and take their rows' details. The new ones follow them, unscheduled and in the rows' order.
- A scene is cut exactly when you're cutting, it isn't filmed, and its episode has rows but it has none. Nothing else in the plan changes, and nor does a filmed scene.
- A key in the preview applies the whole breakdown or nothing, and one that changes nothing keeps the approval.
- The comparison behind the preview misses no unfilmed scene that's added, cut or changed.
- `o` never overwrites a file, and `i` only reads one. Since you can type any path, the program is allowed to read any file, but it writes only in its folder.

Only tested:
- The rows are read properly from the file, and what `o` wrote comes back unchanged.
- The rest of the preview is right, including the filmed scenes that differ, and `c` and `u` work as described.

### Saving
Proved:
- A save that fails leaves a warning. A change counts as unsaved until a save succeeds, and that writes production.json unless there's nothing new to write.
- Sheets are only ever saved from an approved order.
- An edit to production.json isn't saved over without a copy, unless the program has read it, as it does at the start, or the edit lands in the last instant of the program's own save.
- A file in `sheets/` isn't replaced or removed without a copy, unless it has a checksum that's recorded for that sheet, or the edit lands in the last instant of the program's own save.

Only tested:
- A save is tried after each change, sheets that failed are tried again, and a missing production.json is put back at the end.
- The files end up with the right contents, and a production loads as it was saved.
- An order that was edited in the file doesn't count as approved.
- Only the program's own sheets have their checksums recorded, and they get no copy.
- Copies are named to you and left alone, and retries make no extra ones.

### Checked as the program runs
Every edit and every file is checked before it's accepted. Ids and names have to be unique, a move has one time, what a scene names exists, a postponed day is empty, the order follows the days, and the filmed scenes don't clash among themselves. That check is what refuses a name that's taken, or a new name for something that a filmed scene is tagged with.

### What the tests try
The tests press random keys, and Alt with every key on each screen and kind of dialog. They compare days and sheets with ones worked out by hand, and random postponements and breakdowns with plain models. They try awkward names, a failing disk, power cuts and two copies of the program at once. They also run a drama of 3,600 scenes, where approving or filming takes about a second, and postponing every day, or writing, previewing or applying a breakdown, about a tenth of one.

## Where things are
| In src/ | What they have |
|-|-|
| subject, scene, plan, postponing, units | The data, and edits to it |
| production, consistency, continuity | Approval, filming and what makes an order impossible |
| timetable, broadcast, schedule, sheet | What follows from an order |
| app, view, dialogs, form, help.txt | The interface's state, its frame and its dialogs |
| controls, details, verdict, wording, styles | What the screens and dialogs share |
| board, lanes, scene_editing, day_editing, tagging | The board |
| episodes, states, moves, chart | The other screens |
| parsing, locations | The rules for what's typed, in a form or a breakdown |
| spreadsheet, breakdown, breakdown_reader, breakdown_file | Writing and reading a breakdown |
| revision, preview, importing | What a breakdown would do, and its dialogs |
| main, keyboard, sample | Starting, the terminal and the sample |
| saving | When things are saved, and what you're told about that |
| storage, approval | What production.json holds, and its checksum |
| production_file, sheet_files, copies, free_names | Writing files without losing your edits |

A module's tests are in the .tests file beside it. They share driver.tests, machine.tests and fixtures.tests, and the scripts in test/ run the built program.
