#!/usr/bin/env python3
"""Runs the built program on a daily drama: 120 episodes, 3,600 scenes, 200 days and 100 subjects."""
import csv
import datetime
import json
import os
import pathlib
import time

from keyboard import Program

SCENES, PER_DAY, PER_EPISODE, FILMED, SUBJECTS = 3600, 18, 30, 3000, 100
TODAY = datetime.datetime.now(datetime.timezone(datetime.timedelta(hours=9))).date()


def date(days):
    # The next scene to film is today's, in Seoul.
    return str(TODAY + datetime.timedelta(days - FILMED // PER_DAY))


def scene(at):
    # The two leads are in every scene, and every subject changes for good halfway through.
    state = "before" if at < SCENES // 2 else "after"
    subjects = [0, 1] + [2 + (at * 7 + step * 13) % (SUBJECTS - 2) for step in range(3)]
    return {
        "id": f"{at // PER_EPISODE + 1}-{at % PER_EPISODE + 1}",
        "title": f"장면 {at}",
        "location": f"Set {at // 6 % 40}",
        "minutes": 25,
        "tags": {f"Subject {each}": {"opens": state, "closes": state} for each in subjects},
        "day": date(at // PER_DAY),
    }


def timed(name, keys, expected):
    start = time.monotonic()
    program.press(keys, expected)
    print(f"{name}: {time.monotonic() - start:.2f} s")


scenes = [scene(at) for at in range(SCENES)]
change = {"to": "after", "minutes": 10}
plan = {
    "subjects": [
        {"name": f"Subject {each}", "kind": "hair", "first_state": "before", "changes": [change]}
        for each in range(SUBJECTS)
    ],
    "episodes": [
        {"number": each + 1, "airs": date(2 * each + 10), "editing_days": 2}
        for each in range(SCENES // PER_EPISODE)
    ],
    "days": [{"date": date(each), "call": 420, "limit": 720} for each in range(SCENES // PER_DAY)],
    "scenes": scenes[FILMED:],
}
folder = pathlib.Path("daily")
folder.mkdir()
saved = {"is_approved": False, "filmed": scenes[:FILMED], "plan": plan}
(folder / "production.json").write_text(json.dumps(saved), encoding="utf-8")

program = Program("daily")
for name, keys, expected in [
    ("move and undo", "Lu", "Undone"),
    ("approve", "a", "Approved"),
    ("film", "fy", "✓ 101-1"),
    ("chart", "5", "for good"),
    ("moves", "4", "usual"),
]:
    timed(name, keys, expected)

edited = (folder / "production.json").read_bytes().replace("장면".encode(), b"Scene")
(folder / "production.json").write_bytes(edited)
timed("move over an edit", "1J", "production.edited-1.json")
noted = folder / "sheets" / f"{date(190)}.txt"
notes = noted.read_bytes() + b"Scarf on the left\n"
noted.write_bytes(notes)
timed("approve over notes", "Ka", f"{date(190)}.edited-1.txt")
(folder / "production.json").unlink()
program.quit()

assert [path.read_bytes() for path in folder.glob("sheets/*.edited-*")] == [notes]
assert [path.read_bytes() for path in folder.glob("production.edited-*")] == [edited]
assert len(json.loads((folder / "production.json").read_bytes())["filmed"]) == FILMED + 1
assert len(list((folder / "sheets").iterdir())) == SCENES // PER_DAY + 1
last_sheet = (folder / "sheets" / f"{date(199)}.txt").read_text(encoding="utf-8").split()
assert "61-1" in last_sheet and "101-1" in last_sheet
assert "60-30" not in last_sheet and "101-2" not in last_sheet


def saved_scenes():
    saved = json.loads((folder / "production.json").read_bytes())
    return saved["filmed"], saved["plan"]["scenes"]


# The breakdown goes out and comes straight back, and then comes back with every row changed.
filmed, waiting = saved_scenes()
program = Program("daily")
timed("write a breakdown", "o", "breakdown-1.csv")
timed("preview no change", "idaily/breakdown-1.csv\r", "Nothing would change.")
with open(folder / "breakdown-1.csv", encoding="utf-8-sig", newline="") as file:
    headings, *rows = csv.reader(file)
assert len(headings) == 5 + SUBJECTS and [f"{row[0]}-{row[1]}" for row in rows] == [
    each["id"] for each in scenes
]
with open("revised.csv", "w", encoding="utf-8", newline="") as file:
    csv.writer(file).writerows([headings] + [row[:4] + [30, "before"] + row[6:] for row in rows])
timed("preview every row changed", "ni\x15revised.csv\r", f"{len(waiting)} to change")
timed("keep the missing scenes", "c", "are kept")
timed("apply", "y", "Brought in")
program.quit()
changed = {"Subject 0": {"opens": "before", "closes": "before"}}
revised = [{**each, "minutes": 30, "tags": {**each["tags"], **changed}} for each in waiting]
assert saved_scenes() == (filmed, revised)

# The whole drama comes in at once. A pipe that nobody writes to doesn't freeze the screen.
saved = {"is_approved": False, "filmed": [], "plan": {**plan, "scenes": []}}
(folder / "production.json").write_text(json.dumps(saved), encoding="utf-8")
os.mkfifo("pipe")
program = Program("daily")
program.press("ipipe\r", "Can't read")
timed("preview all as new", f"\x15{(folder / 'breakdown-1.csv').resolve()}\r", f"{SCENES} to add")
timed("apply", "y", "Brought in")
program.quit()
assert [(each["id"], each["tags"]) for each in saved_scenes()[1]] == [
    (each["id"], each["tags"]) for each in scenes
]

# The first day is rained off, so that every scene slides.
saved = {"is_approved": False, "filmed": [], "plan": {**plan, "scenes": scenes}}
(folder / "production.json").write_text(json.dumps(saved), encoding="utf-8")
program = Program("daily")
timed("postpone every day", "P", f"{SCENES:,} scenes moved")
timed("postpone again and undo", "Pu", "Undone")
program.press("\x1b[F", "quit")
timed("postpone past a postponed day", "PhhP", f"{2 * PER_DAY} scenes moved")
program.press("h", "quit")
timed("undo both", "uu", "Undone")
program.quit()
assert [(each["id"], each["day"]) for each in saved_scenes()[1]] == [
    (each["id"], date(at // PER_DAY + 1)) for at, each in enumerate(scenes)
]
