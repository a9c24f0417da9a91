#!/usr/bin/env python3
"""Runs the built program on a daily drama: 120 episodes, 3,600 scenes, 200 days and 100 subjects."""
import datetime
import json
import pathlib
import time

from keyboard import Program

SCENES, PER_DAY, PER_EPISODE, FILMED, SUBJECTS = 3600, 18, 30, 3000, 100
TODAY = datetime.datetime.now(datetime.timezone(datetime.timedelta(hours=9))).date()


def date(days):
    # The next scene to film is today's, in Seoul.
    return str(TODAY + datetime.timedelta(days - FILMED // PER_DAY))


def scene(at):
    # The two leads are in every scene, and every subject changes for good halfway through.
    state = "before" if at < SCENES // 2 else "after"
    subjects = [0, 1] + [2 + (at * 7 + step * 13) % (SUBJECTS - 2) for step in range(3)]
    return {
        "id": f"{at // PER_EPISODE + 1}-{at % PER_EPISODE + 1}",
        "title": f"장면 {at}",
        "location": f"Set {at // 6 % 40}",
        "minutes": 25,
        "tags": {f"Subject {each}": {"opens": state, "closes": state} for each in subjects},
        "day": date(at // PER_DAY),
    }


scenes = [scene(at) for at in range(SCENES)]
change = {"to": "after", "minutes": 10}
plan = {
    "subjects": [
        {"name": f"Subject {each}", "kind": "hair", "first_state": "before", "changes": [change]}
        for each in range(SUBJECTS)
    ],
    "episodes": [
        {"number": each + 1, "airs": date(2 * each + 10), "editing_days": 2}
        for each in range(SCENES // PER_EPISODE)
    ],
    "days": [{"date": date(each), "call": 420, "limit": 720} for each in range(SCENES // PER_DAY)],
    "scenes": scenes[FILMED:],
}
folder = pathlib.Path("daily")
folder.mkdir()
saved = {"is_approved": False, "filmed": scenes[:FILMED], "plan": plan}
(folder / "production.json").write_text(json.dumps(saved), encoding="utf-8")

program = Program("daily")
for name, keys, expected in [
    ("move and undo", "Lu", "Undone"),
    ("approve", "a", "Approved"),
    ("film", "fy", "✓ 101-1"),
    ("chart", "5", "for good"),
    ("moves", "4", "usual"),
]:
    start = time.monotonic()
    program.press(keys, expected)
    print(f"{name}: {time.monotonic() - start:.2f} s")

edited = (folder / "production.json").read_bytes().replace("장면".encode(), b"Scene")
(folder / "production.json").write_bytes(edited)
start = time.monotonic()
program.press("1J", "production.edited-1.json")
print(f"move over an edit: {time.monotonic() - start:.2f} s")
program.quit()

assert [path.read_bytes() for path in folder.glob("production.edited-*")] == [edited]
assert len(json.loads((folder / "production.json").read_bytes())["filmed"]) == FILMED + 1
assert len(list((folder / "sheets").iterdir())) == SCENES // PER_DAY
last_sheet = (folder / "sheets" / f"{date(199)}.txt").read_text(encoding="utf-8").split()
assert "61-1" in last_sheet and "101-1" in last_sheet
assert "60-30" not in last_sheet and "101-2" not in last_sheet
