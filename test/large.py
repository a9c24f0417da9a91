#!/usr/bin/env python3
"""Runs the built program on a daily drama: 120 episodes, 3,600 scenes, 200 days and 100 subjects.

Each scenario has a folder of its own, and needs none of the others.
"""
import csv
import datetime
import json
import os
import pathlib

from keyboard import Program

SCENES, PER_DAY, PER_EPISODE, FILMED, SUBJECTS = 3600, 18, 30, 3000, 100
TODAY = datetime.datetime.now(datetime.timezone(datetime.timedelta(hours=9))).date()


def date(days):
    # The next scene to film is today's, in Seoul.
    return str(TODAY + datetime.timedelta(days - FILMED // PER_DAY))


def scene(at):
    # The two leads are in every scene, and every subject changes for good halfway through.
    state = "before" if at < SCENES // 2 else "after"
    subjects = [0, 1] + [2 + (at * 7 + step * 13) % (SUBJECTS - 2) for step in range(3)]
    return {
        "id": f"{at // PER_EPISODE + 1}-{at % PER_EPISODE + 1}",
        "title": f"장면 {at}",
        "location": f"Set {at // 6 % 40}",
        "minutes": 25,
        "tags": {f"Subject {each}": {"opens": state, "closes": state} for each in subjects},
        "day": date(at // PER_DAY),
    }


SCRIPT = [scene(at) for at in range(SCENES)]


def new_production(name, filmed, waiting):
    """Saves a draft with these scenes in a new folder, and returns that."""
    change = {"to": "after", "minutes": 10}
    plan = {
        "subjects": [
            {"name": f"Subject {at}", "kind": "hair", "first_state": "before", "changes": [change]}
            for at in range(SUBJECTS)
        ],
        "episodes": [
            {"number": at + 1, "airs": date(2 * at + 10), "editing_days": 2}
            for at in range(SCENES // PER_EPISODE)
        ],
        "days": [{"date": date(at), "call": 420, "limit": 720} for at in range(SCENES // PER_DAY)],
        "scenes": waiting,
    }
    folder = pathlib.Path(name)
    folder.mkdir()
    saved = {"is_approved": False, "filmed": filmed, "plan": plan}
    (folder / "production.json").write_text(json.dumps(saved), encoding="utf-8")
    return folder


def saved_scenes(folder):
    """Returns the scenes that are filmed, and those that are waiting."""
    saved = json.loads((folder / "production.json").read_bytes())
    return saved["filmed"], saved["plan"]["scenes"]


def film_and_keep_edits():
    """A scene is filmed, and then production.json and a sheet are edited by hand."""
    folder = new_production("filming", SCRIPT[:FILMED], SCRIPT[FILMED:])
    program = Program(folder)
    program.timed("move and undo", "Lu", "Undone")
    program.timed("approve", "a", "Approved")
    program.timed("film", "fy", "✓ 101-1")
    program.timed("chart", "5", "for good")
    program.timed("moves", "4", "usual")

    edited = (folder / "production.json").read_bytes().replace("장면".encode(), b"Scene")
    (folder / "production.json").write_bytes(edited)
    program.timed("move over an edit", "1J", "production.edited-1.json")
    noted = folder / "sheets" / f"{date(190)}.txt"
    notes = noted.read_bytes() + b"Scarf on the left\n"
    noted.write_bytes(notes)
    program.timed("approve over notes", "Ka", f"{date(190)}.edited-1.txt")
    (folder / "production.json").unlink()
    program.quit()

    assert [path.read_bytes() for path in folder.glob("sheets/*.edited-*")] == [notes]
    assert [path.read_bytes() for path in folder.glob("production.edited-*")] == [edited]
    assert len(saved_scenes(folder)[0]) == FILMED + 1
    assert len(list((folder / "sheets").iterdir())) == SCENES // PER_DAY + 1
    last_sheet = (folder / "sheets" / f"{date(199)}.txt").read_text(encoding="utf-8").split()
    assert "61-1" in last_sheet and "101-1" in last_sheet
    assert "60-30" not in last_sheet and "101-2" not in last_sheet


def revise_every_scene():
    """The breakdown goes out and comes straight back, and then with every row changed."""
    filmed, waiting = SCRIPT[:FILMED], SCRIPT[FILMED:]
    folder = new_production("revising", filmed, waiting)
    program = Program(folder)
    program.press("a", "Approved")
    program.quit()

    program = Program(folder)
    program.timed("write a breakdown", "o", "breakdown-1.csv")
    program.timed("preview no change", f"i{folder}/breakdown-1.csv\r", "Nothing would change.")
    with open(folder / "breakdown-1.csv", encoding="utf-8-sig", newline="") as file:
        headings, *rows = csv.reader(file)
    assert len(headings) == 5 + SUBJECTS
    assert [f"{row[0]}-{row[1]}" for row in rows] == [each["id"] for each in SCRIPT]

    with open("revised.csv", "w", encoding="utf-8", newline="") as file:
        csv.writer(file).writerows([headings] + [row[:4] + [30, "before"] + row[6:] for row in rows])
    program.timed("preview every row changed", "ni\x15revised.csv\r", f"{len(waiting)} to change")
    program.timed("keep the missing scenes", "c", "are kept")
    program.timed("apply", "y", "Brought in")
    program.quit()

    changed = {"Subject 0": {"opens": "before", "closes": "before"}}
    revised = [{**each, "minutes": 30, "tags": {**each["tags"], **changed}} for each in waiting]
    assert saved_scenes(folder) == (filmed, revised)


def bring_in_every_scene():
    """The whole drama comes in at once. A pipe that nobody writes to doesn't freeze the screen."""
    source = new_production("source", SCRIPT[:FILMED], SCRIPT[FILMED:])
    program = Program(source)
    program.press("o", "breakdown-1.csv")
    program.quit()

    folder = new_production("empty", [], [])
    os.mkfifo("pipe")
    program = Program(folder)
    program.press("ipipe\r", "Can't read")
    path = (source / "breakdown-1.csv").resolve()
    program.timed("preview all as new", f"\x15{path}\r", f"{SCENES} to add")
    program.timed("apply", "y", "Brought in")
    program.quit()

    assert [(each["id"], each["tags"]) for each in saved_scenes(folder)[1]] == [
        (each["id"], each["tags"]) for each in SCRIPT
    ]


def postpone_every_day():
    """The first day is rained off, so that every scene slides."""
    folder = new_production("rain", [], SCRIPT)
    program = Program(folder)
    program.timed("postpone every day", "P", f"{SCENES:,} scenes moved")
    program.timed("postpone again and undo", "Pu", "Undone")
    program.press("\x1b[F", "quit")
    program.timed("postpone past a postponed day", "PhhP", f"{2 * PER_DAY} scenes moved")
    program.press("h", "quit")
    program.timed("undo both", "uu", "Undone")
    program.quit()

    assert [(each["id"], each["day"]) for each in saved_scenes(folder)[1]] == [
        (each["id"], date(at // PER_DAY + 1)) for at, each in enumerate(SCRIPT)
    ]


film_and_keep_edits()
revise_every_scene()
bring_in_every_scene()
postpone_every_day()
