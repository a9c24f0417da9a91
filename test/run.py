#!/usr/bin/env python3
"""Mends the sample's order in the built program, films a scene, and checks what's saved."""
import json
import pathlib

from keyboard import Program

program = Program("drama", "--sample")
program.press("a", "Can't approve")
program.press("HHa", "Approved")

# Alt-Backspace and Alt-Esc leave a form open, and Esc by itself closes it.
program.press("hkkkke\x1b\x7f\x1b\x1bbox", "Opening box")
program.press("\x1b", "1-3")
program.press("fy", "✓ 1-1")
program.quit()

with open("drama/production.json", encoding="utf-8") as file:
    saved = json.load(file)
assert saved["is_approved"] and [scene["id"] for scene in saved["filmed"]] == ["1-1"], saved

pages = [path.read_text(encoding="utf-8") for path in sorted(pathlib.Path("drama/sheets").iterdir())]
assert len(pages) == 5 and "Must match: 1-1" in pages[1], pages
