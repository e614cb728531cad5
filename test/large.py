#!/usr/bin/env python3
"""Runs the built program on a farm far larger than a family's, and prints how long each step takes."""
import json
import os
import subprocess
import time

from pty_program import Program

FIELDS, CROPS, YEARS_OF_HISTORY, FIELDS_IN_A_ROW = 300, 20, 40, 20
START = time.gmtime().tm_year


def crop(number):
    return {
        "name": f"Crop {number}",
        "key": chr(ord("A") + number),
        "family": f"family {number % 7}",
        "wait": number % 4,
        "need": 1500,
        "margin": 50 + 10 * number,
        "harvest": {"first": 25 + number, "last": 28 + number},
        "max_run": 1 + number % 3,
    }


def field(number):
    years = range(START - YEARS_OF_HISTORY, START)
    return {
        # Too long for the table, and alike until the end, so each has to be told from the rest.
        "name": f"The old Anderson place, Lot {number}",
        "acres": 40 + number * 37 % 121,
        "seasons": [[year, {"crop": (number + 3 * year) % CROPS}] for year in years],
    }


with open("farm.json", "w") as file:
    json.dump(
        {
            "plan_start": START,
            "rules": {
                "crops": [[number, crop(number)] for number in range(CROPS)],
                "never_follow": [[number, (number + 5) % CROPS] for number in range(CROPS)],
                "never_beside": [[number, (number + 1) % CROPS] for number in range(CROPS)],
                "amounts": [
                    [[earlier, later], (7 * earlier + 13 * later) % 81 - 40]
                    for earlier in range(CROPS)
                    for later in range(CROPS)
                ],
            },
            "fields": [[number, field(number)] for number in range(FIELDS)],
            "borders": [
                [number, number + step]
                for step in (1, FIELDS_IN_A_ROW)
                for number in range(FIELDS - step)
            ],
        },
        file,
    )

with Program("farm.json", columns=160, rows=60) as program:
    for step, keys, expected in [
        ("open", "", "Lot 0 in"),
        ("move", "\x1b[B", "Lot 1 in"),
        ("find offers", "o", "offers."),
        ("take one", "a", ", planned"),
        ("mark it, and keep the offers", "s", ", sown"),
        ("turn the next one down", "\x1b[C\x1b[3~", " ok "),
        ("list the crops among the offers", "\r", "makes"),
        ("leave the list", "\x1b", "o hide them"),
        ("take the rest", "e", f"Took {6 * FIELDS - 2:,}"),
        ("move in a full plan", "\x1b[B", "Lot 2 in"),
        ("check the rules", "!", "breaks none"),
        ("list the crops", "\r", "would add"),
        ("close the list", "\r", "q quit"),
        ("show the year", "y", "crops before."),
        ("close the year", "\x1b", "q quit"),
        ("show a sheet", "p", "History and plan"),
        ("write the sheets", "w", "Wrote"),
        ("undo", "u", "Undone"),
        ("redo", "\x12", ", planned"),
    ]:
        print(f"{step}: {program.press(keys, expected):.2f} s")
    program.quit()

start = time.monotonic()
sheets = subprocess.check_output([os.environ["PROGRAM"], "farm.json", "--print"], text=True)
print(f"print: {time.monotonic() - start:.2f} s")
assert sheets.count(", planned") == 6 * FIELDS - 2 and sheets.count(", sown") == 1
assert "!" not in sheets
