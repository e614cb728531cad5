#!/usr/bin/env python3
"""Plants a crop in the built program, and finds it there the next time."""
from pty_program import Program

TO_AN_EMPTY_CELL = "\x1b[B\x1b[B"

with Program("farm.json", "--sample") as program:
    program.press("", "Windmill")
    program.press(TO_AN_EMPTY_CELL + "P", "Peas, planned")
    program.quit()

with Program("farm.json") as program:
    program.press("", "Windmill")
    program.press(TO_AN_EMPTY_CELL, "Peas, planned")
    program.quit()
