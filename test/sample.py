#!/usr/bin/env python3
"""Plays the sample campaign in the built program."""
from terminal import PROJECT, play

drawn = play(["trip", "--map", f"{PROJECT}/sample/map.txt", "--tables", f"{PROJECT}/sample/tables.txt"], "dpo")
assert "At 4,8" in drawn, drawn
with open("trip/players-diary.md") as diary:
    assert "08:00 (1E) We march east: road." in diary.read()

# Unless the terminal is asked to mark pastes, a pasted line break would end a note.
assert "\x1b[?2004h" in drawn

assert "At 5,8" in play(["trip"], "")
