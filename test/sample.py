#!/usr/bin/env python3
"""Plays the sample campaign in the built program."""
from terminal import PROJECT, play

drawn = play(["--map", f"{PROJECT}/sample/map.txt", "--tables", f"{PROJECT}/sample/tables.txt"], "d")
assert "At 4,8" in drawn, drawn
