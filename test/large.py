#!/usr/bin/env python3
"""Travels for years on a map far larger than a table would use, then resumes and undoes it all."""
import json
import random
import time

from terminal import PROJECT, play

SIDE, GROUPS, STEPS = 500, 200, 5000
dice = random.Random(1)


def cell():
    return f"{dice.randint(1, SIDE)},{dice.randint(1, SIDE)}"


def timed(title, arguments, keys):
    start = time.monotonic()
    play(arguments, keys)
    print(f"{title}: {time.monotonic() - start:.1f} s")


def saved_orders():
    with open("trip/journey.json") as save:
        return json.load(save).get("orders", [])


def diaries():
    with open("trip/master-diary.md") as master, open("trip/players-diary.md") as players:
        return master.read(), players.read()


lines = ["[map]"] + [" ".join(dice.choices('.fn"^=', k=SIDE)) for _ in range(SIDE)]
lines += ["[party]", "start | supplies", f"{SIDE // 2},{SIDE // 2} | food 1000000; water 1000000"]
lines += ["[places]", "name | symbol | at | kind"]
lines += [f"Tower {n} | T | {cell()} | landmark" for n in range(1000)]
lines += ["[groups]", "name | symbol | looks | at | pace | hunts | route"]
lines += [f"Band {n} | b | riders | {cell()} | 3 | 5" for n in range(GROUPS)]
lines += [f"Patrol | p | guards | 1,1 | 2 | | {SIDE},{SIDE}"]
with open("map.txt", "w") as file:
    file.write("\n".join(lines))

new_journey = ["trip", "--map", "map.txt", "--tables", f"{PROJECT}/sample/tables.txt", "--seed", "1"]
timed("travel", new_journey, "".join(dice.choices("weadzxcf", k=STEPS)) + "opo")
assert len(saved_orders()) == STEPS
first = diaries()
assert "Band" in first[0] and "Band" not in first[1]

timed("resume", ["trip"], "opo")
assert diaries() == first

timed("undo", ["trip"], "u" * STEPS + "opo")
assert all("Day 1, 06:00. " in diary and "Day 2" not in diary for diary in diaries())
assert saved_orders() == []
