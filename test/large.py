#!/usr/bin/env python3
"""Travels for years on a map far larger than a table would use, then resumes and undoes it all."""
import json
import random
import shutil
import time

from terminal import PROJECT, play

SIDE, GROUPS, STEPS = 500, 200, 5000
START = f"{SIDE // 2},{SIDE // 2}"
dice = random.Random(1)


def cell():
    return f"{dice.randint(1, SIDE)},{dice.randint(1, SIDE)}"


def timed(title, arguments, keys):
    start = time.monotonic()
    play(arguments, keys)
    print(f"{title}: {time.monotonic() - start:.1f} s")


def saved_orders():
    with open("trip/journey.json") as save:
        return json.load(save).get("orders", [])


def diaries():
    with open("trip/master-diary.md") as master, open("trip/players-diary.md") as players:
        return master.read(), players.read()


lines = ["[map]"] + [" ".join(dice.choices('.fn"^=', k=SIDE)) for _ in range(SIDE)]
lines += ["[party]", "start | supplies", f"{START} | food 1000000; water 1000000"]
lines += ["[places]", "name | symbol | at | kind | find"]
lines += [f"Tower {n} | T | {cell()} | landmark" for n in range(1000)]
lines += [f"Hoard {n} | H | {START} | secret | {n % 101}" for n in range(1000)]
lines += ["[groups]", "name | symbol | looks | at | pace | hunts | route"]
lines += [f"Band {n} | b | riders | {cell()} | 3 | 5" for n in range(GROUPS)]
lines += [f"Patrol | p | guards | 1,1 | 2 | | {SIDE},{SIDE}"]
with open("map.txt", "w") as file:
    file.write("\n".join(lines))

new_journey = ["trip", "--map", "map.txt", "--tables", f"{PROJECT}/sample/tables.txt", "--seed", "1"]
timed("travel", new_journey, "".join(dice.choices("weadzxcf", k=STEPS)) + "opo")
assert len(saved_orders()) == STEPS
first = diaries()
assert "Band" in first[0] and "Band" not in first[1]

timed("resume", ["trip"], "opo")
assert diaries() == first

timed("undo", ["trip"], "u" * STEPS + "opo")
assert all("Day 1, 06:00. " in diary and "Day 2" not in diary for diary in diaries())
assert saved_orders() == []

# Each round is a lead, a note in each view that's pasted past its limit, and a search among the hoards.
ROUNDS, DOWN = 200, "\x1b[B"
ours, hers = ("\x1b[200~" + letter * 600 + "\x1b[201~" for letter in "森ж")
timed("notes, leads and searches", ["trip"], f"l{DOWN * 20}\rn{hers}\rpn{ours}\rhG" * ROUNDS + "opo")
assert len(saved_orders()) == 4 * ROUNDS
master, players = diaries()
assert master.count(f"**Secret:** Note: {'ж' * 500}\n") == ROUNDS and "ж" not in players
assert players.count(f"Note: {'森' * 500}\n") == players.count("We hear of") == ROUNDS
assert "We search: Hoard" in players and "said to be at" in players

timed("resume", ["trip"], "opo")
assert diaries() == (master, players)

# They go to and fro on a maze, between two cells whose landmarks come last in a long table.
lines = ["[map]"] + [" ".join("m" * SIDE)] * SIDE
lines += ["[party]", "start | supplies", "1,1 | food 1000000; water 1000000"]
lines += ["[places]", "name | symbol | at | kind"]
lines += [f"Tower {n} | T | {dice.randint(5, SIDE)},{dice.randint(1, SIDE)} | landmark" for n in range(2000)]
lines += ["Oak | O | 1,1 | landmark", "Elm | E | 2,1 | landmark"]
with open("maze.txt", "w") as file:
    file.write("\n".join(lines))
with open(f"{PROJECT}/sample/tables.txt") as sample, open("tables.txt", "w") as file:
    file.write(sample.read().split("[terrain]")[0])
    file.write("[terrain]\nname | symbol | hours | lost\nmaze | m | 1 | 100\n")
    file.write("[weather]\nname | lasts | next\nclear | 1000 | clear 1\n")

DAYS = STEPS // 10
shutil.rmtree("trip")
timed("landmarks", ["trip", "--map", "maze.txt", "--tables", "tables.txt"], ("da" * 5 + "c") * DAYS + "opo")
master, players = diaries()
assert master.count("making for") == players.count("We march") == STEPS and "rolled" not in master
