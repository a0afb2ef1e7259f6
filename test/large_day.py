#!/usr/bin/env python3
"""Runs the built program, $PROGRAM, on a terminal with 2,000 agents and a 24-hour day.

It then checks the printed sheet against the saved roster and the needs, by rules of its own.
"""
import itertools
import os
import random
import re
import subprocess

from helpers import GROUPS, LINES, label, open_screen, quarters, read_roster

AGENTS = 2000


def write_files():
    rng = random.Random(1)
    with open("roster.csv", "w") as file:
        file.write("agent,activity,from,to,languages,window_from,window_to\n")
        for number in range(AGENTS):
            start = rng.randrange(0, 65, 8)
            meal, prayer = start + rng.randrange(8, 14), start + rng.randrange(20, 24)
            languages = " ".join(rng.choice(GROUPS))
            file.write(f"Agent {number},shift,{label(start)},{label(start + 32)},{languages},,\n")
            file.write(f"Agent {number},meal,{label(meal)},{label(meal + 2)},,,\n")
            window = f"{label(start + 20)},{label(start + 24)}"
            file.write(f"Agent {number},prayer,{label(prayer)},{label(prayer + 1)},,{window}\n")

    # Needs that swing this much make many agents change line in every quarter hour.
    needs = [{line: rng.randrange(AGENTS // 4) for line in LINES} for _ in range(96)]
    with open("needs.csv", "w") as file:
        file.write("time,arabic,english,french\n")
        for quarter, need in enumerate(needs):
            file.write(",".join([label(quarter)] + [str(need[line]) for line in LINES]) + "\n")
    return needs


def use_screen():
    with open_screen() as press:
        press(b"\t", b"[1]")
        press(b"1", b"Moved")
        press(b"n1n1p", b"printer")


def swap_and_undo(before):
    """Swaps the first agent's meal with a colleague's at another time in the same shift."""
    shifts, meals = before[0::3], before[1::3]
    other = next(
        lane
        for lane in range(AGENTS)
        if shifts[lane]["from"] == shifts[0]["from"] and meals[lane]["from"] != meals[0]["from"]
    )
    swapped = list(before)
    swapped[1] = {**meals[other], "agent": meals[0]["agent"]}
    swapped[3 * other + 1] = {**meals[0], "agent": meals[other]["agent"]}

    with open_screen() as press:
        press(b"\ts", b"which")
        press(b"\t\t" * other + b"s", b"ped Agent 0")  # "Swap" is there already.
        assert read_roster() == swapped
        press(b"u", b"back")
        assert read_roster() == before


def check_moves(before, after):
    assert before != after and len(before) == len(after)
    for old, new in zip(before, after):
        assert {**old, "from": new["from"], "to": new["to"]} == new
        taken = quarters(new["from"], new["to"])
        assert len(taken) == len(quarters(old["from"], old["to"]))
        if new["window_from"]:
            assert set(taken) <= set(quarters(new["window_from"], new["window_to"]))


def check_sheet(sheet, roster, needs):
    speaks, free = {}, {}
    for row in roster:
        name, taken = row["agent"], set(quarters(row["from"], row["to"]))
        if row["activity"] == "shift":
            speaks[name], free[name] = set(row["languages"].split()), taken
        else:
            assert taken <= free[name]
            free[name] -= taken

    _, *days, summary = sheet.split("\n\n")
    assert len(days) == AGENTS
    staffed = [dict.fromkeys(LINES, 0) for _ in needs]
    changes = [set() for _ in needs]
    for day in days:
        name, on_calls, last_line = day.split("\n")[0], [], None
        for start, end, line in re.findall(r"(\S+)-(\S+)  (\w+) calls", day):
            assert line in speaks[name]
            changes[quarters(start, end).start].add((last_line, line))
            last_line = line
            for quarter in quarters(start, end):
                on_calls.append(quarter)
                staffed[quarter][line] += 1
        assert on_calls == sorted(free[name])

    # No pair or ring of agents trades the lines that they last answered.
    for made in changes:
        for a, b, c in itertools.permutations(LINES):
            assert not {(a, b), (b, a)} <= made and not {(a, b), (b, c), (c, a)} <= made

    shown = [dict.fromkeys(LINES, 0) for _ in needs]
    for start, end, words in re.findall(r"  (\S+)-(\S+)  (.*)", summary):
        for line, count in re.findall(r"(\w+) is (\d+) short", words):
            for quarter in quarters(start, end):
                shown[quarter][line] = int(count)

    minutes = 15 * sum(sum(short.values()) for short in shown)
    assert summary.startswith(f"Short by {minutes} agent-minutes\n")

    for quarter, need in enumerate(needs):
        assert shown[quarter] == {line: max(need[line] - staffed[quarter][line], 0) for line in LINES}

        # By Hall's theorem, the least shortage is the most that any group of lines lacks.
        present = [speaks[name] for name in free if quarter in free[name]]
        lacking = [
            sum(need[line] for line in group) - sum(not each.isdisjoint(group) for each in present)
            for group in GROUPS
        ]
        assert sum(shown[quarter].values()) == max(0, *lacking)


needs = write_files()
before = read_roster()
swap_and_undo(before)
use_screen()
check_moves(before, read_roster())
sheet = subprocess.check_output([os.environ["PROGRAM"], "--print", "roster.csv", "needs.csv"], text=True)
with open("day-sheet.txt") as file:
    assert file.read() == sheet
check_sheet(sheet, read_roster(), needs)
