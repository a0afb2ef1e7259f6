#!/usr/bin/env python3
"""Takes and undoes proposals for large teams with five breaks each, within the times allowed.

It checks each saved roster against the proposal's heading, by rules of its own. The rows are
reversed before the undo.
"""
import random

from helpers import GROUPS, LINES, label, open_screen, quarters, read_roster

BREAKS = [("rest", 1), ("prayer", 1), ("meal", 2), ("coaching", 3), ("rest", 1)]


def write_files(agents, shift_length, has_wide_windows):
    rng = random.Random(1)
    on_shift = [dict.fromkeys(LINES, 0) for _ in range(96)]
    with open("roster.csv", "w") as file:
        file.write("agent,activity,from,to,languages,window_from,window_to\n")
        for number in range(agents):
            start, speaks = rng.randrange(96 - shift_length), rng.choice(GROUPS)
            shift = f"{label(start)},{label(start + shift_length)}"
            file.write(f"Agent {number},shift,{shift},{' '.join(speaks)},,\n")
            line = rng.choice(speaks)
            for counts in on_shift[start:start + shift_length]:
                counts[line] += 1

            part = shift_length // len(BREAKS)
            for position, (kind, length) in enumerate(BREAKS):
                at = start + position * part + rng.randrange(part - length)
                window = shift if has_wide_windows or kind == "prayer" else ","
                file.write(f"Agent {number},{kind},{label(at)},{label(at + length)},,{window}\n")

    # The search works hardest when there's almost room for everyone's breaks.
    share = 1 - 0.9 * sum(length for _, length in BREAKS) / shift_length
    needs = [{line: round(share * counts[line]) for line in LINES} for counts in on_shift]
    with open("needs.csv", "w") as file:
        file.write("time,arabic,english,french\n")
        for quarter, need in enumerate(needs):
            file.write(",".join([label(quarter)] + [str(need[line]) for line in LINES]) + "\n")
    return needs


def reverse_rows():
    with open("roster.csv") as file:
        heading, *rows = file
    with open("roster.csv", "w") as file:
        file.writelines([heading, *reversed(rows)])


def time_of(row):
    return quarters(row["from"], row["to"])


def lanes(roster):
    size = 1 + len(BREAKS)
    return [roster[at:at + size] for at in range(0, len(roster), size)]


def count_speakers(roster):
    speakers = [dict.fromkeys(GROUPS, 0) for _ in range(96)]
    for shift, *breaks in lanes(roster):
        groups = [group for group in GROUPS if set(group) & set(shift["languages"].split())]
        for quarter in set(time_of(shift)).difference(*map(time_of, breaks)):
            for group in groups:
                speakers[quarter][group] += 1
    return speakers


def minutes_short(speakers, needs):
    return 15 * sum(
        max(0, *(sum(need[line] for line in group) - present[group] for group in GROUPS))
        for need, present in zip(needs, speakers)
    )


def check_move(old, new, shift, others):
    assert {**old, "from": new["from"], "to": new["to"]} == new
    was, now, worked = time_of(old), time_of(new), time_of(shift)
    assert len(now) == len(was) and set(now) <= set(worked)

    is_meal = new["activity"] in ("meal", "rest")
    if new["window_from"]:
        assert set(now) <= set(quarters(new["window_from"], new["window_to"]))
    else:
        assert abs(now.start - was.start) <= 6
        assert not is_meal or set(now) <= set(worked[4:-4])

    for other in others:
        gap = max(time_of(other).start - now.stop, now.start - time_of(other).stop)
        assert gap >= (4 if is_meal and other["activity"] in ("meal", "rest") else 0)


def check_proposal(screen, before, after, needs):
    moves = 0
    for (shift, *old_breaks), (new_shift, *new_breaks) in zip(lanes(before), lanes(after), strict=True):
        assert new_shift == shift
        for old, new in zip(old_breaks, new_breaks, strict=True):
            if new != old:
                moves += 1
                check_move(old, new, shift, [other for other in new_breaks if other is not new])

    had, has = count_speakers(before), count_speakers(after)
    for quarter, need in enumerate(needs):
        for line in LINES:
            assert has[quarter][line,] or not (need[line] and had[quarter][line,])

    was, left = minutes_short(had, needs), minutes_short(has, needs)
    heading = f"Move {moves} breaks: short by {left} agent-minutes, down from {was}."
    assert left < was and heading.encode() in screen, (heading, screen)


for agents, shift_length, has_wide_windows, seconds in [
    (200, 36, False, 2),
    (2000, 36, False, 60),
    (2000, 92, True, 60),
]:
    needs = write_files(agents, shift_length, has_wide_windows)
    before = read_roster()
    with open_screen() as press:
        # Only the cells that change are sent, unless Ctrl-L has the whole screen drawn.
        screen = press(b"a\x0c", b"without", seconds)
        press(b"\r", b"Moved")
        check_proposal(screen, before, read_roster(), needs)
        press(b"\x0cr", b"Loaded")
        reverse_rows()
        press(b"r\x0c", f"Agent {agents - 1}".encode())
        press(b"\x0cu", b"Put back")
    assert read_roster() == before[::-1]
