#!/usr/bin/env python3
# Runs the built program, $PROGRAM, on machines that a friend might build to be hard puzzles.
import os
import subprocess
import sys
from itertools import combinations

PATIENCE = 20  # seconds for one run; the slowest needs about a tenth of that


def every_set(size):
    return [frozenset(units) for units in combinations(range(8), size)]


def name(units):
    return "i" + "".join(map(str, sorted(units)))


def names(sets):
    return " ".join(map(name, sets))


def run(width, sets, options, typed=""):
    lines = [f"{name(units)} 1 {' '.join(map(str, sorted(units)))}\n" for units in sets]
    with open("machine", "w") as file:
        file.writelines([f"width {width}\n"] + lines)

    command = [os.environ["PROGRAM"], "machine"] + options.split()
    try:
        return subprocess.run(
            command, input=typed, stdout=subprocess.PIPE, text=True, check=True, timeout=PATIENCE
        ).stdout
    except subprocess.TimeoutExpired:
        sys.exit(f"no answer in {PATIENCE} s, at width {width}, on: {names(sets)}")


def expect_answers(width, sets, typed, answers):
    printed = run(width, sets, "--practice --guess machine", typed).splitlines()
    assert printed[2:] == answers, printed


# Fourteen sets of four units, no two sharing more than two, and every set of five.
fours = [frozenset((a, b, c, d)) for a, b, c, d in combinations(range(8), 4) if a ^ b ^ c ^ d == 0]
fives = every_set(5)
assert "IN DOUBT: more than 1000 layouts" in run(6, fours + fives, "--seed 1")
expect_answers(6, fours + fives, "hint i0123", [
    "i0123 has a delay of 1, and can run on 4 units.",
    f"It competes with: {names(fives)}",
    f"It may also compete with: {names(fours[1:])}",
])

# Twelve of those fours, and just the fives that contain one.
twelve = fours[:12] + [five for five in fives if any(four < five for four in fours[:12])]
expect_answers(6, twelve, "guess", [
    "Fits, as one of more than 1000 layouts that no program tells apart.",
])

# Eight sets of three units, no two sharing more than one, and every set of four.
threes = [frozenset((unit + step) % 8 for step in (0, 1, 3)) for unit in range(8)]
others = threes[1:] + every_set(4)
expect_answers(5, threes + every_set(4), "hint i013", [
    "i013 has a delay of 1, and can run on 3 units.",
    "It competes with: i0123 i0134 i0135 i0136 i0137",
    f"It may also compete with: {names(units for units in others if not threes[0] < units)}",
])
