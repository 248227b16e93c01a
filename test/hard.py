#!/usr/bin/env python3
# Runs the built program, $PROGRAM, on machines that a friend might build to be hard puzzles.
import os
import random
import subprocess
import sys
from itertools import combinations

PATIENCE = 20  # seconds for one run; the slowest needs about a tenth of that


def every_set(size):
    return [frozenset(units) for units in combinations(range(8), size)]


def name(units):
    return "i" + "".join(map(str, sorted(units)))


def names(sets):
    return " ".join(map(name, sets))


def run(width, sets, options, typed=""):
    lines = [f"{name(units)} 1 {' '.join(map(str, sorted(units)))}\n" for units in sets]
    with open("machine", "w") as file:
        file.writelines([f"width {width}\n"] + lines)

    command = [os.environ["PROGRAM"], "machine"] + options.split()
    try:
        return subprocess.run(
            command, input=typed, stdout=subprocess.PIPE, text=True, check=True, timeout=PATIENCE
        ).stdout
    except subprocess.TimeoutExpired:
        sys.exit(f"no answer in {PATIENCE} s, at width {width}, on: {names(sets)}")


def expect_answers(width, sets, typed, answers):
    printed = run(width, sets, "--practice --guess machine", typed).splitlines()
    assert printed[2:] == answers, printed


# Fourteen sets of four units, no two sharing more than two, and every set of five.
fours = [frozenset((a, b, c, d)) for a, b, c, d in combinations(range(8), 4) if a ^ b ^ c ^ d == 0]
fives = every_set(5)
assert "IN DOUBT: more than 1000 layouts" in run(6, fours + fives, "--seed 1")
expect_answers(6, fours + fives, "hint i0123", [
    "i0123 has a delay of 1, and can run on 4 units.",
    f"It competes with: {names(fives)}",
    f"It may also compete with: {names(fours[1:])}",
])

# Twelve of those fours, and just the fives that contain one.
twelve = fours[:12] + [five for five in fives if any(four < five for four in fours[:12])]
expect_answers(6, twelve, "guess", [
    "Fits, as one of more than 1000 layouts that no program tells apart.",
])

# Eight sets of three units, no two sharing more than one, and every set of four.
threes = [frozenset((unit + step) % 8 for step in (0, 1, 3)) for unit in range(8)]
others = threes[1:] + every_set(4)
expect_answers(5, threes + every_set(4), "hint i013", [
    "i013 has a delay of 1, and can run on 3 units.",
    "It competes with: i0123 i0134 i0135 i0136 i0137",
    f"It may also compete with: {names(units for units in others if not threes[0] < units)}",
])


# As many sets of `width - 2` units as a few tries can fit in, if each may be close to only
# `max_close` others. Two are close if they don't fill the width together.
def draw_crowd(rng, width, max_close):
    def is_spread(sets):
        return all(sum(len(one | other) < width for other in sets) <= 1 + max_close for one in sets)

    def try_once():
        candidates, crowd = every_set(width - 2), []
        rng.shuffle(candidates)
        for units in candidates:
            if is_spread(crowd + [units]):
                crowd.append(units)
        return crowd

    return max((try_once() for _ in range(30)), key=len)


# A crowd that's full or nearly so, and sets of one more unit, with the lines in any order.
def draw_puzzle(rng, width):
    takes_fours = width == 6 and rng.random() < 0.3
    crowd = fours if takes_fours else draw_crowd(rng, width, max_close=rng.choice([0, 1]))
    crowd = rng.sample(crowd, max(len(crowd) - rng.choice([0, 0, 1, 2]), 1))
    larger = every_set(width - 1)
    sets = crowd + rng.choice([
        larger,
        [units for units in larger if any(inner < units for inner in crowd)],
        rng.sample(larger, rng.randrange(len(larger))),
    ])
    rng.shuffle(sets)
    return sets


def expect_true_table(report, sets):
    rows = report.split("\nWho competes\n")[1].split("\n\n")[1].splitlines()[1:]
    assert len(rows) == len(sets), rows
    for one, row in zip(sets, rows):
        others = [other for other in sets if other != one]
        for other, symbol in zip(others, row.split()[1:]):
            assert symbol in ("?", "X" if one & other else "."), (one, other, symbol)


# Any machine of this kind gets its report in seconds. A hint or a guess waits for the same work.
for seed, width in enumerate([3, 4, 7, 8] * 3 + [5, 6] * 20):
    sets = draw_puzzle(random.Random(seed), width)
    report = run(width, sets, "--seed 1")
    assert "1000 of 1000 fresh" in report, names(sets)
    expect_true_table(report, sets)
