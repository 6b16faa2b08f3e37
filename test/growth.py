#!/usr/bin/env python3
"""Checks that the built program's time grows in step with its recipes, while the poster stays
small. It compares two runs' processor time, so it doesn't depend on the machine's speed or load."""
import itertools
import os
import subprocess
from pathlib import Path

SMALL = 8_000
FACTOR = 16
ALLOWED = 5 * FACTOR  # Work that grows with the square would take 256 times as long.
SHORTEST = 0.03  # Fewer seconds than this can't be measured well.

PESTO = "basil, garlic, pine nuts\n" * 3

SHAPES = {
    "names that are used once": lambda count: [f"{n} g flour, {n} g sugar" for n in range(count)],
    "names that are used often, but alone": lambda count: [f"item {n}" for n in range(count)] * 3,
    "names that only meet salt": lambda count: [f"salt, item {n}" for n in range(count)] * 3,
    "one long recipe": lambda count: [", ".join(f"item {n}" for n in range(count))],
    "one long name": lambda count: ["crème fraîche " * count],
    "deep brackets": lambda count: ["(ripe, 1:2 " * count + ")" * count],
    "a title with many colons": lambda count: ["soup (hot, sour): " * count + "tofu"],
    "many full stops": lambda count: [". " * count + "garlic" + " ." * count],
    "the same recipe many times": lambda count: ["basil, garlic, pine nuts"] * count,
    "many fillers": lambda count: ["2 large " * count + "eggs" + " to taste" * count],
    "nothing but fillers": lambda count: ["5 cups " * count],
    "many cloves": lambda count: ["cloves " * count + "garlic"],
    "plurals": lambda count: [f"no. {n} beans, 1 no. {n} bean" for n in range(count)],
}

# Each has options, and something that has to be printed.
RUNS = [
    ([], "3 pairings in 1 grid · 0 curves"),
    (["--bare", "--pantry", "pantry", "--names"], "\tpine nuts\tpine nuts\n"),
]


def seconds_for(recipes, options, expected):
    text = "\n".join(recipes) + "\n" + PESTO
    own_names = "".join(f"own {n}: item {n}\n" for n in range(len(recipes)))
    Path("pantry").write_text("5 spice, cream of tartar\n" + own_names)
    command = [os.environ["PROGRAM"], *options]
    before = os.times()
    run = subprocess.run(command, input=text.encode(), capture_output=True, check=True)
    after = os.times()
    assert expected in run.stdout.decode()
    return after.children_user - before.children_user


def main():
    too_slow = []
    for (shape, make), (options, expected) in itertools.product(SHAPES.items(), RUNS):
        small, large = (seconds_for(make(count), options, expected) for count in (SMALL, FACTOR * SMALL))
        report = f"{' '.join([shape, *options])}: {small:.2f} s, and {large:.2f} s for {FACTOR} times as many"
        print(report)
        if large > ALLOWED * max(small, SHORTEST):
            too_slow.append(report)
    assert not too_slow, too_slow


if __name__ == "__main__":
    main()
