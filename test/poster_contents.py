#!/usr/bin/env python3
"""Checks that the built program's posters show the right pairings, counts, heading and key, and
that nothing on them is hidden."""
import random
import sys
from collections import Counter

sys.dont_write_bytecode = True
from helpers.posters import Limits, check_poster, draw
from helpers.samples import ODD_NAMES, made_up_recipes


def checked_figure(recipes, together=1, overlap=0, density=60):
    limits = Limits(together, overlap, density)
    return check_poster(draw(recipes, limits), recipes, limits)


def main():
    rng = random.Random(1)
    seen = Counter()
    for density in [0, 30, 50, 60, 75, 100] * 3:
        recipes = made_up_recipes(rng, rng.randint(5, 80), rng.randint(1, 6))
        figure = checked_figure(recipes, rng.randint(1, 3), rng.choice([0, 15, 30]), density)
        seen.update(cells=len(figure.cells), curves=len(figure.curves))
    assert seen["cells"] > 200 and seen["curves"] > 200, seen

    checked_figure([ODD_NAMES, ["豆腐", "<svg>"]])
    checked_figure([])

    # A ring has 4 of its 6 pairings, which is rounded down to 66%.
    assert len(checked_figure([["a", "b"], ["b", "c"], ["c", "d"], ["d", "a"]], density=0).cells) == 4

    # 999 is the last count that's printed in full.
    assert len(checked_figure([["a", "b", "c"]] * 999 + [["a", "b"]]).cells) == 3
    assert len(checked_figure([["a", "b", "c"]] * 1599 + [["a", "b"]] * 11_301).cells) == 3

    # With no pairings, the key's cell has --together, so it can show any count.
    for power in range(1, 19):
        for count in (10**power - 1, 10**power, rng.randrange(10**power)):
            checked_figure([], together=max(count, 1))

    # Only curves crowd a poster, however many cells it has.
    assert len(checked_figure([[f"item {n}" for n in range(50)]]).cells) > 1000

    large = checked_figure(made_up_recipes(rng, 100_000, 250), together=3, overlap=5)
    assert len(large.cells) > 5000 and len(large.curves) > 1000, (len(large.cells), len(large.curves))


if __name__ == "__main__":
    main()
