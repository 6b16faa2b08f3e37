#!/usr/bin/env python3
"""Compares the built program's --grid with a slow model: it draws the grids that can be met, with
exactly their ingredients and the usual pairings, and refuses the others."""
import itertools
import random
import sys
from collections import Counter

sys.dont_write_bytecode = True
from helpers.posters import Limits, check_poster, draw, qualifying
from helpers.read_back import only
from helpers.samples import ODD_NAMES, made_up_recipes


def can_be_met(grids, pairings, density):
    pairs = {pair for pair, _ in pairings}
    paired = {name for pair in pairs for name in pair}
    named = [name for grid in grids for name in set(grid)]
    possible = [list(itertools.combinations(sorted(set(grid)), 2)) for grid in grids]
    return (all(len(set(grid)) >= 3 for grid in grids)
            and len(named) == len(set(named))
            and paired.issuperset(named)
            and all(100 * len(pairs.intersection(each)) >= density * len(each) for each in possible))


def as_options(grids):
    return [f"--grid={', '.join(grid)}" for grid in grids]


def check_drawn(recipes, limits, grids):
    run = draw(recipes, limits, as_options(grids))
    figure = check_poster(run, recipes, limits)
    for grid in grids:
        assert set(grid) in [set(drawn.names) for drawn in figure.grids], run.args
    return figure


def check_refused(recipes, limits, grids):
    run = draw(recipes, limits, as_options(grids))
    assert (run.returncode, run.stdout) == (2, b""), run.args
    assert only(run.stderr.splitlines()).startswith(b"pairing-blocks: --grid: "), run.stderr


def made_up_grid(rng, cuisines):
    """It mostly keeps to one cuisine, and may repeat a name or have one that's in no recipe."""
    first = 8 * rng.randrange(cuisines)
    own = [f"item {first + n}" for n in rng.sample(range(8), rng.choice([2, 3, 3, 3, 4, 5]))]
    return own + [f"item {rng.randrange(8 * cuisines + 1)}" for _ in range(rng.randrange(2))]


def main():
    rng = random.Random(2)
    seen = Counter()
    for density in [0, 30, 50, 60, 75, 100] * 25:
        cuisines = rng.randint(1, 3)
        recipes = made_up_recipes(rng, rng.randint(5, 40), cuisines)
        grids = [made_up_grid(rng, cuisines) for _ in range(rng.randint(1, cuisines))]
        limits = Limits(rng.randint(1, 2), rng.choice([0, 15, 30]), density)
        if can_be_met(grids, qualifying(recipes, limits), density):
            check_drawn(recipes, limits, grids)
            seen["drawn"] += 1
        else:
            check_refused(recipes, limits, grids)
            seen["refused"] += 1
    assert seen["drawn"] > 40 and seen["refused"] > 40, seen

    halves = [ODD_NAMES[:4], ODD_NAMES[4:]]
    assert len(check_drawn([ODD_NAMES], Limits(1, 0, 60), halves).cells) == 12


if __name__ == "__main__":
    main()
