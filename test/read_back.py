#!/usr/bin/env python3
"""Reads the built program's posters as a person would, by where their shapes and names are, and
compares what they show with the pairings that a plain count of the recipes gives."""
import itertools
import os
import random
import re
import subprocess
import xml.etree.ElementTree as xml
from collections import Counter, namedtuple

CELL = 22
MARGIN = 5  # This is room for a dot, a wide stroke or a letter's tail.


def numbers(text):
    return [float(number) for number in re.findall(r"-?[\d.]+", text)]


def with_class(element, name):
    return element.findall(f".//*[@class='{name}']")


def only(items):
    assert len(items) == 1, f"expected exactly one of {items}"
    return items[0]


class Block:
    """A grid or a tag."""

    def __init__(self, element):
        frame = element.find("{*}rect")
        self.element = element
        self.left, self.top = numbers(element.get("transform"))
        self.right = self.left + float(frame.get("width"))
        self.bottom = self.top + float(frame.get("height"))
        self.is_tag = element.get("class") == "tag"
        labels = element.findall("{*}text") if self.is_tag else with_class(element, "row")
        self.names = [label.text for label in labels]

    def name_at(self, axis, offset):
        if self.is_tag:
            return only(self.names)
        # A column's name is rotated, so its y runs across the page.
        labels = with_class(self.element, axis)
        return only([each.text for each in labels if abs(float(each.get("y")) - offset) < CELL / 4])

    def names_met_at(self, x, y):
        if x in (self.left, self.right) and self.top < y < self.bottom:
            return [self.name_at("row", y - self.top)]
        if y in (self.top, self.bottom) and self.left < x < self.right:
            return [self.name_at("column", x - self.left)]
        return []

    def overlaps(self, left, top, right, bottom):
        return (self.left + 0.01 < right and left < self.right - 0.01
                and self.top + 0.01 < bottom and top < self.bottom - 0.01)


def count_in_tooltip(element, pair):
    names, count = element.find("{*}title").text.rsplit(": ", 1)
    assert sorted(names.split(" + ")) == sorted(pair)
    return int(count.split()[0].replace(",", ""))


def as_printed(count):
    """From 1,000, a cell has thousands or millions, rounded down, with one decimal below ten."""
    if count < 1000:
        return str(count)
    digits, (zeros, letter) = str(count), (3, "k") if count < 1_000_000 else (6, "M")
    whole = digits[:-zeros]
    return f"{whole}.{digits[1]}{letter}" if len(whole) == 1 else whole + letter


def read_grid(grid, density):
    assert grid.right - grid.left == grid.bottom - grid.top, "a grid isn't square"
    assert len(grid.names) >= 3
    shown = []
    for group in with_class(grid.element, "cells"):
        cell, mirrored = [
            (grid.name_at("row", float(rect.get("y")) + CELL / 2),
             grid.name_at("column", float(rect.get("x")) + CELL / 2))
            for rect in group.findall("{*}rect")]
        assert cell == mirrored[::-1]
        count = count_in_tooltip(group, cell)
        printed = [each.text for each in group.findall("{*}text")]
        assert printed == [as_printed(count)] * 2, (count, printed)
        shown.append((tuple(sorted(cell)), count))

    possible = len(list(itertools.combinations(grid.names, 2)))
    assert 100 * len(shown) >= density * possible, f"{grid.names} is too sparse"
    corner = [each.text for each in only(with_class(grid.element, "corner"))]
    assert corner == [f"{100 * len(shown) // possible}%", f"{len(shown)} of {possible}"], corner
    return shown


def bounds(points):
    xs, ys = [point.real for point in points], [point.imag for point in points]
    return min(xs), min(ys), max(xs), max(ys)


def enters(piece, block):
    """Halves a Bézier curve until it's clear or tiny, since samples could step over a tag."""
    left, top, right, bottom = bounds(piece)
    if not block.overlaps(left, top, right, bottom):
        return False
    if max(right - left, bottom - top) < 0.1:
        return True
    return any(enters([a, (a + b) / 2, (a + 2 * b + c) / 4, (a + 3 * b + 3 * c + d) / 8], block)
               for a, b, c, d in (piece, piece[::-1]))


def control_points(path):
    values = numbers(path.get("d"))
    return [complex(x, y) for x, y in zip(values[::2], values[1::2])]


def read_curve(path, blocks, room):
    points = control_points(path)
    around = bounds(points)
    assert room.holds(*around), "a curve leaves the figure"
    for block in blocks:
        if block.overlaps(*around):
            for at in range(0, len(points) - 1, 3):
                assert not enters(points[at:at + 4], block), "a curve enters a block"

    pair = [only([name for block in blocks for name in block.names_met_at(end.real, end.imag)])
            for end in (points[0], points[-1])]
    return tuple(sorted(pair)), count_in_tooltip(path, pair)


class Room:
    """The part of the page between the line under the heading and the line over the key."""

    def __init__(self, page):
        self.shift_x, self.shift_y = numbers(only(with_class(page, "figure")).get("transform"))
        self.width = int(page.get("width"))
        _, self.top, _, _, self.bottom, _ = numbers(only(page.findall("{*}path")).get("d"))
        assert all(float(line.get("y")) + MARGIN < self.top for line in page.findall("{*}text"))
        _, key_top = numbers(only(with_class(page, "key")).get("transform"))
        assert self.bottom + MARGIN < key_top < int(page.get("height"))

    def holds(self, left, top, right, bottom):
        return (MARGIN < left + self.shift_x and right + self.shift_x < self.width - MARGIN
                and self.top + MARGIN < top + self.shift_y
                and bottom + self.shift_y < self.bottom - MARGIN)


Figure = namedtuple("Figure", "grids names cells curves")


def read_figure(page, density):
    room = Room(page)
    grids = [Block(each) for each in with_class(page, "grid")]
    blocks = grids + [Block(each) for each in with_class(page, "tag")]
    for block in blocks:
        assert room.holds(block.left, block.top, block.right, block.bottom), "a block leaves the figure"
    for one, other in itertools.combinations(blocks, 2):
        assert not one.overlaps(other.left, other.top, other.right, other.bottom)

    paths = with_class(page, "curve")
    dots = {complex(float(dot.get("cx")), float(dot.get("cy"))) for dot in page.findall(".//{*}circle")}
    assert dots == {control_points(path)[end] for path in paths for end in (0, -1)}
    return Figure(grids,
                  names=[name for block in blocks for name in block.names],
                  cells=[pairing for grid in grids for pairing in read_grid(grid, density)],
                  curves=[read_curve(path, blocks, room) for path in paths])


def counted(count, noun):
    return f"{count:,} {noun}{'' if count == 1 else 's'}"


def check_heading(page, figure, recipes):
    ingredients = {name.lower() for recipe in recipes for name in recipe}
    _, summary = page.findall("{*}text")
    assert summary.text.split(" · ") == [
        counted(len(recipes), "recipe"),
        f"{len(figure.names):,} of {counted(len(ingredients), 'ingredient')} paired",
        f"{counted(len(figure.cells), 'pairing')} in {counted(len(figure.grids), 'grid')}",
        counted(len(figure.curves), "curve"),
    ], summary.text


def check_key(page, together, overlap, density):
    key = "".join(only(with_class(page, "key")).itertext())
    share = f", and at least {overlap}% of the recipes that use either one" if overlap else ""
    assert f"if they share at least {counted(together, 'recipe')}{share}." in key, key
    assert f"Each grid has at least {density}% of its possible pairings" in key, key


def check_scale(page, fewest):
    """Each of the key's cells has a count, and the first is the weakest pairing's."""
    key = only(with_class(page, "key"))
    printed = [each.text for each in key.findall("{*}text[@text-anchor='middle']")]
    assert len(printed) == len(key.findall("{*}rect")), printed
    assert printed[0] == as_printed(fewest), (fewest, printed)


def check_message(stderr, figure):
    advice = "pairing-blocks: {}, so try a {} --together or --overlap\n"
    expected = ""
    if not figure.names:
        expected = advice.format("no pair qualifies", "lower")
    elif len(figure.curves) > 1000:
        crowded = f"{len(figure.curves):,} curves will be crowded and slow to draw"
        expected = advice.format(crowded, "higher")
    assert stderr == expected, f"expected {expected!r}, but got {stderr!r}"


def qualifying(recipes, together, overlap):
    lists = [sorted({name.lower() for name in recipe}) for recipe in recipes]
    uses = Counter(name for names in lists for name in names)
    pairs = Counter(pair for names in lists for pair in itertools.combinations(names, 2))
    return [((a, b), both) for (a, b), both in pairs.items()
            if both >= together and 100 * both >= overlap * (uses[a] + uses[b] - both)]


def can_be_met(grids, pairings, density):
    pairs = {pair for pair, _ in pairings}
    paired = {name for pair in pairs for name in pair}
    named = [name for grid in grids for name in set(grid)]
    possible = [list(itertools.combinations(sorted(set(grid)), 2)) for grid in grids]
    return (all(len(set(grid)) >= 3 for grid in grids)
            and len(named) == len(set(named))
            and paired.issuperset(named)
            and all(100 * len(pairs.intersection(each)) >= density * len(each) for each in possible))


def check(recipes, together, overlap, density, typed=None, naming=(), grids=()):
    """Returns how many pairings were cells, and how many were curves, or that `grids` were refused.
    If the program is given `typed` and the options in `naming`, then `recipes` is what it should
    make of them."""
    text = "".join(f"A dish: {', '.join(recipe)}\n" for recipe in typed or recipes)
    options = [f"--together={together}", f"--overlap={overlap}", f"--density={density}", *naming]
    options += [f"--grid={', '.join(grid)}" for grid in grids]
    run = subprocess.run([os.environ["PROGRAM"], *options], input=text.encode(), capture_output=True)
    expected = qualifying(recipes, together, overlap)
    if not can_be_met(grids, expected, density):
        assert (run.returncode, run.stdout) == (2, b""), options
        assert only(run.stderr.splitlines()).startswith(b"pairing-blocks: --grid: "), run.stderr
        return Counter(refused=1)

    assert run.returncode == 0, run.stderr
    page = xml.fromstring(run.stdout)
    figure = read_figure(page, density)
    for grid in grids:
        assert set(grid) in [set(drawn.names) for drawn in figure.grids], options
    assert sorted(figure.cells + figure.curves) == sorted(expected), options
    assert sorted(figure.names) == sorted({name for pair, _ in expected for name in pair}), options
    check_heading(page, figure, recipes)
    check_key(page, together, overlap, density)
    check_scale(page, min((count for _, count in expected), default=together))
    check_message(run.stderr.decode(), figure)
    return Counter(cells=len(figure.cells), curves=len(figure.curves))


def made_up_recipes(rng, count, cuisines):
    """Each mostly keeps to one cuisine's eight ingredients, and often repeats some."""
    recipes = []
    for _ in range(count):
        first = 8 * rng.randrange(cuisines)
        own = [f"item {first + rng.randrange(8)}" for _ in range(rng.randint(1, 7))]
        borrowed = (first + rng.choice([9, 20, 43])) % (8 * cuisines)
        recipes.append(own + [f"Item {borrowed}", f"ITEM {rng.randrange(8 * cuisines)}"])
    return recipes


def made_up_grid(rng, cuisines):
    """It mostly keeps to one cuisine, and may repeat a name or have one that's in no recipe."""
    first = 8 * rng.randrange(cuisines)
    own = [f"item {first + n}" for n in rng.sample(range(8), rng.choice([2, 3, 3, 3, 4, 5]))]
    return own + [f"item {rng.randrange(8 * cuisines + 1)}" for _ in range(rng.randrange(2))]


def check_chosen_grids():
    rng = random.Random(2)
    refusals = []
    for density in [0, 30, 50, 60, 75, 100] * 25:
        cuisines = rng.randint(1, 3)
        recipes = made_up_recipes(rng, rng.randint(5, 40), cuisines)
        grids = [made_up_grid(rng, cuisines) for _ in range(rng.randint(1, cuisines))]
        seen = check(recipes, rng.randint(1, 2), rng.choice([0, 15, 30]), density, grids=grids)
        refusals.append(seen["refused"])
    assert refusals.count(0) > 40 and refusals.count(1) > 40, Counter(refusals)


def main():
    rng = random.Random(1)
    seen = Counter()
    for density in [0, 30, 50, 60, 75, 100] * 3:
        recipes = made_up_recipes(rng, rng.randint(5, 80), rng.randint(1, 6))
        seen += check(recipes, rng.randint(1, 3), rng.choice([0, 15, 30]), density)
    assert seen["cells"] > 200 and seen["curves"] > 200, seen

    check_chosen_grids()

    odd_names = ["</text>", "m&m's", '"jam"', "豆腐", "crème", "🌶", "]]>", "w" * 300]
    check([odd_names, ["豆腐", "<svg>"]], 1, 0, 60)
    assert check([odd_names], 1, 0, 60, grids=[odd_names[:4], odd_names[4:]])["cells"] == 12
    check([], 1, 0, 60)

    # A ring has 4 of its 6 pairings, which is rounded down to 66%.
    assert check([["a", "b"], ["b", "c"], ["c", "d"], ["d", "a"]], 1, 0, 0)["cells"] == 4

    # 999 is the last count that's printed in full.
    assert check([["a", "b", "c"]] * 999 + [["a", "b"]], 1, 0, 60)["cells"] == 3
    assert check([["a", "b", "c"]] * 1599 + [["a", "b"]] * 11_301, 1, 0, 60)["cells"] == 3

    # With no pairings, the key's cell has --together, so it can show any count.
    for power in range(1, 19):
        for count in (10**power - 1, 10**power, rng.randrange(10**power)):
            check([], max(count, 1), 0, 60)

    # Only curves crowd a poster, however many cells it has.
    assert check([[f"item {n}" for n in range(50)]], 1, 0, 60)["cells"] > 1000

    large = check(made_up_recipes(rng, 100_000, 250), 3, 5, 60)
    assert large["cells"] > 5000 and large["curves"] > 1000, large


if __name__ == "__main__":
    main()
