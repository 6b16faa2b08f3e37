#!/usr/bin/env python3
"""Reads the built program's posters as a person would, by where their shapes and names are, and
compares what they show with the pairings that a plain count of the recipes gives."""
import itertools
import os
import random
import re
import subprocess
import xml.etree.ElementTree as xml
from collections import Counter

CELL = 22


def numbers(text):
    return [float(number) for number in re.findall(r"-?[\d.]+", text)]


def with_class(element, name):
    return element.findall(f".//*[@class='{name}']")


def only(items):
    assert len(items) == 1, f"expected exactly one of {items}"
    return items[0]


class Block:
    """A grid or a tag."""

    def __init__(self, element):
        frame = element.find("{*}rect")
        self.element = element
        self.left, self.top = numbers(element.get("transform"))
        self.right = self.left + float(frame.get("width"))
        self.bottom = self.top + float(frame.get("height"))
        self.is_tag = element.get("class") == "tag"
        labels = element.findall("{*}text") if self.is_tag else with_class(element, "row")
        self.names = [label.text for label in labels]

    def name_at(self, axis, offset):
        if self.is_tag:
            return only(self.names)
        # A column's name is rotated, so its y runs across the page.
        labels = with_class(self.element, axis)
        return only([each.text for each in labels if abs(float(each.get("y")) - offset) < CELL / 4])

    def names_met_at(self, x, y):
        if x in (self.left, self.right) and self.top < y < self.bottom:
            return [self.name_at("row", y - self.top)]
        if y in (self.top, self.bottom) and self.left < x < self.right:
            return [self.name_at("column", x - self.left)]
        return []

    def overlaps(self, left, top, right, bottom):
        return (self.left + 0.01 < right and left < self.right - 0.01
                and self.top + 0.01 < bottom and top < self.bottom - 0.01)


def count_in_tooltip(element, pair):
    names, count = element.find("{*}title").text.rsplit(": ", 1)
    assert sorted(names.split(" + ")) == sorted(pair)
    return int(count.split()[0].replace(",", ""))


def read_grid(grid, density):
    assert grid.right - grid.left == grid.bottom - grid.top, "a grid isn't square"
    shown = []
    for group in with_class(grid.element, "cells"):
        cell, mirrored = [
            (grid.name_at("row", float(rect.get("y")) + CELL / 2),
             grid.name_at("column", float(rect.get("x")) + CELL / 2))
            for rect in group.findall("{*}rect")]
        assert cell == mirrored[::-1]
        count = count_in_tooltip(group, cell)
        printed = [int(each.text) for each in group.findall("{*}text")]
        assert printed == ([count, count] if count < 1000 else [])
        shown.append((tuple(sorted(cell)), count))

    possible = len(list(itertools.combinations(grid.names, 2)))
    assert 100 * len(shown) >= density * possible, f"{grid.names} is too sparse"
    return shown


def points_along(path):
    values = numbers(path.get("d"))
    points = [complex(x, y) for x, y in zip(values[::2], values[1::2])]
    for at in range(0, len(points) - 1, 3):
        a, b, c, d = points[at:at + 4]
        for step in range(17):
            t = step / 16
            point = (1 - t)**3 * a + 3 * (1 - t)**2 * t * b + 3 * (1 - t) * t**2 * c + t**3 * d
            yield point.real, point.imag


def read_curve(path, blocks, is_on_page):
    points = list(points_along(path))
    xs, ys = zip(*points)
    assert is_on_page(min(xs), min(ys)) and is_on_page(max(xs), max(ys))
    for block in blocks:
        if block.overlaps(min(xs), min(ys), max(xs), max(ys)):
            assert not any(block.overlaps(x, y, x, y) for x, y in points), "a curve enters a block"

    pair = [only([name for block in blocks for name in block.names_met_at(*end)])
            for end in (points[0], points[-1])]
    return tuple(sorted(pair)), count_in_tooltip(path, pair)


def read_poster(svg, density):
    page = xml.fromstring(svg)
    shift_x, shift_y = numbers(only(with_class(page, "figure")).get("transform"))

    def is_on_page(x, y):
        return 0 < x + shift_x < int(page.get("width")) and 0 < y + shift_y < int(page.get("height"))

    grids = [Block(each) for each in with_class(page, "grid")]
    blocks = grids + [Block(each) for each in with_class(page, "tag")]
    names = [name for block in blocks for name in block.names]
    assert len(names) == len(set(names)), "an ingredient is drawn twice"
    for block in blocks:
        assert is_on_page(block.left, block.top) and is_on_page(block.right, block.bottom)
    for one, other in itertools.combinations(blocks, 2):
        assert not one.overlaps(other.left, other.top, other.right, other.bottom)

    cells = [pairing for grid in grids for pairing in read_grid(grid, density)]
    return cells, [read_curve(path, blocks, is_on_page) for path in with_class(page, "curve")]


def qualifying(recipes, together, overlap):
    lists = [sorted({name.lower() for name in recipe}) for recipe in recipes]
    uses = Counter(name for names in lists for name in names)
    pairs = Counter(pair for names in lists for pair in itertools.combinations(names, 2))
    return [((a, b), both) for (a, b), both in pairs.items()
            if both >= together and 100 * both >= overlap * (uses[a] + uses[b] - both)]


def check(recipes, together, overlap, density):
    """Returns how many pairings were cells, and how many were curves."""
    text = "".join(f"A dish: {', '.join(recipe)}\n" for recipe in recipes)
    options = [f"--together={together}", f"--overlap={overlap}", f"--density={density}"]
    run = subprocess.run([os.environ["PROGRAM"], *options], input=text.encode(), capture_output=True)
    assert run.returncode == 0, run.stderr
    cells, curves = read_poster(run.stdout, density)
    assert sorted(cells + curves) == sorted(qualifying(recipes, together, overlap)), options
    return Counter(cells=len(cells), curves=len(curves))


def made_up_recipes(rng, count, cuisines):
    """Each mostly keeps to one cuisine's eight ingredients, and often repeats some."""
    recipes = []
    for _ in range(count):
        first = 8 * rng.randrange(cuisines)
        own = [f"item {first + rng.randrange(8)}" for _ in range(rng.randint(1, 7))]
        borrowed = (first + rng.choice([9, 20, 43])) % (8 * cuisines)
        recipes.append(own + [f"Item {borrowed}", f"ITEM {rng.randrange(8 * cuisines)}"])
    return recipes


def main():
    rng = random.Random(1)
    seen = Counter()
    for density in [0, 30, 50, 60, 75, 100] * 3:
        recipes = made_up_recipes(rng, rng.randint(5, 80), rng.randint(1, 6))
        seen += check(recipes, rng.randint(1, 3), rng.choice([0, 15, 30]), density)
    assert seen["cells"] > 200 and seen["curves"] > 200, seen

    odd_names = ["</text>", "m&m's", '"jam"', "豆腐", "crème", "🌶", "]]>", "w" * 300]
    check([odd_names, ["豆腐", "<svg>"]], 1, 0, 60)
    check([], 1, 0, 60)

    large = check(made_up_recipes(rng, 100_000, 250), 3, 5, 60)
    assert large["cells"] > 5000 and large["curves"] > 1000, large


if __name__ == "__main__":
    main()
