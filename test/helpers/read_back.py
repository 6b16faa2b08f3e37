"""Reads a poster as a person would, by where its shapes and names are, and checks its geometry."""
import itertools
import re
from collections import namedtuple

CELL = 22
MARGIN = 5  # This is room for a dot, a wide stroke or a letter's tail.


def numbers(text):
    return [float(number) for number in re.findall(r"-?[\d.]+", text)]


def with_class(element, name):
    return element.findall(f".//*[@class='{name}']")


def only(items):
    assert len(items) == 1, f"expected exactly one of {items}"
    return items[0]


class Block:
    """A grid or a tag."""

    def __init__(self, element):
        frame = element.find("{*}rect")
        self.element = element
        self.left, self.top = numbers(element.get("transform"))
        self.right = self.left + float(frame.get("width"))
        self.bottom = self.top + float(frame.get("height"))
        self.is_tag = element.get("class") == "tag"
        labels = element.findall("{*}text") if self.is_tag else with_class(element, "row")
        self.names = [label.text for label in labels]

    def name_at(self, axis, offset):
        if self.is_tag:
            return only(self.names)
        # A column's name is rotated, so its y runs across the page.
        labels = with_class(self.element, axis)
        return only([each.text for each in labels if abs(float(each.get("y")) - offset) < CELL / 4])

    def names_met_at(self, x, y):
        if x in (self.left, self.right) and self.top < y < self.bottom:
            return [self.name_at("row", y - self.top)]
        if y in (self.top, self.bottom) and self.left < x < self.right:
            return [self.name_at("column", x - self.left)]
        return []

    def overlaps(self, left, top, right, bottom):
        return (self.left + 0.01 < right and left < self.right - 0.01
                and self.top + 0.01 < bottom and top < self.bottom - 0.01)


def count_in_tooltip(element, pair):
    names, count = element.find("{*}title").text.rsplit(": ", 1)
    assert sorted(names.split(" + ")) == sorted(pair)
    return int(count.split()[0].replace(",", ""))


def as_printed(count):
    """From 1,000, a cell has thousands or millions, rounded down, with one decimal below ten."""
    if count < 1000:
        return str(count)
    digits, (zeros, letter) = str(count), (3, "k") if count < 1_000_000 else (6, "M")
    whole = digits[:-zeros]
    return f"{whole}.{digits[1]}{letter}" if len(whole) == 1 else whole + letter


def read_grid(grid, density):
    assert grid.right - grid.left == grid.bottom - grid.top, "a grid isn't square"
    assert len(grid.names) >= 3
    shown = []
    for group in with_class(grid.element, "cells"):
        cell, mirrored = [
            (grid.name_at("row", float(rect.get("y")) + CELL / 2),
             grid.name_at("column", float(rect.get("x")) + CELL / 2))
            for rect in group.findall("{*}rect")]
        assert cell == mirrored[::-1]
        count = count_in_tooltip(group, cell)
        printed = [each.text for each in group.findall("{*}text")]
        assert printed == [as_printed(count)] * 2, (count, printed)
        shown.append((tuple(sorted(cell)), count))

    possible = len(list(itertools.combinations(grid.names, 2)))
    assert 100 * len(shown) >= density * possible, f"{grid.names} is too sparse"
    corner = [each.text for each in only(with_class(grid.element, "corner"))]
    assert corner == [f"{100 * len(shown) // possible}%", f"{len(shown)} of {possible}"], corner
    return shown


def bounds(points):
    xs, ys = [point.real for point in points], [point.imag for point in points]
    return min(xs), min(ys), max(xs), max(ys)


def enters(piece, block):
    """Halves a Bézier curve until it's clear or tiny, since samples could step over a tag."""
    left, top, right, bottom = bounds(piece)
    if not block.overlaps(left, top, right, bottom):
        return False
    if max(right - left, bottom - top) < 0.1:
        return True
    return any(enters([a, (a + b) / 2, (a + 2 * b + c) / 4, (a + 3 * b + 3 * c + d) / 8], block)
               for a, b, c, d in (piece, piece[::-1]))


def control_points(path):
    values = numbers(path.get("d"))
    return [complex(x, y) for x, y in zip(values[::2], values[1::2])]


def read_curve(path, blocks, room):
    points = control_points(path)
    around = bounds(points)
    assert room.holds(*around), "a curve leaves the figure"
    for block in blocks:
        if block.overlaps(*around):
            for at in range(0, len(points) - 1, 3):
                assert not enters(points[at:at + 4], block), "a curve enters a block"

    pair = [only([name for block in blocks for name in block.names_met_at(end.real, end.imag)])
            for end in (points[0], points[-1])]
    return tuple(sorted(pair)), count_in_tooltip(path, pair)


class Room:
    """The part of the page between the line under the heading and the line over the key."""

    def __init__(self, page):
        self.shift_x, self.shift_y = numbers(only(with_class(page, "figure")).get("transform"))
        self.width = int(page.get("width"))
        _, self.top, _, _, self.bottom, _ = numbers(only(page.findall("{*}path")).get("d"))
        assert all(float(line.get("y")) + MARGIN < self.top for line in page.findall("{*}text"))
        _, key_top = numbers(only(with_class(page, "key")).get("transform"))
        assert self.bottom + MARGIN < key_top < int(page.get("height"))

    def holds(self, left, top, right, bottom):
        return (MARGIN < left + self.shift_x and right + self.shift_x < self.width - MARGIN
                and self.top + MARGIN < top + self.shift_y
                and bottom + self.shift_y < self.bottom - MARGIN)


Figure = namedtuple("Figure", "grids names cells curves")


def read_figure(page, density):
    room = Room(page)
    grids = [Block(each) for each in with_class(page, "grid")]
    blocks = grids + [Block(each) for each in with_class(page, "tag")]
    for block in blocks:
        assert room.holds(block.left, block.top, block.right, block.bottom), "a block leaves the figure"
    for one, other in itertools.combinations(blocks, 2):
        assert not one.overlaps(other.left, other.top, other.right, other.bottom)

    paths = with_class(page, "curve")
    dots = {complex(float(dot.get("cx")), float(dot.get("cy"))) for dot in page.findall(".//{*}circle")}
    assert dots == {control_points(path)[end] for path in paths for end in (0, -1)}
    return Figure(grids,
                  names=[name for block in blocks for name in block.names],
                  cells=[pairing for grid in grids for pairing in read_grid(grid, density)],
                  curves=[read_curve(path, blocks, room) for path in paths])
