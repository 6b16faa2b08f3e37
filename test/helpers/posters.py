"""Has the built program draw a poster, and compares what that shows with the pairings that a plain
count of the recipes gives."""
import itertools
import os
import subprocess
import xml.etree.ElementTree as xml
from collections import Counter, namedtuple

from .read_back import as_printed, only, read_figure, with_class

Limits = namedtuple("Limits", "together overlap density")


def as_text(recipes):
    return "".join(f"A dish: {', '.join(recipe)}\n" for recipe in recipes)


def draw(recipes, limits, options=()):
    command = [os.environ["PROGRAM"], *(f"--{name}={value}" for name, value in limits._asdict().items())]
    return subprocess.run([*command, *options], input=as_text(recipes).encode(), capture_output=True)


def qualifying(recipes, limits):
    lists = [sorted({name.lower() for name in recipe}) for recipe in recipes]
    uses = Counter(name for names in lists for name in names)
    pairs = Counter(pair for names in lists for pair in itertools.combinations(names, 2))
    return [((a, b), both) for (a, b), both in pairs.items()
            if both >= limits.together and 100 * both >= limits.overlap * (uses[a] + uses[b] - both)]


def counted(count, noun):
    return f"{count:,} {noun}{'' if count == 1 else 's'}"


def check_heading(page, figure, recipes):
    ingredients = {name.lower() for recipe in recipes for name in recipe}
    _, summary = page.findall("{*}text")
    assert summary.text.split(" · ") == [
        counted(len(recipes), "recipe"),
        f"{len(figure.names):,} of {counted(len(ingredients), 'ingredient')} paired",
        f"{counted(len(figure.cells), 'pairing')} in {counted(len(figure.grids), 'grid')}",
        counted(len(figure.curves), "curve"),
    ], summary.text


def check_key(page, together, overlap, density):
    key = "".join(only(with_class(page, "key")).itertext())
    share = f", and at least {overlap}% of the recipes that use either one" if overlap else ""
    assert f"if they share at least {counted(together, 'recipe')}{share}." in key, key
    assert f"Each grid has at least {density}% of its possible pairings" in key, key


def check_scale(page, fewest):
    """Each of the key's cells has a count, and the first is the weakest pairing's."""
    key = only(with_class(page, "key"))
    printed = [each.text for each in key.findall("{*}text[@text-anchor='middle']")]
    assert len(printed) == len(key.findall("{*}rect")), printed
    assert printed[0] == as_printed(fewest), (fewest, printed)


def check_message(stderr, figure):
    advice = "pairing-blocks: {}, so try a {} --together or --overlap\n"
    expected = ""
    if not figure.names:
        expected = advice.format("no pair qualifies", "lower")
    elif len(figure.curves) > 1000:
        crowded = f"{len(figure.curves):,} curves will be crowded and slow to draw"
        expected = advice.format(crowded, "higher")
    assert stderr == expected, f"expected {expected!r}, but got {stderr!r}"


def check_poster(run, recipes, limits):
    """Checks that a run of `draw` gave the poster for these recipes, and returns its figure."""
    assert run.returncode == 0, run.stderr
    page = xml.fromstring(run.stdout)
    figure = read_figure(page, limits.density)
    expected = qualifying(recipes, limits)
    assert sorted(figure.cells + figure.curves) == sorted(expected), run.args
    assert sorted(figure.names) == sorted({name for pair, _ in expected for name in pair}), run.args
    check_heading(page, figure, recipes)
    check_key(page, *limits)
    check_scale(page, min((count for _, count in expected), default=limits.together))
    check_message(run.stderr.decode(), figure)
    return figure
