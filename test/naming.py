#!/usr/bin/env python3
"""Compares the built program's --bare, --pantry and --names with a slow model of their rules, on
made-up recipes. The list and the poster both have to agree with it, in any order of lines,
and however the pantry is split into files."""
import os
import random
import re
import subprocess
import sys
from collections import Counter
from pathlib import Path

sys.dont_write_bytecode = True
from helpers.posters import Limits, as_text, check_poster, draw

UNITS = ("g grams kg ml l oz ounce lb pound tsp teaspoon tbsp tablespoon cup can tin slice sprig "
         "stalk handful pinch bunch pinches bunches").split()
COMMON = ("a an x of to or and for taste optional large medium small fresh freshly finely chopped "
          "crushed diced grated melted minced peeled sliced").split()
NUMBER = "[0-9½¾⅓./–-]"
AMOUNT = re.compile(f"{NUMBER}+|{NUMBER}*({'|'.join(UNITS)})s?")


def ordinary(name):
    return " ".join(name.lower().split()).rstrip(". ")


class Model:
    """A pantry's lines are (title, names), and an ingredient of None is left out."""

    def __init__(self, recipes, pantry, is_bare):
        self.fillers = [ordinary(word) for title, words in pantry if title == "~" for word in words]
        self.own = {}
        for title, names in pantry:
            if title == "-":
                self.own |= {ordinary(name): None for name in names}
            elif title is None:
                self.own |= {ordinary(name): ordinary(name) for name in names}
            elif title != "~":
                self.own |= {ordinary(name): ordinary(title) for name in [title, *names]}

        spellings = [ordinary(item) for recipe in recipes for item in recipe]
        short = {each: self.shorten(each) if is_bare else each for each in spellings}
        self.singulars = {*short.values(), *self.own} - {None} if is_bare else set()
        self.meaning = {each: name and self.ingredient(name) for each, name in short.items()}
        self.recipes = [{self.meaning[ordinary(item)] for item in recipe} - {None} for recipe in recipes]

    def is_filler(self, word, words):
        word = word.rstrip(".")
        if word in ("clove", "cloves") and "garlic" in [each.rstrip(".") for each in words]:
            return True
        return word in ["", *COMMON, *self.fillers] or bool(AMOUNT.fullmatch(word))

    def shorten(self, name):
        if name in self.own:
            return name
        while "(" in name:
            name = re.sub(r"\([^()]*\)", " ", name)
        words = name.split()
        left = [(start, ordinary(" ".join(words[start:end])))
                for start in range(len(words) + 1) for end in range(start, len(words) + 1)
                if all(self.is_filler(word, words) for word in words[:start] + words[end:])]
        owned = [(-len(rest.split()), start, rest) for start, rest in left if rest in self.own]
        return min(owned)[2] if owned else min((rest for _, rest in left), key=len) or None

    def ingredient(self, name):
        if name in self.own:
            return self.own[name]
        for plural, singular in [("s", ""), ("es", ""), ("ies", "y")]:
            if name.endswith(plural) and name[:-len(plural)] + singular in self.singulars:
                return self.ingredient(name[:-len(plural)] + singular)
        return name

    def listed(self):
        counts = Counter(name for recipe in self.recipes for name in recipe)
        lines = sorted(counts.items(), key=lambda line: (-line[1], line[0]))
        if None in self.meaning.values():
            lines.append((None, 0))
        return "".join(
            f"{count}\t{name or '-'}\t"
            + ", ".join(each for each, meaning in self.meaning.items() if meaning == name) + "\n"
            for name, count in lines)


FOODS = ("egg eggs eggss cookie cookies cooki cooky tomato tomatoes garlic cloves spice gram "
         "ripe el crème 豆腐 s").split()
FREQUENT_FILLERS = ["2", "5", "minced", "pound", "clove", "of", "."]
ASIDES = ["(black)", "(a (b), 1:2)", "(garlic)"]


def made_up_item(rng):
    def fillers():
        rare = [*UNITS, *COMMON, "1½", "2–3", "200g", "1/2cups"]
        return [rng.choice(rng.choice([FREQUENT_FILLERS, FREQUENT_FILLERS, rare, ASIDES]))
                for _ in range(rng.choice([0, 0, 1, 1, 2, 3]))]

    words = fillers() + rng.choices(FOODS, k=rng.choice([0, 1, 1, 1, 1, 2])) + fillers()
    item = " ".join(rng.choice([word, word, word, word.upper(), word + "."]) for word in words)
    return item if ordinary(item) else made_up_item(rng)


def made_up_pantry(rng, items):
    """Its names are parts of the items, so that they often match and overlap."""
    parts = set()
    for item in rng.choices(items, k=rng.randrange(30)):
        words = re.sub(r"\(.*\)", "", item).split() or [item]
        start = rng.randrange(len(words))
        parts.add(ordinary(rng.choice([item, *[" ".join(words[start:start + n]) for n in (1, 2, 3)]])))
    names = sorted(parts - {""})
    rng.shuffle(names)

    lines = [("~", ["Ripe", "el."])] if rng.random() < 0.5 else []
    while names:
        title = rng.choice([None, "-", "Mine", names.pop().upper()])
        lines += [(title, [names.pop() for _ in range(min(2, len(names)))])]
    return [(title, names) for title, names in lines if names]


def split_up(rng, pantry):
    """Some of the parts may be empty, and one may come twice."""
    cuts = sorted(rng.choices(range(len(pantry) + 1), k=rng.randint(1, 3)))
    parts = [pantry[start:end] for start, end in zip([0, *cuts], [*cuts, None])]
    return parts + rng.sample(parts, rng.randrange(2))


def check(recipes, pantries, is_bare, with_poster):
    """Returns what each spelling counts as."""
    naming = ["--bare"] if is_bare else []
    for part in pantries:
        lines = [f"{title + ': ' if title else ''}{', '.join(names)}" for title, names in part]
        file = f"pantry{pantries.index(part)}"
        Path(file).write_text("\n".join(lines), encoding="utf-8")
        naming += ["--pantry", file]

    model = Model(recipes, [line for part in pantries for line in part], is_bare)
    text = as_text(recipes)
    command = [os.environ["PROGRAM"], "--names", *naming]
    run = subprocess.run(command, input=text, capture_output=True, encoding="utf-8")
    assert (run.returncode, run.stdout, run.stderr) == (0, model.listed(), ""), (text, pantries, run)
    if with_poster:
        limits = Limits(together=2, overlap=10, density=60)
        check_poster(draw(recipes, limits, naming), model.recipes, limits)
    return model.meaning


def main():
    rng = random.Random(1)
    for number in range(300):
        items = [made_up_item(rng) for _ in range(rng.randint(1, 60))]
        recipes = [rng.choices(items, k=rng.randint(1, 5)) for _ in range(rng.randint(1, 30))]
        pantry = made_up_pantry(rng, items) if rng.random() < 0.8 else []
        is_bare, with_poster = rng.random() < 0.8, number % 10 == 0
        meaning = check(recipes, [pantry] if pantry else [], is_bare, with_poster)
        rng.shuffle(recipes)
        rng.shuffle(pantry)
        assert check(recipes, split_up(rng, pantry), is_bare, with_poster) == meaning


if __name__ == "__main__":
    main()
