#!/usr/bin/env python3
"""Has Chromium measure the text on the built program's posters, since the program can only estimate
it, and checks that each text stays in its place and covers no other."""
import html
import itertools
import json
import os
import re
import shutil
import subprocess
import sys
from pathlib import Path

# A count's frame is its cell. Another text's is its tag or its grid, or else the page.
MEASURE = """<script>
const box = element => element.getBoundingClientRect().toJSON();
const cell = text => text.matches('rect[rx="3"] + text') ? text.previousElementSibling : null;
const posters = [...document.querySelectorAll('svg')].map(poster =>
  [...poster.querySelectorAll('text')].map(text => ({
    words: text.textContent,
    box: box(text),
    frame: box(cell(text) ?? text.closest('.tag, .grid, svg').querySelector('rect')),
  })));
const pen = document.createElement('canvas').getContext('2d');
pen.font = '1000px Helvetica, Arial, Liberation Sans';
document.body.textContent = JSON.stringify({posters, dill: pen.measureText('dill').width});
</script>"""

DILL_IN_HELVETICA = 1222


def skip(reason):
    Path(os.environ["SKIP_FILE"]).write_text(reason)
    sys.exit(0)


def poster(recipes, *options):
    text = "".join(f"{', '.join(recipe)}\n" for recipe in recipes)
    command = [os.environ["PROGRAM"], *options]
    return subprocess.run(command, input=text.encode(), capture_output=True, check=True).stdout


def measure(posters):
    browser = shutil.which("chromium") or skip("Chromium isn't installed")
    Path("posters.html").write_bytes(b"<meta charset=utf-8>" + b"".join(posters) + MEASURE.encode())
    command = [browser, "--headless", "--user-data-dir=profile", "--dump-dom", "posters.html"]
    if os.geteuid() == 0:
        command.append("--no-sandbox")  # Chromium has no sandbox for root.
    page = subprocess.run(command, capture_output=True, check=True, timeout=120).stdout.decode()
    measured = json.loads(html.unescape(re.search("<body>(.*)</body>", page, re.DOTALL)[1]))
    if abs(measured["dill"] - DILL_IN_HELVETICA) > 5:
        skip("no font with Helvetica's widths is installed")
    assert len(measured["posters"]) == len(posters)
    return measured["posters"]


def is_within(box, frame):
    return (frame["left"] <= box["left"] and box["right"] <= frame["right"]
            and frame["top"] <= box["top"] and box["bottom"] <= frame["bottom"])


def overlap(one, other):
    return (one["left"] < other["right"] and other["left"] < one["right"]
            and one["top"] < other["bottom"] and other["top"] < one["bottom"])


def main():
    # In a long run of one character, the padding can't hide a width that's too small.
    plain = [chr(code) for code in range(33, 127) if chr(code) not in ",;:#(."]
    other = "éßøæœαφωбджмфшщыюљա½—…™\uffff🍅"
    runs = [character * 40 for character in [*plain, *other, "🌶\ufe0f"]]
    runs.append("(" * 40 + ")" * 40)

    # Brackets keep these marks in a name, and the number keeps , and ; from being the same one.
    runs += [f"{number} ({mark * 40})" for number, mark in enumerate(",;:.’")]
    names = ["i", "egg", "extra virgin olive oil", "æbleflæsk med rødbeder", "сушёные шампиньоны"]
    stew = [f"vegetable {number}" for number in range(16)]
    titles = ["Our kitchen " * 8, "ЖАРИМ ШАШЛЫК " * 8, "a\tb\nc\x01" * 30]
    posters = [
        poster([[name, f"x{number}"] for number, name in enumerate(names + runs)], "-n1"),
        poster([names, ["a", "b", "c"], ["d", "e", "œ" * 40], stew], "-n1"),
        poster([names] * 999, "--overlap=100", "--density=100"),
        poster([names] * 1000 + [names[:3]] * 12_000 + [names[:2]] * 100_000, "--overlap=0"),
        *(poster([], f"--together={10**digits - 1}") for digits in range(1, 12)),
        poster([], f"--together={2**63 - 1}", "--overlap=100"),
        *(poster([names], "-n1", f"--title={title}") for title in titles),
    ]

    for texts in measure(posters):
        assert texts
        spilled = [text["words"] for text in texts if not is_within(text["box"], text["frame"])]
        assert not spilled, f"these don't fit: {spilled}"
        for one, other in itertools.combinations(texts, 2):
            assert not overlap(one["box"], other["box"]), f"{one} covers {other}"


if __name__ == "__main__":
    main()
