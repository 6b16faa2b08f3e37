#!/usr/bin/env python3
"""Checks that the built program warns of a crowded poster, before the slow work."""
import os
import select
import subprocess
from pathlib import Path

COMMAND = [os.environ["PROGRAM"], "-n", "1", "--overlap", "0", "-d", "100", "-o", "poster.svg"]
WARNING = ("pairing-blocks: {:,} curves will be crowded and slow to draw, "
           "so try a higher --together or --overlap\n")


def recipes(curves, across):
    """Each pairs an a with a b. No three names are all paired, so there are no grids."""
    return "".join(f"a{n // across},b{n % across}\n" for n in range(curves))


def check_finished(curves, message):
    run = subprocess.run(COMMAND, input=recipes(curves, 77), capture_output=True, text=True)
    assert (run.returncode, run.stdout, run.stderr) == (0, "", message), run
    assert f"0 grids · {curves:,} curves" in Path("poster.svg").read_text(encoding="utf-8")
    os.remove("poster.svg")


def check_warning_comes_first(curves):
    """This poster would take many minutes, so the program is stopped once it has spoken."""
    Path("recipes").write_text(recipes(curves, 1000))
    with subprocess.Popen([*COMMAND, "recipes"], stderr=subprocess.PIPE, text=True) as running:
        try:
            has_spoken, _, _ = select.select([running.stderr], [], [], 30)
            assert has_spoken, "it worked for 30 s in silence"
            assert running.stderr.readline() == WARNING.format(curves)
            assert running.poll() is None and not Path("poster.svg").exists()
        finally:
            running.kill()


def main():
    check_finished(1000, "")
    check_finished(1001, WARNING.format(1001))
    check_warning_comes_first(65_000)


if __name__ == "__main__":
    main()
