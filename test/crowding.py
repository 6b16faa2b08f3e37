#!/usr/bin/env python3
"""Checks that the built program warns of a crowded poster, and reports a bad --out, and does both
before the slow work."""
import os
import select
import subprocess
from pathlib import Path

COMMAND = [os.environ["PROGRAM"], "-n", "1", "--overlap", "0", "-d", "100", "-o", "poster.svg"]
WARNING = ("pairing-blocks: {:,} curves will be crowded and slow to draw, "
           "so try a higher --together or --overlap\n")


def recipes(curves, across):
    """Each pairs an a with a b. No three names are all paired, so there are no grids."""
    return "".join(f"a{n // across},b{n % across}\n" for n in range(curves))


def check_finished(curves, message):
    run = subprocess.run(COMMAND, input=recipes(curves, 77), capture_output=True, text=True)
    assert (run.returncode, run.stdout, run.stderr) == (0, "", message), run
    assert f"0 grids · {curves:,} curves" in Path("poster.svg").read_text(encoding="utf-8")
    os.remove("poster.svg")


def check_warning_comes_first(curves):
    """This poster would take many minutes, so the program is stopped once it has spoken."""
    Path("recipes").write_text(recipes(curves, 1000))
    with subprocess.Popen([*COMMAND, "recipes"], stderr=subprocess.PIPE, text=True) as running:
        try:
            has_spoken, _, _ = select.select([running.stderr], [], [], 30)
            assert has_spoken, "it worked for 30 s in silence"
            assert running.stderr.readline() == WARNING.format(curves)
            assert running.poll() is None and not Path("poster.svg").exists()
        finally:
            running.kill()


def check_missing_folder_comes_first():
    """Drawing this poster takes ten seconds or more of the processor's time."""
    salted = "".join(f"salt, i{n}\n" for n in range(999))
    before = os.times().children_user
    run = subprocess.run([*COMMAND, "-o", "nofolder/p.svg"], input=salted, capture_output=True, text=True)
    seconds = os.times().children_user - before
    assert (run.returncode, run.stdout) == (3, "") and "nofolder" in run.stderr, run
    assert seconds < 2, f"it worked for {seconds:.0f} s first"


def check_bad_outputs_come_first():
    """A refusal with no warning before it shows that the drawing never began."""
    os.makedirs("place/folder")
    Path("place/crowded").write_text(recipes(1001, 77))
    Path("place/logo.svg").write_text("<svg xmlns='http://www.w3.org/2000/svg'/>")
    Path("place/pantry").touch()
    Path("bad").write_text("Toast:\n")
    for link, target in [("loop", "loop"), ("astray", "nowhere/p.svg"), ("here", "folder")]:
        os.symlink(target, f"place/{link}")
    before = sorted(Path("place").rglob("*"))

    def check_refused(out, more, exit_code):
        command = [*COMMAND, *more, "place/crowded", "--pantry", "place/pantry", "-o", f"place/{out}"]
        run = subprocess.run(command, capture_output=True, text=True)
        assert (run.returncode, run.stdout) == (exit_code, ""), run
        assert run.stderr.count("pairing-blocks: ") == 1, run
        assert sorted(Path("place").rglob("*")) == before, run

    unwritable = ["nowhere/p.svg", "nowhere/", "crowded/p.svg", "astray", "folder", "here"]
    for out in [*unwritable, "loop", "0" * 300]:
        check_refused(out, [], 3)
    for out in ["logo.svg", "crowded", "pantry"]:
        check_refused(out, [], 2)
    for out in [*unwritable, "logo.svg", "new.svg"]:
        check_refused(out, ["bad"], 1)
    check_refused("new.svg", ["--grid", "a0"], 2)


def check_late_file_is_kept():
    """The warning comes as the drawing begins, and that takes some seconds."""
    Path("recipes").write_text(recipes(4000, 77))
    with subprocess.Popen([*COMMAND, "recipes"], stderr=subprocess.PIPE, text=True) as running:
        assert running.stderr.readline() == WARNING.format(4000)
        with open("poster.svg", "x") as late:
            late.write("basil, garlic\n")
        assert "isn't a poster" in running.stderr.read()
    assert (running.returncode, Path("poster.svg").read_text()) == (2, "basil, garlic\n")
    os.remove("poster.svg")


def main():
    check_finished(1000, "")
    check_finished(1001, WARNING.format(1001))
    check_warning_comes_first(65_000)
    check_late_file_is_kept()
    check_bad_outputs_come_first()
    check_missing_folder_comes_first()


if __name__ == "__main__":
    main()
