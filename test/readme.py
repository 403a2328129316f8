#!/usr/bin/env python3
"""The example in README.md runs as it's shown."""
import os
import re
import subprocess
from pathlib import Path

from harness import PROGRAM, run_tests, test

README = (Path(__file__).resolve().parent.parent / "README.md").read_text()


def blocks(language):
    return "".join(re.findall(f"```{language}\n(.*?)```", README, re.DOTALL))


@test
def the_example_prints_whats_shown_and_leaves_nothing_behind():
    os.symlink(PROGRAM, "hours")
    here = os.getcwd()
    os.environ.update(PATH=f"{here}:{os.environ['PATH']}", HOME=here, TMPDIR=here, TZ="JST-9")
    outcome = subprocess.run(["sh"], input=blocks("sh"), capture_output=True, text=True)
    assert (outcome.returncode, outcome.stderr) == (0, ""), outcome
    assert outcome.stdout == blocks("text") != "", outcome.stdout
    assert os.listdir() == ["hours"]


run_tests()
