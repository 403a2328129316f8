#!/usr/bin/env python3
"""Drafts from the built program: of real typing, and of a busier day than anyone has."""
import json
import os
import random
import subprocess
from datetime import datetime, timedelta
from pathlib import Path

from harness import PROGRAM, run_tests, test
from window import Window

HOME = Path("data/hours")
os.environ["TZ"] = "UTC0"


def hours(*arguments):
    return subprocess.run([PROGRAM, *arguments], check=True, stdout=subprocess.PIPE).stdout.decode()


def draft(date, *options):
    """Returns the rows of the timeline and of the totals."""
    _, timeline, totals, _ = hours("draft", "--date", date, *options).split("\n\n")
    return [[row.split() for row in table.split("\n")] for table in (timeline, totals)]


def minutes(length):
    whole_hours, rest = length.split(":")
    return 60 * int(whole_hours) + int(rest)


@test
def a_keystroke_reaches_the_draft_whatever_its_folder_is_called():
    folder = b'not \xff "UTF-8"\n'
    os.mkdir(folder)
    window = Window("sh", "-c", "echo asking; read line", folder=folder)
    window.expect(b"asking")
    window.type(b"\r")
    assert window.exit_code() == 0

    hours("project", "add", folder, "acme")
    _, totals = draft(max(HOME.glob("journal/*")).stem, "--round", "1")
    assert totals[1] == ["acme", "0:01", "0:00", "0:00", "0:01", "0:01"], totals


@test
def twenty_windows_all_day_still_make_24_hours():
    chance = random.Random(1)
    midnight = datetime(2020, 5, 4)

    def at(seconds):
        return (midnight + timedelta(seconds=seconds)).isoformat() + "Z"

    (HOME / "journal").mkdir(parents=True)
    clients = {f"/work/{n}": f"client{n}" for n in range(200)}
    (HOME / "projects.json").write_text(json.dumps({"clients": clients}))
    years_of_assignments = [
        {"start": at(-3600 * n), "end": at(-3600 * n + 600), "decision": {"bill": "client0"}}
        for n in range(1, 50_000)
    ]
    (HOME / "assignments.json").write_text(json.dumps({"oldest_first": years_of_assignments}))
    with open(HOME / "journal/2020-05-04.jsonl", "w") as journal:
        for _ in range(20):
            for second in range(0, 24 * 3600, 5):
                folder = f"/work/{chance.randrange(200)}/src"
                note = {"at": at(second), "activity": "typing", "folder": folder}
                journal.write("\n" + json.dumps(note))

    timeline, (_, *by_client, whole_day) = draft("2020-05-04", "--round", "15")
    assert all(row[1] == following[0] for row, following in zip(timeline, timeline[1:]))
    assert whole_day[-2:] == ["24:00", "24:00"]
    assert sum(minutes(row[-2]) for row in by_client) == 24 * 60
    assert sum(minutes(row[-1]) for row in by_client) == 24 * 60


run_tests()
