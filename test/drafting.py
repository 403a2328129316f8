#!/usr/bin/env python3
"""Drafts from the built program: of real typing, and of a busier day than anyone has."""
import os
import random

from harness import run_tests, test
from saved import DAY, home, hours, save_typing, save_years_of_assignments
from window import Window


def draft(date, *options):
    """Returns the rows of the timeline and of the totals."""
    _, timeline, totals, _ = hours("draft --date", date, *options).stdout.split("\n\n")
    return [[row.split() for row in table.split("\n")] for table in (timeline, totals)]


def minutes(length):
    whole_hours, rest = length.split(":")
    return 60 * int(whole_hours) + int(rest)


@test
def a_keystroke_reaches_the_draft_whatever_its_folder_is_called():
    folder = b'not \xff "UTF-8"\n'
    os.mkdir(folder)
    window = Window("sh", "-c", "echo asking; read line", folder=folder)
    window.expect(b"asking")
    window.type(b"\r")
    assert window.exit_code() == 0

    hours("project add", folder, "acme")
    _, totals = draft(max(home().glob("journal/*")).stem, "--round", "1")
    assert totals[1] == ["acme", "0:01", "0:00", "0:00", "0:01", "0:01"], totals


@test
def twenty_windows_all_day_still_make_24_hours():
    chance = random.Random(1)
    seconds = [second for _ in range(20) for second in range(0, DAY, 5)]
    save_typing([(second, f"client{chance.randrange(200)}") for second in seconds], "/src")
    save_years_of_assignments()

    timeline, (_, *by_client, whole_day) = draft("2020-05-04", "--round", "15")
    assert all(row[1] == following[0] for row, following in zip(timeline, timeline[1:]))
    assert whole_day[-2:] == ["24:00", "24:00"]
    assert sum(minutes(row[-2]) for row in by_client) == 24 * 60
    assert sum(minutes(row[-1]) for row in by_client) == 24 * 60


run_tests()
