#!/usr/bin/env python3
"""Closed days in the built program: in named zones, when damaged, and for the longest period."""
import os
from pathlib import Path

from harness import run_tests, test
from saved import DAY, HOUR, home, hours, notes, save_typing, save_years_of_assignments
from window import Window


def total(client, report):
    return next(row.split()[1:] for row in report.stdout.split("\n") if row.startswith(client))


@test
def a_closed_day_keeps_its_minutes_in_named_zones():
    if not Path("/usr/share/zoneinfo/Europe/Berlin").exists():
        return  # src/scenes/zones.tests still tries these zones by their rules.
    save_typing((second, "acme") for second in range(23 * HOUR, DAY + HOUR // 2, 60))
    draft = hours("draft --date 2020-05-04").stdout
    hours("close 2020-05-04")
    frozen = hours("draft --date 2020-05-04", zone="Asia/Tokyo").stdout
    assert frozen == draft.replace("Draft", "Closed")
    east = hours("report 2020-05-04 2020-05-05", zone="Europe/Berlin")
    assert total("acme", east) == ["1:30", "1:30"] and east.stderr == "", east
    west = hours("report 2020-05-04 2020-05-05", zone="America/New_York")
    assert total("acme", west) == ["1:00", "1:00"] and "2020-05-04" in west.stderr, west


@test
def typing_is_noted_while_the_closed_days_are_damaged():
    hours("close 2020-05-04")
    file = home() / "closed.json"
    os.truncate(file, file.stat().st_size // 2)
    assert "closed.json" in hours("report 2020-05-04", exit_code=1).stderr
    window = Window("sh", "-c", "echo asking; read line")
    window.expect(b"asking")
    window.type(b"\r")
    assert window.exit_code() == 0
    assert any(note["activity"] == "typing" for note in notes())


@test
def the_longest_period_is_reported_closed_renamed_and_reopened():
    # She works for ten hours a day, and changes client every minute.
    save_typing(
        (day * DAY + 60 * minute, f"client{(day + minute) % 200}")
        for day in range(366)
        for minute in range(8 * 60, 18 * 60)
    )
    save_years_of_assignments()

    year = "2020-05-04 2021-05-04"
    rows = hours(f"report {year} --csv").stdout
    hours(f"close {year}")
    assert hours(f"report {year} --csv", zone="JST-9").stdout == rows.replace(",open,", ",closed,")
    assert "366 closed days" in hours("rename client0 zenith").stderr
    assert "client0" not in (home() / "assignments.json").read_text()
    hours(f"reopen {year}")
    renamed = hours(f"report {year} --csv").stdout
    assert sorted(renamed.split()) == sorted(rows.replace(",client0,", ",zenith,").split())
    report = hours(f"report {year}")
    assert total("(all)", report) == ["3660:00", "3660:00"] and "closed" not in report.stdout


run_tests()
