#!/usr/bin/env python3
"""Closed days in the built program: in named zones, when damaged, and for the longest period."""
import json
import os
import subprocess
from datetime import datetime, timedelta
from pathlib import Path

from harness import PROGRAM, run_tests, test
from window import Window

HOUR, DAY = 3600, 24 * 3600


def home():
    return Path(os.environ["XDG_DATA_HOME"]) / "hours"


def hours(command, zone="UTC0", exit_code=0):
    outcome = subprocess.run(
        [PROGRAM, *command.split()], capture_output=True, text=True, env={**os.environ, "TZ": zone}
    )
    assert outcome.returncode == exit_code, outcome
    return outcome


def at(seconds):
    return (datetime(2020, 5, 4) + timedelta(seconds=seconds)).isoformat() + "Z"


def save_typing(typing):
    """Takes pairs of a second and a client, and gives each client a project."""
    files, clients = {}, {}
    for second, client in typing:
        note = {"at": at(second), "activity": "typing", "folder": f"/work/{client}"}
        files.setdefault(note["at"][:10], []).append(json.dumps(note))
        clients[note["folder"]] = client
    (home() / "journal").mkdir(parents=True)
    (home() / "projects.json").write_text(json.dumps({"clients": clients}))
    for date, lines in files.items():
        (home() / f"journal/{date}.jsonl").write_text("\n".join(lines))


def total(client, report):
    return next(row.split()[1:] for row in report.stdout.split("\n") if row.startswith(client))


@test
def a_closed_day_keeps_its_minutes_in_named_zones():
    if not Path("/usr/share/zoneinfo/Europe/Berlin").exists():
        return  # src/scenes/zones.tests still tries these zones by their rules.
    save_typing((second, "acme") for second in range(23 * HOUR, DAY + HOUR // 2, 60))
    draft = hours("draft --date 2020-05-04").stdout
    hours("close 2020-05-04")
    assert hours("draft --date 2020-05-04", "Asia/Tokyo").stdout == draft.replace("Draft", "Closed")
    east = hours("report 2020-05-04 2020-05-05", "Europe/Berlin")
    assert total("acme", east) == ["1:30", "1:30"] and east.stderr == "", east
    west = hours("report 2020-05-04 2020-05-05", "America/New_York")
    assert total("acme", west) == ["1:00", "1:00"] and "2020-05-04" in west.stderr, west


@test
def typing_is_noted_while_the_closed_days_are_damaged():
    hours("close 2020-05-04")
    file = home() / "closed.json"
    os.truncate(file, file.stat().st_size // 2)
    assert "closed.json" in hours("report 2020-05-04", exit_code=1).stderr
    window = Window("sh", "-c", "echo asking; read line")
    window.expect(b"asking")
    window.type(b"\r")
    assert window.exit_code() == 0
    assert any('"typing"' in notes.read_text() for notes in home().glob("journal/*"))


@test
def the_longest_period_is_reported_closed_renamed_and_reopened():
    # She works for ten hours a day, and changes client every minute.
    save_typing(
        (day * DAY + 60 * minute, f"client{(day + minute) % 200}")
        for day in range(366)
        for minute in range(8 * 60, 18 * 60)
    )
    years_of_assignments = [
        {"start": at(-HOUR * n), "end": at(-HOUR * n + 600), "decision": {"bill": "client0"}}
        for n in range(1, 50_000)
    ]
    (home() / "assignments.json").write_text(json.dumps({"oldest_first": years_of_assignments}))

    year = "2020-05-04 2021-05-04"
    rows = hours(f"report {year} --csv").stdout
    hours(f"close {year}")
    assert hours(f"report {year} --csv", "JST-9").stdout == rows.replace(",open,", ",closed,")
    assert "366 closed days" in hours("rename client0 zenith").stderr
    assert "client0" not in (home() / "assignments.json").read_text()
    hours(f"reopen {year}")
    renamed = hours(f"report {year} --csv").stdout
    assert sorted(renamed.split()) == sorted(rows.replace(",client0,", ",zenith,").split())
    report = hours(f"report {year}")
    assert total("(all)", report) == ["3660:00", "3660:00"] and "closed" not in report.stdout


run_tests()
