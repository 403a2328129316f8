"""A test's own data: reading it, writing it, and running commands on it."""
import json
import os
import subprocess
from datetime import datetime, timedelta
from pathlib import Path

from harness import PROGRAM

HOUR, DAY = 3600, 24 * 3600


def home():
    return Path(os.environ["XDG_DATA_HOME"]) / "hours"


def hours(command, *arguments, zone="UTC0", exit_code=0):
    """The command is split at its spaces, and any arguments after it aren't."""
    words = [PROGRAM, *command.split(), *arguments]
    outcome = subprocess.run(words, capture_output=True, text=True, env={**os.environ, "TZ": zone})
    assert outcome.returncode == exit_code, outcome
    return outcome


def notes():
    files = sorted(home().glob("journal/*"))
    return [json.loads(line) for file in files for line in file.read_text().split("\n") if line]


def at(seconds):
    return (datetime(2020, 5, 4) + timedelta(seconds=seconds)).isoformat() + "Z"


def save_typing(typing, subfolder=""):
    """Takes pairs of a second and a client, and gives each client a project."""
    files, clients = {}, {}
    for second, client in typing:
        note = {"at": at(second), "activity": "typing", "folder": f"/work/{client}{subfolder}"}
        files.setdefault(note["at"][:10], []).append(json.dumps(note))
        clients[f"/work/{client}"] = client
    (home() / "journal").mkdir(parents=True)
    (home() / "projects.json").write_text(json.dumps({"clients": clients}))
    for date, lines in files.items():
        (home() / f"journal/{date}.jsonl").write_text("\n".join(lines))


def save_years_of_assignments():
    assignments = [
        {"start": at(-HOUR * n), "end": at(-HOUR * n + 600), "decision": {"bill": "client0"}}
        for n in range(1, 50_000)
    ]
    (home() / "assignments.json").write_text(json.dumps({"oldest_first": assignments}))
