#!/usr/bin/env python3
"""What the relay notes about real jobs, and what it doesn't."""
import fcntl
import os
import re
import resource
import shlex
import shutil
import signal
import subprocess
import sys
import time
from contextlib import contextmanager
from datetime import datetime, timedelta, timezone
from pathlib import Path
from unittest import mock

from harness import PROGRAM, RUN, run_tests, test, wait_until
from saved import home, notes
from shell import CTRL_D, exit_shell, launch, open_shell, suspend
from window import SHELL, Window

ACME, BIRCH = Path("acme").resolve(), Path("birch").resolve()
ACME.mkdir()
BIRCH.mkdir()

# A job that says when it's in the foreground, and then waits for a line.
ASK = "sh -c 'echo asking; read line < /dev/tty'"


def folders(activity):
    return {note.get("folder") for note in notes() if note["activity"] == activity}


def answer(*windows):
    for window in windows:
        window.expect(b"asking")
    for window in windows:
        window.type(b"\r")
    for window in windows:
        assert window.exit_code() == 0


def shell_in_acme(line):
    return Window(*SHELL, "-ic", f"{line}; true", folder=ACME)


@test
def the_foreground_jobs_folder_is_noted_and_not_the_shells():
    answer(shell_in_acme(f"(cd ../birch; {ASK})"))
    assert folders("typing") == {str(BIRCH)}


@test
def a_pipeline_is_found_after_its_first_process_ends():
    answer(shell_in_acme(f"true | (cd ../birch; cat; sleep 0.5; {ASK})"))
    assert folders("typing") == {str(BIRCH)}


@test
def a_deleted_folder_isnt_noted():
    answer(shell_in_acme(f"mkdir gone; cd gone; rmdir ../gone; {ASK}"))
    assert folders("typing") == {None}


@test
def a_relay_around_another_doesnt_note_its_own_folder():
    answer(Window(*RUN, "sh", "-c", f"cd ../birch; {ASK}", folder=ACME))
    assert folders("typing") == {None, str(BIRCH)}


@test
def work_in_a_tmux_pane_isnt_noted_where_tmux_was_started():
    if not shutil.which("tmux"):
        return  # src/foreground.tests still tries its names.
    new = ["-f", "/dev/null", "new", "-c", BIRCH, f"timeout --foreground 60 {ASK}"]
    answer(Window("tmux", "-S", "direct", *new, folder=ACME))
    answer(Window("sh", "-c", 'tmux -S scripted "$@"; true', "script", *new, folder=ACME))
    assert folders("typing") == {None}


@test
def work_in_a_jobs_own_terminal_isnt_noted_where_the_job_was_started():
    # This is what `script`, `poetry shell` and vim's :terminal do.
    spawn = "import pty, sys; pty.spawn(sys.argv[1:])"
    answer(Window(sys.executable, "-c", spawn, "sh", "-c", f"cd ../birch; {ASK}", folder=ACME))
    assert folders("typing") == {None}


@test
def a_multiplexer_is_found_in_a_pipeline_or_under_a_thread():
    os.symlink(shutil.which("sh"), ACME.parent / "screen")
    screen = ASK.replace("sh", "../screen", 1)
    in_thread = "import os, sys, threading; threading.Thread(target=os.system, args=sys.argv[1:]).start()"
    answer(shell_in_acme(f"yes | {screen}"))
    answer(Window(sys.executable, "-c", in_thread, screen, folder=ACME))
    assert folders("typing") == {None}


@test
def a_suspended_programs_typing_is_saved_at_once_and_with_its_folder():
    window = launch(*RUN, *shlex.split(ASK), folder=ACME)
    window.expect(b"asking\r")
    suspend(window)
    assert folders("typing") == {str(ACME)}
    window.enter(b"fg; exit")
    window.type(b"\n")
    assert window.exit_code() == 0
    assert folders("typing") == {str(ACME)}


@test
def many_windows_write_at_once():
    answer(*[Window("sh", "-c", ASK) for _ in range(20)])
    assert sum(note["activity"] == "typing" for note in notes()) == 20


@test
def output_and_the_terminals_answer_to_it_arent_typing():
    window = Window("sh", "-c", r"stty raw -echo; printf '\033[6n'; head -c 6", folder=ACME)
    window.expect(b"\x1b[6n")
    window.type(b"\x1b[3;1R")
    window.expect(b"\x1b[3;1R")
    assert window.exit_code() == 0
    assert str(ACME) in folders("output") and not folders("typing")


@test
def the_terminals_answerback_isnt_typing():
    window = Window("sh", "-c", r"stty raw -echo; printf 'binary\005log'; head -c 5", folder=ACME)
    window.expect(b"\x05")
    window.type(b"PuTTY")
    window.expect(b"PuTTY")
    assert window.exit_code() == 0
    assert str(ACME) in folders("output") and not folders("typing")


def typed_slots():
    times = [note["at"].replace("Z", "+00:00") for note in notes() if note["activity"] == "typing"]
    return {datetime.fromisoformat(at).timestamp() // 5 for at in times}


@test
def a_paste_into_a_slow_program_counts_when_it_begins_and_a_later_key_does_too():
    # slow/paste.sh has the program take a minute.
    delay = os.environ.get("SECONDS_A_LINE", "0.005")
    slow = f"echo started; while read line; do echo >> got; sleep {delay}; done"
    got = ACME / "got"
    got.write_text("")
    window = launch(*RUN, "sh", "-c", slow, folder=ACME)
    window.expect(b"started\r")
    began = time.time() // 5
    window.paste((b"#" * 99 + b"\n") * 2000)
    for lines in range(100, 2001, 100):
        window.show_until(lambda: got.stat().st_size >= lines)
    window.show_for(3)
    assert got.stat().st_size == 2000
    assert typed_slots() in [{began}, {began + 1}], (began, typed_slots())
    window.type(b"\r")
    wait_until(lambda: len(typed_slots()) == 2)
    window.type(CTRL_D)
    assert exit_shell(window) == 0


@test
def keys_that_waited_for_an_earlier_command_arrive_but_arent_typing():
    os.mkfifo(ACME / "go")
    window = open_shell(ACME)
    window.enter(f"echo $((1+1))nd; cat go; {PROGRAM} run -- {ASK}; exit".encode())
    window.expect(b"2nd")
    window.type(b"ahead\r")
    window.expect(b"ahead\r")
    (ACME / "go").write_text("")
    assert window.exit_code() == 0
    assert not folders("typing")


@test
def only_times_and_folders_are_stored_and_only_for_her():
    window = Window(*SHELL, folder=ACME)
    window.enter(b"echo hunter$((1+1))")
    window.expect(b"hunter2")
    assert exit_shell(window) == 0

    folder = re.escape(f',"folder":"{ACME}"')
    note = rf'\n{{"at":"[-\dT:]{{18}}[05]\.000Z","activity":"(typing|output)"({folder})?}}'
    assert folders("typing") == {str(ACME)}
    for path in home().parent.rglob("*"):
        assert path.stat().st_mode & 0o077 == 0, path
        assert path.is_dir() or re.fullmatch(f"({note})+", path.read_text()), path.read_text()


@test
def a_crash_cant_dump_the_relays_memory():
    window = Window("sh", "-c", ASK)
    window.expect(b"asking")
    assert resource.prlimit(window.process.pid, resource.RLIMIT_CORE) == (0, 0)
    window.type(b"\r")
    assert window.exit_code() == 0


@test
def the_terminal_works_when_nothing_can_be_noted():
    home().parent.write_text("a file where the folder should be")
    window = Window(*SHELL)
    window.expect(b"ready> ")
    window.type(b"echo sum$((1+1))")
    window.expect(b"typing isn't being noted")
    window.type(b"\r")
    window.expect(b"sum2")
    assert exit_shell(window) == 0


@contextmanager
def hung_disk():
    """Holds leases on the journal, so that opening it to write waits as on a dead network drive."""
    signal.signal(signal.SIGIO, lambda *_: None)
    journal = home() / "journal"
    journal.mkdir(0o700, parents=True)
    today = datetime.now(timezone.utc).date()
    files = [
        os.open(journal / f"{date}.jsonl", os.O_RDONLY | os.O_CREAT, 0o600)
        for date in (today, today + timedelta(days=1))
    ]
    for file in files:
        fcntl.fcntl(file, fcntl.F_SETLEASE, fcntl.F_RDLCK)
    yield
    for file in files:
        os.close(file)


@test
def the_terminal_works_while_the_disk_hangs_and_its_notes_are_saved_later():
    with hung_disk():
        window = Window(*SHELL, folder=ACME)
        window.enter(b"echo sum$((1+1))")
        window.expect(b"sum2")
    wait_until(lambda: folders("typing") == {str(ACME)})
    assert exit_shell(window) == 0


@test
def a_hung_disk_doesnt_keep_the_window_open():
    with hung_disk():
        window = Window("sh", "-c", "echo done; exit 7")
        window.expect(b"done")
        window.expect(b"the latest notes may not be saved")
        assert window.exit_code() == 7


@test
def the_terminal_works_when_she_has_no_home():
    with mock.patch.dict(os.environ, {"PATH": os.environ["PATH"]}, clear=True):
        window = Window("sh", "-c", f"{ASK}; exit 7")
    window.expect(b"nothing is being noted")
    window.expect(b"asking")
    window.type(b"\r")
    assert window.exit_code() == 7


@test
def a_relative_data_home_counts_as_unset():
    her_home, in_acme = Path("ann").resolve(), set(ACME.iterdir())
    os.environ["XDG_DATA_HOME"] = str(her_home / ".local/share")  # This is where `notes` looks.
    with mock.patch.dict(os.environ, XDG_DATA_HOME="data", HOME=str(her_home)):
        subprocess.run([PROGRAM, "project", "add", ".", "acme"], cwd=ACME, check=True)
        answer(Window("sh", "-c", ASK, folder=ACME))
        listed = subprocess.check_output([PROGRAM, "project", "list"], cwd=BIRCH, text=True)
        assert listed == f"acme  {ACME}\n"

        del os.environ["HOME"]
        window = Window("sh", "-c", ASK, folder=ACME)
        window.expect(b"nothing is being noted")
        answer(window)
        assert subprocess.run([PROGRAM, "project", "list"], capture_output=True).returncode == 1
    assert folders("typing") == {str(ACME)} and (home() / "projects.json").exists()
    assert set(ACME.iterdir()) == in_acme


os.umask(0)
run_tests()
