#!/usr/bin/env python3
"""A program starts, and gets its bytes, modes and size, as it does with no relay."""
import itertools
import os
import shutil
import subprocess
import sys
from pathlib import Path
from unittest import mock

from harness import PROGRAM, RUN, run_tests, test
from shell import exit_shell, launch
from window import SHELL, Window


@test
def every_byte_passes_both_ways():
    paste = bytes(range(256)) * 4096
    window = Window("sh", "-c", f"stty raw -echo; printf start; head -c {len(paste)}; printf end")
    window.expect(b"start")
    window.paste(paste)
    assert window.expect(b"end") == paste
    assert window.exit_code() == 0


@test
def the_size_follows_the_window():
    window = Window("sh", "-c", "trap 'stty size; exit 0' WINCH; stty size; while sleep 0.1; do :; done")
    window.expect(b"24 80")
    window.resize(50, 132)
    window.expect(b"50 132")
    assert window.exit_code() == 0


def watch_size():
    """Returns a window whose program keeps printing its size, until it's closed."""
    return Window(sys.executable, "-c", """if True:
        import fcntl, struct, termios, time
        for _ in range(600):
            print(struct.unpack("4H", fcntl.ioctl(0, termios.TIOCGWINSZ, bytes(8))))
            time.sleep(0.05)
    """, cell=(9, 18))


@test
def so_does_the_size_in_pixels():
    if not shutil.which("perl"):
        return  # README.md gives this limit.
    window = watch_size()
    window.expect(b"(24, 80, 720, 432)")
    window.resize(50, 132)
    assert b"(50, 132, 0, 0)" not in window.expect(b"(50, 132, 1188, 900)")
    window.close()
    assert window.exit_code() == 129


@test
def rows_and_columns_follow_if_perl_is_missing_fails_or_hangs():
    os.mkdir("tools")
    for script in [None, "exit 1", "exec /bin/sleep 60"]:
        if script:
            with open("tools/perl", "w") as perl:
                perl.write(f"#!/bin/sh\n{script}\n")
            os.chmod("tools/perl", 0o755)
        with mock.patch.dict(os.environ, PATH=os.path.abspath("tools")):
            window = watch_size()
        window.expect(b"(24, 80, 0, 0)")
        window.resize(50, 132)
        window.expect(b"(50, 132, 0, 0)")
        window.close()
        assert window.exit_code() == 129


@test
def the_program_gets_the_terminals_own_modes():
    window = Window("stty", "-a", erase=b"\x08")
    window.expect(b" erase = ^H;")
    assert window.exit_code() == 0


@test
def her_redirections_reach_the_program():
    window = Window(*SHELL, "-c", f"{PROGRAM} run -- cat <(echo piped) missing 2> errors")
    window.expect(b"piped")
    assert window.exit_code() == 1
    assert "missing" in Path("errors").read_text()


@test
def a_program_inherits_what_it_would_with_no_relay():
    Path("describe").write_text("""
        env | grep -v ^_= | sort; pwd; umask; cat /proc/self/limits
        grep -E '^(SigBlk|SigIgn|NoNewPrivs)' /proc/self/status
        readlink /proc/self/fd/0 /proc/self/fd/2 | sed 's|^/dev/pts/.*|a terminal|'
        ls /proc/self/fd
    """)
    settings = ["", "STET_ROOT=/her/own EMPTY= ODD=$'a=\\xff'", "env -u HOME -u XDG_DATA_HOME"]
    redirections = ["", "2> errors", "3< describe 7> log"]
    for setting, redirection, job_control in itertools.product(settings, redirections, ["+m", "-m"]):
        window = Window(*SHELL, "-c", f"""
            set {job_control}; ulimit -Sn 1000; ulimit -Sc hard
            {setting} sh -c 'sh describe > direct' {redirection}
            {setting} {PROGRAM} run -- sh -c 'sh describe > relayed' {redirection}
            true
        """)
        assert window.exit_code() == 0
        direct, relayed = (Path(name).read_bytes().splitlines() for name in ["direct", "relayed"])
        assert direct == relayed, (setting, redirection, set(direct) ^ set(relayed))


@test
def a_program_can_open_its_terminal_again():
    # A script that logs to a file does this when it runs sudo or ssh.
    window = Window("sh", "-c", """
        exec < /dev/null > /dev/null 2>&1
        sleep 0.5; echo password: > /dev/tty
        sleep 0.5; read code < /dev/tty; exit $code
    """)
    window.expect(b"password:")
    window.type(b"7\r")
    assert window.exit_code() == 7


@test
def whatever_a_program_has_done_she_can_talk_to_it_until_it_ends():
    deeds = [
        "kill -STOP $$",
        "kill -STOP 0 | cat",
        "kill -TSTP 0",
        "exec < /dev/null > /dev/null 2>&1; sleep 0.2",
        "head -c 200000 /dev/zero > /dev/tty",
    ]
    ask = "echo asking > /dev/tty; read code < /dev/tty; echo bye > /dev/tty; exit $code"
    for first, second in itertools.product(deeds, repeat=2):
        window = Window("sh", "-c", f"{first}; {second}; {ask}")
        window.expect(b"asking")
        window.type(b"7\r")
        window.expect(b"bye")
        assert window.exit_code() == 7, (first, second)
        assert window.modes() == window.first_modes, (first, second)


@test
def the_default_is_her_shell():
    os.environ["SHELL"] = "/bin/false"
    assert Window().exit_code() == 1
    os.environ["SHELL"] = "/bin/true"
    assert Window().exit_code() == 0


@test
def failures_to_start_are_reported():
    window = Window("no-such-program")
    window.expect(b"can't start the program")
    assert window.exit_code() == 1

    Path("plain").write_text("true")
    os.chmod("plain", 0o755)
    for program, why in [("no-such-program", b"no such file"), ("./plain", b"neither a binary")]:
        window = launch(*RUN, program)
        window.expect(why)
        assert exit_shell(window) == 1

    piped = subprocess.run([PROGRAM, "run", "true"], input=b"", capture_output=True)
    assert piped.returncode == 1 and b"needs a terminal" in piped.stderr, piped


run_tests()
