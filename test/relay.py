#!/usr/bin/env python3
"""A terminal works through the relay as it does without it."""
import itertools
import os
import shutil
import signal
import subprocess
import sys
import termios
from pathlib import Path
from unittest import mock

from harness import PROGRAM, RUN, run_tests, test, wait_until
from shell import CTRL_C, CTRL_Z, exit_shell, is_running, launch, suspend
from window import SHELL, Window


@test
def every_byte_passes_both_ways():
    paste = bytes(range(256)) * 4096
    window = Window("sh", "-c", f"stty raw -echo; printf start; head -c {len(paste)}; printf end")
    window.expect(b"start")
    window.paste(paste)
    assert window.expect(b"end") == paste
    assert window.exit_code() == 0


@test
def the_last_output_and_the_exit_code_arrive():
    for _ in range(20):
        window = Window("sh", "-c", "head -c 100000 /dev/zero; printf end; exit 7")
        assert window.expect(b"end") == bytes(100000)
        assert window.exit_code() == 7
        assert window.modes() == window.first_modes
    assert Window("sh", "-c", "kill -9 $$").exit_code() == 137


@test
def the_size_follows_the_window():
    window = Window("sh", "-c", "trap 'stty size; exit 0' WINCH; stty size; while sleep 0.1; do :; done")
    window.expect(b"24 80")
    window.resize(50, 132)
    window.expect(b"50 132")
    assert window.exit_code() == 0


def watch_size():
    """Returns a window whose program keeps printing its size, until it's closed."""
    return Window(sys.executable, "-c", """if True:
        import fcntl, struct, termios, time
        for _ in range(600):
            print(struct.unpack("4H", fcntl.ioctl(0, termios.TIOCGWINSZ, bytes(8))))
            time.sleep(0.05)
    """, cell=(9, 18))


@test
def so_does_the_size_in_pixels():
    if not shutil.which("perl"):
        return  # README.md gives this limit.
    window = watch_size()
    window.expect(b"(24, 80, 720, 432)")
    window.resize(50, 132)
    assert b"(50, 132, 0, 0)" not in window.expect(b"(50, 132, 1188, 900)")
    window.close()
    assert window.exit_code() == 129


@test
def rows_and_columns_follow_if_perl_is_missing_fails_or_hangs():
    os.mkdir("tools")
    for script in [None, "exit 1", "exec /bin/sleep 60"]:
        if script:
            with open("tools/perl", "w") as perl:
                perl.write(f"#!/bin/sh\n{script}\n")
            os.chmod("tools/perl", 0o755)
        with mock.patch.dict(os.environ, PATH=os.path.abspath("tools")):
            window = watch_size()
        window.expect(b"(24, 80, 0, 0)")
        window.resize(50, 132)
        window.expect(b"(50, 132, 0, 0)")
        window.close()
        assert window.exit_code() == 129


@test
def the_program_gets_the_terminals_own_modes():
    window = Window("stty", "-a", erase=b"\x08")
    window.expect(b" erase = ^H;")
    assert window.exit_code() == 0


@test
def her_redirections_reach_the_program():
    window = Window(*SHELL, "-c", f"{PROGRAM} run -- cat <(echo piped) missing 2> errors")
    window.expect(b"piped")
    assert window.exit_code() == 1
    assert "missing" in Path("errors").read_text()


@test
def a_program_inherits_what_it_would_with_no_relay():
    Path("describe").write_text("""
        env | grep -v ^_= | sort; pwd; umask; cat /proc/self/limits
        grep -E '^(SigBlk|SigIgn|NoNewPrivs)' /proc/self/status
        readlink /proc/self/fd/0 /proc/self/fd/2 | sed 's|^/dev/pts/.*|a terminal|'
        ls /proc/self/fd
    """)
    settings = ["", "STET_ROOT=/her/own EMPTY= ODD=$'a=\\xff'", "env -u HOME -u XDG_DATA_HOME"]
    redirections = ["", "2> errors", "3< describe 7> log"]
    for setting, redirection, job_control in itertools.product(settings, redirections, ["+m", "-m"]):
        window = Window(*SHELL, "-c", f"""
            set {job_control}; ulimit -Sn 1000; ulimit -Sc hard
            {setting} sh -c 'sh describe > direct' {redirection}
            {setting} {PROGRAM} run -- sh -c 'sh describe > relayed' {redirection}
            true
        """)
        assert window.exit_code() == 0
        direct, relayed = (Path(name).read_bytes().splitlines() for name in ["direct", "relayed"])
        assert direct == relayed, (setting, redirection, set(direct) ^ set(relayed))


@test
def job_control_works():
    window = Window(*SHELL)
    window.enter(b"sh -c 'echo job$((1+1)); exec sleep 60'")
    window.expect(b"job2")
    suspend(window)
    window.enter(b"sh -c 'echo job$((1+2)); exec sleep 60'")
    window.expect(b"job3")
    window.type(CTRL_C)
    window.enter(b"echo code $?")
    window.expect(b"code 130")
    window.close()
    assert window.exit_code() == 129


def is_raw(window):
    return not window.modes()[3] & termios.ISIG


@test
def ctrl_z_gives_her_the_shell_until_fg():
    window = launch(*RUN, "sh", "-c", "read line; exit 7")
    wait_until(lambda: is_raw(window))
    suspend(window)
    window.enter(b"echo sum$((1+1))")
    assert b"echo sum$((1+1))" in window.expect(b"sum2")
    window.enter(b"fg; exit")
    window.type(b"\n")
    assert window.exit_code() == 7


@test
def what_ignores_ctrl_z_isnt_shown_until_fg():
    script = '(trap "" TSTP; sleep 3; echo $((6*7))) & wait; exit 7'
    window = launch(*RUN, "sh", "-c", script)
    wait_until(lambda: is_running("sleep", window))
    suspend(window)
    window.expect(b"ready> ")
    wait_until(lambda: not is_running("sleep", window))
    window.show_for(0.5)
    assert b"42" not in window.unread
    window.type(b"fg\r")
    window.expect(b"42\r")
    assert exit_shell(window) == 7


@test
def vim_is_suspended_and_resumed():
    if not shutil.which("vim"):
        return
    window = launch(*RUN, "vim", "-u", "NONE", "-i", "NONE", "notes.txt")
    window.expect(b"[New")
    suspend(window)
    window.enter(b"fg; exit")
    window.expect(b"\x1b[?1049h")  # It's back on the alternate screen.
    window.type(b"iback\x1b:wq\r")
    assert window.exit_code() == 0
    assert Path("notes.txt").read_text() == "back\n"


@test
def ctrl_z_does_nothing_if_theres_no_shell():
    window = Window("sh", "-c", "read line; exit 7")
    wait_until(lambda: is_raw(window))
    window.type(CTRL_Z + b"\r")
    assert window.exit_code() == 7


# This is how nano suspends itself at Ctrl-Z.
SUSPENDS = "echo leaving$((1+1)); kill -STOP 0; echo back$((1+1)); read line; eval $line; exit 7"


@test
def a_program_that_stops_itself_gives_her_the_shell_until_fg():
    window = launch(*RUN, "sh", "-c", SUSPENDS, relayed=True)  # Her shell has a relay too.
    window.expect(b"leaving2")
    window.expect(b"Stopped")
    window.resize(50, 132)
    window.enter(b"fg; exit")
    window.expect(b"back2\r\n")
    window.type(b"until stty size | grep 132; do sleep 0.1; done\r")
    window.expect(b"50 132")
    assert window.exit_code() == 7


@test
def a_relay_thats_stopped_and_continued_takes_the_terminal_back():
    window = Window("sh", "-c", "echo start; read line")
    window.expect(b"start")
    raw = window.modes()
    window.process.send_signal(signal.SIGSTOP)
    os.waitpid(window.process.pid, os.WUNTRACED)
    termios.tcsetattr(window.terminal, termios.TCSANOW, window.first_modes)  # as her shell would
    window.process.send_signal(signal.SIGCONT)
    wait_until(lambda: window.modes() == raw)
    window.type(b"\r")
    assert window.exit_code() == 0


@test
def a_stopped_program_carries_on_if_theres_no_shell():
    window = Window("sh", "-c", SUSPENDS)
    window.expect(b"back2\r\n")
    window.type(b"\r")
    assert window.exit_code() == 7
    assert window.modes() == window.first_modes


@test
def a_program_can_open_its_terminal_again():
    # A script that logs to a file does this when it runs sudo or ssh.
    window = Window("sh", "-c", """
        exec < /dev/null > /dev/null 2>&1
        sleep 0.5; echo password: > /dev/tty
        sleep 0.5; read code < /dev/tty; exit $code
    """)
    window.expect(b"password:")
    window.type(b"7\r")
    assert window.exit_code() == 7


@test
def whatever_a_program_has_done_she_can_talk_to_it_until_it_ends():
    deeds = [
        "kill -STOP $$",
        "kill -STOP 0 | cat",
        "kill -TSTP 0",
        "exec < /dev/null > /dev/null 2>&1; sleep 0.2",
        "head -c 200000 /dev/zero > /dev/tty",
    ]
    ask = "echo asking > /dev/tty; read code < /dev/tty; echo bye > /dev/tty; exit $code"
    for first, second in itertools.product(deeds, repeat=2):
        window = Window("sh", "-c", f"{first}; {second}; {ask}")
        window.expect(b"asking")
        window.type(b"7\r")
        window.expect(b"bye")
        assert window.exit_code() == 7, (first, second)
        assert window.modes() == window.first_modes, (first, second)


@test
def a_background_job_neither_holds_the_window_nor_dies_with_it():
    job = "for _ in $(seq 600); do [ -e closed ] && exec touch survived; sleep 0.1; done"
    assert Window("sh", "-c", f"trap '' HUP; ({job}) &").exit_code() == 0
    open("closed", "w").close()
    wait_until(lambda: os.path.exists("survived"))


@test
def a_stopped_relay_restores_the_terminal_and_lets_the_program_save():
    window = Window("sh", "-c", "trap 'sleep 1; touch saved; exit' HUP; echo start; read line")
    window.expect(b"start")
    window.process.terminate()
    assert window.exit_code() == 143
    assert window.modes() == window.first_modes
    wait_until(lambda: os.path.exists("saved"))


@test
def under_a_shell_the_program_gets_one_signal_and_time_to_save():
    saves = """
        for name in HUP TERM; do trap "echo $name >> log; sleep 0.3; echo saved >> log; exit" $name; done
        echo start"""
    for number, name, waits in [
        (signal.SIGHUP, "HUP", "read line"),  # This would just end if its input did before the signal.
        (signal.SIGTERM, "TERM", "read line"),
        (signal.SIGKILL, "HUP", "for _ in $(seq 600); do sleep 0.05; done"),
    ]:
        Path("log").write_text("")
        Path("saver").write_text(f"{saves}; {waits}")
        window = launch(*RUN, "sh", "saver")
        window.expect(b"start\r")
        os.killpg(os.tcgetpgrp(window.master), number)
        wait_until(lambda: Path("log").read_text() == f"{name}\nsaved\n")
        window.close()


@test
def any_signal_that_stops_it_restores_the_terminal():
    for number in [signal.SIGHUP, signal.SIGINT, signal.SIGQUIT]:
        window = Window("sh", "-c", "echo start; read line")
        window.expect(b"start")
        window.process.send_signal(number)
        assert window.exit_code() == 128 + number
        assert window.modes() == window.first_modes


@test
def the_default_is_her_shell():
    os.environ["SHELL"] = "/bin/false"
    assert Window().exit_code() == 1
    os.environ["SHELL"] = "/bin/true"
    assert Window().exit_code() == 0


@test
def failures_to_start_are_reported():
    window = Window("no-such-program")
    window.expect(b"can't start the program")
    assert window.exit_code() == 1

    Path("plain").write_text("true")
    os.chmod("plain", 0o755)
    for program, why in [("no-such-program", b"no such file"), ("./plain", b"neither a binary")]:
        window = launch(*RUN, program)
        window.expect(why)
        assert exit_shell(window) == 1

    piped = subprocess.run([PROGRAM, "run", "true"], input=b"", capture_output=True)
    assert piped.returncode == 1 and b"needs a terminal" in piped.stderr, piped


run_tests()
