#!/usr/bin/env python3
"""Signals reach a job as with no relay. hangups.py has what only a closed window does."""
import os
import shlex
import shutil
import signal
import time
from pathlib import Path

from harness import RUN, run_tests, test, test_both_ways, wait_until
from shell import (
    CTRL_BACKSLASH, CTRL_C, ECHO, exit_shell, is_running, launch, open_shell, processes, start,
    suspend,
)
from signal_log import STATES, logs, start_logging
from window import Window


def kill_when_stopped(window):
    suspend(window)
    window.enter(b"kill %1")


@test_both_ways
def nothing_runs_on_after_kill_or_a_closed_window(run):
    if not shutil.which("make"):
        return
    Path("Makefile").write_text(
        "serve:\n\tsh -c 'for i in $$(seq 8); do date >> ticks; sleep 1; done'\n"
    )
    ticks = Path("ticks")
    for end in [Window.close, kill_when_stopped]:
        ticks.write_text("")
        window = launch(*run, "make", "serve")
        wait_until(lambda: ticks.read_text().count("\n") == 2)
        wait_until(lambda: is_running("sleep", window))
        end(window)
        wait_until(lambda: not processes(window))
        assert ticks.read_text().count("\n") == 2, end


@test_both_ways
def kill_sends_term_and_a_closed_window_hup_with_time_to_save(run):
    for end, name in [(kill_when_stopped, "TERM"), (Window.close, "HUP")]:
        Path("got").write_text("")
        window = start(run, """
            for name in HUP TERM; do trap "trap '' HUP; sleep 1; echo $name >> got; exit" $name; done
            echo started; sleep 20
        """)
        wait_until(lambda: is_running("sleep", window))
        end(window)
        began = time.monotonic()
        wait_until(lambda: not processes(window))
        assert time.monotonic() - began < 3 and Path("got").read_text() == f"{name}\n"
        window.process.kill()


@test_both_ways
def a_program_that_survives_kill_stays_her_shells_job(run):
    window = start(run, 'trap "" TERM; echo started; sleep 5; exit 7')
    wait_until(lambda: is_running("sleep", window))
    kill_when_stopped(window)
    window.enter(b"sleep 0.5; jobs")
    window.expect(b"Running")
    window.enter(b"fg")
    assert exit_shell(window) == 7


@test_both_ways
def the_whole_job_gets_each_signal_once_and_no_other(run):
    names = ["SIGTERM", "SIGHUP", "SIGINT", "SIGQUIT", "SIGUSR1", "SIGUSR2", "SIGHUP"]
    for state in STATES:
        window, group = start_logging(run, state)
        for count, name in enumerate(names, 1):
            os.killpg(group, signal.Signals[name])
            if state == "stopped":
                window.enter(b"fg")
            wait_until(lambda: logs() == [names[:count]] * 2)
            if state == "stopped":
                suspend(window)
        if state != "foreground":
            window.enter(b"fg")
            window.expect(b"sh job")
        Path("done").touch()
        assert exit_shell(window) == 7, state
        wait_until(lambda: not processes(window))
        assert logs() == [names] * 2, state


@test_both_ways
def a_job_thats_started_in_the_background_can_be_killed_or_brought_back(run):
    for command, code in [(b"kill %1; while kill -0 %1; do sleep 0.05; done", 0), (b"fg", 7)]:
        window = open_shell()
        window.enter(shlex.join([*run, "sh", "-c", "sleep 3; touch ran; exit 7"]).encode() + b" &")
        window.enter(b"sleep 0.5; " + command)
        assert exit_shell(window) == code
        wait_until(lambda: not processes(window))
        assert os.path.exists("ran") == (command == b"fg")


@test_both_ways
def a_whole_job_can_be_killed_from_the_shell(run):
    for command in [b"true", b"bg; sleep 0.2"]:
        window = start(run, "sh -c 'echo $$ > pid; echo started; exec sleep 60'; exit")
        suspend(window)
        window.enter(command + b"; kill %1")
        wait_until(lambda: not os.path.exists(f"/proc/{int(Path('pid').read_text())}/cwd"))
        window.enter(b"while kill -0 %1; do sleep 0.05; done; exit 7")
        assert window.exit_code() == 7


@test_both_ways
def keys_that_signal_and_exit_codes_get_through(run):
    for script, key, code in [
        (ECHO, CTRL_C, 130),
        (f"ulimit -c 0; {ECHO}", CTRL_BACKSLASH, 131),
        ("trap 'exit 9' INT; echo started; while :; do sleep 0.05; done", CTRL_C, 9),
        ("echo started; read line; kill -KILL -$$", b"\r", 137),
        ("echo started; read line; exit 255", b"\r", 255),
    ]:
        window = start(run, script)
        window.type(key)
        assert exit_shell(window) == code, script


@test
def under_a_shell_the_program_gets_one_signal_and_time_to_save():
    saves = """
        for name in HUP TERM; do trap "echo $name >> log; sleep 0.3; echo saved >> log; exit" $name; done
        echo start"""
    for number, name, waits in [
        (signal.SIGHUP, "HUP", "read line"),  # This would just end if its input did before the signal.
        (signal.SIGTERM, "TERM", "read line"),
        (signal.SIGKILL, "HUP", "for _ in $(seq 600); do sleep 0.05; done"),
    ]:
        Path("log").write_text("")
        Path("saver").write_text(f"{saves}; {waits}")
        window = launch(*RUN, "sh", "saver")
        window.expect(b"start\r")
        os.killpg(os.tcgetpgrp(window.master), number)
        wait_until(lambda: Path("log").read_text() == f"{name}\nsaved\n")
        window.close()


@test
def a_killed_relay_restores_the_terminal_and_lets_the_program_save():
    window = Window("sh", "-c", "trap 'sleep 1; touch saved; exit' HUP; echo start; read line")
    window.expect(b"start")
    window.process.terminate()
    assert window.exit_code() == 143
    assert window.modes() == window.first_modes
    wait_until(lambda: os.path.exists("saved"))


@test
def any_signal_that_ends_the_relay_restores_the_terminal():
    for number in [signal.SIGHUP, signal.SIGINT, signal.SIGQUIT]:
        window = Window("sh", "-c", "echo start; read line")
        window.expect(b"start")
        window.process.send_signal(number)
        assert window.exit_code() == 128 + number
        assert window.modes() == window.first_modes


run_tests()
