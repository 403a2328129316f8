#!/usr/bin/env python3
"""Closing her window does to a job what it does with no relay."""
import os
import signal
import time
from pathlib import Path

from harness import run_tests, test_both_ways, wait_until
from shell import processes, start, suspend
from signal_log import STATES, logs, start_logging


@test_both_ways
def closing_the_window_lets_a_program_save_even_if_its_stopped(run):
    for is_stopped in [False, True]:
        # Bash sends a stopped job SIGTERM as well.
        saves = f"trap 'trap \"\" HUP TERM; sleep 0.2; touch saved{is_stopped}; exit' HUP TERM"
        window = start(run, f"{saves}; (echo started; exec sleep 60) & wait")
        if is_stopped:
            suspend(window)
        window.close()
        wait_until(lambda: os.path.exists(f"saved{is_stopped}"))


@test_both_ways
def a_closed_window_hangs_up_the_whole_job_whatever_it_was_doing(run):
    for state in STATES:
        window, group = start_logging(run, state)
        expected = {"SIGHUP"}
        if state == "stopped":
            os.killpg(group, signal.SIGTERM)  # Bash sends this too, unless it sees the job continue.
            expected.add("SIGTERM")
        if state != "foreground":
            # At its prompt, bash may take the window's closing for Ctrl-D, and hang nothing up.
            window.enter(b"echo bu''sy; for _ in {1..600}; do sleep 0.05; done")
            window.expect(b"busy")
        window.close()
        wait_until(lambda: [set(log) for log in logs()] == [expected] * 2)
        wait_until(lambda: len(processes(window)) == 2)  # Nothing of the relay is left.
        Path("done").touch()
        wait_until(lambda: not processes(window))


@test_both_ways
def a_job_that_she_has_disowned_outlives_the_window(run):
    os.mkfifo("go")
    window = start(run, "echo started; read go < go; echo unseen; sleep 0.2; touch survived")
    suspend(window)
    window.enter(b"bg; disown; sleep 0.2; echo be''hind")
    window.expect(b"behind")
    window.close()
    window.exit_code()
    time.sleep(0.3)
    assert processes(window)
    Path("go").write_text("\n")
    wait_until(lambda: not processes(window))
    assert os.path.exists("survived")


run_tests()
