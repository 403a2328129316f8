#!/usr/bin/env python3
"""Her `kill` and her window's closing reach a job as with no relay. Each test runs both ways."""
import shutil
import time
from pathlib import Path

from shell import exit_code, is_running, launch, processes, run_both_ways, start, suspend
from window import Window, wait_until


def kill_when_stopped(window):
    suspend(window)
    window.enter(b"kill %1")


def nothing_runs_on_after_kill_or_a_closed_window(run):
    if not shutil.which("make"):
        return
    Path("Makefile").write_text(
        "serve:\n\tsh -c 'for i in $$(seq 8); do date >> ticks; sleep 1; done'\n"
    )
    ticks = Path("ticks")
    for end in [Window.close, kill_when_stopped]:
        ticks.write_text("")
        window = launch(*run, "make", "serve")
        wait_until(lambda: ticks.read_text().count("\n") == 2)
        wait_until(lambda: is_running("sleep", window))
        end(window)
        wait_until(lambda: not processes(window))
        assert ticks.read_text().count("\n") == 2, end


def kill_sends_term_and_a_closed_window_hup_with_time_to_save(run):
    for end, name in [(kill_when_stopped, "TERM"), (Window.close, "HUP")]:
        Path("got").write_text("")
        window = start(run, """
            for name in HUP TERM; do trap "trap '' HUP; sleep 1; echo $name >> got; exit" $name; done
            echo started; sleep 20
        """)
        wait_until(lambda: is_running("sleep", window))
        end(window)
        began = time.monotonic()
        wait_until(lambda: not processes(window))
        assert time.monotonic() - began < 3 and Path("got").read_text() == f"{name}\n"
        window.relay.kill()


def a_program_that_survives_kill_stays_her_shells_job(run):
    window = start(run, 'trap "" TERM; echo started; sleep 5; exit 7')
    wait_until(lambda: is_running("sleep", window))
    kill_when_stopped(window)
    window.enter(b"sleep 0.5; jobs")
    window.expect(b"Running")
    window.enter(b"fg")
    assert exit_code(window) == 7


run_both_ways(
    nothing_runs_on_after_kill_or_a_closed_window,
    kill_sends_term_and_a_closed_window_hup_with_time_to_save,
    a_program_that_survives_kill_stays_her_shells_job,
)
