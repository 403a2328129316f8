#!/usr/bin/env python3
"""Her `kill` and her window's closing reach a job as with no relay. Each test runs both ways."""
import os
import shlex
import shutil
import signal
import time
from pathlib import Path

from harness import run_tests, test_both_ways, wait_until
from shell import exit_shell, is_running, launch, open_shell, processes, python, start, suspend
from window import Window


def kill_when_stopped(window):
    suspend(window)
    window.enter(b"kill %1")


@test_both_ways
def nothing_runs_on_after_kill_or_a_closed_window(run):
    if not shutil.which("make"):
        return
    Path("Makefile").write_text(
        "serve:\n\tsh -c 'for i in $$(seq 8); do date >> ticks; sleep 1; done'\n"
    )
    ticks = Path("ticks")
    for end in [Window.close, kill_when_stopped]:
        ticks.write_text("")
        window = launch(*run, "make", "serve")
        wait_until(lambda: ticks.read_text().count("\n") == 2)
        wait_until(lambda: is_running("sleep", window))
        end(window)
        wait_until(lambda: not processes(window))
        assert ticks.read_text().count("\n") == 2, end


@test_both_ways
def kill_sends_term_and_a_closed_window_hup_with_time_to_save(run):
    for end, name in [(kill_when_stopped, "TERM"), (Window.close, "HUP")]:
        Path("got").write_text("")
        window = start(run, """
            for name in HUP TERM; do trap "trap '' HUP; sleep 1; echo $name >> got; exit" $name; done
            echo started; sleep 20
        """)
        wait_until(lambda: is_running("sleep", window))
        end(window)
        began = time.monotonic()
        wait_until(lambda: not processes(window))
        assert time.monotonic() - began < 3 and Path("got").read_text() == f"{name}\n"
        window.process.kill()


@test_both_ways
def a_program_that_survives_kill_stays_her_shells_job(run):
    window = start(run, 'trap "" TERM; echo started; sleep 5; exit 7')
    wait_until(lambda: is_running("sleep", window))
    kill_when_stopped(window)
    window.enter(b"sleep 0.5; jobs")
    window.expect(b"Running")
    window.enter(b"fg")
    assert exit_shell(window) == 7


# A parent and its child each log every signal and survive it. They end once there's a file `done`.
LOGS_SIGNALS = "exec " + python("""if True:
    caught = {SIGHUP, SIGINT, SIGQUIT, SIGTERM, SIGUSR1, SIGUSR2}
    pthread_sigmask(SIG_BLOCK, caught)
    who = "parent" if os.fork() else "child"
    if who == "child": os.write(1, b"started")
    for _ in range(1200):
        if os.path.exists("done"): break
        for number in sigpending() & caught:
            with open(who, "a") as log: print(Signals(sigwait({number})).name, file=log)
        time.sleep(0.05)
    os._exit(7)
""")


def start_logging(run, state):
    """Returns the window, and the group that her shell knows the job by."""
    Path("done").unlink(missing_ok=True)
    for who in ["parent", "child"]:
        Path(who).write_text("")
    window = start(run, LOGS_SIGNALS)
    group = os.tcgetpgrp(window.master)
    if state != "foreground":
        suspend(window)
    if state == "background":
        window.enter(b"bg; sleep 0.2; echo be''hind")
        window.expect(b"behind")
    return window, group


def logs():
    return [Path(who).read_text().split() for who in ["parent", "child"]]


STATES = ["foreground", "stopped", "background"]


@test_both_ways
def the_whole_job_gets_each_signal_once_and_no_other(run):
    names = ["SIGTERM", "SIGHUP", "SIGINT", "SIGQUIT", "SIGUSR1", "SIGUSR2", "SIGHUP"]
    for state in STATES:
        window, group = start_logging(run, state)
        for count, name in enumerate(names, 1):
            os.killpg(group, signal.Signals[name])
            if state == "stopped":
                window.enter(b"fg")
            wait_until(lambda: logs() == [names[:count]] * 2)
            if state == "stopped":
                suspend(window)
        if state != "foreground":
            window.enter(b"fg")
            window.expect(b"sh job")
        Path("done").touch()
        assert exit_shell(window) == 7, state
        wait_until(lambda: not processes(window))
        assert logs() == [names] * 2, state


@test_both_ways
def a_closed_window_hangs_up_the_whole_job_whatever_it_was_doing(run):
    for state in STATES:
        window, group = start_logging(run, state)
        expected = {"SIGHUP"}
        if state == "stopped":
            os.killpg(group, signal.SIGTERM)  # Bash sends this too, unless it sees the job continue.
            expected.add("SIGTERM")
        if state != "foreground":
            # At its prompt, bash may take the window's closing for Ctrl-D, and hang nothing up.
            window.enter(b"echo bu''sy; for _ in {1..600}; do sleep 0.05; done")
            window.expect(b"busy")
        window.close()
        wait_until(lambda: [set(log) for log in logs()] == [expected] * 2)
        wait_until(lambda: len(processes(window)) == 2)  # Nothing of the relay is left.
        Path("done").touch()
        wait_until(lambda: not processes(window))


@test_both_ways
def a_job_that_she_has_disowned_outlives_the_window(run):
    os.mkfifo("go")
    window = start(run, "echo started; read go < go; echo unseen; sleep 0.2; touch survived")
    suspend(window)
    window.enter(b"bg; disown; sleep 0.2; echo be''hind")
    window.expect(b"behind")
    window.close()
    window.exit_code()
    time.sleep(0.3)
    assert processes(window)
    Path("go").write_text("\n")
    wait_until(lambda: not processes(window))
    assert os.path.exists("survived")


@test_both_ways
def a_job_thats_started_in_the_background_can_be_killed_or_brought_back(run):
    for command, code in [(b"kill %1; while kill -0 %1; do sleep 0.05; done", 0), (b"fg", 7)]:
        window = open_shell()
        window.enter(shlex.join([*run, "sh", "-c", "sleep 3; touch ran; exit 7"]).encode() + b" &")
        window.enter(b"sleep 0.5; " + command)
        assert exit_shell(window) == code
        wait_until(lambda: not processes(window))
        assert os.path.exists("ran") == (command == b"fg")


run_tests()
