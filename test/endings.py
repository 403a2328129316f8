#!/usr/bin/env python3
"""A job that she starts from her shell ends as it does with no relay. Each test runs both ways."""
import gzip
import os
import time
from pathlib import Path

from shell import launch, run_both_ways
from window import wait_until


def processes(window):
    """Returns all that are working in this test's folder, apart from her shell."""
    pids = {int(name) for name in os.listdir("/proc") if name.isdigit()}
    return [pid for pid in pids - {os.getpid(), window.relay.pid} if is_here(pid)]


def is_here(pid):
    try:
        return os.readlink(f"/proc/{pid}/cwd") == os.getcwd()
    except OSError:
        return False


def exit_code(window):
    window.enter(b"exit")
    return window.exit_code()


def the_rest_of_a_job_finishes_its_files(run):
    window = launch(*run, "bash", "-c", "seq 300000 | tee >(gzip > log) >/dev/null; exit 7")
    assert exit_code(window) == 7
    wait_until(lambda: not processes(window))
    assert gzip.decompress(Path("log").read_bytes()).count(b"\n") == 300_000

    window = launch(*run, "bash", "-c", "exec > >(tee log); seq 20000")
    window.expect(b"seq 20000")
    window.expect(b"20000")
    wait_until(lambda: not processes(window))
    assert Path("log").read_text().count("\n") == 20_000
    window.close()


def her_shell_doesnt_wait_for_the_rest_of_a_job(run):
    window = launch(*run, "sh", "-c", "(sleep 4; echo done > out) &")
    began = time.monotonic()
    window.enter(b"echo code $?")
    window.expect(b"code 0")
    assert time.monotonic() - began < 2 and not os.path.exists("out")
    wait_until(lambda: not processes(window))
    assert Path("out").read_text() == "done\n"
    window.close()


run_both_ways(
    the_rest_of_a_job_finishes_its_files,
    her_shell_doesnt_wait_for_the_rest_of_a_job,
)
