#!/usr/bin/env python3
"""A program's end leaves its output, its exit code and the rest of its job as with no relay."""
import gzip
import itertools
import os
import time
from pathlib import Path

from harness import run_tests, test, test_both_ways, wait_until
from shell import exit_shell, is_here, launch, processes, start, suspend
from window import Window


@test_both_ways
def the_rest_of_a_job_finishes_its_files(run):
    window = launch(*run, "bash", "-c", "seq 300000 | tee >(gzip > log) >/dev/null; exit 7")
    assert exit_shell(window) == 7
    wait_until(lambda: not processes(window))
    assert gzip.decompress(Path("log").read_bytes()).count(b"\n") == 300_000

    window = launch(*run, "bash", "-c", "exec > >(tee log); seq 20000")
    window.expect(b"seq 20000")
    window.expect(b"20000")
    wait_until(lambda: not processes(window))
    assert Path("log").read_text().count("\n") == 20_000
    window.close()


@test_both_ways
def her_shell_doesnt_wait_for_the_rest_of_a_job(run):
    window = launch(*run, "sh", "-c", "(sleep 4; echo done > out) &")
    began = time.monotonic()
    window.enter(b"echo code $?")
    window.expect(b"code 0")
    assert time.monotonic() - began < 2 and not os.path.exists("out")
    wait_until(lambda: not processes(window))
    assert Path("out").read_text() == "done\n"
    window.close()


@test_both_ways
def however_a_program_ends_the_rest_is_shown_and_outlives_the_window(run):
    # It prints just after the program's end, and finishes only once her shell has gone.
    Path("rest").write_text("""
        echo started > $1
        while [ -e /proc/$2/cwd ]; do sleep 0.01; done
        sleep 0.3; echo last words > $1
        for _ in $(seq 600); do [ -e closed ] && exec mv closed survived; sleep 0.05; done
    """)
    leftovers = [
        "sh rest /dev/stdout $$ &",
        "sh rest /dev/tty $$ > /dev/null 2>&1 &",
        "timeout 60 sh rest /dev/stdout $$ &",  # in a group of its own
        "setsid sh rest /dev/stdout $$ &",
    ]
    os.mkfifo("go")
    endings = [("exit 7", 7, False), ("kill -KILL $$", 137, False), ("exit 7", 7, True)]
    for leftover, (ending, code, in_background) in itertools.product(leftovers, endings):
        window = start(run, f"{leftover} read go < go; {ending}")
        if in_background:
            suspend(window)
            window.enter(b"bg; echo > go; wait $!")
        else:
            Path("go").write_text("\n")
        window.show_until(lambda: b"last words" in window.unread)
        assert exit_shell(window) == code, (leftover, ending)
        window.close()
        Path("closed").touch()
        wait_until(lambda: not processes(window))
        os.remove("survived")


@test_both_ways
def what_she_types_after_the_program_ends_is_for_her_shell(run):
    window = start(run, "sleep 3 & echo $$ > pid; echo started")
    wait_until(lambda: not is_here(int(Path("pid").read_text())))
    window.show_for(0.3)
    window.type(b"exit 9\r")
    assert window.exit_code() == 9


@test_both_ways
def a_leftover_that_keeps_printing_doesnt_hold_her_shell(run):
    window = launch("sh", "-c", '"$@"; touch ended', "wrapper", *run, "sh", "-c", "timeout 3 yes &")
    began = time.monotonic()
    window.show_until(lambda: os.path.exists("ended"))
    assert time.monotonic() - began < 2
    window.close()


@test
def the_last_output_and_the_exit_code_arrive():
    for _ in range(20):
        window = Window("sh", "-c", "head -c 100000 /dev/zero; printf end; exit 7")
        assert window.expect(b"end") == bytes(100000)
        assert window.exit_code() == 7
        assert window.modes() == window.first_modes
    assert Window("sh", "-c", "kill -9 $$").exit_code() == 137


@test
def a_background_job_neither_holds_the_window_nor_dies_with_it():
    job = "for _ in $(seq 600); do [ -e closed ] && exec touch survived; sleep 0.1; done"
    assert Window("sh", "-c", f"trap '' HUP; ({job}) &").exit_code() == 0
    open("closed", "w").close()
    wait_until(lambda: os.path.exists("survived"))


run_tests()
