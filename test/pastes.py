#!/usr/bin/env python3
"""Her keys get through after a stop during a paste, with the relay as without it."""
import itertools
import os
import select
import shutil
import signal
from pathlib import Path

from harness import run_tests, test_both_ways
from shell import CTRL_C, CTRL_D, CTRL_U, exit_shell, start

LINE = b"#" * 99 + b"\n"  # This is harmless if her shell gets it.


def stop_during_paste(window, lines, number):
    """Returns once `fg` has given the job the terminal again."""
    job = int(Path("pid").read_text())
    sender = window.paste(LINE * lines)
    window.show_for(0.2)
    os.killpg(job, number)
    window.expect(b"Stopped")
    window.show_until(lambda: not sender.is_alive())
    window.paste(CTRL_U + b"fg\r")
    window.show_until(lambda: "stopped" not in Path(f"/proc/{job}/status").read_text())
    window.show_until(lambda: not select.select([window.master], [], [], 0)[0])
    window.unread = b""  # Her shell has prompted for each line that it got.


@test_both_ways
def keys_work_after_a_stop_during_a_long_paste(run):
    for key, code in [(CTRL_D, 0), (CTRL_C, 130)]:
        Path("got").write_text("")
        window = start(run, "echo $$ > pid; echo started; sleep 3; cat > got")
        stop_during_paste(window, 300, signal.SIGTSTP)
        window.type(b"hello\r")
        window.show_until(lambda: Path("got").read_text().endswith("hello\n"))
        window.type(key)
        assert exit_shell(window) == code


@test_both_ways
def no_paste_is_left_in_the_way_of_ctrl_c_even_if_the_program_never_reads(run):
    if not shutil.which("perl"):
        return  # README.md gives this limit.
    # These fit in the terminal's line buffer, in the buffers behind it, and in neither.
    for lines, mode in itertools.product([10, 60, 600], ["icanon", "-icanon"]):
        window = start(run, f"stty {mode}; echo $$ > pid; echo started; exec sleep 60")
        for number in [signal.SIGTSTP, signal.SIGSTOP]:
            stop_during_paste(window, lines, number)
        window.type(CTRL_C)
        assert exit_shell(window) == 130, (lines, mode)


run_tests()
