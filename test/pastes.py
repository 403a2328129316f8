#!/usr/bin/env python3
"""Her keys get through after a stop during a paste, with the relay as without it."""
import os
import signal
from pathlib import Path

from shell import CTRL_C, CTRL_D, CTRL_U, run_both_ways, start

LINE = b"#" * 99 + b"\n"  # This is harmless if her shell gets it.


def stop_during_paste(window, lines, number):
    """Returns once `fg` has given the job the terminal again."""
    job = int(Path("pid").read_text())
    sender = window.paste(LINE * lines)
    window.show_for(0.2)
    os.killpg(job, number)
    window.expect(b"Stopped")
    window.show_until(lambda: not sender.is_alive())
    window.paste(CTRL_U + b"fg\r")
    window.show_until(lambda: "stopped" not in Path(f"/proc/{job}/status").read_text())


def keys_work_after_a_stop_during_a_long_paste(run):
    for key, code in [(CTRL_D, 0), (CTRL_C, 130)]:
        Path("got").write_text("")
        window = start(run, "echo $$ > pid; echo started; sleep 3; cat > got")
        stop_during_paste(window, 300, signal.SIGTSTP)
        window.type(b"hello\r")
        window.show_until(lambda: Path("got").read_text().endswith("hello\n"))
        window.unread = b""  # The paste may have made many prompts.
        window.type(key)
        window.enter(b"exit")
        assert window.exit_code() == code


run_both_ways(
    keys_work_after_a_stop_during_a_long_paste,
)
