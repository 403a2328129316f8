#!/usr/bin/env python3
"""Job control is the same with the relay as without it. Each test here runs both ways."""
import os
from pathlib import Path

from harness import run_tests, test_both_ways, wait_until
from shell import CTRL_BACKSLASH, CTRL_C, CTRL_Z, exit_shell, python, start, suspend
from window import Window

# Repeats each line, until an empty one.
ECHO = 'echo started; while read line && [ "$line" ]; do echo got $line; done; exit 7'


def tidies_up_and_stops(number):
    """Does as ECHO, but takes a moment to put the screen back at Ctrl-Z, as a pager does."""
    return python(f"""if True:
        def stop(*_):
            time.sleep(0.05)
            os.write(1, b"tidied")
            signal(SIGTSTP, SIG_DFL)
            os.kill(os.getpid(), {number})
            signal(SIGTSTP, stop)
        signal(SIGTSTP, stop)
        signal(SIGALRM, lambda *_: None)  # Python misses a signal that comes just before a read.
        setitimer(ITIMER_REAL, 0.05, 0.05)
        print("started")
        while line := os.read(0, 99).strip():
            print("got", line.decode())
        os._exit(7)
    """)


def talk(window):
    window.type(b"hello\n")  # A CR stays a CR if the shell still has the terminal.
    window.expect(b"got hello")


@test_both_ways
def any_job_stops_and_resumes_again_and_again(run):
    for script in [
        ECHO,
        f"({ECHO}) | cat; exit 7",
        f"exec {tidies_up_and_stops('SIGTSTP')}",
        f"exec {tidies_up_and_stops('SIGSTOP')}",
    ]:
        window = start(run, script)
        for _ in range(3):
            assert (b"tidied" in suspend(window)) == ("tidied" in script)
            window.enter(b" fg")  # A subshell that is slow to stop may take the first key.
            talk(window)
        window.type(b"\r")
        assert exit_shell(window) == 7, script


@test_both_ways
def a_pager_under_the_program_gets_to_put_the_screen_back(run):
    window = start(run, f"{tidies_up_and_stops('SIGTSTP')}; exit")
    window.type(CTRL_Z)
    window.expect(b"tidied")
    window.close()


@test_both_ways
def a_program_that_ignores_ctrl_z_carries_on(run):
    for refusal in ["trap '' TSTP", "stty susp undef"]:
        window = start(run, f"{refusal}; echo started; read line; exit 7")
        window.type(CTRL_Z + b"\r")
        assert exit_shell(window) == 7, refusal


@test_both_ways
def with_no_shell_no_part_of_a_job_stops(run):
    for script in [ECHO, f"trap : TSTP; ({ECHO}); exit"]:
        for wrapper in [[], ["sh", "-c", '"$@"; exit', "wrapper"]]:
            window = Window(*wrapper, *run, "sh", "-c", script, relayed=False)
            window.expect(b"started")
            window.type(CTRL_Z)
            talk(window)
            window.type(b"\r")
            assert window.exit_code() == 7, (script, wrapper)


@test_both_ways
def a_job_runs_in_the_background_until_it_needs_the_terminal(run):
    os.mkfifo("go")
    window = start(run, f"echo started; read go < go; echo built; read go < go; {ECHO}")
    suspend(window)
    window.enter(b"bg")
    window.enter(b"exec 3> go; echo >&3")
    window.expect(b"built")
    window.type(b"echo >&3\r")
    window.expect(b"Stopped")
    window.type(b"fg; exit\r")
    talk(window)
    window.type(b"\r")
    assert window.exit_code() == 7


@test_both_ways
def a_job_can_end_in_the_background_or_be_brought_back(run):
    os.mkfifo("go")
    window = start(run, "echo started; read go < go; exit 7")
    suspend(window)
    window.enter(b"bg; echo > go; wait $!; exit")
    assert window.exit_code() == 7

    window = start(run, "exec " + python("""if True:
        print("started")
        while os.tcgetpgrp(0) == os.getpid(): time.sleep(0.01)
        print("behind")
        while os.tcgetpgrp(0) != os.getpid(): time.sleep(0.01)
        while os.get_terminal_size().columns != 132: time.sleep(0.01)
        print("got", input())
    """))
    suspend(window)
    window.enter(b"bg")
    window.expect(b"behind")
    window.resize(50, 132)
    window.type(b"fg; exit\r")
    talk(window)
    assert window.exit_code() == 0


@test_both_ways
def a_whole_job_can_be_killed_from_the_shell(run):
    for command in [b"true", b"bg; sleep 0.2"]:
        window = start(run, "sh -c 'echo $$ > pid; echo started; exec sleep 60'; exit")
        suspend(window)
        window.enter(command + b"; kill %1")
        wait_until(lambda: not os.path.exists(f"/proc/{int(Path('pid').read_text())}/cwd"))
        window.enter(b"while kill -0 %1; do sleep 0.05; done; exit 7")
        assert window.exit_code() == 7


@test_both_ways
def keys_that_signal_and_exit_codes_get_through(run):
    for script, key, code in [
        (ECHO, CTRL_C, 130),
        (f"ulimit -c 0; {ECHO}", CTRL_BACKSLASH, 131),
        ("trap 'exit 9' INT; echo started; while :; do sleep 0.05; done", CTRL_C, 9),
        ("echo started; read line; kill -KILL -$$", b"\r", 137),
        ("echo started; read line; exit 255", b"\r", 255),
    ]:
        window = start(run, script)
        window.type(key)
        assert exit_shell(window) == code, script


@test_both_ways
def closing_the_window_lets_a_program_save_even_if_its_stopped(run):
    for is_stopped in [False, True]:
        # Bash sends a stopped job SIGTERM as well.
        saves = f"trap 'trap \"\" HUP TERM; sleep 0.2; touch saved{is_stopped}; exit' HUP TERM"
        window = start(run, f"{saves}; (echo started; exec sleep 60) & wait")
        if is_stopped:
            suspend(window)
        window.close()
        wait_until(lambda: os.path.exists(f"saved{is_stopped}"))


run_tests()
