#!/usr/bin/env python3
"""A job stops, and comes back at `fg` or `bg`, as it does with no relay."""
import os
import shutil
import signal
import termios
from pathlib import Path

from harness import RUN, run_tests, test, test_both_ways, wait_until
from shell import CTRL_C, CTRL_Z, ECHO, exit_shell, is_running, launch, python, start, suspend
from window import SHELL, Window


def tidies_up_and_stops(number):
    """Does as ECHO, but takes a moment to put the screen back at Ctrl-Z, as a pager does."""
    return python(f"""if True:
        def stop(*_):
            time.sleep(0.05)
            os.write(1, b"tidied")
            signal(SIGTSTP, SIG_DFL)
            os.kill(os.getpid(), {number})
            signal(SIGTSTP, stop)
        signal(SIGTSTP, stop)
        signal(SIGALRM, lambda *_: None)  # Python misses a signal that comes just before a read.
        setitimer(ITIMER_REAL, 0.05, 0.05)
        print("started")
        while line := os.read(0, 99).strip():
            print("got", line.decode())
        os._exit(7)
    """)


def talk(window):
    window.type(b"hello\n")  # A CR stays a CR if the shell still has the terminal.
    window.expect(b"got hello")


@test_both_ways
def any_job_stops_and_resumes_again_and_again(run):
    for script in [
        ECHO,
        f"({ECHO}) | cat; exit 7",
        f"exec {tidies_up_and_stops('SIGTSTP')}",
        f"exec {tidies_up_and_stops('SIGSTOP')}",
    ]:
        window = start(run, script)
        for _ in range(3):
            assert (b"tidied" in suspend(window)) == ("tidied" in script)
            window.enter(b" fg")  # A subshell that is slow to stop may take the first key.
            talk(window)
        window.type(b"\r")
        assert exit_shell(window) == 7, script


@test_both_ways
def a_pager_under_the_program_gets_to_put_the_screen_back(run):
    window = start(run, f"{tidies_up_and_stops('SIGTSTP')}; exit")
    window.type(CTRL_Z)
    window.expect(b"tidied")
    window.close()


@test_both_ways
def a_program_that_ignores_ctrl_z_carries_on(run):
    for refusal in ["trap '' TSTP", "stty susp undef"]:
        window = start(run, f"{refusal}; echo started; read line; exit 7")
        window.type(CTRL_Z + b"\r")
        assert exit_shell(window) == 7, refusal


@test_both_ways
def with_no_shell_no_part_of_a_job_stops(run):
    for script in [ECHO, f"trap : TSTP; ({ECHO}); exit"]:
        for wrapper in [[], ["sh", "-c", '"$@"; exit', "wrapper"]]:
            window = Window(*wrapper, *run, "sh", "-c", script, relayed=False)
            window.expect(b"started")
            window.type(CTRL_Z)
            talk(window)
            window.type(b"\r")
            assert window.exit_code() == 7, (script, wrapper)


@test_both_ways
def a_job_runs_in_the_background_until_it_needs_the_terminal(run):
    os.mkfifo("go")
    window = start(run, f"echo started; read go < go; echo built; read go < go; {ECHO}")
    suspend(window)
    window.enter(b"bg")
    window.enter(b"exec 3> go; echo >&3")
    window.expect(b"built")
    window.type(b"echo >&3\r")
    window.expect(b"Stopped")
    window.type(b"fg; exit\r")
    talk(window)
    window.type(b"\r")
    assert window.exit_code() == 7


@test_both_ways
def a_job_can_end_in_the_background_or_be_brought_back(run):
    os.mkfifo("go")
    window = start(run, "echo started; read go < go; exit 7")
    suspend(window)
    window.enter(b"bg; echo > go; wait $!; exit")
    assert window.exit_code() == 7

    window = start(run, "exec " + python("""if True:
        print("started")
        while os.tcgetpgrp(0) == os.getpid(): time.sleep(0.01)
        print("behind")
        while os.tcgetpgrp(0) != os.getpid(): time.sleep(0.01)
        while os.get_terminal_size().columns != 132: time.sleep(0.01)
        print("got", input())
    """))
    suspend(window)
    window.enter(b"bg")
    window.expect(b"behind")
    window.resize(50, 132)
    window.type(b"fg; exit\r")
    talk(window)
    assert window.exit_code() == 0


@test
def job_control_works():
    window = Window(*SHELL)
    window.enter(b"sh -c 'echo job$((1+1)); exec sleep 60'")
    window.expect(b"job2")
    suspend(window)
    window.enter(b"sh -c 'echo job$((1+2)); exec sleep 60'")
    window.expect(b"job3")
    window.type(CTRL_C)
    window.enter(b"echo code $?")
    window.expect(b"code 130")
    window.close()
    assert window.exit_code() == 129


def is_raw(window):
    return not window.modes()[3] & termios.ISIG


@test
def ctrl_z_gives_her_the_shell_until_fg():
    window = launch(*RUN, "sh", "-c", "read line; exit 7")
    wait_until(lambda: is_raw(window))
    suspend(window)
    window.enter(b"echo sum$((1+1))")
    assert b"echo sum$((1+1))" in window.expect(b"sum2")
    window.enter(b"fg; exit")
    window.type(b"\n")
    assert window.exit_code() == 7


@test
def what_ignores_ctrl_z_isnt_shown_until_fg():
    script = '(trap "" TSTP; sleep 3; echo $((6*7))) & wait; exit 7'
    window = launch(*RUN, "sh", "-c", script)
    wait_until(lambda: is_running("sleep", window))
    suspend(window)
    window.expect(b"ready> ")
    wait_until(lambda: not is_running("sleep", window))
    window.show_for(0.5)
    assert b"42" not in window.unread
    window.type(b"fg\r")
    window.expect(b"42\r")
    assert exit_shell(window) == 7


@test
def vim_is_suspended_and_resumed():
    if not shutil.which("vim"):
        return
    window = launch(*RUN, "vim", "-u", "NONE", "-i", "NONE", "notes.txt")
    window.expect(b"[New")
    suspend(window)
    window.enter(b"fg; exit")
    window.expect(b"\x1b[?1049h")  # It's back on the alternate screen.
    window.type(b"iback\x1b:wq\r")
    assert window.exit_code() == 0
    assert Path("notes.txt").read_text() == "back\n"


@test
def ctrl_z_does_nothing_if_theres_no_shell():
    window = Window("sh", "-c", "read line; exit 7")
    wait_until(lambda: is_raw(window))
    window.type(CTRL_Z + b"\r")
    assert window.exit_code() == 7


# This is how nano suspends itself at Ctrl-Z.
SUSPENDS = "echo leaving$((1+1)); kill -STOP 0; echo back$((1+1)); read line; eval $line; exit 7"


@test
def a_program_that_stops_itself_gives_her_the_shell_until_fg():
    window = launch(*RUN, "sh", "-c", SUSPENDS, relayed=True)  # Her shell has a relay too.
    window.expect(b"leaving2")
    window.expect(b"Stopped")
    window.resize(50, 132)
    window.enter(b"fg; exit")
    window.expect(b"back2\r\n")
    window.type(b"until stty size | grep 132; do sleep 0.1; done\r")
    window.expect(b"50 132")
    assert window.exit_code() == 7


@test
def a_stopped_program_carries_on_if_theres_no_shell():
    window = Window("sh", "-c", SUSPENDS)
    window.expect(b"back2\r\n")
    window.type(b"\r")
    assert window.exit_code() == 7
    assert window.modes() == window.first_modes


@test
def a_relay_thats_stopped_and_continued_takes_the_terminal_back():
    window = Window("sh", "-c", "echo start; read line")
    window.expect(b"start")
    raw = window.modes()
    window.process.send_signal(signal.SIGSTOP)
    os.waitpid(window.process.pid, os.WUNTRACED)
    termios.tcsetattr(window.terminal, termios.TCSANOW, window.first_modes)  # as her shell would
    window.process.send_signal(signal.SIGCONT)
    wait_until(lambda: window.modes() == raw)
    window.type(b"\r")
    assert window.exit_code() == 0


run_tests()
