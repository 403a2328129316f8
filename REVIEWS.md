# Reviews

## 2027-01-08, of b9b8f15

### Bugs
1. **If a program stops during a long paste, no key reaches it again after `fg`.**
   - Input: in an interactive bash, start `hours run -- sh -c 'sleep 3; cat > got'`. Paste 300 lines
     of 99 `#`. During the sleep, send SIGTSTP to that `sh`'s process group. At bash's prompt, type
     Ctrl-U and `fg`, and then `hello`, Enter and Ctrl-D.
   - Right: `got` has `hello`, and the program ends, as it does with no relay (rule 6). NOTES.md only
     allows the paste to lose a piece.
   - Seen: nothing is echoed, and `hello` never arrives. Ctrl-D, Ctrl-C, Ctrl-Z and Ctrl-\ do
     nothing, and there's no warning. It happened each time with 20,000 or 30,000 bytes, and not
     with 5,000.
   - Keys alone do it too, and strand unsaved work. In `hours run -- vim -u NONE notes.txt`, type
     `iwork` and Escape. Send Ctrl-Z with 30,000 bytes right behind it, and then Ctrl-U and `fg`.
     `:wq` now does nothing, and notes.txt isn't written. Bare vim saves it and quits.
2. **A new name can pass for a mark of the draft.** This one is minor.
   - Input: `hours assign 3:00 3:30 $'whole\u00a0day' --date 2020-05-04`, which has a no-break space.
     Also `$'\u200b(dismissed)'`, which begins with a zero-width space.
   - Right: both are refused, since rule 7 says that no new name can pass for a mark.
   - Seen: both exit 0. The totals have two rows that read `whole day`, and billed time reads
     `(dismissed)`. A pasted `$'acme\u200b'` is accepted too, beside acme's project, and gives two
     totals that both read `acme`. Yet U+200B alone is refused as blank.

### For the owner to decide
Each of these was seen. README.md or NOTES.md names the first eight.
1. **A rename skips closed days, so two clients can share a total.** Close a day with 0:40 for acme,
   and leave one open with 1:00 for birch. After `rename acme zenith`, which warns, and
   `rename birch acme`, which doesn't, the report totals 1:40 for acme with no warning. The ticket
   wants "past days too" and "another client", but rule 9 says that closed days never change.
2. **Assigned time can go unbilled without a warning.** In UTC, assign 1:00 to 3:00 on 2020-05-05,
   and close 2020-05-04. In America/New_York, May's report has 0:00 billed and 0:00 not billed, and
   `close` freezes the month silently. Reopening 2020-05-04 brings the two hours back.
3. **A job's first process decides the client.** Where birch's project is a subfolder of another
   client's git repository, paging `git log -p .` in birch's folder is noted at the repository's top,
   which is the other client's. A script that runs `(cd ../birch; cat)` is noted where it started.
4. `close` accepts a half-done rename. After one that failed at its second save, it froze one
   client's day as 0:40 for acme and 1:00 for zenith. Finishing the rename leaves that split.
5. Some input is noted as typing with nobody there: `tmux send-keys` from a script, and an answerback
   that's 2.5 seconds late. A wheel that sends arrow keys counts too.
6. A job that prints ENQ once a second hides all the typing in its window, with no warning.
7. Giving a folder to a new client moves all of its open past days to that client.
8. A client named `=1+1` goes into the CSV as a formula.
9. `cedar` and `Cedar` are two clients if neither has a project, and `rename` accepts `CEDAR` too.
10. If `journal/` is a link to a disk that's gone, `report` leaves out all typing with no warning,
    and `close` succeeds. A saved file that's a link out of the folder, as a dotfile manager might
    make of projects.json, is refused with advice about package.stet.
11. The relay bends rule 6 in four smaller ways:
    - Ctrl-C doesn't end `for i in 1 2 3; do hours run -- sleep 1; echo $i; done`, as it does bare.
    - A command that's typed ahead during `hours run -- sleep 1` never reaches the shell.
    - A Ctrl-D that's typed before the relay starts reaches the program as a NUL.
    - With README.md's setting for tmux, `#{pane_current_path}` doesn't follow `cd`.

### Tried, with nothing found
- Days: a midnight that comes twice, a skipped date, the years 0 and 9999, and twelve values of TZ.
- Text: control characters in folders, `site2` beside `site`, and odd or non-UTF-8 arguments to `run`.
- Files: empty, halved and doubled ones, torn and repeated notes, a linked data folder, and the
  journal deleted under a running relay.
- Saving: 50 `assign`s beside a `rename`, and 200 renames sent SIGKILL at random and run again.
- The relay: in and around tmux, inside itself, in a deleted folder, ended while its output is
  blocked, and with a job of 8,000 threads. Random output and vim's queries made no note of typing.
- Size: a year with typing in every 5 seconds is reported in 2.4 s, and closed in 3.5 s.

Not tried: ssh, containers, `emacsclient`, other multiplexers, a hung mount and a crash collector.

### What's called proved
With all six of these slips in a scratch copy, `stet prove` still proved all 125 claims. The tests
weren't run on it. README.md overstated or was unclear on these, and on bug 1.
- `judge_day` judges with a limit of 0, so that no pause is ever reading.
- `print_report` ignores `--pause` and `--round`, and drops the closed days.
- `close_days` skips any day that has unattended time.
- `Period.dates` gives only the first date.
- `Recorder.note` remembers the next slot, so that typing in that one is skipped.
- `is_key` counts no letter outside ASCII.

## 2027-01-08, of 9fd47a7

This looked where the review above didn't. The code is the same, so its two bugs are still open.

### Bugs
Bugs 1 and 3 were tried at an interactive bash, with the relay and without it.
1. **When a program ends, the rest of its job is killed, and files are silently cut short.**
   - Input: `hours run -- bash -c 'seq 300000 | tee >(gzip > log) >/dev/null'`.
   - Right: `zcat < log` gives 300,000 lines, as it did in all 10 bare runs (rule 6). Her window is
     still open, so nothing has hung up.
   - Seen: it exits 0 with no warning, and the archive stops after 244,943 lines, in all 10 runs.
   - A script that logs with `exec > >(tee log); seq 20000` keeps only 8,413 to 12,773 lines, and its
     end never reaches the screen. `sh -c '(sleep 1; echo done > out) &'` never writes `out`.
2. **One long paste is billed as typing for as long as the program takes to read it.**
   - Input: in acme's folder, start `hours run -- sh -c 'while read line; do sleep 0.3; done'`. Paste
     2,000 lines of 99 `#` and a Ctrl-D, all at once, and leave. This is like pasting a batch of SQL.
   - Right: 0:01 for acme, and the rest unattended. A paste counts, but she typed in only that one
     minute (rule 3), and SPEC.md separates unattended work from hands-on work.
   - Seen: 45 notes of typing over ten minutes. acme is billed 0:10 of typing, with nothing doubtful.
   - One `tmux paste-buffer` of 50 KB into `hours run -- python3 -q` does it too. With 500 lines of
     `time.sleep(1)`, each padded to 100 bytes by a comment, it billed 0:07.
3. **A job outlives both its window and `kill %1`.**
   - Input: `hours run -- make serve`, where the recipe is
     `sh -c 'for i in $$(seq 20); do date >> ticks; sleep 1; done'`. After 1.5 seconds, close the
     window. Or press Ctrl-Z and run `kill %1`.
   - Right: the job ends, with 2 lines in `ticks`, as it does bare (rule 6). NOTES.md says that the
     program gets SIGHUP "as if its window had closed", and closing a bare window ends this job.
   - Seen: all 20 lines are written, either way. `kill %1` sets the stopped job running again, out of
     sight, while bash reports `Exit 143`. So a deployment that she killed would run to its end.
   - A script with `trap … HUP TERM` that waits for a child carries on too, and its trap waits.

### For the owner to decide
Each of these was seen. README.md or NOTES.md gives the rule behind the first four.
1. **A window that prints every minute, as `top` does, hides doubtful pauses.** A pause of 0:20 in acme
   is under `Still to decide`, and stops `close`. With output noted in /home/ann meanwhile, it's
   `(unattended: /home/ann)`, and `close` freezes it unbilled without asking.
2. **Ties in rounding add up against one client.** After 20 days of 0:33 for acme and then 0:33 for
   birch, each has an exact 11:00. acme is billed 12:00, and birch 10:00.
3. Notes that arrive after a day is closed, as from a backup, get no warning. With an hour of typing
   restored, the day still says `Nothing was noted.`
4. `vim ../birch/x`, started in acme's folder, is noted as acme's.
5. If closed.json is a link to a missing file in the same folder, closed days silently pass for open.
6. The relay bends rule 6 in five more small ways:
   - After `exit` from `hours run -- bash`, a job left with `&` fails when it next prints.
   - `trap '' HUP` isn't inherited, so the program dies with its window. Nor are ignored INT and TSTP.
   - A program that crashes ends without her shell's `Segmentation fault`.
   - `2>/dev/pts/N`, for another window, goes to this window.
   - A script with no `#!` is refused, and a missing program exits 1, not 127.

### Tried, with nothing found
- Clocks: all 402 days of 2026 on which some zone's clock changes, with `assign` given the draft's times.
- Text: names with U+2028, a byte-order mark, a backslash or 100,000 letters, and `help`, `-x` and
  `null`, through `close` and the CSV. A working folder whose name isn't UTF-8.
- Files: a bit flipped in each byte of closed.json, odd values of HOME and XDG_DATA_HOME, a linked
  `~/.local`, and the data folder or the program replaced under a running relay.
- Folders: man, top, watch, gdb, node, less, script, strace and an ssh that's still connecting.
- The relay: inherited limits and variables, a nested shell's `suspend`, Ctrl-S before Ctrl-Z, and
  `ulimit -f 0`. It stayed under 4 MB through 136 MB of output and 3,000 resizes.
- Size: with ten closed years of 600 rows a day (99 MB), `report`, `close` and `assign` each take
  under a second.

Not tried: a live ssh session, containers, `emacsclient`, other multiplexers, a hung mount, a crash
collector and another user's job.
