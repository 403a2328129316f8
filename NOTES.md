# Notes

## Rules that must always hold
1. No minute is billed to two clients, or twice in a report, even after I change time zone.
2. Output alone never counts as my presence, even when it makes my terminal answer. Nor does input
   that only waited for a program.
3. A client is billed only for minutes in which I typed in its folders, short pauses between such
   minutes, and minutes that I assigned to it. Anything doubtful waits for me, and output from
   anywhere but the clients at its ends never hides a doubtful pause.
4. The rounded client totals add up to the rounded day, and rounding moves no client by a whole unit.
5. What I type and what's on my screen are never stored, and only I can read what is.
6. My terminal works, and my jobs live, die and get my keys, as they do without the relay, within
   the limits in README.md. That holds even if nothing can be noted.
7. A name that I give now can't pass for a mark of the draft, or split a project's client by letter
   case or outer spaces.
8. Each note is saved once, as it was made, or I'm warned.
9. A closed day's timesheet never changes until I reopen it.
10. A report agrees with each day's own timesheet, and its totals are the sums of its rows.
11. A rename changes no project or decision of any other client. If no client has the new name, it
    moves no minute, and changes no exact or rounded figure.

## Other rules
### Noting
- Typing is noted to 5 seconds and output to the minute, with the folder at the first key or output
  in that time.
- Any keystroke makes its whole minute hands-on. The mouse and focus changes don't. Nor does a key
  that looks like the start of an answer, such as Alt-/. But a wheel that sends arrow keys does
  count, as may the mouse past row or column 95 in xterm's old UTF-8 mode.
- After input is held up, or over 64 bytes of keys come at once, keys count again when the relay has
  waited a second in all for more. Input that's already there at `fg` was held up.
- Plain text that something else sends as input, such as `tmux send-keys`, can't be told from
  typing. Nor can an answerback, or the rest of any answer, that's over 2 seconds late.
- Escape and then P, X, ^, _ or ] may be vim's commands or the start of an answer. If what follows
  begins as a known answer does, as in Escape P $, keys are missed until Enter, Escape or a 2-second
  pause. So are those after an answer that's framed by 8-bit controls. Anything else is typing
  unless it arrives together with an answer's ending.
- A job's folder is that of its first process, or else of the next whose folder can be told.
- Work is doubtful if its folder can't be told, as under sudo or in a deleted folder, or isn't found
  in the half second that a key waits for it. So is work in a job that has a multiplexer anywhere in
  it.
- When notes start to fail, the terminal gets one warning for typing and one for output, and carries
  on. While the disk hangs, they wait in memory.
- Notes aren't synced, so a power cut may lose the latest. `draft`, `report` and `close` skip
  damaged lines, and say how many, counting each once. `close` reads no notes for days that are
  already closed.

### Drafting
- Minutes with typing in several places are dealt out whole, in proportion to the 5-second slots
  typed in each. Folders in no project take their share, as doubtful time.
- A note with no folder is ignored if another window noted a folder for the same activity and time.
- A pause is counted in whole minutes with no typing. A short one is reading if I typed in the same
  place just before and after, even if a build ran meanwhile. Otherwise it's doubtful.
- A longer pause of at most 30 minutes is doubtful, but unattended where a client at one of its ends
  printed. Those are the clients in whose folders I typed last before it and first after it. An end
  in no project, or in an unknown folder, has no client.
- All other time is unattended where any job printed, and otherwise I was away. In both rules, a
  job's short silences are bridged.
- A draft uses today's projects, so a change to them changes past days too, unless they're closed.
- A day runs from midnight to midnight in my time zone. A time that the clock shows twice is written
  with its offset, as in 02:30+0100.
- Half a unit rounds the day up. Spare units go to the clients that rounding down cost the most.
- I can assign any past stretch of one day to a client, even one with no project.

### Names
- In comparing names, SS is a capital of ß, and İ of i. Since I is that of both i and ı, those two
  count as one letter if either name has an I. It doesn't matter how an accent was typed.
- While a project is saved as `acme `, `acme` is refused as its look-alike. I can replace or remove
  that project, or rename its client.
- `assign` fails while the list of projects is damaged, since it can't check the name.
- `rename` covers every saved assignment, even one that was overruled or is on a closed day. A name
  that only closed days have is no client's.
- Renaming a client to its own name exits 0 even if a project has a look-alike. But NEW has to be a
  name that I could give, so `rename "acme " "acme "` exits 2.
- `rename` saves my decisions and then my projects, and only those that change. Until it has saved
  both, a draft may show both names, and a `close` after an interrupted rename freezes both.
- `rename` also warns if it can't read the closed days. It exits 0 after either warning about them.

### Closed days
- A day can be closed from its last midnight on, even if typing just after that would have made its
  last minutes a pause.
- A report's `Not billed` counts closed days too.
- A decision on a closed date is refused in that date's name. Otherwise the refusal names the
  earliest closed day that holds any of the stretch.
- Where two zones differ by part of a minute, a minute counts as held if any of it is.
- closed.json has a checksum, so an edit by hand counts as damage. While it's damaged, only `run`,
  `project` and `rename` work.
- A closed day is printed even if the projects or decisions are damaged. If its notes can't be read,
  that's only a warning. A TZ that names no zone is refused, as for any day.

### Exit codes
- `run` exits with its program's code. Otherwise a wrong command line exits with 2, and a refusal or
  a failed file with 1.
