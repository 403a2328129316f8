# Notes

## Open questions
- The spec says that the relay notes "only" typing and the project folder, yet it has to tell
  unattended builds apart. So it also notes in which minutes a terminal printed something. Is that
  acceptable?
- "Project folder" is taken to be the foreground job's working folder, whole, even outside any
  project. That lets her name a client after the work is done, but folder names are stored.

## Rules that must always hold
1. No minute is billed to two clients.
2. Output alone never counts as my presence, even when it makes my terminal answer.
3. A client is billed only for minutes in which I typed in its folders, short pauses between such
   minutes, and minutes that I assigned to it. Anything doubtful waits for me.
4. The rounded client totals add up to the rounded day, and rounding moves no client by a whole unit.
5. What I type and what's on my screen are never stored, and only I can read what is.
6. My terminal works as it does without the relay, even if nothing can be noted.
