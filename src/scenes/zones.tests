// Closed days after a change of time zone.
import server/scenarios { CommandResult, read_file, run_command }
import /src/main { home, hours, is_refused_for, refusal, with_tool }
import ./printouts { timeline_of }
import ./samples {
  add_output, add_typing, berlin, new_york, on_workday, with_late_night, with_three_days,
}

test "after a move east, an open day leaves out what a closed day holds" with scenarios {
  with_late_night(() => {
    expect timeline_of(hours("{berlin} draft --date 2020-05-05")) == "02:00  02:30  0:30  acme"
    printed = hours("{berlin} report 2020-05-04 2020-05-05")
    expect printed.contains("\n2020-05-04  closed  acme     1:40     1:42\n")
    expect printed.contains("\nacme     2:10     2:12\n")
  })
}

test "a closed day doesn't take over the minutes of a neighbor that's reopened" with scenarios {
  with_late_night(() => {
    _ = hours("{berlin} close 2020-05-05")
    _ = hours("reopen 2020-05-04")
    expect hours("report 2020-05-04 2020-05-05").contains("\nacme     2:10     2:12\n")
  })
}

test "a pause that begins in held time is still reading" with scenarios {
  with_three_days(() => {
    add_typing("/w/acme", 23h + 57m, 23h + 58m)
    add_typing("/w/acme", 24h + 2m, 24h + 3m)
    _ = hours("close 2020-05-04")
    expect timeline_of(hours("{berlin} draft --date 2020-05-05")) == "02:00  02:03  0:03  acme"
  })
}

test "a minute that's partly held is left out" with scenarios {
  with_late_night(() => {
    expect timeline_of(hours("TZ=ODD-0:00:30 draft --date 2020-05-05"))
      == "00:01  00:30  0:29  acme"
  })
}

test "a day when the clocks go back holds all of its 25 hours" with scenarios {
  with_tool(() => {
    _ = hours("{new_york} assign 0:00 24:00 acme --date 2020-11-01")
    _ = hours("{new_york} close 2020-11-01")
    expect hours("report 2020-10-31 2020-11-02").contains("\n(all)   25:00    25:00\n")
  })
}

test "a decision on an open date can't touch a held minute, but may be next to one" with scenarios {
  with_late_night(() => {
    expect is_refused_for("2020-05-04", "{berlin} assign 1:30 2:10 birch --date 2020-05-05")
    expect is_refused_for("2020-05-04", "{berlin} reset 1:59 2:00 --date 2020-05-05")
    expect is_refused_for("2020-05-04", "{new_york} dismiss 19:00 20:01 --date 2020-05-03")
    expect is_refused_for("2020-05-04", "{new_york} dismiss 21:00 22:00 --date 2020-05-04")
    expect read_file("{home}/assignments.json") is none
    _ = hours("{berlin} assign 2:00 2:10 birch --date 2020-05-05")
    _ = hours("{new_york} dismiss 19:00 20:00 --date 2020-05-03")
  })
}

test "a refusal names the earliest closed day that holds any of the stretch" with scenarios {
  with_tool(() => {
    _ = hours("project add /w/acme acme")
    for day in each([4, 5], [5, 4]) { _ = hours("TZ=EAST-14 close 2020-05-0{day}") }
    expect run_command("TZ=WEST12 dismiss 21:00 23:00 --date 2020-05-03")
      == refusal("that would change 2020-05-04, which is closed: reopen it first")
    expect run_command("TZ=WEST12 dismiss 22:00 23:00 --date 2020-05-03")
      == refusal("that would change 2020-05-05, which is closed: reopen it first")
  })
}

test "after a move west, typing that no day holds is unbilled, with a warning" with scenarios {
  with_late_night(() => {
    warning =
      "hours: a change of time zone left some typing on 2020-05-04 in no day, so it isn't billed\n"
    outcome = run_command("{new_york} report 2020-05-04 2020-05-05")
    expect (outcome.exit_code, outcome.stderr) == (0, warning)
    expect outcome.stdout.contains("\nacme     1:40     1:42\n")
    expect run_command(on_workday("{new_york} draft"))
      == CommandResult { exit_code: 0, stdout: hours(on_workday("draft")), stderr: warning }

    // There's no warning once another day holds it, nor for output alone.
    add_output("/w/acme", 48h, 49h + 1m)
    _ = hours("close 2020-05-05")
    _ = hours("{new_york} report 2020-05-04 2020-05-05")
  })
}
