// Reporting on a period.
import server/scenarios { run_command, write_file }
import /src/main { home, hours, with_tool }
import ./samples { add_typing, with_three_days, with_workday }

test "a leap year's report adds up its days, and doesn't round again" with scenarios {
  with_three_days(() => {
    expect hours("report 2020-01-01 2020-12-31") == """
      Timesheet for 2020-01-01 to 2020-12-31

      date        state  client  exact  rounded
      2020-05-04  open   acme     0:40     0:42
      2020-05-04  open   birch    0:46     0:42
      2020-05-06  open   acme     0:10     0:12

      client  exact  rounded
      acme     0:50     0:54
      birch    0:46     0:42
      (all)    1:36     1:36

      Not billed: 0:10 doubtful (?) and 0:00 unattended.
      Still to decide: 2020-05-06

      """
  })
}

test "a report with nothing billed has only its headings and (all)" with scenarios {
  with_three_days(() => {
    expect hours("report 2020-05-05") == """
      Timesheet for 2020-05-05 to 2020-05-05

      date  state  client  exact  rounded

      client  exact  rounded
      (all)    0:00     0:00

      Not billed: 0:00 doubtful (?) and 0:00 unattended.

      """
  })
}

test "a report orders its clients by name, and lists each day that's still to decide"
    with scenarios {
  with_workday(() => {
    add_typing("/w/nobody", 30h, 30h + 2m)
    _ = hours("assign 9:00 9:06 Zeta --date 2020-05-05")
    expect hours("report 2020-05-04 2020-05-06").ends_with("""
      client  exact  rounded
      Zeta     0:06     0:06
      acme     0:40     0:42
      birch    0:46     0:42
      (all)    1:32     1:30

      Not billed: 0:21 doubtful (?) and 0:40 unattended.
      Still to decide: 2020-05-04, 2020-05-05

      """)
  })
}

test "a period has real dates, runs forwards and has at most 366 days" with scenarios {
  with_tool(() => {
    command = each("report", "close", "reopen")
    period = each("2020-01-01 2021-01-01", "2020-05-06 2020-05-04", "2020-02-30", "")
    expect run_command("{command} {period}").exit_code == 2
  })
}

test "a damaged line is counted once, though three days read its file" with scenarios {
  with_three_days(() => {
    write_file("{home}/journal/2020-05-05.jsonl", "torn")
    write_file("{home}/journal/2020-05-09.jsonl", "torn\nagain")
    command = each("report", "close --leave-doubtful")
    outcome = run_command("{command} 2020-05-03 2020-05-11")
    expect (outcome.exit_code, outcome.stderr)
      == (0, "hours: skipped 3 damaged lines in the journal\n")
  })
}

test "CSV has the days in minutes, and quotes a name that needs it" with scenarios {
  with_three_days(() => {
    _ = hours(`assign 12:00 12:06 'Elm, "E" Ltd' --date 2020-05-05`)
    _ = hours("close 2020-05-05")
    expect hours("report 2020-05-04 2020-05-06 --csv") == """
      date,state,client,exact_minutes,rounded_minutes
      2020-05-04,open,acme,40,42
      2020-05-04,open,birch,46,42
      2020-05-05,closed,"Elm, ""E"" Ltd",6,6
      2020-05-06,open,acme,10,12

      """
  })
}
