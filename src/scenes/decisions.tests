// Assigning, dismissing and resetting stretches.
import server/scenarios { check_all_or_nothing, check_concurrent, run_command }
import /src/main { hours, refusal, with_tool }
import ./samples { on_workday, with_workday }

test "she settles the doubtful stretches" with scenarios {
  with_workday(() => {
    _ = hours(on_workday("assign 9:40 9:42 acme"))
    _ = hours(on_workday("assign 11:33 11:45 birch"))
    _ = hours(on_workday("dismiss 11:50 11:55"))
    expect hours(on_workday("draft")) == """
      Draft timesheet for 2020-05-04

      09:00  09:42  0:42  acme
      09:42  10:20  0:38  birch
      10:20  11:00  0:40  (unattended: acme)
      11:30  11:50  0:20  birch
      11:50  11:55  0:05  (dismissed)

      client     typing  reading  assigned  exact  rounded
      acme         0:36     0:04      0:02   0:42     0:42
      birch        0:46     0:00      0:12   0:58     1:00
      whole day    1:22     0:04      0:14   1:40     1:42

      Not billed: 0:00 doubtful (?) and 0:40 unattended.

      """
  })
}

test "a later assignment takes minutes from an earlier one, and a reset undoes both"
    with scenarios {
  with_workday(() => {
    untouched = hours(on_workday("draft"))
    _ = hours(on_workday("assign 14:00 15:00 acme"))
    _ = hours(on_workday("assign 14:30 24:00 cedar"))
    expect hours(on_workday("draft"))
      .contains("14:00  14:30  0:30  acme\n14:30  24:00  9:30  cedar\n")
    _ = hours(on_workday("reset 0:00 24:00"))
    expect hours(on_workday("draft")) == untouched
  })
}

test "a stretch has to be real, and past" with scenarios {
  with_tool(() => {
    expect run_command("dismiss 9:00 noon")
      == refusal(`"noon" isn't one time on that day: write it as the draft does`)
    expect run_command("dismiss 9:00 {each("9:00", "8:59")}")
      == refusal("the stretch has to end after it starts")
    expect run_command("assign 9:00 9:30 acme --date 2999-01-01")
      == refusal("that stretch isn't over yet: for another day, add --date")
  })
}

// A test's clock starts just after 09:00 UTC on 1 March 2027.
test "a stretch can end with the present minute, but no later" with scenarios {
  with_tool(() => {
    _ = hours("assign 8:00 9:01 acme")
    expect run_command("assign 8:00 9:02 acme").exit_code == 1
  })
}

test "two assignments at once act as if one came after the other" with scenarios {
  with_tool(() => {
    check_concurrent(
      on_workday("assign 9:00 10:00 acme"),
      on_workday("assign 9:30 11:00 birch"),
      reads: [on_workday("draft")],
    )
  })
}

test "whatever fails, a stretch is assigned whole or not at all" with scenarios {
  with_tool(() => {
    _ = hours(on_workday("assign 0:00 0:20 acme"))
    check_all_or_nothing(on_workday("assign 0:10 0:30 birch"), reads: [on_workday("draft")])
  })
}
