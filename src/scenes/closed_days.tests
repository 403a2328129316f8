// Closing days and reopening them. zones.tests has what happens when she moves.
import server/scenarios {
  CommandResult, check_all_or_nothing, check_concurrent, main_host, read_file, run_command,
  write_file,
}
import /src/main { home, hours, is_refused_for, refusal, saved_names, with_tool }
import ./printouts { timeline_of }
import ./samples { add_typing, berlin, on_workday, with_late_night, with_three_days }

const partly_closed_report = """
  Timesheet for 2020-05-04 to 2020-05-06

  date        state   client  exact  rounded
  2020-05-04  closed  acme     0:40     0:42
  2020-05-04  closed  birch    0:46     0:42
  2020-05-06  open    acme     0:10     0:12

  client  exact  rounded
  acme     0:50     0:54
  birch    0:46     0:42
  (all)    1:36     1:36

  Not billed: 0:10 doubtful (?) and 0:00 unattended.
  Still to decide: 2020-05-06

  """

fn is_open(date: Str) -> Bool { hours("draft --date {date}").starts_with("Draft timesheet") }

fn as_closed(draft: Str) -> Text { draft.replace("Draft timesheet", "Closed timesheet") }

test "doubtful time keeps a whole period open, and an empty day can be closed" with scenarios {
  with_three_days(() => {
    expect run_command("close 2020-05-04 2020-05-06")
      == refusal("2020-05-06 has doubtful time: decide it, or add --leave-doubtful")
    expect is_open("2020-05-04")
    expect hours("close 2020-05-04 2020-05-05") == ""
    expect hours("report 2020-05-04 2020-05-06") == partly_closed_report
    expect hours("draft --date 2020-05-05")
      == "Closed timesheet for 2020-05-05\n\nNothing was noted.\n"
  })
}

test "a report's options apply only to open days" with scenarios {
  with_three_days(() => {
    _ = hours("close 2020-05-04")
    command = "report 2020-05-04 2020-05-06 --pause 10 --round 15"
    expect hours(command).ends_with("""
      2020-05-04  closed  acme     0:40     0:42
      2020-05-04  closed  birch    0:46     0:42
      2020-05-06  open    acme     0:20     0:15

      client  exact  rounded
      acme     1:00     0:57
      birch    0:46     0:42
      (all)    1:46     1:39

      Not billed: 0:00 doubtful (?) and 0:00 unattended.

      """)
    _ = hours("close 2020-05-06 --leave-doubtful")
    expect hours(command) == partly_closed_report
      .replace("open  ", "closed")
      .replace("Still to decide: 2020-05-06\n", "")
  })
}

test "a day is closed with the pause that she gives" with scenarios {
  with_three_days(() => {
    draft = hours("draft --date 2020-05-06 --pause 10")
    _ = hours("close 2020-05-06 --pause 10")
    expect hours("draft --date 2020-05-06") == as_closed(draft)
  })
}

test "a closed day outlasts its project, its notes, its options and its zone" with scenarios {
  with_three_days(() => {
    draft = hours(on_workday("draft --round 15"))
    _ = hours("close 2020-05-04 --round 15")
    expect hours("report 2020-05-04 --csv").ends_with("acme,40,45\n2020-05-04,closed,birch,46,45\n")
    _ = hours("project remove /w/acme")
    main_host().edit_disk(disk => disk.files.retain((path, _) => not path.ends_with(".jsonl")))
    _ = hours("close 2020-05-04")
    expect hours(on_workday("TZ=JST-9 draft --round 60")) == as_closed(draft)
    write_file("{home}/projects.json", "oops")
    write_file("{home}/assignments.json", "oops")
    expect hours(on_workday("draft")) == as_closed(draft)
  })
}

test "typing just after midnight changes a closed day only once it's reopened" with scenarios {
  with_tool(() => {
    _ = hours("project add /w/acme acme")
    add_typing("/w/acme", 23h + 57m, 23h + 58m)
    _ = hours("close 2020-05-04")
    add_typing("/w/acme", 24h + 2m, 24h + 3m)
    expect timeline_of(hours(on_workday("draft"))) == "23:57  23:58  0:01  acme"
    expect timeline_of(hours("draft --date 2020-05-05")) == "00:00  00:03  0:03  acme"
    _ = hours("reopen 2020-05-04")
    expect timeline_of(hours(on_workday("draft"))) == "23:57  24:00  0:03  acme"
  })
}

test "reopening drafts just its own days afresh, and skips open ones" with scenarios {
  with_three_days(() => {
    expect hours("reopen 2020-05-04") == ""
    _ = hours("close 2020-05-04 2020-05-06 --pause 10")
    expect hours("reopen 2020-05-05 2020-05-31") == ""
    expect hours("report 2020-05-04 2020-05-06") == partly_closed_report
  })
}

test "a closed day takes no decision until it's reopened, with her earlier ones" with scenarios {
  with_three_days(() => {
    _ = hours(on_workday("assign 9:00 9:10 birch"))
    _ = hours("close 2020-05-04")
    saved = saved_names()
    for decision in [
      "assign 12:00 12:30 acme",
      "dismiss 9:00 9:30",
      "reset 9:00 9:10",
      "reset 02:30+0100 9:10",
    ] {
      expect run_command(on_workday(decision))
        == refusal("that would change 2020-05-04, which is closed: reopen it first")
    }

    expect saved_names() == saved
    _ = hours("reopen 2020-05-01 2020-05-31")
    expect is_open("2020-05-04")
    expect hours(on_workday("draft")).contains("""
      acme         0:30     0:00      0:00   0:30     0:30
      birch        0:46     0:00      0:10   0:56     0:54
      """)
    _ = hours(on_workday("reset 9:00 9:10"))
  })
}

test "a day can't be closed until it's over, and the first obstacle is named" with scenarios {
  with_tool(() => {
    _ = hours("report 2027-02-28 2027-03-02")
    expect run_command("close 2027-02-28 2027-03-02 --leave-doubtful")
      == refusal("2027-03-01 isn't over yet")
    expect is_open("2027-02-28")
    expect run_command("close 9999-12-31") == refusal("9999-12-31 isn't over yet")
    write_file(
      "{home}/journal/2027-02-27.jsonl",
      `{"at":"2027-02-27T09:00:00Z","activity":"typing"}`,
    )
    expect is_refused_for("2027-02-27", "close 2027-02-26 2027-03-02")

    // In these zones it's a minute to midnight, and just after it.
    expect is_refused_for("2027-02-28", "TZ=ODD9:01 close 2027-02-28")
    _ = hours("TZ=ODD9 close 2027-02-28")
  })
}

test "whatever fails, all of a period's days are closed or reopened, or none" with scenarios {
  set_time_limit(120s)
  with_three_days(() => {
    _ = hours("assign 9:00 9:30 acme --date 2020-05-05")
    command = each("close 2020-05-04 2020-05-05", "reopen 2020-05-04 2020-05-05")
    if command.starts_with("reopen") { _ = hours("close 2020-05-04 2020-05-06 --leave-doubtful") }
    check_all_or_nothing(command, reads: ["report 2020-05-04 2020-05-06"])
  })
}

test "a close at the same time as another change acts as if one came first" with scenarios {
  set_time_limit(120s)
  with_three_days(() => {
    _ = hours("close 2020-05-06 --leave-doubtful")
    close = "close 2020-05-04"
    other: Text = each(
      "close 2020-05-04 --round 15",
      "reopen 2020-05-04 2020-05-06",
      "project remove /w/acme",
      on_workday("assign 9:00 9:10 birch"),
      "{berlin} assign 1:00 3:00 birch --date 2020-05-05",
    )
    (first, second) = each((close, other[..]), (other[..], close))
    check_concurrent(first, second, reads: ["report 2020-05-04 2020-05-06"])
  })
}

test "damage to what was frozen is named, and isn't saved over" with scenarios {
  with_three_days(() => {
    _ = hours("close 2020-05-04")
    saved = read_file("{home}/closed.json") else panic("it was saved")
    damaged: Text = each(
      saved[..saved.size / 2],
      "",
      `{}`,
      saved.replace("2020-05-04", "2020-05-03"),
      saved.replace(`"rounded":42`, `"rounded":48`),
    )
    write_file("{home}/closed.json", damaged)
    for command in ["draft --date", "report", "close", "reopen", "assign 9:00 9:30 acme --date"] {
      expect is_refused_for(`"closed.json" is damaged`, "{command} 2020-05-04")
    }

    expect read_file("{home}/closed.json") == damaged
    expect read_file("{home}/assignments.json") is none
  })
}

test "a closed day is printed even if its notes can't be read" with scenarios {
  with_late_night(() => {
    frozen = hours(on_workday("draft"))
    main_host().edit_disk(disk => disk.denied = ["{home}/journal/2020-05-04.jsonl"])
    outcome = run_command(on_workday("draft"))
    expect (outcome.exit_code, outcome.stdout) == (0, frozen)
    expect outcome.stderr.contains("2020-05-04.jsonl")
  })
}

test "each command is troubled only by damage to what it needs" with scenarios {
  with_tool(() => {
    _ = hours("project add /w/acme acme")
    write_file("{home}/journal/2020-05-04.jsonl", "torn")
    add_typing("/w/acme", 9h, 9h + 10m)
    skipped = "hours: skipped 1 damaged line in the journal\n"
    expect run_command("close 2020-05-04") == CommandResult { stderr: skipped }
    expect hours("close 2020-05-04") == ""

    nowhere = run_command(on_workday("TZ=Nowhere/Land draft"))
    expect (nowhere.exit_code, nowhere.stdout) == (1, "")

    expect run_command("rename acme zenith") == CommandResult {
      stderr: "hours: \"acme\" stays on 1 closed day, from 2020-05-04, until reopened\n",
    }

    main_host().edit_disk(disk => disk.files.retain((path, _) => path != "{home}/closed.json"))
    redrafted = run_command(on_workday("draft"))
    expect (redrafted.exit_code, redrafted.stderr) == (0, skipped)
    expect redrafted.stdout.starts_with("Draft timesheet")
    expect timeline_of(redrafted.stdout) == "09:00  09:10  0:10  zenith"

    write_file("{home}/projects.json", "oops")
    expect is_refused_for("projects.json", on_workday("assign 9:00 9:30 zenith"))
    expect saved_names() == ("oops", none)
    _ = hours(on_workday("dismiss 9:00 9:30"))
  })
}
