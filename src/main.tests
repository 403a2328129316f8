// Runs the real main on a simulated machine. The tests that do so are in scenes/, by subject.
import server/scenarios {
  CommandResult, check_all_or_nothing, check_concurrent, main_host, read_file, run_command,
  write_file,
}
import ./scenes/printouts { timeline_of }
import ./scenes/samples {
  add_output, add_typing, berlin, new_york, on_workday, with_three_days, with_workday,
}

pub const home = "/home/ann/.local/share/hours"

pub fn with_tool(scene: fn()) {
  scenarios.run(
    main,
    autostart: false,
    settings: ["HOME=/home/ann"],
    files: [("/w/acme/README", ""), ("/w/birch/README", "")],
    scene,
  )
}

// Runs a command that has to succeed, and returns what it prints.
pub fn hours(arguments: Str) -> Text {
  outcome = run_command(arguments)
  expect (outcome.exit_code, outcome.stderr) == (0, "")
  outcome.stdout
}

pub fn refusal(message: Str) -> CommandResult {
  CommandResult { exit_code: 1, stderr: "hours: {message}\n" }
}

pub fn is_refused_for(reason: Str, command: Str) -> Bool {
  outcome = run_command(command)
  outcome.exit_code == 1 and outcome.stderr.contains(reason)
}

pub fn saved_names() -> (Text?, Text?) {
  (read_file("{home}/projects.json"), read_file("{home}/assignments.json"))
}

test "her data is kept under the first variable that doesn't depend on where she is"
    with scenarios {
  with_tool(() => {
    (data_home, user_home) = (each_path("/xdg"), each_path("/ann"))
    outcome = run_command("XDG_DATA_HOME='{data_home}' HOME='{user_home}' project add /w/acme acme")
    if data_home == "/xdg" {
      expect read_file("/xdg/hours/projects.json") is not none
    } else if user_home == "/ann" {
      expect read_file("/ann/.local/share/hours/projects.json") is not none
    } else {
      expect outcome.exit_code == 1 and outcome.stderr.contains("HOME")
    }
  })
}

fn each_path(absolute: Str) -> Text {
  each(absolute, "", "data", ".", "../data", "~/data", " /data")
}

const three_days_totals = """
  client  exact  rounded
  acme     0:50     0:54
  birch    0:46     0:42
  (all)    1:36     1:36
  """

test "a leap year's report adds up its days, and doesn't round again" with scenarios {
  with_three_days(() => {
    expect hours("report 2020-01-01 2020-12-31") == """
      Timesheet for 2020-01-01 to 2020-12-31

      date        state  client  exact  rounded
      2020-05-04  open   acme     0:40     0:42
      2020-05-04  open   birch    0:46     0:42
      2020-05-06  open   acme     0:10     0:12

      {three_days_totals}

      Not billed: 0:10 doubtful (?) and 0:00 unattended.
      Still to decide: 2020-05-06

      """
  })
}

test "a report with nothing billed has only its headings and (all)" with scenarios {
  with_three_days(() => {
    expect hours("report 2020-05-05") == """
      Timesheet for 2020-05-05 to 2020-05-05

      date  state  client  exact  rounded

      client  exact  rounded
      (all)    0:00     0:00

      Not billed: 0:00 doubtful (?) and 0:00 unattended.

      """
  })
}

test "a report orders its clients by name, and lists each day that's still to decide"
    with scenarios {
  with_workday(() => {
    add_typing("/w/nobody", 30h, 30h + 2m)
    _ = hours("assign 9:00 9:06 Zeta --date 2020-05-05")
    expect hours("report 2020-05-04 2020-05-06").ends_with("""
      client  exact  rounded
      Zeta     0:06     0:06
      acme     0:40     0:42
      birch    0:46     0:42
      (all)    1:32     1:30

      Not billed: 0:21 doubtful (?) and 0:40 unattended.
      Still to decide: 2020-05-04, 2020-05-05

      """)
  })
}

test "a period has real dates, runs forwards and has at most 366 days" with scenarios {
  with_tool(() => {
    command = each("report", "close", "reopen")
    period = each("2020-01-01 2021-01-01", "2020-05-06 2020-05-04", "2020-02-30", "")
    expect run_command("{command} {period}").exit_code == 2
  })
}

test "a damaged line is counted once, though three days read its file" with scenarios {
  with_three_days(() => {
    write_file("{home}/journal/2020-05-05.jsonl", "torn")
    write_file("{home}/journal/2020-05-09.jsonl", "torn\nagain")
    command = each("report", "close --leave-doubtful")
    outcome = run_command("{command} 2020-05-03 2020-05-11")
    expect (outcome.exit_code, outcome.stderr)
      == (0, "hours: skipped 3 damaged lines in the journal\n")
  })
}

test "CSV has the days in minutes, and quotes a name that needs it" with scenarios {
  with_three_days(() => {
    _ = hours(`assign 12:00 12:06 'Elm, "E" Ltd' --date 2020-05-05`)
    _ = hours("close 2020-05-05")
    expect hours("report 2020-05-04 2020-05-06 --csv") == """
      date,state,client,exact_minutes,rounded_minutes
      2020-05-04,open,acme,40,42
      2020-05-04,open,birch,46,42
      2020-05-05,closed,"Elm, ""E"" Ltd",6,6
      2020-05-06,open,acme,10,12

      """
  })
}

const partly_closed_report = """
  Timesheet for 2020-05-04 to 2020-05-06

  date        state   client  exact  rounded
  2020-05-04  closed  acme     0:40     0:42
  2020-05-04  closed  birch    0:46     0:42
  2020-05-06  open    acme     0:10     0:12

  {three_days_totals}

  Not billed: 0:10 doubtful (?) and 0:00 unattended.
  Still to decide: 2020-05-06

  """

fn is_open(date: Str) -> Bool { hours("draft --date {date}").starts_with("Draft timesheet") }

fn as_closed(draft: Str) -> Text { draft.replace("Draft timesheet", "Closed timesheet") }

test "doubtful time keeps a whole period open, and an empty day can be closed" with scenarios {
  with_three_days(() => {
    expect run_command("close 2020-05-04 2020-05-06")
      == refusal("2020-05-06 has doubtful time: decide it, or add --leave-doubtful")
    expect is_open("2020-05-04")
    expect hours("close 2020-05-04 2020-05-05") == ""
    expect hours("report 2020-05-04 2020-05-06") == partly_closed_report
    expect hours("draft --date 2020-05-05")
      == "Closed timesheet for 2020-05-05\n\nNothing was noted.\n"
  })
}

test "a report's options apply only to open days" with scenarios {
  with_three_days(() => {
    _ = hours("close 2020-05-04")
    command = "report 2020-05-04 2020-05-06 --pause 10 --round 15"
    expect hours(command).ends_with("""
      2020-05-04  closed  acme     0:40     0:42
      2020-05-04  closed  birch    0:46     0:42
      2020-05-06  open    acme     0:20     0:15

      client  exact  rounded
      acme     1:00     0:57
      birch    0:46     0:42
      (all)    1:46     1:39

      Not billed: 0:00 doubtful (?) and 0:00 unattended.

      """)
    _ = hours("close 2020-05-06 --leave-doubtful")
    expect hours(command) == partly_closed_report
      .replace("open  ", "closed")
      .replace("Still to decide: 2020-05-06\n", "")
  })
}

test "a day is closed with the pause that she gives" with scenarios {
  with_three_days(() => {
    draft = hours("draft --date 2020-05-06 --pause 10")
    _ = hours("close 2020-05-06 --pause 10")
    expect hours("draft --date 2020-05-06") == as_closed(draft)
  })
}

test "a closed day outlasts its project, its notes, its options and its zone" with scenarios {
  with_three_days(() => {
    draft = hours(on_workday("draft --round 15"))
    _ = hours("close 2020-05-04 --round 15")
    expect hours("report 2020-05-04 --csv").ends_with("acme,40,45\n2020-05-04,closed,birch,46,45\n")
    _ = hours("project remove /w/acme")
    main_host().edit_disk(disk => disk.files.retain((path, _) => not path.ends_with(".jsonl")))
    _ = hours("close 2020-05-04")
    expect hours(on_workday("TZ=JST-9 draft --round 60")) == as_closed(draft)
    write_file("{home}/projects.json", "oops")
    write_file("{home}/assignments.json", "oops")
    expect hours(on_workday("draft")) == as_closed(draft)
  })
}

test "typing just after midnight changes a closed day only once it's reopened" with scenarios {
  with_tool(() => {
    _ = hours("project add /w/acme acme")
    add_typing("/w/acme", 23h + 57m, 23h + 58m)
    _ = hours("close 2020-05-04")
    add_typing("/w/acme", 24h + 2m, 24h + 3m)
    expect timeline_of(hours(on_workday("draft"))) == "23:57  23:58  0:01  acme"
    expect timeline_of(hours("draft --date 2020-05-05")) == "00:00  00:03  0:03  acme"
    _ = hours("reopen 2020-05-04")
    expect timeline_of(hours(on_workday("draft"))) == "23:57  24:00  0:03  acme"
  })
}

test "reopening drafts just its own days afresh, and skips open ones" with scenarios {
  with_three_days(() => {
    expect hours("reopen 2020-05-04") == ""
    _ = hours("close 2020-05-04 2020-05-06 --pause 10")
    expect hours("reopen 2020-05-05 2020-05-31") == ""
    expect hours("report 2020-05-04 2020-05-06") == partly_closed_report
  })
}

test "a day can't be closed until it's over, and the first obstacle is named" with scenarios {
  with_tool(() => {
    _ = hours("report 2027-02-28 2027-03-02")
    expect run_command("close 2027-02-28 2027-03-02 --leave-doubtful")
      == refusal("2027-03-01 isn't over yet")
    expect is_open("2027-02-28")
    expect run_command("close 9999-12-31") == refusal("9999-12-31 isn't over yet")
    write_file(
      "{home}/journal/2027-02-27.jsonl",
      `{"at":"2027-02-27T09:00:00Z","activity":"typing"}`,
    )
    expect is_refused_for("2027-02-27", "close 2027-02-26 2027-03-02")

    // In these zones it's a minute to midnight, and just after it.
    expect is_refused_for("2027-02-28", "TZ=ODD9:01 close 2027-02-28")
    _ = hours("TZ=ODD9 close 2027-02-28")
  })
}

test "whatever fails, all of a period's days are closed or reopened, or none" with scenarios {
  set_time_limit(120s)
  with_three_days(() => {
    _ = hours("assign 9:00 9:30 acme --date 2020-05-05")
    command = each("close 2020-05-04 2020-05-05", "reopen 2020-05-04 2020-05-05")
    if command.starts_with("reopen") { _ = hours("close 2020-05-04 2020-05-06 --leave-doubtful") }
    check_all_or_nothing(command, reads: ["report 2020-05-04 2020-05-06"])
  })
}

test "a close at the same time as another change acts as if one came first" with scenarios {
  set_time_limit(120s)
  with_three_days(() => {
    _ = hours("close 2020-05-06 --leave-doubtful")
    close = "close 2020-05-04"
    other: Text = each(
      "close 2020-05-04 --round 15",
      "reopen 2020-05-04 2020-05-06",
      "project remove /w/acme",
      on_workday("assign 9:00 9:10 birch"),
      "{berlin} assign 1:00 3:00 birch --date 2020-05-05",
    )
    (first, second) = each((close, other[..]), (other[..], close))
    check_concurrent(first, second, reads: ["report 2020-05-04 2020-05-06"])
  })
}

test "damage to what was frozen is named, and isn't saved over" with scenarios {
  with_three_days(() => {
    _ = hours("close 2020-05-04")
    saved = read_file("{home}/closed.json") else panic("it was saved")
    damaged: Text = each(
      saved[..saved.size / 2],
      "",
      `{}`,
      saved.replace("2020-05-04", "2020-05-03"),
      saved.replace(`"rounded":42`, `"rounded":48`),
    )
    write_file("{home}/closed.json", damaged)
    for command in ["draft --date", "report", "close", "reopen", "assign 9:00 9:30 acme --date"] {
      expect is_refused_for(`"closed.json" is damaged`, "{command} 2020-05-04")
    }

    expect read_file("{home}/closed.json") == damaged
    expect read_file("{home}/assignments.json") is none
  })
}

test "each command is troubled only by damage to what it needs" with scenarios {
  with_tool(() => {
    _ = hours("project add /w/acme acme")
    write_file("{home}/journal/2020-05-04.jsonl", "torn")
    add_typing("/w/acme", 9h, 9h + 10m)
    skipped = "hours: skipped 1 damaged line in the journal\n"
    expect run_command("close 2020-05-04") == CommandResult { stderr: skipped }
    expect hours("close 2020-05-04") == ""

    nowhere = run_command(on_workday("TZ=Nowhere/Land draft"))
    expect (nowhere.exit_code, nowhere.stdout) == (1, "")

    expect run_command("rename acme zenith") == CommandResult {
      stderr: "hours: \"acme\" stays on 1 closed day, from 2020-05-04, until reopened\n",
    }

    main_host().edit_disk(disk => disk.files.retain((path, _) => path != "{home}/closed.json"))
    redrafted = run_command(on_workday("draft"))
    expect (redrafted.exit_code, redrafted.stderr) == (0, skipped)
    expect redrafted.stdout.starts_with("Draft timesheet")
    expect timeline_of(redrafted.stdout) == "09:00  09:10  0:10  zenith"

    write_file("{home}/projects.json", "oops")
    expect is_refused_for("projects.json", on_workday("assign 9:00 9:30 zenith"))
    expect saved_names() == ("oops", none)
    _ = hours(on_workday("dismiss 9:00 9:30"))
  })
}

fn with_late_night(scene: fn()) {
  with_three_days(() => {
    add_typing("/w/acme", 23h, 24h)
    add_typing("/w/acme", 24h, 24h + 30m)
    _ = hours("close 2020-05-04")
    scene()
  })
}

test "after a move east, an open day leaves out what a closed day holds" with scenarios {
  with_late_night(() => {
    expect timeline_of(hours("{berlin} draft --date 2020-05-05")) == "02:00  02:30  0:30  acme"
    printed = hours("{berlin} report 2020-05-04 2020-05-05")
    expect printed.contains("\n2020-05-04  closed  acme     1:40     1:42\n")
    expect printed.contains("\nacme     2:10     2:12\n")
  })
}

test "a closed day doesn't take over the minutes of a neighbor that's reopened" with scenarios {
  with_late_night(() => {
    _ = hours("{berlin} close 2020-05-05")
    _ = hours("reopen 2020-05-04")
    expect hours("report 2020-05-04 2020-05-05").contains("\nacme     2:10     2:12\n")
  })
}

test "a pause that begins in held time is still reading" with scenarios {
  with_three_days(() => {
    add_typing("/w/acme", 23h + 57m, 23h + 58m)
    add_typing("/w/acme", 24h + 2m, 24h + 3m)
    _ = hours("close 2020-05-04")
    expect timeline_of(hours("{berlin} draft --date 2020-05-05")) == "02:00  02:03  0:03  acme"
  })
}

test "a minute that's partly held is left out" with scenarios {
  with_late_night(() => {
    expect timeline_of(hours("TZ=ODD-0:00:30 draft --date 2020-05-05"))
      == "00:01  00:30  0:29  acme"
  })
}

test "a day when the clocks go back holds all of its 25 hours" with scenarios {
  with_tool(() => {
    _ = hours("{new_york} assign 0:00 24:00 acme --date 2020-11-01")
    _ = hours("{new_york} close 2020-11-01")
    expect hours("report 2020-10-31 2020-11-02").contains("\n(all)   25:00    25:00\n")
  })
}

test "a closed day takes no decision until it's reopened, with her earlier ones" with scenarios {
  with_three_days(() => {
    _ = hours(on_workday("assign 9:00 9:10 birch"))
    _ = hours("close 2020-05-04")
    saved = saved_names()
    for decision in [
      "assign 12:00 12:30 acme",
      "dismiss 9:00 9:30",
      "reset 9:00 9:10",
      "reset 02:30+0100 9:10",
    ] {
      expect run_command(on_workday(decision))
        == refusal("that would change 2020-05-04, which is closed: reopen it first")
    }

    expect saved_names() == saved
    _ = hours("reopen 2020-05-01 2020-05-31")
    expect is_open("2020-05-04")
    expect hours(on_workday("draft")).contains("""
      acme         0:30     0:00      0:00   0:30     0:30
      birch        0:46     0:00      0:10   0:56     0:54
      """)
    _ = hours(on_workday("reset 9:00 9:10"))
  })
}

test "a decision on an open date can't touch a held minute, but may be next to one" with scenarios {
  with_late_night(() => {
    expect is_refused_for("2020-05-04", "{berlin} assign 1:30 2:10 birch --date 2020-05-05")
    expect is_refused_for("2020-05-04", "{berlin} reset 1:59 2:00 --date 2020-05-05")
    expect is_refused_for("2020-05-04", "{new_york} dismiss 19:00 20:01 --date 2020-05-03")
    expect is_refused_for("2020-05-04", "{new_york} dismiss 21:00 22:00 --date 2020-05-04")
    expect read_file("{home}/assignments.json") is none
    _ = hours("{berlin} assign 2:00 2:10 birch --date 2020-05-05")
    _ = hours("{new_york} dismiss 19:00 20:00 --date 2020-05-03")
  })
}

test "a refusal names the earliest closed day that holds any of the stretch" with scenarios {
  with_tool(() => {
    _ = hours("project add /w/acme acme")
    for day in each([4, 5], [5, 4]) { _ = hours("TZ=EAST-14 close 2020-05-0{day}") }
    expect run_command("TZ=WEST12 dismiss 21:00 23:00 --date 2020-05-03")
      == refusal("that would change 2020-05-04, which is closed: reopen it first")
    expect run_command("TZ=WEST12 dismiss 22:00 23:00 --date 2020-05-03")
      == refusal("that would change 2020-05-05, which is closed: reopen it first")
  })
}

test "after a move west, typing that no day holds is unbilled, with a warning" with scenarios {
  with_late_night(() => {
    warning =
      "hours: a change of time zone left some typing on 2020-05-04 in no day, so it isn't billed\n"
    outcome = run_command("{new_york} report 2020-05-04 2020-05-05")
    expect (outcome.exit_code, outcome.stderr) == (0, warning)
    expect outcome.stdout.contains("\nacme     1:40     1:42\n")
    expect run_command(on_workday("{new_york} draft"))
      == CommandResult { exit_code: 0, stdout: hours(on_workday("draft")), stderr: warning }

    // There's no warning once another day holds it, nor for output alone.
    add_output("/w/acme", 48h, 49h + 1m)
    _ = hours("close 2020-05-05")
    _ = hours("{new_york} report 2020-05-04 2020-05-05")
  })
}

test "a closed day is printed even if its notes can't be read" with scenarios {
  with_late_night(() => {
    frozen = hours(on_workday("draft"))
    main_host().edit_disk(disk => disk.denied = ["{home}/journal/2020-05-04.jsonl"])
    outcome = run_command(on_workday("draft"))
    expect (outcome.exit_code, outcome.stdout) == (0, frozen)
    expect outcome.stderr.contains("2020-05-04.jsonl")
  })
}

// This model is of closed days, by the hour. She types for one minute of every third hour, and each
// time for another client, so that a report shows where each of those minutes went.

// This model is of renames. It gives each project and assignment the new name from the start.
