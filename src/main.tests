// Runs the real main on a simulated machine. The tests that do so are in scenes/, by subject.
import json
import server/scenarios {
  CommandResult, check_all_or_nothing, check_concurrent, main_host, read_file, run_command,
  write_file,
}
import ./scenes/printouts { client_totals, timeline_of, timeline_rows, totals_rows }
import ./scenes/samples {
  add_output, add_typing, berlin, new_york, on_workday, with_three_days, with_two_projects,
  with_workday,
}

pub const home = "/home/ann/.local/share/hours"

pub fn with_tool(scene: fn()) {
  scenarios.run(
    main,
    autostart: false,
    settings: ["HOME=/home/ann"],
    files: [("/w/acme/README", ""), ("/w/birch/README", "")],
    scene,
  )
}

// Runs a command that has to succeed, and returns what it prints.
pub fn hours(arguments: Str) -> Text {
  outcome = run_command(arguments)
  expect (outcome.exit_code, outcome.stderr) == (0, "")
  outcome.stdout
}

pub fn refusal(message: Str) -> CommandResult {
  CommandResult { exit_code: 1, stderr: "hours: {message}\n" }
}

pub fn is_refused_for(reason: Str, command: Str) -> Bool {
  outcome = run_command(command)
  outcome.exit_code == 1 and outcome.stderr.contains(reason)
}

pub fn saved_names() -> (Text?, Text?) {
  (read_file("{home}/projects.json"), read_file("{home}/assignments.json"))
}

test "projects are added, given to another client and removed" with scenarios {
  with_tool(() => {
    _ = hours("project add /w/birch/ birch")
    _ = hours("project add /w/acme wrong")
    _ = hours("project add /w/acme acme")
    expect hours("project list") == "acme   /w/acme\nbirch  /w/birch\n"
    _ = hours("project remove /w/acme/")
    expect hours("project list") == "birch  /w/birch\n"
  })
}

test "a project can be removed after its folder has gone" with scenarios {
  with_tool(() => {
    _ = hours("project add /w/birch birch")
    write_file("{home}/projects.json", `{"clients":{"/w/gone":"acme"}}`)
    _ = hours("project remove /w/gone")
    expect hours("project list") == ""
  })
}

test "a project needs a folder and a client" with scenarios {
  with_tool(() => {
    expect run_command("project add /w/none acme") == refusal(`"/w/none": no such file or folder`)
    expect run_command("project add /w/acme/README acme").exit_code == 1
    expect run_command("project add /w/acme ' '").exit_code == 2
    expect run_command("project remove /w/acme") == refusal(`"/w/acme" isn't a project`)
  })
}

test "a damaged list of projects isn't saved over" with scenarios {
  with_tool(() => {
    _ = hours("project add /w/birch birch")
    write_file("{home}/projects.json", "oops")
    expect run_command("project add /w/acme acme").stderr.contains(`"projects.json" is damaged`)
    expect read_file("{home}/projects.json") == "oops"
  })
}

test "two projects that are added at once are both kept" with scenarios {
  with_tool(() => {
    check_concurrent("project add /w/acme acme", "project add /w/birch birch", reads: [
      "project list",
    ])
  })
}

test "whatever fails, a project is added whole or not at all" with scenarios {
  with_tool(() => {
    _ = hours("project add /w/acme acme")
    check_all_or_nothing("project add /w/birch birch", reads: ["project list"])
  })
}

test "her data is kept under the first variable that doesn't depend on where she is"
    with scenarios {
  with_tool(() => {
    (data_home, user_home) = (each_path("/xdg"), each_path("/ann"))
    outcome = run_command("XDG_DATA_HOME='{data_home}' HOME='{user_home}' project add /w/acme acme")
    if data_home == "/xdg" {
      expect read_file("/xdg/hours/projects.json") is not none
    } else if user_home == "/ann" {
      expect read_file("/ann/.local/share/hours/projects.json") is not none
    } else {
      expect outcome.exit_code == 1 and outcome.stderr.contains("HOME")
    }
  })
}

fn each_path(absolute: Str) -> Text {
  each(absolute, "", "data", ".", "../data", "~/data", " /data")
}

test "a morning's draft" with scenarios {
  with_workday(() => {
    expect hours("draft --date 2020-05-04") == """
      Draft timesheet for 2020-05-04

      09:00  09:40  0:40  acme
      09:40  09:42  0:02  ? pause between acme and birch
      09:42  10:20  0:38  birch
      10:20  11:00  0:40  (unattended: acme)
      11:30  11:33  0:03  birch
      11:33  11:45  0:12  ? pause in birch
      11:45  11:50  0:05  birch
      11:50  11:55  0:05  ? work in /home/ann, which is in no project

      client     typing  reading  assigned  exact  rounded
      acme         0:36     0:04      0:00   0:40     0:42
      birch        0:46     0:00      0:00   0:46     0:42
      whole day    1:22     0:04      0:00   1:26     1:24

      Not billed: 0:19 doubtful (?) and 0:40 unattended.

      """
  })
}

test "she chooses the reading pause and the billing unit" with scenarios {
  with_workday(() => {
    expect hours("draft --date 2020-05-04 --pause 12 --round 15").contains("0:58     1:00\n")
    expect run_command(each("draft --round 0", "draft --pause 31")).exit_code == 2
  })
}

test "a folder in no project takes its share of minutes with typing in two places" with scenarios {
  with_tool(() => {
    _ = hours("project add /w/acme acme")
    add_typing("/w/acme", 9h, 9h + 3m)
    add_typing("/home/ann", 9h + 5s, 9h + 3m)
    add_typing("/w/acme", 9h + 10s, 9h + 3m)
    expect timeline_of(hours(on_workday("draft"))) == """
      09:00  09:01  0:01  acme
      09:01  09:02  0:01  ? work in /home/ann, which is in no project
      09:02  09:03  0:01  acme
      """
  })
}

test "her own midnight divides a pause between two days" with scenarios {
  with_workday(() => {
    // In this zone, midnight is at 09:22 UTC.
    expect hours("TZ=ODD9:22 draft --date 2020-05-03").contains("\n\n23:38  24:00  0:22  acme\n\n")
    expect hours("TZ=ODD9:22 draft --date 2020-05-04").contains("\n\n00:00  00:18  0:18  acme\n")
  })
}

test "the longest pause is judged whole, wherever midnight falls in it" with scenarios {
  with_tool(() => {
    _ = hours("project add /w/acme acme")
    add_typing("/w/acme", 9h, 9h + 1m)
    add_typing("/w/acme", 9h + 31m, 9h + 32m)

    // In these zones, only the pause's first minute is before midnight, or only its last is after.
    expect hours("TZ=ODD9:02 draft --date 2020-05-03")
      .contains("23:59  24:00  0:01  ? pause in acme\n")
    expect hours("TZ=ODD9:30 draft --date 2020-05-04")
      .contains("00:00  00:01  0:01  ? pause in acme\n")
    expect hours("TZ=ODD9:02 draft --date 2020-05-03 --pause 30")
      .contains("23:58  24:00  0:02  acme\n")
    expect hours("TZ=ODD9:30 draft --date 2020-05-04 --pause 30")
      .contains("00:00  00:02  0:02  acme\n")
  })
}

test "a day with no notes says so, even at the ends of the calendar" with scenarios {
  with_tool(() => {
    expect hours(each("draft", "draft --date 0000-01-01", "draft --date 9999-12-30"))
      .ends_with("Nothing was noted.\n")
    expect run_command("draft --date 9999-12-31") == refusal("that day ends after the year 9999")
  })
}

test "damage in the journal is reported, and the rest is drafted" with scenarios {
  with_workday(() => {
    write_file("{home}/journal/2020-05-04.jsonl", "torn")
    add_typing("/w/acme", 9h, 9h + 1m)
    outcome = run_command("draft --date 2020-05-04")
    expect outcome.stderr == "hours: skipped 1 damaged line in the journal\n"
    expect outcome.stdout.contains("09:00  09:01  0:01  acme\n")
  })
}

test "she settles the doubtful stretches" with scenarios {
  with_workday(() => {
    _ = hours(on_workday("assign 9:40 9:42 acme"))
    _ = hours(on_workday("assign 11:33 11:45 birch"))
    _ = hours(on_workday("dismiss 11:50 11:55"))
    expect hours(on_workday("draft")) == """
      Draft timesheet for 2020-05-04

      09:00  09:42  0:42  acme
      09:42  10:20  0:38  birch
      10:20  11:00  0:40  (unattended: acme)
      11:30  11:50  0:20  birch
      11:50  11:55  0:05  (dismissed)

      client     typing  reading  assigned  exact  rounded
      acme         0:36     0:04      0:02   0:42     0:42
      birch        0:46     0:00      0:12   0:58     1:00
      whole day    1:22     0:04      0:14   1:40     1:42

      Not billed: 0:00 doubtful (?) and 0:40 unattended.

      """
  })
}

test "a later assignment takes minutes from an earlier one, and a reset undoes both"
    with scenarios {
  with_workday(() => {
    untouched = hours(on_workday("draft"))
    _ = hours(on_workday("assign 14:00 15:00 acme"))
    _ = hours(on_workday("assign 14:30 24:00 cedar"))
    expect hours(on_workday("draft"))
      .contains("14:00  14:30  0:30  acme\n14:30  24:00  9:30  cedar\n")
    _ = hours(on_workday("reset 0:00 24:00"))
    expect hours(on_workday("draft")) == untouched
  })
}

test "a stretch has to be real, and past" with scenarios {
  with_tool(() => {
    expect run_command("dismiss 9:00 noon")
      == refusal(`"noon" isn't one time on that day: write it as the draft does`)
    expect run_command("dismiss 9:00 {each("9:00", "8:59")}")
      == refusal("the stretch has to end after it starts")
    expect run_command("assign 9:00 9:30 acme --date 2999-01-01")
      == refusal("that stretch isn't over yet: for another day, add --date")
  })
}

// A test's clock starts just after 09:00 UTC on 1 March 2027.
test "a stretch can end with the present minute, but no later" with scenarios {
  with_tool(() => {
    _ = hours("assign 8:00 9:01 acme")
    expect run_command("assign 8:00 9:02 acme").exit_code == 1
  })
}

test "today is the date on her own clock" with scenarios {
  with_tool(() => {
    expect hours("TZ=WEST10 draft").starts_with("Draft timesheet for 2027-02-28\n")
  })
}

test "two assignments at once act as if one came after the other" with scenarios {
  with_tool(() => {
    check_concurrent(
      on_workday("assign 9:00 10:00 acme"),
      on_workday("assign 9:30 11:00 birch"),
      reads: [on_workday("draft")],
    )
  })
}

test "whatever fails, a stretch is assigned whole or not at all" with scenarios {
  with_tool(() => {
    _ = hours(on_workday("assign 0:00 0:20 acme"))
    check_all_or_nothing(on_workday("assign 0:10 0:30 birch"), reads: [on_workday("draft")])
  })
}

test "work in an unknown folder, and builds outside any project, are named as such" with scenarios {
  with_tool(() => {
    add_typing(none, 9h, 9h + 1m)
    add_output(none, 10h, 10h + 1m)
    add_output("/var", 11h, 11h + 1m)
    add_output("/tmp", 11h, 11h + 1m)
    expect hours(on_workday("draft")).contains("""
      09:00  09:01  0:01  ? work in an unknown folder
      10:00  10:01  0:01  (unattended: an unknown folder)
      11:00  11:01  0:01  (unattended: /tmp, /var)
      """)
  })
}

test "a name that could pass for another, or for a mark of the draft, is refused" with scenarios {
  with_tool(() => {
    (name, why) = each(
      ("acme ", "white space"),
      (" acme", "white space"),
      ("(dismissed)", "can't begin with"),
      ("? pause", "can't begin with"),
      ("Whole Day", "whole day"),
      ("ac\nme", "control character"),
    )
    for command in [on_workday("assign 9:00 9:30 '{name}'"), "project add /w/acme '{name}'"] {
      outcome = run_command(command)
      expect outcome.exit_code == 2 and outcome.stderr.contains(why)
    }

    expect hours("project list") == ""
    expect hours(on_workday("draft")).ends_with("Nothing was noted.\n")
  })
}

test "those marks may come later in a name" with scenarios {
  with_tool(() => {
    _ = hours(on_workday("assign 9:00 9:30 'Birch & Co (UK)?'"))
    _ = hours("project add /w/acme 'Birch & Co (UK)?'")
  })
}

test "a project's client keeps one spelling, until its only project is replaced" with scenarios {
  with_tool(() => {
    _ = hours("project add /w/acme Ölwerk")
    expect is_refused_for("Ölwerk", on_workday("assign 9:00 9:30 ölwerk"))
    expect is_refused_for("Ölwerk", "project add /w/birch ÖLWERK")
    _ = hours("project add /w/acme ölwerk")
    _ = hours("project add /w/birch ölwerk")
    expect is_refused_for("ölwerk", "project add /w/acme Ölwerk")
    _ = hours(on_workday("assign 9:00 9:30 cedar"))
  })
}

test "look-alike names that are already saved still open and draft" with scenarios {
  with_tool(() => {
    _ = hours("project add /w/acme acme")
    write_file("{home}/projects.json", `{"clients":{"/w/acme":"acme","/w/birch":"Acme"}}`)
    write_file(
      "{home}/assignments.json",
      `{"oldest_first":[`
        + `{"start":"2020-05-04T09:00:00.000Z","end":"2020-05-04T09:30:00.000Z",`
        + `"decision":{"bill":"acme "}},`
        + `{"start":"2020-05-04T10:00:00.000Z","end":"2020-05-04T10:30:00.000Z",`
        + `"decision":{"bill":"(dismissed)"}}]}`,
    )
    expect hours("project list") == "Acme  /w/birch\nacme  /w/acme\n"
    expect hours(on_workday("draft")) == """
      Draft timesheet for 2020-05-04

      09:00  09:30  0:30  acme\u{20}
      10:00  10:30  0:30  (dismissed)

      client       typing  reading  assigned  exact  rounded
      (dismissed)    0:00     0:00      0:30   0:30     0:30
      acme           0:00     0:00      0:30   0:30     0:30
      whole day      0:00     0:00      1:00   1:00     1:00

      Not billed: 0:00 doubtful (?) and 0:00 unattended.

      """
    _ = hours(on_workday("assign 9:00 9:30 Acme"))
    _ = hours("project add /w/birch Acme")
    expect is_refused_for("acme", on_workday("assign 9:00 9:30 ACME"))
  })
}

test "a project that was saved with outer spaces isn't split either, and can be renamed"
    with scenarios {
  with_tool(() => {
    _ = hours("project add /w/acme acme")
    write_file("{home}/projects.json", `{"clients":{"/w/acme":"acme "}}`)
    expect run_command(on_workday("assign 9:00 9:30 acme"))
      == refusal(`a project already spells that client "acme "`)
    _ = hours("project add /w/acme acme")
    _ = hours(on_workday("assign 9:00 9:30 acme"))
  })
}

// Names with the same `client` are ways to write one client. One with none can't be given.
table Name     | written: Str   | client: Int? {
  latin        | "acme"         | 1
  latin_title  | "Acme"         | 1
  accented     | "acmé"         | 2
  german       | "Straße"       | 3
  german_upper | "STRASSE"      | 3
  greek        | "οδός"         | 4
  greek_upper  | "ΟΔΌΣ"         | 4
  wide_space   | "acme\u{3000}" | none
  hard_space   | "\u{a0}acme"   | none
  control      | "ac\u{9b}me"   | none
}

// A name for one of three projects, or with 0, for an assignment.
type Target = Int where 0 <= it <= 3
type Namings = List<(Target, Name)> where it.size <= 12

test "a name is refused just when it's unfit or would split a client, and then nothing is saved" (
  namings: Namings,
) with scenarios {
  with_tool(() => {
    var projects = Map<Int, Name>()
    for (target, name) in namings {
      command = [
        "assign --date 2020-05-04 9:00 9:30",
        "project add /w",
        "project add /w/acme",
        "project add /w/birch",
      ][target]
      saved = saved_names()
      outcome = run_command("{command} '{name.written}'")
      rivals = projects.filter(
        (project, other) => project != target and other != name and other.client == name.client
      )
      if name.client is none {
        expect outcome.exit_code == 2 and saved_names() == saved
      } else if rivals.values().first() is some(rival) {
        expect outcome.exit_code == 1 and saved_names() == saved
        expect outcome.stderr.contains(rival.written)
      } else {
        expect outcome.exit_code == 0
        if target > 0 { projects[target] = name }
      }
    }
  })
}

test "nothing that a draft prints in a client's place can be given as a name" with scenarios {
  with_workday(() => {
    _ = hours(on_workday("dismiss 9:00 9:05"))
    draft = hours(on_workday("draft"))
    labels = timeline_rows(draft).map(row => row.what) + totals_rows(draft).map(row => row.name)
    expect labels.has("(dismissed)") and labels.has("whole day")
    for label in labels {
      expect run_command(on_workday("assign 8:00 8:30 '{label}'")).exit_code
        == if label is "acme" | "birch" { 0 } else { 2 }
    }
  })
}

test "two spellings that are given at once act as if one came after the other" with scenarios {
  with_tool(() => {
    check_concurrent(
      each("project add /w/birch Acme", "assign 9:00 9:30 Acme --date 2020-05-04"),
      "project add /w/acme acme",
      reads: ["project list", on_workday("draft")],
    )
  })
}

const three_days_totals = """
  client  exact  rounded
  acme     0:50     0:54
  birch    0:46     0:42
  (all)    1:36     1:36
  """

test "a leap year's report adds up its days, and doesn't round again" with scenarios {
  with_three_days(() => {
    expect hours("report 2020-01-01 2020-12-31") == """
      Timesheet for 2020-01-01 to 2020-12-31

      date        state  client  exact  rounded
      2020-05-04  open   acme     0:40     0:42
      2020-05-04  open   birch    0:46     0:42
      2020-05-06  open   acme     0:10     0:12

      {three_days_totals}

      Not billed: 0:10 doubtful (?) and 0:00 unattended.
      Still to decide: 2020-05-06

      """
  })
}

test "a report with nothing billed has only its headings and (all)" with scenarios {
  with_three_days(() => {
    expect hours("report 2020-05-05") == """
      Timesheet for 2020-05-05 to 2020-05-05

      date  state  client  exact  rounded

      client  exact  rounded
      (all)    0:00     0:00

      Not billed: 0:00 doubtful (?) and 0:00 unattended.

      """
  })
}

test "a report orders its clients by name, and lists each day that's still to decide"
    with scenarios {
  with_workday(() => {
    add_typing("/w/nobody", 30h, 30h + 2m)
    _ = hours("assign 9:00 9:06 Zeta --date 2020-05-05")
    expect hours("report 2020-05-04 2020-05-06").ends_with("""
      client  exact  rounded
      Zeta     0:06     0:06
      acme     0:40     0:42
      birch    0:46     0:42
      (all)    1:32     1:30

      Not billed: 0:21 doubtful (?) and 0:40 unattended.
      Still to decide: 2020-05-04, 2020-05-05

      """)
  })
}

test "a period has real dates, runs forwards and has at most 366 days" with scenarios {
  with_tool(() => {
    command = each("report", "close", "reopen")
    period = each("2020-01-01 2021-01-01", "2020-05-06 2020-05-04", "2020-02-30", "")
    expect run_command("{command} {period}").exit_code == 2
  })
}

test "a damaged line is counted once, though three days read its file" with scenarios {
  with_three_days(() => {
    write_file("{home}/journal/2020-05-05.jsonl", "torn")
    write_file("{home}/journal/2020-05-09.jsonl", "torn\nagain")
    command = each("report", "close --leave-doubtful")
    outcome = run_command("{command} 2020-05-03 2020-05-11")
    expect (outcome.exit_code, outcome.stderr)
      == (0, "hours: skipped 3 damaged lines in the journal\n")
  })
}

test "CSV has the days in minutes, and quotes a name that needs it" with scenarios {
  with_three_days(() => {
    _ = hours(`assign 12:00 12:06 'Elm, "E" Ltd' --date 2020-05-05`)
    _ = hours("close 2020-05-05")
    expect hours("report 2020-05-04 2020-05-06 --csv") == """
      date,state,client,exact_minutes,rounded_minutes
      2020-05-04,open,acme,40,42
      2020-05-04,open,birch,46,42
      2020-05-05,closed,"Elm, ""E"" Ltd",6,6
      2020-05-06,open,acme,10,12

      """
  })
}

const partly_closed_report = """
  Timesheet for 2020-05-04 to 2020-05-06

  date        state   client  exact  rounded
  2020-05-04  closed  acme     0:40     0:42
  2020-05-04  closed  birch    0:46     0:42
  2020-05-06  open    acme     0:10     0:12

  {three_days_totals}

  Not billed: 0:10 doubtful (?) and 0:00 unattended.
  Still to decide: 2020-05-06

  """

fn is_open(date: Str) -> Bool { hours("draft --date {date}").starts_with("Draft timesheet") }

fn as_closed(draft: Str) -> Text { draft.replace("Draft timesheet", "Closed timesheet") }

test "doubtful time keeps a whole period open, and an empty day can be closed" with scenarios {
  with_three_days(() => {
    expect run_command("close 2020-05-04 2020-05-06")
      == refusal("2020-05-06 has doubtful time: decide it, or add --leave-doubtful")
    expect is_open("2020-05-04")
    expect hours("close 2020-05-04 2020-05-05") == ""
    expect hours("report 2020-05-04 2020-05-06") == partly_closed_report
    expect hours("draft --date 2020-05-05")
      == "Closed timesheet for 2020-05-05\n\nNothing was noted.\n"
  })
}

test "a report's options apply only to open days" with scenarios {
  with_three_days(() => {
    _ = hours("close 2020-05-04")
    command = "report 2020-05-04 2020-05-06 --pause 10 --round 15"
    expect hours(command).ends_with("""
      2020-05-04  closed  acme     0:40     0:42
      2020-05-04  closed  birch    0:46     0:42
      2020-05-06  open    acme     0:20     0:15

      client  exact  rounded
      acme     1:00     0:57
      birch    0:46     0:42
      (all)    1:46     1:39

      Not billed: 0:00 doubtful (?) and 0:00 unattended.

      """)
    _ = hours("close 2020-05-06 --leave-doubtful")
    expect hours(command) == partly_closed_report
      .replace("open  ", "closed")
      .replace("Still to decide: 2020-05-06\n", "")
  })
}

test "a day is closed with the pause that she gives" with scenarios {
  with_three_days(() => {
    draft = hours("draft --date 2020-05-06 --pause 10")
    _ = hours("close 2020-05-06 --pause 10")
    expect hours("draft --date 2020-05-06") == as_closed(draft)
  })
}

test "a closed day outlasts its project, its notes, its options and its zone" with scenarios {
  with_three_days(() => {
    draft = hours(on_workday("draft --round 15"))
    _ = hours("close 2020-05-04 --round 15")
    expect hours("report 2020-05-04 --csv").ends_with("acme,40,45\n2020-05-04,closed,birch,46,45\n")
    _ = hours("project remove /w/acme")
    main_host().edit_disk(disk => disk.files.retain((path, _) => not path.ends_with(".jsonl")))
    _ = hours("close 2020-05-04")
    expect hours(on_workday("TZ=JST-9 draft --round 60")) == as_closed(draft)
    write_file("{home}/projects.json", "oops")
    write_file("{home}/assignments.json", "oops")
    expect hours(on_workday("draft")) == as_closed(draft)
  })
}

test "typing just after midnight changes a closed day only once it's reopened" with scenarios {
  with_tool(() => {
    _ = hours("project add /w/acme acme")
    add_typing("/w/acme", 23h + 57m, 23h + 58m)
    _ = hours("close 2020-05-04")
    add_typing("/w/acme", 24h + 2m, 24h + 3m)
    expect timeline_of(hours(on_workday("draft"))) == "23:57  23:58  0:01  acme"
    expect timeline_of(hours("draft --date 2020-05-05")) == "00:00  00:03  0:03  acme"
    _ = hours("reopen 2020-05-04")
    expect timeline_of(hours(on_workday("draft"))) == "23:57  24:00  0:03  acme"
  })
}

test "reopening drafts just its own days afresh, and skips open ones" with scenarios {
  with_three_days(() => {
    expect hours("reopen 2020-05-04") == ""
    _ = hours("close 2020-05-04 2020-05-06 --pause 10")
    expect hours("reopen 2020-05-05 2020-05-31") == ""
    expect hours("report 2020-05-04 2020-05-06") == partly_closed_report
  })
}

test "a day can't be closed until it's over, and the first obstacle is named" with scenarios {
  with_tool(() => {
    _ = hours("report 2027-02-28 2027-03-02")
    expect run_command("close 2027-02-28 2027-03-02 --leave-doubtful")
      == refusal("2027-03-01 isn't over yet")
    expect is_open("2027-02-28")
    expect run_command("close 9999-12-31") == refusal("9999-12-31 isn't over yet")
    write_file(
      "{home}/journal/2027-02-27.jsonl",
      `{"at":"2027-02-27T09:00:00Z","activity":"typing"}`,
    )
    expect is_refused_for("2027-02-27", "close 2027-02-26 2027-03-02")

    // In these zones it's a minute to midnight, and just after it.
    expect is_refused_for("2027-02-28", "TZ=ODD9:01 close 2027-02-28")
    _ = hours("TZ=ODD9 close 2027-02-28")
  })
}

test "whatever fails, all of a period's days are closed or reopened, or none" with scenarios {
  set_time_limit(120s)
  with_three_days(() => {
    _ = hours("assign 9:00 9:30 acme --date 2020-05-05")
    command = each("close 2020-05-04 2020-05-05", "reopen 2020-05-04 2020-05-05")
    if command.starts_with("reopen") { _ = hours("close 2020-05-04 2020-05-06 --leave-doubtful") }
    check_all_or_nothing(command, reads: ["report 2020-05-04 2020-05-06"])
  })
}

test "a close at the same time as another change acts as if one came first" with scenarios {
  set_time_limit(120s)
  with_three_days(() => {
    _ = hours("close 2020-05-06 --leave-doubtful")
    close = "close 2020-05-04"
    other: Text = each(
      "close 2020-05-04 --round 15",
      "reopen 2020-05-04 2020-05-06",
      "project remove /w/acme",
      on_workday("assign 9:00 9:10 birch"),
      "{berlin} assign 1:00 3:00 birch --date 2020-05-05",
    )
    (first, second) = each((close, other[..]), (other[..], close))
    check_concurrent(first, second, reads: ["report 2020-05-04 2020-05-06"])
  })
}

test "damage to what was frozen is named, and isn't saved over" with scenarios {
  with_three_days(() => {
    _ = hours("close 2020-05-04")
    saved = read_file("{home}/closed.json") else panic("it was saved")
    damaged: Text = each(
      saved[..saved.size / 2],
      "",
      `{}`,
      saved.replace("2020-05-04", "2020-05-03"),
      saved.replace(`"rounded":42`, `"rounded":48`),
    )
    write_file("{home}/closed.json", damaged)
    for command in ["draft --date", "report", "close", "reopen", "assign 9:00 9:30 acme --date"] {
      expect is_refused_for(`"closed.json" is damaged`, "{command} 2020-05-04")
    }

    expect read_file("{home}/closed.json") == damaged
    expect read_file("{home}/assignments.json") is none
  })
}

test "each command is troubled only by damage to what it needs" with scenarios {
  with_tool(() => {
    _ = hours("project add /w/acme acme")
    write_file("{home}/journal/2020-05-04.jsonl", "torn")
    add_typing("/w/acme", 9h, 9h + 10m)
    skipped = "hours: skipped 1 damaged line in the journal\n"
    expect run_command("close 2020-05-04") == CommandResult { stderr: skipped }
    expect hours("close 2020-05-04") == ""

    nowhere = run_command(on_workday("TZ=Nowhere/Land draft"))
    expect (nowhere.exit_code, nowhere.stdout) == (1, "")

    expect run_command("rename acme zenith") == CommandResult {
      stderr: "hours: \"acme\" stays on 1 closed day, from 2020-05-04, until reopened\n",
    }

    main_host().edit_disk(disk => disk.files.retain((path, _) => path != "{home}/closed.json"))
    redrafted = run_command(on_workday("draft"))
    expect (redrafted.exit_code, redrafted.stderr) == (0, skipped)
    expect redrafted.stdout.starts_with("Draft timesheet")
    expect timeline_of(redrafted.stdout) == "09:00  09:10  0:10  zenith"

    write_file("{home}/projects.json", "oops")
    expect is_refused_for("projects.json", on_workday("assign 9:00 9:30 zenith"))
    expect saved_names() == ("oops", none)
    _ = hours(on_workday("dismiss 9:00 9:30"))
  })
}

fn with_late_night(scene: fn()) {
  with_three_days(() => {
    add_typing("/w/acme", 23h, 24h)
    add_typing("/w/acme", 24h, 24h + 30m)
    _ = hours("close 2020-05-04")
    scene()
  })
}

test "after a move east, an open day leaves out what a closed day holds" with scenarios {
  with_late_night(() => {
    expect timeline_of(hours("{berlin} draft --date 2020-05-05")) == "02:00  02:30  0:30  acme"
    printed = hours("{berlin} report 2020-05-04 2020-05-05")
    expect printed.contains("\n2020-05-04  closed  acme     1:40     1:42\n")
    expect printed.contains("\nacme     2:10     2:12\n")
  })
}

test "a closed day doesn't take over the minutes of a neighbor that's reopened" with scenarios {
  with_late_night(() => {
    _ = hours("{berlin} close 2020-05-05")
    _ = hours("reopen 2020-05-04")
    expect hours("report 2020-05-04 2020-05-05").contains("\nacme     2:10     2:12\n")
  })
}

test "a pause that begins in held time is still reading" with scenarios {
  with_three_days(() => {
    add_typing("/w/acme", 23h + 57m, 23h + 58m)
    add_typing("/w/acme", 24h + 2m, 24h + 3m)
    _ = hours("close 2020-05-04")
    expect timeline_of(hours("{berlin} draft --date 2020-05-05")) == "02:00  02:03  0:03  acme"
  })
}

test "a minute that's partly held is left out" with scenarios {
  with_late_night(() => {
    expect timeline_of(hours("TZ=ODD-0:00:30 draft --date 2020-05-05"))
      == "00:01  00:30  0:29  acme"
  })
}

test "a day when the clocks go back holds all of its 25 hours" with scenarios {
  with_tool(() => {
    _ = hours("{new_york} assign 0:00 24:00 acme --date 2020-11-01")
    _ = hours("{new_york} close 2020-11-01")
    expect hours("report 2020-10-31 2020-11-02").contains("\n(all)   25:00    25:00\n")
  })
}

test "a closed day takes no decision until it's reopened, with her earlier ones" with scenarios {
  with_three_days(() => {
    _ = hours(on_workday("assign 9:00 9:10 birch"))
    _ = hours("close 2020-05-04")
    saved = saved_names()
    for decision in [
      "assign 12:00 12:30 acme",
      "dismiss 9:00 9:30",
      "reset 9:00 9:10",
      "reset 02:30+0100 9:10",
    ] {
      expect run_command(on_workday(decision))
        == refusal("that would change 2020-05-04, which is closed: reopen it first")
    }

    expect saved_names() == saved
    _ = hours("reopen 2020-05-01 2020-05-31")
    expect is_open("2020-05-04")
    expect hours(on_workday("draft")).contains("""
      acme         0:30     0:00      0:00   0:30     0:30
      birch        0:46     0:00      0:10   0:56     0:54
      """)
    _ = hours(on_workday("reset 9:00 9:10"))
  })
}

test "a decision on an open date can't touch a held minute, but may be next to one" with scenarios {
  with_late_night(() => {
    expect is_refused_for("2020-05-04", "{berlin} assign 1:30 2:10 birch --date 2020-05-05")
    expect is_refused_for("2020-05-04", "{berlin} reset 1:59 2:00 --date 2020-05-05")
    expect is_refused_for("2020-05-04", "{new_york} dismiss 19:00 20:01 --date 2020-05-03")
    expect is_refused_for("2020-05-04", "{new_york} dismiss 21:00 22:00 --date 2020-05-04")
    expect read_file("{home}/assignments.json") is none
    _ = hours("{berlin} assign 2:00 2:10 birch --date 2020-05-05")
    _ = hours("{new_york} dismiss 19:00 20:00 --date 2020-05-03")
  })
}

test "a refusal names the earliest closed day that holds any of the stretch" with scenarios {
  with_tool(() => {
    _ = hours("project add /w/acme acme")
    for day in each([4, 5], [5, 4]) { _ = hours("TZ=EAST-14 close 2020-05-0{day}") }
    expect run_command("TZ=WEST12 dismiss 21:00 23:00 --date 2020-05-03")
      == refusal("that would change 2020-05-04, which is closed: reopen it first")
    expect run_command("TZ=WEST12 dismiss 22:00 23:00 --date 2020-05-03")
      == refusal("that would change 2020-05-05, which is closed: reopen it first")
  })
}

test "after a move west, typing that no day holds is unbilled, with a warning" with scenarios {
  with_late_night(() => {
    warning =
      "hours: a change of time zone left some typing on 2020-05-04 in no day, so it isn't billed\n"
    outcome = run_command("{new_york} report 2020-05-04 2020-05-05")
    expect (outcome.exit_code, outcome.stderr) == (0, warning)
    expect outcome.stdout.contains("\nacme     1:40     1:42\n")
    expect run_command(on_workday("{new_york} draft"))
      == CommandResult { exit_code: 0, stdout: hours(on_workday("draft")), stderr: warning }

    // There's no warning once another day holds it, nor for output alone.
    add_output("/w/acme", 48h, 49h + 1m)
    _ = hours("close 2020-05-05")
    _ = hours("{new_york} report 2020-05-04 2020-05-05")
  })
}

test "a closed day is printed even if its notes can't be read" with scenarios {
  with_late_night(() => {
    frozen = hours(on_workday("draft"))
    main_host().edit_disk(disk => disk.denied = ["{home}/journal/2020-05-04.jsonl"])
    outcome = run_command(on_workday("draft"))
    expect (outcome.exit_code, outcome.stdout) == (0, frozen)
    expect outcome.stderr.contains("2020-05-04.jsonl")
  })
}

// /w/site and /w/docs are acme's, and /w/shop is birch's.
fn with_two_clients(scene: fn()) {
  with_tool(() => {
    main_host().edit_disk(disk => {
      for folder in ["site", "docs", "shop"] { disk.files["/w/{folder}/README"] = [] }
    })

    for project in ["site acme", "docs acme", "shop birch"] {
      _ = hours("project add /w/{project}")
    }

    add_typing("/w/site", 9h, 9h + 40m)
    add_typing("/w/shop", 9h + 42m, 10h + 28m)
    add_typing("/w/docs", 48h + 9h, 48h + 9h + 5m)
    add_typing("/w/docs", 48h + 9h + 15m, 48h + 9h + 20m)
    _ = hours("assign 12:00 12:30 acme --date 2020-05-05")
    scene()
  })
}

fn expect_acme_is_zenith() {
  expect hours("project list") == "birch   /w/shop\nzenith  /w/docs\nzenith  /w/site\n"
  expect hours("report 2020-05-04 2020-05-06 --csv") == """
    date,state,client,exact_minutes,rounded_minutes
    2020-05-04,open,birch,46,42
    2020-05-04,open,zenith,40,42
    2020-05-05,open,zenith,30,30
    2020-05-06,open,zenith,10,12

    """
}

test "a renamed client's projects and past stretches get the new name" with scenarios {
  with_two_clients(() => {
    expect hours("rename acme zenith") == ""
    expect_acme_is_zenith()
    expect hours(on_workday("draft")).contains("? pause between zenith and birch\n")
    expect hours("draft --date 2020-05-06").contains("? pause in zenith\n")
  })
}

test "a name that was only mistyped in an assignment joins its client" with scenarios {
  with_two_clients(() => {
    projects = hours("project list")
    _ = hours("assign 12:30 12:44 acmee --date 2020-05-05")
    _ = hours("rename acmee acme")
    expect timeline_of(hours("draft --date 2020-05-05")) == "12:00  12:44  0:44  acme"
    expect client_totals(hours("draft --date 2020-05-05")) == [("acme", 44, 42)]
    expect hours("project list") == projects
  })
}

test "two clients that become one are drafted and rounded as one" with scenarios {
  with_two_clients(() => {
    _ = hours("rename birch acme")
    draft = hours(on_workday("draft"))
    expect timeline_of(draft) == "09:00  10:28  1:28  acme"
    expect draft.contains("\nacme         1:26     0:02      0:00   1:28     1:30\n")
    expect client_totals(hours("report 2020-05-04 2020-05-06")) == [("acme", 128, 132)]
    printed = hours("report 2020-05-04 2020-05-06")
    expect printed.ends_with("\nStill to decide: 2020-05-06\n") and not printed.contains("birch")
  })
}

test "decisions keep their order through a rename, and the old name is then free" with scenarios {
  with_two_clients(() => {
    _ = hours("assign 12:10 12:20 birch --date 2020-05-05")
    _ = hours("dismiss 12:25 12:30 --date 2020-05-05")
    _ = hours("rename acme zenith")
    _ = hours("assign 13:00 13:06 acme --date 2020-05-05")
    expect timeline_of(hours("draft --date 2020-05-05")) == """
      12:00  12:10  0:10  zenith
      12:10  12:20  0:10  birch
      12:20  12:25  0:05  zenith
      12:25  12:30  0:05  (dismissed)
      13:00  13:06  0:06  acme
      """
    expect client_totals(hours("draft --date 2020-05-05"))
      == [("acme", 6, 6), ("birch", 10, 12), ("zenith", 15, 12)]
  })
}

test "a rename needs a client and a fit name, and may change just the letter case" with scenarios {
  with_two_clients(() => {
    saved = saved_names()
    expect run_command("rename Acme {each("zenith", "Acme")}")
      == refusal("no project or assignment has the client Acme")
    expect is_refused_for("acme", "rename birch ACME")
    for new in ["'? b'", "'birch '", ""] { expect run_command("rename birch {new}").exit_code == 2 }
    expect hours("rename acme acme") == ""
    expect saved_names() == saved
    _ = hours("rename acme Acme")
    expect client_totals(hours("report 2020-05-04 2020-05-06"))
      == [("Acme", 80, 84), ("birch", 46, 42)]
  })
}

test "a saved name that she couldn't give today can be renamed" with scenarios {
  with_two_clients(() => {
    old_name = each("acme ", "Acme", "(dismissed)", "ac\nme")
    write_file(
      "{home}/projects.json",
      `{"clients":{"/w/site":"acme","/w/shop":"birch","/w/docs":` + json.encode(old_name) + `}}`,
    )
    _ = hours("rename '{old_name}' acme")
    expect client_totals(hours("report 2020-05-04 2020-05-06"))
      == [("acme", 80, 84), ("birch", 46, 42)]
  })
}

test "an overruled assignment is renamed too, and a look-alike can keep its own name"
    with scenarios {
  with_tool(() => {
    _ = hours(on_workday("assign 9:00 9:30 ACME"))
    _ = hours(on_workday("reset 9:00 9:30"))
    _ = hours("rename ACME Acme")
    expect read_file("{home}/projects.json") is none
    _ = hours("project add /w/acme acme")
    _ = hours("rename Acme Acme")
    _ = hours("rename Acme acme")
    expect is_refused_for("Acme", "rename Acme acme")
  })
}

test "damaged projects or decisions stop a rename before it saves either" with scenarios {
  with_two_clients(() => {
    file = each("assignments.json", "projects.json")
    whole = read_file("{home}/{file}") else panic("it was saved")
    write_file("{home}/{file}", whole[..whole.size / 2])
    saved = saved_names()
    expect is_refused_for(file, "rename {each("acme zenith", "birch zenith", "acme acme")}")
    expect saved_names() == saved
  })
}

test "closed days keep the old name, with a warning, until they're reopened" with scenarios {
  with_two_clients(() => {
    _ = hours("close 2020-05-05")
    _ = hours("close 2020-05-03 2020-05-04 --leave-doubtful")
    frozen = hours(on_workday("draft"))
    _ = hours("rename acme acme")
    expect run_command("rename acme zenith") == CommandResult {
      stderr: "hours: \"acme\" stays on 2 closed days, from 2020-05-04, until reopened\n",
    }

    expect hours(on_workday("draft")) == frozen
    expect client_totals(hours("report 2020-05-04 2020-05-06"))
      == [("acme", 70, 72), ("birch", 46, 42), ("zenith", 10, 12)]
    expect is_refused_for("acme", "rename acme zenith")
    _ = hours("reopen 2020-05-03 2020-05-05")
    expect_acme_is_zenith()
  })
}

test "another client's closed days give no warning, and damaged ones only warn" with scenarios {
  with_two_clients(() => {
    _ = hours("close 2020-05-05")
    _ = hours("rename birch cedar")
    write_file("{home}/closed.json", "oops")
    outcome = run_command("rename cedar birch")
    expect outcome.exit_code == 0 and outcome.stderr.contains(`"closed.json" is damaged`)
    expect hours("project list").ends_with("birch  /w/shop\n")
    expect read_file("{home}/closed.json") == "oops"
  })
}

test "whatever fails, the same rename finishes what's left" with scenarios {
  set_time_limit(120s)
  with_two_clients(() => {
    new = each("zenith", "Acme")
    command = "rename acme {new}"
    (projects, assignments) = saved_names()
    renamed = (projects?.replace("acme", new), assignments?.replace("acme", new))
    first = simulate(() => run_command(command))
    was_done = saved_names() == renamed
    expect was_done or first.exit_code != 0
    expect run_command(command).exit_code == if was_done { 1 } else { 0 }
    expect saved_names() == renamed
    if new == "zenith" { expect_acme_is_zenith() }
  })
}

test "a rename at the same time as another change acts as if one came first" with scenarios {
  set_time_limit(120s)
  with_two_clients(() => {
    rename = "rename acme zenith"
    other: Text = each(
      "rename acme cedar",
      "rename birch ZENITH",
      "project add /w/shop acme",
      "assign 12:20 13:00 acme --date 2020-05-05",
      "close 2020-05-04 2020-05-05 --leave-doubtful",
    )
    (first, second) = each((rename, other[..]), (other[..], rename))
    check_concurrent(first, second, reads: ["project list", "report 2020-05-04 2020-05-05"])
  })
}

fn add_ticking_window(folder: Str?) { add_output(folder, 9h, 10h) }

fn with_pause_in_acme(scene: fn()) {
  with_two_projects(() => {
    add_typing("/w/acme", 9h, 9h + 10m)
    add_typing("/w/acme", 9h + 30m, 9h + 40m)
    scene()
  })
}

test "a window that ticks elsewhere doesn't hide a doubtful pause" with scenarios {
  places: List<(Str?, Str)> = [
    (none, "an unknown folder"),
    ("/home/ann", "/home/ann"),
    ("/w/birch", "birch"),
  ]
  (folder, name) = each(places)
  with_pause_in_acme(() => {
    add_ticking_window(folder)
    expect timeline_of(hours(on_workday("draft"))) == """
      09:00  09:10  0:10  acme
      09:10  09:30  0:20  ? pause in acme
      09:30  09:40  0:10  acme
      09:40  10:00  0:20  (unattended: {name})
      """
    expect hours("report 2020-05-04").ends_with("Still to decide: 2020-05-04\n")
    expect is_refused_for("doubtful time", "close 2020-05-04")
  })
}

test "a day that was closed with a pause as unattended stays so" with scenarios {
  with_pause_in_acme(() => {
    add_ticking_window(none)
    body = """
      09:00  09:10  0:10  acme
      09:10  09:30  0:20  (unattended: an unknown folder)
      09:30  09:40  0:10  acme
      09:40  10:00  0:20  (unattended: an unknown folder)

      client     typing  reading  assigned  exact  rounded
      acme         0:20     0:00      0:00   0:20     0:18
      whole day    0:20     0:00      0:00   0:20     0:18

      Not billed: 0:00 doubtful (?) and 0:40 unattended.

      """
    write_file(
      "{home}/closed.json",
      `{"crc32":1269918142,"closed":{"by_date":{"2020-05-04":{"held":`
        + `[{"start":"2020-05-04T00:00:00.000Z","end":"2020-05-05T00:00:00.000Z"}],"sheet":{"body":`
        + json.encode(body)
        + `,"billed":[{"client":"acme","exact":20,"rounded":18}],"doubtful":0,"unattended":40}}}}}`,
    )
    expect hours(on_workday("draft")) == "Closed timesheet for 2020-05-04\n\n{body}"
    expect hours("report 2020-05-04")
      .ends_with("Not billed: 0:00 doubtful (?) and 0:40 unattended.\n")
  })
}

fn with_pause_until_birch(returned: Duration, scene: fn()) {
  with_two_projects(() => {
    add_typing("/w/acme", 9h, 9h + 10m)
    for at in [9h + 10m, 9h + 14m, 9h + 19m] { add_output("/w/acme", at, at + 1m) }
    add_output("/w/birch", 9h + 35m, 9h + 40m)
    add_typing("/w/birch", returned, 9h + 50m)
    add_ticking_window(none)
    scene()
  })
}

test "a pause is unattended only where a client at one of its ends printed" with scenarios {
  with_pause_until_birch(9h + 40m, () => {
    expect timeline_of(hours(on_workday("draft"))) == """
      09:00  09:10  0:10  acme
      09:10  09:20  0:10  (unattended: acme)
      09:20  09:35  0:15  ? pause between acme and birch
      09:35  09:40  0:05  (unattended: birch)
      09:40  09:50  0:10  birch
      09:50  10:00  0:10  (unattended: an unknown folder)
      """
  })
}

test "in a pause of over half an hour, any output is unattended" with scenarios {
  with_pause_until_birch(9h + 41m, () => {
    expect hours(on_workday("draft"))
      .ends_with("Not billed: 0:00 doubtful (?) and 0:41 unattended.\n")
  })
}

// This model is of closed days, by the hour. She types for one minute of every third hour, and each
// time for another client, so that a report shows where each of those minutes went.

// This model is of renames. It gives each project and assignment the new name from the start.
