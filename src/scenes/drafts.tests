// What a draft makes of a day's notes.
import json
import server/scenarios { run_command, write_file }
import /src/main { home, hours, is_refused_for, refusal, with_tool }
import ./printouts { timeline_of }
import ./samples { add_output, add_typing, on_workday, with_two_projects, with_workday }

test "a morning's draft" with scenarios {
  with_workday(() => {
    expect hours("draft --date 2020-05-04") == """
      Draft timesheet for 2020-05-04

      09:00  09:40  0:40  acme
      09:40  09:42  0:02  ? pause between acme and birch
      09:42  10:20  0:38  birch
      10:20  11:00  0:40  (unattended: acme)
      11:30  11:33  0:03  birch
      11:33  11:45  0:12  ? pause in birch
      11:45  11:50  0:05  birch
      11:50  11:55  0:05  ? work in /home/ann, which is in no project

      client     typing  reading  assigned  exact  rounded
      acme         0:36     0:04      0:00   0:40     0:42
      birch        0:46     0:00      0:00   0:46     0:42
      whole day    1:22     0:04      0:00   1:26     1:24

      Not billed: 0:19 doubtful (?) and 0:40 unattended.

      """
  })
}

test "she chooses the reading pause and the billing unit" with scenarios {
  with_workday(() => {
    expect hours("draft --date 2020-05-04 --pause 12 --round 15").contains("0:58     1:00\n")
    expect run_command(each("draft --round 0", "draft --pause 31")).exit_code == 2
  })
}

test "a folder in no project takes its share of minutes with typing in two places" with scenarios {
  with_tool(() => {
    _ = hours("project add /w/acme acme")
    add_typing("/w/acme", 9h, 9h + 3m)
    add_typing("/home/ann", 9h + 5s, 9h + 3m)
    add_typing("/w/acme", 9h + 10s, 9h + 3m)
    expect timeline_of(hours(on_workday("draft"))) == """
      09:00  09:01  0:01  acme
      09:01  09:02  0:01  ? work in /home/ann, which is in no project
      09:02  09:03  0:01  acme
      """
  })
}

test "work in an unknown folder, and builds outside any project, are named as such" with scenarios {
  with_tool(() => {
    add_typing(none, 9h, 9h + 1m)
    add_output(none, 10h, 10h + 1m)
    add_output("/var", 11h, 11h + 1m)
    add_output("/tmp", 11h, 11h + 1m)
    expect hours(on_workday("draft")).contains("""
      09:00  09:01  0:01  ? work in an unknown folder
      10:00  10:01  0:01  (unattended: an unknown folder)
      11:00  11:01  0:01  (unattended: /tmp, /var)
      """)
  })
}

fn add_ticking_window(folder: Str?) { add_output(folder, 9h, 10h) }

fn with_pause_in_acme(scene: fn()) {
  with_two_projects(() => {
    add_typing("/w/acme", 9h, 9h + 10m)
    add_typing("/w/acme", 9h + 30m, 9h + 40m)
    scene()
  })
}

test "a window that ticks elsewhere doesn't hide a doubtful pause" with scenarios {
  places: List<(Str?, Str)> = [
    (none, "an unknown folder"),
    ("/home/ann", "/home/ann"),
    ("/w/birch", "birch"),
  ]
  (folder, name) = each(places)
  with_pause_in_acme(() => {
    add_ticking_window(folder)
    expect timeline_of(hours(on_workday("draft"))) == """
      09:00  09:10  0:10  acme
      09:10  09:30  0:20  ? pause in acme
      09:30  09:40  0:10  acme
      09:40  10:00  0:20  (unattended: {name})
      """
    expect hours("report 2020-05-04").ends_with("Still to decide: 2020-05-04\n")
    expect is_refused_for("doubtful time", "close 2020-05-04")
  })
}

fn with_pause_until_birch(returned: Duration, scene: fn()) {
  with_two_projects(() => {
    add_typing("/w/acme", 9h, 9h + 10m)
    for at in [9h + 10m, 9h + 14m, 9h + 19m] { add_output("/w/acme", at, at + 1m) }
    add_output("/w/birch", 9h + 35m, 9h + 40m)
    add_typing("/w/birch", returned, 9h + 50m)
    add_ticking_window(none)
    scene()
  })
}

test "a pause is unattended only where a client at one of its ends printed" with scenarios {
  with_pause_until_birch(9h + 40m, () => {
    expect timeline_of(hours(on_workday("draft"))) == """
      09:00  09:10  0:10  acme
      09:10  09:20  0:10  (unattended: acme)
      09:20  09:35  0:15  ? pause between acme and birch
      09:35  09:40  0:05  (unattended: birch)
      09:40  09:50  0:10  birch
      09:50  10:00  0:10  (unattended: an unknown folder)
      """
  })
}

test "in a pause of over half an hour, any output is unattended" with scenarios {
  with_pause_until_birch(9h + 41m, () => {
    expect hours(on_workday("draft"))
      .ends_with("Not billed: 0:00 doubtful (?) and 0:41 unattended.\n")
  })
}

test "a day that was closed with a pause as unattended stays so" with scenarios {
  with_pause_in_acme(() => {
    add_ticking_window(none)
    body = """
      09:00  09:10  0:10  acme
      09:10  09:30  0:20  (unattended: an unknown folder)
      09:30  09:40  0:10  acme
      09:40  10:00  0:20  (unattended: an unknown folder)

      client     typing  reading  assigned  exact  rounded
      acme         0:20     0:00      0:00   0:20     0:18
      whole day    0:20     0:00      0:00   0:20     0:18

      Not billed: 0:00 doubtful (?) and 0:40 unattended.

      """
    write_file(
      "{home}/closed.json",
      `{"crc32":1269918142,"closed":{"by_date":{"2020-05-04":{"held":`
        + `[{"start":"2020-05-04T00:00:00.000Z","end":"2020-05-05T00:00:00.000Z"}],"sheet":{"body":`
        + json.encode(body)
        + `,"billed":[{"client":"acme","exact":20,"rounded":18}],"doubtful":0,"unattended":40}}}}}`,
    )
    expect hours(on_workday("draft")) == "Closed timesheet for 2020-05-04\n\n{body}"
    expect hours("report 2020-05-04")
      .ends_with("Not billed: 0:00 doubtful (?) and 0:40 unattended.\n")
  })
}

test "her own midnight divides a pause between two days" with scenarios {
  with_workday(() => {
    // In this zone, midnight is at 09:22 UTC.
    expect hours("TZ=ODD9:22 draft --date 2020-05-03").contains("\n\n23:38  24:00  0:22  acme\n\n")
    expect hours("TZ=ODD9:22 draft --date 2020-05-04").contains("\n\n00:00  00:18  0:18  acme\n")
  })
}

test "the longest pause is judged whole, wherever midnight falls in it" with scenarios {
  with_tool(() => {
    _ = hours("project add /w/acme acme")
    add_typing("/w/acme", 9h, 9h + 1m)
    add_typing("/w/acme", 9h + 31m, 9h + 32m)

    // In these zones, only the pause's first minute is before midnight, or only its last is after.
    expect hours("TZ=ODD9:02 draft --date 2020-05-03")
      .contains("23:59  24:00  0:01  ? pause in acme\n")
    expect hours("TZ=ODD9:30 draft --date 2020-05-04")
      .contains("00:00  00:01  0:01  ? pause in acme\n")
    expect hours("TZ=ODD9:02 draft --date 2020-05-03 --pause 30")
      .contains("23:58  24:00  0:02  acme\n")
    expect hours("TZ=ODD9:30 draft --date 2020-05-04 --pause 30")
      .contains("00:00  00:02  0:02  acme\n")
  })
}

test "a day with no notes says so, even at the ends of the calendar" with scenarios {
  with_tool(() => {
    expect hours(each("draft", "draft --date 0000-01-01", "draft --date 9999-12-30"))
      .ends_with("Nothing was noted.\n")
    expect run_command("draft --date 9999-12-31") == refusal("that day ends after the year 9999")
  })
}

test "today is the date on her own clock" with scenarios {
  with_tool(() => {
    expect hours("TZ=WEST10 draft").starts_with("Draft timesheet for 2027-02-28\n")
  })
}

test "damage in the journal is reported, and the rest is drafted" with scenarios {
  with_workday(() => {
    write_file("{home}/journal/2020-05-04.jsonl", "torn")
    add_typing("/w/acme", 9h, 9h + 1m)
    outcome = run_command("draft --date 2020-05-04")
    expect outcome.stderr == "hours: skipped 1 damaged line in the journal\n"
    expect outcome.stdout.contains("09:00  09:01  0:01  acme\n")
  })
}
