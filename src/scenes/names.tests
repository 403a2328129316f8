// Which names she can give a client.
import server/scenarios { check_concurrent, run_command, write_file }
import /src/main { home, hours, is_refused_for, refusal, saved_names, with_tool }
import ./printouts { timeline_rows, totals_rows }
import ./samples { on_workday, with_workday }

test "a name that could pass for another, or for a mark of the draft, is refused" with scenarios {
  with_tool(() => {
    (name, why) = each(
      ("acme ", "white space"),
      (" acme", "white space"),
      ("(dismissed)", "can't begin with"),
      ("? pause", "can't begin with"),
      ("Whole Day", "whole day"),
      ("ac\nme", "control character"),
    )
    for command in [on_workday("assign 9:00 9:30 '{name}'"), "project add /w/acme '{name}'"] {
      outcome = run_command(command)
      expect outcome.exit_code == 2 and outcome.stderr.contains(why)
    }

    expect hours("project list") == ""
    expect hours(on_workday("draft")).ends_with("Nothing was noted.\n")
  })
}

test "those marks may come later in a name" with scenarios {
  with_tool(() => {
    _ = hours(on_workday("assign 9:00 9:30 'Birch & Co (UK)?'"))
    _ = hours("project add /w/acme 'Birch & Co (UK)?'")
  })
}

test "a project's client keeps one spelling, until its only project is replaced" with scenarios {
  with_tool(() => {
    _ = hours("project add /w/acme Ölwerk")
    expect is_refused_for("Ölwerk", on_workday("assign 9:00 9:30 ölwerk"))
    expect is_refused_for("Ölwerk", "project add /w/birch ÖLWERK")
    _ = hours("project add /w/acme ölwerk")
    _ = hours("project add /w/birch ölwerk")
    expect is_refused_for("ölwerk", "project add /w/acme Ölwerk")
    _ = hours(on_workday("assign 9:00 9:30 cedar"))
  })
}

test "look-alike names that are already saved still open and draft" with scenarios {
  with_tool(() => {
    _ = hours("project add /w/acme acme")
    write_file("{home}/projects.json", `{"clients":{"/w/acme":"acme","/w/birch":"Acme"}}`)
    write_file(
      "{home}/assignments.json",
      `{"oldest_first":[`
        + `{"start":"2020-05-04T09:00:00.000Z","end":"2020-05-04T09:30:00.000Z",`
        + `"decision":{"bill":"acme "}},`
        + `{"start":"2020-05-04T10:00:00.000Z","end":"2020-05-04T10:30:00.000Z",`
        + `"decision":{"bill":"(dismissed)"}}]}`,
    )
    expect hours("project list") == "Acme  /w/birch\nacme  /w/acme\n"
    expect hours(on_workday("draft")) == """
      Draft timesheet for 2020-05-04

      09:00  09:30  0:30  acme\u{20}
      10:00  10:30  0:30  (dismissed)

      client       typing  reading  assigned  exact  rounded
      (dismissed)    0:00     0:00      0:30   0:30     0:30
      acme           0:00     0:00      0:30   0:30     0:30
      whole day      0:00     0:00      1:00   1:00     1:00

      Not billed: 0:00 doubtful (?) and 0:00 unattended.

      """
    _ = hours(on_workday("assign 9:00 9:30 Acme"))
    _ = hours("project add /w/birch Acme")
    expect is_refused_for("acme", on_workday("assign 9:00 9:30 ACME"))
  })
}

test "a project that was saved with outer spaces isn't split either, and can be renamed"
    with scenarios {
  with_tool(() => {
    _ = hours("project add /w/acme acme")
    write_file("{home}/projects.json", `{"clients":{"/w/acme":"acme "}}`)
    expect run_command(on_workday("assign 9:00 9:30 acme"))
      == refusal(`a project already spells that client "acme "`)
    _ = hours("project add /w/acme acme")
    _ = hours(on_workday("assign 9:00 9:30 acme"))
  })
}

// Names with the same `client` are ways to write one client. One with none can't be given.
table Name     | written: Str   | client: Int? {
  latin        | "acme"         | 1
  latin_title  | "Acme"         | 1
  accented     | "acmé"         | 2
  german       | "Straße"       | 3
  german_upper | "STRASSE"      | 3
  greek        | "οδός"         | 4
  greek_upper  | "ΟΔΌΣ"         | 4
  wide_space   | "acme\u{3000}" | none
  hard_space   | "\u{a0}acme"   | none
  control      | "ac\u{9b}me"   | none
}

// A name for one of three projects, or with 0, for an assignment.
type Target = Int where 0 <= it <= 3
type Namings = List<(Target, Name)> where it.size <= 12

test "a name is refused just when it's unfit or would split a client, and then nothing is saved" (
  namings: Namings,
) with scenarios {
  with_tool(() => {
    var projects = Map<Int, Name>()
    for (target, name) in namings {
      command = [
        "assign --date 2020-05-04 9:00 9:30",
        "project add /w",
        "project add /w/acme",
        "project add /w/birch",
      ][target]
      saved = saved_names()
      outcome = run_command("{command} '{name.written}'")
      rivals = projects.filter(
        (project, other) => project != target and other != name and other.client == name.client
      )
      if name.client is none {
        expect outcome.exit_code == 2 and saved_names() == saved
      } else if rivals.values().first() is some(rival) {
        expect outcome.exit_code == 1 and saved_names() == saved
        expect outcome.stderr.contains(rival.written)
      } else {
        expect outcome.exit_code == 0
        if target > 0 { projects[target] = name }
      }
    }
  })
}

test "nothing that a draft prints in a client's place can be given as a name" with scenarios {
  with_workday(() => {
    _ = hours(on_workday("dismiss 9:00 9:05"))
    draft = hours(on_workday("draft"))
    labels = timeline_rows(draft).map(row => row.what) + totals_rows(draft).map(row => row.name)
    expect labels.has("(dismissed)") and labels.has("whole day")
    for label in labels {
      expect run_command(on_workday("assign 8:00 8:30 '{label}'")).exit_code
        == if label is "acme" | "birch" { 0 } else { 2 }
    }
  })
}

test "two spellings that are given at once act as if one came after the other" with scenarios {
  with_tool(() => {
    check_concurrent(
      each("project add /w/birch Acme", "assign 9:00 9:30 Acme --date 2020-05-04"),
      "project add /w/acme acme",
      reads: ["project list", on_workday("draft")],
    )
  })
}
