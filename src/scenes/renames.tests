// Renaming a client.
import json
import server/scenarios {
  CommandResult, check_concurrent, main_host, read_file, run_command, write_file,
}
import /src/main { home, hours, is_refused_for, refusal, saved_names, with_tool }
import ./printouts { client_totals, timeline_of }
import ./samples { add_typing, on_workday }

// /w/site and /w/docs are acme's, and /w/shop is birch's.
fn with_two_clients(scene: fn()) {
  with_tool(() => {
    main_host().edit_disk(disk => {
      for folder in ["site", "docs", "shop"] { disk.files["/w/{folder}/README"] = [] }
    })

    for project in ["site acme", "docs acme", "shop birch"] {
      _ = hours("project add /w/{project}")
    }

    add_typing("/w/site", 9h, 9h + 40m)
    add_typing("/w/shop", 9h + 42m, 10h + 28m)
    add_typing("/w/docs", 48h + 9h, 48h + 9h + 5m)
    add_typing("/w/docs", 48h + 9h + 15m, 48h + 9h + 20m)
    _ = hours("assign 12:00 12:30 acme --date 2020-05-05")
    scene()
  })
}

fn expect_acme_is_zenith() {
  expect hours("project list") == "birch   /w/shop\nzenith  /w/docs\nzenith  /w/site\n"
  expect hours("report 2020-05-04 2020-05-06 --csv") == """
    date,state,client,exact_minutes,rounded_minutes
    2020-05-04,open,birch,46,42
    2020-05-04,open,zenith,40,42
    2020-05-05,open,zenith,30,30
    2020-05-06,open,zenith,10,12

    """
}

test "a renamed client's projects and past stretches get the new name" with scenarios {
  with_two_clients(() => {
    expect hours("rename acme zenith") == ""
    expect_acme_is_zenith()
    expect hours(on_workday("draft")).contains("? pause between zenith and birch\n")
    expect hours("draft --date 2020-05-06").contains("? pause in zenith\n")
  })
}

test "a name that was only mistyped in an assignment joins its client" with scenarios {
  with_two_clients(() => {
    projects = hours("project list")
    _ = hours("assign 12:30 12:44 acmee --date 2020-05-05")
    _ = hours("rename acmee acme")
    expect timeline_of(hours("draft --date 2020-05-05")) == "12:00  12:44  0:44  acme"
    expect client_totals(hours("draft --date 2020-05-05")) == [("acme", 44, 42)]
    expect hours("project list") == projects
  })
}

test "two clients that become one are drafted and rounded as one" with scenarios {
  with_two_clients(() => {
    _ = hours("rename birch acme")
    draft = hours(on_workday("draft"))
    expect timeline_of(draft) == "09:00  10:28  1:28  acme"
    expect draft.contains("\nacme         1:26     0:02      0:00   1:28     1:30\n")
    expect client_totals(hours("report 2020-05-04 2020-05-06")) == [("acme", 128, 132)]
    printed = hours("report 2020-05-04 2020-05-06")
    expect printed.ends_with("\nStill to decide: 2020-05-06\n") and not printed.contains("birch")
  })
}

test "decisions keep their order through a rename, and the old name is then free" with scenarios {
  with_two_clients(() => {
    _ = hours("assign 12:10 12:20 birch --date 2020-05-05")
    _ = hours("dismiss 12:25 12:30 --date 2020-05-05")
    _ = hours("rename acme zenith")
    _ = hours("assign 13:00 13:06 acme --date 2020-05-05")
    expect timeline_of(hours("draft --date 2020-05-05")) == """
      12:00  12:10  0:10  zenith
      12:10  12:20  0:10  birch
      12:20  12:25  0:05  zenith
      12:25  12:30  0:05  (dismissed)
      13:00  13:06  0:06  acme
      """
    expect client_totals(hours("draft --date 2020-05-05"))
      == [("acme", 6, 6), ("birch", 10, 12), ("zenith", 15, 12)]
  })
}

test "a rename needs a client and a fit name, and may change just the letter case" with scenarios {
  with_two_clients(() => {
    saved = saved_names()
    expect run_command("rename Acme {each("zenith", "Acme")}")
      == refusal("no project or assignment has the client Acme")
    expect is_refused_for("acme", "rename birch ACME")
    for new in ["'? b'", "'birch '", ""] { expect run_command("rename birch {new}").exit_code == 2 }
    expect hours("rename acme acme") == ""
    expect saved_names() == saved
    _ = hours("rename acme Acme")
    expect client_totals(hours("report 2020-05-04 2020-05-06"))
      == [("Acme", 80, 84), ("birch", 46, 42)]
  })
}

test "a saved name that she couldn't give today can be renamed" with scenarios {
  with_two_clients(() => {
    old_name = each("acme ", "Acme", "(dismissed)", "ac\nme")
    write_file(
      "{home}/projects.json",
      `{"clients":{"/w/site":"acme","/w/shop":"birch","/w/docs":` + json.encode(old_name) + `}}`,
    )
    _ = hours("rename '{old_name}' acme")
    expect client_totals(hours("report 2020-05-04 2020-05-06"))
      == [("acme", 80, 84), ("birch", 46, 42)]
  })
}

test "an overruled assignment is renamed too, and a look-alike can keep its own name"
    with scenarios {
  with_tool(() => {
    _ = hours(on_workday("assign 9:00 9:30 ACME"))
    _ = hours(on_workday("reset 9:00 9:30"))
    _ = hours("rename ACME Acme")
    expect read_file("{home}/projects.json") is none
    _ = hours("project add /w/acme acme")
    _ = hours("rename Acme Acme")
    _ = hours("rename Acme acme")
    expect is_refused_for("Acme", "rename Acme acme")
  })
}

test "damaged projects or decisions stop a rename before it saves either" with scenarios {
  with_two_clients(() => {
    file = each("assignments.json", "projects.json")
    whole = read_file("{home}/{file}") else panic("it was saved")
    write_file("{home}/{file}", whole[..whole.size / 2])
    saved = saved_names()
    expect is_refused_for(file, "rename {each("acme zenith", "birch zenith", "acme acme")}")
    expect saved_names() == saved
  })
}

test "closed days keep the old name, with a warning, until they're reopened" with scenarios {
  with_two_clients(() => {
    _ = hours("close 2020-05-05")
    _ = hours("close 2020-05-03 2020-05-04 --leave-doubtful")
    frozen = hours(on_workday("draft"))
    _ = hours("rename acme acme")
    expect run_command("rename acme zenith") == CommandResult {
      stderr: "hours: \"acme\" stays on 2 closed days, from 2020-05-04, until reopened\n",
    }

    expect hours(on_workday("draft")) == frozen
    expect client_totals(hours("report 2020-05-04 2020-05-06"))
      == [("acme", 70, 72), ("birch", 46, 42), ("zenith", 10, 12)]
    expect is_refused_for("acme", "rename acme zenith")
    _ = hours("reopen 2020-05-03 2020-05-05")
    expect_acme_is_zenith()
  })
}

test "another client's closed days give no warning, and damaged ones only warn" with scenarios {
  with_two_clients(() => {
    _ = hours("close 2020-05-05")
    _ = hours("rename birch cedar")
    write_file("{home}/closed.json", "oops")
    outcome = run_command("rename cedar birch")
    expect outcome.exit_code == 0 and outcome.stderr.contains(`"closed.json" is damaged`)
    expect hours("project list").ends_with("birch  /w/shop\n")
    expect read_file("{home}/closed.json") == "oops"
  })
}

test "whatever fails, the same rename finishes what's left" with scenarios {
  set_time_limit(120s)
  with_two_clients(() => {
    new = each("zenith", "Acme")
    command = "rename acme {new}"
    (projects, assignments) = saved_names()
    renamed = (projects?.replace("acme", new), assignments?.replace("acme", new))
    first = simulate(() => run_command(command))
    was_done = saved_names() == renamed
    expect was_done or first.exit_code != 0
    expect run_command(command).exit_code == if was_done { 1 } else { 0 }
    expect saved_names() == renamed
    if new == "zenith" { expect_acme_is_zenith() }
  })
}

test "a rename at the same time as another change acts as if one came first" with scenarios {
  set_time_limit(120s)
  with_two_clients(() => {
    rename = "rename acme zenith"
    other: Text = each(
      "rename acme cedar",
      "rename birch ZENITH",
      "project add /w/shop acme",
      "assign 12:20 13:00 acme --date 2020-05-05",
      "close 2020-05-04 2020-05-05 --leave-doubtful",
    )
    (first, second) = each((rename, other[..]), (other[..], rename))
    check_concurrent(first, second, reads: ["project list", "report 2020-05-04 2020-05-05"])
  })
}
