// Adding, listing and removing projects.
import server/scenarios {
  check_all_or_nothing, check_concurrent, read_file, run_command, write_file,
}
import /src/main { home, hours, refusal, with_tool }

test "projects are added, given to another client and removed" with scenarios {
  with_tool(() => {
    _ = hours("project add /w/birch/ birch")
    _ = hours("project add /w/acme wrong")
    _ = hours("project add /w/acme acme")
    expect hours("project list") == "acme   /w/acme\nbirch  /w/birch\n"
    _ = hours("project remove /w/acme/")
    expect hours("project list") == "birch  /w/birch\n"
  })
}

test "a project can be removed after its folder has gone" with scenarios {
  with_tool(() => {
    _ = hours("project add /w/birch birch")
    write_file("{home}/projects.json", `{"clients":{"/w/gone":"acme"}}`)
    _ = hours("project remove /w/gone")
    expect hours("project list") == ""
  })
}

test "a project needs a folder and a client" with scenarios {
  with_tool(() => {
    expect run_command("project add /w/none acme") == refusal(`"/w/none": no such file or folder`)
    expect run_command("project add /w/acme/README acme").exit_code == 1
    expect run_command("project add /w/acme ' '").exit_code == 2
    expect run_command("project remove /w/acme") == refusal(`"/w/acme" isn't a project`)
  })
}

test "a damaged list of projects isn't saved over" with scenarios {
  with_tool(() => {
    _ = hours("project add /w/birch birch")
    write_file("{home}/projects.json", "oops")
    expect run_command("project add /w/acme acme").stderr.contains(`"projects.json" is damaged`)
    expect read_file("{home}/projects.json") == "oops"
  })
}

test "two projects that are added at once are both kept" with scenarios {
  with_tool(() => {
    check_concurrent("project add /w/acme acme", "project add /w/birch birch", reads: [
      "project list",
    ])
  })
}

test "whatever fails, a project is added whole or not at all" with scenarios {
  with_tool(() => {
    _ = hours("project add /w/acme acme")
    check_all_or_nothing("project add /w/birch birch", reads: ["project list"])
  })
}
