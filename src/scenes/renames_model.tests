// Compares a rename with a model that gives each project and assignment the new name from the
// start.
import server/scenarios { read_file, write_file }
import /src/main { home, hours, with_tool }
import ./drafts_model { Gap, Offset }
import ./samples { add_typing, on_workday }

// The first three are in use. The others sort before and after them, and all are equally wide.
type ClientName = birch | cedar | hazel | alder | rowan
type ClientNumber = Int where 0 <= it <= 2
type FolderNumber = Int where 0 <= it <= 3

// A step may be in the same slot as the one before, so that clients tie.
type Typing = List<(Gap?, FolderNumber)> where it.size <= 16
type Stretches = List<(Offset, ClientNumber?)> where it.size <= 3

fn give_names(owners: [ClientNumber], stretches: Stretches, name_of: fn(ClientNumber) -> Text) {
  clients = List.filled_by(owners.size, folder => "\"/w/{folder}\":\"{name_of(owners[folder])}\"")
  write_file("{home}/projects.json", "\{\"clients\":\{{clients.join(",")}}}")
  write_file("{home}/assignments.json", `{"oldest_first":[]}`)
  for (from, client) in stretches {
    stretch = "9:{from.zero_pad(2)} {9 + (from + 9) / 60}:{((from + 9) % 60).zero_pad(2)}"
    _ = hours(on_workday(match client {
      some(number) => "assign {stretch} {name_of(number)}"
      none => "dismiss {stretch}"
    }))
  }
}

test "a renamed client is drafted as if it always had that name, and a new name moves nothing" (
  typing: Typing,
  owners: [ClientNumber; 4],
  stretches: Stretches,
  renamed: FolderNumber,
  to: ClientName,
) with scenarios {
  set_time_limit(120s)
  with_tool(() => {
    _ = hours("project add /w/acme acme")
    var at = 9h
    for (gap, folder) in typing {
      at += gap?.length else 0s
      add_typing("/w/{folder}", at, at + 1m)
    }

    from = ClientName.all[owners[renamed]]
    give_names(owners, stretches, number => {
      if number == owners[renamed] { to.name } else { ClientName.all[number].name }
    })

    expected = (hours("project list"), read_file("{home}/assignments.json"))
    expected_draft = hours(on_workday("draft"))

    give_names(owners, stretches, number => ClientName.all[number].name)
    before = hours(on_workday("draft"))
    _ = hours("rename {from.name} {to.name}")
    after = hours(on_workday("draft"))
    expect (hours("project list"), read_file("{home}/assignments.json")) == expected
    expect after == expected_draft

    // The totals are in order of name, so their rows may change places.
    if to is :alder | :rowan {
      expect after.replace(to.name, from.name).lines().sorted() == before.lines().sorted()
    }
  })
}
