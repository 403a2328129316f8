import ./minutes { Place }

fn billed(client: Client, minutes: Size) -> List<Verdict> {
  List.filled(minutes, Verdict.billed(client, :typing))
}

test "a client's stretches are added up before they're rounded" {
  day = billed("birch", 4) + billed("acme", 8) + billed("birch", 4)
  expect add_up(day, 15) == [
    Total { client: "birch", exact: 8, rounded: 15 },
    Total { client: "acme", exact: 8, rounded: 0 },
  ]
}

test "doubtful and unattended minutes are in nobody's total" {
  acme = Set.of([Place.client("acme")])
  expect add_up([:doubtful(:unknown_folder), :unattended(acme), :away], 1).is_empty()
}
