import ./notes { Activity }

fn note(after: Duration, folder: Text?, activity: Activity = :typing) -> Note {
  Note { at: Moment.epoch() + after, activity, folder }
}

fn two_minutes(notes: [Note]) -> List<Minute> {
  merge(
    notes,
    Projects { clients: Map.of_pairs([("/a", "acme")]) },
    Assignments {},
    Moment.epoch(),
    2,
  )
}

test "each note goes to its minute, by its client if it has one" {
  expect two_minutes([
    note(0s, "/a/src"),
    note(55s, "/tmp"),
    note(60s, none),
    note(60s, "/a", :output),
  ])
    == [
      Minute { typing: [:client("acme"), :folder("/tmp")] },
      Minute { typing: [:unknown], output: [:client("acme")] },
    ]
}

test "two windows on one client don't give it twice the weight" {
  expect two_minutes([note(5s, "/a"), note(5s, "/a/src")])[0].typing == [:client("acme")]
}

test "a pane's relay is believed over its multiplexer's" {
  expect two_minutes([note(5s, none), note(5s, "/a")])[0].typing == [:client("acme")]
}

test "notes of output add nothing to a minute's typing" (drawn: List<(u8, Text?, Activity)>) {
  all_notes = drawn
    .map(((slot, folder, activity)) => note(5s * (slot % 24), folder, activity))
    .sorted_by(noted => noted.at)
  typed = all_notes.filter(noted => noted.activity == :typing)
  expect two_minutes(all_notes).map(minute => minute.typing)
    == two_minutes(typed).map(minute => minute.typing)
}
