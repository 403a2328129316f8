// In these pictures each character is a minute. A letter is a client, ~ is a folder in no project,
// and a dot is nothing.
fn places(mark: u8) -> List<Place> {
  match mark {
    '.' => []
    '~' => [:folder("/home")]
    else => [:client("{Char(mark)}")]
  }
}

// The result has a capital for typing, a small letter for reading, ? for doubt and * for a build.
fn picture(typing: Str, output: Str = "", limit: ReadingLimit = 3) -> Text {
  minutes = List.filled_by(typing.size, at => Minute {
    typing: places(typing[at]),
    output: places(output.get(at) else '.'),
  })

  judge(minutes, limit).map(mark_of).join("")
}

fn mark_of(verdict: Verdict) -> Text {
  match verdict {
    :billed(client, :typing) => client.upper_ascii()
    :billed(client, :reading | :assigned) => client
    :doubtful(_) => "?"
    :unattended(_) => "*"
    :dismissed | :away => "."
  }
}

test "a short pause is reading, and one a minute longer is doubtful" {
  expect picture(".a...a....a.") == ".AaaaA????A."
  expect picture("aa.a", limit: 0) == "AA?A"
}

test "a pause between two clients is doubtful, however short" {
  expect picture("a.b.a", "aabba") == "A?B?A"
}

test "a pause is judged by the last keys before it and the first after it" {
  (a, b) = (places('a'), places('b'))
  expect pause_between(a + b, a) == :doubtful(:pause(:client("b"), :client("a")))
  expect pause_between(a, b + a) == :doubtful(:pause(:client("a"), :client("b")))
  expect pause_between(a + b, b + a) == :billed("b", :reading)
}

fn pause_between(before: List<Place>, after: List<Place>) -> Verdict {
  judge([Minute { typing: before }, Minute {}, Minute { typing: after }], 3)[1]
}

test "work outside every project is doubtful" { expect picture("~.~a") == "???A" }

test "after half an hour she was away" {
  expect picture("a{".".repeat(30)}a") == "A{"?".repeat(30)}A"
  expect picture("a{".".repeat(31)}a") == "A{".".repeat(31)}A"
}

test "a long build is unattended, through its short silences" {
  expect picture("a........a", "aa..a.a..a") == "A******??A"
  expect picture("..........", ".aaa....b.") == ".***....*."
}

test "the silence between two different jobs is neither's" {
  expect picture("....", "a..b") == "*..*"
}

test "a build in another window takes nothing from hands-on work" {
  expect picture("ab..b.", "aaaaaa") == "ABbbB*"
}

test "an empty day has no verdicts" { expect picture("") == "" }

table Mark | byte: u8 {
  acme     | 'a'
  birch    | 'b'
  home     | '~'
  nothing  | '.'
}

test "output never changes what's billed" (runs: List<(Mark, Mark, u8)>, limit: ReadingLimit) {
  var typing = "", output = ""
  for (typed, printed, length) in runs {
    typing += "{Char(typed.byte)}".repeat(length % 8)
    output += "{Char(printed.byte)}".repeat(length % 8)
  }

  expect only_billed(picture(typing, output, limit)) == only_billed(picture(typing, "", limit))
}

fn only_billed(marks: Str) -> Text { marks.replace("*", ".").replace("?", ".") }

type Marks = List<Mark> where it.size <= 3
type RunLength = Int where 0 <= it <= 16

// Each run is a minute with the first places' typing, and then some with the second's output.
type Runs = List<(Marks, Marks, RunLength)> where it.size <= 10

fn minutes_of(runs: Runs) -> List<Minute> {
  runs.flat_map(((typed, printed, length)) => {
    output = printed.flat_map(mark => places(mark.byte))
    [Minute { typing: typed.flat_map(mark => places(mark.byte)), output }]
      + List.filled(length, Minute { output })
  })
}

test "a pause is judged as if only the clients at its ends had printed" (
  runs: Runs,
  limit: RunLength,
) {
  minutes = minutes_of(runs)
  judged = judge(minutes, limit)
  typed = List.filled_by(minutes.size, at => at).filter(at => not minutes[at].typing.is_empty())
  for next in 1..typed.size {
    (first, last) = (typed[next - 1], typed[next])
    if last - first - 1 > 30 { continue }
    ends = minutes[first].typing.last_items(1) + minutes[last].typing.first_items(1)
    quiet = minutes.map(minute => Minute {
      ..minute,
      output: minute.output.filter(place => place is :client(_) and ends.has(place)),
    })

    expect judged[first + 1..last] == judge(quiet, limit)[first + 1..last]
  }
}

test "deciding one minute of shared work changes no other" {
  var minutes = List.filled(6, Minute { typing: places('a') + places('b') })
  drafted = judge(minutes, 3)
  minutes[0].decision = :bill("c")
  expect judge(minutes, 3) == [Verdict.billed("c", :assigned)] + drafted[1..]
}
