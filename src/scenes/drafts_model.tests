// Compares printed drafts with a plain model of the rules.
import server/scenarios { write_file }
import /src/main { home, hours }
import /src/notes { Activity }
import ./printouts { timeline_rows, totals_rows }
import ./samples { add_notes, on_workday, with_two_projects }

table Folder  | path: Str     | client: Text {
  acme        | "/w/acme"     | "acme"
  acme_source | "/w/acme/src" | "acme"
  birch       | "/w/birch"    | "birch"
  look_alike  | "/w/acme2"    | nobody
}

pub table Gap  | length: Duration {
  next_slot    | 5s
  half_minute  | 30s
  short        | 2m
  around_limit | 5m + 40s
  long         | 12m
}

type Steps = List<(Gap, Folder, Activity)> where it.size <= 12
pub type Offset = Int where 0 <= it <= 59
type Word = acme | cedar | dismiss | reset
type Words = List<(Offset, Offset, Word)> where it.size <= 3

// Minutes count from 09:00. Both lists are in order of time.
data Model { keys: List<(Int, Folder)> = [], words: List<(Int, Int, Word)> = [] }

const nobody: Text = "nobody"

// Returns those who may get this minute.
fn Model.payers(self, minute: Int) -> List<Text> {
  match @words.last_where(((from, to, _)) => from <= minute < to)?.2 else :reset {
    :acme => return ["acme"]
    :cedar => return ["cedar"]
    :dismiss => return [nobody]
    :reset => {}
  }

  typed = @keys.filter(key => key.0 == minute)
  if not typed.is_empty() { return typed.map(key => key.1.client) }
  (left, from) = @keys.last_where(key => key.0 < minute) else return [nobody]
  (returned, to) = @keys.first_where(key => key.0 > minute) else return [nobody]
  if returned - left - 1 <= 5 and from.client == to.client { [from.client] } else { [nobody] }
}

// Returns who pays for each minute of a printed draft, after checking its totals against that.
fn payers_in(draft: Str) -> List<Text> {
  var payers = List.filled(24 * 60, nobody), end = 0
  for row in timeline_rows(draft) {
    expect end <= row.start and row.length == row.end - row.start
    end = row.end
    if row.what[0].is_letter() {
      for minute in row.start..row.end { payers[minute] = row.what }
    }
  }

  var rounded_so_far = 0
  for row in totals_rows(draft) {
    expect row.parts.size == 3 and row.parts.sum() == row.exact
    if row.name == "whole day" {
      expect row.exact == payers.count(payer => payer != nobody)
      expect row.rounded == rounded_so_far and row.rounded == (row.exact + 3) / 6 * 6
    } else {
      expect row.exact == payers.count(payer => payer == row.name)
      expect row.rounded % 6 == 0 and (row.rounded - row.exact).abs() < 6
      rounded_so_far += row.rounded
    }
  }

  payers
}

test "the drafts on both sides of any midnight bill what a plain model does" (
  steps: Steps,
  words: Words,
  midnight: Offset,
) with scenarios {
  with_two_projects(() => {
    var model = Model {}, noted = List<(Activity, Folder, Duration)>(), since_nine = 0s
    for (gap, folder, activity) in steps {
      since_nine += gap.length
      noted.push((activity, folder, 9h + since_nine))
      if activity is :typing { model.keys.push((since_nine.seconds() / 60, folder)) }
    }

    // A journal may be empty, or out of order.
    write_file("{home}/journal/2020-05-04.jsonl", "")
    for (activity, folder, at) in reverse noted { add_notes(activity, folder.path, at, at + 1m) }

    for (one, other, word) in words {
      if one == other { continue }
      (from, to) = (min(one, other), max(one, other))
      stretch = "9:{from.zero_pad(2)} 9:{to.zero_pad(2)}"
      _ = hours(
        on_workday(
          if word is :acme | :cedar {
            "assign {stretch} {word.name}"
          } else {
            "{word.name} {stretch}"
          }
        )
      )
      model.words.push((from, to, word))
    }

    draft = "TZ=ODD9:{midnight.zero_pad(2)} draft --date"
    payers = payers_in(hours("{draft} 2020-05-03")) + payers_in(hours("{draft} 2020-05-04"))
    for at, payer in payers { expect model.payers(at - 24 * 60 + midnight).has(payer) }
  })
}
