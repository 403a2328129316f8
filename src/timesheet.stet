// Makes a day's timesheet from its verdicts: both its words and its figures.
import unicode
import ./days { Day }
import ./minutes { Place }
import ./rounding { Unit, round_day }
import ./sheets { DaySheet, Total, Sheet }
import ./totals
import ./verdicts { Basis, Doubt, Verdict }

pub fn draft(day: Day, verdicts: [Verdict], unit: Unit) -> Sheet {
  // A report gets the day's own figures.
  claim result.billed.sum(total => total.exact) == totals.billed_minutes(verdicts)
  claim result.billed.sum(total => total.rounded)
    == round_day(totals.billed_minutes(verdicts), unit)
  claim every total in result.billed {
    total.exact == totals.minutes_of(total.client, verdicts)
      and -unit < total.rounded - total.exact < unit
  }

  (billed, whole_day) = totals_of(verdicts, unit)
  doubtful = verdicts.count(verdict => verdict is :doubtful(_))
  unattended = verdicts.count(verdict => verdict is :unattended(_))
  body: Text = if verdicts.all(verdict => verdict is :away) {
    "Nothing was noted.\n"
  } else {
    timeline(day, verdicts)
      + "\n"
      + totals_table(verdicts, billed, whole_day)
      + "\n"
      + not_billed(doubtful, unattended)
  }

  Sheet { body, billed, doubtful, unattended }
}

pub fn text(day: DaySheet) -> Text {
  "{day.state.title} timesheet for {day.date}\n\n{day.sheet.body}"
}

fn timeline(day: Day, verdicts: [Verdict]) -> Text {
  rows: List<List<Text>> = stretches(verdicts).map(stretch => [
    day.clock_time(stretch.start),
    day.clock_time(stretch.end),
    length(stretch.end - stretch.start),
    stretch.what,
  ])
  unicode.format_table(rows, [:left, :left, :right])
}

// A row of the timeline. It ends just before the minute `end`.
data Stretch { start: Size, end: Size, what: Text }

fn stretches(verdicts: [Verdict]) -> List<Stretch> {
  // A row says what each of its minutes was.
  claim every row in result {
    row.start < row.end <= verdicts.size
      and every at in row.start..row.end { describe(verdicts[at]) == row.what }
  }

  // No minute is in two rows, and only time away is in none.
  claim every at, row in result {
    every earlier in result[..at] { earlier.end <= row.start }
  }

  claim every at, verdict in verdicts {
    verdict is :away or any row in result { row.start <= at < row.end }
  }

  var rows = List<Stretch>()
  for at, verdict in verdicts {
    what = describe(verdict) else continue
    if edit rows.last() is some(row) and row.end == at and row.what == what {
      row.end += 1
    } else {
      rows.push(Stretch { start: at, end: at + 1, what })
    }
  }

  rows
}

// Time away gets no row.
fn describe(verdict: Verdict) -> Text? {
  // Billed time shows its client's name, and all other time is marked.
  claim match verdict {
    :billed(client, _) => result == client
    :doubtful(_) => result is some(text) and text.starts_with("? ")
    :unattended(_) | :dismissed => result is some(text) and text.starts_with("(")
    :away => result is none
  }

  match verdict {
    :billed(client, _) => client
    :doubtful(doubt) => "? {describe_doubt(doubt)}"
    :unattended(places) => "(unattended: {places.map(describe_place).sorted().join(", ")})"
    :dismissed => "(dismissed)"
    :away => none
  }
}

fn describe_doubt(doubt: Doubt) -> Text {
  match doubt {
    :no_project(folder) => "work in {folder}, which is in no project"
    :unknown_folder => "work in an unknown folder"
    :pause(from, to) if from == to => "pause in {describe_place(from)}"
    :pause(from, to) => "pause between {describe_place(from)} and {describe_place(to)}"
  }
}

fn describe_place(place: Place) -> Text {
  match place {
    :client(client) => client
    :folder(folder) => folder
    :unknown => "an unknown folder"
  }
}

// Returns a total for each client that's billed, in order of name, and the one for the whole day.
fn totals_of(verdicts: [Verdict], unit: Unit) -> (List<Total>, Total) {
  claim result.1.exact == totals.billed_minutes(verdicts)
  claim result.1.rounded == round_day(totals.billed_minutes(verdicts), unit)
  claim result.0.sum(total => total.exact) == result.1.exact
  claim result.0.sum(total => total.rounded) == result.1.rounded
  claim every total in result.0 {
    total.exact == totals.minutes_of(total.client, verdicts)
      and -unit < total.rounded - total.exact < unit
  }

  billed = totals.add_up(verdicts, unit).sorted_by(total => total.client)
  (billed, sheets.sum_of(billed, "whole day"))
}

fn totals_table(verdicts: [Verdict], billed: [Total], whole_day: Total) -> Text {
  heading: List<Text> = ["client"] + Basis.all.map(basis => "{basis.name}") + ["exact", "rounded"]
  var rows: List<List<Text>> = [heading]
  for total in billed {
    rows.push(totals_row(total, verdicts, payer => payer == total.client))
  }

  rows.push(totals_row(whole_day, verdicts, _ => true))
  unicode.format_table(rows, List.filled_by(rows[0].size, column => if column == 0 {
    unicode.Align.left
  } else {
    :right
  }))
}

// `includes` says which clients' minutes are in the total.
fn totals_row(total: Total, verdicts: [Verdict], includes: fn(Str) -> Bool) -> List<Text> {
  by_basis = Basis.all.map(basis => {
    verdicts.count(verdict => verdict is :billed(payer, how) and how == basis and includes(payer))
  })

  [total.client] + by_basis.map(length) + [length(total.exact), length(total.rounded)]
}

pub fn not_billed(doubtful: Int, unattended: Int) -> Text {
  "Not billed: {length(doubtful)} doubtful (?) and {length(unattended)} unattended.\n"
}

pub fn length(minutes: Int) -> Text { "{minutes / 60}:{(minutes % 60).zero_pad(2)}" }
