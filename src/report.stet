// Words a day's draft timesheet.
import unicode
import ./days { Day }
import ./minutes { Place }
import ./rounding { Unit }
import ./totals
import ./verdicts { Basis, Doubt, Verdict }

pub fn draft(day: Day, verdicts: [Verdict], unit: Unit) -> Text {
  title = "Draft timesheet for {day.date}\n\n"
  if verdicts.all(verdict => verdict is :away) { return title + "Nothing was noted.\n" }
  title
    + timeline(day, verdicts)
    + "\n"
    + totals_table(verdicts, unit)
    + "\n"
    + not_billed(verdicts)
}

fn timeline(day: Day, verdicts: [Verdict]) -> Text {
  var rows = List<List<Text>>(), start = 0
  for stretch in verdicts.chunks_by(describe) {
    end = start + stretch.size
    if describe(stretch[0]) is some(what) {
      rows.push([day.clock_time(start), day.clock_time(end), length(stretch.size), what])
    }

    start = end
  }

  unicode.format_table(rows, [:left, :left, :right])
}

// Time away gets no row.
fn describe(verdict: Verdict) -> Text? {
  match verdict {
    :billed(client, _) => client
    :doubtful(doubt) => "? {describe_doubt(doubt)}"
    :unattended(places) => "(unattended: {places.map(describe_place).sorted().join(", ")})"
    :dismissed => "(dismissed)"
    :away => none
  }
}

fn describe_doubt(doubt: Doubt) -> Text {
  match doubt {
    :no_project(folder) => "work in {folder}, which is in no project"
    :unknown_folder => "work in an unknown folder"
    :pause(from, to) if from == to => "pause in {describe_place(from)}"
    :pause(from, to) => "pause between {describe_place(from)} and {describe_place(to)}"
  }
}

fn describe_place(place: Place) -> Text {
  match place {
    :client(client) => client
    :folder(folder) => folder
    :unknown => "an unknown folder"
  }
}

fn totals_table(verdicts: [Verdict], unit: Unit) -> Text {
  by_client = totals.add_up(verdicts, unit).sorted_by(total => total.client)
  var rows: List<List<Text>> = [
    ["client"] + Basis.all.map(basis => "{basis.name}") + ["exact", "rounded"],
  ]
  for total in by_client {
    parts =
      Basis.all.map(basis => verdicts.count(verdict => verdict == :billed(total.client, basis)))
    rows.push(totals_row(total.client, parts, total.minutes, total.rounded))
  }

  day_parts =
    Basis.all.map(basis => verdicts.count(verdict => verdict is :billed(_, how) and how == basis))
  rows.push(
    totals_row(
      "whole day",
      day_parts,
      by_client.sum(total => total.minutes),
      by_client.sum(total => total.rounded),
    )
  )
  unicode.format_table(rows, List.filled_by(rows[0].size, column => if column == 0 {
    unicode.Align.left
  } else {
    :right
  }))
}

fn totals_row(name: Str, parts: [Int], exact: Int, rounded: Int) -> List<Text> {
  [name] + parts.map(length) + [length(exact), length(rounded)]
}

fn not_billed(verdicts: [Verdict]) -> Text {
  doubtful = verdicts.count(verdict => verdict is :doubtful(_))
  unattended = verdicts.count(verdict => verdict is :unattended(_))
  "Not billed: {length(doubtful)} doubtful (?) and {length(unattended)} unattended.\n"
}

fn length(minutes: Int) -> Text { "{minutes / 60}:{(minutes % 60).zero_pad(2)}" }
