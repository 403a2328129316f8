// Words the report of a period, from its days' timesheets.
import csv
import unicode
import ./periods { Period }
import ./timesheet { length, not_billed }
import ./sheets { DaySheet, Line }

pub fn text(period: Period, days: [DaySheet]) -> Text {
  "Timesheet for {period.first} to {period.last else period.first}\n\n"
    + days_table(days)
    + "\n"
    + totals_table(days.flat_map(day => day.sheet.billed))
    + "\n"
    + not_billed(days.sum(day => day.sheet.doubtful), days.sum(day => day.sheet.unattended))
    + still_to_decide(days)
}

// Only the first table, in whole minutes.
pub fn as_csv(days: [DaySheet]) -> Text {
  var output = "date,state,client,exact_minutes,rounded_minutes\n"
  for row in day_rows(days, minutes => "{minutes}") {
    csv.add_exact_row(edit output, row, ',', :lf)
  }

  output
}

fn days_table(days: [DaySheet]) -> Text {
  heading: List<Text> = ["date", "state", "client", "exact", "rounded"]
  unicode.format_table([heading] + day_rows(days, length), [:left, :left, :left, :right, :right])
}

fn day_rows(days: [DaySheet], show: fn(Int) -> Text) -> List<List<Text>> {
  var rows = List<List<Text>>()
  for day in days {
    for line in day.sheet.billed {
      rows.push(["{day.date}", day.state.name, line.client, show(line.exact), show(line.rounded)])
    }
  }

  rows
}

fn totals_table(lines: [Line]) -> Text {
  var rows: List<List<Text>> = [["client", "exact", "rounded"]]
  for total in client_totals(lines) + [sum_of(lines, "(all)")] {
    rows.push([total.client, length(total.exact), length(total.rounded)])
  }

  unicode.format_table(rows, [:left, :right, :right])
}

// Returns a total for each client, in order of name.
fn client_totals(lines: [Line]) -> List<Line> {
  claim every total in result {
    total.exact == lines.filter(line => line.client == total.client).sum(line => line.exact)
      and total.rounded
        == lines.filter(line => line.client == total.client).sum(line => line.rounded)
  }

  // No row is in two totals, or in none.
  claim every line in lines {
    any total in result { total.client == line.client }
  }

  claim every at, total in result {
    every earlier in 0..at { result[earlier].client != total.client }
  }

  clients = Set.of(lines.map(line => line.client)).keys().sorted()
  clients.map(client => sum_of(lines.filter(line => line.client == client), client))
}

// Each day has been rounded, so the sum isn't rounded again.
fn sum_of(lines: [Line], client: Str) -> Line {
  Line { client, exact: lines.sum(line => line.exact), rounded: lines.sum(line => line.rounded) }
}

fn still_to_decide(days: [DaySheet]) -> Text {
  undecided = days.filter(day => day.state is :open and day.sheet.doubtful > 0)
  if undecided.is_empty() { return "" }
  "Still to decide: {undecided.map(day => day.date.text()).join(", ")}\n"
}
