// Words the report of a period, from its days' timesheets.
import csv
import unicode
import ./periods { Period }
import ./timesheet { length, not_billed }
import ./sheets { DaySheet, Total, sum_of }

pub fn text(period: Period, days: [DaySheet]) -> Text {
  "Timesheet for {period.first} to {period.last else period.first}\n\n"
    + days_table(days)
    + "\n"
    + totals_table(days.flat_map(day => day.sheet.billed))
    + "\n"
    + not_billed(days.sum(day => day.sheet.doubtful), days.sum(day => day.sheet.unattended))
    + still_to_decide(days)
}

// Only the first table, in whole minutes.
pub fn as_csv(days: [DaySheet]) -> Text {
  var output = "date,state,client,exact_minutes,rounded_minutes\n"
  for row in day_rows(days, minutes => "{minutes}") {
    csv.add_exact_row(edit output, row, ',', :lf)
  }

  output
}

fn days_table(days: [DaySheet]) -> Text {
  heading: List<Text> = ["date", "state", "client", "exact", "rounded"]
  unicode.format_table([heading] + day_rows(days, length), [:left, :left, :left, :right, :right])
}

fn day_rows(days: [DaySheet], show: fn(Int) -> Text) -> List<List<Text>> {
  var rows = List<List<Text>>()
  for day in days {
    for row in day.sheet.billed {
      rows.push(["{day.date}", day.state.name, row.client, show(row.exact), show(row.rounded)])
    }
  }

  rows
}

fn totals_table(daily: [Total]) -> Text {
  var rows: List<List<Text>> = [["client", "exact", "rounded"]]
  for total in client_totals(daily) + [sum_of(daily, "(all)")] {
    rows.push([total.client, length(total.exact), length(total.rounded)])
  }

  unicode.format_table(rows, [:left, :right, :right])
}

// Returns a total for each client, in order of name.
fn client_totals(daily: [Total]) -> List<Total> {
  claim every total in result {
    total.exact == daily.filter(row => row.client == total.client).sum(row => row.exact)
      and total.rounded == daily.filter(row => row.client == total.client).sum(row => row.rounded)
  }

  // No row is in two totals, or in none.
  claim every row in daily {
    any total in result { total.client == row.client }
  }

  claim every at, total in result {
    every earlier in 0..at { result[earlier].client != total.client }
  }

  clients = Set.of(daily.map(row => row.client)).keys().sorted()
  clients.map(client => sum_of(daily.filter(row => row.client == client), client))
}

fn still_to_decide(days: [DaySheet]) -> Text {
  undecided = days.filter(day => day.state is :open and day.sheet.doubtful > 0)
  if undecided.is_empty() { return "" }
  "Still to decide: {undecided.map(day => day.date.text()).join(", ")}\n"
}
