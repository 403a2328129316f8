// Takes a printed draft or report apart, for the tests in this folder.

// Times and lengths are in minutes.
pub data TimelineRow { start: Int, end: Int, length: Int, what: Text }

// Only a draft has `parts`, which are its columns for typing, reading and assigned time.
pub data TotalsRow { name: Text, parts: List<Int>, exact: Int, rounded: Int }

// Returns the first table and the totals. Both are empty for a day with nothing noted.
fn tables_of(printed: Str) -> (Text, Text) {
  match printed.split_text("\n\n").list() {
    [_, first, totals, _] => (first, totals)
    [_, "Nothing was noted.\n"] => ("", "")
    else => panic("neither a draft nor a report")
  }
}

pub fn timeline_of(draft: Str) -> Text { tables_of(draft).0 }

pub fn timeline_rows(draft: Str) -> List<TimelineRow> {
  timeline_of(draft).lines().map(line => {
    [start, end, length, what] = cells_of(line) else panic("not a stretch")
    TimelineRow { start: minutes_in(start), end: minutes_in(end), length: minutes_in(length), what }
  })
}

// The last row is for all the clients together.
pub fn totals_rows(printed: Str) -> List<TotalsRow> {
  (_, totals) = tables_of(printed)
  if totals.is_empty() { return [] }
  totals.lines()[1..].map(line => {
    cells = cells_of(line)
    figures = cells[1..].map(cell => minutes_in(cell))
    [exact, rounded] = figures.last_items(2) else panic("not a total")
    TotalsRow { name: cells[0], parts: figures[..figures.size - 2], exact, rounded }
  })
}

// Returns each client with its exact and rounded minutes.
pub fn client_totals(printed: Str) -> List<(Text, Int, Int)> {
  var rows = totals_rows(printed)
  _ = rows.pop()
  rows.map(row => (row.name, row.exact, row.rounded))
}

// Columns are at least two spaces apart.
fn cells_of(line: Str) -> List<Text> {
  line.split_text("  ").filter(cell => not cell.is_blank()).map(cell => Text(cell.trim()))
}

fn minutes_in(written: Str) -> Int {
  (whole_hours, rest) = written.cut(':')
  60 * (whole_hours.to_int() else panic("not a time")) + (rest?.to_int() else panic("not a time"))
}
