// A day's timesheet: its words, and the figures that a report takes from it.
import time

pub data Sheet {
  body: Text,          // all that's below the title
  billed: List<Line>,  // in order of name
  doubtful: Size,
  unattended: Size,
}

// A client's minutes.
pub data Line { client: Text, exact: Int, rounded: Int }

pub table State | title: Str {
  open          | "Draft"
  closed        | "Closed"
}

pub data DaySheet { date: time.Date, state: State, sheet: Sheet }
