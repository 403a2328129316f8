// A day's timesheet: its words, and the figures that a report takes from it.
import time

pub data Sheet {
  body: Text,           // all that's below the title
  billed: List<Total>,  // in order of name
  doubtful: Size,
  unattended: Size,
}

// A client's minutes, in a day or a period.
pub data Total { client: Text, exact: Int, rounded: Int }

// Each total has been rounded, so the sum isn't rounded again. `label` goes in the client's place.
pub fn sum_of(totals: [Total], label: Str) -> Total {
  Total {
    client: label,
    exact: totals.sum(total => total.exact),
    rounded: totals.sum(total => total.rounded),
  }
}

pub table State | title: Str {
  open          | "Draft"
  closed        | "Closed"
}

pub data DaySheet { date: time.Date, state: State, sheet: Sheet }
