// The dates that a command is about.
import cli
import time

const max_days = 366

pub data Period {
  first: time.Date,  // the first day, as YYYY-MM-DD
  last: time.Date?,  // the last day, if it isn't the same
}
  where first <= (last else first), "LAST can't be before FIRST",
    (last else first).day_number() - first.day_number() < max_days,
    "a period can't have over 366 days"

pub Period is cli.Cli { first as "FIRST", last as "LAST" }

pub fn Period.dates(self) -> List<time.Date> { @first.through(@last else @first) }
