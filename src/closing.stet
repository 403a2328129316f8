// The days that she has closed.
import json { Json }
import time
import ./days { Day }
import ./sheets { Sheet }

pub data ClosedDay { sheet: Sheet }

pub type ClosedDays { pub readonly by_date: Map<time.Date, ClosedDay> }

pub ClosedDays is Json { is_saved = true }

pub fn ClosedDays.new() -> ClosedDays { ClosedDays { by_date: Map() } }

pub fn ClosedDays.has(self, date: time.Date) -> Bool { @by_date.has(date) }

pub fn ClosedDays.close(edit self, day: Day, sheet: Sheet) {
  if @has(day.date) { return }
  @by_date[day.date] = ClosedDay { sheet }
}

pub fn ClosedDays.reopen(edit self, dates: [time.Date]) {
  @by_date.retain((date, _) => not dates.has(date))
}
