// The days that she has closed, and the minutes that each of them holds.
import json { Json }
import time
import ./days { Day, Span }
import ./sheets { Sheet }

// `held` is settled at closing, so a day gains nothing when its neighbor is reopened.
pub data ClosedDay { held: List<Span>, sheet: Sheet }

pub type ClosedDays { pub readonly by_date: Map<time.Date, ClosedDay> }

pub ClosedDays is Json { is_saved = true }

pub fn ClosedDays.new() -> ClosedDays { ClosedDays { by_date: Map() } }

pub fn ClosedDays.has(self, date: time.Date) -> Bool { @by_date.has(date) }

pub spec fn ClosedDays.holds_any_of(self, span: Span) -> Bool {
  any _, day in @by_date {
    any held in day.held { held.overlaps(span) }
  }
}

// Returns the closed day that forbids a decision about this stretch of this date.
pub fn ClosedDays.obstacle_to(self, date: time.Date, stretch: Span) -> time.Date? {
  if @has(date) { return date }
  @by_date.filter((_, day) => day.held.any(held => held.overlaps(stretch))).keys().min()
}

// Says for each minute of the day whether a closed day holds any of it.
pub fn ClosedDays.held_minutes(self, day: Day) -> List<Bool> {
  nearby = @held_during(day.span(0, day.minute_count))
  List.filled_by(day.minute_count, at => nearby.any(held => held.overlaps(day.span(at, at + 1))))
}

fn ClosedDays.held_during(self, span: Span) -> List<Span> {
  var found = List<Span>()
  for _, day in @by_date { found += day.held.filter(held => held.overlaps(span)) }
  found
}

pub fn ClosedDays.close(edit self, day: Day, sheet: Sheet) {
  if @has(day.date) { return }
  @by_date[day.date] = ClosedDay { held: free_spans(day, @held_minutes(day)), sheet }
}

fn free_spans(day: Day, held_minutes: [Bool]) -> List<Span> {
  var spans = List<Span>()
  for at, is_held in held_minutes {
    if is_held { continue }
    minute = day.span(at, at + 1)
    if edit spans.last() is some(span) and span.end == minute.start {
      span.end = minute.end
    } else {
      spans.push(minute)
    }
  }

  spans
}

pub fn ClosedDays.reopen(edit self, dates: [time.Date]) {
  @by_date.retain((date, _) => not dates.has(date))
}
