// The days that she has closed, and the minutes that each of them holds.
import json { Json }
import time
import ./days { Day, Span }
import ./sheets { Sheet }

// `held` is settled at closing, so a day gains nothing when its neighbor is reopened.
pub data ClosedDay { held: List<Span>, sheet: Sheet }

pub type ClosedDays { pub readonly by_date: Map<time.Date, ClosedDay> }

pub ClosedDays is Json { is_saved = true }

pub fn ClosedDays.new() -> ClosedDays { ClosedDays { by_date: Map() } }

pub fn ClosedDays.has(self, date: time.Date) -> Bool { @by_date.has(date) }

pub fn ClosedDays.dates_that_bill(self, client: Str) -> List<time.Date> {
  @by_date.filter((_, day) => day.sheet.billed.any(total => total.client == client)).keys()
}

pub spec fn ClosedDays.holds_any_of(self, span: Span) -> Bool {
  any _, day in @by_date {
    any held in day.held { held.overlaps(span) }
  }
}

// Returns the closed day that forbids a decision about this stretch of this date.
pub fn ClosedDays.obstacle_to(self, date: time.Date, stretch: Span) -> time.Date? {
  claim (result is not none) == (@has(date) or @holds_any_of(stretch))
  claim if result is some(obstacle) { @has(obstacle) }

  if @has(date) { return date }
  @by_date.filter((_, day) => day.held.any(held => held.overlaps(stretch))).keys().min()
}

// Says for each minute of the day whether a closed day holds any of it.
pub fn ClosedDays.held_minutes(self, day: Day) -> List<Bool> {
  claim result.size == day.minute_count
  claim every at, is_held in result { is_held == @holds_any_of(day.span(at, at + 1)) }

  nearby = @held_during(day.span(0, day.minute_count))
  List.filled_by(day.minute_count, at => nearby.any(held => held.overlaps(day.span(at, at + 1))))
}

fn ClosedDays.held_during(self, span: Span) -> List<Span> {
  claim every held in result {
    any _, day in @by_date { day.held.has(held) }
  }

  claim every _, day in @by_date {
    every held in day.held {
      if held.overlaps(span) { result.has(held) }
    }
  }

  var found = List<Span>()
  for _, day in @by_date { found += day.held.filter(held => held.overlaps(span)) }
  found
}

// Rule 9 of NOTES.md.
pub spec fn keeps_closed(was: ClosedDays, now: ClosedDays) -> Bool {
  every date, day in was.by_date { now.by_date.get(date) == day }
}

spec fn covers(spans: [Span], minute: Span) -> Bool {
  any span in spans { span.start <= minute.start and minute.end <= span.end }
}

pub fn ClosedDays.close(edit self, day: Day, sheet: Sheet) {
  claim keeps_closed(old self, self)
  claim every date: time.Date { @has(date) == (date == day.date or (old self).has(date)) }
  claim if not (old self).has(day.date) { @by_date[day.date].sheet == sheet }

  // The day holds all of each of its minutes that was free, so no other day can bill any of it.
  claim if not (old self).has(day.date) {
    every at in 0..day.minute_count {
      (old self).holds_any_of(day.span(at, at + 1))
        or covers(@by_date[day.date].held, day.span(at, at + 1))
    }
  }

  if @has(day.date) { return }
  @by_date[day.date] = ClosedDay { held: free_spans(day, @held_minutes(day)), sheet }
}

fn free_spans(day: Day, held_minutes: [Bool]) -> List<Span> {
  require held_minutes.size == day.minute_count
  claim every at, is_held in held_minutes { is_held or covers(result, day.span(at, at + 1)) }

  var spans = List<Span>()
  for at, is_held in held_minutes {
    // A span only ever grows, so a minute that it has covered stays covered.
    invariant every earlier in 0..at {
      held_minutes[earlier] or covers(spans, day.span(earlier, earlier + 1))
    }

    invariant every span in spans { span.start < span.end }

    if is_held { continue }
    minute = day.span(at, at + 1)
    if edit spans.last() is some(span) and span.end == minute.start {
      span.end = minute.end
    } else {
      spans.push(minute)
    }
  }

  spans
}

pub fn ClosedDays.reopen(edit self, dates: [time.Date]) {
  claim every date: time.Date {
    @by_date.get(date) == if dates.has(date) { none } else { (old @by_date).get(date) }
  }

  @by_date.retain((date, _) => not dates.has(date))
}
