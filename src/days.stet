// A day on her clock, which has 23 or 25 hours when the clocks change.
import time
import zone { Zone }

// These bounds are wider than the calendar. They tell proofs that a day is far from the ends of
// time.
pub type Day {
  pub readonly date: time.Date,
  pub readonly start: Moment,
  pub readonly minute_count: Size,
  time_zone: Zone,
} where start.seconds().abs() < 1 << 38 and minute_count <= 1 << 20

// Returns none for the calendar's last date, whose end can't be told.
pub fn Day.of(date: time.Date, time_zone: Zone) -> Day? {
  start = time_zone.start_of_day(date)
  end = time_zone.start_of_day(try date.plus_days(1))
  Day { date, start, minute_count: (end - start).seconds() / 60, time_zone }
}

pub fn Day.moment_at(self, minute: Int) -> Moment { @start + 1m * minute }

// A stretch of real time, whatever the zone. It ends just before `end`.
pub data Span { start: Moment, end: Moment }

pub spec fn Span.has(self, moment: Moment) -> Bool { @start <= moment < @end }

pub fn Span.overlaps(self, other: Span) -> Bool {
  claim every moment: Moment {
    if @has(moment) and other.has(moment) { result }
  }

  claim if @end <= other.start or other.end <= @start { not result }

  @start < other.end and other.start < @end
}

pub fn Day.span(self, first: Int, end: Int) -> Span {
  Span { start: @moment_at(first), end: @moment_at(end) }
}

pub fn Day.is_over(self, now: Moment) -> Bool { @moment_at(@minute_count) <= now }

// A time that the clock shows twice gets its offset, as in 02:30+0100.
pub fn Day.clock_time(self, minute: Size) -> Text {
  if minute == @minute_count { return "24:00" }
  moment = @moment_at(minute)
  is_repeated = @time_zone.to_moment(@time_zone.to_local(moment)) is :ambiguous(_, _)
  @time_zone.format(if is_repeated { "%H:%M%z" } else { "%H:%M" }, moment)
}

// Reads a time as `clock_time` writes it, with or without its leading zero.
pub fn Day.find_minute(self, written: Str) -> Size? {
  for minute in 0..=@minute_count {
    shown = @clock_time(minute)
    if shown == written or shown == "0{written}" { return minute }
  }

  none
}
