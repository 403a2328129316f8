// Finds the days that a command is about, in her present time zone.
import system
import time
import zone { Zone }
import /src/days { Day }

pub data DateTooLate {}

pub DateTooLate is Shown {
  fn text(self) -> LogLine { "that day ends after the year 9999" }
}

pub fn local_zone() -> Zone { zone.local(system.time_zone()) }

pub fn day_or_today(date: time.Date?) -> Day {
  time_zone = local_zone()
  day_of(date else time_zone.to_local(Clock.now()).date, time_zone)
}

pub fn day_of(date: time.Date, time_zone: Zone) -> Day {
  Day.of(date, time_zone) else fail DateTooLate {}
}
